test "support runs along a chain, whichever ant of each pair did the gripping" {
  depths = find_depths([
    Grip { ant: 2, hold: :ant(1) },
    Grip { ant: 0, hold: :ant(1) },
    Grip { ant: 0, hold: :twig(7) },
  ])
  expect depths[..4] == [1, 2, 3, 0]
}

test "a ring of ants can't hold itself up" {
  depths = find_depths([
    Grip { ant: 0, hold: :ant(1) },
    Grip { ant: 1, hold: :ant(2) },
    Grip { ant: 2, hold: :ant(0) },
    Grip { ant: 3, hold: :ant(3) },
  ])
  expect depths.all(depth => depth == 0)
}
