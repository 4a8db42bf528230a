import shading { vec2 }
import ./rigs { gap_of, march, rig }

test "ants bridge a gap, and food comes over it" {
  (width, seed) = (each(5, 12, 22), each(1, 2))
  twigs = gap_of(F32(width))
  var column = Column(twigs, seed)
  march(edit column, twigs, 25)
  before = column.colony.heap + column.colony.eaten
  march(edit column, twigs, 20)
  expect column.colony.census().bridge >= width / 4
  expect column.colony.heap + column.colony.eaten > before + 50
}

// The trail dips down to a gap, and a spare twig lies at this height.
fn dip_with_spare_twig(y: F32) -> Tangle {
  rig([(vec2(20, 20), vec2(73, 70)), (vec2(20, y), vec2(140, y)), (vec2(87, 70), vec2(140, 20))])
}

test "a bridge dissolves when the traffic finds a better way, and nobody falls" {
  (before, after) = (dip_with_spare_twig(-40), dip_with_spare_twig(20))
  var column = Column(before, each(1, 2))
  march(edit column, before, 15)
  expect column.colony.census().bridge >= 4

  for _ in 0..30 {
    march(edit column, after, 1)
    expect column.colony.census().fallen == 0
  }

  expect column.bridge_ids().all(id => column.ants[id].at.y < 30)
}
