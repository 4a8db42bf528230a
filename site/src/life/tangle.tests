import ./layout { grow_tangle }

fn still_tangle(seed: Int) -> Tangle {
  var tangle = grow_tangle(seed)
  tangle.sway(0, 0)
  tangle
}

fn drag_for_two_seconds(edit tangle: Tangle, knot: Size, to: Vec2) {
  drag = Drag { ..tangle.take_hold(knot, tangle.knots[knot].at), to }
  for _ in 0..120 {
    tangle.pull(drag)
    tangle.sway(0, 0)
  }
}

test "the trail's ends are at the comb and the stump, and can't be picked up" (seed: u16) {
  tangle = still_tangle(seed)
  expect (tangle.knots[tangle.food_knot].at - stage.comb).length() < 0.01
  expect (tangle.knots[tangle.home_knot].at - stage.home).length() < 0.01
  expect tangle.pick(stage.comb) is none
}

fn unswayed(tangle: Tangle, knot: Size) -> Vec2 {
  twig = tangle.twigs[tangle.knots[knot].twig]
  twig.center + tangle.knots[knot].offset.rotate(direction(twig.angle))
}

test "a dragged twig follows the pointer, keeps its shape, and moves no other" (seed: u16) {
  before = still_tangle(seed)
  held = before.knots.find_where(knot => knot.twig == 2) else panic("there are several twigs")
  goal = before.knots[held].at.mix(stage.size / 2, 0.3)
  var after = copy before
  drag_for_two_seconds(edit after, held, goal)

  // A twig's sway tilts it a little, which moves a knot differently once the twig has turned.
  reached = after.knots[held].at
  moved = unswayed(after, held) - unswayed(before, held)
  expect (before.knots[held].at + moved - goal).length() < 0.01 and (reached - goal).length() < 0.1
  for k, knot in after.knots {
    was = before.knots[k].at
    if knot.twig == 2 {
      expect ((knot.at - reached).length() - (was - before.knots[held].at).length()).abs() < 0.02
    } else {
      expect knot.at == was
    }
  }
}

test "a twig can't be dragged into the ground, or off the stage" (seed: u16, x: i16, y: i16) {
  var tangle = still_tangle(seed)
  held = tangle.knots.size - 1
  drag_for_two_seconds(edit tangle, held, vec2(F32(x), F32(y)))
  expect tangle.knots.all(knot => knot.at.y <= stage.ground_y)
  expect 0 < tangle.knots[held].at.x < stage.size.x and tangle.knots[held].at.y > 0
}

test "a twig that's held against an edge doesn't drift out past it" {
  var tangle = still_tangle(each(0..3))
  held = tangle.knots.size - 1
  (to, limit) = each((vec2(-50, -50), vec2(2, 4)), (vec2(250, -50), vec2(158, 4)))
  drag = Drag { ..tangle.take_hold(held, tangle.knots[held].at + vec2(3, 0)), to }
  for step in 0..300 * 60 {
    tangle.pull(drag)
    tangle.sway(F32(step) * tick, 1)
    if step > 60 { expect (tangle.knots[held].at - limit).length() < 0.5 }
  }
}
