import ./layout { grow_tangle }

fn still_tangle(seed: Int) -> Tangle {
  var tangle = grow_tangle(seed)
  tangle.sway(0, 0)
  tangle
}

fn drag_for_two_seconds(edit tangle: Tangle, drag: Drag) {
  for _ in 0..120 {
    tangle.pull(drag)
    tangle.sway(0, 0)
  }
}

test "the trail's ends are at the comb and the stump, and can't be picked up" (seed: u16) {
  tangle = still_tangle(seed)
  expect (tangle.knots[tangle.food_knot].at - stage.comb).length() < 0.01
  expect (tangle.knots[tangle.home_knot].at - stage.home).length() < 0.01
  expect tangle.pick(stage.comb) is none
}

test "a dragged twig follows the pointer, keeps its shape, and moves no other" (seed: u16) {
  before = still_tangle(seed)
  held = before.knots.find_where(knot => knot.twig == 2) else panic("there are several twigs")
  goal = before.knots[held].at.mix(stage.size / 2, 0.3)
  var after = copy before
  drag_for_two_seconds(edit after, Drag { knot: held, to: goal })

  expect (after.knots[held].at - goal).length() < 0.01
  for k, knot in after.knots {
    was = before.knots[k].at
    if knot.twig == 2 {
      expect ((knot.at - goal).length() - (was - before.knots[held].at).length()).abs() < 0.02
    } else {
      expect knot.at == was
    }
  }
}

test "a twig can't be dragged into the ground, or off the stage" (seed: u16, x: i16, y: i16) {
  var tangle = still_tangle(seed)
  held = tangle.knots.size - 1
  drag_for_two_seconds(edit tangle, Drag { knot: held, to: vec2(F32(x), F32(y)) })
  expect tangle.knots.all(knot => knot.at.y <= stage.ground_y)
  expect 0 < tangle.knots[held].at.x < stage.size.x and tangle.knots[held].at.y > 0
}
