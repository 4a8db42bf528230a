import shading { vec2 }
import ./rigs { rig }

test "the wasps wait until a loose twig is on the stage, and 15 units from the trail" {
  (too_near, in_place) = each((vec2(80, 35.5), vec2(80, 34.5)), (vec2(80, -1), vec2(80, 1)))

  // The second twig is far from the trail too, but it's fixed.
  trail = [(vec2(0, 50), vec2(80, 50)), (vec2(20, 80), vec2(30, 80)), (vec2(80, 50), vec2(160, 50))]
  var twigs = rig([(too_near, too_near + vec2(1, 0))] + trail)
  (twigs.twigs[0].is_fixed, twigs.food_knot) = (false, 2)
  column = Column(twigs, 1)
  var wasps = Wasps(1)
  wasps.switch(true)
  for _ in 0..45 * 60 { expect wasps.step(column, twigs) is none }

  twigs.knots[1].at = in_place
  for _ in 0..14 { _ = wasps.step(column, twigs) }
  expect wasps.step(column, twigs) == 1
}
