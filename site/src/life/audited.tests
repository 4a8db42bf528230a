// Ways to play with a whole world that put both columns through the checks in audit.tests.
import shading { Vec2, vec2 }
import ./audit { Blow }
import ./combs { SmallComb }
import ./stage { tick }
import ./weather { drip_velocity }
import ./world { World }

fn expect_causes(before: World, after: World, blows: [Blow]) {
  audit.expect_causes(before.column, after.column, after.tangle, blows)
  audit.expect_causes(before.twin, after.twin, after.tangle, blows)
}

pub fn run_steps(edit world: World, steps: Int) {
  for _ in 0..steps {
    before = copy world
    world.step()
    drips =
      world.weather.drips.map(at => Blow { from: at - drip_velocity * tick, to: at, radius: 1.2 })
    expect_causes(before, world, drips)
    audit.expect_places_to_match_roles(world.column, world.tangle)
    audit.expect_places_to_match_roles(world.twin, world.tangle)
  }
}

// This drags a twig if it starts on one, and is otherwise a swipe. It doesn't let go.
pub fn press_and_move(edit world: World, from: Vec2, to: Vec2) {
  before = copy world
  world.press(from)
  world.move_pointer(to)
  blows: List<Blow> = if world.is_being_dragged() { [] } else { [Blow { from, to, radius: 1.8 }] }
  expect_causes(before, world, blows)
}

// Any number will do for the knot, since the count starts over after the last.
pub fn press_knot_and_move(edit world: World, knot: Int, to: Vec2) {
  press_and_move(edit world, copy world.tangle.knots[knot % world.tangle.knots.size].at, to)
}

pub fn swipe_stalk_and_release(edit world: World, comb: SmallComb) {
  shape = comb.shape(world.tangle)
  along = (shape.stalk_end - shape.stalk_top).normalize_or_zero()
  (middle, across) = (shape.stalk_top + along * 2, vec2(along.y, -along.x))
  press_and_move(edit world, middle + across * 300, middle - across)
  world.release()
}
