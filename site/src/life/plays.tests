// Ways to play with a whole world, as a viewer would. Those that audit it are in audited.tests.
import random
import shading { Vec2, vec2 }
import ./layout { loose_knots }
import ./stage { between }
import ./world { World }

pub fn with_wasps(take world: World) -> World {
  world.set_wasps(true)
  world
}

pub fn expect_same_life(world: World, other: World) {
  expect world.tangle == other.tangle
  expect world.column.colony == other.column.colony and world.column.ants == other.column.ants
  expect world.twin.colony == other.twin.colony and world.twin.ants == other.twin.ants
}

pub fn run_steps(edit world: World, steps: Int) {
  for _ in 0..steps { world.step() }
}

pub fn run_for(edit world: World, seconds: Int) { run_steps(edit world, seconds * 60) }

// As the page opens, there's room for a small comb here.
pub const near_home: Vec2 = vec2(108, 10)

// ## The pointer

// As the page opens, a drag from the first of these to the second lays a twig on the ground.
pub const high_up: Vec2 = vec2(111, 31)
pub const low_down: Vec2 = vec2(111, 88)

// Moves a pointer that's at `from`, before each step. It neither presses nor lets go.
pub fn move_evenly(edit world: World, from: Vec2, to: Vec2, steps: Int) {
  for k in 1..=steps {
    world.move_pointer(from.mix(to, F32(k) / F32(steps)))
    world.step()
  }
}

// Presses a twig, moves, and holds still. By default it moves at once and holds for a second.
pub fn drag_and_release(
  edit world: World,
  from: Vec2,
  to: Vec2,
  moving_steps: Int = 0,
  held_steps: Int = 60,
) {
  world.press(from)
  expect world.is_being_dragged()
  move_evenly(edit world, from, to, moving_steps)
  world.move_pointer(to)
  run_steps(edit world, held_steps)
  world.release()
}

// Presses in the air and makes one stroke, which takes no time.
pub fn swipe_and_release(edit world: World, from: Vec2, to: Vec2) {
  world.press(from)
  expect not world.is_being_dragged()
  world.move_pointer(to)
  world.release()
}

// Makes one to three drags, each from any loose knot to any place between the comb and the stump.
pub fn rearranged(seed: Int) -> World {
  var world = World.under_way(seed), rng = random.new(seed + 1000)
  for _ in 0..rng.between(1, 3) {
    loose = loose_knots(world.tangle)
    from = loose[rng.below(loose.size)].at
    drag_and_release(edit world, from, vec2(between(edit rng, 20, 140), between(edit rng, 10, 85)))
  }

  world
}
