import shading { vec2 }
import ./audit
import ./audited
import ./layout { is_loose }
import ./plays { expect_same_life, near_home, run_for, with_wasps }
import ./rigs { rig }
import ./tangle { Knot }
import ./trails { Goal }
import ./world { World }

test "the wasps wait until a loose twig is on the stage, and 15 units from the trail" {
  (too_near, in_place) = each((vec2(80, 35.5), vec2(80, 34.5)), (vec2(80, -1), vec2(80, 1)))

  // The second twig is far from the trail too, but it's fixed.
  trail = [(vec2(0, 50), vec2(80, 50)), (vec2(20, 80), vec2(30, 80)), (vec2(80, 50), vec2(160, 50))]
  var twigs = rig([(too_near, too_near + vec2(1, 0))] + trail)
  (twigs.twigs[0].is_fixed, twigs.big_comb_knot) = (false, 2)
  column = Column(twigs, 1)
  var wasps = Wasps(1)
  wasps.switch(true)
  for _ in 0..45 * 60 { expect wasps.step(column, twigs) is none }

  twigs.knots[1].at = in_place
  for _ in 0..14 { _ = wasps.step(column, twigs) }
  expect wasps.step(column, twigs) == 1
}

// ## In a whole world

// Points all along the trail to the big comb and back, even where it crosses a gap.
fn trail_points(column: Column, tangle: Tangle) -> List<Vec2> {
  var points = List<Vec2>(), stop = tangle.home_knot
  for goal in [Goal.big_comb, :home] {
    while column.trails.way(stop, goal).next != stop {
      from = column.place_of(column.trails.stops[stop].foothold, tangle)
      stop = column.trails.way(stop, goal).next
      to = column.place_of(column.trails.stops[stop].foothold, tangle)
      for k in 0..=20 { points.push(from.mix(to, F32(k) / 20)) }
    }
  }

  points
}

fn suits_wasps(knot: Knot, trail: [Vec2], margin: F32) -> Bool {
  is_loose(knot)
    and 0 <= knot.at.x <= 160
    and 0 <= knot.at.y <= 100
    and trail.all(point => (point - knot.at).length() >= 15 + margin)
}

// Runs until the wasps hang a comb, and returns the steps that it took and where the comb is. They
// may be late only while there's no place for it.
fn wait_for_wasps(edit world: World) -> (Int, Vec2) {
  var steps = 0
  loop {
    before = copy world.column
    world.step()
    steps += 1
    if world.column.small_combs.first() is some(comb) {
      knot = world.tangle.knots[comb.knot]
      expect steps >= 40 * 60 and world.twin.small_combs.last() == comb
      expect suits_wasps(knot, trail_points(before, world.tangle), -audit.rounding)
      return (steps, knot.at)
    }

    if steps >= 40 * 60 and steps % 15 == 0 {
      trail = trail_points(before, world.tangle)
      expect not world.tangle.knots.any(knot => suits_wasps(knot, trail, 0.05))
    }
  }
}

fn first_wasp_combs(take world: World, count: Int) -> List<(Int, Vec2)> {
  var combs = List<(Int, Vec2)>()
  for _ in 0..count {
    while not world.column.small_combs.is_empty() { world.step() }
    combs.push(wait_for_wasps(edit world))
  }

  combs
}

test "the wasps hang a comb off the trail after each 40 seconds without one, in the same places" {
  set_time_limit(180s)
  seed = each(0..3)
  hung = first_wasp_combs(with_wasps(World.under_way(seed)), 3)

  // On tangle 0 there's no place for the second until six seconds later.
  expect hung.map(((steps, _)) => steps) == [2400, if seed == 0 { 2760 } else { 2400 }, 2400]
  expect hung == first_wasp_combs(with_wasps(World.under_way(seed)), 3)
}

test "switching the wasps off leaves a hanging comb as it is, and no more come" {
  set_time_limit(120s)
  var world = with_wasps(World.under_way(1))
  _ = wait_for_wasps(edit world)
  var left_on = copy world
  world.set_wasps(false)
  run_for(edit world, 20)
  run_for(edit left_on, 20)
  expect_same_life(world, left_on)
  expect world.column.small_combs.size == 1
  run_for(edit world, 120)
  expect world.column.colony.stocks.size == 1
}

test "the wasps' wait starts over when they're switched off, or the viewer hangs a comb" {
  set_time_limit(120s)
  var world = with_wasps(World.under_way(1))
  run_for(edit world, 30)
  if each(false, true) {
    world.set_wasps(false)
    world.set_wasps(true)
  } else {
    expect world.hang_comb(near_home) is none
    run_for(edit world, 1)
    audited.swipe_stalk_and_release(edit world, copy world.column.small_combs[0])
  }

  expect wait_for_wasps(edit world).0 == 40 * 60
}
