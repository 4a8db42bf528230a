import random { Rng }
import shading { Vec2, direction, vec2 }
import ../rules/colony { Stock, is_carrier }
import ../rules/support { AntId, Foothold, ant_count }
import ./audit { Blow }
import ./audited
import ./islands { ants_left_at, far_out, with_island }
import ./layout { is_loose, loose_knots, loose_place }
import ./mischief { Mischief, any_mischief, any_raiding_mischief, make_mischief, place_from }
import ./plays {
  drag_and_release, expect_same_life, high_up, low_down, move_evenly, near_home, rearranged,
  run_for, run_steps, swipe_and_release, with_wasps,
}
import ./stage { between }
import ./tangle { Knot }
import ./trails { Goal }

pub fn swipes_begun(world: World) -> Int { world.swipes }

// ## Whatever the viewer does

test "no ant is ever far from what it holds, or under the ground" (seed: u8, deeds: [Mischief; 5]) {
  set_time_limit(180s)
  var world = World(seed)
  run_for(edit world, 3)
  for deed in deeds {
    make_mischief(edit world, deed)
    audited.run_steps(edit world, 45)
  }
}

test "no ant takes hold of a twig that has just been yanked away" {
  var world = World.under_way(each(0..3))
  for twig in 1..world.tangle.twigs.size {
    middle =
      copy world.tangle.knots.filter(knot => knot.twig == twig).min_by(knot => knot.offset.length())
    at = middle?.at else panic("every twig has knots")
    world.press(at)
    world.move_pointer(vec2(at.x + 20, 100))
    audited.run_steps(edit world, 400)
  }
}

fn yanked_after(steps: Int, knot: Int, to: Vec2) -> World {
  var world = World(1)
  run_steps(edit world, steps)
  audited.press_knot_and_move(edit world, knot, to)
  world
}

// These once sent one ant 8 units down, and another 450 to the right of the stage.
test "a yank doesn't fling ants into the ground, or far off the stage" {
  (steps, knot, to) = each((2190, 160, vec2(120, 90)), (2388, 68, vec2(150, 20)))
  var world = yanked_after(steps, knot, to)
  audited.run_steps(edit world, 60)
  expect world.column.ants.all(ant => -60 < ant.at.x < stage.size.x + 60)
}

// Ants let go on only one step in fifteen, so a few chosen moments would miss what happens then.
test "a yank may begin on any step" {
  set_time_limit(180s)
  seed = each(0..3)
  var calm = World(seed), rng = random.new(seed)
  for _ in 0..2400 {
    calm.step()
    var world = copy calm
    to = place_from(u8(rng.below(256)), u8(rng.below(256)))
    audited.press_knot_and_move(edit world, rng.below(calm.tangle.knots.size), to)
    audited.run_steps(edit world, if rng.chance(0.05) { 60 } else { 2 })
  }
}

test "through minutes of mischief, each lost grip has a cause, and each fallen ant gets home" {
  set_time_limit(300s)
  seed = each(0..3)
  var world = World.under_way(seed), rng = random.new(seed)
  var steps_down = List.filled(ant_count, 0), falls = 0, lettings_go = 0
  for _ in 0..180 * 60 {
    if rng.chance(0.005) { make_mischief(edit world, any_mischief(edit rng)) }
    bridge = world.column.bridge_ids()
    audited.run_steps(edit world, 1)
    roles = world.column.colony.roles
    for id, edit steps in steps_down {
      steps = if roles[id] is :fallen { steps + 1 } else { 0 }
    }

    expect steps_down.all(steps => steps < 40 * 60)
    falls += steps_down.count(steps => steps == 1)
    lettings_go += bridge.count(id => roles[id] is :walker(_, _))
  }

  // The audit had something to look at.
  expect falls > 50 and lettings_go > 50
}

// ## Wasps

// Points all along the trail to the big comb and back, even where it crosses a gap.
fn trail_points(column: Column, tangle: Tangle) -> List<Vec2> {
  var points = List<Vec2>(), stop = tangle.home_knot
  for goal in [Goal.food, :home] {
    while column.trails.way(stop, goal).next != stop {
      from = column.place_of(column.trails.stops[stop].foothold, tangle)
      stop = column.trails.way(stop, goal).next
      to = column.place_of(column.trails.stops[stop].foothold, tangle)
      for k in 0..=20 { points.push(from.mix(to, F32(k) / 20)) }
    }
  }

  points
}

fn suits_wasps(knot: Knot, trail: [Vec2], margin: F32) -> Bool {
  is_loose(knot)
    and 0 <= knot.at.x <= 160
    and 0 <= knot.at.y <= 100
    and trail.all(point => (point - knot.at).length() >= 15 + margin)
}

// Runs until the wasps hang a comb, and returns the steps that it took and where the comb is. They
// may be late only while there's no place for it.
fn wait_for_wasps(edit world: World) -> (Int, Vec2) {
  var steps = 0
  loop {
    before = copy world.column
    world.step()
    steps += 1
    if world.column.small_combs.first() is some(comb) {
      knot = world.tangle.knots[comb.knot]
      expect steps >= 40 * 60 and world.twin.small_combs.last() == comb
      expect suits_wasps(knot, trail_points(before, world.tangle), -audit.rounding)
      return (steps, knot.at)
    }

    if steps >= 40 * 60 and steps % 15 == 0 {
      trail = trail_points(before, world.tangle)
      expect not world.tangle.knots.any(knot => suits_wasps(knot, trail, 0.05))
    }
  }
}

fn first_wasp_combs(take world: World, count: Int) -> List<(Int, Vec2)> {
  var combs = List<(Int, Vec2)>()
  for _ in 0..count {
    while not world.column.small_combs.is_empty() { world.step() }
    combs.push(wait_for_wasps(edit world))
  }

  combs
}

test "the wasps hang a comb off the trail after each 40 seconds without one, in the same places" {
  set_time_limit(180s)
  seed = each(0..3)
  hung = first_wasp_combs(with_wasps(World.under_way(seed)), 3)

  // On tangle 0 there's no place for the second until six seconds later.
  expect hung.map(((steps, _)) => steps) == [2400, if seed == 0 { 2760 } else { 2400 }, 2400]
  expect hung == first_wasp_combs(with_wasps(World.under_way(seed)), 3)
}

test "switching the wasps off leaves a hanging comb as it is, and no more come" {
  set_time_limit(120s)
  var world = with_wasps(World.under_way(1))
  _ = wait_for_wasps(edit world)
  var left_on = copy world
  world.set_wasps(false)
  run_for(edit world, 20)
  run_for(edit left_on, 20)
  expect_same_life(world, left_on)
  expect world.column.small_combs.size == 1
  run_for(edit world, 120)
  expect world.column.colony.stocks.size == 1
}

test "the wasps' wait starts over when they're switched off, or the viewer hangs a comb" {
  set_time_limit(120s)
  var world = with_wasps(World.under_way(1))
  run_for(edit world, 30)
  if each(false, true) {
    world.set_wasps(false)
    world.set_wasps(true)
  } else {
    expect world.hang_comb(near_home) is none
    run_for(edit world, 1)
    audited.swipe_stalk_and_release(edit world, copy world.column.small_combs[0])
  }

  expect wait_for_wasps(edit world).0 == 40 * 60
}

// ## Whatever the viewer does to the combs

test "through minutes of mischief with combs, each grub and each lost grip is accounted for" {
  set_time_limit(300s)
  seed = each(0..3)
  var world = World.under_way(seed), rng = random.new(seed), most_hung = 0
  for _ in 0..60 {
    make_mischief(edit world, any_raiding_mischief(edit rng))
    audited.run_steps(edit world, 3 * 60)
    most_hung = max(most_hung, world.column.small_combs.size)
  }

  stocks = world.column.colony.stocks
  expect most_hung == 3 and stocks.sum(stock => stock.taken) > 80
  expect stocks.any(stock => stock.spilled > 0)
}

// ## Calls

fn bridge_counts(world: World) -> (Int, Int) {
  (world.column.colony.census().bridge, world.twin.colony.census().bridge)
}

// Runs the last seconds of a call that was made on bare twigs.
fn expect_bare_to_the_end(edit world: World, seconds: Int) {
  for step in 0..seconds * 60 {
    expect world.tally().call_seconds == seconds - step / 60
    audited.run_steps(edit world, 1)
    expect bridge_counts(world) == (0, 0)
  }

  expect world.tally().call_seconds == 0 and not world.twin.colony.is_called()
}

test "no bridge is begun during a call, and afterward the ants build again" {
  set_time_limit(120s)
  var uncalled = World(2), world = copy uncalled
  run_for(edit uncalled, 10)
  expect uncalled.tally().census.bridge == 37

  world.call_back()
  expect_bare_to_the_end(edit world, 10)
  run_for(edit world, 15)
  expect world.tally().census.bridge > 10 and world.twin.colony.census().bridge > 0
}

test "a new temper, rain and a comb neither end a call nor lengthen it" {
  set_time_limit(120s)
  var world = World(2)
  world.call_back()
  run_for(edit world, 2)
  world.set_temper(:reckless)
  world.change_weather()
  expect world.hang_comb(loose_place(world.tangle)) is none
  expect world.column.colony.stocks == [Stock { left: 80 }]
  expect_bare_to_the_end(edit world, 8)
  expect world.weather.rain == 1
}

// Calls, and returns how many of the seen ants are in bridges after each second.
fn melt_unharmed(edit world: World) -> List<Int> {
  var counts = List<Int>()
  spilled = (world.column.colony.spilled, world.twin.colony.spilled)
  world.call_back()
  for _ in 0..10 {
    audited.run_steps(edit world, 60)
    counts.push(world.tally().census.bridge)
    expect world.tally().census.fallen == 0 and world.twin.colony.census().fallen == 0
  }

  expect bridge_counts(world) == (0, 0)
  expect (world.column.colony.spilled, world.twin.colony.spilled) == spilled
  counts
}

test "after a reckless minute, a call melts the chains and a new temper builds from bare twigs" {
  set_time_limit(120s)
  var world = World.under_way(1)
  world.set_temper(:reckless)
  run_for(edit world, 60)
  built = world.tally().census.bridge
  counts = melt_unharmed(edit world)
  expect built > 90 and 0 < counts[0] < built

  world.set_temper(:plodding)
  run_for(edit world, 20)

  // They bridge just the gap, as the twin does.
  (seen, unseen) = bridge_counts(world)
  expect (seen - unseen).abs() <= 3 and not world.column.trails.is_broken()
}

test "a call leaves the twigs bare and drops nobody, whatever the tangle and the temper" {
  set_time_limit(600s)
  for seed in 0..18 {
    var world = if seed < 9 { World.under_way(seed) } else { rearranged(seed) }
    world.set_temper(Temper.all[seed % 3])
    run_for(edit world, 45)
    expect world.tally().census.bridge > 10
    _ = melt_unharmed(edit world)
  }
}

// Presses, and moves sideways one unit at a time, with this many steps after each.
fn inch_and_release(edit world: World, from: Vec2, units: Int, steps: Int) {
  world.press(from)
  for k in 1..=units.abs() {
    world.move_pointer(from + vec2(F32(if units < 0 { -k } else { k }), 0))
    run_steps(edit world, steps)
  }

  world.release()
}

test "a call drops nobody from a bridge that has just been pulled taut" {
  set_time_limit(120s)
  var world = with_wasps(World.under_way(1))
  match each(0..3) {
    0 => inch_and_release(edit world, vec2(103, 19), -36, 6)
    1 => inch_and_release(edit world, vec2(59, 32), 30, 12)
    else => {
      world.set_temper(:plodding)
      drags = [(vec2(121, 59), vec2(18, 39), 23), (vec2(90, 52), vec2(68, 49), 26)]
      for (from, to, seconds) in drags {
        drag_and_release(edit world, from, to, moving_steps: seconds * 60, held_steps: 30)
      }
    }
  }

  _ = melt_unharmed(edit world)
}

test "ants that a call leaves on a lone twig get home afterward" {
  set_time_limit(180s)
  var (world, island) = with_island(30 * 60)
  expect world.hang_comb(far_out) is none
  run_for(edit world, each(15, 35))
  _ = melt_unharmed(edit world)
  expect ants_left_at(world, island) > 10
  run_for(edit world, 90)
  expect world.column.small_combs.is_empty() and ants_left_at(world, island) <= 2
}

test "whatever the viewer does during a call, it lasts 10 seconds and leaves the twigs bare" {
  set_time_limit(300s)
  seed = each(0..3)
  var world = World.under_way(seed), rng = random.new(seed), melted = 0
  for _ in 0..8 {
    melted += world.tally().census.bridge
    world.call_back()
    for step in 0..600 {
      if rng.chance(0.02) { make_mischief(edit world, any_raiding_mischief(edit rng)) }
      if rng.chance(0.005) { world.call_back() }
      expect world.tally().call_seconds == 10 - step / 60
      audited.run_steps(edit world, 1)
    }

    expect bridge_counts(world) == (0, 0) and world.tally().call_seconds == 0
    world.release()
    run_for(edit world, 15)
  }

  expect melted > 100
}
