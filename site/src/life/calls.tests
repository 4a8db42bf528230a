import random { Rng }
import shading { Vec2, direction, vec2 }
import ../rules/colony { Stock }
import ../rules/support { Grip }
import ./audit
import ./audited
import ./building { Temper }
import ./combs
import ./islands { ants_left_at, far_out, with_island }
import ./layout { loose_place }
import ./mischief { any_raiding_mischief, make_mischief }
import ./plays { drag_and_release, rearranged, run_for, run_steps, with_wasps }
import ./rigs { gap_of, march, put_walker, rig, strung_bridge }
import ./stage { between }
import ./world { World }

// Runs what's left of a call, in which nothing is done to the bridges, and so nobody may fall.
fn see_out_call(edit column: Column, tangle: Tangle) {
  while column.colony.is_called() {
    column.step(tangle)
    audit.expect_places_to_match_roles(column, tangle)
    expect column.colony.census().fallen == 0
  }
}

// Ant 0 has just locked onto a spare twig, far above the trail and all the other ants.
fn with_lone_ant(temper: Temper) -> (Column, Tangle) {
  twigs =
    rig([(vec2(0, 80), vec2(80, 80)), (vec2(60, 10), vec2(100, 10)), (vec2(80, 80), vec2(160, 80))])
  var column = Column(twigs, 1, temper: temper)
  knot = twigs.knots.find_where(knot => knot.twig == 1) else panic("there's a spare twig")
  put_walker(edit column, twigs, 0, :twig(knot))
  while column.colony.roles[0] is not :bridge {
    building.consider_gap(edit column, twigs, 0, :twig(knot), :twig(0))
  }

  (column, twigs)
}

test "an ant that has just locked on walks off within a second of a call, whatever its temper" {
  (temper, usual_seconds) = each((Temper.shrewd, 3), (:reckless, 9))
  var (column, twigs) = with_lone_ant(temper)
  var uncalled = copy column
  while uncalled.colony.roles[0] is :bridge { uncalled.step(twigs) }
  expect uncalled.steps / 60 == usual_seconds

  hear(edit column, twigs)
  expect column.colony.roles[0] is :bridge
  march(edit column, twigs, 1)
  expect column.colony.roles[0] is :walker(:twig(knot), _) and twigs.knots[knot].twig == 1
}

test "a busy bridge over a gap melts, its walkers wait, and afterward they build it again" {
  set_time_limit(120s)
  twigs = gap_of(F32(each(5, 22, 36)))
  var column = Column(twigs, 1, temper: each(Temper.all))
  march(edit column, twigs, 30)
  expect not column.trails.is_broken()
  hear(edit column, twigs)
  see_out_call(edit column, twigs)
  expect column.colony.census().walkers == ant_count

  march(edit column, twigs, 20)
  expect not column.trails.is_broken()
}

test "a called ant doesn't let go under a walker, or while another hangs from it" {
  twigs = gap_of(10)
  var column = strung_bridge(twigs, 3)
  column.colony.tear([column.colony.grips[3]])
  put_walker(edit column, twigs, 3, :ant(2))
  hear(edit column, twigs)
  melt(edit column, twigs)
  expect column.bridge_ids() == [0, 1, 2]

  put_walker(edit column, twigs, 3, :twig(twigs.big_comb_knot))
  melt(edit column, twigs)
  expect column.bridge_ids() == [0, 1] and column.colony.roles[2] == :walker(:ant(1), false)
}

test "a far longer bridge than the ants would build melts in time, even if one end is cut" {
  set_time_limit(120s)
  length: AntId = each(20, 30)
  twigs = gap_of(F32(length) * 2.5)
  var column = strung_bridge(twigs, length)
  for id in length..ant_count { put_walker(edit column, twigs, id, :ant(id % length)) }
  hear(edit column, twigs)
  if each(false, true) {
    column.colony.tear([Grip { ant: 0, hold: column.colony.grips[0].hold }])
  }

  see_out_call(edit column, twigs)
  expect column.colony.census().walkers == ant_count
}

test "a walker gets off a bridge that's stretched almost to breaking" {
  twigs = gap_of(12.5)
  var column = strung_bridge(twigs, 1)
  put_walker(edit column, twigs, 1, :ant(0))
  hear(edit column, twigs)
  see_out_call(edit column, twigs)
  expect column.colony.census().walkers == ant_count
}

// A chain with a walker on each ant, and this many more ants locked on round it.
fn thick_bridge(twigs: Tangle, length: AntId, extra: Int, edit rng: Rng) -> Column {
  var column = strung_bridge(twigs, length)
  for id in length..length + extra {
    bearer = rng.below(length)
    put_walker(edit column, twigs, id, :ant(bearer))
    column.colony.lock(id)
    column.ants[id].at += direction(between(edit rng, 0, 7)) * between(edit rng, 2, 4)
    for other in 0..id {
      is_near = (column.ants[other].at - column.ants[id].at).length() < 6.4
      if is_near and other != bearer and column.colony.held_by(id).size < 4 {
        column.colony.grab(Grip { ant: id, hold: :ant(other) })
      }
    }
  }

  for id in 0..length {
    put_walker(edit column, twigs, length + extra + id, :ant(id))
  }

  column
}

test "however taut, thick or long a bridge is, a call in a high wind melts it and drops nothing" {
  set_time_limit(300s)
  var rng = random.new(each(0..3))
  for _ in 0..25 {
    length = rng.between(1, 18)
    var twigs = gap_of(F32(length + 1) * (6.4 - between(edit rng, 0, 1.5).powi(3)))
    var column = thick_bridge(twigs, length, rng.below(length * 3), edit rng)
    spilled = column.colony.spilled
    hear(edit column, twigs)
    while column.colony.is_called() {
      // No twig sways as fast as this, even at its tip in a shower.
      gust = (F32(column.steps) * tick * 1.3).cos() * 3 * tick
      for edit knot in twigs.knots {
        knot.at.x += if knot.twig == 0 { -gust } else { gust }
      }

      column.step(twigs)
      audit.expect_places_to_match_roles(column, twigs)
      expect column.colony.census().fallen == 0 and column.colony.spilled == spilled
    }

    expect column.colony.census().walkers == ant_count
  }
}

test "during a call, even reckless walkers go round a narrow gap to any comb, and never wait" {
  corners = [vec2(77, 20), vec2(60, 70), vec2(100, 70), vec2(83, 20)]
  twigs = rig(List.filled_by(3, k => (corners[k], corners[k + 1])))
  var column = Column(twigs, 1, temper: :reckless)
  march(edit column, twigs, 20)
  expect column.bridge_ids().any(id => column.ants[id].at.y < 30)
  hear(edit column, twigs)
  combs.hang(edit column, twigs, 1)
  for goal in column.combs() {
    expect column.trails.route(twigs.home_knot, goal)
      .any(hold => column.place_of(hold, twigs).y > 69)
  }

  march(edit column, twigs, 5)
  while column.colony.is_called() {
    column.step(twigs)
    expect column.ants.all(ant => ant.waited == 0)
  }

  // The way round takes longer than a call, so most of them are still on it.
  expect column.ants.count(ant => ant.at.y > 30) > ant_count / 2
}

// ## In a whole world

fn bridge_counts(world: World) -> (Int, Int) {
  (world.column.colony.census().bridge, world.twin.colony.census().bridge)
}

// Runs the last seconds of a call that was made on bare twigs.
fn expect_bare_to_the_end(edit world: World, seconds: Int) {
  for step in 0..seconds * 60 {
    expect world.tally().call_seconds == seconds - step / 60
    audited.run_steps(edit world, 1)
    expect bridge_counts(world) == (0, 0)
  }

  expect world.tally().call_seconds == 0 and not world.twin.colony.is_called()
}

test "no bridge is begun during a call, and afterward the ants build again" {
  set_time_limit(120s)
  var uncalled = World(2), world = copy uncalled
  run_for(edit uncalled, 10)
  expect uncalled.tally().census.bridge == 37

  world.call_back()
  expect_bare_to_the_end(edit world, 10)
  run_for(edit world, 15)
  expect world.tally().census.bridge > 10 and world.twin.colony.census().bridge > 0
}

test "a new temper, rain and a comb neither end a call nor lengthen it" {
  set_time_limit(120s)
  var world = World(2)
  world.call_back()
  run_for(edit world, 2)
  world.set_temper(:reckless)
  world.change_weather()
  expect world.hang_comb(loose_place(world.tangle)) is none
  expect world.column.colony.stocks == [Stock { left: 80 }]
  expect_bare_to_the_end(edit world, 8)
  expect world.weather.rain == 1
}

// Calls, and returns how many of the seen ants are in bridges after each second.
fn melt_unharmed(edit world: World) -> List<Int> {
  var counts = List<Int>()
  spilled = (world.column.colony.spilled, world.twin.colony.spilled)
  world.call_back()
  for _ in 0..10 {
    audited.run_steps(edit world, 60)
    counts.push(world.tally().census.bridge)
    expect world.tally().census.fallen == 0 and world.twin.colony.census().fallen == 0
  }

  expect bridge_counts(world) == (0, 0)
  expect (world.column.colony.spilled, world.twin.colony.spilled) == spilled
  counts
}

test "after a reckless minute, a call melts the chains and a new temper builds from bare twigs" {
  set_time_limit(120s)
  var world = World.under_way(1)
  world.set_temper(:reckless)
  run_for(edit world, 60)
  built = world.tally().census.bridge
  counts = melt_unharmed(edit world)
  expect built > 90 and 0 < counts[0] < built

  world.set_temper(:plodding)
  run_for(edit world, 20)

  // They bridge just the gap, as the twin does.
  (seen, unseen) = bridge_counts(world)
  expect (seen - unseen).abs() <= 3 and not world.column.trails.is_broken()
}

test "a call leaves the twigs bare and drops nobody, whatever the tangle and the temper" {
  set_time_limit(600s)
  for seed in 0..18 {
    var world = if seed < 9 { World.under_way(seed) } else { rearranged(seed) }
    world.set_temper(Temper.all[seed % 3])
    run_for(edit world, 45)
    expect world.tally().census.bridge > 10
    _ = melt_unharmed(edit world)
  }
}

// Presses, and moves sideways one unit at a time, with this many steps after each.
fn inch_and_release(edit world: World, from: Vec2, units: Int, steps: Int) {
  world.press(from)
  for k in 1..=units.abs() {
    world.move_pointer(from + vec2(F32(if units < 0 { -k } else { k }), 0))
    run_steps(edit world, steps)
  }

  world.release()
}

test "a call drops nobody from a bridge that has just been pulled taut" {
  set_time_limit(120s)
  var world = with_wasps(World.under_way(1))
  match each(0..3) {
    0 => inch_and_release(edit world, vec2(103, 19), -36, 6)
    1 => inch_and_release(edit world, vec2(59, 32), 30, 12)
    else => {
      world.set_temper(:plodding)
      drags = [(vec2(121, 59), vec2(18, 39), 23), (vec2(90, 52), vec2(68, 49), 26)]
      for (from, to, seconds) in drags {
        drag_and_release(edit world, from, to, moving_steps: seconds * 60, held_steps: 30)
      }
    }
  }

  _ = melt_unharmed(edit world)
}

test "ants that a call leaves on a lone twig get home afterward" {
  set_time_limit(180s)
  var (world, island) = with_island(30 * 60)
  expect world.hang_comb(far_out) is none
  run_for(edit world, each(15, 35))
  _ = melt_unharmed(edit world)
  expect ants_left_at(world, island) > 10
  run_for(edit world, 90)
  expect world.column.small_combs.is_empty() and ants_left_at(world, island) <= 2
}

test "whatever the viewer does during a call, it lasts 10 seconds and leaves the twigs bare" {
  set_time_limit(300s)
  seed = each(0..3)
  var world = World.under_way(seed), rng = random.new(seed), melted = 0
  for _ in 0..8 {
    melted += world.tally().census.bridge
    world.call_back()
    for step in 0..600 {
      if rng.chance(0.02) { make_mischief(edit world, any_raiding_mischief(edit rng)) }
      if rng.chance(0.005) { world.call_back() }
      expect world.tally().call_seconds == 10 - step / 60
      audited.run_steps(edit world, 1)
    }

    expect bridge_counts(world) == (0, 0) and world.tally().call_seconds == 0
    world.release()
    run_for(edit world, 15)
  }

  expect melted > 100
}
