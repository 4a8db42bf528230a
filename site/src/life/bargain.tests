// Whether the shortcuts pay: the seen column's heap against its twin's.
import shading { vec2 }
import ./building { Temper }
import ./column { Column }
import ./plays { drag_and_release, rearranged, run_for, with_wasps }
import ./world { Tally, World }

fn tally_after_a_while(seed: Int, temper: Temper) -> Tally {
  var world = World(seed)
  world.set_temper(temper)
  run_for(edit world, 140)
  world.tally()
}

test "a shrewd column's shortcuts pay" {
  tally = tally_after_a_while(each(0..3), :shrewd)
  expect tally.heap > tally.twin_heap * 11 / 10 > 80
}

test "a reckless column puts so many ants in bridges that it loses food" {
  tally = tally_after_a_while(each(0..3), :reckless)
  expect tally.census.bridge > tally.census.walkers
  expect tally.heap < tally.twin_heap * 9 / 10
}

// In single file an ant holds two others, so one that holds four is in a thick part.
fn thick_places(column: Column) -> Int {
  column.bridge_ids().count(id => column.colony.held_by(id).count(hold => hold is :ant(_)) >= 4)
}

test "thrift doesn't stop a tangle's bridges from thickening, creeping and dissolving" {
  set_time_limit(120s)
  var world = World(each(0..3)), thick_seconds = 0, lettings_go = 0
  for _ in 0..125 {
    bridge = world.column.bridge_ids()
    run_for(edit world, 1)
    if thick_places(world.column) >= 3 { thick_seconds += 1 }
    lettings_go += bridge.count(id => world.column.colony.roles[id] is :walker(_, _))
  }

  expect thick_seconds > 100
  expect world.column.trails.effort_through(0) < world.twin.trails.effort_through(0) * 0.7

  // More ants have left the bridges than are now in them.
  expect lettings_go > world.tally().census.bridge
}

// ## In the long run

// A tally for each second, from 100 seconds on, when the heaps have settled, to 500.
fn long_run(take world: World) -> List<Tally> {
  var tallies = List<Tally>()
  run_for(edit world, 100)
  for _ in 100..500 {
    run_for(edit world, 1)
    tallies.push(world.tally())
  }

  tallies
}

data Means { heap: F64, twin_heap: F64, bridge: F64 }

fn means_of(take world: World) -> Means {
  tallies = long_run(world)
  Means {
    heap: F64(tallies.sum(tally => tally.heap)) / 400,
    twin_heap: F64(tallies.sum(tally => tally.twin_heap)) / 400,
    bridge: F64(tallies.sum(tally => tally.census.bridge)) / 400,
  }
}

test "shrewd shortcuts pay on the five hardest tangles, and not by any loss of the twin's" {
  set_time_limit(180s)
  (seed, twin_heap) = each((3, 142.0), (6, 142.0), (12, 142.0), (18, 138.0), (27, 136.0))
  means = means_of(World(seed))
  expect (means.twin_heap - twin_heap).abs() <= twin_heap * 0.03
  expect means.heap >= means.twin_heap * 1.05
}

test "in the long run, shrewd shortcuts pay on each of thirty tangles" {
  set_time_limit(1200s)
  runs = List.filled_by(30, seed => means_of(World(seed)))
  for means in runs {
    expect means.heap >= means.twin_heap * 1.05 and means.twin_heap > 90
  }

  for some_runs in [runs[..9], runs[..]] {
    expect some_runs.sum(means => means.heap) > some_runs.sum(means => means.twin_heap) * 1.1
  }
}

test "with wasps on, shrewd ants are still ahead over nine tangles" {
  set_time_limit(600s)
  runs = List.filled_by(9, seed => means_of(with_wasps(World(seed))))
  expect runs.sum(means => means.heap) > runs.sum(means => means.twin_heap) * 1.1
  expect runs.all(means => means.heap > means.twin_heap > 90)
}

test "given a straighter way, shrewd ants go back to carrying, and lose little" {
  set_time_limit(120s)
  var unhelped = World.under_way(1), world = copy unhelped
  drag_and_release(edit world, vec2(110, 27), vec2(40, 50))
  means = means_of(world)
  expect means.heap >= means.twin_heap * 0.9
  expect means.bridge < means_of(unhelped).bridge * 0.75
}

test "in the long run, shrewd ants are ahead on average once the twigs have been rearranged" {
  set_time_limit(1200s)
  runs = List.filled_by(24, seed => means_of(rearranged(seed)))
  expect runs.sum(means => means.heap) > runs.sum(means => means.twin_heap)
  expect runs.count(means => means.heap > means.twin_heap) > 12
  for means in runs { expect means.heap > means.twin_heap * 0.85 }
}

test "in the long run, a reckless column never catches up" {
  set_time_limit(300s)
  var world = World(each(0..3))
  world.set_temper(:reckless)
  expect long_run(world).all(tally => tally.heap < tally.twin_heap)
}
