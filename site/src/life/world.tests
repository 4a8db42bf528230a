fn run_for(edit world: World, seconds: Int) {
  for _ in 0..seconds * 60 { world.step() }
}

fn tally_after_a_while(seed: Int, temper: Temper) -> Tally {
  var world = World(seed)
  world.set_temper(temper)
  run_for(edit world, 140)
  world.tally()
}

test "a shrewd column's shortcuts pay" {
  tally = tally_after_a_while(each(0..3), :shrewd)
  expect tally.heap > tally.twin_heap * 11 / 10 > 80
}

test "a reckless column puts so many ants in bridges that it loses food" {
  tally = tally_after_a_while(each(0..3), :reckless)
  expect tally.census.bridge > tally.census.walkers
  expect tally.heap < tally.twin_heap * 9 / 10
}

test "a plodding column does about as well as its twin" {
  tally = tally_after_a_while(each(0..3), :plodding)
  expect (tally.heap - tally.twin_heap).abs() < tally.twin_heap / 10
}

test "a shower knocks ants down, and the column recovers when it has passed" {
  var world = World.under_way(each(0..3)), most_fallen = 0
  world.change_weather()
  for _ in 0..20 {
    run_for(edit world, 1)
    most_fallen = max(most_fallen, world.tally().census.fallen)
  }

  expect most_fallen > 0
  run_for(edit world, 30)
  expect world.weather.rain == 0 and world.weather.drips.is_empty()
  expect world.tally().census.fallen == 0 and not world.column.trails.is_broken()
}
