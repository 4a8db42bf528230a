import ./plays { run_for }
import ./world { World }

test "showers come and go by themselves, and nothing drips between them" {
  var weather = Weather(1), showers = 0, dripping_steps = 0
  for _ in 0..320 * 60 {
    was_showering = weather.is_showering
    weather.step()
    if weather.is_showering and not was_showering { showers += 1 }
    if not weather.drips.is_empty() { dripping_steps += 1 }
  }

  // Each lasts 16 seconds, and its last drips take a few more to land.
  expect showers == 2 and weather.rain == 0
  expect 2 * 16 < dripping_steps / 60 < 2 * 21
}

test "a shower knocks ants down, and the column recovers when it has passed" {
  var world = World.under_way(each(0..3)), most_fallen = 0
  world.change_weather()
  for _ in 0..20 {
    run_for(edit world, 1)
    most_fallen = max(most_fallen, world.tally().census.fallen)
  }

  expect most_fallen > 0
  run_for(edit world, 30)
  expect world.weather.rain == 0 and world.weather.drips.is_empty()
  expect world.tally().census.fallen == 0 and not world.column.trails.is_broken()
}

test "left alone, the column keeps feeding its brood through rain and night" {
  set_time_limit(180s)
  var world = World.under_way(each(0..3)), dry_steps = world.column.steps, recoveries = 0
  for _ in 0..20 {
    var was_dry = false
    for step in 1..=30 * 60 {
      world.step()
      dry_steps = if world.weather.drips.is_empty() { dry_steps + 1 } else { -1 }
      if step == 25 * 60 { was_dry = world.weather.drips.is_empty() }
      if dry_steps == 15 * 60 {
        expect world.tally().census.bridge > 10
        recoveries += 1
      }
    }

    // A shower may knock down nearly every bridge, and the ants need a few seconds to rebuild.
    expect world.tally().heap > 60
    if was_dry { expect world.tally().census.bridge > 10 }
  }

  // That's one look after each shower.
  expect recoveries == 4
}
