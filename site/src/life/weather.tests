test "showers come and go by themselves, and nothing drips between them" {
  var weather = Weather(1), showers = 0, dripping_steps = 0
  for _ in 0..320 * 60 {
    was_showering = weather.is_showering
    weather.step()
    if weather.is_showering and not was_showering { showers += 1 }
    if not weather.drips.is_empty() { dripping_steps += 1 }
  }

  // Each lasts 16 seconds, and its last drips take a few more to land.
  expect showers == 2 and weather.rain == 0
  expect 2 * 16 < dripping_steps / 60 < 2 * 21
}
