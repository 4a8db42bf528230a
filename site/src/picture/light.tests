import ../life/stage
import ./sparks { fireflies }

fn light_at(time: F32) -> Light { Light(vec2(800, 500), Lens(), time, 0) }

test "night is darker than day, and only night has fireflies" {
  (day, night) = (light_at(day_seconds * 0.2), light_at(day_seconds * 0.7))
  expect night.air(stage.size / 2).g < day.air(stage.size / 2).g / 2
  expect fireflies(day).all(fly => fly.color.g == 0)
  expect fireflies(night).count(fly => fly.color.g > 1) > 10
}

test "it's never too dark to see" (seconds: u16) { expect light_at(F32(seconds)).sun.g > 0.4 }
