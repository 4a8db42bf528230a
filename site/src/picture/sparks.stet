// Small things that shine.
import shading { Quad, Rgb, Rgba, Vec2, direction, modulo, random, rgb, saturate, smoothstep, vec2 }
import ../life/weather { Weather, drip_velocity, splash_seconds }
import ./light { Light }

const water: Rgb = rgb(0.55, 0.8, 0.95)

// A point of light with a halo, and a streak that fades out along `tail`.
pub data Spark { at: Vec2, tail: Vec2 = vec2(0, 0.01), radius: F32, color: Rgb }

pub fn Spark.quad(self) -> Quad { Quad.stroke(@at, @at + @tail, @radius) }

pub fn Spark.color_at(self, at: Vec2) -> Rgba {
  along = saturate((at - @at).dot(@tail) / @tail.length_squared())
  nearness = saturate(1 - (at - @at - @tail * along).length() / @radius)
  @color.with_alpha(
    (nearness.powi(3) * 0.4 + smoothstep(0.65, 0.9, nearness)) * (1 - along).powi(2)
  )
}

// The fine rain is only for show. It's the drips that do harm.
pub fn rain(weather: Weather, light: Light) -> List<Spark> {
  drizzle = List.filled_by((weather.rain * 300).to_int_clamped(0, 300), k => {
    drift = vec2(random(k * 3), random(k * 3 + 1)) * 1000
      + drip_velocity * (light.time * (1 + random(k * 3 + 2)))
    at = light.view.top_left
      + vec2(modulo(drift.x, light.view.size.x), modulo(drift.y, light.view.size.y))
    Spark { at, tail: drip_velocity * -0.12, radius: 0.35, color: water * 0.13 }
  })

  drips =
    weather.drips.map(at => Spark { at, tail: drip_velocity * -0.07, radius: 1.7, color: water })
  drizzle + drips + spray(weather)
}

fn spray(weather: Weather) -> List<Spark> {
  weather.splashes.flat_map(splash => List.filled_by(9, k => {
    launch = direction(-0.25 - F32(k) * 0.33) * (12 + random(k + splash.at.x.to_int_clamped()) * 12)
    at = splash.at + (launch + vec2(0, 40 * splash.age)) * splash.age
    Spark { at, radius: 0.9, color: water * (1 - splash.age / splash_seconds) }
  }))
}
