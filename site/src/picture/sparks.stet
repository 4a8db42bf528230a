// Small things that shine.
import shading {
  Quad, Rgb, Rgba, Vec2, direction, modulo, noise, random, rgb, saturate, sin, smoothstep, vec2,
}
import ../life/cuts { Cuts }
import ../life/weather { Weather, drip_velocity, splash_seconds }
import ./light { Light }

const water: Rgb = rgb(0.55, 0.8, 0.95)
const cut_white: Rgb = rgb(1, 0.85, 0.8)
const firefly_green: Rgb = rgb(1.5, 2.2, 0.25)

// A point of light with a halo, and a streak that fades out along `tail`.
pub data Spark { at: Vec2, tail: Vec2 = Vec2.zero(), radius: F32, color: Rgb }

pub fn Spark.quad(self) -> Quad { Quad.stroke(@at, @at + @tail, @radius) }

pub fn Spark.color_at(self, at: Vec2) -> Rgba {
  along = saturate((at - @at).dot(@tail) / max(@tail.length_squared(), 0.001))
  nearness = saturate(1 - (at - @at - @tail * along).length() / @radius)
  @color.with_alpha(
    (nearness.powi(3) * 0.4 + smoothstep(0.65, 0.9, nearness)) * (1 - along).powi(2)
  )
}

// Dust drifts about, and shows up wherever it crosses a sunbeam.
pub fn motes(light: Light) -> List<Spark> {
  List.filled_by(120, k => {
    at = wander(k, light.time * 0.03)
    Spark { at, radius: 0.25 + random(k) * 0.35, color: light.sun * (light.beams(at) * 0.35) }
  })
}

pub fn fireflies(light: Light) -> List<Spark> {
  List.filled_by(55, k => {
    blink = smoothstep(-0.2, 0.9, sin(light.time * (0.8 + random(k) * 0.6) + F32(k)))
    Spark {
      at: wander(k + 200, light.time * 0.11),
      radius: 0.9 + random(k + 70) * 1.1,
      color: firefly_green * (blink * light.night),
    }
  })
}

fn wander(seed: Int, progress: F32) -> Vec2 {
  haunt = vec2(random(seed * 2) * 190 - 15, random(seed * 2 + 1) * 85)
  haunt + (vec2(noise(vec2(progress, haunt.x)), noise(vec2(haunt.y, progress + 0.5))) - 0.5) * 30
}

// These overlap, to make a pale streak.
pub fn cut_marks(cuts: Cuts) -> List<Spark> {
  cuts.marks()
    .map(mark => Spark { at: mark.at, radius: 1.8, color: cut_white * (mark.strength * 0.1) })
}

// The fine rain is only for show. It's the drips that do harm.
pub fn rain(weather: Weather, light: Light) -> List<Spark> {
  drizzle = List.filled_by((weather.rain * 300).to_int_clamped(0, 300), k => {
    drift = vec2(random(k * 3), random(k * 3 + 1)) * 1000
      + drip_velocity * (light.time * (1 + random(k * 3 + 2)))
    at = light.view.top_left
      + vec2(modulo(drift.x, light.view.size.x), modulo(drift.y, light.view.size.y))
    Spark { at, tail: drip_velocity * -0.12, radius: 0.35, color: water * 0.13 }
  })

  drips =
    weather.drips.map(at => Spark { at, tail: drip_velocity * -0.07, radius: 1.7, color: water })
  drizzle + drips + spray(weather)
}

fn spray(weather: Weather) -> List<Spark> {
  weather.splashes.flat_map(splash => List.filled_by(9, k => {
    launch = direction(-0.25 - F32(k) * 0.33) * (12 + random(k + splash.at.x.to_int_clamped()) * 12)
    at = splash.at + (launch + vec2(0, 40 * splash.age)) * splash.age
    Spark { at, radius: 0.9, color: water * (1 - splash.age / splash_seconds) }
  }))
}
