// The view and the light. Everything is shaded by the same light, so it looks like one place.
import math { tau }
import shading {
  Camera2d, Rgb, Vec2, Vec3, direction, exp, noise, rgb, saturate, smoothstep, sqrt, vec2, vec3,
}
import ./lens { Lens, widest_view }

pub const day_seconds: F32 = 300

data Sky { sun: Rgb, mist: Rgb }

const noon: Sky = Sky { sun: rgb(1.5, 1.3, 0.75), mist: rgb(0.014, 0.115, 0.1) }
const twilight: Sky = Sky { sun: rgb(2.9, 1, 0.35), mist: rgb(0.035, 0.035, 0.115) }
const moonlight: Sky = Sky { sun: rgb(0.25, 0.42, 1), mist: rgb(0.008, 0.028, 0.075) }
const overcast: Sky = Sky { sun: rgb(0.4, 0.48, 0.62), mist: rgb(0.025, 0.07, 0.09) }

fn Sky.mix(self, other: Sky, amount: F32) -> Sky {
  Sky { sun: @sun.mix(other.sun, amount), mist: @mist.mix(other.mist, amount) }
}

// `pixel` is the size of one pixel on the stage, and `canopy_y` is as high as the viewer can see.
// `mist` is the color of the far forest. `night` runs from 0 to 1, and at night `sun` and `sun_at`
// describe the moon.
pub data Light {
  view: Camera2d,
  pixel: F32,
  canopy_y: F32,
  time: F32,
  night: F32,
  sun: Rgb,
  sun_at: Vec2,
  mist: Rgb,
}

pub fn Light.new(window: Vec2, lens: Lens, time: F32, rain: F32) -> Light {
  view = lens.view(window)
  orbit = direction(time / day_seconds * tau + 0.2)
  night = smoothstep(-0.3, -0.6, orbit.y)
  clear_sky = twilight.mix(noon, smoothstep(-0.1, 0.6, orbit.y)).mix(moonlight, night)
  sky = clear_sky.mix(overcast, rain * (0.85 - night * 0.6))
  Light {
    view,
    pixel: view.size.y / window.y,
    canopy_y: widest_view(window).top_left.y,
    time,
    night,
    sun: sky.sun,
    sun_at: vec2(82 + orbit.x * 35, -12),
    mist: sky.mist,
  }
}

// How much of the sun gets through the canopy to this place, from 0 to 1.
pub fn Light.beams(self, at: Vec2) -> F32 {
  slant = (at.x - @sun_at.x - 25) / max(at.y + 190, 20) + at.y * 0.0016
  wide = noise(vec2(slant * 17 + 40, @time * 0.07))
  smoothstep(0.15, 0.8, wide * (0.55 + noise(vec2(slant * 63, @time * 0.13)) * 0.6))
}

pub fn Light.air(self, at: Vec2) -> Rgb {
  glare = exp((at - @sun_at).length() / -44)
  @mist * (0.42 + glare * 2.2) + @sun * rgb(0.8, 1, 0.45) * (glare * glare * 0.8)
}

// The direction of the sun, where z points at the viewer.
fn Light.sunward(self, at: Vec2) -> Vec3 { vec3(@sun_at.x - at.x, -110, 80).normalize_or_zero() }

pub fn Light.matte(self, color: Rgb, normal: Vec3, at: Vec2) -> Rgb {
  facing = saturate(normal.dot(@sunward(at)) * 0.85 + 0.15)
  color * (@sun * (facing * (0.7 + @beams(at) * 0.7)) + @mist * 0.9 + 0.06)
}

// What a polished shell reflects: a spark of sun, and the bright mist around its rim.
pub fn Light.gloss(self, normal: Vec3, at: Vec2) -> Rgb {
  mirror = saturate(normal.dot((@sunward(at) + vec3(0, 0, 1)).normalize_or_zero()))
  @sun * (mirror.powi(70) * 2.6) + @mist * (saturate(1 - normal.z).powi(3) * 0.9)
}

// The normal of a ball, at an offset from its center that's measured in radii.
pub fn bulge(offset: Vec2) -> Vec3 {
  Vec3.of(offset, sqrt(saturate(1 - offset.length_squared()))).normalize_or_zero()
}

// How much of a pixel a shape covers, if the pixel is this far outside it.
pub fn Light.coverage(self, outside: F32) -> F32 { saturate(0.5 - outside / @pixel) }
