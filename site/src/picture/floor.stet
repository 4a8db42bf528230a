// The forest floor, and the stump that the ants live in.
import math { pi }
import shading {
  Quad, Rgb, Rgba, Vec2, abs, clamp, exp, noise, random, rgb, sin, smoothstep, vec2, vec3,
}
import ../life/stage { ground_y, stump_radius, stump_top }
import ./leaves { Leaf, frond }
import ./light { Light, bulge }

// The soil fills the view from just above the line that fallen ants walk on.
pub fn soil_quad(light: Light) -> Quad {
  size = vec2(light.view.size.x, max(light.view.top_left.y + light.view.size.y - ground_y, 0) + 7)
  Quad.rectangle(vec2(light.view.top_left.x, ground_y - 6) + size / 2, size, 0)
}

pub fn soil(at: Vec2, light: Light) -> Rgba {
  depth = at.y - ground_y + 2 + noise(vec2(at.x * 0.08, 0)) * 2.5
  moss = smoothstep(0.35, 0.7, noise(at * vec2(0.12, 0.5)))
  color = rgb(0.035, 0.024, 0.014).mix(rgb(0.03, 0.075, 0.012), moss)
    * (0.6 + noise(at * vec2(1.6, 3)) * 0.8)
  lit = light.matte(color * (0.04 + exp(depth / -9) * 1.1), vec3(0, -1, 0), at)
  lit.mix(light.air(at) * 0.5, smoothstep(2.5, -1, depth)).with_alpha(smoothstep(-1, 0.6, depth))
}

// Dead leaves lie flat, so they look squashed. The nearer ones are larger and deeper in shadow.
pub fn litter() -> List<Leaf> {
  List.filled_by(260, k => {
    nearness = F32(k) / 260
    Leaf {
      base: vec2(random(k * 5) * 260 - 50, ground_y - 0.5 + nearness.powi(2) * 13),
      span: vec2(if k % 2 == 0 { 1 } else { -1 }, random(k * 5 + 1) * 0.5 - 0.25)
        * (5 + nearness * 6),
      color: rgb(0.06, 0.03, 0.012).mix(rgb(0.17, 0.11, 0.02), random(k * 5 + 2).powi(3))
        * (1 - nearness * 0.8),
      width: 0.13,
      curl: random(k * 5 + 3) - 0.5,
      blur: nearness.powi(3) * 0.5,
    }
  })
}

pub fn near_ferns(time: F32) -> List<Leaf> {
  var leaves = List<Leaf>()
  for k in 0..10 {
    root = vec2(if k < 5 { 3 } else { 162 }, ground_y + 3)
    leaves.extend(
      frond(root, -pi / 2 + (F32(k % 5) - 1.9) * 0.3, 15 + random(k) * 11, k + 40, time)
    )
  }

  leaves.map(leaf => Leaf { ..leaf, color: leaf.color * 0.55 })
}

pub fn stump_quad() -> Quad { Quad.rectangle(stump_top + vec2(0, 10), vec2(50, 28), 0) }

// The stump is a drum that flares out into roots, and is seen from a little above.
pub fn stump(at: Vec2, light: Light) -> Rgba? {
  offset = at - stump_top
  radius = stump_radius + exp((at.y - ground_y) / 4.5) * 5 + noise(vec2(at.y * 0.4, 3)) * 0.7
  across = clamp(offset.x / radius, -1, 1)
  on_top = (offset / vec2(stump_radius + 0.4, 2.2)).length()
  top = light.coverage((on_top - 1) * 2.2)
  foot = ground_y + 1.5 - across * across * 2.5 + noise(vec2(across * 7, 0)) * 1.2
  side = light.coverage(max(abs(offset.x) - radius, -offset.y)) * smoothstep(0, -1.5, at.y - foot)
  if top + side == 0 { return none }

  rings = rgb(0.15, 0.085, 0.035) * (0.85 + sin(on_top * 30) * 0.15)
  color = stump_bark(at, across, light).mix(light.matte(rings, vec3(0, -1, 0), at), top)
  color.with_alpha(max(top, side))
}

fn stump_bark(at: Vec2, across: F32, light: Light) -> Rgb {
  on_bark = vec2(across.asin() * 8, at.y * 0.1)
  furrows = abs(noise(on_bark) - 0.5) * 1.3 + noise(on_bark * vec2(4, 9)) * 0.4
  fuzz = noise(at * 2.6)
  moss = smoothstep(0.62, 0.8, noise(at * 0.17) * 0.6 + fuzz * 0.16 + (at.y - stump_top.y) * 0.02)
  color = rgb(0.018, 0.012, 0.01)
    .mix(rgb(0.17, 0.11, 0.07), furrows)
    .mix(rgb(0.06, 0.14, 0.02) * (0.5 + fuzz), moss)
  light.matte(color, bulge(vec2(across * 0.85, 0)), at)
}
