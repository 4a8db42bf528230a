// Leaves, near and far.
import math { pi }
import shading {
  Quad, Rgb, Rgba, Vec2, abs, direction, fract, noise, random, rgb, saturate, sign, sin, smoothstep,
  vec2,
}
import ./light { Light, bulge }

// `span` runs from the stalk to the tip. `blur` is how far the edge is smeared, and `haze` is how
// much mist lies in front, from 0 to 1.
pub data Leaf {
  base: Vec2,
  span: Vec2,
  color: Rgb,
  width: F32 = 0.22,
  curl: F32 = 0,
  blur: F32 = 0,
  haze: F32 = 0,
}

// A green leaf that nods in the breeze. The same seed always gives the same leaf.
pub fn Leaf.new(base: Vec2, angle: F32, length: F32, seed: Int, time: F32) -> Leaf {
  nod = sin(time * (0.7 + random(seed)) + F32(seed)) * 0.06
  Leaf {
    base,
    span: direction(angle + nod) * (length * (0.75 + random(seed + 1) * 0.5)),
    color: rgb(0.03, 0.15, 0.035).mix(rgb(0.16, 0.3, 0.03), random(seed + 2)),
    curl: random(seed + 3) - 0.5,
  }
}

// A fern's frond, which arches over from `angle` toward the side that it leans to.
pub fn frond(root: Vec2, angle: F32, length: F32, seed: Int, time: F32) -> List<Leaf> {
  pairs = 16
  arch = sign(angle + pi / 2) * 0.075 + sin(time * 0.5 + F32(seed)) * 0.004
  var leaves = List<Leaf>(), at = root
  for k in 0..pairs {
    heading = angle + arch * F32(k)
    size = length * 0.26 * sin((F32(k) + 4) / F32(pairs + 4) * pi)
    at += direction(heading) * (length / F32(pairs) * (1.3 - F32(k) * 0.045))
    for side in [-1, 1] {
      leaves.push(Leaf { ..Leaf(at, heading + F32(side) * 1.1, size, seed, time), width: 0.15 })
    }
  }

  leaves
}

pub fn Leaf.quad(self) -> Quad {
  Quad.stroke(@base, @base + @span, @span.length() * (@width + 0.12) + @blur)
}

pub fn Leaf.color_at(self, at: Vec2, light: Light) -> Rgba? {
  length = @span.length()
  sideways = @span.perpendicular() / length
  along = (at - @base).dot(@span) / (length * length)
  across = (at - @base).dot(sideways) / length - @curl * along * (1 - along) * 0.8
  blade = saturate(along * 1.1 - 0.1)
  half_width =
    max(@width * sin(blade.pow(0.7) * pi) * (1 - blade * blade * 0.4), 0.014 * (1 - blade))
  outside = max(abs(across) - half_width, abs(along - 0.5) - 0.5) * length
  coverage = smoothstep(1, -1, outside / (light.pixel * 0.7 + @blur))
  if coverage == 0 { return none }

  // The leaf is folded along its midrib, and is quilted between its veins.
  quilt = fract(along * 8 - abs(across) * 9) - 0.5
  sharpness = saturate(1 - @blur * 2)
  veins = max(smoothstep(0.018, 0.004, abs(across)), smoothstep(0.4, 0.5, abs(quilt)) * 0.4)
  normal = bulge(
    sideways * (sign(across) * 0.3 - across) * sharpness
      + @span * (quilt * 0.22 * sharpness / length)
  )
  mottle = 0.7 + noise(vec2(along * 5 + @curl * 90, across * 9)) * 0.5 + veins * sharpness * 0.8
  light.matte(@color * mottle, normal, at).mix(light.air(at), @haze).with_alpha(coverage)
}
