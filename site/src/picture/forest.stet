// The far forest, which is out of focus: mist, trunks, foliage and discs of light.
import math { pi }
import shading {
  Quad, Rgb, Rgba, Vec2, abs, exp, floor, fract, noise, random, rgb, sin, smoothstep, vec2,
}
import ../life/stage
import ./leaves { Leaf, frond }
import ./light { Light }

pub fn backdrop(at: Vec2, light: Light) -> Rgb {
  foliage = noise(at * 0.05 + 7) * 0.6 + noise(at.rotate(vec2(0.11, 0.07))) * 0.4
  trunks = trunk_shade(at, 27, 1.2) * trunk_shade(at + 90, 47, 4.5)
  light.air(at) * rgb(0.5, 0.62, 0.85).mix(rgb(1.15, 1.1, 0.9), foliage) * trunks
}

// A row of leaning trunks, with one somewhere in each stretch of `spacing` units.
fn trunk_shade(at: Vec2, spacing: F32, radius: F32) -> F32 {
  tree = floor(at.x / spacing)
  middle = 0.25 + noise(vec2(tree * 5, at.y * 0.008 + tree)) * 0.5
  1 - 0.36 * smoothstep(radius + 2.5, radius - 1.5, abs(fract(at.x / spacing) - middle) * spacing)
}

// Ferns rise from the ground, and leaves hang from the top of the view.
pub fn far_foliage(light: Light) -> List<Leaf> {
  var leaves = List<Leaf>()
  for k in 0..20 {
    root = vec2(F32(k) * 12 - 36 + random(k) * 9, stage.ground_y + 3)
    for leaf in frond(root, random(k + 30) * 1.1 - 2.1, 20 + random(k + 60) * 26, k, light.time) {
      leaves.push(Leaf { ..leaf, color: leaf.color * rgb(0.1, 0.25, 0.5), blur: 0.9, haze: 0.3 })
    }
  }

  for k in 0..90 {
    base = vec2(random(k + 100) * 240 - 40, light.canopy_y - 6 + random(k + 200).powi(2) * 15)
    leaf = Leaf(base, pi / 2 + random(k + 300) * 2.2 - 1.1, 17, k, light.time)
    leaves.push(Leaf { ..leaf, color: leaf.color * 0.3, blur: 1.1, haze: 0.55 - F32(k) * 0.005 })
  }

  leaves
}

// A speck of sky between far leaves, which the lens spreads into a disc.
pub data Glint { at: Vec2, radius: F32, brightness: F32 }

pub fn glints(light: Light) -> List<Glint> {
  List.filled_by(90, k => {
    at = vec2(random(k * 4) * 220 - 30, random(k * 4 + 1) * 90 - 22)
    flicker = 0.55 + 0.45 * sin(light.time * (0.2 + random(k * 4 + 2) * 0.5) + F32(k))
    Glint {
      at,
      radius: 1.5 + random(k * 4 + 3) * 3,
      brightness: flicker * exp((at - light.sun_at).length() / -40),
    }
  })
}

pub fn Glint.quad(self) -> Quad { Quad.square(@at, @radius) }

pub fn Glint.color_at(self, at: Vec2, light: Light) -> Rgba {
  from_center = (at - @at).length() / @radius
  disc = smoothstep(1, 0.82, from_center) * (0.7 + from_center * 0.3)
  (light.sun * 0.25 + light.mist).with_alpha(disc * @brightness)
}
