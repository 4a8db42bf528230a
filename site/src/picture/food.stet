// The grubs, and the heap that they end up in.
import shading {
  Quad, Rgb, Rgba, Vec2, abs, cos, direction, fract, random, rgb, sin, smoothstep, sqrt, vec2,
}
import ../life/falling { Spill, spill_seconds }
import ../life/stage
import ./beads { Bead }
import ./light { Light }

pub const ivory: Rgb = rgb(1.15, 1.05, 0.8)

pub fn grub(center: Vec2, heading: Vec2) -> Bead {
  Bead {
    from: center - heading * 0.95,
    to: center + heading * 0.95,
    radius: 0.5,
    color: ivory,
    rings: 5,
  }
}

// What's dropped dulls and shrinks away into the litter.
pub fn freshness(spill: Spill) -> F32 {
  0.05 + smoothstep(spill_seconds, spill_seconds - 4, spill.age) * 0.95
}

pub fn spilled_grub(spill: Spill) -> Bead {
  left = freshness(spill)
  whole = grub(spill.at, spill.heading * left)
  Bead { ..whole, radius: whole.radius * left, color: whole.color * left }
}

// ## The heap

// These match the verdict's colors, for being ahead of the twin and behind it.
const gain_green: Rgb = rgb(0.95, 2, 0.05)
const loss_red: Rgb = rgb(1.3, 0.22, 0.14)

// Each grub takes up this much of the heap's outline.
const grub_area: F32 = 1.15

// Steps of this size spread points evenly, however many there are.
const golden_ratio: F32 = 1.618034

// Half the width and the whole height of a heap of this many grubs. Its outline is a parabola,
// which spreads until it covers the stump, and then can only rise.
pub fn heap_size(grubs: F32) -> Vec2 {
  area = max(grubs, 0.1) * grub_area
  half_width = min(sqrt(area * 0.72), stage.stump_radius - 2)
  vec2(half_width, area * 0.75 / half_width)
}

// Later grubs lie behind earlier ones, but those that the twin lacks are green and in front.
pub fn heap(grubs: Size, twin_grubs: Size, time: F32) -> List<Bead> {
  shared = min(grubs, twin_grubs)
  List.filled_by(shared, later => heap_grub(shared - 1 - later, ivory, time))
    + List.filled_by(grubs - shared, later => heap_grub(grubs - 1 - later, gain_green, time))
}

// Each grub lies on the outline of the heap that was there before it, so none ever has to move.
fn heap_grub(k: Size, color: Rgb, time: F32) -> Bead {
  across = sin((fract(F32(k) * golden_ratio) - 0.5) * 2.6)
  at = stage.stump_top + heap_size(F32(k)) * vec2(across, across * across - 1) + vec2(0, 0.6)
  wriggle = sin(time * 1.5 + F32(k)) * 0.08
  whole = grub(at, direction(across + random(k) * 2 - 1 + wriggle))
  Bead { ..whole, color: color * (0.7 + random(k + 999) * 0.3) }
}

// Red hatching fills the part of the twin's heap that this one lacks.
pub fn shortfall(at: Vec2, size: Vec2, twin_size: Vec2, light: Light) -> Rgba {
  lacking = light.coverage(above_heap(at, twin_size)) * light.coverage(-above_heap(at, size))
    * light.coverage(at.y - stage.stump_top.y)
  hatching = smoothstep(-0.4, 0.4, sin((at.x + at.y) * 5))
  (loss_red * (0.15 + hatching * 0.6)).with_alpha(lacking * 0.7)
}

// A dark mound fills the chinks between the grubs.
pub fn heap_shadow(at: Vec2, size: Vec2, light: Light) -> Rgba {
  inside =
    smoothstep(0.4, 1.4, -above_heap(at, size)) * smoothstep(1.2, 0, at.y - stage.stump_top.y)
  (light.sun * rgb(0.07, 0.04, 0.02)).with_alpha(inside)
}

// A dashed line round the heap that the twin column has.
pub fn heap_outline(at: Vec2, size: Vec2, light: Light) -> Rgba {
  from_foot = at - stage.stump_top
  dash = smoothstep(-0.7, -0.4, cos(from_foot.x.atan2(0.01 - from_foot.y) * size.length() * 2.6))
  distance = abs(above_heap(at, size))
  ink = rgb(0, 0.03, 0.05).mix(rgb(0.2, 1.1, 1.5), light.coverage(distance - 0.15))
  ink.with_alpha(dash * light.coverage(distance - 0.3) * light.coverage(from_foot.y))
}

pub fn heap_quad(size: Vec2) -> Quad {
  Quad.rectangle(stage.stump_top - vec2(0, size.y / 2), size * vec2(2, 1) + 3, 0)
}

// Roughly how far a place is from the outline of a heap. It's negative inside.
fn above_heap(at: Vec2, size: Vec2) -> F32 {
  across = (at.x - stage.stump_top.x) / size.x
  slope = 2 * across * size.y / size.x
  (stage.stump_top.y - at.y - size.y * (1 - across * across)) / sqrt(1 + slope * slope)
}
