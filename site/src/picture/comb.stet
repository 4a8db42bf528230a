// The wasps' paper comb, which hangs from the bough where the trail begins.
import shading { Quad, Rgba, Vec2, abs, direction, modulo, noise, rgb, smoothstep, vec2 }
import ../life/stage
import ./food { ivory }
import ./light { Light, bulge }

const center: Vec2 = stage.comb + vec2(0, 5.9)
const radii: Vec2 = vec2(8.3, 6.4)
const cell_width: F32 = 2.2

pub fn quad() -> Quad { Quad.square(center, radii.x + cell_width) }

// The offset from the middle of the nearest cell. The middles lie on two staggered grids.
fn within_cell(at: Vec2) -> Vec2 {
  first = vec2(modulo(at.x, 1) - 0.5, modulo(at.y, 1.732) - 0.866)
  second = vec2(modulo(at.x + 0.5, 1) - 0.5, modulo(at.y + 0.866, 1.732) - 0.866)
  if first.length_squared() < second.length_squared() { first } else { second }
}

pub fn color_at(at: Vec2, light: Light) -> Rgba? {
  // The comb bulges toward the viewer, and its cells aren't quite regular.
  from_center = (at - center).rotate(direction(0.25))
  on_comb = from_center * (0.95 + from_center.length_squared() * 0.0015) + noise(at * 0.6) * 0.35
  offset = within_cell(on_comb / cell_width)
  cell = (on_comb - offset * cell_width) / radii
  if cell.length() > 1 { return none }

  to_wall = 0.5 - max(abs(offset.x), offset.abs().dot(vec2(0.5, 0.866)))
  paper =
    light.matte(rgb(0.62, 0.45, 0.22) * (0.7 + noise(at * vec2(1, 4)) * 0.5), bulge(cell * 0.6), at)
  hollow =
    paper * (0.16 + smoothstep(-0.1, 0.5, offset.y) * 0.3 + smoothstep(0.1, 0.05, to_wall) * 0.7)

  // Some cells have been emptied, and the grubs in the others are of different ages.
  grub_radius = smoothstep(0.15, 0.4, noise(cell * 9 + 20)) * 0.33 + 0.001
  normal = bulge(offset / grub_radius)
  grub = light.matte(ivory * 0.7, normal, at) + light.gloss(normal, at) * 0.4
  color = hollow.mix(grub, light.coverage((offset.length() - grub_radius) * cell_width))
  color.opaque()
}
