// The glossy shapes that ants and grubs are put together from.
import shading { Quad, Rgb, Rgba, Vec2, cos, saturate, vec2 }
import ./light { Light, bulge }

// An egg that's `radius` wide at its middle, or for a limb, a rod. `rings` is how many grooves go
// round it.
pub data Bead {
  from: Vec2,
  to: Vec2,
  radius: F32,
  color: Rgb,
  rings: F32 = 0,
  is_limb: Bool = false,
}

pub fn Bead.quad(self, light: Light) -> Quad { Quad.stroke(@from, @to, @radius + light.pixel) }

pub fn Bead.color_at(self, at: Vec2, light: Light) -> Rgba? {
  length = max((@to - @from).length(), 0.001)
  forward = (@to - @from) / length
  along = (at - @from).dot(forward) / length
  offset = if @is_limb {
    (at - @from.mix(@to, saturate(along))) / @radius
  } else {
    vec2(along * 2 - 1, forward.cross(at - @from) / @radius).rotate(forward)
  }

  coverage = light.coverage((offset.length() - 1) * @radius)
  if coverage == 0 { return none }

  // Light soaks through the shell, so its middle glows and its outline stays dark.
  normal = bulge(offset)
  grooves = 0.86 + cos(along * @rings * 6.28) * 0.14
  body = (light.matte(@color, normal, at) * 0.7 + @color * 0.4)
    * (grooves * (0.05 + normal.z * normal.z * 0.95))
  (body + light.gloss(normal, at) * (if @is_limb { 0.1 } else { 1 })).with_alpha(coverage)
}
