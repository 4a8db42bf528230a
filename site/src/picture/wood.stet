// The twigs, with their leaves and the vines that they hang in.
import math { pi }
import shading { Quad, Rgba, Vec2, clamp, mix, noise, random, rgb, saturate, sin, smoothstep, vec2 }
import ../life/tangle { Tangle }
import ./leaves { Leaf }
import ./light { Light, bulge }

// The wood between two knots. `grain` counts the pieces, so the bark's pattern runs on from one to
// the next. `glow` lights up the twig that's under the pointer.
pub data Wood {
  from: Vec2,
  to: Vec2,
  radii: Vec2,
  grain: F32,
  glow: F32 = 0,
  is_vine: Bool = false,
}

// Shoots come after their stem in the tangle, and are drawn first so that it hides their roots.
pub fn twig_pieces(tangle: Tangle, lit_twig: Size?) -> List<Wood> {
  var pieces = List<Wood>()
  for k, knot in reverse tangle.knots {
    if knot.parent == k { continue }
    parent = tangle.knots[knot.parent]
    glow: F32 = if lit_twig == knot.twig { 1 } else { 0 }
    pieces.push(Wood {
      from: parent.at,
      to: knot.at,
      radii: vec2(parent.radius, knot.radius),
      grain: F32(k),
      glow,
    })
  }

  pieces
}

// A vine winds up from the middle of each loose twig, and out of the top of the view.
pub fn vine_pieces(tangle: Tangle, light: Light) -> List<Wood> {
  var pieces = List<Wood>()
  for index, twig in tangle.twigs {
    if twig.is_fixed { continue }
    middle = tangle.knots.filter(knot => knot.twig == index).min_by(knot => knot.offset.length())
      else continue
    var from = middle.at, grain = F32(index) * 100
    while from.y > light.canopy_y - 5 {
      to = from + vec2(sin(grain * 0.45) * 0.4 + sin(grain * 0.17 + light.time * 0.4) * 0.15, -2.5)
      pieces.push(Wood { from, to, radii: vec2(0.17, 0.17), grain, is_vine: true })
      (from, grain) = (to, grain + 1)
    }
  }

  pieces
}

pub fn vine_leaves(vines: [Wood], time: F32) -> List<Leaf> {
  vines.filter_map(piece => {
    seed = piece.grain.to_int_clamped() * 7
    if random(seed + 5) > 0.36 { return none }
    Leaf {
      ..Leaf(piece.to, pi / 2 + (random(seed + 6) - 0.5) * 3.4, 3.6, seed, time),
      width: 0.3,
      haze: 0.4,
    }
  })
}

pub fn twig_leaves(tangle: Tangle, time: F32) -> List<Leaf> {
  var leaves = List<Leaf>()
  for k, knot in tangle.knots {
    if not knot.has_leaf { continue }
    outward = knot.at - tangle.knots[knot.parent].at
    angle = outward.y.atan2(outward.x)
    leaves.push(Leaf(knot.at, angle + 0.8, 5.5, k * 9, time))
    leaves.push(Leaf(knot.at, angle - 0.25, 8.5, k * 9 + 4, time))
  }

  leaves
}

pub fn Wood.quad(self) -> Quad { Quad.stroke(@from, @to, @radii.x * 1.2 + 0.4) }

pub fn Wood.color_at(self, at: Vec2, light: Light) -> Rgba? {
  span = @to - @from
  sideways = span.perpendicular().normalize_or_zero()
  along = (at - @from).dot(span) / span.length_squared()
  radius = mix(@radii.x, @radii.y, along) * (0.86 + noise(vec2((@grain + along) * 0.7, 0)) * 0.28)
  coverage = light.coverage((at - @from.mix(@to, saturate(along))).length() - radius)
  if coverage == 0 { return none }

  across = clamp((at - @from).dot(sideways) / radius, -1, 1)
  if @is_vine {
    return light.matte(rgb(0.05, 0.07, 0.015), bulge(sideways * across), at)
      .mix(light.air(at), 0.2)
      .with_alpha(coverage)
  }

  on_bark = vec2(@grain + along, across)
  furrows = noise(on_bark * vec2(0.8, 4.5)) * 0.6 + noise(on_bark * vec2(4, 9)) * 0.4
  lichen = smoothstep(0.62, 0.72, noise(on_bark * vec2(0.6, 0.9) + 31) * 0.75 + furrows * 0.25)
  bark = rgb(0.035, 0.024, 0.018)
    .mix(rgb(0.17, 0.125, 0.09), furrows)
    .mix(rgb(0.15, 0.22, 0.11), lichen * 0.8)
  normal = bulge(sideways * (across * 0.9 + (furrows - 0.5) * 0.5))
  halo = rgb(0.5, 0.42, 0.2) * (@glow * (0.1 + across.powi(4) * 0.7))
  (light.matte(bark, normal, at) + halo).with_alpha(coverage)
}
