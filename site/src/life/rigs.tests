// Simple arrangements of twigs, like those that biologists put in the way of real army ants.
import shading { Vec2, vec2 }
import ./column { Column }
import ./tangle { Knot, Tangle, Twig }

// Straight twigs, with the food at the start of the first and home at the end of the last.
pub fn rig(twigs: [(Vec2, Vec2)]) -> Tangle {
  var tangle = Tangle {}
  for twig, (from, to) in twigs {
    tangle.twigs.push(Twig { center: Vec2.zero(), length: 0, is_fixed: true })
    count = ((to - from).length() / 2).ceil().to_int_clamped()
    for k in 0..=count {
      at = from.mix(to, F32(k) / F32(count))
      tangle.knots.push(Knot {
        twig,
        parent: tangle.knots.size - min(k, 1),
        offset: at,
        radius: 1,
        at,
      })
    }
  }

  Tangle { ..tangle, home_knot: tangle.knots.size - 1 }
}

// Two level twigs with a gap between them, whose middle is at (80, 40).
pub fn gap_of(width: F32) -> Tangle {
  rig([(vec2(0, 40), vec2(80 - width / 2, 40)), (vec2(80 + width / 2, 40), vec2(160, 40))])
}

// A level trail with a detour in the shape of a V, whose point is at (80, 80).
pub fn detour() -> Tangle {
  corners = [vec2(10, 30), vec2(60, 30), vec2(80, 80), vec2(100, 30), vec2(150, 30)]
  rig(List.filled_by(4, k => (corners[k], corners[k + 1])))
}

pub fn march(edit column: Column, tangle: Tangle, seconds: Int) {
  for _ in 0..seconds * 60 { column.step(tangle) }
}
