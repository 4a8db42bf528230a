// Simple arrangements of twigs, like those that biologists put in the way of real army ants.
import shading { Vec2, vec2 }
import ../rules/support { AntId, Foothold, Grip, ant_count }
import ./building { Temper }
import ./column { Column }
import ./combs
import ./tangle { Knot, Tangle, Twig }
import ./trails { last_resort, survey }

// Straight twigs, with the big comb at the start of the first and home at the end of the last.
pub fn rig(twigs: [(Vec2, Vec2)]) -> Tangle {
  var tangle = Tangle {}
  for twig, (from, to) in twigs {
    tangle.twigs.push(Twig { center: Vec2.zero(), length: 0, is_fixed: true })
    count = ((to - from).length() / 2).ceil().to_int_clamped()
    for k in 0..=count {
      at = from.mix(to, F32(k) / F32(count))
      tangle.knots.push(Knot {
        twig,
        parent: tangle.knots.size - min(k, 1),
        offset: at,
        radius: 1,
        at,
      })
    }
  }

  Tangle { ..tangle, home_knot: tangle.knots.size - 1 }
}

// Two level twigs with a gap between them, whose middle is at (80, 40).
pub fn gap_of(width: F32) -> Tangle {
  rig([(vec2(0, 40), vec2(80 - width / 2, 40)), (vec2(80 + width / 2, 40), vec2(160, 40))])
}

// A level trail with a detour in the shape of a V, whose point is at (80, 80).
pub fn detour() -> Tangle {
  corners = [vec2(10, 30), vec2(60, 30), vec2(80, 80), vec2(100, 30), vec2(150, 30)]
  rig(List.filled_by(4, k => (corners[k], corners[k + 1])))
}

pub fn march(edit column: Column, tangle: Tangle, seconds: Int) {
  for _ in 0..seconds * 60 { column.step(tangle) }
}

// Each grub that has been brought home is in the heap, or has been eaten from it.
pub fn deliveries(column: Column) -> Int { column.colony.heap + column.colony.eaten }

pub fn put_walker(edit column: Column, tangle: Tangle, id: AntId, on: Foothold) {
  expect column.colony.step(id, on)
  column.ants[id].at = column.place_of(on, tangle)
  column.set_down(id, on, tangle)
}

// The first `length` ants make a straight bridge from the end of the first twig to the start of the
// second. The others are all at the big comb.
pub fn strung_bridge(tangle: Tangle, length: AntId) -> Column {
  far = tangle.knots.find_where(knot => knot.twig == 1) else panic("there's no second twig")
  var column = Column(tangle, 1, temper: :plodding)
  for id in 0..ant_count {
    put_walker(edit column, tangle, id, :twig(tangle.big_comb_knot))
  }

  for id in 0..length {
    put_walker(edit column, tangle, id, if id == 0 { :twig(far - 1) } else { :ant(id - 1) })
    column.colony.lock(id)
    column.ants[id].at =
      tangle.knots[far - 1].at.mix(tangle.knots[far].at, F32(id + 1) / F32(length + 1))
  }

  column.colony.grab(Grip { ant: length - 1, hold: :twig(far) })
  column.trails =
    survey(tangle, column.bridge_ids().map(id => (id, column.ants[id].at)), last_resort)
  column
}

pub fn knot_at(tangle: Tangle, place: Vec2) -> Size {
  tangle.knots.find_where(knot => (knot.at - place).length() < 0.1) else panic("no knot is there")
}

// A level trail, and these twigs beside it.
pub fn trail_with(twigs: [(Vec2, Vec2)]) -> Tangle {
  rig([(vec2(0, 80), vec2(80, 80))] + twigs + [(vec2(80, 80), vec2(160, 80))])
}

// Three upright twigs stand on the trail, or this far above it, with a comb at the top of each.
pub fn three_branches(gap: F32, temper: Temper) -> (Column, Tangle) {
  tops = [F32(60), 90, 120].map(x => vec2(x, 60 - gap))
  twigs = trail_with(tops.map(top => (top, top + vec2(0, 20))))
  var column = Column(twigs, 1, temper: temper)
  for top in tops { combs.hang(edit column, twigs, knot_at(twigs, top)) }
  (column, twigs)
}
