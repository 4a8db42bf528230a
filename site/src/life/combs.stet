// A small comb's lifetime: it's hung, it ages, and it drops.
import shading { Vec2, direction, vec2 }
import ../rules/colony { heeds_call }
import ../rules/timing { steps_a_second }
import ./calls
import ./choices
import ./column { Column }
import ./comb_shape { CombShape, cells, stalk_radius }
import ./falling { Spill }
import ./geometry { crosses, distance_to_line }
import ./stage
import ./tangle { Tangle }

// A small comb hangs for this long at most.
const lifetime_steps = 120 * steps_a_second

// It hangs from a knot, and its grubs are counted at this place in the colony's stocks. It keeps
// the `side` that it slides to on the ground, wherever its twig is taken.
pub data SmallComb { stock: Size, knot: Size, side: F32, steps_left: Int = lifetime_steps }

pub fn SmallComb.shape(self, tangle: Tangle) -> CombShape {
  CombShape(tangle.knots[@knot].at, @side)
}

pub fn hang(edit column: Column, tangle: Tangle, knot: Size) {
  stock = column.colony.hang_comb()
  side: F32 = if tangle.knots[knot].at.x < stage.size.x / 2 { 1 } else { -1 }
  column.small_combs.push(SmallComb { stock, knot, side })
  column.trails.branch_to(stock, knot, calls.gap_toll(column))
}

// Each comb gets a step older, and drops if it's empty or its time is up.
pub fn age(edit column: Column, tangle: Tangle) {
  claim heeds_call(old column.colony, column.colony, 0)

  for edit comb in column.small_combs { comb.steps_left -= 1 }
  spent = column.small_combs.filter(
    comb => comb.steps_left == 0 or column.colony.stocks[comb.stock].left == 0
  )
  drop(edit column, tangle, spent)
}

// A stalk may sway across a slow swipe between two strokes, so one that ends on it cuts it too.
pub fn cut_stalks(edit column: Column, tangle: Tangle, from: Vec2, to: Vec2) {
  cut = column.small_combs.filter(comb => {
    shape = comb.shape(tangle)
    (top, end) = (shape.stalk_top, shape.stalk_end)
    crosses(from, to, top, end) or distance_to_line(to, top, end) < stalk_radius
  })

  drop(edit column, tangle, cut)
}

fn drop(edit column: Column, tangle: Tangle, dropped: [SmallComb]) {
  column.small_combs.retain(comb => not dropped.has(comb))
  for comb in dropped {
    at = comb.shape(tangle).center
    column.husks.push(Spill { at, velocity: Vec2.zero(), heading: vec2(1, 0) })
    for k, cell in cells[..column.colony.stocks[comb.stock].left] {
      column.spills.push(Spill { at: at + cell, velocity: cell * 2, heading: direction(F32(k)) })
    }

    column.colony.drop_comb(comb.stock)
    choices.forget_comb(edit column, :small_comb(comb.stock))
  }
}
