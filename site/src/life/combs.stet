// The small combs that a column is raiding, and how its ants choose among them.
import shading { Vec2, direction, vec2 }
import ../rules/colony { heeds_call, is_carrier }
import ../rules/support { AntId, ant_count }
import ../rules/timing { steps_a_second }
import ./column { Column }
import ./comb_shape { CombShape, cells, stalk_radius }
import ./falling { Spill }
import ./geometry { crosses, distance_to_line }
import ./stage { tick }
import ./tangle { Tangle }
import ./trails { Goal }

// A small comb hangs for this long at most.
const lifetime_steps = 120 * steps_a_second

// An ant gives up on a comb once gaps have held it up for this many seconds.
const long_hold_up: F32 = 5

// It hangs from a knot, and its grubs are counted at this place in the colony's stocks. It keeps
// the `side` that it slides to on the ground, wherever its twig is taken.
pub data SmallComb { stock: Size, knot: Size, side: F32, steps_left: Int = lifetime_steps }

pub fn SmallComb.shape(self, tangle: Tangle) -> CombShape {
  CombShape(tangle.knots[@knot].at, @side)
}

pub fn hang(edit column: Column, tangle: Tangle, knot: Size) {
  stock = column.colony.hang_comb()
  side: F32 = if tangle.knots[knot].at.x < stage.size.x / 2 { 1 } else { -1 }
  column.small_combs.push(SmallComb { stock, knot, side })
  column.trails.branch_to(stock, knot, column.gap_toll())
}

pub fn choose(edit column: Column, id: AntId) { choose_among(edit column, id, column.combs()) }

// The combs take turns, so the ants divide equally among them.
fn choose_among(edit column: Column, id: AntId, combs: [Goal]) {
  (column.ants[id].comb, column.ants[id].held_up) = (combs[column.choices % combs.size], 0)
  column.choices += 1
}

// A walker that has been held up for long tries another comb, and one whose trail is unbroken if
// there is any.
pub fn mind_hold_ups(edit column: Column, id: AntId) {
  edit ant = column.ants[id]
  if column.small_combs.is_empty() or (ant.waited == 0 and ant.retreat == 0) { return }
  ant.held_up += tick
  if ant.held_up < long_hold_up { return }

  (ant.waited, ant.retreat) = (0, 0)
  others = column.combs().filter(comb => comb != column.ants[id].comb)
  open = others.filter(comb => not column.trails.is_broken(comb: comb))
  choose_among(edit column, id, if open.is_empty() { others } else { open })
}

// Each comb gets a step older, and drops if it's empty or its time is up.
pub fn age(edit column: Column, tangle: Tangle) {
  claim heeds_call(old column.colony, column.colony, 0)

  for edit comb in column.small_combs { comb.steps_left -= 1 }
  spent = column.small_combs.filter(
    comb => comb.steps_left == 0 or column.colony.stocks[comb.stock].left == 0
  )
  drop(edit column, tangle, spent)
}

// A stalk may sway across a slow swipe between two strokes, so one that ends on it cuts it too.
pub fn cut_stalks(edit column: Column, tangle: Tangle, from: Vec2, to: Vec2) {
  cut = column.small_combs.filter(comb => {
    shape = comb.shape(tangle)
    (top, end) = (shape.stalk_top, shape.stalk_end)
    crosses(from, to, top, end) or distance_to_line(to, top, end) < stalk_radius
  })

  drop(edit column, tangle, cut)
}

fn drop(edit column: Column, tangle: Tangle, dropped: [SmallComb]) {
  column.small_combs.retain(comb => not dropped.has(comb))
  for comb in dropped {
    at = comb.shape(tangle).center
    column.husks.push(Spill { at, velocity: Vec2.zero(), heading: vec2(1, 0) })
    for k, cell in cells[..column.colony.stocks[comb.stock].left] {
      column.spills.push(Spill { at: at + cell, velocity: cell * 2, heading: direction(F32(k)) })
    }

    column.colony.drop_comb(comb.stock)
    call_off(edit column, :small_comb(comb.stock))
  }
}

// Those that were making for this comb choose again. A carrier takes no turn until it's home.
fn call_off(edit column: Column, gone: Goal) {
  for id in 0..ant_count {
    if column.ants[id].comb != gone { continue }
    if is_carrier(column.colony.roles[id]) {
      column.ants[id].comb = :big_comb
    } else {
      choose(edit column, id)
    }
  }
}
