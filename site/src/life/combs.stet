// The small combs that a column is raiding, and how its ants choose among them.
import shading { Vec2 }
import ../rules/colony { is_carrier }
import ../rules/support { AntId, ant_count }
import ./column { Column }
import ./tangle { Tangle }

// A small comb hangs for 120 seconds at most.
const lifetime_steps = 7200

// It hangs from a knot, and its grubs are counted at this place in the colony's stocks.
pub data SmallComb { stock: Size, knot: Size, steps_left: Int = lifetime_steps }

// The top of its stalk.
pub fn SmallComb.place(self, tangle: Tangle) -> Vec2 { tangle.knots[@knot].at }

pub fn hang(edit column: Column, knot: Size) {
  stock = column.colony.hang_comb()
  column.small_combs.push(SmallComb { stock, knot })
  column.trails.branch_to(stock, knot, column.temper.gap_toll)
}

// The combs take turns, so the ants divide equally among them.
pub fn choose(edit column: Column, id: AntId) {
  combs = column.combs()
  column.ants[id].comb = combs[column.choices % combs.size]
  column.choices += 1
}

// Each comb gets a step older, and drops if it's empty or its time is up.
pub fn age(edit column: Column) {
  for edit comb in column.small_combs { comb.steps_left -= 1 }
  spent = column.small_combs.filter(
    comb => comb.steps_left == 0 or column.colony.stocks[comb.stock].left == 0
  )
  drop(edit column, spent)
}

fn drop(edit column: Column, dropped: [SmallComb]) {
  column.small_combs.retain(comb => not dropped.has(comb))
  for comb in dropped {
    column.colony.drop_comb(comb.stock)
    for id in 0..ant_count {
      if column.ants[id].comb != :small_comb(comb.stock) { continue }

      // A carrier takes no turn until it's home.
      if is_carrier(column.colony.roles[id]) {
        column.ants[id].comb = :food
      } else {
        choose(edit column, id)
      }
    }
  }
}
