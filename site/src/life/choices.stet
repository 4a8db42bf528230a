// How the ants choose among the combs.
import ../rules/colony { is_carrier }
import ../rules/support { AntId, ant_count }
import ./column { Column }
import ./stage { tick }
import ./trails { Goal }

// An ant gives up on a comb once gaps have held it up for this many seconds.
const long_hold_up: F32 = 5

pub fn choose_comb(edit column: Column, id: AntId) { choose_among(edit column, id, column.combs()) }

// The combs take turns, so the ants divide equally among them.
fn choose_among(edit column: Column, id: AntId, combs: [Goal]) {
  (column.ants[id].comb, column.ants[id].held_up) = (combs[column.choices % combs.size], 0)
  column.choices += 1
}

// A walker that has been held up for long tries another comb, and one whose trail is unbroken if
// there is any.
pub fn mind_hold_ups(edit column: Column, id: AntId) {
  edit ant = column.ants[id]
  if column.small_combs.is_empty() or (ant.waited == 0 and ant.retreat == 0) { return }
  ant.held_up += tick
  if ant.held_up < long_hold_up { return }

  (ant.waited, ant.retreat) = (0, 0)
  others = column.combs().filter(comb => comb != column.ants[id].comb)
  open = others.filter(comb => not column.trails.is_broken(comb: comb))
  choose_among(edit column, id, if open.is_empty() { others } else { open })
}

// Those that were making for this comb choose again. A carrier takes no turn until it's home.
pub fn forget_comb(edit column: Column, gone: Goal) {
  for id in 0..ant_count {
    if column.ants[id].comb != gone { continue }
    if is_carrier(column.colony.roles[id]) {
      column.ants[id].comb = :big_comb
    } else {
      choose_comb(edit column, id)
    }
  }
}
