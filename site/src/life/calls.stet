// What a call back to work does to the bridges. They melt from their furthest ants to the twigs, so
// that nobody is dropped.
import ../rules/colony { Colony, heeds_call }
import ../rules/support { AntId, Foothold, ant_count }
import ./building
import ./column { Column }
import ./stage { tick }
import ./tangle { Tangle }

// Walkers turn back from the bridge ants that they were making for, and those stop straining.
pub fn hear(edit column: Column, tangle: Tangle) {
  column.colony.call_back()
  column.lay_trails(tangle)
  for id, edit ant in column.ants {
    match column.colony.roles[id] {
      :walker(on, _) => if ant.aim is :ant(_) { ant.aim = on }
      :bridge => ant.aim = :ant(id)
      :fallen => {}
    }
  }
}

// Each ant at the end of a chain lets go as soon as its back is clear, whatever its footsteps.
pub fn melt(edit column: Column, tangle: Tangle) {
  proved require column.colony.call_steps > 0

  claim heeds_call(old column.colony, column.colony, 0)

  for id in chain_ends(column) { building.try_to_leave(edit column, tangle, id) }
}

// The bridge ants that hold none who's further from a twig than they are.
fn chain_ends(column: Column) -> List<AntId> {
  depths = column.colony.depths
  var is_needed = List.filled(ant_count, false)
  for grip in column.colony.grips {
    :ant(other) = grip.hold else continue
    if depths[grip.ant] < depths[other] { is_needed[grip.ant] = true }
    if depths[other] < depths[grip.ant] { is_needed[other] = true }
  }

  column.bridge_ids().filter(id => not is_needed[id])
}

// The next foothold on the shortest chain from this bridge ant to a twig.
pub fn way_off(colony: Colony, bearer: AntId) -> Foothold {
  colony.held_by(bearer).min_by(hold => if hold is :ant(id) { colony.depths[id] } else { 0 })
    else panic("every bridge ant holds something")
}

// How many times its usual speed a walker goes at. A long chain couldn't melt in time at a walk, so
// one that has more ants to cross than the call has seconds left hurries.
pub fn haste(colony: Colony, on: Foothold) -> F32 {
  :ant(bearer) = on else return 1
  if not colony.is_called() { return 1 }
  max(F32(colony.depths[bearer]) / (F32(colony.call_steps) * tick), 1)
}
