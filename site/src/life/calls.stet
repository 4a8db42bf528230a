// A call back to work, and all that it changes while it lasts.
//
// - No ant joins a bridge. The colony refuses that, and keeps the call's time.
// - The bridges melt from their furthest ants to the twigs, so that nobody is dropped.
// - The trails keep to the twigs.
// - Walkers get off the bridges.
//
// `hear` starts a call, and `melt` runs only during one. The rest are used at all times, and give
// the usual answer when there's no call.
import shading { Vec2 }
import ../rules/colony { Colony, heeds_call }
import ../rules/support { AntId, Foothold, ant_count }
import ./building
import ./column { Column }
import ./falling { breaking_length }
import ./stage { tick }
import ./tangle { Tangle }
import ./trails { last_resort }

// Walkers turn back from the bridge ants that they were making for, and those stop straining.
pub fn hear(edit column: Column, tangle: Tangle) {
  column.colony.call_back()
  column.lay_trails(tangle)
  for id, edit ant in column.ants {
    match column.colony.roles[id] {
      :walker(on, _) => if ant.aim is :ant(_) { ant.aim = on }
      :bridge => ant.aim = :ant(id)
      :fallen => {}
    }
  }
}

// ## The bridges

// Each ant at the end of a chain lets go as soon as its back is clear, whatever its footsteps. This
// takes the place of `building.reconsider`, so no ant strains across a gap or takes another grip.
pub fn melt(edit column: Column, tangle: Tangle) {
  proved require column.colony.call_steps > 0

  claim heeds_call(old column.colony, column.colony, 0)

  for id in chain_ends(column) { building.try_to_leave(edit column, tangle, id) }
}

// The bridge ants that hold none who's further from a twig than they are.
fn chain_ends(column: Column) -> List<AntId> {
  depths = column.colony.depths
  var is_needed = List.filled(ant_count, false)
  for grip in column.colony.grips {
    :ant(other) = grip.hold else continue
    if depths[grip.ant] < depths[other] { is_needed[grip.ant] = true }
    if depths[other] < depths[grip.ant] { is_needed[other] = true }
  }

  column.bridge_ids().filter(id => not is_needed[id])
}

// This is short of breaking by more than a twig can sway in a step.
const longest_lifeline: F32 = breaking_length - 0.1

// As a bridge melts, its pull falls on ever fewer grips. So each ant keeps within reach of the next
// foothold on its way to a twig, and any grip that snaps is one that holds nobody up.
pub fn hold_fast(edit column: Column, tangle: Tangle) {
  if not column.colony.is_called() { return }
  for id in column.bridge_ids().sorted_by(ant => column.colony.depths[ant]) {
    hold = column.place_of(way_off(column.colony, id), tangle)
    edit ant = column.ants[id]
    lifeline = ant.at - hold
    if lifeline.length() <= longest_lifeline { continue }
    (ant.at, ant.velocity) = (hold + lifeline.normalize_or_zero() * longest_lifeline, Vec2.zero())
  }
}

// The next foothold on the shortest chain from this bridge ant to a twig.
fn way_off(colony: Colony, bearer: AntId) -> Foothold {
  colony.held_by(bearer).min_by(hold => if hold is :ant(id) { colony.depths[id] } else { 0 })
    else panic("every bridge ant holds something")
}

// ## The trails

// The bridge ants that the trails may go over. In a call there are none, so the bridges empty.
pub fn usable_bridge_ids(column: Column) -> List<AntId> {
  if column.colony.is_called() { [] } else { column.bridge_ids() }
}

// No gap will be bridged during a call, so any way round is better than one.
pub fn gap_toll(column: Column) -> F32 {
  if column.colony.is_called() { last_resort } else { column.temper.gap_toll }
}

// ## The walkers

// A called walker on a bridge makes for the nearest twig. Any other is free to follow its trail.
pub fn forced_step(colony: Colony, on: Foothold) -> Foothold? {
  if colony.is_called() and on is :ant(bearer) { way_off(colony, bearer) } else { none }
}

// A called walker steps as far as any grip reaches, or it could be stuck on a taut bridge, which
// then couldn't let go.
pub fn longest_step(colony: Colony, usual: F32) -> F32 {
  if colony.is_called() { breaking_length } else { usual }
}

// How many times its usual speed a walker goes at. A long chain couldn't melt in time at a walk, so
// one that has more ants to cross than the call has seconds left hurries.
pub fn haste(colony: Colony, on: Foothold) -> F32 {
  :ant(bearer) = on else return 1
  if not colony.is_called() { return 1 }
  max(F32(colony.depths[bearer]) / (F32(colony.call_steps) * tick), 1)
}
