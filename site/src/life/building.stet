// When an ant locks into a bridge, and when it lets go. No ant knows the shape of the bridge.
import shading { Vec2 }
import ../rules/colony { is_carrier }
import ../rules/support { AntId, Foothold, Grip }
import ./column { Column }
import ./stage { happens, tick }
import ./tangle { Tangle }

const grabbing_distance: F32 = 3.1
const legs = 6

// No ant joins the end of a chain that's already this long.
const longest_chain = 11

// An ant's sense of the traffic over it fades in about this many seconds.
pub const memory: F32 = 2.5

// It starts out expecting this many footsteps a second, and gets restless below `enough_footsteps`.
const expected_footsteps: F32 = 3
const enough_footsteps: F32 = 0.7

// A walker that's held up at a gap may reach out into it. One with food is loath to drop it.
pub fn consider_gap(
  edit column: Column,
  tangle: Tangle,
  id: AntId,
  on: Foothold,
  far_side: Foothold,
) {
  if on is :ant(bearer) and column.colony.depths[bearer] >= longest_chain { return }
  rate: F32 = if is_carrier(column.colony.roles[id]) { 0.25 } else { 1.5 }
  if not happens(edit column.rng, rate * tick) { return }

  at = column.ants[id].at
  spot = at + (column.place_of(far_side, tangle) - at).normalize_or_zero() * 2.2
  if has_room(column, spot) { lock(edit column, id, spot) }
}

fn has_room(column: Column, spot: Vec2) -> Bool {
  column.bridge_ids().all(other => (column.ants[other].at - spot).length() > 1.1)
}

fn lock(edit column: Column, id: AntId, spot: Vec2) {
  column.colony.lock(id)
  edit ant = column.ants[id]
  ant.lag += ant.at - spot
  (ant.at, ant.velocity, ant.aim, ant.footsteps) = (spot, Vec2.zero(), :ant(id), expected_footsteps)
}

// Each bridge ant takes stock after a survey.
pub fn reconsider(edit column: Column, tangle: Tangle) {
  for id in column.bridge_ids() {
    stop = column.trails.stop_at(:ant(id)) else panic("every bridge ant has just been surveyed")
    far_side = column.trails.across_gap(stop, :food) else column.trails.across_gap(stop, :home)
    column.ants[id].aim = far_side else :ant(id)
    grab_neighbors(edit column, id, stop)
    if column.ants[id].footsteps < enough_footsteps { try_to_leave(edit column, tangle, id) }
  }
}

fn grab_neighbors(edit column: Column, id: AntId, stop: Size) {
  var held = column.colony.held_by(id)
  for neighbor in column.trails.stops[stop].neighbors {
    there = column.trails.stops[neighbor]
    if held.size >= legs or held.has(there.foothold) { continue }
    if (there.at - column.ants[id].at).length() > grabbing_distance { continue }
    if there.foothold is :ant(other) and column.colony.held_by(other).size >= legs { continue }
    column.colony.grab(Grip { ant: id, hold: there.foothold })
    held.push(there.foothold)
  }
}

// The colony refuses while any ant stands on this one, or depends on it.
fn try_to_leave(edit column: Column, tangle: Tangle, id: AntId) {
  for onto in column.colony.held_by(id) {
    if not column.colony.let_go(id, onto) { continue }
    column.set_down(id, onto, tangle)
    return
  }
}
