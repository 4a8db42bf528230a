// When an ant locks into a bridge, and when it lets go.
import math { tau }
import shading { Vec2, direction }
import ../rules/colony { Colony, is_carrier }
import ../rules/support { AntId, Foothold, Grip, ant_count }
import ./column { Column, place_in }
import ./falling { spill_from }
import ./stage { between, happens, tick }
import ./tangle { Tangle }
import ./trails { Goal, last_resort }

// How keen a colony is on shortcuts. Even a plodding one bridges a gap that it can't walk round.
// A bridge ant stays for as long as it feels `enough_footsteps` a second. A crowd of more than
// `full_crowd` makes a walker no keener to join one, or the busiest trails would swallow the most
// carriers.
pub table Temper | gap_toll: F32 | thrift: F32 | enough_footsteps: F32 | full_crowd: Int {
  plodding       | last_resort   | 0           | 0.7                   | 1
  shrewd         | 25            | 9           | 0.9                   | 3
  reckless       | 5             | 0           | 0.15                  | ant_count
}

const grabbing_distance: F32 = 4.4
const elbow_room: F32 = 1.9
const legs = 6

// A walker would go this much further to have one ant fewer on its foothold.
const worth_of_elbow_room: F32 = 0.5

// No ant joins the end of a chain that's already this long, unless it's nearly there.
const longest_chain = 12
const nearly_there: F32 = 12

// A new bridge ant starts out expecting this many footsteps a second.
const expected_footsteps: F32 = 2.2

// A walker that's held up at a gap may reach out into it. One with food is loath to drop it.
pub fn consider_gap(
  edit column: Column,
  tangle: Tangle,
  id: AntId,
  on: Foothold,
  far_side: Foothold,
) {
  rate: F32 = if is_carrier(column.colony.roles[id]) { 0.25 } else { 2.5 }
  if not happens(edit column.rng, rate * tick) { return }

  gap = column.place_of(far_side, tangle) - column.ants[id].at
  depth = if on is :ant(bearer) { column.colony.depths[bearer] } else { 0 }
  if depth >= longest_chain and gap.length() > nearly_there { return }

  spot = column.ants[id].at + gap.normalize_or_zero() * min(3, gap.length() / 2)
  if not is_just_taken(column, spot) { lock(edit column, tangle, id, on, spot) }
}

// A walker that's slowed by a bend or a crowd feels about in the air beside it. It locks on there
// if that would shorten the trail, which is what makes a bridge creep. In a crowd it settles for a
// place that's nearly as good, which is what makes one thicken.
pub fn consider_shortcut(edit column: Column, tangle: Tangle, id: AntId, on: Foothold) {
  if column.temper == :plodding or is_carrier(column.colony.roles[id]) { return }
  if not happens(edit column.rng, column.ants[id].slowed * 25 * tick) { return }

  // A chain that hasn't got across yet would only be weighed down.
  comb = column.ants[id].comb
  if column.trails.is_broken(comb: comb) { return }

  stop = column.trails.stop_at(on) else return
  here = column.place_of(on, tangle)

  // The trails say nothing about a foothold that has been swung away since the survey.
  if (here - column.trails.stops[stop].at).length() > 1 { return }

  spot = feel_about(edit column, here, comb) else return
  crowd = min(column.crowd_on(on), column.temper.full_crowd)
  needed = price_of_a_carrier(column, comb) - F32(crowd - 1) * worth_of_elbow_room
  if column.trails.saving_at(spot, comb) > needed and not is_just_taken(column, spot) {
    lock(edit column, tangle, id, on, spot)
  }
}

// Tries a few spots within reach, and returns the best of those that have room for an ant.
fn feel_about(edit column: Column, here: Vec2, comb: Goal) -> Vec2? {
  var spots = List<Vec2>()
  for _ in 0..3 {
    spot = here + direction(between(edit column.rng, 0, tau)) * between(edit column.rng, 2.2, 3.6)
    if column.trails.stops.all(stop => (stop.at - spot).length() > elbow_room) { spots.push(spot) }
  }

  spots.max_by(spot => column.trails.saving_at(spot, comb))
}

// How much effort a place has to save. The fewer carriers are left, the more each one is worth.
// So it is on a straighter trail, where each brings more food and a bridge has less left to gain.
fn price_of_a_carrier(column: Column, comb: Goal) -> F32 {
  census = column.colony.census()
  scarcity = F32(census.bridge) / F32(census.walkers)
  column.temper.thrift * scarcity * column.trails.straightness(comb).powi(2)
}

// Whether an ant has locked on near here since the last survey, so that the trails are out of date.
fn is_just_taken(column: Column, spot: Vec2) -> Bool {
  column.bridge_ids().any(
    id => column.trails.stop_at(:ant(id)) is none
      and (column.ants[id].at - spot).length() < grabbing_distance
  )
}

// Whether an ant that took this grip from this spot would close a cut that's still open. Loose ends
// swing, so they could also meet on one side of it.
fn would_mend_cut(column: Column, tangle: Tangle, grip: Grip, spot: Vec2) -> Bool {
  column.cuts.lie_between(spot, column.place_of(grip.hold, tangle))
    or column.cuts.have_torn(grip)
    or hangs_across_cut(column, tangle, grip.ant)
    or (grip.hold is :ant(other) and hangs_across_cut(column, tangle, other))
}

fn hangs_across_cut(column: Column, tangle: Tangle, id: AntId) -> Bool {
  column.colony.held_by(id)
    .any(hold => column.cuts.lie_between(column.ants[id].at, column.place_of(hold, tangle)))
}

fn lock(edit column: Column, tangle: Tangle, id: AntId, on: Foothold, spot: Vec2) {
  claim before Colony.lock(_, locker) {
    last would_mend_cut(_, _, Grip { ant: locker, hold: on }, spot) returned false
  }

  // During a call the colony would refuse the grip, but the rest of this would still be done: a
  // carrier's grub would be seen to drop, and the walker would jump to the spot.
  if column.colony.is_called() { return }
  if would_mend_cut(column, tangle, Grip { ant: id, hold: on }, spot) { return }
  if is_carrier(column.colony.roles[id]) { column.spills.push(spill_from(column.ants[id])) }
  column.colony.lock(id)
  edit ant = column.ants[id]
  ant.lag += ant.at - spot
  (ant.at, ant.velocity, ant.aim, ant.footsteps) = (spot, Vec2.zero(), :ant(id), expected_footsteps)
}

// Outside a call, each bridge ant takes stock after a survey. It lets go only if its footsteps have
// thinned out.
pub fn reconsider(edit column: Column, tangle: Tangle) {
  claim before Colony.let_go(_, id, _) {
    old column.ants[id].footsteps < old column.temper.enough_footsteps
  }

  for id in column.bridge_ids() {
    stop = column.trails.stop_at(:ant(id)) else panic("every bridge ant has just been surveyed")
    column.ants[id].aim = far_side_for(column, id, stop) else :ant(id)
    grab_neighbors(edit column, tangle, id, stop)
    if column.ants[id].footsteps < column.temper.enough_footsteps {
      try_to_leave(edit column, tangle, id)
    }
  }
}

// A bridge ant at the edge of a gap strains across it, for its own comb before any other goal.
fn far_side_for(column: Column, id: AntId, stop: Size) -> Foothold? {
  for goal in [column.ants[id].comb] + column.combs() + [Goal.home] {
    if column.trails.across_gap(stop, goal) is some(far_side) { return far_side }
  }

  none
}

fn grab_neighbors(edit column: Column, tangle: Tangle, id: AntId, stop: Size) {
  claim before Colony.grab(_, taken) { last would_mend_cut(_, _, taken, _) returned false }

  var held = column.colony.held_by(id)
  for neighbor in column.trails.stops[stop].neighbors {
    there = column.trails.stops[neighbor]
    if held.size >= legs or held.has(there.foothold) { continue }
    if (there.at - column.ants[id].at).length() > grabbing_distance { continue }
    if there.foothold is :ant(other) and column.colony.held_by(other).size >= legs { continue }
    grip = Grip { ant: id, hold: there.foothold }
    if would_mend_cut(column, tangle, grip, column.ants[id].at) { continue }
    column.colony.grab(grip)
    held.push(there.foothold)
  }
}

// Whether this is a walker that's nearer to the bearer than to the foothold that the colony
// records.
spec fn is_on_top_of(walker: AntId, bearer: AntId, column: Column, tangle: Tangle) -> Bool {
  column.colony.roles[walker] is :walker(on, _)
    and place_in(:ant(walker), column.ants, tangle) is some(at)
    and place_in(:ant(bearer), column.ants, tangle) is some(beneath)
    and place_in(on, column.ants, tangle) is some(foothold)
    and (beneath - at).length() < (foothold - at).length()
}

// The colony refuses while this ant is a walker's foothold, or another ant depends on it.
pub fn try_to_leave(edit column: Column, tangle: Tangle, id: AntId) {
  claim before Colony.let_go(_, leaver, _) {
    every walker in 0..ant_count { not is_on_top_of(walker, leaver, old column, tangle) }
  }

  if is_being_crossed(column, tangle, id) { return }
  for onto in column.colony.held_by(id) {
    if not column.colony.let_go(id, onto) { continue }
    column.set_down(id, onto, tangle)
    return
  }
}

// A long stride can take a walker over an ant that's at neither end of it.
fn is_being_crossed(column: Column, tangle: Tangle, id: AntId) -> Bool {
  for walker, role in column.colony.roles {
    :walker(on, _) = role else continue
    at = column.ants[walker].at
    to_foothold = (column.place_of(on, tangle) - at).length()
    if (column.ants[id].at - at).length() < to_foothold { return true }
  }

  false
}
