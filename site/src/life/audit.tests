// The colony's proofs are about who holds what. These checks compare that with where things are.
// They use none of the code that moves the ants, and can be run after any step of any world.
import shading { Vec2, vec2 }
import ../rules/support { AntId, Foothold, Grip, ant_count }
import ./column { Column }
import ./falling { spill_seconds }
import ./stage { tick }
import ./tangle { Tangle }

// The path of a finger or a drip.
pub data Blow { from: Vec2, to: Vec2, radius: F32 }

// Two ways of working out a number may round it this differently.
pub const rounding: F32 = 0.001

fn place(column: Column, tangle: Tangle, foothold: Foothold) -> Vec2 {
  match foothold {
    :twig(knot) => tangle.knots[knot].at
    :ant(id) => column.ants[id].at
  }
}

fn length_of(grip: Grip, column: Column, tangle: Tangle) -> F32 {
  (place(column, tangle, grip.hold) - column.ants[grip.ant].at).length()
}

// How far it is from cutting across a grip or grazing its middle, which is negative for a hit.
pub fn Blow.margin(self, grip: Grip, column: Column, tangle: Tangle) -> F32 {
  (near, far) = (column.ants[grip.ant].at, place(column, tangle, grip.hold))
  min(@cutting_margin(near, far), @grazing_margin((near + far) / 2))
}

// The two lines meet somewhere. This is how far that is beyond the end of the path or of the grip.
fn Blow.cutting_margin(self, near: Vec2, far: Vec2) -> F32 {
  (path, span) = (@to - @from, far - near)
  if path.cross(span) == 0 { return F32.infinity() }
  along_path = (near - @from).cross(span) / path.cross(span)
  along_span = (near - @from).cross(path) / path.cross(span)
  max(
    ((along_path - 0.5).abs() - 0.5) * path.length(),
    ((along_span - 0.5).abs() - 0.5) * span.length(),
  )
}

fn Blow.grazing_margin(self, middle: Vec2) -> F32 {
  (path, from_start, from_end) = (@to - @from, middle - @from, middle - @to)
  if from_start.dot(path) > 0 and from_end.dot(path) < 0 {
    path.cross(from_start).abs() / path.length() - @radius
  } else {
    min(from_start.length(), from_end.length()) - @radius
  }
}

pub fn expect_places_to_match_roles(column: Column, tangle: Tangle) {
  for grip in column.colony.grips { expect length_of(grip, column, tangle) <= 6.5 }

  for id, role in column.colony.roles {
    ant = column.ants[id]
    expect ant.body().is_finite() and ant.heading.length() > 0.99
    expect ant.at.y < stage.ground_y + 4
    if role is :walker(on, _) { expect (place(column, tangle, on) - ant.at).length() < 7 }

    // It's drawn at its body, which rides on top of what it walks on, and trails a sudden reach.
    expect (ant.body() - ant.at).length() < 8
  }
}

// Compares a column before and after one step or one swipe. `tangle` is as it was afterward.
pub fn expect_causes(before: Column, after: Column, tangle: Tangle, blows: [Blow]) {
  for grip in before.colony.grips {
    if after.colony.grips.has(grip) { continue }
    is_struck = blows.any(blow => blow.margin(grip, before, tangle) < rounding)
    is_snapped = max(length_of(grip, before, tangle), length_of(grip, after, tangle)) > 6.5
    is_let_go = has_let_go(before, after, grip.ant)
      or (grip.hold is :ant(held) and has_let_go(before, after, held))
    fell_whole = after.colony.roles[grip.ant] is :fallen
      and grip.hold is :ant(other)
      and after.colony.roles[other] is :fallen
    expect is_struck or is_snapped or is_let_go or fell_whole
  }

  for id in 0..ant_count { expect_cause_of_role(before, after, tangle, id) }
  seconds = F32(after.steps - before.steps) * tick
  expect_food_to_add_up(before, after, seconds)
  expect_footsteps_to_be_felt(before, after, seconds)
  expect_combs_to_add_up(before, after, tangle, blows)

  // Only time shortens a call, and no grip is taken during one.
  expect after.colony.call_steps == max(before.colony.call_steps - (after.steps - before.steps), 0)
  if before.colony.call_steps > 0 {
    expect after.colony.grips.all(grip => before.colony.grips.has(grip))
  }
}

fn expect_food_to_add_up(before: Column, after: Column, seconds: F32) {
  var delivered = 0
  for id, role in before.colony.roles {
    if role is :walker(_, true) and after.colony.roles[id] is :walker(_, false) { delivered += 1 }
  }

  eaten = after.colony.eaten - before.colony.eaten
  expect after.colony.heap == before.colony.heap + delivered - eaten

  // Each second, the brood wants a 45th of its heap.
  appetite = F32(before.colony.heap + delivered) * seconds / 45
  expect (F32(eaten) + after.hunger - before.hunger - appetite).abs() < rounding
  expect 0 <= after.hunger < 1

  // Each grub that the colony counts as spilled is one that's seen to drop.
  still_lying = before.spills.count(spill => spill.age + seconds < spill_seconds)
  expect after.spills.size - still_lying == after.colony.spilled - before.colony.spilled
}

// A bridge ant feels each walker that steps onto it, and forgets in about 3.5 seconds.
fn expect_footsteps_to_be_felt(before: Column, after: Column, seconds: F32) {
  var arrivals = List.filled(ant_count, 0)
  for id, role in after.colony.roles {
    :walker(:ant(bearer), _) = role else continue
    if before.colony.roles[id] is :walker(on, _) and on != :ant(bearer) { arrivals[bearer] += 1 }
  }

  for id in before.bridge_ids() {
    if after.colony.roles[id] is not :bridge or has_let_go(before, after, id) { continue }
    felt = (before.ants[id].footsteps + F32(arrivals[id]) / 3.5) * (1 - seconds / 3.5)
    expect (after.ants[id].footsteps - felt).abs() < rounding
  }
}

// Whether a bridge ant was free to leave its place, and did. One that locks on again within the
// same step shows it only by the footsteps that it expects.
fn has_let_go(before: Column, after: Column, id: AntId) -> Bool {
  is_stood_on = before.colony.roles.any(role => role is :walker(on, _) and on == :ant(id))
  footsteps = before.ants[id].footsteps
  has_left = after.colony.roles[id] is not :bridge or after.ants[id].footsteps > footsteps + 1
  has_reason = footsteps < before.temper.enough_footsteps or before.colony.call_steps > 0
  has_left and not is_stood_on and has_reason
}

// Whether a walker had this ant beneath it, whatever the colony said that it stood on. One that
// fell in the same step may have gone first.
fn was_beneath_a_walker(before: Column, after: Column, tangle: Tangle, id: AntId) -> Bool {
  for walker, role in before.colony.roles {
    :walker(on, _) = role else continue
    if after.colony.roles[walker] is :fallen { continue }
    at = before.ants[walker].at
    to_foothold = (place(before, tangle, on) - at).length()
    if (before.ants[id].at - at).length() < to_foothold - rounding { return true }
  }

  false
}

fn place_of_choice(column: Column, tangle: Tangle, id: AntId) -> Vec2 {
  :small_comb(stock) = column.ants[id].comb else return stage.big_comb
  comb =
    column.small_combs.first_where(hanging => hanging.stock == stock) else panic("it has dropped")
  tangle.knots[comb.knot].at
}

fn expect_cause_of_role(before: Column, after: Column, tangle: Tangle, id: AntId) {
  (was, now) = (before.ants[id], after.ants[id])
  match (before.colony.roles[id], after.colony.roles[id]) {
    (:bridge, :walker(_, _)) => {
      expect has_let_go(before, after, id)
      expect not was_beneath_a_walker(before, after, tangle, id)
    }
    (:walker(_, false), :walker(_, true)) =>
      expect (now.at - place_of_choice(before, tangle, id)).length() < 1
    (:walker(_, true), :walker(_, false)) | (:fallen, :walker(_, _)) =>
      expect (now.at - stage.home).length() < 1
    (:fallen, :fallen) if after.steps > before.steps => {
      is_in_air = was.at.y < stage.ground_y - 1 and (was.at.x - stage.home.x).abs() > 2
      if is_in_air {
        expect now.at.y > was.at.y or now.velocity.y > was.velocity.y
      }
    }
    else => {}
  }
}

// ## Cuts

// Where a blow that hits this grip tears it.
pub fn Blow.tear_in(self, grip: Grip, column: Column, tangle: Tangle) -> Vec2 {
  (near, far) = (column.ants[grip.ant].at, place(column, tangle, grip.hold))
  @crossing(near, far) else ((near + far) / 2)
}

fn Blow.crossing(self, near: Vec2, far: Vec2) -> Vec2? {
  if @cutting_margin(near, far) > 0 { return none }
  @from + (@to - @from) * ((near - @from).cross(far - near) / (@to - @from).cross(far - near))
}

// The places at which the grips that were taken in one step crossed these strokes.
pub fn new_crossings(before: Column, after: Column, tangle: Tangle, strokes: [Blow]) -> List<Vec2> {
  after.colony.grips.filter(grip => not before.colony.grips.has(grip)).flat_map(grip => {
    // Within a step, bridge ants grab before the bridges move, and walkers lock on afterward.
    is_grab = before.colony.roles[grip.ant] is :bridge and not has_let_go(before, after, grip.ant)
    column = if is_grab { before } else { after }
    (near, far) = (column.ants[grip.ant].at, place(column, tangle, grip.hold))
    strokes.filter_map(stroke => stroke.crossing(near, far))
  })
}

// ## Small combs

fn expect_combs_to_add_up(before: Column, after: Column, tangle: Tangle, blows: [Blow]) {
  steps = after.steps - before.steps
  for comb in before.small_combs {
    (was, now) = (before.colony.stocks[comb.stock], after.colony.stocks[comb.stock])
    var takers = 0
    for id, ant in before.ants {
      has_taken = before.colony.roles[id] is not :walker(_, true)
        and after.colony.roles[id] is :walker(_, true)
      if has_taken and ant.comb == :small_comb(comb.stock) { takers += 1 }
    }

    expect now.taken == was.taken + takers

    // Where a low comb's stalk ends is checked in comb_shape.tests.
    top = tangle.knots[comb.knot].at
    end = if top.y < 76 { top + vec2(0, 3.6) } else { comb.shape(tangle).stalk_end }

    // A swipe takes no time, and the blows within a step are drips, which do a comb no harm.
    swipes = blows.filter(_ => steps == 0)
    margin = swipes.map(swipe => swipe.cutting_margin(top, end)).min() else 99
    is_touched =
      swipes.any(swipe => (swipe.to - (top + end) / 2).length() < (end - top).length() / 2 + 0.3)
    is_spent = now.taken == 80 or comb.steps_left == steps
    if after.small_combs.first_where(other => other.stock == comb.stock) is some(later) {
      expect later.knot == comb.knot and later.steps_left == comb.steps_left - steps
      expect now.left == 80 - now.taken and not is_spent and margin > -rounding
    } else {
      expect now.left == 0 and (is_spent or margin < rounding or is_touched)
    }
  }

  // No ant makes for a comb that has dropped.
  for ant in after.ants {
    expect ant.comb == :big_comb
      or after.small_combs.any(comb => ant.comb == :small_comb(comb.stock))
  }
}
