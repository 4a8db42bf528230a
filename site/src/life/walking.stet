// Walkers follow the trail to a comb, and carry a grub home.
import shading { Vec2, saturate }
import ../rules/colony { heeds_call }
import ../rules/support { AntId, Foothold }
import ./ant { Ant }
import ./building
import ./calls
import ./choices
import ./column { Column }
import ./stage { between, tick }
import ./tangle { Tangle }
import ./trails { Goal, step_effort, unreached }

pub const full_speed: F32 = 14

// A walker gives up on a foothold that has been pulled this far away.
const longest_step: F32 = 6

// An ant that has waited at a gap for this many seconds walks away for a while.
const patience: F32 = 0.9

pub fn walk(edit column: Column, tangle: Tangle, id: AntId) {
  claim heeds_call(old column.colony, column.colony, 0)

  :walker(on, is_laden) = column.colony.roles[id] else return
  if not is_laden { choices.mind_hold_ups(edit column, id) }
  base = column.place_of(on, tangle)
  reach = calls.longest_step(column.colony, longest_step)
  if (column.place_of(column.ants[id].aim, tangle) - base).length() > reach {
    column.ants[id].aim = on
  }

  target = column.place_of(column.ants[id].aim, tangle)
  top_speed = full_speed * calls.haste(column.colony, on)
  is_step_over = advance(edit column.ants[id], base, target, top_speed, column.crowd_on(on))
  keep_lane(edit column.ants[id], on, tangle)

  // A walker stands on whichever end of its step is nearer.
  (at, aim) = (column.ants[id].at, column.ants[id].aim)
  if aim != on and (target - at).length() <= (base - at).length() {
    step_across(edit column, id, on, target)
  } else if is_step_over {
    go_on(edit column, tangle, id, on, if is_laden { :home } else { column.ants[id].comb })
  } else {
    building.consider_shortcut(edit column, tangle, id, on)
  }
}

// The ant that a walker was making for may have let go since, and then the walker turns back.
fn step_across(edit column: Column, id: AntId, from: Foothold, target: Vec2) {
  aim = column.ants[id].aim
  if column.colony.step(id, aim) {
    column.ants[id].offset = column.ants[id].at - target
    if aim is :ant(bearer) { column.ants[bearer].feel_footstep() }
  } else {
    column.ants[id].aim = from
  }
}

// Moves an ant toward its target, and returns whether it's there. Bends, crowds and steep slopes
// all slow it down.
fn advance(edit ant: Ant, base: Vec2, target: Vec2, top_speed: F32, crowd: Int) -> Bool {
  ahead = target - base - ant.offset
  distance = ahead.length()
  if distance > 0.01 {
    ant.turn_toward(ahead)
    bend = 1 - ant.heading.dot(ahead) / distance
    ant.slowed = saturate(bend * 4 + F32(crowd - 1) * 0.15) * 0.45
    speed = top_speed * ant.pace * (1 - ant.slowed) * (1 - ant.heading.y.powi(2) * 0.35)
    stride = min(speed * tick, distance)
    ant.offset += ahead * (stride / distance)
    ant.move_legs(stride)
  }

  ant.at = base + ant.offset
  distance < 0.4
}

// Ants walk all the way round a twig, but keep to the top of a bridge.
fn keep_lane(edit ant: Ant, on: Foothold, tangle: Tangle) {
  match on {
    :twig(knot) => ant.lean_toward(ant.lane, tangle.knots[knot].radius + 0.7)
    :ant(_) => ant.lean_toward(ant.upright() + ant.lane * 0.25, 1.8)
  }
}

// A walker has come to the end of a step.
fn go_on(edit column: Column, tangle: Tangle, id: AntId, on: Foothold, goal: Goal) {
  if calls.forced_step(column.colony, on) is some(next) {
    column.ants[id].aim = next
  } else if on == :twig(column.trails.knot_of(goal)) {
    arrive(edit column, id, goal)
  } else {
    follow_trail(edit column, tangle, id, on, goal)
  }
}

// At its goal, a walker takes a grub or delivers one.
fn arrive(edit column: Column, id: AntId, goal: Goal) {
  match goal {
    :big_comb => column.colony.take_from_big_comb(id)
    :small_comb(stock) => column.colony.take_from_small_comb(id, stock)
    :home => {
      column.colony.deliver(id)
      choices.choose_comb(edit column, id)
    }
  }
}

// On an ant that has only just locked on, a walker waits for the next survey.
fn follow_trail(edit column: Column, tangle: Tangle, id: AntId, on: Foothold, goal: Goal) {
  stop = column.trails.stop_at(on) else return
  if column.ants[id].retreat > 0 {
    back_away(edit column, id, stop, goal)
  } else if column.trails.across_gap(stop, goal) is some(far_side) {
    wait_at_gap(edit column, id)
    building.consider_gap(edit column, tangle, id, on, far_side)
  } else {
    column.ants[id].waited = 0
    column.ants[id].aim = choose_step(edit column, stop, goal)
  }
}

fn back_away(edit column: Column, id: AntId, stop: Size, goal: Goal) {
  column.ants[id].retreat -= 1
  back = if goal == :home { column.ants[id].comb } else { Goal.home }
  column.ants[id].aim = choose_step(edit column, stop, back)
}

fn wait_at_gap(edit column: Column, id: AntId) {
  edit ant = column.ants[id]
  ant.waited += tick
  if ant.waited > patience { (ant.waited, ant.retreat) = (0, column.rng.between(3, 30)) }
}

// Any step that leads toward the goal will do. Whim and a dislike of crowds spread the walkers over
// the better ones.
fn choose_step(edit column: Column, stop: Size, goal: Goal) -> Foothold {
  (here, way) = (column.trails.stops[stop], column.trails.way(stop, goal))
  var best = here.foothold, least = unreached
  for neighbor in here.neighbors {
    there = column.trails.stops[neighbor]
    onward = column.trails.way(neighbor, goal).effort
    if onward >= way.effort and neighbor != way.next { continue }
    dislike = F32(column.crowd_on(there.foothold)) * 0.6 + between(edit column.rng, 0, 0.8)
    effort = onward + step_effort((there.at - here.at).length()) + dislike
    if effort < least { (best, least) = (there.foothold, effort) }
  }

  best
}
