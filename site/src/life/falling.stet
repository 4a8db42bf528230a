// Grips that tear, and what becomes of the ants and the food that they held up.
import shading { Vec2, direction, vec2 }
import ../rules/colony { Colony, heeds_call, is_carrier }
import ../rules/support { AntId, Foothold, Grip, ant_count }
import ./ant { Ant }
import ./choices
import ./column { Column, place_in }
import ./geometry { crosses, distance_to_line }
import ./stage { between, tick }
import ./tangle { Tangle }
import ./walking { full_speed }

pub const breaking_length: F32 = 6.5
const gravity: Vec2 = vec2(0, 70)
const air_drag: F32 = 1.2

// An ant lies dazed for about this many seconds before it sets off home.
const daze: F32 = 2

// A dropped grub or comb is lost in the leaf litter after this many seconds.
pub const spill_seconds: F32 = 14

const husk_radius: F32 = 3

pub data Spill { at: Vec2, velocity: Vec2, heading: Vec2, age: F32 = 0 }

pub fn spill_from(ant: Ant) -> Spill {
  Spill { at: ant.body() + ant.heading * 1.8, velocity: ant.heading * 6, heading: ant.heading }
}

// The claims have their own copy of the length, so that one slip can't change both.
pub spec fn is_overstretched(grip: Grip, ants: [Ant], tangle: Tangle) -> Bool {
  place_in(grip.hold, ants, tangle) is some(place)
    and ants.get(grip.ant) is some(ant)
    and (place - ant.at).length() > 6.5
}

pub fn snap_overstretched(edit column: Column, tangle: Tangle) {
  claim before Colony.tear(_, torn) {
    every grip in torn { is_overstretched(grip, old column.ants, tangle) }
  }

  claim every grip in column.colony.grips { not is_overstretched(grip, column.ants, tangle) }
  claim heeds_call(old column.colony, column.colony, 0)

  torn = column.colony.grips.filter(
    grip => (column.place_of(grip.hold, tangle) - column.ants[grip.ant].at).length()
      > breaking_length
  )
  tear(edit column, torn)
}

// A torn grip, and where its ends were.
pub data Tear { grip: Grip, near: Vec2, far: Vec2 }

// Something sweeps along a line, and tears each grip that it hits.
pub fn strike(
  edit column: Column,
  tangle: Tangle,
  from: Vec2,
  to: Vec2,
  radius: F32,
) -> List<Tear> {
  tears = column.colony.grips.filter_map(grip => {
    (near, far) = (column.ants[grip.ant].at, column.place_of(grip.hold, tangle))
    if hits(from, to, radius, near, far) { Tear { grip, near, far } } else { none }
  })

  tear(edit column, tears.map(torn => torn.grip))
  tears
}

// A blow hits a grip that it crosses, or whose middle is within `radius` of it.
pub fn hits(from: Vec2, to: Vec2, radius: F32, near: Vec2, far: Vec2) -> Bool {
  crosses(from, to, near, far) or distance_to_line(near.mix(far, 0.5), from, to) < radius
}

// The colony decides who falls, and this sets them tumbling.
fn tear(edit column: Column, torn: [Grip]) {
  claim every grip in column.colony.grips {
    old column.colony.grips.has(grip) and not torn.has(grip)
  }

  claim column.ants.size == old column.ants.size
  claim every id, ant in old column.ants { identical(column.ants[id].at, ant.at) }

  if torn.is_empty() { return }
  before = copy column.colony.roles
  column.colony.tear(torn)
  for id in 0..ant_count {
    if column.colony.roles[id] == before[id] { continue }
    edit ant = column.ants[id]
    if is_carrier(before[id]) { column.spills.push(spill_from(ant)) }
    if before[id] is not :bridge { ant.velocity = ant.heading * 6 }
    ant.waited = between(edit column.rng, -1, 1)
  }
}

pub fn move_fallen(edit column: Column, tangle: Tangle) {
  claim heeds_call(old column.colony, column.colony, 0)

  for id in 0..ant_count {
    if column.colony.roles[id] is not :fallen { continue }
    if column.ants[id].waited < daze {
      tumble(edit column.ants[id])
    } else {
      trudge_home(edit column, tangle, id)
    }
  }

  move_spills(edit column.spills, 5, stage.ground_y)
  move_spills(edit column.husks, 0.5, stage.ground_y - husk_radius)
}

fn move_spills(edit spills: List<Spill>, spin: F32, rest_y: F32) {
  for edit spill in spills {
    spill.age += tick
    if spill.at.y < rest_y {
      drop(edit spill.at, edit spill.velocity, edit spill.heading, spin)
    }
  }

  spills.retain(spill => spill.age < spill_seconds)
}

fn drop(edit at: Vec2, edit velocity: Vec2, edit heading: Vec2, spin: F32) {
  velocity += (gravity - velocity * air_drag) * tick
  at += velocity * tick
  heading = heading.rotate(direction(spin * tick))
}

fn tumble(edit ant: Ant) {
  ant.move_legs(8 * tick)
  if ant.at.y < stage.ground_y {
    drop(edit ant.at, edit ant.velocity, edit ant.heading, ant.lane * 4)
  } else {
    ant.waited += tick
  }
}

// It walks along the ground to the stump, climbs it, and rejoins the column there.
fn trudge_home(edit column: Column, tangle: Tangle, id: AntId) {
  edit ant = column.ants[id]
  home = tangle.knots[tangle.home_knot].at
  is_at_stump = (ant.at.x - home.x).abs() < 1.5
  goal = if is_at_stump { home } else { vec2(home.x, stage.ground_y + ant.lane * 0.4) }
  ant.turn_toward(goal - ant.at)
  stride = full_speed * ant.pace * 0.7 * tick
  ant.at += (goal - ant.at).normalize_or_zero() * stride
  ant.move_legs(stride)
  ant.lean_toward(ant.upright(), 0.5)

  rim = Foothold.twig(tangle.home_knot)
  if (home - ant.at).length() < 0.5 and column.colony.step(id, rim) {
    column.set_down(id, rim, tangle)
    choices.choose_comb(edit column, id)
  }
}
