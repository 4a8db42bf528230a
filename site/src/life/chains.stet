// How a bridge hangs. Each ant in it is a weight, and each grip is a spring.
import shading { Vec2, vec2 }
import ../rules/support { AntId }
import ./calls
import ./column { Column }
import ./stage { tick }
import ./tangle { Tangle }

// A grip pulls when it's longer than this, and pushes weakly when it's shorter than `body_room`.
const grip_length: F32 = 3
const body_room: F32 = 2.6

const stiffness: F32 = 420
const weight: F32 = 17
const strength: F32 = 240
const damping: F32 = 3
const air_drag: F32 = 1.6

pub fn hang(edit column: Column, tangle: Tangle) {
  forces = weights_and_tensions(column, tangle)
  for id in column.bridge_ids() {
    force = forces[id] + strain(column, tangle, id)
    edit ant = column.ants[id]
    ant.velocity += (force - ant.velocity * air_drag) * tick
    ant.at += ant.velocity * tick
    if ant.at.y > stage.ground_y { (ant.at.y, ant.velocity.y) = (stage.ground_y, 0) }
    ant.lean_toward(ant.lane * 0.4, 0)
  }

  calls.hold_fast(edit column, tangle)
  line_up(edit column, tangle)
}

fn weights_and_tensions(column: Column, tangle: Tangle) -> List<Vec2> {
  // A crowd spreads its feet over the ants nearby, so no one ant bears more than a few riders.
  var forces = column.ants.map(ant => vec2(0, weight * (1 + F32(min(ant.riders, 3)) * 0.25)))
  for grip in column.colony.grips {
    span = column.place_of(grip.hold, tangle) - column.ants[grip.ant].at
    far_velocity = if grip.hold is :ant(other) { column.ants[other].velocity } else { Vec2.zero() }
    force = tension(span) + (far_velocity - column.ants[grip.ant].velocity) * damping
    forces[grip.ant] += force
    if grip.hold is :ant(other) { forces[other] -= force }
  }

  forces
}

// The ant at the tip of a chain strains toward the far side, and a little above it. At an open
// cut it waits.
fn strain(column: Column, tangle: Tangle, id: AntId) -> Vec2 {
  ant = column.ants[id]
  if ant.aim == :ant(id) { return Vec2.zero() }
  far_side = column.place_of(ant.aim, tangle)
  if column.cuts.lie_between(ant.at, far_side) { return Vec2.zero() }
  ((far_side - ant.at).normalize_or_zero() - vec2(0, 0.3)) * strength
}

fn tension(span: Vec2) -> Vec2 {
  length = span.length()
  stretch = max(length - grip_length, 0) - max(body_room - length, 0) * 0.12
  span.normalize_or_zero() * (stretch * stiffness)
}

// Each ant turns to lie along its grips, head first or tail first.
fn line_up(edit column: Column, tangle: Tangle) {
  for grip in column.colony.grips {
    span = column.place_of(grip.hold, tangle) - column.ants[grip.ant].at
    edit ant = column.ants[grip.ant]
    ant.turn_toward(ant.heading * 6 + span * ant.heading.dot(span))
  }
}
