// How a bridge hangs. Each ant in it is a weight, and each grip is a spring.
import shading { Vec2, direction, mix, vec2 }
import ./column { Column }
import ./stage { tick }
import ./tangle { Tangle }
import ./walking { turn_toward }

// A grip pulls when it's longer than this, and pushes weakly when it's shorter than `body_room`.
const grip_length: F32 = 3
const body_room: F32 = 2.6

const stiffness: F32 = 420
const weight: F32 = 17

// The ant at the tip of a chain strains toward the far side, and a little above it, with this
// force.
const straining: F32 = 240

pub fn hang(edit column: Column, tangle: Tangle) {
  // A crowd spreads its feet over the ants nearby, so no one ant bears more than a few riders.
  var forces = column.ants.map(ant => vec2(0, weight * (1 + F32(min(ant.riders, 3)) * 0.25)))
  for grip in column.colony.grips {
    span = column.place_of(grip.hold, tangle) - column.ants[grip.ant].at
    far_velocity = if grip.hold is :ant(other) { column.ants[other].velocity } else { Vec2.zero() }
    force = tension(span) + (far_velocity - column.ants[grip.ant].velocity) * 3
    forces[grip.ant] += force
    if grip.hold is :ant(other) { forces[other] -= force }
  }

  for id in column.bridge_ids() {
    if column.ants[id].aim != :ant(id) {
      far_side = column.place_of(column.ants[id].aim, tangle)
      forces[id] += ((far_side - column.ants[id].at).normalize_or_zero() - vec2(0, 0.3)) * straining
    }

    edit ant = column.ants[id]
    ant.velocity += (forces[id] - ant.velocity * 1.6) * tick
    ant.at += ant.velocity * tick
    if ant.at.y > stage.ground_y { (ant.at.y, ant.velocity.y) = (stage.ground_y, 0) }
    (ant.roll, ant.lift) = (mix(ant.roll, ant.lane * 0.4, tick * 5), mix(ant.lift, 0, tick * 5))
  }

  line_up(edit column, tangle)
}

fn tension(span: Vec2) -> Vec2 {
  length = span.length()
  stretch = max(length - grip_length, 0) - max(body_room - length, 0) * 0.12
  span.normalize_or_zero() * (stretch * stiffness)
}

// Each ant turns to lie along its grips, head first or tail first.
fn line_up(edit column: Column, tangle: Tangle) {
  for grip in column.colony.grips {
    span = column.place_of(grip.hold, tangle) - column.ants[grip.ant].at
    edit ant = column.ants[grip.ant]
    turn_toward(edit ant, ant.heading * 6 + span * ant.heading.dot(span))
  }
}
