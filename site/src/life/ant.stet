// One ant's body and memory.
import math { tau }
import random { Rng }
import shading { Vec2, direction, mix, modulo, vec2 }
import ../rules/support { Foothold }
import ./stage { between, tick }
import ./trails { Goal }

// An ant's sense of the traffic over it fades in about this many seconds.
const memory: F32 = 3.5

pub data Ant {
  at: Vec2,
  velocity: Vec2 = Vec2.zero(),
  heading: Vec2 = vec2(1, 0),
  // A walker is `offset` away from what it stands on, and is making for `aim`. A bridge ant strains
  // toward its aim, unless that's itself.
  offset: Vec2 = Vec2.zero(),
  aim: Foothold,
  // The comb that it has chosen to raid, and the seconds that it has since spent waiting at gaps or
  // backing away from them.
  comb: Goal = :big_comb,
  held_up: F32 = 0,
  // The angle round a twig at which it likes to walk, and how large and how quick it is, where 1
  // is usual.
  lane: F32,
  size: F32,
  pace: F32,
  // The angle that it's at now, and how far its body is from the middle of what it walks on.
  roll: F32 = 0,
  lift: F32 = 0,
  // How far its body trails behind, just after it has reached for a place in a bridge.
  lag: Vec2 = Vec2.zero(),
  // The angle that its legs have reached in their cycle.
  gait: F32 = 0,
  // How much of its speed it's losing, from 0 to 1.
  slowed: F32 = 0,
  // The seconds for which it has waited at a gap or lain on the ground, and the steps that it will
  // take back from a gap.
  waited: F32 = 0,
  retreat: Int = 0,
  // How many ants a second have lately been walking over it, and how many are on it now.
  footsteps: F32 = 0,
  riders: Int = 0,
  // This eases to 1 while it's in a bridge, and back to 0 afterward.
  flush: F32 = 0,
}

// Most ants are small, and a few are large soldiers.
pub fn Ant.new(at: Vec2, on: Foothold, edit rng: Rng) -> Ant {
  Ant {
    at,
    aim: on,
    lane: between(edit rng, -1.7, 1.7),
    size: 0.88 + between(edit rng, 0, 1).powi(5) * 0.4,
    pace: between(edit rng, 0.75, 1.25),
  }
}

pub fn Ant.body(self) -> Vec2 {
  @at + @lag + @heading.perpendicular() * (@roll.sin() * @lift)
}

pub fn Ant.turn_toward(edit self, ahead: Vec2) {
  angle = @heading.cross(ahead).atan2(@heading.dot(ahead))
  @heading = @heading.rotate(direction(angle * tick * 9)).normalize_or_zero()
}

pub fn Ant.lean_toward(edit self, roll: F32, lift: F32) {
  (@roll, @lift) = (mix(@roll, roll, tick * 5), mix(@lift, lift, tick * 5))
}

// The roll at which its back faces the sky.
pub fn Ant.upright(self) -> F32 { -@heading.x * 1.2 }

pub fn Ant.move_legs(edit self, distance: F32) { @gait = modulo(@gait + distance * 2.6, tau) }

pub fn Ant.feel_footstep(edit self) { @footsteps += 1 / memory }

// What time alone does to an ant in one step.
pub fn Ant.settle(edit self, is_in_bridge: Bool) {
  @flush += (if is_in_bridge { (1 - @flush) * 4 } else { -@flush }) * tick
  @footsteps *= 1 - tick / memory
  @lag *= 1 - tick * 8
}
