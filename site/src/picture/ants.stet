// Puts each ant together from beads.
import math { pi }
import shading { Rgb, Vec2, Vec3, cos, direction, fract, rgb, sin, smoothstep, vec3 }
import ../life/ant { Ant }
import ../life/column { Column }
import ../life/tangle { Tangle }
import ../rules/colony { Role, is_carrier }
import ./beads { Bead }
import ./food { grub }

const amber: Rgb = rgb(0.9, 0.33, 0.025)
const garnet: Rgb = rgb(0.6, 0.018, 0.025)
const lilac: Rgb = rgb(0.72, 0.68, 1.5)

// An ant is modeled in three dimensions, with x ahead, y to its side and z out of its back. So it
// can be seen from above on the face of a twig, and from the side along the top.
data Pose { center: Vec2, ahead: Vec2, side: Vec2, back: Vec2, size: F32 }

fn Pose.new(ant: Ant) -> Pose {
  (across, roll) = (ant.heading.perpendicular(), direction(ant.roll))

  // An ant stretches out as it takes the strain.
  size = ant.size + ant.flush * 0.33
  Pose {
    center: ant.body(),
    ahead: ant.heading * size,
    side: across * (roll.x * size),
    back: across * (roll.y * size),
    size,
  }
}

fn Pose.place(self, point: Vec3) -> Vec2 {
  @center + @ahead * point.x + @side * point.y + @back * point.z
}

fn Pose.bead(self, from: Vec3, to: Vec3, radius: F32, color: Rgb) -> Bead {
  Bead { from: @place(from), to: @place(to), radius: radius * @size, color }
}

// The bridges come first, so that the walkers are drawn over them.
pub fn beads_of(column: Column, tangle: Tangle, time: F32) -> List<Bead> {
  var beads = List<Bead>()
  for id in column.bridge_ids() {
    holds = column.colony.held_by(id).map(hold => column.place_of(hold, tangle))
    add_bridge_ant(edit beads, column.ants[id], holds, time)
  }

  for id, role in column.colony.roles {
    if role is not :bridge { add_walker(edit beads, column.ants[id], role, time) }
  }

  beads
}

fn add_walker(edit beads: List<Bead>, ant: Ant, role: Role, time: F32) {
  (pose, color) = (Pose(ant), color_of(ant, role))
  for leg in 0..6 {
    add_leg(edit beads, pose, leg, pose.place(stride(leg, ant.gait)), color)
  }

  if is_carrier(role) { beads.push(cargo(pose)) }
  add_body(edit beads, pose, color)
  add_head(edit beads, pose, color, time * 7 + ant.lane * 40)
}

// Each leg hooks the nearest of the places that the ant holds, if it can reach it.
fn add_bridge_ant(edit beads: List<Bead>, ant: Ant, holds: [Vec2], time: F32) {
  (pose, color) = (Pose(ant), color_of(ant, :bridge))
  for leg in 0..6 {
    loose = pose.place(stride(leg, time * 2 + ant.lane * 40))
    hold = holds.min_by(place => (place - loose).length()) else panic("a bridge ant has a grip")
    add_leg(
      edit beads,
      pose,
      leg,
      loose.mix(hold, smoothstep(2.8, 2, (hold - loose).length()) * 0.8),
      color,
    )
  }

  add_body(edit beads, pose, color)
  add_head(edit beads, pose, color, time * 2 + ant.lane * 40)
}

// No two ants are quite the same shade.
fn color_of(ant: Ant, role: Role) -> Rgb {
  hue = if role is :fallen { lilac } else { amber.mix(garnet, ant.flush) }
  hue * (0.8 + fract(ant.lane * 40) * 0.3)
}

fn cargo(pose: Pose) -> Bead {
  grub(
    pose.place(vec3(1.85, 0, 0.35)),
    (pose.ahead * 0.5 + pose.ahead.perpendicular()).normalize_or_zero(),
  )
}

fn add_body(edit beads: List<Bead>, pose: Pose, color: Rgb) {
  gaster = pose.bead(vec3(-1.8, 0, -0.15), vec3(-0.55, 0, 0.1), 0.44, color * rgb(0.55, 0.36, 0.5))
  beads.push(pose.bead(vec3(-0.75, 0, 0.05), vec3(-0.25, 0, 0.05), 0.16, color * 0.6))
  beads.push(Bead { ..gaster, rings: 3 })
  beads.push(pose.bead(vec3(-0.4, 0, 0), vec3(0.7, 0, 0.15), 0.26, color * 0.85))
}

// The head has a feeler and a hooked jaw on each side. Army ants have next to no eyes. `twitch` is
// the angle that the feelers have reached in their cycle.
fn add_head(edit beads: List<Bead>, pose: Pose, color: Rgb, twitch: F32) {
  for side in [F32(-1), 1] {
    root = pose.place(vec3(1.2, side * 0.15, 0))
    tip = vec3(2.3, side * 0.6 + sin(twitch + side) * 0.2, 0.25 + cos(twitch * side + side) * 0.25)
    add_limb(edit beads, root, pose.place(vec3(1.5, side * 0.6, 0.55)), pose.place(tip), color)
    hook = pose.place(vec3(1.55, side * 0.26, -0.1))
    add_limb(edit beads, root, hook, pose.place(vec3(1.78, side * 0.08, -0.2)), color * 0.4)
  }

  beads.push(pose.bead(vec3(0.6, 0, 0.22), vec3(1.42, 0, 0), 0.34, color))
}

// Legs are numbered from the front, with the even ones on the left.
fn side_of(leg: Int) -> F32 { F32(leg % 2 * 2 - 1) }

fn forwardness(leg: Int) -> F32 { F32(1 - leg / 2) }

// Where a foot is in its stride. An ant walks on two tripods, which take turns.
fn stride(leg: Int, gait: F32) -> Vec3 {
  phase = gait + F32((leg + leg / 2) % 2) * pi
  vec3(
    forwardness(leg) * 1.35 - 0.1 + cos(phase) * 0.42,
    side_of(leg) * 1.1,
    max(-sin(phase), 0) * 0.25 - 0.8,
  )
}

fn add_leg(edit beads: List<Bead>, pose: Pose, leg: Int, foot: Vec2, color: Rgb) {
  hip = pose.place(vec3(0.12 + forwardness(leg) * 0.25, side_of(leg) * 0.12, -0.08))
  knee = hip.mix(foot, 0.48) + pose.back * 0.5 + pose.side * (side_of(leg) * 0.32)
  add_limb(edit beads, hip, knee, foot, color)
}

fn add_limb(edit beads: List<Bead>, root: Vec2, joint: Vec2, tip: Vec2, color: Rgb) {
  beads.push(Bead { from: root, to: joint, radius: 0.075, color: color * 0.4, is_limb: true })
  beads.push(Bead { from: joint, to: tip, radius: 0.055, color: color * 0.5, is_limb: true })
}
