// Grows a new tangle: a zigzag of twigs from the big comb to the stump, with a gap to bridge and
// corners worth cutting.
import math { pi }
import random { Rng }
import shading { Vec2, direction, mix, noise, vec2 }
import ./stage { between }
import ./tangle { Knot, Tangle, Twig }

const knot_spacing: F32 = 2

// The tips of the two boughs that never move.
const comb_bough_tip: Vec2 = vec2(24, 42)
const home_bough_tip: Vec2 = vec2(121, 60)

// The corners of the zigzag, going out from each bough. There's a gap between the two last ones.
data Plan { from_comb: List<Vec2>, from_home: List<Vec2> }

const plans: List<Plan> = [
  Plan { from_comb: [vec2(43, 72), vec2(63, 16), vec2(82, 72), vec2(99, 45)], from_home: [] },
  Plan {
    from_comb: [vec2(37, 72), vec2(52, 16), vec2(66, 56)],
    from_home: [vec2(106, 16), vec2(91, 54)],
  },
  Plan {
    from_comb: [vec2(37, 72), vec2(52, 40)],
    from_home: [vec2(107, 18), vec2(92, 72), vec2(78, 42)],
  },
]

// Seeds that follow one another have different plans.
pub fn grow_tangle(seed: Int) -> Tangle {
  var tangle = Tangle {}, rng = random.new(seed)
  plan = plans[seed.floor_mod(plans.size)]
  grow_boughs(edit tangle, edit rng)
  grow_zigzag(edit tangle, edit rng, comb_bough_tip, plan.from_comb)
  grow_zigzag(edit tangle, edit rng, home_bough_tip, plan.from_home)
  tangle
}

fn grow_boughs(edit tangle: Tangle, edit rng: Rng) {
  tangle.twigs.push(Twig { center: Vec2.zero(), length: 0, is_fixed: true })
  tangle.big_comb_knot = tangle.knots.size
  _ = grow_limb(edit tangle, edit rng, stage.big_comb, comb_bough_tip + vec2(4, 1), 1.75)
  _ = grow_limb(edit tangle, edit rng, vec2(-58, -8), stage.big_comb, 3.1)
  tangle.home_knot = tangle.knots.size
  _ = grow_limb(edit tangle, edit rng, stage.home, home_bough_tip - vec2(4, 2), 1.7)
}

// Each twig runs on past its corners, so that it still crosses the next one as they drift.
fn grow_zigzag(edit tangle: Tangle, edit rng: Rng, start: Vec2, corners: [Vec2]) {
  var from = start
  for k, corner in corners {
    to = corner + vec2(between(edit rng, -2, 2), between(edit rng, -4, 4))
    overshoot = (to - from).normalize_or_zero() * between(edit rng, 5, 8)
    grow_twig(
      edit tangle,
      edit rng,
      from - overshoot,
      if k + 1 < corners.size { to + overshoot } else { to },
    )
    from = to
  }
}

// A twig has a stem, and a leafy shoot on each side.
fn grow_twig(edit tangle: Tangle, edit rng: Rng, from: Vec2, to: Vec2) {
  (base, tip) = if rng.chance(0.5) { (from, to) } else { (to, from) }
  tangle.twigs.push(Twig { center: base.mix(tip, 0.5), length: (tip - base).length() })
  first = tangle.knots.size
  last = grow_limb(edit tangle, edit rng, base, tip, between(edit rng, 1.15, 1.45))
  tangle.knots[last].has_leaf = true
  for side in [-1, 1] {
    fork = tangle.knots[rng.between(first + 2, last - 2)]
    outward =
      (tip - base).normalize_or_zero().rotate(direction(F32(side) * between(edit rng, 0.6, 1)))
    end = fork.at + outward * between(edit rng, 3, 5)
    bud = grow_limb(edit tangle, edit rng, fork.at, end, fork.radius * 0.6)
    tangle.knots[bud].has_leaf = true
  }
}

// Adds a crooked, tapering row of knots to the newest twig, and returns the last of them.
fn grow_limb(edit tangle: Tangle, edit rng: Rng, from: Vec2, to: Vec2, radius: F32) -> Size {
  twig = tangle.twigs.size - 1
  length = (to - from).length()
  count = (length / knot_spacing).ceil().to_int_clamped(1, 100)
  grain = between(edit rng, 0, 100)
  for k in 0..=count {
    progress = F32(k) / F32(count)
    bend = (noise(vec2(progress * length / 11, grain)) - 0.5) * (progress * pi).sin()
    at = from.mix(to, progress) + (to - from).perpendicular() * (bend * 0.08)
    tangle.knots.push(Knot {
      twig,
      parent: tangle.knots.size - min(k, 1),
      offset: at - tangle.twigs[twig].center,
      radius: radius * mix(1, 0.55, progress),
      at,
    })
  }

  tangle.knots.size - 1
}
