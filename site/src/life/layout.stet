// Grows a new tangle: a zigzag of twigs from the comb to the stump, with corners worth cutting.
import math { pi }
import random { Rng }
import shading { Vec2, direction, mix, noise, vec2 }
import ./stage { between }
import ./tangle { Knot, Tangle, Twig }

const knot_spacing: F32 = 2

// The tips of the two boughs that never move.
const food_bough_tip: Vec2 = vec2(29, 39)
const home_bough_tip: Vec2 = vec2(123, 57)

pub fn grow_tangle(edit rng: Rng) -> Tangle {
  var tangle = Tangle {}
  grow_boughs(edit tangle, edit rng)

  // Twigs cross at every corner but one, where there's a gap to get the ants started.
  corners = zigzag(edit rng)
  gap = rng.between(2, corners.size - 2)
  for k in 1..corners.size {
    along = (corners[k] - corners[k - 1]).normalize_or_zero()
    from = corners[k - 1] - along * overshoot(edit rng, is_gap: k - 1 == gap)
    to = corners[k] + along * overshoot(edit rng, is_gap: k == gap)
    grow_twig(edit tangle, edit rng, from, to)
  }

  tangle
}

fn overshoot(edit rng: Rng, is_gap: Bool) -> F32 {
  if is_gap { -9 } else { between(edit rng, 4, 8) }
}

fn zigzag(edit rng: Rng) -> List<Vec2> {
  count = rng.between(4, 5)
  List.filled_by(count + 1, k => {
    straight = food_bough_tip.mix(home_bough_tip, F32(k) / F32(count))
    if k == 0 or k == count { return straight }
    y = if k % 2 == 0 { between(edit rng, 20, 32) } else { between(edit rng, 62, 73) }
    vec2(straight.x + between(edit rng, -4, 4), y)
  })
}

fn grow_boughs(edit tangle: Tangle, edit rng: Rng) {
  tangle.twigs.push(Twig { center: Vec2.zero(), length: 0, is_fixed: true })
  _ = grow_limb(edit tangle, edit rng, vec2(-6, 33), food_bough_tip + vec2(3, 0.5), 2.1)
  fork = nearest_knot(tangle, stage.comb)
  tangle.food_knot = grow_limb(edit tangle, edit rng, tangle.knots[fork].at, stage.comb, 0.8)
  tangle.home_knot = tangle.knots.size
  _ = grow_limb(edit tangle, edit rng, stage.home, home_bough_tip - vec2(1.5, 4), 1.7)
}

fn nearest_knot(tangle: Tangle, place: Vec2) -> Size {
  var nearest: Size = 0
  for k, knot in tangle.knots {
    if (knot.at - place).length() < (tangle.knots[nearest].at - place).length() { nearest = k }
  }

  nearest
}

// A twig has a stem, and a leafy shoot on each side.
fn grow_twig(edit tangle: Tangle, edit rng: Rng, from: Vec2, to: Vec2) {
  (base, tip) = if rng.chance(0.5) { (from, to) } else { (to, from) }
  tangle.twigs.push(Twig { center: base.mix(tip, 0.5), length: (tip - base).length() })
  first = tangle.knots.size
  last = grow_limb(edit tangle, edit rng, base, tip, between(edit rng, 1.15, 1.45))
  tangle.knots[last].has_leaf = true
  for side in [-1, 1] {
    fork = tangle.knots[rng.between(first + 2, last - 2)]
    outward =
      (tip - base).normalize_or_zero().rotate(direction(F32(side) * between(edit rng, 0.6, 1)))
    end = fork.at + outward * between(edit rng, 5, 9)
    bud = grow_limb(edit tangle, edit rng, fork.at, end, fork.radius * 0.6)
    tangle.knots[bud].has_leaf = true
  }
}

// Adds a crooked, tapering row of knots to the newest twig, and returns the last of them.
fn grow_limb(edit tangle: Tangle, edit rng: Rng, from: Vec2, to: Vec2, radius: F32) -> Size {
  twig = tangle.twigs.size - 1
  length = (to - from).length()
  count = (length / knot_spacing).ceil().to_int_clamped(1, 100)
  grain = between(edit rng, 0, 100)
  for k in 0..=count {
    progress = F32(k) / F32(count)
    bend = (noise(vec2(progress * length / 11, grain)) - 0.5) * (progress * pi).sin()
    at = from.mix(to, progress) + (to - from).perpendicular() * (bend * 0.12)
    tangle.knots.push(Knot {
      twig,
      parent: tangle.knots.size - min(k, 1),
      offset: at - tangle.twigs[twig].center,
      radius: radius * mix(1, 0.55, progress),
      at,
    })
  }

  tangle.knots.size - 1
}
