import random
import ./audit { Blow, rounding }
import ./rigs { gap_of, march, strung_bridge }

fn busy_bridge(twigs: Tangle) -> Column {
  var column = Column(twigs, 1)
  march(edit column, twigs, 30)
  column
}

fn cut_at(edit column: Column, twigs: Tangle, x: F32) {
  _ = strike(edit column, twigs, vec2(x, 20), vec2(x, 70), 3.3)
}

test "a bridge that's cut once hangs on by its ends" {
  twigs = gap_of(30)
  var column = Column(twigs, 1, temper: :plodding)
  march(edit column, twigs, 30)
  middle = column.colony.grips.min_by(grip => (column.ants[grip.ant].at.x - 80).abs())
    else panic("no bridge")
  (census, grip_count) = (column.colony.census(), column.colony.grips.size)
  tear(edit column, [copy middle])
  expect column.colony.grips.size == grip_count - 1
  expect column.colony.census() == census
}

test "a bridge that's cut at both ends falls with its food, and the ants walk home" {
  twigs = gap_of(30)
  var column = busy_bridge(twigs)
  spilled_before = column.colony.spilled
  column.spills.clear()
  cut_at(edit column, twigs, 68)
  cut_at(edit column, twigs, 92)
  fallen = List.filled_by(ant_count, id => id).filter(id => 72 < column.ants[id].at.x < 88)
  expect fallen.size > 10 and fallen.all(id => column.colony.roles[id] is :fallen)
  expect column.spills.size == column.colony.spilled - spilled_before > 0

  dropped = column.spills.size
  march(edit column, twigs, 2)
  expect fallen.all(id => column.ants[id].at.y >= stage.ground_y)
  expect column.spills[..dropped].all(spill => spill.at.y >= stage.ground_y)

  // The slowest ant needs 20 seconds for the walk and the climb, after 3 to come round.
  march(edit column, twigs, 23)
  expect column.colony.census().fallen == 0
}

test "a swipe cuts a stretched bridge even where it passes through an ant" {
  twigs = gap_of(18)
  var column = strung_bridge(twigs, 3)
  _ = strike(edit column, twigs, vec2(80.2, 20), vec2(80.2, 60), 1.8)
  expect column.colony.held_by(1) == [:ant(0)]
}

test "a blow tears each grip in its path, and no other" {
  twigs = gap_of(30)
  before = busy_bridge(twigs)
  var rng = random.new(1), hits = 0
  for _ in 0..600 {
    from = vec2(between(edit rng, 60, 100), between(edit rng, 30, 55))
    path = direction(between(edit rng, 0, 7)) * [F32(0), 1.5, 20][rng.below(3)]
    blow = Blow { from, to: from + path, radius: between(edit rng, 1, 2) }
    var after = copy before
    _ = strike(edit after, twigs, blow.from, blow.to, blow.radius)
    audit.expect_causes(before, after, twigs, [blow])
    expect after.colony.grips.all(grip => blow.margin(grip, before, twigs) > -rounding)
    if after.colony.grips.size < before.colony.grips.size { hits += 1 }
  }

  expect 100 < hits < 500
}

// Slides the second twig to the right, at this many units a second.
fn pull_apart(edit column: Column, edit twigs: Tangle, distance: F32, speed: F32) {
  for _ in 0..(distance / speed / tick).to_int_clamped() {
    for edit knot in twigs.knots {
      if knot.twig == 1 { knot.at.x += speed * tick }
    }

    column.step(twigs)
  }
}

test "a bridge grows as its twigs are eased apart" {
  var twigs = gap_of(14)
  var column = busy_bridge(twigs)
  pull_apart(edit column, edit twigs, 24, 2)
  march(edit column, twigs, 1)
  expect not column.trails.is_broken()
}

test "a bridge snaps when its twigs are yanked apart" {
  var twigs = gap_of(14)
  var column = busy_bridge(twigs)
  pull_apart(edit column, edit twigs, 40, 120)
  march(edit column, twigs, 1)
  expect column.trails.is_broken()
  expect column.bridge_ids().all(id => not (95 < column.ants[id].at.x < 105))
}

test "an ant that lets go doesn't step onto a twig that has just been yanked away" {
  var twigs = gap_of(10)
  var column = Column { ..strung_bridge(twigs, 3), steps: each(0..15) }
  for edit knot in twigs.knots {
    if knot.twig == 0 { knot.at.x -= 15 }
  }

  column.step(twigs)
  audit.expect_places_to_match_roles(column, twigs)
}
