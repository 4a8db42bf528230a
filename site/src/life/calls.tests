import random { Rng }
import shading { Vec2, direction, vec2 }
import ../rules/support { Grip }
import ./audit
import ./building { Temper }
import ./combs
import ./rigs { gap_of, march, put_walker, rig, strung_bridge }
import ./stage { between }

// Runs what's left of a call, in which nothing is done to the bridges, and so nobody may fall.
fn see_out_call(edit column: Column, tangle: Tangle) {
  while column.colony.is_called() {
    column.step(tangle)
    audit.expect_places_to_match_roles(column, tangle)
    expect column.colony.census().fallen == 0
  }
}

// Ant 0 has just locked onto a spare twig, far above the trail and all the other ants.
fn with_lone_ant(temper: Temper) -> (Column, Tangle) {
  twigs =
    rig([(vec2(0, 80), vec2(80, 80)), (vec2(60, 10), vec2(100, 10)), (vec2(80, 80), vec2(160, 80))])
  var column = Column(twigs, 1, temper: temper)
  knot = twigs.knots.find_where(knot => knot.twig == 1) else panic("there's a spare twig")
  put_walker(edit column, twigs, 0, :twig(knot))
  while column.colony.roles[0] is not :bridge {
    building.consider_gap(edit column, twigs, 0, :twig(knot), :twig(0))
  }

  (column, twigs)
}

test "an ant that has just locked on walks off within a second of a call, whatever its temper" {
  (temper, usual_seconds) = each((Temper.shrewd, 3), (:reckless, 9))
  var (column, twigs) = with_lone_ant(temper)
  var uncalled = copy column
  while uncalled.colony.roles[0] is :bridge { uncalled.step(twigs) }
  expect uncalled.steps / 60 == usual_seconds

  hear(edit column, twigs)
  expect column.colony.roles[0] is :bridge
  march(edit column, twigs, 1)
  expect column.colony.roles[0] is :walker(:twig(knot), _) and twigs.knots[knot].twig == 1
}

test "a busy bridge over a gap melts, its walkers wait, and afterward they build it again" {
  set_time_limit(120s)
  twigs = gap_of(F32(each(5, 22, 36)))
  var column = Column(twigs, 1, temper: each(Temper.all))
  march(edit column, twigs, 30)
  expect not column.trails.is_broken()
  hear(edit column, twigs)
  see_out_call(edit column, twigs)
  expect column.colony.census().walkers == ant_count

  march(edit column, twigs, 20)
  expect not column.trails.is_broken()
}

test "a called ant doesn't let go under a walker, or while another hangs from it" {
  twigs = gap_of(10)
  var column = strung_bridge(twigs, 3)
  column.colony.tear([column.colony.grips[3]])
  put_walker(edit column, twigs, 3, :ant(2))
  hear(edit column, twigs)
  melt(edit column, twigs)
  expect column.bridge_ids() == [0, 1, 2]

  put_walker(edit column, twigs, 3, :twig(twigs.food_knot))
  melt(edit column, twigs)
  expect column.bridge_ids() == [0, 1] and column.colony.roles[2] == :walker(:ant(1), false)
}

test "a far longer bridge than the ants would build melts in time, even if one end is cut" {
  set_time_limit(120s)
  length: AntId = each(20, 30)
  twigs = gap_of(F32(length) * 2.5)
  var column = strung_bridge(twigs, length)
  for id in length..ant_count { put_walker(edit column, twigs, id, :ant(id % length)) }
  hear(edit column, twigs)
  if each(false, true) {
    column.colony.tear([Grip { ant: 0, hold: column.colony.grips[0].hold }])
  }

  see_out_call(edit column, twigs)
  expect column.colony.census().walkers == ant_count
}

test "a walker gets off a bridge that's stretched almost to breaking" {
  twigs = gap_of(12.5)
  var column = strung_bridge(twigs, 1)
  put_walker(edit column, twigs, 1, :ant(0))
  hear(edit column, twigs)
  see_out_call(edit column, twigs)
  expect column.colony.census().walkers == ant_count
}

// A chain with a walker on each ant, and this many more ants locked on round it.
fn thick_bridge(twigs: Tangle, length: AntId, extra: Int, edit rng: Rng) -> Column {
  var column = strung_bridge(twigs, length)
  for id in length..length + extra {
    bearer = rng.below(length)
    put_walker(edit column, twigs, id, :ant(bearer))
    column.colony.lock(id)
    column.ants[id].at += direction(between(edit rng, 0, 7)) * between(edit rng, 2, 4)
    for other in 0..id {
      is_near = (column.ants[other].at - column.ants[id].at).length() < 6.4
      if is_near and other != bearer and column.colony.held_by(id).size < 4 {
        column.colony.grab(Grip { ant: id, hold: :ant(other) })
      }
    }
  }

  for id in 0..length {
    put_walker(edit column, twigs, length + extra + id, :ant(id))
  }

  column
}

test "however taut, thick or long a bridge is, a call in a high wind melts it and drops nothing" {
  set_time_limit(300s)
  var rng = random.new(each(0..3))
  for _ in 0..25 {
    length = rng.between(1, 18)
    var twigs = gap_of(F32(length + 1) * (6.4 - between(edit rng, 0, 1.5).powi(3)))
    var column = thick_bridge(twigs, length, rng.below(length * 3), edit rng)
    spilled = column.colony.spilled
    hear(edit column, twigs)
    while column.colony.is_called() {
      // No twig sways as fast as this, even at its tip in a shower.
      gust = (F32(column.steps) * tick * 1.3).cos() * 3 * tick
      for edit knot in twigs.knots {
        knot.at.x += if knot.twig == 0 { -gust } else { gust }
      }

      column.step(twigs)
      audit.expect_places_to_match_roles(column, twigs)
      expect column.colony.census().fallen == 0 and column.colony.spilled == spilled
    }

    expect column.colony.census().walkers == ant_count
  }
}

test "during a call, even reckless walkers go round a narrow gap to any comb, and never wait" {
  corners = [vec2(77, 20), vec2(60, 70), vec2(100, 70), vec2(83, 20)]
  twigs = rig(List.filled_by(3, k => (corners[k], corners[k + 1])))
  var column = Column(twigs, 1, temper: :reckless)
  march(edit column, twigs, 20)
  expect column.bridge_ids().any(id => column.ants[id].at.y < 30)
  hear(edit column, twigs)
  combs.hang(edit column, twigs, 1)
  for goal in column.combs() {
    expect column.trails.route(twigs.home_knot, goal)
      .any(hold => column.place_of(hold, twigs).y > 69)
  }

  march(edit column, twigs, 5)
  while column.colony.is_called() {
    column.step(twigs)
    expect column.ants.all(ant => ant.waited == 0)
  }

  // The way round takes longer than a call, so most of them are still on it.
  expect column.ants.count(ant => ant.at.y > 30) > ant_count / 2
}
