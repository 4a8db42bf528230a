import ../rules/colony { Stock, is_carrier }
import ../rules/support { ant_count }
import ./audited
import ./building { Temper }
import ./layout { loose_knots }
import ./plays { drag_and_release, expect_same_life, near_home }
import ./rigs { knot_at, march, three_branches, trail_with }
import ./trails { Goal }
import ./world { Refusal, World }

test "ants of any temper bridge the gap on each branch" {
  var (column, twigs) = three_branches(12, each(Temper.all))
  march(edit column, twigs, 45)
  expect column.colony.stocks.all(stock => stock.taken > 0)
}

test "ants cut the corner of a branch, unless they plod" {
  corners = [vec2(150, 80), vec2(120, 20), vec2(105, 50)]
  twigs = trail_with([(corners[0], corners[1]), (corners[1], corners[2])])
  temper = each(Temper.all)
  var column = Column(twigs, 1, temper: temper)
  hang(edit column, twigs, knot_at(twigs, corners[2]))
  march(edit column, twigs, 25)
  is_cut = column.bridge_ids().any(id => (column.ants[id].at - corners[1]).length() < 20)
  expect is_cut == (temper != :plodding)
}

test "a comb that no ant reaches drops after just 120 seconds, with all its grubs" {
  set_time_limit(120s)
  twigs = trail_with([(vec2(80, -90), vec2(80, -80))])
  var column = Column(twigs, 1)
  hang(edit column, twigs, knot_at(twigs, vec2(80, -90)))
  for _ in 0..120 * 60 {
    expect column.small_combs.size == 1
    column.step(twigs)
  }

  expect column.small_combs.is_empty() and column.colony.stocks[0].spilled == 80
}

test "a swipe drops the comb whose stalk it crosses, but not by passing near or through its cells" {
  var (column, twigs) = three_branches(0, :plodding)
  (from, to, is_cut) = each(
    (vec2(80, 62), vec2(100, 62), true),
    (vec2(100, 66), vec2(80, 55), true),
    (vec2(80, 62), vec2(89.9, 62), true),
    (vec2(80, 62), vec2(89.5, 62), false),
    (vec2(80, 59.5), vec2(100, 59.5), false),
    (vec2(80, 67), vec2(100, 67), false),
    (vec2(91, 40), vec2(91, 70), false),
  )
  cut_stalks(edit column, twigs, from, to)
  expect column.colony.stocks.map(stock => stock.left) == [80, if is_cut { 0 } else { 80 }, 80]
}

// ## In a whole world

fn with_comb_near_home() -> World {
  var world = World.under_way(1)
  expect world.hang_comb(near_home) is none
  world
}

test "a comb is refused in the air, near another or as a fourth, and then nothing changes" {
  var world = World.under_way(1)
  presses: List<(Vec2, Refusal?)> = [
    (vec2(80, 25), :no_twig),
    (stage.big_comb, :no_twig),
    (vec2(54, 10), none),
    (vec2(54, 16), :too_near),
    (near_home, none),
    (vec2(37, 78), none),
    (vec2(91, 54), :too_many),
  ]

  for (place, refusal) in presses {
    before = copy world
    expect world.hang_comb(place) == refusal
    added = if refusal is none { 1 } else { 0 }
    expect world.column.small_combs.size == before.column.small_combs.size + added
    expect world.twin.small_combs == world.column.small_combs
    if refusal is not none { expect_same_life(world, before) }
  }
}

test "a comb is refused on a part of a twig that's off the stage" {
  var world = World.under_way(1)
  drag_and_release(edit world, vec2(112, 35), each(vec2(112, 4), vec2(200, 35)))
  outside = loose_knots(world.tangle).filter(knot => knot.at.y < 0 or knot.at.x > 160)
  expect not outside.is_empty()
  for knot in outside { expect world.hang_comb(knot.at) == :off_stage }
}

fn is_carrying_from(column: Column, comb: Goal) -> Bool {
  List
    .filled_by(ant_count, id => id)
    .any(id => is_carrier(column.colony.roles[id]) and column.ants[id].comb == comb)
}

test "a comb is raided beside the big one, until just 80 grubs have been taken and it drops" {
  set_time_limit(120s)
  var world = with_comb_near_home()
  untouched = World.under_way(1)
  expect world.tangle == untouched.tangle and world.column.colony.stocks == [Stock { left: 80 }]
  expect world.column.small_combs[0].knot == world.tangle.pick(near_home)

  audited.run_steps(edit world, 20 * 60)
  expect is_carrying_from(world.column, :big_comb)
    and is_carrying_from(world.column, :small_comb(0))
  while not world.column.small_combs.is_empty() { audited.run_steps(edit world, 1) }
  expect world.seconds() < untouched.seconds() + 119
  expect world.column.colony.stocks == [Stock { left: 0, taken: 80, spilled: 0 }]

  // The twin's copy has its own grubs, and outlasts this one.
  expect world.twin.small_combs.size == 1 and world.twin.colony.stocks[0].left > 0
  audited.run_steps(edit world, 20 * 60)
  expect world.column.ants.all(ant => ant.comb == :big_comb)
}

test "a comb rides with its twig, and is raided only where it now hangs" {
  set_time_limit(120s)
  var world = with_comb_near_home()
  comb = copy world.column.small_combs[0]
  was = comb.shape(world.tangle).stalk_top
  drag_and_release(edit world, near_home, near_home + vec2(20, 0))
  expect (comb.shape(world.tangle).stalk_top - was - vec2(20, 0)).length() < 1

  // The audit checks where each grub is picked up.
  audited.run_steps(edit world, 30 * 60)
  expect world.column.colony.stocks[0].taken > 10 and world.twin.colony.stocks[0].taken > 10
}

test "a comb whose stalk is swiped falls and spills, but carriers still deliver what they have" {
  set_time_limit(120s)
  var world = with_comb_near_home()
  while world.column.colony.stocks[0].left > 50 { world.step() }
  before = copy world
  audited.swipe_stalk_and_release(edit world, before.column.small_combs[0])
  expect world.column.colony.stocks == [Stock { left: 0, taken: 30, spilled: 50 }]
  expect world.column.colony.spilled == before.column.colony.spilled + 50
  expect world.tally().heap == before.tally().heap
  expect world.column.small_combs.is_empty() and world.twin.small_combs.is_empty()

  var carriers = List
    .filled_by(ant_count, id => id)
    .filter(id => is_carrier(before.column.colony.roles[id]))
    .filter(id => before.column.ants[id].comb == :small_comb(0))
  expect carriers.size > 3
  for _ in 0..15 * 60 {
    audited.run_steps(edit world, 1)
    if world.column.steps == before.column.steps + 180 {
      expect world.column.husks.map(husk => husk.at.y >= stage.ground_y - 3) == [true]
    }

    roles = world.column.colony.roles
    expect carriers.all(id => roles[id] is :walker(_, _))
    carriers.retain(id => is_carrier(roles[id]))
  }

  expect carriers.is_empty() and world.column.husks.is_empty()
}

test "the twin's copy counts for no limit, and can be cut down after the seen comb has gone" {
  set_time_limit(120s)
  var world = with_comb_near_home()
  knot = world.column.small_combs[0].knot
  while not world.column.small_combs.is_empty() { world.step() }
  for place in [copy world.tangle.knots[knot].at, vec2(54, 10), vec2(37, 78)] {
    expect world.hang_comb(place) is none
  }

  expect (world.column.small_combs.size, world.twin.small_combs.size) == (3, 4)
  audited.swipe_stalk_and_release(edit world, copy world.twin.small_combs[0])
  expect world.twin.small_combs.map(comb => comb.stock) == [2, 3]
}
