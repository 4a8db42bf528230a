// A column that plods does just what its twin does, so whatever difference the heaps show is made
// by the shortcuts.
import random
import shading { vec2 }
import ./audited
import ./islands { far_out, keep_cutting }
import ./mischief { any_mischief, any_raiding_mischief, make_mischief }
import ./plays { drag_and_release, run_for, with_wasps }
import ./world { World }

fn expect_twins_alike(world: World) {
  expect world.tally().heap == world.tally().twin_heap
  expect world.column.colony == world.twin.colony
  expect world.column.ants == world.twin.ants
  expect world.column.small_combs == world.twin.small_combs
}

fn run_alike(edit world: World, seconds: Int) {
  for _ in 0..seconds {
    run_for(edit world, 1)
    expect_twins_alike(world)
  }
}

test "the twins start alike, even where a shrewd column's first trails would differ" {
  var world = World(each(311, 556, 1100, 1255, 1480, 1579, 1856, 2003, 2041, 2435, 2459, 2912))
  world.set_temper(:plodding)
  run_alike(edit world, 1)
}

test "a plodding column does exactly what its twin does, through a shower" {
  set_time_limit(180s)
  var world = World(each(0..9))
  world.set_temper(:plodding)
  run_alike(edit world, 160)
  expect world.tally().heap > 60
}

test "a plodding column does exactly what its twin does, whatever the viewer does" {
  set_time_limit(180s)
  seed = each(0..3)
  var world = World(seed), rng = random.new(seed)
  for _ in 0..60 {
    make_mischief(edit world, any_mischief(edit rng))
    world.set_temper(:plodding)
    run_alike(edit world, 1)
  }
}

test "a plodding column does exactly what its twin does, however its combs end" {
  set_time_limit(180s)
  var world = World(1)
  world.set_temper(:plodding)
  run_alike(edit world, 25)
  drag_and_release(edit world, vec2(112, 35), vec2(145, 20))
  run_alike(edit world, 30)
  for place in [vec2(54, 10), vec2(37, 78), far_out] { expect world.hang_comb(place) is none }
  world.set_wasps(true)
  island = world.tangle.knots[world.column.small_combs[2].knot].twig
  for second in 0..120 {
    if second == 30 {
      audited.swipe_stalk_and_release(edit world, copy world.column.small_combs[1])
    }

    keep_cutting(edit world, island, 1)
    expect_twins_alike(world)
    expect world.column.small_combs.any(comb => comb.stock == 2) == (second < 119)
  }

  // One was emptied, one cut down and one left to drop, and then the wasps hung another.
  run_alike(edit world, 60)
  [emptied, cut_down, left, _] = world.column.colony.stocks else panic("there should be four")
  expect emptied.taken == 80 and cut_down.spilled > 0 and left.spilled > 0
}

test "a column that plods from a call at the start breaks even for two minutes" {
  set_time_limit(120s)
  var world = with_wasps(World(2))
  world.set_temper(:plodding)
  world.call_back()
  for _ in 0..120 * 60 {
    world.step()
    expect_twins_alike(world)
  }

  expect world.tally().heap > 60
}

test "a plodding column does exactly what its twin does, through any calls" {
  set_time_limit(180s)
  seed = each(0..3)
  var world = World(seed), rng = random.new(seed), calls_heard = 0
  for _ in 0..120 {
    make_mischief(edit world, if rng.chance(0.1) { :call } else { any_raiding_mischief(edit rng) })
    if world.tally().call_seconds == 10 { calls_heard += 1 }
    world.set_temper(:plodding)
    run_alike(edit world, 1)
  }

  expect calls_heard >= 3
}
