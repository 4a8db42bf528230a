// A small comb on a twig that has been dragged away from all the others.
import shading { Vec2, vec2 }
import ../rules/colony { is_carrier }
import ../rules/support { Foothold }
import ./audited
import ./building { Temper }
import ./plays { drag_and_release, run_for, run_steps, swipe_and_release }
import ./rigs { deliveries }
import ./world { World }

pub const far_out: Vec2 = vec2(147, 12)

// One twig has been dragged about 16 units from any other, and left for a while.
pub fn with_island(wait_steps: Int) -> (World, Size) {
  var world = World.under_way(1)
  drag_and_release(edit world, vec2(112, 35), vec2(145, 20))
  run_steps(edit world, wait_steps)
  knot = world.tangle.pick(far_out) else panic("the twig is there")
  island = world.tangle.knots[knot].twig
  (world, island)
}

fn distance_to_twig(world: World, twig: Size, place: Vec2) -> F32 {
  world.tangle.knots.filter(knot => knot.twig == twig).map(knot => (knot.at - place).length()).min()
    else panic("every twig has knots")
}

// The ants that stand on a twig, and those that are in or on any chain that holds it.
pub fn ants_left_at(world: World, twig: Size) -> Int {
  colony = world.column.colony
  var holds = List<Foothold>(), done = 0
  for k, knot in world.tangle.knots {
    if knot.twig == twig { holds.push(:twig(k)) }
  }

  knots = holds.size
  while done < holds.size {
    for id in world.column.bridge_ids() {
      if not holds.has(:ant(id)) and colony.held_by(id).has(holds[done]) { holds.push(:ant(id)) }
    }

    done += 1
  }

  holds.size - knots + colony.roles.count(role => role is :walker(on, _) and holds.has(on))
}

test "ants bridge out to a comb, strip it, and take the bridge down again" {
  set_time_limit(300s)
  (temper, delay) = each((Temper.shrewd, 0), (:shrewd, 250), (:plodding, 0), (:reckless, 0))
  var (world, island) = with_island(30 * 60 + delay)
  others = world.tangle.knots.filter(knot => knot.twig != island)
  expect others.all(knot => distance_to_twig(world, island, knot.at) > 13)
  world.set_temper(temper)
  expect world.hang_comb(far_out) is none
  var brought_home = 0
  while not world.column.small_combs.is_empty() {
    before = copy world.column
    audited.run_steps(edit world, 1)
    for id, ant in before.ants {
      has_delivered =
        is_carrier(before.colony.roles[id]) and world.column.colony.roles[id] is :walker(_, false)
      if has_delivered and ant.comb == :small_comb(0) { brought_home += 1 }
    }
  }

  expect world.column.colony.stocks[0].taken == 80 and brought_home > 40
  expect ants_left_at(world, island) > 10

  // The audit checks that no ant lets go under a walker. This is before the next shower.
  audited.run_steps(edit world, 20 * 60)
  expect world.weather.rain == 0 and ants_left_at(world, island) <= 3
  audited.run_steps(edit world, 40 * 60)
  expect ants_left_at(world, island) <= 3
}

// Clicks on each bridge ant in the open air near the island, four times a second.
pub fn keep_cutting(edit world: World, island: Size, seconds: Int) {
  for _ in 0..seconds * 4 {
    for id in world.column.bridge_ids() {
      at = copy world.column.ants[id].at
      if distance_to_twig(world, island, at) < 12 and world.tangle.pick(at) is none {
        swipe_and_release(edit world, at, at)
      }
    }

    run_steps(edit world, 15)
  }
}

test "while every chain to a comb is cut, the big comb's deliveries go on" {
  set_time_limit(180s)
  var (world, island) = with_island(30 * 60 + each(0, 100, 200))
  var calm = copy world
  marooned = ants_left_at(world, island)
  expect world.hang_comb(far_out) is none
  keep_cutting(edit world, island, 30)
  run_for(edit calm, 30)
  (so_far, calm_so_far) = (deliveries(world.column), deliveries(calm.column))
  keep_cutting(edit world, island, 30)
  run_for(edit calm, 30)
  expect (deliveries(world.column) - so_far) * 2 >= deliveries(calm.column) - calm_so_far > 100

  // No ant got across, though the drag may have left one there.
  expect marooned <= 1 and world.column.colony.stocks[0].taken <= marooned * 2
}
