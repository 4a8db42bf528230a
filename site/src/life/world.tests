// Whatever the viewer does, the audit finds nothing wrong. Each subject has its own file of tests.
import random
import shading { Vec2, vec2 }
import ../rules/support { ant_count }
import ./audited
import ./mischief { Mischief, any_mischief, any_raiding_mischief, make_mischief, place_from }
import ./plays { run_for, run_steps }
import ./stage

// Only this file of tests can see the count.
pub fn swipes_begun(world: World) -> Int { world.swipes }

test "no ant is ever far from what it holds, or under the ground" (seed: u8, deeds: [Mischief; 5]) {
  set_time_limit(180s)
  var world = World(seed)
  run_for(edit world, 3)
  for deed in deeds {
    make_mischief(edit world, deed)
    audited.run_steps(edit world, 45)
  }
}

test "no ant takes hold of a twig that has just been yanked away" {
  var world = World.under_way(each(0..3))

  // Twig 0 is the boughs, which can't be dragged.
  for twig in 1..world.tangle.twigs.size {
    middle =
      copy world.tangle.knots.filter(knot => knot.twig == twig).min_by(knot => knot.offset.length())
    at = middle?.at else panic("every twig has knots")
    world.press(at)
    world.move_pointer(vec2(at.x + 20, 100))
    audited.run_steps(edit world, 400)
  }
}

fn yanked_after(steps: Int, knot: Int, to: Vec2) -> World {
  var world = World(1)
  run_steps(edit world, steps)
  audited.press_knot_and_move(edit world, knot, to)
  world
}

// These once sent one ant 8 units down, and another 450 to the right of the stage.
test "a yank doesn't fling ants into the ground, or far off the stage" {
  (steps, knot, to) = each((2190, 160, vec2(120, 90)), (2388, 68, vec2(150, 20)))
  var world = yanked_after(steps, knot, to)
  audited.run_steps(edit world, 60)
  expect world.column.ants.all(ant => -60 < ant.at.x < stage.size.x + 60)
}

// Ants let go on only one step in fifteen, so a few chosen moments would miss what happens then.
test "a yank may begin on any step" {
  set_time_limit(180s)
  seed = each(0..3)
  var calm = World(seed), rng = random.new(seed)
  for _ in 0..2400 {
    calm.step()
    var world = copy calm
    to = place_from(u8(rng.below(256)), u8(rng.below(256)))
    audited.press_knot_and_move(edit world, rng.below(calm.tangle.knots.size), to)
    audited.run_steps(edit world, if rng.chance(0.05) { 60 } else { 2 })
  }
}

test "through minutes of mischief, each lost grip has a cause, and each fallen ant gets home" {
  set_time_limit(300s)
  seed = each(0..3)
  var world = World.under_way(seed), rng = random.new(seed)
  var steps_down = List.filled(ant_count, 0), falls = 0, lettings_go = 0
  for _ in 0..180 * 60 {
    if rng.chance(0.005) { make_mischief(edit world, any_mischief(edit rng)) }
    bridge = world.column.bridge_ids()
    audited.run_steps(edit world, 1)
    roles = world.column.colony.roles
    for id, edit steps in steps_down {
      steps = if roles[id] is :fallen { steps + 1 } else { 0 }
    }

    expect steps_down.all(steps => steps < 40 * 60)
    falls += steps_down.count(steps => steps == 1)
    lettings_go += bridge.count(id => roles[id] is :walker(_, _))
  }

  // The audit had something to look at.
  expect falls > 50 and lettings_go > 50
}

test "through minutes of mischief with combs, each grub and each lost grip is accounted for" {
  set_time_limit(300s)
  seed = each(0..3)
  var world = World.under_way(seed), rng = random.new(seed), most_hung = 0
  for _ in 0..60 {
    make_mischief(edit world, any_raiding_mischief(edit rng))
    audited.run_steps(edit world, 3 * 60)
    most_hung = max(most_hung, world.column.small_combs.size)
  }

  stocks = world.column.colony.stocks
  expect most_hung == 3 and stocks.sum(stock => stock.taken) > 80
  expect stocks.any(stock => stock.spilled > 0)
}
