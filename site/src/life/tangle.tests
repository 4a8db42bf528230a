import random { Rng }
import ./audited
import ./layout { grow_tangle, is_loose, loose_knots }
import ./mischief { place_from }
import ./plays { expect_same_life, high_up, low_down, move_evenly, run_for }
import ./stage { between }
import ./world { World }

fn still_tangle(seed: Int) -> Tangle {
  var tangle = grow_tangle(seed)
  tangle.sway(0, 0)
  tangle
}

fn drag_for_two_seconds(edit tangle: Tangle, knot: Size, to: Vec2) {
  var drag = Drag { ..tangle.take_hold(knot, tangle.knots[knot].at), to }
  for _ in 0..120 {
    tangle.pull(edit drag)
    tangle.sway(0, 0)
  }
}

test "the trail's ends are at the comb and the stump, and can't be picked up" (seed: u16) {
  tangle = still_tangle(seed)
  expect (tangle.knots[tangle.big_comb_knot].at - stage.big_comb).length() < 0.01
  expect (tangle.knots[tangle.home_knot].at - stage.home).length() < 0.01
  expect tangle.pick(stage.big_comb) is none
}

fn unswayed(tangle: Tangle, knot: Size) -> Vec2 {
  twig = tangle.twigs[tangle.knots[knot].twig]
  twig.center + tangle.knots[knot].offset.rotate(direction(twig.angle))
}

test "a dragged twig follows the pointer, keeps its shape, and moves no other" (seed: u16) {
  before = still_tangle(seed)
  held = before.knots.find_where(knot => knot.twig == 2) else panic("there are several twigs")
  goal = before.knots[held].at.mix(stage.size / 2, 0.3)
  var after = copy before
  drag_for_two_seconds(edit after, held, goal)

  // A twig's sway tilts it a little, which moves a knot differently once the twig has turned.
  reached = after.knots[held].at
  moved = unswayed(after, held) - unswayed(before, held)
  expect (before.knots[held].at + moved - goal).length() < 0.01 and (reached - goal).length() < 0.1
  for k, knot in after.knots {
    was = before.knots[k].at
    if knot.twig == 2 {
      expect ((knot.at - reached).length() - (was - before.knots[held].at).length()).abs() < 0.02
    } else {
      expect knot.at == was
    }
  }
}

test "a twig can't be dragged into the ground, or off the stage" (seed: u16, x: i16, y: i16) {
  var tangle = still_tangle(seed)
  held = tangle.knots.size - 1
  drag_for_two_seconds(edit tangle, held, vec2(F32(x), F32(y)))
  expect tangle.knots.all(knot => knot.at.y <= stage.ground_y)
  expect 0 < tangle.knots[held].at.x < stage.size.x and tangle.knots[held].at.y > 0
}

test "a twig that's held against an edge doesn't drift out past it" {
  var tangle = still_tangle(each(0..3))
  held = tangle.knots.size - 1
  (to, limit) = each((vec2(-50, -50), vec2(2, 4)), (vec2(250, -50), vec2(158, 4)))
  var drag = Drag { ..tangle.take_hold(held, tangle.knots[held].at + vec2(3, 0)), to }
  for step in 0..300 * 60 {
    tangle.pull(edit drag)
    tangle.sway(F32(step) * tick, 1)
    if step > 60 { expect (tangle.knots[held].at - limit).length() < 0.5 }
  }
}

fn furthest_move(before: Tangle, after: Tangle, twig: Size) -> F32 {
  var furthest: F32 = 0
  for k, knot in after.knots {
    if knot.twig == twig {
      furthest = max(furthest, (knot.at - before.knots[k].at).length())
    }
  }

  furthest
}

test "wherever a twig is held, once it's pulled down to the ground it only sways and drifts" {
  set_time_limit(120s)
  var untouched = grow_tangle(each(1..10))
  untouched.sway(25, 0)
  for held, knot in untouched.knots {
    if not is_loose(knot) { continue }
    var tangle = copy untouched, laid = copy untouched, drag = tangle.take_hold(held, knot.at)
    for step in 1..=330 {
      drag.to = knot.at.mix(vec2(knot.at.x, 88), min(F32(step) / 120, 1))
      tangle.pull(edit drag)
      tangle.sway(25 + F32(step) * tick, 0)
      if step == 150 { laid = copy tangle }
      if step > 150 { expect furthest_move(laid, tangle, knot.twig) <= 3 }
    }

    // It went most of the way, and didn't just stop where it first touched.
    expect tangle.knots[held].at.y > 78
  }
}

// The air is still here, so nothing but the pointer could move a twig.
test "on any path, a twig rises only with the pointer, stops when it does, and stays above ground" {
  set_time_limit(120s)
  var rng = random.new(each(0..3)), landings = 0
  for seed in 0..100 {
    var tangle = still_tangle(seed)
    loose = loose_knots(tangle)
    knot = copy loose[rng.below(loose.size)]
    held = tangle.pick(knot.at) else panic("a twig is there")
    var drag = tangle.take_hold(held, knot.at)
    for _ in 0..5 {
      from = drag.to
      to = vec2(between(edit rng, -20, 180), between(edit rng, 40, 120))
      steps = [1, 20, 150][rng.below(3)]
      var laid = copy tangle
      for step in 1..=steps + 150 {
        drag.to = from.mix(to, min(F32(step) / F32(steps), 1))
        was = tangle.knots[held].at.y
        tangle.pull(edit drag)
        tangle.sway(0, 0)
        expect tangle.knots[held].at.y > min(was, drag.to.y - 0.2) - 0.02
        expect tangle.knots.all(other => other.at.y <= stage.ground_y)
        if step == steps + 45 { laid = copy tangle }
      }

      expect furthest_move(laid, tangle, knot.twig) < 0.1
      if tangle.knots[held].at.y < to.y - 1 { landings += 1 }
    }
  }

  // Some were stopped short by the ground, and some weren't.
  expect 100 < landings < 400
}

// ## Holding a twig in a whole world

test "a press beside a twig doesn't move it" {
  var untouched = World.under_way(1), world = copy untouched
  world.press(vec2(113, 25))
  expect world.is_being_dragged()
  run_for(edit world, 1)
  world.release()
  run_for(edit untouched, 1)
  expect_same_life(world, untouched)
}

test "a twig that's taken hold of from beside it goes as far as the pointer does" {
  var world = World.under_way(1)
  held = world.tangle.pick(vec2(113, 25)) else panic("a twig is near there")
  was = world.tangle.knots[held].at
  world.press(vec2(113, 25))
  world.move_pointer(vec2(103, 25))
  run_for(edit world, 1)
  expect (world.tangle.knots[held].at - was - vec2(-10, 0)).length() < 0.5
  expect (world.tangle.knots[held].at - vec2(103, 25)).length() > 3
}

// Presses within 4.4 units of a loose twig, and returns the knot that this takes hold of.
fn press_near_twig(edit world: World, edit rng: Rng) -> (Size, Vec2) {
  loose = loose_knots(world.tangle)
  aside = direction(between(edit rng, 0, 7)) * between(edit rng, 0, 4.4)
  place = loose[rng.below(loose.size)].at + aside
  world.press(place)
  expect world.is_being_dragged()
  (world.tangle.pick(place) else panic("a twig is near there"), place)
}

test "a twig that's held by a still pointer is where it would have been untouched" {
  set_time_limit(180s)
  seed = each(0..6)
  var untouched = World(seed), rng = random.new(seed)
  for _ in 0..30 {
    var world = copy untouched
    (_, place) = press_near_twig(edit world, edit rng)
    for _ in 0..rng.between(1, 120) {
      world.move_pointer(place)
      world.step()
      untouched.step()
      expect_same_life(world, untouched)
    }

    // This leaves twigs in the wind, on the ground, and partly off the stage.
    if rng.chance(0.2) { untouched.change_weather() }
    audited.press_knot_and_move(
      edit untouched,
      rng.below(256),
      place_from(u8(rng.below(256)), u8(rng.below(256))),
    )
    run_for(edit untouched, 1)
    untouched.release()
  }
}

test "the place that's held goes as far as the pointer does, from where it would have been" {
  set_time_limit(180s)
  seed = each(0..6)
  var untouched = World(seed), rng = random.new(seed), free_moves = 0
  for _ in 0..30 {
    var world = copy untouched
    (held, place) = press_near_twig(edit world, edit rng)
    shift = direction(between(edit rng, 0, 7)) * [F32(0.2), 3, 30][rng.below(3)]
    world.move_pointer(place + shift)
    run_for(edit world, 1)
    run_for(edit untouched, 1)

    // The edges and the ground may stop it short, which the tests above check.
    goal = untouched.tangle.knots[held].at + shift
    is_grounded = world.tangle.knots.any(
      knot => world.pointed_twig() == knot.twig and knot.at.y > stage.ground_y - 6
    )
    if is_grounded or not (2 < goal.x < 158 and goal.y > 4) { continue }
    expect (world.tangle.knots[held].at - goal).length() < 0.1
    free_moves += 1
  }

  expect free_moves > 15
}

test "a twig that's pulled to the ground lies there, held or let go, until it's lifted" {
  var world = World.under_way(1)
  held = world.tangle.pick(high_up) else panic("a twig is near there")
  twig = world.tangle.knots[held].twig
  world.press(high_up)
  move_evenly(edit world, high_up, low_down, 120)
  for step in 0..6 * 60 {
    if step == 3 * 60 { world.release() }
    world.step()
    expect world.tangle.knots[held].at.y > 82
    if step > 30 {
      expect world.tangle.knots.all(knot => knot.twig != twig or knot.at.y > 79)
    }
  }

  place = copy world.tangle.knots[held].at
  world.press(place)
  move_evenly(edit world, place, place - vec2(0, 40), 120)
  run_for(edit world, 1)
  expect (world.tangle.knots[held].at - place + vec2(0, 40)).length() < 1
}
