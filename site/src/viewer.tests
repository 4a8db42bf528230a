import random
import test_tabs { BrowserTab, css, wait }
import ./life/stage { between }
import ./life/world { World }
import ./visits { figure, open_paused }

with test_tabs

// The window has the stage's shape, with this many pixels to a unit.
const scale = 6

// Without a GPU, an alert would cover the middle of the stage.
fn open_stage() -> BrowserTab {
  tab = open_paused(has_gpu: true)
  tab.resize(160 * scale, 100 * scale)
  tab
}

fn touch(tab: BrowserTab, finger: Int, place: Vec2) {
  tab.finger_down(css("canvas"), F64(place.x * scale), F64(place.y * scale), finger: finger)
}

fn slide(tab: BrowserTab, finger: Int, place: Vec2) {
  tab.finger_move(css("canvas"), F64(place.x * scale), F64(place.y * scale), finger: finger)
}

test "a pinch that starts on a bridge knocks no ant down" {
  set_time_limit(120s)
  (tab, world) = (open_stage(), World.under_way(session.first_seed))
  lowest = world.column.bridge_ids()
      .map(id => world.column.ants[id].at)
      .filter(at => 70 < at.x < 90)
      .max_by(at => at.y)
    else panic("the middle gap has a bridge")
  touch(tab, 1, lowest)
  touch(tab, 2, lowest + vec2(20, 0))
  slide(tab, 2, lowest + vec2(40, 0))
  wait(50ms)
  expect figure(tab, ".fallen") == 0
}

fn run_for(edit world: World, seconds: Int) {
  for _ in 0..seconds * 60 { world.step() }
}

// A small difference between two worlds soon shows in their figures, so this runs both on.
fn expect_same_future(tab: BrowserTab, take world: World) {
  tab.click("Hurry")
  for _ in 0..3 {
    wait(1s)
    run_for(edit world, 3)
    tally = world.tally()
    expect [".bridging", ".fallen", ".heap", ".twin"].map(selector => figure(tab, selector))
      == [tally.census.bridge, tally.census.fallen, tally.heap, tally.twin_heap]
  }
}

test "pinches leave the world as it would have been, wherever the fingers land" {
  set_time_limit(360s)
  tab = open_stage()
  var world = World.under_way(session.first_seed), rng = random.new(1)
  is_on_twigs = each(false, true)
  tab.click("Pause")
  for _ in 0..6 {
    places = if is_on_twigs {
      world.tangle.knots.filter(knot => knot.twig > 0).map(knot => knot.at)
    } else {
      world.column.bridge_ids().map(id => world.column.ants[id].at)
    }

    // The first finger trembles before the second lands. They close, so the view stays at its
    // widest.
    first = places[rng.below(places.size)] + vec2(between(edit rng, -2, 2), 0)
    touch(tab, 1, first)
    slide(tab, 1, first + vec2(0, 1))
    wait(500ms)
    touch(tab, 2, first + vec2(30, 0))
    slide(tab, 2, first + vec2(15, 0))

    // Either finger may be the last to lift, and stray as it does.
    last = rng.between(1, 2)
    tab.finger_up(3 - last)
    slide(tab, last, vec2(80, 60))
    wait(500ms)
    tab.finger_up(last)
    run_for(edit world, 1)
  }

  expect_same_future(tab, world)
}

test "a lone finger swipes or drags from where it landed" {
  set_time_limit(180s)
  tab = open_stage()
  var world = World.under_way(session.first_seed)
  (from, to, is_drag) =
    each((vec2(78, 45), vec2(78, 65), false), (vec2(65, 54), vec2(20, 70), true))
  tab.click("Pause")
  touch(tab, 1, from)
  slide(tab, 1, to)
  wait(1s)
  tab.finger_up()

  world.press(from)
  world.move_pointer(to)
  expect world.is_being_dragged() == is_drag
  run_for(edit world, 1)
  world.release()
  expect_same_future(tab, world)
}
