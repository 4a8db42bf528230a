import random { Rng }
import shading { floor }
import test_tabs { BrowserTab, css, wait }
import ./life/layout { loose_knots }
import ./life/plays { drag_and_release, run_for, run_steps, swipe_and_release }
import ./life/stage { between }
import ./life/world { World }
import ./visits { expect_figures_of, figure, open_stage, opening_world, pixel_of, point_at }

with test_tabs

fn touch(tab: BrowserTab, finger: Int, place: Vec2) {
  (x, y) = pixel_of(place)
  tab.finger_down(css("canvas"), x, y, finger: finger)
}

fn slide(tab: BrowserTab, finger: Int, place: Vec2) {
  (x, y) = pixel_of(place)
  tab.finger_move(css("canvas"), x, y, finger: finger)
}

test "a pinch that starts on a bridge knocks no ant down" {
  set_time_limit(120s)
  (tab, world) = (open_stage(), opening_world())
  lowest = world.column.bridge_ids()
      .map(id => world.column.ants[id].at)
      .filter(at => 70 < at.x < 90)
      .max_by(at => at.y)
    else panic("the middle gap has a bridge")
  touch(tab, 1, lowest)
  touch(tab, 2, lowest + vec2(20, 0))
  slide(tab, 2, lowest + vec2(40, 0))
  wait(50ms)
  expect figure(tab, ".fallen") == 0
}

// A small difference between two worlds soon shows in their figures, so this runs both on.
fn expect_same_future(tab: BrowserTab, take world: World) {
  tab.click("Hurry")
  for _ in 0..3 {
    wait(1s)
    run_for(edit world, 3)
    expect_figures_of(tab, world)
  }
}

test "pinches leave the world as it would have been, wherever the fingers land" {
  set_time_limit(360s)
  tab = open_stage()
  var world = opening_world(), rng = random.new(1)
  is_on_twigs = each(false, true)
  tab.click("Pause")
  for _ in 0..6 {
    places = if is_on_twigs {
      loose_knots(world.tangle).map(knot => knot.at)
    } else {
      world.column.bridge_ids().map(id => world.column.ants[id].at)
    }

    // The first finger trembles before the second lands. They close, so the view stays at its
    // widest.
    first = places[rng.below(places.size)] + vec2(between(edit rng, -2, 2), 0)
    touch(tab, 1, first)
    slide(tab, 1, first + vec2(0, 1))
    wait(500ms)
    touch(tab, 2, first + vec2(30, 0))
    slide(tab, 2, first + vec2(15, 0))

    // Either finger may be the last to lift, and stray as it does.
    last = rng.between(1, 2)
    tab.finger_up(3 - last)
    slide(tab, last, vec2(80, 60))
    wait(500ms)
    tab.finger_up(last)
    run_for(edit world, 1)
  }

  expect_same_future(tab, world)
}

// Either way, a second goes by.
fn drag_or_swipe_and_release(edit world: World, from: Vec2, to: Vec2, is_drag: Bool) {
  if is_drag {
    drag_and_release(edit world, from, to)
  } else {
    swipe_and_release(edit world, from, to)
    run_for(edit world, 1)
  }
}

test "a lone finger swipes or drags from where it landed" {
  set_time_limit(180s)
  tab = open_stage()
  var world = opening_world()
  (from, to, is_drag) =
    each((vec2(78, 45), vec2(78, 65), false), (vec2(65, 54), vec2(20, 70), true))
  tab.click("Pause")
  touch(tab, 1, from)
  slide(tab, 1, to)
  wait(1s)
  tab.finger_up()
  drag_or_swipe_and_release(edit world, from, to, is_drag)
  expect_same_future(tab, world)
}

// ## The wheel

fn is_pointing_at_twig(tab: BrowserTab) -> Bool {
  wait(50ms)
  tab.count(css("canvas.on-twig")) == 1
}

fn has_twig_at_pixel(tab: BrowserTab, x: F64, y: F64) -> Bool {
  tab.point_at(css("canvas"), x, y)
  is_pointing_at_twig(tab)
}

// This is over the middle of the window.
fn turn_wheel_forty_times(tab: BrowserTab, pixels_down: F64) {
  for _ in 0..40 { tab.scroll_by(css("canvas"), 0, pixels_down) }
}

test "the wheel zooms up to four times and back, and a press lands on what's shown" {
  set_time_limit(240s)
  tab = open_stage()
  var world = opening_world()
  turn_wheel_forty_times(tab, -100)
  expect not has_twig_at_pixel(tab, 384, 306) and has_twig_at_pixel(tab, 96, 324)

  tab.click("Hang a comb")
  tab.point_at(css("canvas"), 96, 324)
  tab.pointer_down()
  tab.pointer_up()
  expect world.hang_comb(vec2(64, 51)) is none

  turn_wheel_forty_times(tab, 100)
  expect has_twig_at_pixel(tab, 384, 306)
  expect_same_future(tab, world)
}

// ## A pointer that isn't pressed

test "a mouse that hovers over a bridge during a finger's swipe cuts nothing" {
  set_time_limit(180s)
  tab = open_stage()
  touch(tab, 1, vec2(66, 70))
  slide(tab, 1, vec2(70, 66))
  for place in [vec2(78, 30), vec2(86, 66)] { point_at(tab, place) }
  slide(tab, 1, vec2(86, 66))
  tab.finger_up()
  wait(50ms)
  expect figure(tab, ".fallen") == 0
  expect_same_future(tab, opening_world())
}

test "a twig stays under a finger while the mouse crosses the picture and leaves it" {
  set_time_limit(180s)
  tab = open_stage()
  var world = opening_world()
  touch(tab, 1, vec2(65, 54))
  world.press(vec2(65, 54))
  for place in [vec2(60, 54), vec2(50, 45)] {
    slide(tab, 1, place)
    world.move_pointer(place)
    for x in [20, 140] { point_at(tab, vec2(F32(x), 30)) }
    tab.hover("Rain")
    wait(1s)
    run_for(edit world, 1)
  }

  tab.finger_up()
  world.release()
  expect_same_future(tab, world)
}

test "a swipe or a drag has ended if its mouse next moves with no button down" {
  set_time_limit(240s)
  tab = open_stage()
  point_at(tab, each(vec2(80, 70), vec2(65, 54)))
  tab.pointer_down()

  // This is a move to (80, 50), just above the long bridge, as if the release had been lost.
  tab.fire_event(css("canvas"), "pointermove")
  point_at(tab, vec2(72, 70))
  wait(1s)
  tab.pointer_up()
  expect_same_future(tab, opening_world())
}

// The mouse hovers, leaves the picture, or clicks the button that does nothing.
fn stir_mouse(tab: BrowserTab, edit rng: Rng) {
  point_at(tab, vec2(between(edit rng, 20, 140), between(edit rng, 25, 80)))
  match rng.below(3) {
    0 => tab.hover("Rain")
    1 => tab.right_click(css("canvas"))
    else => {}
  }
}

test "whatever an unpressed mouse does meanwhile, a finger does just what it would have alone" {
  set_time_limit(360s)
  tab = open_stage()
  var world = opening_world(), rng = random.new(1)
  tab.click("Pause")
  for round in 0..6 {
    loose = loose_knots(world.tangle).filter(knot => 25 < knot.at.y < 80)
    is_drag = round % 2 == 0
    var at = if is_drag { loose[rng.below(loose.size)].at.map(floor) } else { vec2(80, 85) }
    touch(tab, 1, at)
    stir_mouse(tab, edit rng)
    world.press(at)
    for _ in 0..2 {
      at += vec2(F32(rng.between(-10, 10)), if is_drag { 4 } else { -20 })
      slide(tab, 1, at)
      world.move_pointer(at)
      stir_mouse(tab, edit rng)
      wait(500ms)
      run_steps(edit world, 30)
    }

    tab.finger_up()
    world.release()
  }

  expect_same_future(tab, world)
}

// ## The keyboard

// The ring starts at (80, 50).
fn type_keys(tab: BrowserTab, keys: Str) {
  for key in keys.split(' ') { tab.press(key) }
}

test "the keys swipe and drag as a pointer does" {
  set_time_limit(360s)
  tab = open_stage()
  var world = opening_world()
  (keys, from, to, is_drag) = each(
    ("shift+up right space shift+down shift+down", vec2(81, 42), vec2(81, 58), false),
    ("shift+left shift+left down space shift+left up", vec2(64, 51), vec2(56, 50), true),
  )
  tab.click("Pause")
  tab.focus(css("canvas"))
  type_keys(tab, keys)
  wait(1s)
  tab.press("space")
  drag_or_swipe_and_release(edit world, from, to, is_drag)
  expect_same_future(tab, world)
}

test "the mouse or the keys can hold a twig from beside it, and nothing changes" {
  set_time_limit(180s)
  tab = open_stage()
  var world = opening_world()
  tab.click("Pause")
  is_mouse = each(false, true)
  if is_mouse {
    point_at(tab, vec2(113, 25))
    tab.pointer_down()
  } else {
    tab.focus(css("canvas"))
    type_keys(tab, "shift+right ".repeat(4) + "shift+up ".repeat(3) + "right up space")
  }

  wait(1s)
  expect tab.count(css("canvas.on-twig")) == 1
  if is_mouse { tab.pointer_up() } else { tab.press("space") }
  run_for(edit world, 1)
  expect_same_future(tab, world)
}

fn pixel_of_ring(tab: BrowserTab) -> (F64, F64) {
  ring = tab.bounding_box(css(".ring"))
  ((ring.x + ring.width / 2).round(), (ring.y + ring.height / 2).round())
}

test "Tab shows the ring and its keys, and + and - zoom about the ring" {
  set_time_limit(120s)
  tab = open_stage()
  expect not tab.is_visible(css(".ring")) and not tab.is_visible(css("#keys"))
  type_keys(tab, "tab shift+up")
  expect pixel_of_ring(tab) == pixel_of(vec2(80, 42))
  expect tab.is_visible(css("#keys"))

  // A twig is about 20 units to the left. Magnified, it's further off than two long moves.
  type_keys(tab, "+ + + + shift+left shift+left")
  expect not is_pointing_at_twig(tab)
  type_keys(tab, "- - - -")
  expect is_pointing_at_twig(tab)
}

test "the ring ignores shortcuts, stops at the edge, and stays pressed while Space repeats" {
  set_time_limit(120s)
  tab = open_stage()
  tab.press("tab")
  for shortcut in ["ctrl+left", "ctrl+space", "alt+up"] {
    tab.press(shortcut)
    expect pixel_of_ring(tab) == (480, 300) and not tab.is_visible(css(".ring.pressed"))
  }

  for _ in 0..12 { tab.press("shift+left") }
  expect pixel_of_ring(tab) == (0, 300)
  tab.press("right")
  expect pixel_of_ring(tab) == (6, 300)

  tab.key_down("space")
  for _ in 0..3 {
    tab.key_repeat("space")
    expect tab.is_visible(css(".ring.pressed"))
  }

  tab.key_up("space")
  expect tab.is_visible(css(".ring.pressed"))
  tab.press("space")
  expect not tab.is_visible(css(".ring.pressed"))
}

test "the keys let go when the focus leaves or the mouse stirs, which then cuts nothing" {
  set_time_limit(180s)
  tab = open_stage()
  type_keys(tab, "tab shift+up space")
  expect tab.is_visible(css(".ring.pressed"))
  if each(false, true) {
    type_keys(tab, "tab shift+tab shift+down shift+down")
  } else {
    point_at(tab, vec2(80, 70))
  }

  expect not tab.is_visible(css(".ring.pressed"))
  expect_same_future(tab, opening_world())
}

// ## Hanging a comb

type Means = mouse | tap | sliding_finger | keys

test "the mouse, a finger or the keys can hang a comb, and that press drags and cuts nothing" {
  set_time_limit(480s)
  tab = open_stage()
  var world = opening_world()
  means = each(Means.all)

  // The first press is refused, and would have swiped through the long bridge.
  tab.focus("Hang a comb")
  tab.press("enter")
  for (from, to, keys) in [
    (vec2(80, 42), vec2(80, 66), "shift+up space shift+down shift+down shift+down"),
    (vec2(64, 51), vec2(56, 51), "shift+up shift+up shift+left shift+left down enter shift+left"),
  ] {
    expect tab.count(css(".combs li")) == 0
    match means {
      :mouse => {
        point_at(tab, from)
        tab.pointer_down()
        wait(50ms)
        point_at(tab, to)
      }
      :tap | :sliding_finger => {
        touch(tab, 1, from)
        if means == :sliding_finger { slide(tab, 1, to) }
      }
      :keys => type_keys(tab, keys)
    }

    wait(500ms)
    if means == :mouse { tab.pointer_up() } else if means != :keys { tab.finger_up() }
    wait(50ms)
  }

  expect tab.texts(css(".combs li")) == ["80 grubs, 120 s"]
    and not tab.is_visible(css(".ring.pressed"))
  expect world.hang_comb(vec2(64, 51)) is none
  expect_same_future(tab, world)
}

test "a pinch hangs no comb" {
  set_time_limit(120s)
  tab = open_stage()
  tab.click("Hang a comb")
  touch(tab, 1, vec2(108, 10))
  touch(tab, 2, vec2(54, 10))
  for finger in [1, 2] { tab.finger_up(finger) }
  wait(50ms)
  expect tab.count(css(".combs li")) == 0 and tab.is_visible(css(".prompt"))
}
