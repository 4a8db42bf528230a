import shading { vec2 }
import test_tabs { BoundingBox, css, wait }
import ./life/stage
import ./life/world { World }
import ./picture/food { heap_size }
import ./picture/lens { widest_view }
import ./visits { figure, open_paused }

with test_tabs

test "the figures are the world's, and stand still for someone who prefers less motion" {
  set_time_limit(120s)
  (tab, tally) = (open_paused(), World.under_way(session.first_seed).tally())
  wait(2s)
  expect tab.texts(css(".headcount li"))
    == ["{tally.census.walkers} walking", "{tally.census.bridge} in bridges", "0 fallen"]
  expect tab.texts(css(".bargain li"))
    == ["{tally.heap} in the heap", "{tally.twin_heap} without shortcuts"]
  expect tab.texts(css(".bargain h2")) == ["{tally.heap - tally.twin_heap} grubs ahead"]

  share = tab.bounding_box(css(".shares .bridging")).width / tab.bounding_box(css(".shares")).width
  expect (share * 140.0 - F64(tally.census.bridge)).abs() < 0.5
}

test "reckless ants fill the bridges" {
  set_time_limit(120s)
  tab = open_paused()
  tab.click("Reckless")
  tab.click("Hurry")
  wait(10s)
  expect tab.attribute("Reckless", "aria-pressed") == "true"
  expect figure(tab, ".bridging") > 70
}

test "a new tangle starts with no bridges and no heap, and nothing moves till the pause ends" {
  set_time_limit(120s)
  tab = open_paused()
  tab.click("New tangle")
  wait(2s)
  expect (figure(tab, ".bridging"), figure(tab, ".heap")) == (0, 0)

  tab.click("Pause")
  wait(3s)
  expect figure(tab, ".bridging") > 0 and figure(tab, ".heap") > 0
}

test "in a pause, time runs while a twig is held, and stops when it's let go" {
  set_time_limit(120s)
  (tab, world) = (open_paused(), World.under_way(session.first_seed))
  held = world.tangle.knots.first_where(knot => knot.twig == 2) else panic("no such twig")

  // This is the stage's shape, with six pixels to a unit.
  tab.resize(960, 600)
  tab.point_at(css("canvas"), F64(held.at.x * 6), F64(held.at.y * 6))
  wait(2s)
  expect figure(tab, ".heap") == world.tally().heap

  tab.pointer_down()
  wait(3s)
  tab.pointer_up()
  wait(50ms)
  heap = figure(tab, ".heap")
  expect heap > world.tally().heap
  wait(3s)
  expect figure(tab, ".heap") == heap
}

test "hurrying runs the world three times as fast" {
  set_time_limit(120s)
  tab = open_paused()
  var world = World.under_way(session.first_seed)
  tab.click("Hurry")
  wait(3s)
  for _ in 0..9 * 60 { world.step() }
  expect figure(tab, ".heap") == world.tally().heap
}

// The part of this window that a full heap takes up.
fn heap_box(width: Int, height: Int) -> BoundingBox {
  view = widest_view(vec2(F32(width), F32(height)))
  (size, scale) = (heap_size(170), F32(width) / view.size.x)
  corner = (stage.stump_top - size - view.top_left) * scale
  BoundingBox {
    x: F64(corner.x),
    y: F64(corner.y),
    width: F64(size.x * 2 * scale),
    height: F64(size.y * scale),
  }
}

test "the figures don't hide the heap on a phone that's held sideways" {
  set_time_limit(120s)
  tab = open_paused()
  tab.resize(640, 360)
  expect not tab.bounding_box(css(".bargain")).overlaps(heap_box(640, 360))
}

test "in a window of any usual shape, no panel covers the heap or another panel" {
  set_time_limit(180s)
  tab = open_paused()
  for long in [568, 640, 641, 740, 844, 1150, 1151, 1920] {
    for short in [300, 320, 360, 412, 480, 540, 541, 600, 1080] {
      for (width, height) in [(long, short), (short, long)] {
        tab.resize(width, height)
        boxes = tab.bounding_boxes(css("header, section, footer > *")) + [heap_box(width, height)]
        for k, box in boxes { expect not boxes[..k].any(other => other.overlaps(box)) }
      }
    }
  }
}
