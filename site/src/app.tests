// The page always opens on the same world. So these tests make a twin of it, which says where each
// thing should be, and look for that thing in the picture.
import shading { Vec2, vec2 }
import test_tabs { BrowserTab, TestColor, css, open_blank_tab, open_tab, wait }
import ./life/world { World }

with test_tabs

// The window has the stage's shape, with this many pixels to a unit.
const scale = 5

fn open_scene() -> BrowserTab {
  tab = open_blank_tab()
  tab.add_gpu()
  tab.resize(160 * scale, 100 * scale)
  tab.visit("/")
  wait(50ms)
  tab
}

// Drawing in software is slow, so only the last frames are drawn.
fn run_for(tab: BrowserTab, time: Duration) {
  tab.set_gpu_drawing(false)
  wait(time)
  tab.set_gpu_drawing(true)
  wait(50ms)
}

fn color_at(tab: BrowserTab, place: Vec2) -> TestColor {
  tab.color_at(css("canvas"), F64(place.x * scale), F64(place.y * scale))
}

fn point_at(tab: BrowserTab, place: Vec2) {
  tab.point_at(css("canvas"), F64(place.x * scale), F64(place.y * scale))
}

fn is_mist(color: TestColor) -> Bool { color.g > color.r + 15 and color.b > color.r - 15 }

fn is_bark(color: TestColor) -> Bool { color.b < color.r < 170 and color.g < color.r + 25 }

test "twigs are drawn in front of the mist" {
  set_time_limit(120s)
  (tab, knots) = (open_scene(), World.under_way(1).tangle.knots)
  expect is_bark(
    color_at(tab, knots.last_where(knot => knot.twig == 0 and knot.at.x < 4)?.at else Vec2.zero())
  )
  expect is_mist(color_at(tab, vec2(145, 35)))
}

test "a twig is drawn where it's dragged to" {
  set_time_limit(120s)
  tab = open_scene()
  held =
    World.under_way(1).tangle.knots.first_where(knot => knot.twig == 2) else panic("no such twig")
  goal = vec2(145, 35)
  expect is_mist(color_at(tab, goal))

  point_at(tab, held.at)
  tab.pointer_down()
  point_at(tab, goal)
  run_for(tab, 1s)
  expect not is_mist(color_at(tab, goal))
}

test "a browser with no GPU is told so" {
  expect open_tab("/").is_visible("This page needs WebGPU.")
}
