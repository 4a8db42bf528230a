import test_tabs { BrowserTab, css, wait }
import ./life/world { World }
import ./visits { figure, open_paused }

with test_tabs

// The window has the stage's shape, with this many pixels to a unit.
const scale = 6

fn open_stage() -> BrowserTab {
  tab = open_paused()
  tab.resize(160 * scale, 100 * scale)
  tab
}

fn touch(tab: BrowserTab, finger: Int, place: Vec2) {
  tab.finger_down(css("canvas"), F64(place.x * scale), F64(place.y * scale), finger: finger)
}

fn slide(tab: BrowserTab, finger: Int, place: Vec2) {
  tab.finger_move(css("canvas"), F64(place.x * scale), F64(place.y * scale), finger: finger)
}

test "a pinch that starts on a bridge knocks no ant down" {
  set_time_limit(120s)
  (tab, world) = (open_stage(), World.under_way(session.first_seed))
  lowest = world.column.bridge_ids()
      .map(id => world.column.ants[id].at)
      .filter(at => 70 < at.x < 90)
      .max_by(at => at.y)
    else panic("the middle gap has a bridge")
  touch(tab, 1, lowest)
  touch(tab, 2, lowest + vec2(20, 0))
  slide(tab, 2, lowest + vec2(40, 0))
  wait(50ms)
  expect figure(tab, ".fallen") == 0
}
