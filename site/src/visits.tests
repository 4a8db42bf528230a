// Ways to open the page and read its figures. These tabs draw no picture, but the world still runs.
import shading { Vec2, vec2 }
import test_tabs { BrowserTab, css, open_blank_tab, wait }

pub fn open_paused(has_gpu: Bool = false) -> BrowserTab {
  tab = open_blank_tab()
  if has_gpu {
    tab.add_gpu()
    tab.set_gpu_drawing(false)
  }

  tab.set_reduced_motion(true)
  tab.visit("/")
  wait(50ms)
  tab
}

// The window has the stage's shape, with six pixels to a unit. Without a GPU, an alert would cover
// the middle of the stage.
pub fn open_stage() -> BrowserTab {
  tab = open_paused(has_gpu: true)
  tab.resize(960, 600)
  tab
}

pub fn figure(tab: BrowserTab, selector: Str) -> Int {
  tab.texts(css("{selector} b"))[0].to_int() else panic("it isn't a number")
}

// As the page opens, there's room for a comb at each of these.
pub const comb_places: List<Vec2> = [vec2(54, 10), vec2(108, 10), vec2(37, 78)]

pub fn click_at(tab: BrowserTab, place: Vec2) {
  tab.point_at(css("canvas"), F64(place.x * 6), F64(place.y * 6))
  tab.pointer_down()
  tab.pointer_up()
  wait(50ms)
}

pub fn hang_at(tab: BrowserTab, place: Vec2) {
  tab.click("Hang a comb")
  click_at(tab, place)
}
