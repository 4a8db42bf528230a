// Ways to open the page, point at its stage and read its figures.
import shading { Vec2, vec2 }
import test_tabs { BrowserTab, css, open_blank_tab, wait }
import ./life/world { World }
import ./session

// ## Opening it

// A window that has the stage's shape has this many pixels to a unit.
pub const pixels_per_unit = 6

pub fn fit_to_stage(tab: BrowserTab) { tab.resize(160 * pixels_per_unit, 100 * pixels_per_unit) }

// This tab draws no picture, but its world still runs.
pub fn open_paused(has_gpu: Bool = false) -> BrowserTab {
  tab = open_blank_tab()
  if has_gpu {
    tab.add_gpu()
    tab.set_gpu_drawing(false)
  }

  tab.set_reduced_motion(true)
  tab.visit("/")
  wait(50ms)
  tab
}

// Without a GPU, an alert would cover the middle of the stage.
pub fn open_stage() -> BrowserTab {
  tab = open_paused(has_gpu: true)
  fit_to_stage(tab)
  tab
}

// A model of the world that the page opens on.
pub fn opening_world() -> World { World.under_way(session.first_seed) }

// ## Pointing at it

// Where this place is in a window that fits the stage, in the widest view.
pub fn pixel_of(place: Vec2) -> (F64, F64) {
  (F64(place.x * pixels_per_unit), F64(place.y * pixels_per_unit))
}

pub fn point_at(tab: BrowserTab, place: Vec2) {
  (x, y) = pixel_of(place)
  tab.point_at(css("canvas"), x, y)
}

pub fn click_at(tab: BrowserTab, place: Vec2) {
  point_at(tab, place)
  tab.pointer_down()
  tab.pointer_up()
  wait(50ms)
}

// As the page opens, there's room for a comb at each of these.
pub const comb_places: List<Vec2> = [vec2(54, 10), vec2(108, 10), vec2(37, 78)]

pub fn hang_at(tab: BrowserTab, place: Vec2) {
  tab.click("Hang a comb")
  click_at(tab, place)
}

// ## Reading it

pub fn figure(tab: BrowserTab, selector: Str) -> Int {
  tab.texts(css("{selector} b"))[0].to_int() else panic("it isn't a number")
}

// The ants in bridges, the fallen ones, the heap and the twin's heap.
pub fn figures(tab: BrowserTab) -> List<Int> {
  [".bridging", ".fallen", ".heap", ".twin"].map(selector => figure(tab, selector))
}

pub fn expect_figures_of(tab: BrowserTab, world: World) {
  tally = world.tally()
  expect figures(tab) == [tally.census.bridge, tally.census.fallen, tally.heap, tally.twin_heap]
}
