// The page always opens on the same world, and stays paused for someone who prefers less motion. So
// these tests make a model of that world, which says where each thing is, and look for it there.
import shading { Vec2, vec2 }
import test_tabs { BrowserTab, TestColor, css, open_blank_tab, open_tab, wait }
import ./life/ant { Ant }
import ./life/comb_shape
import ./life/layout { loose_place }
import ./life/plays { run_steps }
import ./life/stage
import ./life/world { World }
import ./picture/food { heap_size }
import ./picture/wood { twig_leaves }
import ./rules/colony { Role, is_carrier }
import ./visits {
  figure, fit_to_stage, hang_at, opening_world, pixel_of, pixels_per_unit, point_at,
}

with test_tabs

const open_air: Vec2 = vec2(148, 30)

fn open_scene() -> BrowserTab {
  tab = open_blank_tab()
  tab.add_gpu()
  tab.set_reduced_motion(true)
  fit_to_stage(tab)
  tab.visit("/")
  draw_frame(tab)
  tab
}

// Drawing in software is slow, so it's turned on only for a look.
fn draw_frame(tab: BrowserTab) {
  tab.set_gpu_drawing(true)
  wait(34ms)
  tab.set_gpu_drawing(false)
}

fn run_both(tab: BrowserTab, edit world: World, steps: Int) {
  tab.click("Pause")
  wait(1s * steps / 60)
  tab.click("Pause")
  draw_frame(tab)
  run_steps(edit world, steps)
}

fn color_at(tab: BrowserTab, place: Vec2) -> TestColor {
  (x, y) = pixel_of(place)
  tab.color_at(css("canvas"), x, y)
}

// Ants walk over each other, so some are hidden. This looks at those that are drawn last.
fn mostly(tab: BrowserTab, places: [Vec2], looks_right: fn(TestColor) -> Bool) -> Bool {
  sample = places[max(places.size - 12, 0)..]
  sample.count(place => looks_right(color_at(tab, place))) * 2 > sample.size
}

fn ants_where(world: World, has_role: fn(Role) -> Bool) -> List<Ant> {
  var ants = List<Ant>()
  for id, role in world.column.colony.roles {
    if has_role(role) { ants.push(world.column.ants[id]) }
  }

  ants
}

fn gaster(ant: Ant) -> Vec2 { ant.body() - ant.heading * 1.25 }

fn is_mist(color: TestColor) -> Bool { color.g > color.r + 15 and color.b > color.r }

fn is_bark(color: TestColor) -> Bool { color.b < color.r < 170 and color.g < color.r + 25 }

fn is_leaf(color: TestColor) -> Bool { color.g > color.r + 15 and color.g > color.b + 45 }

fn is_amber(color: TestColor) -> Bool {
  color.r > 120 and color.r > color.g + 30 and color.g > color.b + 30
}

fn is_garnet(color: TestColor) -> Bool { color.r > color.g + 40 and color.g < color.b + 25 }

fn is_lilac(color: TestColor) -> Bool { color.b > color.r > color.g and color.b > 150 }

fn is_ivory(color: TestColor) -> Bool { color.r >= color.b > 120 }

fn is_lime(color: TestColor) -> Bool { color.g > color.r > color.b + 60 and color.g > 170 }

fn is_ice_blue(color: TestColor) -> Bool { color.b > 170 and color.b > color.r + 10 }

test "the twigs, the leaves, the walkers, their grubs and the bridges are all where they should be" {
  set_time_limit(720s)
  (tab, world) = (open_scene(), opening_world())
  expect is_mist(color_at(tab, open_air))
  expect mostly(
    tab,
    world.tangle.knots.filter(knot => knot.twig == 2).map(knot => knot.at),
    is_bark,
  )
  expect mostly(
    tab,
    twig_leaves(world.tangle, world.seconds()).map(leaf => leaf.base + leaf.span / 2),
    is_leaf,
  )
  expect mostly(tab, ants_where(world, role => role is :walker(_, _)).map(gaster), is_amber)
  expect mostly(tab, ants_where(world, role => role is :bridge).map(gaster), is_garnet)
  expect mostly(
    tab,
    ants_where(world, is_carrier).map(ant => ant.body() + ant.heading * 1.8),
    is_ivory,
  )
}

// Points a pixel apart, on a line that goes down from `top`.
fn colors_below(tab: BrowserTab, top: Vec2, length: Int) -> List<TestColor> {
  List.filled_by(
    length * pixels_per_unit,
    k => color_at(tab, top + vec2(0, F32(k) / pixels_per_unit)),
  )
}

test "the comb has grubs, and the heap and its twin's outline are as high as their counts" {
  set_time_limit(720s)
  (tab, tally) = (open_scene(), opening_world().tally())
  expect colors_below(tab, stage.big_comb + vec2(0, 5), 2).any(is_ivory)
  expect is_bark(color_at(tab, stage.stump_top + vec2(-5, 6)))

  // The heap is as bumpy as a grub is long.
  peak = stage.stump_top - vec2(0, heap_size(F32(tally.heap)).y)
  expect tally.heap > tally.twin_heap and colors_below(tab, peak, 2).any(is_lime)
  expect colors_below(tab, stage.stump_top - vec2(0, 4), 2).any(is_ivory)
  expect is_mist(color_at(tab, peak - vec2(0, 1.5)))

  twin_peak = stage.stump_top - vec2(0, heap_size(F32(tally.twin_heap)).y)
  expect is_ice_blue(color_at(tab, twin_peak))
}

test "a twig lights up under the pointer, and is drawn where it's dragged to" {
  set_time_limit(720s)
  tab = open_scene()
  held = loose_place(opening_world().tangle)
  unlit = color_at(tab, held)
  point_at(tab, held)
  draw_frame(tab)
  expect color_at(tab, held).r > unlit.r + 10

  tab.pointer_down()
  point_at(tab, open_air)
  wait(1s)
  tab.pointer_up()
  draw_frame(tab)
  expect is_bark(color_at(tab, open_air))
  expect not is_bark(color_at(tab, held))
}

test "a bridge that's swiped at both ends is seen to fall" {
  set_time_limit(720s)
  tab = open_scene()
  var world = opening_world()
  point_at(tab, vec2(72, 30))
  tab.pointer_down()
  world.press(vec2(72, 30))
  for place in [vec2(71, 70), vec2(87, 70), vec2(86, 30)] {
    point_at(tab, place)
    world.move_pointer(place)
  }

  tab.pointer_up()
  run_both(tab, edit world, 45)
  fallen = ants_where(world, role => role is :fallen)
  expect fallen.size > 5 and fallen.all(ant => ant.at.y > 60)
  expect tab.texts(css("li.fallen")) == ["{fallen.size} fallen"]
  expect mostly(tab, fallen.map(gaster), is_lilac)
  expect mostly(
    tab,
    world.column.spills.filter(spill => spill.age < 1).map(spill => spill.at),
    is_ivory,
  )
}

// The buttons cover the bottom of the stage, so this starts just above them.
fn swipe_up(tab: BrowserTab, x: F32, top: F32) {
  point_at(tab, vec2(x, 88))
  tab.pointer_down()
  point_at(tab, vec2(x, top))
  tab.pointer_up()
  draw_frame(tab)
}

// How much paler the picture is in this place than just beside it.
fn pallor(tab: BrowserTab, place: Vec2) -> Int {
  color_at(tab, place).r - color_at(tab, place + vec2(2.5, 0)).r
}

const above_long_bridge: Vec2 = vec2(72, 47)

test "a cut is marked for three seconds of the world's time, however long the pause" {
  set_time_limit(720s)
  tab = open_scene()
  swipe_up(tab, 72, 1)
  fresh = pallor(tab, above_long_bridge)
  expect fresh > 40
  wait(10s)
  draw_frame(tab)
  expect pallor(tab, above_long_bridge) == fresh

  tab.click("Pause")
  wait(2s)
  draw_frame(tab)
  expect 10 < pallor(tab, above_long_bridge) < fresh * 2 / 3
  wait(2s)
  draw_frame(tab)
  expect pallor(tab, above_long_bridge) < 5
}

test "there's no mark after a swipe through empty air, or in a new tangle" {
  set_time_limit(720s)
  tab = open_scene()
  unmarked = color_at(tab, vec2(72, 75))
  swipe_up(tab, 72, 70)
  expect color_at(tab, vec2(72, 75)) == unmarked

  swipe_up(tab, 72, 1)
  tab.click("New tangle")
  draw_frame(tab)
  expect pallor(tab, above_long_bridge) < 5
}

test "rain dims the forest, and its drips are seen" {
  set_time_limit(720s)
  tab = open_scene()
  var world = opening_world()
  dry = color_at(tab, open_air)
  tab.click("Rain")
  world.change_weather()
  run_both(tab, edit world, 300)
  expect color_at(tab, open_air).g < dry.g - 15
  expect mostly(tab, world.weather.drips.filter(drip => 5 < drip.y < 75), is_ice_blue)
}

test "a pinch magnifies the picture" {
  set_time_limit(720s)
  (tab, world) = (open_scene(), opening_world())
  tab.finger_down(css("canvas"), 430.0, 300.0)
  tab.finger_down(css("canvas"), 530.0, 300.0, finger: 2)
  tab.finger_move(css("canvas"), 420.0, 300.0)
  tab.finger_move(css("canvas"), 540.0, 300.0, finger: 2)
  draw_frame(tab)
  bridge = ants_where(world, role => role is :bridge)
  expect mostly(tab, bridge.map(ant => (stage.size / 2).mix(gaster(ant), 1.2)), is_garnet)
}

test "the world outlasts a GPU that's lost" {
  set_time_limit(720s)
  (tab, world) = (open_scene(), opening_world())
  tab.lose_gpu()
  wait(10s)
  draw_frame(tab)
  expect not tab.is_visible("This page needs WebGPU.")
  expect mostly(tab, ants_where(world, role => role is :bridge).map(gaster), is_garnet)
}

test "a browser with no GPU is told so" {
  set_time_limit(720s)
  tab = open_tab("/")
  expect tab.is_visible("Bridges Made of Ants")
  expect tab.is_visible("Drag the twigs apart, or swipe through a bridge.")
  expect tab.is_visible("This page needs WebGPU.")
}

test "a small comb is drawn where it hangs, with its emptied cells dark, until its stalk is swiped" {
  set_time_limit(720s)
  tab = open_scene()
  var world = opening_world()
  hang_at(tab, vec2(108, 10))
  expect world.hang_comb(vec2(108, 10)) is none
  run_both(tab, edit world, 20 * 60)
  shape = world.column.small_combs[0].shape(world.tangle)
  cells = comb_shape.cells.map(cell => shape.center + cell)
  left = world.column.colony.stocks[0].left
  expect 20 < left < 68
  expect mostly(tab, cells[..left], is_ivory)
  expect mostly(tab, cells[left..], color => color.r > color.g > color.b and color.b < 100)

  point_at(tab, shape.stalk_top + vec2(15, 2))
  tab.pointer_down()
  point_at(tab, shape.stalk_top + vec2(-15, 2))
  tab.pointer_up()
  run_both(tab, edit world, 60)
  expect tab.count(css(".combs li")) == 0
  expect not mostly(tab, cells[..left], color => is_ivory(color) and color.r > color.g)
}

test "what the heap is behind by is shaded red, and none of it is green" {
  set_time_limit(720s)
  tab = open_scene()
  tab.click("Reckless")
  tab.click("Wasps")
  tab.click("Hurry")
  wait(20s)
  tab.click("Pause")
  draw_frame(tab)
  (heap, twin_heap) = (figure(tab, ".heap"), figure(tab, ".twin"))
  expect heap < twin_heap - 15
  between = stage.stump_top - vec2(0, heap_size(F32(heap + twin_heap) / 2).y)
  expect colors_below(tab, between - vec2(0, 0.2), 1).any(color => color.r > color.g + 50)
  expect not colors_below(tab, between, 8).any(is_lime)
  expect is_mist(color_at(tab, stage.stump_top - vec2(0, heap_size(F32(twin_heap)).y + 1)))
}
