import shading { vec2 }
import test_tabs { BoundingBox, BrowserTab, css, open_blank_tab, open_tab, role, wait }
import ./life/layout { loose_place }
import ./life/plays { run_for }
import ./life/stage
import ./life/world { World }
import ./picture/food { heap_size }
import ./picture/lens { widest_view }
import ./visits {
  click_at, comb_places, expect_figures_of, figure, figures, fit_to_stage, hang_at, open_paused,
  open_stage, opening_world, pixel_of, point_at,
}

with test_tabs

test "the figures are the world's, and stand still for someone who prefers less motion" {
  set_time_limit(120s)
  (tab, tally) = (open_paused(), opening_world().tally())
  wait(2s)
  expect tab.texts(css(".headcount li"))
    == ["{tally.census.walkers} walking", "{tally.census.bridge} in bridges", "0 fallen"]
  expect tab.texts(css(".bargain li"))
    == ["{tally.heap} in the heap", "{tally.twin_heap} without shortcuts"]
  expect tab.texts(css(".bargain h2")) == ["{tally.heap - tally.twin_heap} grubs ahead"]

  share = tab.bounding_box(css(".shares .bridging")).width / tab.bounding_box(css(".shares")).width
  expect (share * 140.0 - F64(tally.census.bridge)).abs() < 0.5
}

fn is_on(tab: BrowserTab, button: Str) -> Bool { tab.attribute(button, "aria-pressed") == "true" }

test "reckless ants fill the bridges" {
  set_time_limit(120s)
  tab = open_paused()
  tab.click("Reckless")
  tab.click("Hurry")
  wait(10s)
  expect is_on(tab, "Reckless")
  expect figure(tab, ".bridging") > 70
}

test "a new tangle starts with no bridges and no heap, and nothing moves till the pause ends" {
  set_time_limit(120s)
  tab = open_paused()
  tab.click("New tangle")
  wait(2s)
  expect (figure(tab, ".bridging"), figure(tab, ".heap")) == (0, 0)

  tab.click("Pause")
  wait(3s)
  expect figure(tab, ".bridging") > 0 and figure(tab, ".heap") > 0
}

test "in a pause, time runs while a twig is held, and stops when it's let go" {
  set_time_limit(120s)
  (tab, world) = (open_paused(), opening_world())
  fit_to_stage(tab)
  point_at(tab, loose_place(world.tangle))
  wait(2s)
  expect figure(tab, ".heap") == world.tally().heap

  tab.pointer_down()
  wait(3s)
  tab.pointer_up()
  wait(50ms)
  heap = figure(tab, ".heap")
  expect heap > world.tally().heap
  wait(3s)
  expect figure(tab, ".heap") == heap
}

test "hurrying runs the world three times as fast" {
  set_time_limit(120s)
  tab = open_paused()
  var world = opening_world()
  tab.click("Hurry")
  wait(3s)
  run_for(edit world, 9)
  expect figure(tab, ".heap") == world.tally().heap
}

test "Pause and Hurry switch each other off, and a new tangle keeps the speed and the temper" {
  set_time_limit(180s)
  tab = open_stage()
  tab.click("Hurry")
  expect is_on(tab, "Hurry") and not is_on(tab, "Pause")
  tab.click("Pause")
  expect is_on(tab, "Pause") and not is_on(tab, "Hurry")
  tab.click("Pause")
  expect not is_on(tab, "Pause") and not is_on(tab, "Hurry")

  for button in ["Hurry", "Reckless", "New tangle"] { tab.click(button) }
  wait(5s)
  expect is_on(tab, "Hurry") and is_on(tab, "Reckless")
  expect figures(tab) == [67, 0, 47, 31]
}

test "Rain ends a shower too, and is on by itself for the next, 130 seconds later" {
  set_time_limit(480s)
  tab = open_stage()
  tab.set_frame_rate(10)
  tab.click("Rain")
  tab.click("Pause")
  wait(5s)
  expect is_on(tab, "Rain")
  tab.click("Rain")
  var waited = 0s
  for (time, is_raining) in [
    (200ms, false),
    (129s, false),
    (131s, true),
    (145s, true),
    (147s, false),
  ] {
    wait(time - waited)
    waited = time
    expect is_on(tab, "Rain") == is_raining
  }
}

// ## Layout

// The part of this window that a full heap takes up.
fn heap_box(width: Int, height: Int) -> BoundingBox {
  view = widest_view(vec2(F32(width), F32(height)))
  (size, scale) = (heap_size(170), F32(width) / view.size.x)
  corner = (stage.stump_top - size - view.top_left) * scale
  BoundingBox {
    x: F64(corner.x),
    y: F64(corner.y),
    width: F64(size.x * 2 * scale),
    height: F64(size.y * scale),
  }
}

test "the figures don't hide the heap on a phone that's held sideways" {
  set_time_limit(120s)
  tab = open_paused()
  tab.resize(640, 360)
  expect not tab.bounding_box(css(".bargain")).overlaps(heap_box(640, 360))
}

fn is_inside(inner: BoundingBox, outer: BoundingBox) -> Bool {
  outer.x <= inner.x <= outer.x + outer.width - inner.width
    and outer.y <= inner.y <= outer.y + outer.height - inner.height
}

// A call has to be under way. Its count is inside its button, and so covers nothing else.
fn expect_to_fit(tab: BrowserTab, width: Int, height: Int) {
  tab.resize(width, height)
  boxes = tab.bounding_boxes(css("header, section, footer > *")) + [heap_box(width, height)]
  for k, box in boxes { expect not boxes[..k].any(other => other.overlaps(box)) }
  expect boxes.all(box => box.x >= 0 and box.x + box.width <= F64(width))
  expect is_inside(tab.bounding_box(role(:timer)), tab.bounding_box("Call back"))
}

test "in a window of any usual shape, no panel covers the heap or another panel" {
  set_time_limit(720s)
  tab = open_stage()

  // The header is at its largest with three combs, or with two and a refusal.
  for place in comb_places[..2] { hang_at(tab, place) }
  hang_at(tab, each(comb_places[2], comb_places[0]))
  call_back(tab)
  tab.point_at(css("canvas"), 1, 1)
  for long in [
    568, 640, 641, 720, 721, 740, 830, 831, 844, 1150, 1151, 1340, 1341, 1450, 1451, 1920,
  ] {
    for short in [300, 320, 359, 360, 412, 480, 540, 541, 600, 1080] {
      expect_to_fit(tab, long, short)
      expect_to_fit(tab, short, long)
    }
  }
}

// ## Small combs

fn combs_shown(tab: BrowserTab) -> List<Text> { tab.texts(css(".combs li")) }

test "in a pause, combs are hung or refused with a reason, and three disable the button" {
  set_time_limit(720s)
  tab = open_stage()
  expect combs_shown(tab).is_empty() and tab.is_visible("Hang a comb for the ants to raid.")
  hang_at(tab, vec2(80, 25))
  expect tab.is_visible("There's no loose twig there. Try again.") and combs_shown(tab).is_empty()
  click_at(tab, vec2(54, 10))
  expect combs_shown(tab) == ["80 grubs, 120 s"]
  expect not is_on(tab, "Hang a comb") and not tab.is_visible(css(".prompt"))

  hang_at(tab, vec2(54, 16))
  expect tab.is_visible("That's too near another comb. Try again.")
  click_at(tab, vec2(108, 10))
  expect not tab.is_disabled("Hang a comb")
  hang_at(tab, vec2(37, 78))
  expect tab.is_disabled("Hang a comb")
  wait(10s)
  expect combs_shown(tab) == List.filled(3, "80 grubs, 120 s")

  // They're listed from left to right, and the ants are quickest to the one that's nearest home.
  var world = opening_world()
  for place in comb_places { _ = world.hang_comb(place) }
  run_for(edit world, 15)
  tab.click("Hurry")
  wait(5s)
  stocks = world.column.colony.stocks
  expect combs_shown(tab) == [2, 0, 1].map(k => "{stocks[k].left} grubs, 105 s")
  expect stocks[1].left < stocks[0].left and stocks[0].left != stocks[2].left
}

test "a comb is refused on a twig that a tall window shows above the stage" {
  set_time_limit(180s)
  tab = open_stage()
  point_at(tab, vec2(112, 35))
  tab.pointer_down()
  point_at(tab, vec2(112, 4))
  wait(1s)
  tab.pointer_up()

  // The stage's top is now 260 pixels down.
  tab.resize(960, 1000)
  tab.click("Hang a comb")
  (x, y) = pixel_of(vec2(108, -19.5))
  tab.point_at(css("canvas"), x, y + 260)
  tab.pointer_down()
  tab.pointer_up()
  wait(50ms)
  expect tab.is_visible("That's beyond the edge. Try further in.") and combs_shown(tab).is_empty()
}

test "the button or Escape cancels a hanging, and forgets the refusal" {
  set_time_limit(180s)
  tab = open_stage()
  hang_at(tab, vec2(80, 25))
  expect is_on(tab, "Hang a comb")
  if each(false, true) { tab.press("escape") } else { tab.click("Hang a comb") }
  expect not is_on(tab, "Hang a comb") and not tab.is_visible(css(".prompt"))
  click_at(tab, vec2(54, 10))
  expect combs_shown(tab).is_empty()
  tab.click("Hang a comb")
  expect tab.is_visible("Press a twig to hang the comb there.")
}

test "a new tangle cancels a hanging and its refusal, so that the next press drags" {
  set_time_limit(180s)
  tab = open_stage()
  for _ in 0..2 { hang_at(tab, vec2(54, 10)) }
  expect tab.is_visible("That's too near another comb. Try again.")
  tab.click("New tangle")
  wait(50ms)
  expect not is_on(tab, "Hang a comb") and not tab.is_visible(css(".prompt"))

  // In a pause, time runs only while a twig is held.
  point_at(tab, loose_place(World(2).tangle))
  tab.pointer_down()
  wait(3s)
  expect combs_shown(tab).is_empty() and figure(tab, ".bridging") > 0
}

// Everything that can be under way, but for the viewer's settings, which a new tangle keeps.
type Doing =
  | nothing
  | choosing
  | refused_in_air
  | refused_near_comb
  | three_combs
  | calling
  | raining

fn start(tab: BrowserTab, doing: Doing) {
  match doing {
    :nothing => {}
    :choosing => tab.click("Hang a comb")
    :refused_in_air => hang_at(tab, vec2(80, 25))
    :refused_near_comb => for _ in 0..2 { hang_at(tab, comb_places[0]) }
    :three_combs => for place in comb_places { hang_at(tab, place) }
    :calling => tab.click("Call back")
    :raining => tab.click("Rain")
  }

  wait(50ms)
}

test "a new tangle's page is the same, whatever was under way on the old one" {
  set_time_limit(720s)
  var screens = List<Text>()
  for doing in Doing.all {
    tab = open_stage()
    start(tab, doing)
    tab.click("New tangle")
    wait(50ms)
    screens.push(tab.screen())
    expect tab.screen() == screens[0]
    tab.close()
  }
}

test "the wasps start on and hang a comb after 40 seconds, and a new tangle keeps the switch" {
  set_time_limit(360s)
  tab = open_stage()
  tab.set_frame_rate(10)
  expect tab.is_checked("Wasps")
  tab.click("Hurry")
  wait(13s)
  expect combs_shown(tab).is_empty()
  wait(500ms)
  expect combs_shown(tab).size == 1

  has_wasps = each(false, true)
  if not has_wasps { tab.click("Wasps") }
  wait(200ms)
  expect combs_shown(tab).size == 1
  tab.click("New tangle")
  wait(13s)
  expect combs_shown(tab).is_empty() and tab.is_checked("Wasps") == has_wasps
  wait(1s)
  expect combs_shown(tab).size == (if has_wasps { 1 } else { 0 })
}

// ## Calls

// Tangle 2 at 0 seconds, in a pause.
fn open_fresh_tangle() -> BrowserTab {
  tab = open_stage()
  tab.click("New tangle")
  wait(50ms)
  tab
}

fn call_back(tab: BrowserTab) {
  tab.click("Call back")
  wait(50ms)
}

// The button is disabled for just as long as there's a count.
fn count_shown(tab: BrowserTab) -> Text? {
  counts = tab.texts(role(:timer))
  expect tab.is_disabled("Call back") == (counts.size == 1)
  counts.first()
}

test "README.md's first try goes as it says" {
  set_time_limit(240s)
  tab = open_tab("/")
  tab.set_frame_rate(10)
  wait(3s)
  expect figure(tab, ".bridging") > 10
  tab.click("Call back")
  wait(200ms)
  expect count_shown(tab) == "10 s"
  wait(9s)
  expect count_shown(tab) == "1 s" and figure(tab, ".bridging") == 0
  wait(5s)
  expect count_shown(tab) is none and figure(tab, ".bridging") > 10
}

test "a call waits out a pause, counts down in the world's time, and can then be made again" {
  set_time_limit(960s)
  tab = open_fresh_tangle()
  expect count_shown(tab) is none
  call_back(tab)
  wait(1m)
  expect count_shown(tab) == "10 s" and figure(tab, ".walking") == 140

  tab.click("Pause")
  wait(3500ms)
  expect count_shown(tab) == "7 s"
  wait(6450ms)
  expect count_shown(tab) == "1 s" and figure(tab, ".bridging") == 0
  wait(50ms)
  expect count_shown(tab) is none

  // No ant moved in the pause.
  var world = World(2)
  world.call_back()
  run_for(edit world, 25)
  wait(15s)
  expect_figures_of(tab, world)
  expect figure(tab, ".bridging") > 10

  tab.click("Hurry")
  tab.click("Call back")
  wait(1500ms)
  expect count_shown(tab) == "6 s"
  wait(1850ms)
  expect count_shown(tab) is none
}

test "a call waits while the tab is hidden" {
  set_time_limit(120s)
  tab = open_stage()
  call_back(tab)
  tab.click("Pause")
  wait(500ms)
  tab.hide()
  wait(1m)
  tab.show()
  wait(50ms)
  expect count_shown(tab) == "10 s"
  wait(1s)
  expect count_shown(tab) == "9 s"
}

test "the other buttons work during a call, and don't end it" {
  set_time_limit(480s)
  tab = open_fresh_tangle()
  call_back(tab)
  tab.click("Pause")
  wait(2s)
  for button in ["Reckless", "Rain", "Wasps"] { tab.click(button) }
  hang_at(tab, loose_place(World(2).tangle))
  expect combs_shown(tab) == ["80 grubs, 120 s"] and is_on(tab, "Rain")
  wait(7900ms)
  expect count_shown(tab) == "1 s" and figure(tab, ".bridging") == 0
  wait(50ms)
  expect count_shown(tab) is none
}

test "a new tangle ends a call, and its ants do what they'd have done without one" {
  set_time_limit(480s)
  tab = open_fresh_tangle()
  call_back(tab)
  tab.click("Pause")
  wait(4s)
  tab.click("New tangle")
  var world = World(3)
  for _ in 0..8 {
    wait(1s)
    run_for(edit world, 1)
    expect count_shown(tab) is none
    expect_figures_of(tab, world)
  }

  expect figure(tab, ".bridging") > 10
}

test "a column that plods from a call at the start is always breaking even" {
  set_time_limit(480s)
  tab = open_fresh_tangle()
  tab.set_frame_rate(10)
  tab.click("Plodding")
  call_back(tab)
  tab.click("Hurry")
  for _ in 0..40 {
    wait(1s)
    expect tab.is_visible("Breaking even") and figure(tab, ".heap") == figure(tab, ".twin")
  }

  expect figure(tab, ".heap") > 60
}

test "the button has a tip, and the mouse, a finger or the keys can call the bridges down" {
  set_time_limit(240s)
  tab = open_stage()
  tab.hover("Call back")
  wait(1s)
  expect tab.has_text(role(:tooltip), "the ants in bridges let go and go back to carrying")
  match each("mouse", "finger", "enter", "space") {
    "mouse" => tab.click("Call back")
    "finger" => tab.tap("Call back")
    key => {
      tab.focus("New tangle")
      tab.press("tab")
      tab.press(key)
    }
  }

  wait(50ms)
  expect count_shown(tab) == "10 s" and figure(tab, ".bridging") > 30
  tab.click("Hurry")
  wait(3s)
  expect count_shown(tab) == "1 s" and figure(tab, ".walking") == 140
  expect tab.count(role(:tooltip)) == 0
}

test "on a phone, a call's count is on no button but its own" {
  set_time_limit(120s)
  tab = open_paused()
  tab.resize(390, 800)
  call_back(tab)
  count = tab.bounding_box(role(:timer))
  expect tab.bounding_boxes(css("button")).filter(box => box.overlaps(count))
    == [tab.bounding_box("Call back")]
}

test "on a touch screen, whose buttons are larger, they and the count still fit" {
  set_time_limit(180s)
  tab = open_blank_tab()
  tab.add_touch_screen()
  tab.set_reduced_motion(true)
  tab.visit("/")
  call_back(tab)
  for (short, long) in [
    (320, 568), (360, 640), (360, 721), (375, 667), (390, 844), (430, 961), (1024, 1451),
  ] {
    expect_to_fit(tab, short, long)
    expect_to_fit(tab, long, short)
  }
}
