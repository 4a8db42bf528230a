// A small comb's shape is checked as it's drawn.
import ../picture/comb { Cell, small_cells, stalks }
import ./audited
import ./column { Column }
import ./combs
import ./geometry { distance_to_line }
import ./plays { drag_and_release, high_up, low_down }
import ./rigs { gap_of }
import ./tangle { Tangle }
import ./world { World }

test "no two cells overlap, and all hang below the stalk" {
  shape = CombShape(Vec2.zero(), 1)
  for k, cell in cells {
    expect cells[..k].all(other => (other - cell).length() > cell_width * 0.99)
    expect (shape.center + cell).y > shape.stalk_end.y - 0.1
  }
}

// Whether a short swipe that's centered here, and square to the stalk, drops the comb.
fn is_cut_at(take column: Column, twig: Tangle, place: Vec2) -> Bool {
  stalk = stalks(column, twig)[0]
  across = (stalk.to - stalk.from).perpendicular().normalize_or_zero() * 0.5
  combs.cut_stalks(edit column, twig, place - across, place + across)
  column.small_combs.is_empty()
}

// A swipe drops the comb wherever its stalk shows, and nowhere that's clear of the stalk.
fn expect_stalk_to_be_as_drawn(column: Column, twig: Tangle) {
  (stalk, drawn) = (stalks(column, twig)[0], small_cells(column, twig))
  expect stalk.from == column.small_combs[0].shape(twig).stalk_top
  expect drawn.any(cell => (cell.center - stalk.to).length() < cell.width * 0.6)

  shown = List
    .filled_by(20, k => stalk.from.mix(stalk.to, (F32(k) + 0.5) / 20))
    .filter(at => drawn.all(cell => (cell.center - at).length() > cell.width * 0.6))
  expect (shown[shown.size - 1] - stalk.from).length() > 3.6 / 2
  expect shown.all(at => is_cut_at(column, twig, at))
  for at in drawn.map(cell => cell.center) + [stalk.from + vec2(0, 2)] {
    if distance_to_line(at, stalk.from, stalk.to) > 1 { expect not is_cut_at(column, twig, at) }
  }
}

// A twig can drift a little lower than it can be dragged, so this goes right down to the ground.
test "at any height, a comb hangs straight or rests on the ground, whole, and on its stalk" {
  set_time_limit(120s)
  knot = each(0, 30, 50, 81)
  var twig = gap_of(0), column = Column(twig, 1), was = List<Cell>()
  combs.hang(edit column, twig, knot)
  for tenths in 700..=890 {
    twig.knots[knot].at.y = F32(tenths) / 10
    drawn = small_cells(column, twig)
    bottom = drawn.map(cell => cell.center.y + cell.width * 0.6).max() else panic("it has cells")
    expect drawn.size == 80 and bottom <= 89
    for k, cell in drawn {
      middle = cell.center - cells[k]
      expect (middle - drawn[0].center + cells[0]).length() < 0.001
      expect bottom > 88.9 or (middle - twig.knots[knot].at - vec2(0, 7.4)).length() < 0.001

      // It doesn't jump, or slide outward off the stage.
      if was.get(k) is some(before) { expect (cell.center - before.center).length() < 0.31 }
      expect 0 <= middle.x <= 160
    }

    expect_stalk_to_be_as_drawn(column, twig)
    was = drawn
  }
}

// ## Low combs in a whole world

// How far down the lowest cell of any small comb is drawn.
fn bottom_of_combs(world: World) -> F32 {
  small_cells(world.column, world.tangle).map(cell => cell.center.y + cell.width * 0.6).max()
    else panic("there's no comb")
}

test "a low comb rests whole on the ground, and drops when its stalk is swiped where it's drawn" {
  var world = World.under_way(1), place = vec2(37, 78)
  if each(false, true) {
    drag_and_release(edit world, place, vec2(52.5, 98.75))
    place = vec2(52.5, 85)
  }

  expect world.hang_comb(place) is none
  audited.run_steps(edit world, 60)
  expect small_cells(world.column, world.tangle).size == 80 and 88.8 < bottom_of_combs(world) <= 89

  stalk = stalks(world.column, world.tangle)[0]
  (middle, across) = (stalk.from.mix(stalk.to, 0.4), (stalk.to - stalk.from).perpendicular())
  audited.press_and_move(edit world, middle + across * 50, middle - across * 0.2)
  expect world.column.small_combs.is_empty() and world.twin.small_combs.is_empty()
}

test "a comb that rests on the ground is raided as usual" {
  set_time_limit(120s)
  var world = World.under_way(1)
  expect world.hang_comb(vec2(37, 78)) is none
  while not world.column.small_combs.is_empty() {
    expect bottom_of_combs(world) <= 89
    world.step()
  }

  expect world.column.colony.stocks[0].taken == 80 and world.twin.colony.stocks[0].taken > 40
}

test "a comb that's carried down comes to rest without a jump, and hangs straight when it's lifted" {
  var world = World.under_way(1)
  expect world.hang_comb(high_up) is none
  comb = copy world.column.small_combs[0]
  hanging = small_cells(world.column, world.tangle)[0].center - comb.shape(world.tangle).stalk_top
  world.press(high_up)
  for (from, to) in [(high_up, low_down), (low_down, low_down - vec2(0, 42))] {
    for step in 1..=180 {
      was = small_cells(world.column, world.tangle)[0].center
      world.move_pointer(from.mix(to, min(F32(step) / 120, 1)))
      audited.run_steps(edit world, 1)
      expect (small_cells(world.column, world.tangle)[0].center - was).length() < 1.5
      expect bottom_of_combs(world) <= 89
    }

    expect (bottom_of_combs(world) > 88.8) == (to == low_down)
  }

  lifted = small_cells(world.column, world.tangle)[0].center - comb.shape(world.tangle).stalk_top
  expect (lifted - hanging).length() < 0.001 and world.twin.small_combs.size == 1
}

test "a resting comb keeps its side, though it's carried into the other half of the stage" {
  var world = World.under_way(1)
  expect world.hang_comb(high_up) is none
  drag_and_release(edit world, high_up, vec2(60, 88), moving_steps: 120)
  shape = world.column.small_combs[0].shape(world.tangle)
  expect (shape.stalk_top.x - 59.9).abs() < 0.1
  expect (shape.center.x - 49.5).abs() < 0.1 and (shape.center.y - 83.5).abs() < 0.1
}
