import ../life/falling { distance_to_line }
import ../life/rigs { gap_of, march }

test "a small comb has a cell for each grub, and they empty one by one until it falls" {
  twig = gap_of(0)
  var column = Column(twig, 1), was_full = List.filled(80, true)
  combs.hang(edit column, twig, 60)
  while not column.small_combs.is_empty() {
    is_full = small_cells(column, twig).map(cell => cell.grub_radius > 0)
    expect is_full.size == 80 and is_full.count(it => it) == column.colony.stocks[0].left
    for k, it in is_full { expect was_full[k] or not it }
    was_full = is_full
    column.step(twig)
  }

  march(edit column, twig, 3)
  husk = small_cells(column, twig)
  expect husk.size == 80 and husk.all(cell => cell.grub_radius == 0 and cell.center.y > 79)
  expect stalks(column, twig).is_empty()
}

test "no two cells overlap, and all hang below the stalk" {
  for k, cell in combs.cells {
    expect combs.cells[..k].all(other => (other - cell).length() > combs.cell_width * 0.99)
    expect (combs.middle + cell).y > combs.stalk.y - 0.1
  }
}

// Whether a short swipe that's centered here, and square to the stalk, drops the comb.
fn is_cut_at(take column: Column, twig: Tangle, place: Vec2) -> Bool {
  stalk = stalks(column, twig)[0]
  across = (stalk.to - stalk.from).perpendicular().normalize_or_zero() * 0.5
  combs.cut_stalks(edit column, twig, place - across, place + across)
  column.small_combs.is_empty()
}

// A swipe drops the comb wherever its stalk shows, and nowhere that's clear of the stalk.
fn expect_stalk_to_be_as_drawn(column: Column, twig: Tangle) {
  (stalk, cells) = (stalks(column, twig)[0], small_cells(column, twig))
  expect stalk.from == column.small_combs[0].place(twig)
  expect cells.any(cell => (cell.center - stalk.to).length() < cell.width * 0.6)

  shown = List
    .filled_by(20, k => stalk.from.mix(stalk.to, (F32(k) + 0.5) / 20))
    .filter(at => cells.all(cell => (cell.center - at).length() > cell.width * 0.6))
  expect (shown[shown.size - 1] - stalk.from).length() > 3.6 / 2
  expect shown.all(at => is_cut_at(column, twig, at))
  for at in cells.map(cell => cell.center) + [stalk.from + vec2(0, 2)] {
    if distance_to_line(at, stalk.from, stalk.to) > 1 { expect not is_cut_at(column, twig, at) }
  }
}

// A twig can drift a little lower than it can be dragged, so this goes right down to the ground.
test "at any height, a comb hangs straight or rests on the ground, whole, and on its stalk" {
  set_time_limit(120s)
  knot = each(0, 30, 50, 81)
  var twig = gap_of(0), column = Column(twig, 1), was = List<Cell>()
  combs.hang(edit column, twig, knot)
  for tenths in 700..=890 {
    twig.knots[knot].at.y = F32(tenths) / 10
    cells = small_cells(column, twig)
    bottom = cells.map(cell => cell.center.y + cell.width * 0.6).max() else panic("it has cells")
    expect cells.size == 80 and bottom <= 89
    for k, cell in cells {
      middle = cell.center - combs.cells[k]
      expect (middle - cells[0].center + combs.cells[0]).length() < 0.001
      expect bottom > 88.9 or (middle - twig.knots[knot].at - vec2(0, 7.4)).length() < 0.001

      // It doesn't jump, or slide outward off the stage.
      if was.get(k) is some(before) { expect (cell.center - before.center).length() < 0.31 }
      expect 0 <= middle.x <= 160
    }

    expect_stalk_to_be_as_drawn(column, twig)
    was = cells
  }
}
