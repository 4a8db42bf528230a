import ../life/combs
import ../life/rigs { gap_of, march }

test "a small comb has a cell for each grub, and they empty one by one until it falls" {
  twig = gap_of(0)
  var column = Column(twig, 1), was_full = List.filled(80, true)
  combs.hang(edit column, twig, 60)
  while not column.small_combs.is_empty() {
    is_full = small_cells(column, twig).map(cell => cell.grub_radius > 0)
    expect is_full.size == 80 and is_full.count(it => it) == column.colony.stocks[0].left
    for k, it in is_full { expect was_full[k] or not it }
    was_full = is_full
    column.step(twig)
  }

  march(edit column, twig, 3)
  husk = small_cells(column, twig)
  expect husk.size == 80 and husk.all(cell => cell.grub_radius == 0 and cell.center.y > 79)
  expect stalks(column, twig).is_empty()
}
