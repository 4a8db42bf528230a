import ../life/rigs { gap_of, march }

test "every ant is drawn whole where it stands, and each carrier has one grub" {
  twig = gap_of(0)
  var column = Column(twig, 1)
  march(edit column, twig, 3)
  beads = beads_of(column, twig, 0)

  // An ant has six legs, two feelers and two jaws, each of two parts.
  expect beads.count(bead => bead.is_limb) == column.ants.size * 20
  expect beads.count(bead => bead.color.b > 0.5) == column.colony.roles.count(is_carrier)
  expect beads.all(bead => (bead.to.y - 40).abs() < 4.5)
}
