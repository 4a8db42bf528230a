import ./rigs { gap_of, march, rig }

fn lowest_point(column: Column) -> F32 {
  column.bridge_ids().map(id => column.ants[id].at.y).max() else 0
}

test "a long bridge sags more than a short one" {
  sags = [10, 36].map(width => {
    twigs = gap_of(F32(width))
    var column = Column(twigs, 1, temper: :plodding)
    march(edit column, twigs, 20)
    lowest_point(column) - 40
  })

  expect 0 < sags[0] < sags[1] / 2
}

test "a bridge that sags to the ground lies on it" {
  y = stage.ground_y - 1
  twigs = rig([(vec2(0, y), vec2(62, y)), (vec2(98, y), vec2(160, y))])
  var column = Column(twigs, 1, temper: :plodding)
  march(edit column, twigs, 20)
  expect stage.ground_y - 0.1 < lowest_point(column) <= stage.ground_y
}
