import shading { vec2 }
import ./cuts { Swipe }
import ./falling { Tear }
import ./rigs { deliveries, detour, gap_of, march, put_walker, rig, strung_bridge }

test "ants bridge a gap, and food comes over it" {
  (width, seed) = (each(5, 12, 22, 36), each(1, 2))
  twigs = gap_of(F32(width))
  var column = Column(twigs, seed)
  march(edit column, twigs, 25)
  before = deliveries(column)
  march(edit column, twigs, 20)
  expect column.colony.census().bridge >= width / 4
  expect deliveries(column) > before + 50
}

// The trail dips down to a gap, and a spare twig lies at this height.
fn dip_with_spare_twig(y: F32) -> Tangle {
  rig([(vec2(20, 20), vec2(73, 70)), (vec2(20, y), vec2(140, y)), (vec2(87, 70), vec2(140, 20))])
}

test "a bridge dissolves when the traffic finds a better way, and nobody falls" {
  (before, after) = (dip_with_spare_twig(-40), dip_with_spare_twig(20))
  var column = Column(before, each(1, 2))
  march(edit column, before, 15)
  expect column.colony.census().bridge >= 4

  for _ in 0..30 {
    march(edit column, after, 1)
    expect column.colony.census().fallen == 0
  }

  expect column.bridge_ids().all(id => column.ants[id].at.y < 30)
}

test "a bridge starts in the point of a detour, and creeps toward the short way" {
  twigs = detour()
  var column = Column(twigs, each(1, 2, 3))
  long_way = column.trails.effort_through(0)
  march(edit column, twigs, 10)
  expect column.bridge_ids().any(id => column.ants[id].at.y > 66)

  march(edit column, twigs, 120)
  expect column.bridge_ids().all(id => column.ants[id].at.y < 66)
  expect column.trails.effort_through(0) < long_way - 25
}

test "a plodding colony goes the long way round" {
  twigs = detour()
  var column = Column(twigs, 1, temper: :plodding)
  march(edit column, twigs, 30)
  expect column.colony.census().bridge == 0
}

test "only a plodding colony walks round a narrow gap" {
  corners = [vec2(77, 20), vec2(60, 70), vec2(100, 70), vec2(83, 20)]
  twigs = rig(List.filled_by(3, k => (corners[k], corners[k + 1])))
  temper = each(Temper.all)
  var column = Column(twigs, 1, temper: temper)
  march(edit column, twigs, 20)
  is_bridged = column.bridge_ids().any(id => column.ants[id].at.y < 30)
  expect is_bridged == (temper != :plodding)
}

test "a chain stops growing at about twelve ants, so a gap can be too wide" {
  twigs = gap_of(110)
  var column = Column(twigs, each(1, 2)), longest = 0
  for _ in 0..40 {
    march(edit column, twigs, 1)
    longest = max(longest, column.colony.depths.max() else 0)
    expect column.trails.is_broken()
  }

  expect 11 <= longest <= 13
}

test "a new chain can start from either end of a long bridge" {
  twigs = gap_of(45)
  var column = strung_bridge(twigs, 14)
  end = Foothold.ant(each(0, 13))
  put_walker(edit column, twigs, 20, end)
  for _ in 0..600 {
    if column.colony.roles[20] is :bridge { break }
    consider_gap(edit column, twigs, 20, end, :twig(twigs.home_knot))
  }

  expect column.colony.roles[20] is :bridge
}

test "the fewer carriers are left, the more a shrewd ant asks of a shortcut" {
  var column = Column(gap_of(0), 1)
  for id in 0..100 {
    before = price_of_a_carrier(column, :big_comb)
    column.colony.lock(id)
    expect price_of_a_carrier(column, :big_comb) > before
  }
}

test "the straighter its trail is, the more a shrewd ant asks of a shortcut" {
  var straight = Column(gap_of(0), 1), winding = Column(detour(), 1)
  for id in 0..20 {
    straight.colony.lock(id)
    winding.colony.lock(id)
  }

  expect price_of_a_carrier(straight, :big_comb) > price_of_a_carrier(winding, :big_comb) * 2
}

test "a crowded bridge grows thicker than it has to be" {
  twigs = gap_of(16)
  var bare = Column(twigs, 1, temper: :plodding), thick = Column(twigs, 1)
  march(edit bare, twigs, 40)
  march(edit thick, twigs, 40)
  expect thick.colony.census().bridge > bare.colony.census().bridge * 3 / 2
}

test "a wide gap is bridged even if every ant is on one side of it" {
  twigs = gap_of(34)
  var column = Column(twigs, 1)
  first_knot = each(twigs.big_comb_knot, twigs.home_knot - 20)
  for id in 0..column.ants.size {
    put_walker(edit column, twigs, id, :twig(first_knot + id % 20))
  }

  march(edit column, twigs, 20)
  expect not column.trails.is_broken()
}

test "an ant doesn't let go under a walker that's striding over it" {
  twigs = gap_of(10)
  var column = strung_bridge(twigs, 3)

  // The walker is nearly halfway from ant 0 to ant 2, which puts it right on top of ant 1.
  put_walker(edit column, twigs, 3, :ant(0))
  (column.ants[3].at, column.ants[3].aim) = (vec2(79.9, 40), :ant(2))
  try_to_leave(edit column, twigs, 1)
  expect column.colony.roles[1] is :bridge

  put_walker(edit column, twigs, 3, :ant(2))
  try_to_leave(edit column, twigs, 1)
  expect column.colony.roles[1] is :walker(_, _)
}

test "an ant that has swung across an open cut takes no grip on the far side, and gives none" {
  twigs = gap_of(15)
  var column = strung_bridge(twigs, 4)
  column.colony.tear([Grip { ant: 2, hold: :ant(1) }])

  // The cut lies between ants 0 and 1, well away from the gap between 1 and 2.
  tear = Tear { grip: Grip { ant: 8, hold: :ant(9) }, near: vec2(75, 40), far: vec2(77, 40) }
  column.cuts.follow(Swipe { id: 1, path: [vec2(76, 0), vec2(76, 100)] }, [tear])
  for id in 0..4 { column.ants[id].footsteps = 9 }
  for step in 0..=180 {
    reconsider(edit column, twigs)
    expect column.colony.held_by(1).has(:ant(2)) == (step == 180)
    column.cuts.step()
  }
}
