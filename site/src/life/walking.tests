import shading { vec2 }
import ../rules/support { ant_count }
import ./cuts { Swipe }
import ./falling
import ./rigs { deliveries, gap_of, march, put_walker, rig, strung_bridge }

test "on an unbroken twig, food arrives as fast as the ants can walk" {
  twig = gap_of(0)
  var column = Column(twig, 1)
  march(edit column, twig, 30)

  // In 30 seconds an ant walks about 410 units, and a round trip is 320.
  expect ant_count * 11 / 10 < deliveries(column) < ant_count * 14 / 10
  expect column.colony.eaten > 0
}

test "the heap settles at what's delivered in 45 seconds, on a short trail or a long one" {
  twig = rig([(vec2(0, 40), vec2(F32(each(80, 240)), 40))])
  var column = Column(twig, 1, temper: :plodding)
  march(edit column, twig, 180)
  before = deliveries(column)
  march(edit column, twig, 45)
  delivered = deliveries(column) - before
  expect delivered * 9 / 10 < column.colony.heap < delivered * 11 / 10
}

test "no walker is ever out in the air" {
  twigs = gap_of(14)
  var column = Column(twigs, 1)
  for _ in 0..900 {
    column.step(twigs)
    for id, role in column.colony.roles {
      if role is :walker(on, _) {
        expect (column.ants[id].at - column.place_of(on, twigs)).length() < 3.5
      }
    }
  }
}

test "no walker gets stuck on a knot that lies just where the big comb is" {
  twigs = rig([(vec2(20, 40), vec2(10, 40)), (vec2(20, 40), vec2(60, 40))])
  var column = Column(twigs, 1, temper: :plodding)
  march(edit column, twigs, 20)
  expect column.colony.big_comb_taken > ant_count * 2
}

test "a walker steps across an open cut if it can reach" {
  twigs = gap_of(5)
  var column = strung_bridge(twigs, 1)
  column.ants[0].aim = :ant(0)
  (from, to) = (vec2(81.5, 20), vec2(81.5, 60))
  tears = falling.strike(edit column, twigs, from, to, 1.8)
  column.cuts.follow(Swipe { id: 1, path: [from, to] }, tears)

  // This one has a grub, so it makes for home, which is across the cut.
  put_walker(edit column, twigs, 2, :ant(0))
  march(edit column, twigs, 1)
  expect tears.size == 1 and column.ants[2].at.x > 85
}
