import ./building { Temper }
import ./rigs { deliveries, march, rig }

fn knot_at(tangle: Tangle, place: Vec2) -> Size {
  tangle.knots.find_where(knot => (knot.at - place).length() < 0.1) else panic("no knot is there")
}

// A level trail, and these twigs beside it.
fn trail_with(twigs: [(Vec2, Vec2)]) -> Tangle {
  rig([(vec2(0, 80), vec2(80, 80))] + twigs + [(vec2(80, 80), vec2(160, 80))])
}

// Three upright twigs stand on the trail, or this far above it, with a comb at the top of each.
fn three_branches(gap: F32, temper: Temper) -> (Column, Tangle) {
  tops = [F32(60), 90, 120].map(x => vec2(x, 60 - gap))
  twigs = trail_with(tops.map(top => (top, top + vec2(0, 20))))
  var column = Column(twigs, 1, temper: temper)
  for top in tops { hang(edit column, twigs, knot_at(twigs, top)) }
  (column, twigs)
}

test "ants that leave the stump divide equally, and keep to their choice until they have a grub" {
  var (column, twigs) = three_branches(0, each(Temper.all))
  var chosen = List<Goal>()
  for _ in 0..40 * 60 {
    before = copy column
    column.step(twigs)
    for id, role in column.colony.roles {
      if is_carrier(before.colony.roles[id]) and role is :walker(_, false) {
        chosen.push(column.ants[id].comb)
      } else {
        expect column.ants[id].comb == before.ants[id].comb
      }
    }
  }

  shares = column.combs().map(comb => chosen.count(choice => choice == comb))
  expect shares.size == 4
    and shares.all(share => share > 20 and (share - chosen.size / 4).abs() <= 1)
  expect column.colony.stocks.all(stock => stock.taken > 10)
}

test "when a comb is gone, those without a grub divide among the rest, from where they are" {
  var (column, twigs) = three_branches(0, :plodding)
  march(edit column, twigs, 20)
  before = copy column
  drop(edit column, twigs, [before.small_combs[0]])
  var chosen = List<Goal>()
  for id, was in before.ants {
    expect column.ants[id].at == was.at and column.colony.roles[id] == before.colony.roles[id]
    if was.comb != :small_comb(0) {
      expect column.ants[id].comb == was.comb
    } else if not is_carrier(before.colony.roles[id]) {
      chosen.push(column.ants[id].comb)
    }
  }

  shares = [Goal.food, :small_comb(1), :small_comb(2)].map(comb => chosen.count(it => it == comb))
  expect shares.sum() == chosen.size > 6 and shares.all(share => share >= chosen.size / 3)
}

test "ants of any temper bridge the gap on each branch" {
  var (column, twigs) = three_branches(12, each(Temper.all))
  march(edit column, twigs, 45)
  expect column.colony.stocks.all(stock => stock.taken > 0)
}

test "ants cut the corner of a branch, unless they plod" {
  corners = [vec2(150, 80), vec2(120, 20), vec2(105, 50)]
  twigs = trail_with([(corners[0], corners[1]), (corners[1], corners[2])])
  temper = each(Temper.all)
  var column = Column(twigs, 1, temper: temper)
  hang(edit column, twigs, knot_at(twigs, corners[2]))
  march(edit column, twigs, 25)
  is_cut = column.bridge_ids().any(id => (column.ants[id].at - corners[1]).length() < 20)
  expect is_cut == (temper != :plodding)
}

test "a comb that no ant reaches drops after just 120 seconds, with all its grubs" {
  set_time_limit(120s)
  twigs = trail_with([(vec2(80, -90), vec2(80, -80))])
  var column = Column(twigs, 1)
  hang(edit column, twigs, knot_at(twigs, vec2(80, -90)))
  for _ in 0..120 * 60 {
    expect column.small_combs.size == 1
    column.step(twigs)
  }

  expect column.small_combs.is_empty() and column.colony.stocks[0].spilled == 80
}

test "a swipe drops the comb whose stalk it crosses, but not by passing near or through its cells" {
  var (column, twigs) = three_branches(0, :plodding)
  (from, to, is_cut) = each(
    (vec2(80, 62), vec2(100, 62), true),
    (vec2(100, 66), vec2(80, 55), true),
    (vec2(80, 62), vec2(89.9, 62), true),
    (vec2(80, 62), vec2(89.5, 62), false),
    (vec2(80, 59.5), vec2(100, 59.5), false),
    (vec2(80, 67), vec2(100, 67), false),
    (vec2(91, 40), vec2(91, 70), false),
  )
  cut_stalks(edit column, twigs, from, to)
  expect column.colony.stocks.map(stock => stock.left) == [80, if is_cut { 0 } else { 80 }, 80]
}

// ## Combs that can't be reached

fn deliveries_in(edit column: Column, twigs: Tangle, seconds: Int) -> Int {
  before = deliveries(column)
  march(edit column, twigs, seconds)
  deliveries(column) - before
}

test "three combs beyond any chain's reach don't starve the brood" {
  set_time_limit(120s)
  temper = each(Temper.all)
  var (column, twigs) = three_branches(70, temper)
  var calm = Column(twigs, 1, temper: temper)
  for _ in 0..4 {
    expect deliveries_in(edit column, twigs, 30) * 5 > deliveries_in(edit calm, twigs, 30) * 2
  }

  expect column.colony.stocks.all(stock => stock.taken == 0)
}

test "an ant tries another comb after five seconds at a gap, and not before" {
  twigs = rig([(vec2(0, 80), vec2(2, 80)), (vec2(120, 80), vec2(160, 80))])
  var column = Column(twigs, 1), delays = List.filled(ant_count, 0), switches = 0
  hang(edit column, twigs, knot_at(twigs, vec2(150, 80)))
  while not column.small_combs.is_empty() {
    before = copy column
    column.step(twigs)
    for id, was in before.ants {
      :walker(_, false) = before.colony.roles[id] else continue
      if was.waited > 0 or was.retreat > 0 { delays[id] += 1 }
      if was.comb == :food and column.ants[id].comb != :food {
        expect delays[id] >= 300
        switches += 1
      }
    }
  }

  // It's the big comb that's out of reach here, so the small one feeds the brood.
  expect switches > 5 and column.colony.stocks[0].taken == 80
}
