import shading { vec2 }
import ./building { Temper }
import ./combs
import ./rigs { deliveries, knot_at, march, rig, three_branches }
import ./tangle { Tangle }

test "ants that leave the stump divide equally, and keep to their choice until they have a grub" {
  var (column, twigs) = three_branches(0, each(Temper.all))
  var chosen = List<Goal>()
  for _ in 0..40 * 60 {
    before = copy column
    column.step(twigs)
    for id, role in column.colony.roles {
      if is_carrier(before.colony.roles[id]) and role is :walker(_, false) {
        chosen.push(column.ants[id].comb)
      } else {
        expect column.ants[id].comb == before.ants[id].comb
      }
    }
  }

  shares = column.combs().map(comb => chosen.count(choice => choice == comb))
  expect shares.size == 4
    and shares.all(share => share > 20 and (share - chosen.size / 4).abs() <= 1)
  expect column.colony.stocks.all(stock => stock.taken > 10)
}

test "when a comb is gone, those without a grub divide among the rest, from where they are" {
  var (column, twigs) = three_branches(0, :plodding)
  march(edit column, twigs, 20)
  before = copy column
  combs.cut_stalks(edit column, twigs, vec2(55, 62), vec2(65, 62))
  expect column.small_combs == before.small_combs[1..]
  var chosen = List<Goal>()
  for id, was in before.ants {
    expect column.ants[id].at == was.at and column.colony.roles[id] == before.colony.roles[id]
    if was.comb != :small_comb(0) {
      expect column.ants[id].comb == was.comb
    } else if not is_carrier(before.colony.roles[id]) {
      chosen.push(column.ants[id].comb)
    }
  }

  shares =
    [Goal.big_comb, :small_comb(1), :small_comb(2)].map(comb => chosen.count(it => it == comb))
  expect shares.sum() == chosen.size > 6 and shares.all(share => share >= chosen.size / 3)
}

// ## Combs that can't be reached

fn deliveries_in(edit column: Column, twigs: Tangle, seconds: Int) -> Int {
  before = deliveries(column)
  march(edit column, twigs, seconds)
  deliveries(column) - before
}

test "three combs beyond any chain's reach don't starve the brood" {
  set_time_limit(120s)
  temper = each(Temper.all)
  var (column, twigs) = three_branches(70, temper)
  var calm = Column(twigs, 1, temper: temper)
  for _ in 0..4 {
    expect deliveries_in(edit column, twigs, 30) * 5 > deliveries_in(edit calm, twigs, 30) * 2
  }

  expect column.colony.stocks.all(stock => stock.taken == 0)
}

test "an ant tries another comb after five seconds at a gap, and not before" {
  twigs = rig([(vec2(0, 80), vec2(2, 80)), (vec2(120, 80), vec2(160, 80))])
  var column = Column(twigs, 1), delays = List.filled(ant_count, 0), switches = 0
  combs.hang(edit column, twigs, knot_at(twigs, vec2(150, 80)))
  while not column.small_combs.is_empty() {
    before = copy column
    column.step(twigs)
    for id, was in before.ants {
      :walker(_, false) = before.colony.roles[id] else continue
      if was.waited > 0 or was.retreat > 0 { delays[id] += 1 }
      if was.comb == :big_comb and column.ants[id].comb != :big_comb {
        expect delays[id] >= 300
        switches += 1
      }
    }
  }

  // It's the big comb that's out of reach here, so the small one feeds the brood.
  expect switches > 5 and column.colony.stocks[0].taken == 80
}
