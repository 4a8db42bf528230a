const near_grip = Grip { ant: 0, hold: :twig(0) }
const far_grip = Grip { ant: 2, hold: :twig(9) }

// Ants 0, 1 and 2 make a bridge from knot 0 to knot 9.
fn bridge_of_three() -> Colony {
  var colony = Colony(List.filled(ant_count, 0))
  colony.lock(0)
  for id in 1..3 {
    _ = colony.step(id, :ant(id - 1))
    colony.lock(id)
  }

  colony.grab(far_grip)
  colony
}

test "an ant can let go only once the walker on its back has gone" {
  var colony = bridge_of_three()
  expect colony.step(5, :ant(1))
  expect not colony.let_go(1, :ant(0))
  expect colony.step(5, :ant(2))
  expect colony.let_go(1, :ant(0))
  expect colony.census() == Census { walkers: ant_count - 2, bridge: 2, fallen: 0 }
}

test "a dangling chain comes apart from its tip" {
  var colony = bridge_of_three()
  colony.tear([far_grip])
  expect not colony.let_go(0, :twig(0))
  expect not colony.let_go(1, :ant(0))
  expect colony.let_go(2, :ant(1))
}

test "a bridge falls with its riders and their food, but only when its last grip goes" {
  var colony = bridge_of_three()
  colony.take_from_big_comb(5)
  colony.take_from_big_comb(6)
  expect colony.step(5, :ant(1))

  colony.tear([near_grip])
  expect colony.census().fallen == 0

  colony.tear([far_grip])
  expect colony.census() == Census { walkers: ant_count - 4, bridge: 0, fallen: 4 }
  colony.deliver(5)
  colony.deliver(6)
  expect (colony.spilled, colony.heap) == (1, 1)
}

test "a fallen ant can climb back onto a twig, but not onto a walker" {
  var colony = bridge_of_three()
  colony.tear([near_grip, far_grip])
  expect not colony.step(1, :ant(5))
  expect colony.step(1, :twig(0))
  expect colony.census().fallen == 2
}

test "a carrier drops its food to join a bridge" {
  var colony = bridge_of_three()
  colony.take_from_big_comb(5)
  colony.lock(5)
  expect (colony.spilled, colony.census().bridge) == (1, 4)
}

test "the brood eats what's in the heap, and no more" {
  var colony = bridge_of_three()
  colony.take_from_big_comb(5)
  colony.deliver(5)
  colony.eat()
  colony.eat()
  expect (colony.heap, colony.eaten) == (0, 1)
}

test "a small comb gives 80 grubs, and then no more" {
  var colony = bridge_of_three()
  comb = colony.hang_comb()
  for _ in 0..100 {
    colony.take_from_small_comb(5, comb)
    colony.deliver(5)
  }

  expect colony.stocks == [Stock { left: 0, taken: 80, spilled: 0 }]
  expect (colony.heap, colony.big_comb_taken) == (80, 0)
}

test "a comb that drops spills what's in it, but not what's carried or in another" {
  var colony = bridge_of_three()
  (dropped, other) = (colony.hang_comb(), colony.hang_comb())
  colony.take_from_small_comb(5, dropped)
  colony.drop_comb(dropped)
  colony.take_from_small_comb(6, dropped)
  for id in [5, 6] { colony.deliver(id) }
  expect (colony.heap, colony.spilled, colony.stocks[other].left) == (1, 79, 80)
}

test "no ant can lock on for the 600 steps of a call, which a second call doesn't lengthen" {
  var colony = bridge_of_three()
  colony.take_from_big_comb(5)
  for _ in 0..600 {
    colony.call_back()
    colony.lock(5)
    expect colony.roles[5] == :walker(:twig(0), true)
    colony.count_down()
  }

  colony.lock(5)
  expect colony.roles[5] is :bridge
}
