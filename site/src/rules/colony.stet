// What each ant is doing, and where the food is. Other modules can change a Colony only through
// these methods, so its rules hold whatever the ants, the weather and the viewer try to do.
import ./support {
  AntId, Depths, Foothold, Grip, ant_count, are_borne_out, find_depths, holds_up, is_counted,
}
import ./timing { steps_a_second }

// Only a walker has anywhere to keep food, so every ant in a bridge is a carrier lost.
pub type Role = walker(on: Foothold, is_laden: Bool) | bridge | fallen

pub type Roles = List<Role> where it.size == ant_count

pub data Census { walkers: Int, bridge: Int, fallen: Int }

pub const small_comb_grubs = 80

const steps_in_a_call = 10 * steps_a_second

// What has become of one small comb's grubs. One that has dropped has none left.
pub data Stock { left: Size = small_comb_grubs, taken: Size = 0, spilled: Size = 0 }

// `big_comb_taken` counts the grubs from the big comb, which never runs out. `stocks` has each
// small comb that was ever hung. `call_steps` is what's left of a call back to work, or 0 if
// there's none.
pub type Colony {
  pub readonly roles: Roles,
  pub readonly grips: List<Grip> = [],
  pub readonly depths: Depths,
  pub readonly stocks: List<Stock> = [],
  pub readonly big_comb_taken: Size = 0,
  pub readonly heap: Size = 0,
  pub readonly eaten: Size = 0,
  pub readonly spilled: Size = 0,
  pub readonly call_steps: Size = 0,
}
  // Nothing floats. A chain of grips joins each bridge ant to a twig, nobody else is part of such a
  // chain, and each walker stands on a twig or on a bridge ant.
  claim every id in 0..ant_count { (@roles[id] is :bridge) == (@depths[id] > 0) }
  claim every id in 0..ant_count {
    if @depths[id] > 0 {
      any grip in @grips { holds_up(grip, id, @depths) }
    }
  }
  claim every grip in @grips {
    @roles[grip.ant] is :bridge and bears_weight(grip.hold, @roles)
  }
  claim every role in @roles {
    if role is :walker(on, _) { bears_weight(on, @roles) }
  }
  // An ant's depth is the length of its shortest chain, whichever way the bridge was built.
  claim every grip in @grips { is_counted(grip, @depths) }
  // A small comb gives 80 grubs, no more, and every grub that has left any comb is somewhere.
  claim every stock in @stocks { stock.left + stock.taken + stock.spilled == 80 }
  claim @big_comb_taken + @stocks.sum(stock => 80 - stock.left)
    == @roles.count(is_carrier) + @heap + @eaten + @spilled
  // These bind a method that's added later too. Only force makes an ant fall, or takes a bridge ant
  // from under a walker.
  claim every method except [tear] {
    every id, was in old @roles { was is :fallen or @roles[id] is not :fallen }
  }
  claim every method except [tear] {
    every was in old @roles {
      if was is :walker(on, _) { bears_weight(on, @roles) }
    }
  }
  // A grip lasts until it's let go or torn.
  claim every method except [let_go, tear] {
    every grip in old @grips { @grips.has(grip) }
  }
  claim every method except [deliver, eat] { @heap == old @heap }
  claim every method except [hang_comb, take_from_small_comb, drop_comb] { @stocks == old @stocks }
  // A comb that's empty or has dropped never gives another grub.
  claim every method {
    every comb, was in old @stocks { was.left > 0 or @stocks.get(comb) == was }
  }
  // No ant joins a bridge during a call, and only time ends one.
  claim every method {
    if old @call_steps > 0 {
      every id, was in old @roles { was is :bridge or @roles[id] is not :bridge }
    }
  }
  claim every method except [call_back, count_down] { @call_steps == old @call_steps }

pub fn is_carrier(role: Role) -> Bool { role is :walker(_, true) }

// The claims go by `bears_weight` and the code by `is_firm`, so that one slip can't change both.
spec fn bears_weight(foothold: Foothold, roles: Roles) -> Bool {
  if foothold is :ant(id) { roles[id] is :bridge } else { true }
}

fn is_firm(foothold: Foothold, depths: Depths) -> Bool {
  match foothold {
    :twig(_) => true
    :ant(id) => depths[id] > 0
  }
}

// Each ant starts out on the knot that's listed for it, with nothing in its jaws.
pub fn Colony.new(knots: [Size]) -> Colony {
  require knots.size == ant_count

  claim every id, knot in knots { result.roles[id] == :walker(:twig(knot), false) }
  claim result.big_comb_taken == 0 and result.stocks.is_empty() and result.call_steps == 0

  Colony {
    roles: knots.map(knot => Role.walker(:twig(knot), false)),
    depths: List.filled(ant_count, 0),
  }
}

pub fn Colony.census(self) -> Census {
  claim result.walkers + result.bridge + result.fallen == ant_count
  claim result.bridge == @roles.count(role => role is :bridge)
  claim result.fallen == @roles.count(role => role is :fallen)

  var census = Census { walkers: 0, bridge: 0, fallen: 0 }
  for counted, role in @roles {
    invariant census.walkers + census.bridge + census.fallen == counted

    match role {
      :walker(_, _) => census.walkers += 1
      :bridge => census.bridge += 1
      :fallen => census.fallen += 1
    }
  }

  census
}

// Whether every ant but this one is doing just what it was.
spec fn others_are_unchanged(before: Roles, after: Roles, id: AntId) -> Bool {
  every other in 0..ant_count { other == id or after[other] == before[other] }
}

// ## Walking

// Moves a walker, or puts a fallen ant back on its feet. It refuses a step into thin air.
pub fn Colony.step(edit self, id: AntId, onto: Foothold) -> Bool {
  claim others_are_unchanged(old @roles, @roles, id)
  claim identical(self, Colony { ..old self, roles: @roles })
  claim result == (old @roles[id] is not :bridge and bears_weight(onto, old @roles))
  claim if result {
    @roles[id] == :walker(onto, is_carrier(old @roles[id]))
  } else {
    identical(self, old self)
  }

  if @roles[id] is :bridge or not is_firm(onto, @depths) { return false }
  @roles[id] = :walker(onto, is_carrier(@roles[id]))
  true
}

// ## Food

pub fn Colony.take_from_big_comb(edit self, id: AntId) {
  claim others_are_unchanged(old @roles, @roles, id)
  claim if old @roles[id] is :walker(on, false) {
    @roles[id] == :walker(on, true)
      and @big_comb_taken == old @big_comb_taken + 1
      and identical(self, Colony { ..old self, roles: @roles, big_comb_taken: @big_comb_taken })
  } else {
    identical(self, old self)
  }

  :walker(on, false) = @roles[id] else return
  @roles[id] = :walker(on, true)
  @big_comb_taken += 1
}

pub fn Colony.deliver(edit self, id: AntId) {
  claim others_are_unchanged(old @roles, @roles, id)
  claim @heap == old @heap + (if is_carrier(old @roles[id]) { 1 } else { 0 })
  claim if old @roles[id] is :walker(on, true) {
    @roles[id] == :walker(on, false)
      and identical(self, Colony { ..old self, roles: @roles, heap: @heap })
  } else {
    identical(self, old self)
  }

  :walker(on, true) = @roles[id] else return
  @roles[id] = :walker(on, false)
  @heap += 1
}

pub fn Colony.eat(edit self) {
  claim @heap == max(old @heap - 1, 0)
  claim identical(self, Colony { ..old self, heap: @heap, eaten: @eaten })

  if @heap == 0 { return }
  @heap -= 1
  @eaten += 1
}

// ## Small combs

// Returns the new comb's place in `stocks`.
pub fn Colony.hang_comb(edit self) -> Size {
  claim result == old @stocks.size
  claim @stocks == old @stocks + [Stock { left: 80, taken: 0, spilled: 0 }]
  claim identical(self, Colony { ..old self, stocks: @stocks })

  @stocks.push(Stock {})
  @stocks.size - 1
}

spec fn other_stocks_are_unchanged(before: [Stock], after: [Stock], comb: Size) -> Bool {
  after.size == before.size and every other, was in before { other == comb or after[other] == was }
}

pub fn Colony.take_from_small_comb(edit self, id: AntId, comb: Size) {
  require comb < @stocks.size

  spec was = old @stocks[comb]

  claim others_are_unchanged(old @roles, @roles, id)
  claim other_stocks_are_unchanged(old @stocks, @stocks, comb)
  claim if old @roles[id] is :walker(on, false) and was.left > 0 {
    @roles[id] == :walker(on, true)
      and @stocks[comb].left == was.left - 1
      and @stocks[comb].taken == was.taken + 1
      and identical(self, Colony { ..old self, roles: @roles, stocks: @stocks })
  } else {
    identical(self, old self)
  }

  :walker(on, false) = @roles[id] else return
  if @stocks[comb].left == 0 { return }
  @roles[id] = :walker(on, true)
  @stocks[comb].left -= 1
  @stocks[comb].taken += 1
}

// The grubs that are still in it are spilled, and carriers keep theirs.
pub fn Colony.drop_comb(edit self, comb: Size) {
  require comb < @stocks.size

  claim other_stocks_are_unchanged(old @stocks, @stocks, comb)
  claim @stocks[comb].left == 0 and @stocks[comb].taken == old @stocks[comb].taken
  claim @spilled == old @spilled + old @stocks[comb].left
  claim identical(self, Colony { ..old self, stocks: @stocks, spilled: @spilled })

  edit stock = @stocks[comb]
  @spilled += stock.left
  stock.spilled += stock.left
  stock.left = 0
}

// ## Calls

pub fn Colony.is_called(self) -> Bool { @call_steps > 0 }

// Whether any call is this many steps shorter, and no ant has joined a bridge if there was one.
pub spec fn heeds_call(before: Colony, after: Colony, steps: Int) -> Bool {
  after.call_steps == max(before.call_steps - steps, 0) and every id in 0..ant_count {
    if before.call_steps > 0 and after.roles[id] is :bridge { before.roles[id] is :bridge }
  }
}

// A second call doesn't lengthen the first.
pub fn Colony.call_back(edit self) {
  claim @call_steps == (if old @call_steps > 0 { old @call_steps } else { 10 * 60 })
  claim identical(self, Colony { ..old self, call_steps: @call_steps })

  if not @is_called() { @call_steps = steps_in_a_call }
}

pub fn Colony.count_down(edit self) {
  claim @call_steps == max(old @call_steps - 1, 0)
  claim identical(self, Colony { ..old self, call_steps: @call_steps })

  if @is_called() { @call_steps -= 1 }
}

// ## Bridges

// What a bridge ant has hold of.
pub fn Colony.held_by(self, id: AntId) -> List<Foothold> {
  claim every hold: Foothold {
    result.has(hold)
      == (@grips.has(Grip { ant: id, hold })
        or (hold is :ant(other) and @grips.has(Grip { ant: other, hold: :ant(id) })))
  }

  @grips
    .filter(grip => grip.involves(id))
    .map(grip => if grip.ant == id { grip.hold } else { :ant(grip.ant) })
}

// A walker grips what it stands on, and becomes part of a bridge. It has to drop any food first.
// It's refused during a call.
pub fn Colony.lock(edit self, id: AntId) {
  claim others_are_unchanged(old @roles, @roles, id)
  claim if old @roles[id] is :walker(on, _) and old @call_steps == 0 {
    @roles[id] is :bridge and @grips == old @grips + [Grip { ant: id, hold: on }]
  } else {
    identical(self, old self)
  }

  claim @big_comb_taken == old @big_comb_taken and @eaten == old @eaten

  if @is_called() { return }
  :walker(on, is_laden) = @roles[id] else return
  if is_laden { @spilled += 1 }
  @roles[id] = :bridge
  @depths[id] = if on is :ant(bearer) { @depths[bearer] + 1 } else { 1 }
  @grips.push(Grip { ant: id, hold: on })
}

// A bridge ant takes hold of one more thing.
pub fn Colony.grab(edit self, grip: Grip) {
  spec can_hold = old @roles[grip.ant] is :bridge and bears_weight(grip.hold, old @roles)

  claim if can_hold { @grips == old @grips + [grip] } else { @grips == old @grips }
  claim identical(self, Colony { ..old self, grips: @grips, depths: @depths })

  if @roles[grip.ant] is not :bridge or not is_firm(grip.hold, @depths) { return }
  @grips.push(grip)
  @depths = find_depths(@grips)
}

// Whether these depths show a chain of grips from each other bridge ant to a twig, and none of
// those chains passes through this ant.
spec fn can_do_without(colony: Colony, id: AntId, depths: Depths) -> Bool {
  are_borne_out(depths, colony.grips) and every other in 0..ant_count {
    (depths[other] > 0) == (other != id and colony.roles[other] is :bridge)
  }
}

// A bridge ant chooses to let go, and to step onto something else. It returns whether it did.
pub fn Colony.let_go(edit self, id: AntId, onto: Foothold) -> Bool {
  spec is_stood_on = any role in old @roles { role is :walker(on, _) and on == :ant(id) }
  spec is_spare = any depths: Depths { can_do_without(old self, id, depths) }
  spec has_footing = onto != :ant(id) and bears_weight(onto, old @roles)

  claim if is_stood_on { not result }
  claim result == (old @roles[id] is :bridge and has_footing and is_spare and not is_stood_on)

  // It never drops an ant that hangs from it either.
  claim others_are_unchanged(old @roles, @roles, id)
  claim if result { @roles[id] == :walker(onto, false) } else { identical(self, old self) }

  // The other ants keep their grips, and no food moves.
  claim if result {
    @grips == (old @grips).filter(grip => grip.ant != id and grip.hold != :ant(id))
  }

  claim identical(self, Colony { ..old self, roles: @roles, grips: @grips, depths: @depths })

  if @roles[id] is not :bridge { return false }
  grips = @grips.filter(grip => not grip.involves(id))
  depths = find_depths(grips)
  if not is_firm(onto, depths) { return false }
  for other in 0..ant_count {
    if other != id and is_cut_off(other, @roles[other], depths) { return false }
  }

  @roles[id] = :walker(onto, false)
  (@grips, @depths) = (grips, depths)
  true
}

// These grips are torn by force. Every ant that this cuts off from the twigs falls, and so does the
// food that it carries.
pub fn Colony.tear(edit self, torn: [Grip]) {
  spec spared = (old @grips).filter(grip => not torn.has(grip))

  claim every id, was in old @roles { @roles[id] == was or @roles[id] is :fallen }
  claim every grip in spared { @grips.has(grip) or @roles[grip.ant] is :fallen }
  claim every grip in @grips { spared.has(grip) }

  // Nobody falls who still has hold of a twig or of an ant that stays up, or who stands on one.
  claim every grip in spared {
    (@roles[grip.ant] is :bridge) == bears_weight(grip.hold, @roles)
  }

  claim every id, was in old @roles {
    if was is :walker(on, _) and bears_weight(on, @roles) { @roles[id] == was }
  }

  // So the food that's no longer carried can only have been spilled.
  claim @big_comb_taken == old @big_comb_taken and @heap == old @heap and @eaten == old @eaten

  grips = @grips.filter(grip => not torn.has(grip))
  depths = find_depths(grips)
  for id in 0..ant_count {
    if not is_cut_off(id, @roles[id], depths) { continue }
    if is_carrier(@roles[id]) { @spilled += 1 }
    @roles[id] = :fallen
  }

  @grips = grips.filter(grip => depths[grip.ant] > 0)
  @depths = depths
}

fn is_cut_off(id: AntId, role: Role, depths: Depths) -> Bool {
  match role {
    :walker(on, _) => not is_firm(on, depths)
    :bridge => depths[id] <= 0
    :fallen => false
  }
}
