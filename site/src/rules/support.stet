// Who holds on to what, and which ants that keeps in the air.

pub const ant_count = 140

pub type AntId = Int where 0 <= it < ant_count

// Something to stand on or hold: one of the knots that lie along the twigs, or an ant.
pub type Foothold = twig(knot: Size) | ant(id: AntId)

// Two ants that lock legs hold each other up, so it doesn't matter which of them is `ant`.
pub data Grip { ant: AntId, hold: Foothold }

// For each ant, the number of grips in its shortest chain to a twig, or 0 if there's no such chain.
pub type Depths = List<Int> where it.size == ant_count

pub fn Grip.involves(self, id: AntId) -> Bool { @ant == id or @hold == :ant(id) }

// Whether this grip joins the ant to a twig, or to an ant that's nearer to one. Depths can't go
// down for ever, so following such grips always ends at a twig.
pub spec fn holds_up(grip: Grip, id: AntId, depths: Depths) -> Bool {
  match grip.hold {
    :twig(_) => grip.ant == id
    :ant(other) => (grip.ant == id and 0 < depths[other] < depths[id])
      or (other == id and 0 < depths[grip.ant] < depths[id])
  }
}

// Whether each ant that has a depth really is joined to a twig by these grips.
pub spec fn are_borne_out(depths: Depths, grips: [Grip]) -> Bool {
  every id in 0..ant_count {
    if depths[id] > 0 {
      any grip in grips { holds_up(grip, id, depths) }
    }
  }
}

// Whether the depths allow for this grip: an ant on a twig is 1 deep, and two ants that hold each
// other differ by 1 at most. If that's so of every grip, no chain is shorter than its ant's depth.
pub spec fn is_counted(grip: Grip, depths: Depths) -> Bool {
  match grip.hold {
    :twig(_) => depths[grip.ant] == 1
    :ant(other) => -1 <= depths[grip.ant] - depths[other] <= 1
  }
}

// Whether the grip has one end that's held up and one that isn't.
pub spec fn is_lopsided(grip: Grip, depths: Depths) -> Bool {
  match grip.hold {
    :twig(_) => depths[grip.ant] <= 0
    :ant(other) => (depths[grip.ant] > 0) != (depths[other] > 0)
  }
}

// Whether an ant at this depth would be nearer to a twig by way of one at the bearer's.
fn gains_from(depth: Int, bearer: Int) -> Bool { bearer > 0 and (depth <= 0 or depth - 1 > bearer) }

// Whether the grip gives one of its ants a first chain, or a shorter one.
fn is_shortcut(grip: Grip, depths: Depths) -> Bool {
  match grip.hold {
    :twig(_) => depths[grip.ant] != 1
    :ant(other) =>
      gains_from(depths[grip.ant], depths[other]) or gains_from(depths[other], depths[grip.ant])
  }
}

spec fn unsupported(depths: Depths) -> Int { depths.count(depth => depth <= 0) }

// Support spreads out from the twigs until no grip offers an ant a better chain than it has.
pub fn find_depths(grips: [Grip]) -> Depths {
  // Together, these say that an ant has a depth exactly when a chain of grips joins it to a twig.
  claim are_borne_out(result, grips)
  claim every grip in grips { not is_lopsided(grip, result) }
  claim every chains: Depths {
    every id in 0..ant_count {
      if are_borne_out(chains, grips) and chains[id] > 0 { result[id] > 0 }
    }
  } by {
    misses_no_chain(grips, result, chains, id)
  }

  claim every grip in grips { is_counted(grip, result) }
  claim terminates

  var depths: Depths = List.filled(ant_count, 0)
  while grips.any(grip => is_shortcut(grip, depths)) {
    invariant every depth in depths { depth >= 0 }
    decreases (unsupported(depths), depths.sum())

    spec before = depths
    for tried, grip in grips {
      invariant every depth in depths { depth >= 0 }
      invariant unsupported(depths) < unsupported(before)
        or (unsupported(depths) == unsupported(before) and depths.sum() < before.sum())
        or (depths == before and every passed in grips[..tried] { not is_shortcut(passed, before) })

      if not is_shortcut(grip, depths) { continue }
      match grip.hold {
        :twig(_) => depths[grip.ant] = 1
        :ant(other) if gains_from(depths[grip.ant], depths[other]) =>
          depths[grip.ant] = depths[other] + 1
        :ant(other) => depths[other] = depths[grip.ant] + 1
      }
    }
  }

  depths
}

// If any chain at all joins an ant to a twig, then `find_depths` has found one.
pub proof fn misses_no_chain(grips: [Grip], found: Depths, chains: Depths, id: AntId) {
  require every grip in grips { not is_lopsided(grip, found) }
  require are_borne_out(chains, grips) and chains[id] > 0
  claim found[id] > 0
  decreases chains[id]

  prove every nearer in 0..ant_count {
    if 0 < chains[nearer] < chains[id] { found[nearer] > 0 }
  } by {
    misses_no_chain(grips, found, chains, nearer)
  }
}
