// The scent trails, which tell an ant how far each foothold is from each comb and from home.
import shading { Vec2 }
import ../rules/support { AntId, Foothold, ant_count }
import ./tangle { Tangle }

// A walker can step between two footholds if their reaches meet. Legs give an ant the longer one.
pub const knot_reach: F32 = 1.3
pub const ant_reach: F32 = 2.55

pub const unreached: F32 = 1e9

// With this toll, any way round is better than a gap.
pub const last_resort: F32 = 1000

// A small comb goes by its place in the colony's stocks.
pub type Goal = big_comb | small_comb(stock: Size) | home

// The best way from a stop to a goal: how much effort it takes, and which stop comes next.
pub data Way { effort: F32, next: Size }

// `neighbors` are the stops that are one step away.
pub data Stop { foothold: Foothold, at: Vec2, reach: F32, neighbors: List<Size> = [] }

// The stop at which a goal is, and the way there from each stop.
data Scent { source: Size, ways: List<Way> }

// The stops are the knots, in order, and then the bridge ants.
pub type Trails {
  pub readonly stops: List<Stop>,
  ant_stops: List<Size?>,
  big_comb: Scent,
  home: Scent,
  small_combs: Map<Size, Scent> = Map(),
}

// `gap_toll` is added to the effort of each gap, so the higher it is, the further ants go round.
// Carriers never gamble on a gap, so it applies only on the way to a comb.
pub fn survey(tangle: Tangle, bridge_ants: [(AntId, Vec2)], gap_toll: F32) -> Trails {
  var stops = List<Stop>(), ant_stops: List<Size?> = List.filled(ant_count, none)
  for k, knot in tangle.knots {
    stops.push(Stop { foothold: :twig(k), at: knot.at, reach: knot_reach })
  }

  for (id, at) in bridge_ants {
    ant_stops[id] = stops.size
    stops.push(Stop { foothold: :ant(id), at, reach: ant_reach })
  }

  introduce_neighbors(edit stops)
  big_comb = scent_of(tangle.big_comb_knot, stops, gap_toll)
  home = scent_of(tangle.home_knot, stops, last_resort)
  Trails { stops, ant_stops, big_comb, home }
}

// Adds the branch to a small comb that hangs from this knot.
pub fn Trails.branch_to(edit self, stock: Size, knot: Size, gap_toll: F32) {
  @small_combs[stock] = scent_of(knot, @stops, gap_toll)
}

fn introduce_neighbors(edit stops: List<Stop>) {
  for a in 0..stops.size {
    (at, reach) = (stops[a].at, stops[a].reach)
    for b in 0..a {
      if (stops[b].at - at).length() > reach + stops[b].reach { continue }
      stops[a].neighbors.push(b)
      stops[b].neighbors.push(a)
    }
  }
}

// Two short steps are a little easier than one long one, so walkers don't skip over bridge ants.
pub fn step_effort(distance: F32) -> F32 { distance + distance * distance * 0.02 }

// Scent carries across a gap, but fades quickly. So a narrow gap is better than a long detour, and
// a wide one is tried only when there's no other way.
fn gap_effort(distance: F32) -> F32 { distance * distance * min(distance, 16) / 8 }

// This is Dijkstra's search. Every stop can be reached from every other, by a step or across a gap,
// so a plain scan for the nearest is quicker than a heap.
fn scent_of(goal: Size, stops: [Stop], gap_toll: F32) -> Scent {
  var ways = List.filled(stops.size, Way { effort: unreached, next: goal })
  var open: List<Size> = List.filled_by(stops.size, k => k), nearest = goal
  ways[goal].effort = 0
  while not open.is_empty() {
    next = open.swap_remove(nearest)
    (at, reach, effort_so_far) = (stops[next].at, stops[next].reach, ways[next].effort)
    var least = unreached
    for position, stop in open {
      distance = (stops[stop].at - at).length()
      is_step = distance <= reach + stops[stop].reach
      effort = effort_so_far
        + (if is_step { step_effort(distance) } else { gap_toll + gap_effort(distance) })
      if effort < ways[stop].effort { ways[stop] = Way { effort, next } }
      if ways[stop].effort < least { (nearest, least) = (position, ways[stop].effort) }
    }
  }

  Scent { source: goal, ways }
}

// This is none for an ant that wasn't in a bridge at the time of the survey.
pub fn Trails.stop_at(self, foothold: Foothold) -> Size? {
  match foothold {
    :twig(knot) => knot
    :ant(id) => @ant_stops[id]
  }
}

fn Trails.scent(self, goal: Goal) -> read Scent {
  match goal {
    :big_comb => @big_comb
    :small_comb(stock) => @small_combs.get(stock) else panic("no ant makes for a comb that's gone")
    :home => @home
  }
}

pub fn Trails.knot_of(self, goal: Goal) -> Size { @scent(goal).source }

pub fn Trails.way(self, stop: Size, goal: Goal) -> Way { @scent(goal).ways[stop] }

// Each foothold on the best way from a stop to a goal, with both its ends.
pub fn Trails.route(self, from: Size, goal: Goal) -> List<Foothold> {
  var route: List<Foothold> = [@stops[from].foothold], stop = from
  while stop != @knot_of(goal) {
    stop = @way(stop, goal).next
    route.push(@stops[stop].foothold)
  }

  route
}

// If the way on from this stop is through the air, this is the foothold on the far side.
pub fn Trails.across_gap(self, stop: Size, goal: Goal) -> Foothold? {
  next = @way(stop, goal).next
  if next == stop or @stops[stop].neighbors.has(next) { none } else { @stops[next].foothold }
}

// The effort of the best trail from home to a comb that passes this stop.
pub fn Trails.effort_through(self, stop: Size, comb: Goal = :big_comb) -> F32 {
  @way(stop, comb).effort + @way(stop, :home).effort
}

// How much easier a trail to this comb would be over a new bridge ant in this spot, than the best
// that passes within its reach now. It's negative if the new one would be harder.
pub fn Trails.saving_at(self, spot: Vec2, comb: Goal) -> F32 {
  var to_comb = unreached, to_home = unreached, best_now = unreached
  for k, stop in @stops {
    distance = (stop.at - spot).length()
    if distance > stop.reach + ant_reach { continue }
    to_comb = min(to_comb, @way(k, comb).effort + step_effort(distance))
    to_home = min(to_home, @way(k, :home).effort + step_effort(distance))
    best_now = min(best_now, @effort_through(k, comb: comb))
  }

  best_now - to_comb - to_home
}

// Whether there's no way to walk from a comb to home.
pub fn Trails.is_broken(self, comb: Goal = :big_comb) -> Bool {
  @way(@knot_of(comb), :home).effort >= last_resort
}

// This is nearly 1 if the trail from a comb is a straight line, and a half if it's twice as long.
pub fn Trails.straightness(self, comb: Goal) -> F32 {
  start = @knot_of(comb)
  (@stops[start].at - @stops[@home.source].at).length() / @way(start, :home).effort
}
