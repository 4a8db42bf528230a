// The column of ants. Its Colony says what each ant is doing, and this adds where each one is.
import random { Rng }
import shading { Vec2, vec2 }
import ../rules/colony { Colony }
import ../rules/support { AntId, Foothold, ant_count }
import ./building { Temper }
import ./chains
import ./falling { Spill }
import ./stage { between, tick }
import ./tangle { Tangle }
import ./trails { Trails, survey }
import ./walking

const steps_between_surveys = 15

// On average, a grub lies in the heap for this many seconds before it's eaten. So the heap's size
// follows the rate at which food has lately been arriving.
const seconds_in_heap: F32 = 45

pub data Ant {
  at: Vec2,
  velocity: Vec2 = Vec2.zero(),
  heading: Vec2 = vec2(1, 0),
  // A walker is `offset` away from what it stands on, and is making for `aim`. A bridge ant strains
  // toward its aim, unless that's itself.
  offset: Vec2 = Vec2.zero(),
  aim: Foothold,
  // The angle round a twig at which it likes to walk, and how large and how quick it is, where 1
  // is usual.
  lane: F32,
  size: F32,
  pace: F32,
  // The angle that it's at now, and how far its body is from the middle of what it walks on.
  roll: F32 = 0,
  lift: F32 = 0,
  // How far its body trails behind, just after it has reached for a place in a bridge.
  lag: Vec2 = Vec2.zero(),
  // The angle that its legs have reached in their cycle.
  gait: F32 = 0,
  // How much of its speed it's losing, from 0 to 1.
  slowed: F32 = 0,
  // The seconds for which it has waited at a gap or lain on the ground, and the steps that it will
  // take back from a gap.
  waited: F32 = 0,
  retreat: Int = 0,
  // How many ants a second have lately been walking over it, and how many are on it now.
  footsteps: F32 = 0,
  riders: Int = 0,
  // This eases to 1 while it's in a bridge, and back to 0 afterward.
  flush: F32 = 0,
}

pub fn Ant.body(self) -> Vec2 {
  @at + @lag + @heading.perpendicular() * (@roll.sin() * @lift)
}

pub data Column {
  colony: Colony,
  ants: List<Ant>,
  trails: Trails,
  temper: Temper,
  rng: Rng,
  spills: List<Spill> = [],
  steps: Int = 0,
  hunger: F32 = 0,
}

// The ants start out spread along the trail, and half of them have food.
pub fn Column.new(tangle: Tangle, seed: Int, temper: Temper = :shrewd) -> Column {
  var rng = random.new(seed)
  trails = survey(tangle, [], temper.gap_toll)
  route = knots_on_trail(tangle, trails)
  knots = List.filled_by(ant_count, _ => route[rng.below(route.size)])
  ants = knots.map(knot => Ant {
    at: tangle.knots[knot].at,
    aim: :twig(knot),
    lane: between(edit rng, -1.7, 1.7),
    size: 0.88 + between(edit rng, 0, 1).powi(5) * 0.4,
    pace: between(edit rng, 0.75, 1.25),
  })

  var colony = Colony(knots)
  for id in 0..ant_count by 2 { colony.pick_up(id) }
  Column { colony, ants, trails, temper, rng }
}

fn knots_on_trail(tangle: Tangle, trails: Trails) -> List<Size> {
  var route: List<Size> = [tangle.food_knot], knot = tangle.home_knot
  while knot != tangle.food_knot {
    route.push(knot)
    knot = trails.way(knot, :food).next
  }

  route
}

pub fn Column.place_of(self, foothold: Foothold, tangle: Tangle) -> Vec2 {
  match foothold {
    :twig(knot) => tangle.knots[knot].at
    :ant(id) => @ants[id].at
  }
}

pub fn Column.bridge_ids(self) -> List<AntId> {
  var ids = List<AntId>()
  for id in 0..ant_count {
    if @colony.roles[id] is :bridge { ids.push(id) }
  }

  ids
}

// How many walkers share a foothold. A twig has room for all, so there each feels alone.
pub fn Column.crowd_on(self, foothold: Foothold) -> Int {
  if foothold is :ant(id) { max(@ants[id].riders, 1) } else { 1 }
}

// An ant that has just become a walker sets off from where it is.
pub fn Column.set_down(edit self, id: AntId, on: Foothold, tangle: Tangle) {
  offset = @ants[id].at - @place_of(on, tangle)
  @ants[id] = Ant { ..@ants[id], offset, aim: on, waited: 0, retreat: 0 }
}

pub fn Column.step(edit self, tangle: Tangle) {
  @steps += 1
  if @steps % steps_between_surveys == 0 {
    @trails = survey(tangle, @bridge_ids().map(id => (id, @ants[id].at)), @temper.gap_toll)
    building.reconsider(edit self, tangle)
  }

  @count_riders()
  falling.move_fallen(edit self, tangle)
  chains.hang(edit self, tangle)
  for id in 0..ant_count { walking.walk(edit self, tangle, id) }
  falling.snap_overstretched(edit self, tangle)
  for id, edit ant in @ants {
    ant.flush += (if @colony.roles[id] is :bridge { (1 - ant.flush) * 4 } else { -ant.flush })
      * tick
    ant.footsteps *= 1 - tick / building.memory
    ant.lag *= 1 - tick * 8
  }

  @feed_brood()
}

fn Column.count_riders(edit self) {
  for edit ant in @ants { ant.riders = 0 }
  for role in @colony.roles {
    if role is :walker(:ant(bearer), _) { @ants[bearer].riders += 1 }
  }
}

fn Column.feed_brood(edit self) {
  @hunger += F32(@colony.heap) * tick / seconds_in_heap
  if @hunger < 1 { return }
  @hunger -= 1
  @colony.eat()
}
