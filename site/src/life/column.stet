// The column of ants. Its Colony says what each ant is doing, and this adds where each one is.
import random { Rng }
import shading { Vec2 }
import ../rules/colony { Colony, heeds_call }
import ../rules/support { AntId, Foothold, ant_count }
import ../rules/timing { steps_a_second }
import ./ant { Ant }
import ./building { Temper }
import ./calls
import ./chains
import ./combs { SmallComb }
import ./cuts { Cuts }
import ./falling { Spill }
import ./stage { tick }
import ./tangle { Tangle }
import ./trails { Goal, Trails, survey }
import ./walking

const steps_between_surveys = steps_a_second / 4

// On average, a grub lies in the heap for this many seconds before it's eaten. So the heap's size
// follows the rate at which food has lately been arriving.
const seconds_in_heap: F32 = 45

// `small_combs` are those that still hang, and `husks` those that have lately dropped. `choices`
// counts the times that an ant has chosen a comb, and `hunger` counts up to the next grub that the
// brood will eat.
pub data Column {
  colony: Colony,
  ants: List<Ant>,
  trails: Trails,
  temper: Temper,
  rng: Rng,
  small_combs: List<SmallComb> = [],
  choices: Int = 0,
  husks: List<Spill> = [],
  spills: List<Spill> = [],
  cuts: Cuts = Cuts(),
  steps: Int = 0,
  hunger: F32 = 0,
}

// The ants start out spread along the trail, and half of them have food.
pub fn Column.new(tangle: Tangle, seed: Int, temper: Temper = :shrewd) -> Column {
  var rng = random.new(seed)
  trails = survey(tangle, [], temper.gap_toll)
  route = knots_on_trail(tangle, trails)
  knots = List.filled_by(ant_count, _ => route[rng.below(route.size)])
  ants = knots.map(knot => Ant(tangle.knots[knot].at, :twig(knot), edit rng))
  var colony = Colony(knots)
  for id in 0..ant_count by 2 { colony.take_from_big_comb(id) }
  Column { colony, ants, trails, temper, rng }
}

// The far end comes first, and then the rest from home on. Any order would do, but the ants' first
// places are drawn from this list, so another order would change every play.
fn knots_on_trail(tangle: Tangle, trails: Trails) -> List<Size> {
  knots = trails.route(tangle.home_knot, :big_comb).map(foothold => {
    :twig(knot) = foothold else panic("there are no bridges yet")
    knot
  })

  [tangle.big_comb_knot] + knots[..knots.size - 1]
}

pub fn Column.place_of(self, foothold: Foothold, tangle: Tangle) -> Vec2 {
  match foothold {
    :twig(knot) => tangle.knots[knot].at
    :ant(id) => @ants[id].at
  }
}

// The claims go by `place_in` and the code by `place_of`, so that one slip can't change both.
pub spec fn place_in(foothold: Foothold, ants: [Ant], tangle: Tangle) -> Vec2? {
  match foothold {
    :twig(knot) => tangle.knots.get(knot)?.at
    :ant(id) => ants.get(id)?.at
  }
}

pub fn Column.bridge_ids(self) -> List<AntId> {
  var ids = List<AntId>()
  for id in 0..ant_count {
    if @colony.roles[id] is :bridge { ids.push(id) }
  }

  ids
}

// Every comb that there is to raid, with the big one first.
pub fn Column.combs(self) -> List<Goal> {
  [Goal.big_comb] + @small_combs.map(comb => Goal.small_comb(comb.stock))
}

// How many walkers share a foothold. A twig has room for all, so there each feels alone.
pub fn Column.crowd_on(self, foothold: Foothold) -> Int {
  if foothold is :ant(id) { max(@ants[id].riders, 1) } else { 1 }
}

// An ant that has just become a walker sets off from where it is.
pub fn Column.set_down(edit self, id: AntId, on: Foothold, tangle: Tangle) {
  offset = @ants[id].at - @place_of(on, tangle)
  @ants[id] = Ant { ..@ants[id], offset, aim: on, waited: 0, retreat: 0 }
}

pub fn Column.lay_trails(edit self, tangle: Tangle) {
  (bearers, gap_toll) = (calls.usable_bridge_ids(self), calls.gap_toll(self))
  @trails = survey(tangle, bearers.map(id => (id, @ants[id].at)), gap_toll)
  for comb in @small_combs { @trails.branch_to(comb.stock, comb.knot, gap_toll) }
}

pub fn Column.step(edit self, tangle: Tangle) {
  claim every grip in @colony.grips { not falling.is_overstretched(grip, @ants, tangle) }
  claim heeds_call(old @colony, @colony, 1)

  @steps += 1

  // The twigs have moved since the last step. A grip that this has broken has to go before an ant
  // steps along it, or is flung by it.
  falling.snap_overstretched(edit self, tangle)
  is_survey_due = @steps % steps_between_surveys == 0
  if is_survey_due { @lay_trails(tangle) }
  if @colony.is_called() {
    calls.melt(edit self, tangle)
  } else if is_survey_due {
    building.reconsider(edit self, tangle)
  }

  @count_riders()
  falling.move_fallen(edit self, tangle)
  chains.hang(edit self, tangle)
  for id in 0..ant_count {
    invariant heeds_call(old @colony, @colony, 0)

    walking.walk(edit self, tangle, id)
  }

  falling.snap_overstretched(edit self, tangle)
  combs.age(edit self, tangle)
  for id, edit ant in @ants { ant.settle(@colony.roles[id] is :bridge) }
  @feed_brood()
  @cuts.step()
  @colony.count_down()
}

fn Column.count_riders(edit self) {
  for edit ant in @ants { ant.riders = 0 }
  for role in @colony.roles {
    if role is :walker(:ant(bearer), _) { @ants[bearer].riders += 1 }
  }
}

fn Column.feed_brood(edit self) {
  @hunger += F32(@colony.heap) * tick / seconds_in_heap
  if @hunger < 1 { return }
  @hunger -= 1
  @colony.eat()
}
