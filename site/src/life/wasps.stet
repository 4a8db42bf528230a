// The wasps, who hang a small comb away from the trail when there has been none for a while.
import random { Rng }
import shading { Vec2 }
import ../rules/timing { steps_a_second }
import ./column { Column }
import ./geometry { distance_to_line }
import ./stage
import ./tangle { Tangle }

// They wait for this long, and then keep looking until there's a place.
const waiting_steps = 40 * steps_a_second
const steps_between_looks = steps_a_second / 4

const distance_from_trail: F32 = 15

pub type Wasps { is_on: Bool = false, steps_waited: Int = 0, rng: Rng }

pub fn Wasps.new(seed: Int) -> Wasps { Wasps { rng: random.new(seed) } }

pub fn Wasps.switch(edit self, is_on: Bool) {
  @is_on = is_on
  if not is_on { @steps_waited = 0 }
}

// Returns the knot that they hang a comb from in this step, if they do.
pub fn Wasps.step(edit self, column: Column, tangle: Tangle) -> Size? {
  claim result is none or (old @is_on and column.small_combs.is_empty())
  claim result is none or old @steps_waited + 1 >= 40 * 60

  @steps_waited = if @is_on and column.small_combs.is_empty() { @steps_waited + 1 } else { 0 }
  if @steps_waited < waiting_steps or @steps_waited % steps_between_looks != 0 { return none }

  knots = quiet_knots(column, tangle)
  if knots.is_empty() { return none }
  @steps_waited = 0
  knots[@rng.below(knots.size)]
}

// The trail out to the big comb may differ from the one back, so they keep away from both.
fn quiet_knots(column: Column, tangle: Tangle) -> List<Size> {
  round_trip = column.trails.route(tangle.home_knot, :big_comb)
    + column.trails.route(tangle.big_comb_knot, :home)
  trail = round_trip.map(foothold => column.place_of(foothold, tangle))
  var knots = List<Size>()
  for k, knot in tangle.knots {
    if tangle.twigs[knot.twig].is_fixed or not stage.has(knot.at) { continue }
    if is_far_from(trail, knot.at) { knots.push(k) }
  }

  knots
}

fn is_far_from(trail: [Vec2], place: Vec2) -> Bool {
  for k in 1..trail.size {
    if distance_to_line(place, trail[k - 1], trail[k]) < distance_from_trail { return false }
  }

  true
}
