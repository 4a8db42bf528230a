import random
import shading { direction, vec2 }
import ../rules/support { AntId }
import ./audit { Blow }
import ./audited
import ./building { Temper }
import ./column { Column }
import ./plays { expect_same_life, run_for, run_steps, swipe_and_release }
import ./stage { between }
import ./tangle { Tangle }
import ./world { World }

fn tear_at(at: Vec2) -> Tear {
  Tear { grip: Grip { ant: 0, hold: :ant(1) }, near: at - vec2(1, 0), far: at + vec2(2, 0) }
}

// A swipe goes down the stage at this x, and makes a tear halfway.
fn cut_down(edit cuts: Cuts, id: Int, x: F32) {
  cuts.follow(Swipe { id, path: [vec2(x, 0), vec2(x, 100)] }, [tear_at(vec2(x, 50))])
}

fn is_open(cuts: Cuts, x: F32, y: F32) -> Bool { cuts.lie_between(vec2(x - 1, y), vec2(x + 3, y)) }

fn wait_for(edit cuts: Cuts, steps: Int) {
  for _ in 0..steps { cuts.step() }
}

test "a cut reaches 8 units along its swipe, and not out to the side" {
  var cuts = Cuts()
  cut_down(edit cuts, 1, 70)
  expect is_open(cuts, 70, 42.1) and is_open(cuts, 70, 57.9)
  expect not is_open(cuts, 70, 41.9) and not is_open(cuts, 70, 58.1)
  expect not is_open(cuts, 71.1, 50)
}

test "each cut has its own three seconds" {
  var cuts = Cuts()
  cut_down(edit cuts, 1, 70)
  wait_for(edit cuts, 60)
  cut_down(edit cuts, 2, 75)
  for step in 60..300 {
    expect (is_open(cuts, 70, 50), is_open(cuts, 75, 50)) == (step < 180, step < 240)
    cuts.step()
  }
}

test "each tear of a slow swipe has its own three seconds" {
  var cuts = Cuts()
  cuts.follow(Swipe { id: 1, path: [vec2(70, 0), vec2(70, 19)] }, [tear_at(vec2(70, 20))])
  wait_for(edit cuts, 60)
  cut_down(edit cuts, 1, 70)
  for step in 60..300 {
    expect (is_open(cuts, 70, 27), is_open(cuts, 70, 50)) == (step < 180, step < 240)
    cuts.step()
  }
}

test "a torn grip is known from either end, until its cut closes" {
  var cuts = Cuts()
  cut_down(edit cuts, 1, 70)
  expect cuts.have_torn(Grip { ant: 1, hold: :ant(0) })
  expect not cuts.have_torn(Grip { ant: 2, hold: :ant(0) })
  wait_for(edit cuts, 180)
  expect not cuts.have_torn(Grip { ant: 1, hold: :ant(0) })
}

test "a cut's marks lie along its open part, however many strokes the swipe took" {
  strokes = each(1, 7, 1000)
  var cuts = Cuts()
  path = List.filled_by(strokes + 1, k => vec2(70, F32(k) * 100 / F32(strokes)))
  cuts.follow(Swipe { id: 1, path }, [tear_at(vec2(70, 50.2))])
  for _ in 0..180 {
    expect cuts.marks().size == 40
    expect cuts.marks().all(mark => (mark.at.x - 70).abs() < 0.01 and 42.2 < mark.at.y < 58.2)
    cuts.step()
  }

  expect cuts.marks().is_empty()
}

// ## What a swipe tears, in a whole world

test "a pointer that isn't pressed cuts nothing, before a swipe or after one" {
  var world = World.under_way(1)
  before = copy world.column.colony
  if each(false, true) {
    world.press(vec2(80, 120))
    world.release()
  }

  for id in world.column.bridge_ids() { world.move_pointer(copy world.column.ants[id].at) }
  expect before.census().bridge > 10 and world.column.colony == before
}

test "a swipe through empty air changes nothing" {
  var untouched = World.under_way(1), world = copy untouched
  swipe_and_release(edit world, vec2(78, 0), vec2(78, 40))
  expect world.column.cuts == Cuts() and world.twin.cuts == Cuts()
  run_for(edit world, 10)
  run_for(edit untouched, 10)
  expect_same_life(world, untouched)
}

test "a swipe that goes round the bridges cuts nothing, until it turns through one" {
  var world = World.under_way(1)
  before = copy world.column.colony
  world.press(vec2(80, 120))
  for corner in [vec2(170, 120), vec2(170, -10), vec2(80, -10)] { world.move_pointer(corner) }
  expect world.column.colony == before

  world.move_pointer(vec2(80, 120))
  expect world.column.colony.grips.size < before.grips.size
}

test "a swipe cuts the twin's bridge too, so that the comparison stays fair" {
  var world = World.under_way(1)
  world.press(vec2(72, 30))
  for x in 72..86 {
    world.move_pointer(vec2(F32(x), if x % 2 == 0 { 70 } else { 30 }))
  }

  expect world.tally().census.fallen > 0 and world.twin.colony.census().fallen > 0
}

// Whether any grip has one end on each side of the line through these places.
fn is_joined_across(column: Column, tangle: Tangle, from: Vec2, to: Vec2) -> Bool {
  column.colony.grips.any(grip => {
    (near, far) = (column.ants[grip.ant].at, column.place_of(grip.hold, tangle))
    (to - from).cross(near - from) * (to - from).cross(far - from) < 0
  })
}

test "a swipe across the whole stage leaves nothing joined across it, at any angle or speed" {
  set_time_limit(180s)
  seed = each(0..3)
  var uncut = World.under_way(seed), rng = random.new(seed), cuts = 0
  for _ in 0..600 {
    // Small tugs keep some of the bridges stretched.
    knot = rng.below(uncut.tangle.knots.size)
    audited.press_knot_and_move(
      edit uncut,
      knot,
      uncut.tangle.knots[knot].at + direction(between(edit rng, 0, 7)) * 5,
    )
    run_steps(edit uncut, 3)

    var world = copy uncut
    middle = vec2(between(edit rng, 30, 130), between(edit rng, 20, 70))
    reach = direction(between(edit rng, 0, 7)) * 200
    (from, to, moves) = (middle - reach, middle + reach, [1, 20, 400][rng.below(3)])
    if is_joined_across(world.column, world.tangle, from, to) { cuts += 1 }
    world.press(from)
    for k in 1..=moves { world.move_pointer(from.mix(to, F32(k) / F32(moves))) }
    expect not is_joined_across(world.column, world.tangle, from, to)
    expect not is_joined_across(world.twin, world.tangle, from, to)
  }

  expect cuts > 100
}

// ## How long it stays cut

const cut_from: Vec2 = vec2(72, 100)
const cut_to: Vec2 = vec2(72, 0)

test "the long bridge stays cut for three seconds, and is then mended" {
  var world = World.under_way(1)
  expect is_joined_across(world.column, world.tangle, cut_from, cut_to)
  expect is_joined_across(world.twin, world.tangle, cut_from, cut_to)
  swipe_and_release(edit world, cut_from, cut_to)
  for _ in 0..180 {
    audited.run_steps(edit world, 1)
    expect not is_joined_across(world.column, world.tangle, cut_from, cut_to)
    expect not is_joined_across(world.twin, world.tangle, cut_from, cut_to)
  }

  run_for(edit world, 17)
  expect not world.column.trails.is_broken() and not world.twin.trails.is_broken()
}

// The first bridge ant to the right of the cut, and all those that it's joined to.
fn right_hand_part(column: Column) -> List<AntId> {
  first = column.bridge_ids()
      .filter(id => column.ants[id].at.x > cut_from.x)
      .min_by(id => column.ants[id].at.x)
    else panic("there's no such ant")
  var part: List<AntId> = [first], done = 0
  while done < part.size {
    for hold in column.colony.held_by(part[done]) {
      if hold is :ant(id) and not part.has(id) { part.push(id) }
    }

    done += 1
  }

  part
}

test "a second cut, a second or two after the first, drops the bridge with all that's on it" {
  set_time_limit(120s)
  delay = each(1, 2)
  var uncut = World.under_way(1), dropped_grubs = 0
  for _ in 0..30 {
    var world = copy uncut
    swipe_and_release(edit world, cut_from, cut_to)
    run_for(edit world, delay)
    before = copy world.column
    part = right_hand_part(before)
    for grip in before.colony.grips {
      :twig(knot) = grip.hold else continue
      if not part.has(grip.ant) { continue }
      expect world.tangle.knots[knot].at.x > cut_from.x
      middle = before.ants[grip.ant].at.mix(world.tangle.knots[knot].at, 0.5)
      swipe_and_release(edit world, vec2(middle.x, 100), middle)
    }

    var grubs = 0
    for id, role in before.colony.roles {
      :walker(:ant(bearer), is_laden) = role else continue
      if not part.has(bearer) { continue }
      expect world.column.colony.roles[id] is :fallen
      if is_laden { grubs += 1 }
    }

    census = world.tally().census
    expect part.size >= 3 and part.all(id => world.column.colony.roles[id] is :fallen)
    expect world.column.spills.size >= before.spills.size + grubs
    expect census.walkers + census.bridge + census.fallen == 140
    dropped_grubs += grubs
    run_steps(edit uncut, 37)
  }

  expect dropped_grubs > 0
}

// What one swipe has done to one column, as seen from outside. Each tear has its step.
data Wound { strokes: List<Blow> = [], tears: List<(Vec2, Int)> = [] }

fn Wound.deepen(edit self, blow: Blow, column: Column, tangle: Tangle) {
  @strokes.push(blow)
  for grip in column.colony.grips {
    if blow.margin(grip, column, tangle) > -audit.rounding { continue }
    @tears.push((blow.tear_in(grip, column, tangle), column.steps))
  }
}

// For each grip that this step took across the swipe, the ages of the tears within 8 units of it.
fn Wound.ages_mended(self, before: Column, after: Column, tangle: Tangle) -> List<Int> {
  audit.new_crossings(before, after, tangle, @strokes).flat_map(
    crossing => @tears
      .filter(((at, _)) => (at - crossing).length() < 8 - audit.rounding)
      .map(((_, step)) => after.steps - step)
  )
}

test "no grip is taken across a cut for three seconds, however quick, slow or shaky the swipe" {
  set_time_limit(300s)
  seed = each(0..3)
  var uncut = World.under_way(seed), rng = random.new(seed), ages = List<Int>()
  for _ in 0..60 {
    run_for(edit uncut, 1)
    var world = copy uncut, wound = Wound {}, twin_wound = Wound {}
    world.set_temper(Temper.all[rng.below(3)])
    bridge = world.column.bridge_ids()
    middle = world.column.ants[bridge[rng.below(bridge.size)]].at
    reach = direction(between(edit rng, 0, 7)) * between(edit rng, 6, 30)
    moves = [1, 10, 150][rng.below(3)]
    var from = middle - reach
    if world.tangle.pick(from) is not none { continue }

    for k in 0..moves + 240 {
      if k <= moves {
        shake = direction(between(edit rng, 0, 7)) * 0.3
        to = if k == 0 { from } else { middle + reach * (F32(2 * k) / F32(moves) - 1) + shake }
        wound.deepen(Blow { from, to, radius: 1.8 }, world.column, world.tangle)
        twin_wound.deepen(Blow { from, to, radius: 1.8 }, world.twin, world.tangle)
        if k == 0 { world.press(to) } else { world.move_pointer(to) }
        from = to
      } else {
        world.release()
      }

      before = copy world
      world.step()
      ages.append(wound.ages_mended(before.column, world.column, world.tangle))
      ages.append(twin_wound.ages_mended(before.twin, world.twin, world.tangle))
    }
  }

  // Some are mended as soon as they may be, and ants take stock every 15 steps.
  expect ages.min() is some(soonest) and 180 < soonest <= 195
}

test "a swipe leaves the same cut, however many strokes it's heard in" {
  set_time_limit(120s)
  uncut = World.under_way(1)
  for x in 70..86 {
    var whole = copy uncut, world = copy uncut
    (from, to) = (vec2(F32(x), 100), vec2(F32(x), 0))
    swipe_and_release(edit whole, from, to)
    world.press(from)
    for k in 1..=128 { world.move_pointer(from.mix(to, F32(k) / 128)) }
    for y in 0..400 {
      (left, right) = (vec2(F32(x - 2), F32(y) / 4), vec2(F32(x + 2), F32(y) / 4))
      expect world.column.cuts.lie_between(left, right)
        == whole.column.cuts.lie_between(left, right)
    }
  }
}

test "drips and stretching leave no cut" {
  var world = World.under_way(1), most_fallen = 0
  if each(false, true) {
    world.change_weather()
  } else {
    audited.press_and_move(edit world, vec2(65, 54), vec2(20, 70))
  }

  for _ in 0..20 * 60 {
    world.step()
    most_fallen = max(most_fallen, world.tally().census.fallen)
    expect world.column.cuts == Cuts() and world.twin.cuts == Cuts()
  }

  expect most_fallen > 0
}
