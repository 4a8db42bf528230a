import random { Rng }
import shading { Vec2, direction, vec2 }
import ../picture/comb { small_cells, stalks }
import ../rules/colony { Stock, is_carrier }
import ../rules/support { AntId, Foothold, ant_count }
import ./audit { Blow }
import ./audited
import ./cuts { Cuts }
import ./islands { ants_left_at, far_out, with_island }
import ./layout { is_loose, loose_knots, loose_place }
import ./mischief { Mischief, any_mischief, any_raiding_mischief, make_mischief, place_from }
import ./plays {
  drag_and_release, expect_same_life, move_evenly, rearranged, run_for, run_steps,
  swipe_and_release, with_wasps,
}
import ./stage { between }
import ./tangle { Knot }
import ./trails { Goal }

pub fn swipes_begun(world: World) -> Int { world.swipes }

test "a shower knocks ants down, and the column recovers when it has passed" {
  var world = World.under_way(each(0..3)), most_fallen = 0
  world.change_weather()
  for _ in 0..20 {
    run_for(edit world, 1)
    most_fallen = max(most_fallen, world.tally().census.fallen)
  }

  expect most_fallen > 0
  run_for(edit world, 30)
  expect world.weather.rain == 0 and world.weather.drips.is_empty()
  expect world.tally().census.fallen == 0 and not world.column.trails.is_broken()
}

test "a swipe cuts the twin's bridge too, so that the comparison stays fair" {
  var world = World.under_way(1)
  world.press(vec2(72, 30))
  for x in 72..86 {
    world.move_pointer(vec2(F32(x), if x % 2 == 0 { 70 } else { 30 }))
  }

  expect world.tally().census.fallen > 0 and world.twin.colony.census().fallen > 0
}

test "a pointer that isn't pressed cuts nothing, before a swipe or after one" {
  var world = World.under_way(1)
  before = copy world.column.colony
  if each(false, true) {
    world.press(vec2(80, 120))
    world.release()
  }

  for id in world.column.bridge_ids() { world.move_pointer(copy world.column.ants[id].at) }
  expect before.census().bridge > 10 and world.column.colony == before
}

test "a swipe that goes round the bridges cuts nothing, until it turns through one" {
  var world = World.under_way(1)
  before = copy world.column.colony
  world.press(vec2(80, 120))
  for corner in [vec2(170, 120), vec2(170, -10), vec2(80, -10)] { world.move_pointer(corner) }
  expect world.column.colony == before

  world.move_pointer(vec2(80, 120))
  expect world.column.colony.grips.size < before.grips.size
}

// ## Holding a twig

test "a press beside a twig doesn't move it" {
  var untouched = World.under_way(1), world = copy untouched
  world.press(vec2(113, 25))
  expect world.is_being_dragged()
  run_for(edit world, 1)
  world.release()
  run_for(edit untouched, 1)
  expect_same_life(world, untouched)
}

test "a twig that's taken hold of from beside it goes as far as the pointer does" {
  var world = World.under_way(1)
  held = world.tangle.pick(vec2(113, 25)) else panic("a twig is near there")
  was = world.tangle.knots[held].at
  world.press(vec2(113, 25))
  world.move_pointer(vec2(103, 25))
  run_for(edit world, 1)
  expect (world.tangle.knots[held].at - was - vec2(-10, 0)).length() < 0.5
  expect (world.tangle.knots[held].at - vec2(103, 25)).length() > 3
}

const high_up: Vec2 = vec2(111, 31)
const low_down: Vec2 = vec2(111, 88)

test "a twig that's pulled to the ground lies there, held or let go, until it's lifted" {
  var world = World.under_way(1)
  held = world.tangle.pick(high_up) else panic("a twig is near there")
  twig = world.tangle.knots[held].twig
  world.press(high_up)
  move_evenly(edit world, high_up, low_down, 120)
  for step in 0..6 * 60 {
    if step == 3 * 60 { world.release() }
    world.step()
    expect world.tangle.knots[held].at.y > 82
    if step > 30 {
      expect world.tangle.knots.all(knot => knot.twig != twig or knot.at.y > 79)
    }
  }

  place = copy world.tangle.knots[held].at
  world.press(place)
  move_evenly(edit world, place, place - vec2(0, 40), 120)
  run_for(edit world, 1)
  expect (world.tangle.knots[held].at - place + vec2(0, 40)).length() < 1
}

// ## Whatever the viewer does

test "no ant is ever far from what it holds, or under the ground" (seed: u8, deeds: [Mischief; 5]) {
  set_time_limit(180s)
  var world = World(seed)
  run_for(edit world, 3)
  for deed in deeds {
    make_mischief(edit world, deed)
    audited.run_steps(edit world, 45)
  }
}

test "no ant takes hold of a twig that has just been yanked away" {
  var world = World.under_way(each(0..3))
  for twig in 1..world.tangle.twigs.size {
    middle =
      copy world.tangle.knots.filter(knot => knot.twig == twig).min_by(knot => knot.offset.length())
    at = middle?.at else panic("every twig has knots")
    world.press(at)
    world.move_pointer(vec2(at.x + 20, 100))
    audited.run_steps(edit world, 400)
  }
}

fn yanked_after(steps: Int, knot: Int, to: Vec2) -> World {
  var world = World(1)
  run_steps(edit world, steps)
  audited.press_knot_and_move(edit world, knot, to)
  world
}

// These once sent one ant 8 units down, and another 450 to the right of the stage.
test "a yank doesn't fling ants into the ground, or far off the stage" {
  (steps, knot, to) = each((2190, 160, vec2(120, 90)), (2388, 68, vec2(150, 20)))
  var world = yanked_after(steps, knot, to)
  audited.run_steps(edit world, 60)
  expect world.column.ants.all(ant => -60 < ant.at.x < stage.size.x + 60)
}

// Ants let go on only one step in fifteen, so a few chosen moments would miss what happens then.
test "a yank may begin on any step" {
  set_time_limit(180s)
  seed = each(0..3)
  var calm = World(seed), rng = random.new(seed)
  for _ in 0..2400 {
    calm.step()
    var world = copy calm
    to = place_from(u8(rng.below(256)), u8(rng.below(256)))
    audited.press_knot_and_move(edit world, rng.below(calm.tangle.knots.size), to)
    audited.run_steps(edit world, if rng.chance(0.05) { 60 } else { 2 })
  }
}

// Whether any grip has one end on each side of the line through these places.
fn is_joined_across(column: Column, tangle: Tangle, from: Vec2, to: Vec2) -> Bool {
  column.colony.grips.any(grip => {
    (near, far) = (column.ants[grip.ant].at, column.place_of(grip.hold, tangle))
    (to - from).cross(near - from) * (to - from).cross(far - from) < 0
  })
}

test "a swipe across the whole stage leaves nothing joined across it, at any angle or speed" {
  set_time_limit(180s)
  seed = each(0..3)
  var uncut = World.under_way(seed), rng = random.new(seed), cuts = 0
  for _ in 0..600 {
    // Small tugs keep some of the bridges stretched.
    knot = rng.below(uncut.tangle.knots.size)
    audited.press_knot_and_move(
      edit uncut,
      knot,
      uncut.tangle.knots[knot].at + direction(between(edit rng, 0, 7)) * 5,
    )
    run_steps(edit uncut, 3)

    var world = copy uncut
    middle = vec2(between(edit rng, 30, 130), between(edit rng, 20, 70))
    reach = direction(between(edit rng, 0, 7)) * 200
    (from, to, moves) = (middle - reach, middle + reach, [1, 20, 400][rng.below(3)])
    if is_joined_across(world.column, world.tangle, from, to) { cuts += 1 }
    world.press(from)
    for k in 1..=moves { world.move_pointer(from.mix(to, F32(k) / F32(moves))) }
    expect not is_joined_across(world.column, world.tangle, from, to)
    expect not is_joined_across(world.twin, world.tangle, from, to)
  }

  expect cuts > 100
}

test "through minutes of mischief, each lost grip has a cause, and each fallen ant gets home" {
  set_time_limit(300s)
  seed = each(0..3)
  var world = World.under_way(seed), rng = random.new(seed)
  var steps_down = List.filled(ant_count, 0), falls = 0, lettings_go = 0
  for _ in 0..180 * 60 {
    if rng.chance(0.005) { make_mischief(edit world, any_mischief(edit rng)) }
    bridge = world.column.bridge_ids()
    audited.run_steps(edit world, 1)
    roles = world.column.colony.roles
    for id, edit steps in steps_down {
      steps = if roles[id] is :fallen { steps + 1 } else { 0 }
    }

    expect steps_down.all(steps => steps < 40 * 60)
    falls += steps_down.count(steps => steps == 1)
    lettings_go += bridge.count(id => roles[id] is :walker(_, _))
  }

  // The audit had something to look at.
  expect falls > 50 and lettings_go > 50
}

// Presses within 4.4 units of a loose twig, and returns the knot that this takes hold of.
fn press_near_twig(edit world: World, edit rng: Rng) -> (Size, Vec2) {
  loose = loose_knots(world.tangle)
  aside = direction(between(edit rng, 0, 7)) * between(edit rng, 0, 4.4)
  place = loose[rng.below(loose.size)].at + aside
  world.press(place)
  expect world.is_being_dragged()
  (world.tangle.pick(place) else panic("a twig is near there"), place)
}

test "a twig that's held by a still pointer is where it would have been untouched" {
  set_time_limit(180s)
  seed = each(0..6)
  var untouched = World(seed), rng = random.new(seed)
  for _ in 0..30 {
    var world = copy untouched
    (_, place) = press_near_twig(edit world, edit rng)
    for _ in 0..rng.between(1, 120) {
      world.move_pointer(place)
      world.step()
      untouched.step()
      expect_same_life(world, untouched)
    }

    // This leaves twigs in the wind, on the ground, and partly off the stage.
    if rng.chance(0.2) { untouched.change_weather() }
    audited.press_knot_and_move(
      edit untouched,
      rng.below(256),
      place_from(u8(rng.below(256)), u8(rng.below(256))),
    )
    run_for(edit untouched, 1)
    untouched.release()
  }
}

test "the place that's held goes as far as the pointer does, from where it would have been" {
  set_time_limit(180s)
  seed = each(0..6)
  var untouched = World(seed), rng = random.new(seed), free_moves = 0
  for _ in 0..30 {
    var world = copy untouched
    (held, place) = press_near_twig(edit world, edit rng)
    shift = direction(between(edit rng, 0, 7)) * [F32(0.2), 3, 30][rng.below(3)]
    world.move_pointer(place + shift)
    run_for(edit world, 1)
    run_for(edit untouched, 1)

    // The edges and the ground may stop it short, which tangle.tests checks.
    goal = untouched.tangle.knots[held].at + shift
    is_grounded = world.tangle.knots.any(
      knot => world.pointed_twig() == knot.twig and knot.at.y > stage.ground_y - 6
    )
    if is_grounded or not (2 < goal.x < 158 and goal.y > 4) { continue }
    expect (world.tangle.knots[held].at - goal).length() < 0.1
    free_moves += 1
  }

  expect free_moves > 15
}

test "left alone, the column keeps feeding its brood through rain and night" {
  set_time_limit(180s)
  var world = World.under_way(each(0..3)), dry_steps = world.steps, recoveries = 0
  for _ in 0..20 {
    var was_dry = false
    for step in 1..=30 * 60 {
      world.step()
      dry_steps = if world.weather.drips.is_empty() { dry_steps + 1 } else { -1 }
      if step == 25 * 60 { was_dry = world.weather.drips.is_empty() }
      if dry_steps == 15 * 60 {
        expect world.tally().census.bridge > 10
        recoveries += 1
      }
    }

    // A shower may knock down nearly every bridge, and the ants need a few seconds to rebuild.
    expect world.tally().heap > 60
    if was_dry { expect world.tally().census.bridge > 10 }
  }

  // That's one look after each shower.
  expect recoveries == 4
}

// ## Cuts

const cut_from: Vec2 = vec2(72, 100)
const cut_to: Vec2 = vec2(72, 0)

test "the long bridge stays cut for three seconds, and is then mended" {
  var world = World.under_way(1)
  expect is_joined_across(world.column, world.tangle, cut_from, cut_to)
  expect is_joined_across(world.twin, world.tangle, cut_from, cut_to)
  swipe_and_release(edit world, cut_from, cut_to)
  for _ in 0..180 {
    audited.run_steps(edit world, 1)
    expect not is_joined_across(world.column, world.tangle, cut_from, cut_to)
    expect not is_joined_across(world.twin, world.tangle, cut_from, cut_to)
  }

  run_for(edit world, 17)
  expect not world.column.trails.is_broken() and not world.twin.trails.is_broken()
}

// The first bridge ant to the right of the cut, and all those that it's joined to.
fn right_hand_part(column: Column) -> List<AntId> {
  first = column.bridge_ids()
      .filter(id => column.ants[id].at.x > cut_from.x)
      .min_by(id => column.ants[id].at.x)
    else panic("there's no such ant")
  var part: List<AntId> = [first], done = 0
  while done < part.size {
    for hold in column.colony.held_by(part[done]) {
      if hold is :ant(id) and not part.has(id) { part.push(id) }
    }

    done += 1
  }

  part
}

test "a second cut, a second or two after the first, drops the bridge with all that's on it" {
  set_time_limit(120s)
  delay = each(1, 2)
  var uncut = World.under_way(1), dropped_grubs = 0
  for _ in 0..30 {
    var world = copy uncut
    swipe_and_release(edit world, cut_from, cut_to)
    run_for(edit world, delay)
    before = copy world.column
    part = right_hand_part(before)
    for grip in before.colony.grips {
      :twig(knot) = grip.hold else continue
      if not part.has(grip.ant) { continue }
      expect world.tangle.knots[knot].at.x > cut_from.x
      middle = before.ants[grip.ant].at.mix(world.tangle.knots[knot].at, 0.5)
      swipe_and_release(edit world, vec2(middle.x, 100), middle)
    }

    var grubs = 0
    for id, role in before.colony.roles {
      :walker(:ant(bearer), is_laden) = role else continue
      if not part.has(bearer) { continue }
      expect world.column.colony.roles[id] is :fallen
      if is_laden { grubs += 1 }
    }

    census = world.tally().census
    expect part.size >= 3 and part.all(id => world.column.colony.roles[id] is :fallen)
    expect world.column.spills.size >= before.spills.size + grubs
    expect census.walkers + census.bridge + census.fallen == 140
    dropped_grubs += grubs
    run_steps(edit uncut, 37)
  }

  expect dropped_grubs > 0
}

test "a swipe through empty air changes nothing" {
  var untouched = World.under_way(1), world = copy untouched
  swipe_and_release(edit world, vec2(78, 0), vec2(78, 40))
  expect world.column.cuts == Cuts() and world.twin.cuts == Cuts()
  run_for(edit world, 10)
  run_for(edit untouched, 10)
  expect_same_life(world, untouched)
}

// What one swipe has done to one column, as seen from outside. Each tear has its step.
data Wound { strokes: List<Blow> = [], tears: List<(Vec2, Int)> = [] }

fn Wound.deepen(edit self, blow: Blow, column: Column, tangle: Tangle) {
  @strokes.push(blow)
  for grip in column.colony.grips {
    if blow.margin(grip, column, tangle) > -audit.rounding { continue }
    @tears.push((blow.tear_in(grip, column, tangle), column.steps))
  }
}

// For each grip that this step took across the swipe, the ages of the tears within 8 units of it.
fn Wound.ages_mended(self, before: Column, after: Column, tangle: Tangle) -> List<Int> {
  audit.new_crossings(before, after, tangle, @strokes).flat_map(
    crossing => @tears
      .filter(((at, _)) => (at - crossing).length() < 8 - audit.rounding)
      .map(((_, step)) => after.steps - step)
  )
}

test "no grip is taken across a cut for three seconds, however quick, slow or shaky the swipe" {
  set_time_limit(300s)
  seed = each(0..3)
  var uncut = World.under_way(seed), rng = random.new(seed), ages = List<Int>()
  for _ in 0..60 {
    run_for(edit uncut, 1)
    var world = copy uncut, wound = Wound {}, twin_wound = Wound {}
    world.set_temper(Temper.all[rng.below(3)])
    bridge = world.column.bridge_ids()
    middle = world.column.ants[bridge[rng.below(bridge.size)]].at
    reach = direction(between(edit rng, 0, 7)) * between(edit rng, 6, 30)
    moves = [1, 10, 150][rng.below(3)]
    var from = middle - reach
    if world.tangle.pick(from) is not none { continue }

    for k in 0..moves + 240 {
      if k <= moves {
        shake = direction(between(edit rng, 0, 7)) * 0.3
        to = if k == 0 { from } else { middle + reach * (F32(2 * k) / F32(moves) - 1) + shake }
        wound.deepen(Blow { from, to, radius: 1.8 }, world.column, world.tangle)
        twin_wound.deepen(Blow { from, to, radius: 1.8 }, world.twin, world.tangle)
        if k == 0 { world.press(to) } else { world.move_pointer(to) }
        from = to
      } else {
        world.release()
      }

      before = copy world
      world.step()
      ages.append(wound.ages_mended(before.column, world.column, world.tangle))
      ages.append(twin_wound.ages_mended(before.twin, world.twin, world.tangle))
    }
  }

  // Some are mended as soon as they may be, and ants take stock every 15 steps.
  expect ages.min() is some(soonest) and 180 < soonest <= 195
}

test "a swipe leaves the same cut, however many strokes it's heard in" {
  set_time_limit(120s)
  uncut = World.under_way(1)
  for x in 70..86 {
    var whole = copy uncut, world = copy uncut
    (from, to) = (vec2(F32(x), 100), vec2(F32(x), 0))
    swipe_and_release(edit whole, from, to)
    world.press(from)
    for k in 1..=128 { world.move_pointer(from.mix(to, F32(k) / 128)) }
    for y in 0..400 {
      (left, right) = (vec2(F32(x - 2), F32(y) / 4), vec2(F32(x + 2), F32(y) / 4))
      expect world.column.cuts.lie_between(left, right)
        == whole.column.cuts.lie_between(left, right)
    }
  }
}

test "drips and stretching leave no cut" {
  var world = World.under_way(1), most_fallen = 0
  if each(false, true) {
    world.change_weather()
  } else {
    audited.press_and_move(edit world, vec2(65, 54), vec2(20, 70))
  }

  for _ in 0..20 * 60 {
    world.step()
    most_fallen = max(most_fallen, world.tally().census.fallen)
    expect world.column.cuts == Cuts() and world.twin.cuts == Cuts()
  }

  expect most_fallen > 0
}

// ## Small combs

const near_home: Vec2 = vec2(108, 10)

fn with_comb_near_home() -> World {
  var world = World.under_way(1)
  expect world.hang_comb(near_home) is none
  world
}

fn is_carrying_from(column: Column, comb: Goal) -> Bool {
  List
    .filled_by(ant_count, id => id)
    .any(id => is_carrier(column.colony.roles[id]) and column.ants[id].comb == comb)
}

test "a comb is raided beside the big one, until just 80 grubs have been taken and it drops" {
  set_time_limit(120s)
  var world = with_comb_near_home()
  untouched = World.under_way(1)
  expect world.tangle == untouched.tangle and world.column.colony.stocks == [Stock { left: 80 }]
  expect world.column.small_combs[0].knot == world.tangle.pick(near_home)

  audited.run_steps(edit world, 20 * 60)
  expect is_carrying_from(world.column, :food) and is_carrying_from(world.column, :small_comb(0))
  while not world.column.small_combs.is_empty() { audited.run_steps(edit world, 1) }
  expect world.seconds() < untouched.seconds() + 119
  expect world.column.colony.stocks == [Stock { left: 0, taken: 80, spilled: 0 }]

  // The twin's copy has its own grubs, and outlasts this one.
  expect world.twin.small_combs.size == 1 and world.twin.colony.stocks[0].left > 0
  audited.run_steps(edit world, 20 * 60)
  expect world.column.ants.all(ant => ant.comb == :food)
}

test "a comb is refused in the air, near another or as a fourth, and then nothing changes" {
  var world = World.under_way(1)
  presses: List<(Vec2, Refusal?)> = [
    (vec2(80, 25), :no_twig),
    (stage.comb, :no_twig),
    (vec2(54, 10), none),
    (vec2(54, 16), :too_near),
    (near_home, none),
    (vec2(37, 78), none),
    (vec2(91, 54), :too_many),
  ]

  for (place, refusal) in presses {
    before = copy world
    expect world.hang_comb(place) == refusal
    added = if refusal is none { 1 } else { 0 }
    expect world.column.small_combs.size == before.column.small_combs.size + added
    expect world.twin.small_combs == world.column.small_combs
    if refusal is not none { expect_same_life(world, before) }
  }
}

test "a comb is refused on a part of a twig that's off the stage" {
  var world = World.under_way(1)
  drag_and_release(edit world, vec2(112, 35), each(vec2(112, 4), vec2(200, 35)))
  outside = loose_knots(world.tangle).filter(knot => knot.at.y < 0 or knot.at.x > 160)
  expect not outside.is_empty()
  for knot in outside { expect world.hang_comb(knot.at) == :off_stage }
}

test "a comb rides with its twig, and is raided only where it now hangs" {
  set_time_limit(120s)
  var world = with_comb_near_home()
  comb = copy world.column.small_combs[0]
  was = comb.place(world.tangle)
  drag_and_release(edit world, near_home, near_home + vec2(20, 0))
  expect (comb.place(world.tangle) - was - vec2(20, 0)).length() < 1

  // The audit checks where each grub is picked up.
  audited.run_steps(edit world, 30 * 60)
  expect world.column.colony.stocks[0].taken > 10 and world.twin.colony.stocks[0].taken > 10
}

test "a comb whose stalk is swiped falls and spills, but carriers still deliver what they have" {
  set_time_limit(120s)
  var world = with_comb_near_home()
  while world.column.colony.stocks[0].left > 50 { world.step() }
  before = copy world
  audited.swipe_stalk_and_release(edit world, before.column.small_combs[0])
  expect world.column.colony.stocks == [Stock { left: 0, taken: 30, spilled: 50 }]
  expect world.column.colony.spilled == before.column.colony.spilled + 50
  expect world.tally().heap == before.tally().heap
  expect world.column.small_combs.is_empty() and world.twin.small_combs.is_empty()

  var carriers = List
    .filled_by(ant_count, id => id)
    .filter(id => is_carrier(before.column.colony.roles[id]))
    .filter(id => before.column.ants[id].comb == :small_comb(0))
  expect carriers.size > 3
  for _ in 0..15 * 60 {
    audited.run_steps(edit world, 1)
    if world.steps == before.steps + 180 {
      expect world.column.husks.map(husk => husk.at.y >= stage.ground_y - 3) == [true]
    }

    roles = world.column.colony.roles
    expect carriers.all(id => roles[id] is :walker(_, _))
    carriers.retain(id => is_carrier(roles[id]))
  }

  expect carriers.is_empty() and world.column.husks.is_empty()
}

test "the twin's copy counts for no limit, and can be cut down after the seen comb has gone" {
  set_time_limit(120s)
  var world = with_comb_near_home()
  knot = world.column.small_combs[0].knot
  while not world.column.small_combs.is_empty() { world.step() }
  for place in [copy world.tangle.knots[knot].at, vec2(54, 10), vec2(37, 78)] {
    expect world.hang_comb(place) is none
  }

  expect (world.column.small_combs.size, world.twin.small_combs.size) == (3, 4)
  audited.swipe_stalk_and_release(edit world, copy world.twin.small_combs[0])
  expect world.twin.small_combs.map(comb => comb.stock) == [2, 3]
}

// ## Low combs

// How far down the lowest cell of any small comb is drawn.
fn bottom_of_combs(world: World) -> F32 {
  small_cells(world.column, world.tangle).map(cell => cell.center.y + cell.width * 0.6).max()
    else panic("there's no comb")
}

test "a low comb rests whole on the ground, and drops when its stalk is swiped where it's drawn" {
  var world = World.under_way(1), place = vec2(37, 78)
  if each(false, true) {
    drag_and_release(edit world, place, vec2(52.5, 98.75))
    place = vec2(52.5, 85)
  }

  expect world.hang_comb(place) is none
  audited.run_steps(edit world, 60)
  expect small_cells(world.column, world.tangle).size == 80 and 88.8 < bottom_of_combs(world) <= 89

  stalk = stalks(world.column, world.tangle)[0]
  (middle, across) = (stalk.from.mix(stalk.to, 0.4), (stalk.to - stalk.from).perpendicular())
  audited.press_and_move(edit world, middle + across * 50, middle - across * 0.2)
  expect world.column.small_combs.is_empty() and world.twin.small_combs.is_empty()
}

test "a comb that rests on the ground is raided as usual" {
  set_time_limit(120s)
  var world = World.under_way(1)
  expect world.hang_comb(vec2(37, 78)) is none
  while not world.column.small_combs.is_empty() {
    expect bottom_of_combs(world) <= 89
    world.step()
  }

  expect world.column.colony.stocks[0].taken == 80 and world.twin.colony.stocks[0].taken > 40
}

test "a comb that's carried down comes to rest without a jump, and hangs straight when it's lifted" {
  var world = World.under_way(1)
  expect world.hang_comb(high_up) is none
  comb = copy world.column.small_combs[0]
  hanging = small_cells(world.column, world.tangle)[0].center - comb.place(world.tangle)
  world.press(high_up)
  for (from, to) in [(high_up, low_down), (low_down, low_down - vec2(0, 42))] {
    for step in 1..=180 {
      was = small_cells(world.column, world.tangle)[0].center
      world.move_pointer(from.mix(to, min(F32(step) / 120, 1)))
      audited.run_steps(edit world, 1)
      expect (small_cells(world.column, world.tangle)[0].center - was).length() < 1.5
      expect bottom_of_combs(world) <= 89
    }

    expect (bottom_of_combs(world) > 88.8) == (to == low_down)
  }

  lifted = small_cells(world.column, world.tangle)[0].center - comb.place(world.tangle)
  expect (lifted - hanging).length() < 0.001 and world.twin.small_combs.size == 1
}

// ## Wasps

// Points all along the trail to the big comb and back, even where it crosses a gap.
fn trail_points(column: Column, tangle: Tangle) -> List<Vec2> {
  var points = List<Vec2>(), stop = tangle.home_knot
  for goal in [Goal.food, :home] {
    while column.trails.way(stop, goal).next != stop {
      from = column.place_of(column.trails.stops[stop].foothold, tangle)
      stop = column.trails.way(stop, goal).next
      to = column.place_of(column.trails.stops[stop].foothold, tangle)
      for k in 0..=20 { points.push(from.mix(to, F32(k) / 20)) }
    }
  }

  points
}

fn suits_wasps(knot: Knot, trail: [Vec2], margin: F32) -> Bool {
  is_loose(knot)
    and 0 <= knot.at.x <= 160
    and 0 <= knot.at.y <= 100
    and trail.all(point => (point - knot.at).length() >= 15 + margin)
}

// Runs until the wasps hang a comb, and returns the steps that it took and where the comb is. They
// may be late only while there's no place for it.
fn wait_for_wasps(edit world: World) -> (Int, Vec2) {
  var steps = 0
  loop {
    before = copy world.column
    world.step()
    steps += 1
    if world.column.small_combs.first() is some(comb) {
      knot = world.tangle.knots[comb.knot]
      expect steps >= 40 * 60 and world.twin.small_combs.last() == comb
      expect suits_wasps(knot, trail_points(before, world.tangle), -audit.rounding)
      return (steps, knot.at)
    }

    if steps >= 40 * 60 and steps % 15 == 0 {
      trail = trail_points(before, world.tangle)
      expect not world.tangle.knots.any(knot => suits_wasps(knot, trail, 0.05))
    }
  }
}

fn first_wasp_combs(take world: World, count: Int) -> List<(Int, Vec2)> {
  var combs = List<(Int, Vec2)>()
  for _ in 0..count {
    while not world.column.small_combs.is_empty() { world.step() }
    combs.push(wait_for_wasps(edit world))
  }

  combs
}

test "the wasps hang a comb off the trail after each 40 seconds without one, in the same places" {
  set_time_limit(180s)
  seed = each(0..3)
  hung = first_wasp_combs(with_wasps(World.under_way(seed)), 3)

  // On tangle 0 there's no place for the second until six seconds later.
  expect hung.map(((steps, _)) => steps) == [2400, if seed == 0 { 2760 } else { 2400 }, 2400]
  expect hung == first_wasp_combs(with_wasps(World.under_way(seed)), 3)
}

test "switching the wasps off leaves a hanging comb as it is, and no more come" {
  set_time_limit(120s)
  var world = with_wasps(World.under_way(1))
  _ = wait_for_wasps(edit world)
  var left_on = copy world
  world.set_wasps(false)
  run_for(edit world, 20)
  run_for(edit left_on, 20)
  expect_same_life(world, left_on)
  expect world.column.small_combs.size == 1
  run_for(edit world, 120)
  expect world.column.colony.stocks.size == 1
}

test "the wasps' wait starts over when they're switched off, or the viewer hangs a comb" {
  set_time_limit(120s)
  var world = with_wasps(World.under_way(1))
  run_for(edit world, 30)
  if each(false, true) {
    world.set_wasps(false)
    world.set_wasps(true)
  } else {
    expect world.hang_comb(near_home) is none
    run_for(edit world, 1)
    audited.swipe_stalk_and_release(edit world, copy world.column.small_combs[0])
  }

  expect wait_for_wasps(edit world).0 == 40 * 60
}

// ## Whatever the viewer does to the combs

test "through minutes of mischief with combs, each grub and each lost grip is accounted for" {
  set_time_limit(300s)
  seed = each(0..3)
  var world = World.under_way(seed), rng = random.new(seed), most_hung = 0
  for _ in 0..60 {
    make_mischief(edit world, any_raiding_mischief(edit rng))
    audited.run_steps(edit world, 3 * 60)
    most_hung = max(most_hung, world.column.small_combs.size)
  }

  stocks = world.column.colony.stocks
  expect most_hung == 3 and stocks.sum(stock => stock.taken) > 80
  expect stocks.any(stock => stock.spilled > 0)
}

// ## Calls

fn bridge_counts(world: World) -> (Int, Int) {
  (world.column.colony.census().bridge, world.twin.colony.census().bridge)
}

// Runs the last seconds of a call that was made on bare twigs.
fn expect_bare_to_the_end(edit world: World, seconds: Int) {
  for step in 0..seconds * 60 {
    expect world.tally().call_seconds == seconds - step / 60
    audited.run_steps(edit world, 1)
    expect bridge_counts(world) == (0, 0)
  }

  expect world.tally().call_seconds == 0 and not world.twin.colony.is_called()
}

test "no bridge is begun during a call, and afterward the ants build again" {
  set_time_limit(120s)
  var uncalled = World(2), world = copy uncalled
  run_for(edit uncalled, 10)
  expect uncalled.tally().census.bridge == 37

  world.call_back()
  expect_bare_to_the_end(edit world, 10)
  run_for(edit world, 15)
  expect world.tally().census.bridge > 10 and world.twin.colony.census().bridge > 0
}

test "a new temper, rain and a comb neither end a call nor lengthen it" {
  set_time_limit(120s)
  var world = World(2)
  world.call_back()
  run_for(edit world, 2)
  world.set_temper(:reckless)
  world.change_weather()
  expect world.hang_comb(loose_place(world.tangle)) is none
  expect world.column.colony.stocks == [Stock { left: 80 }]
  expect_bare_to_the_end(edit world, 8)
  expect world.weather.rain == 1
}

// Calls, and returns how many of the seen ants are in bridges after each second.
fn melt_unharmed(edit world: World) -> List<Int> {
  var counts = List<Int>()
  spilled = (world.column.colony.spilled, world.twin.colony.spilled)
  world.call_back()
  for _ in 0..10 {
    audited.run_steps(edit world, 60)
    counts.push(world.tally().census.bridge)
    expect world.tally().census.fallen == 0 and world.twin.colony.census().fallen == 0
  }

  expect bridge_counts(world) == (0, 0)
  expect (world.column.colony.spilled, world.twin.colony.spilled) == spilled
  counts
}

test "after a reckless minute, a call melts the chains and a new temper builds from bare twigs" {
  set_time_limit(120s)
  var world = World.under_way(1)
  world.set_temper(:reckless)
  run_for(edit world, 60)
  built = world.tally().census.bridge
  counts = melt_unharmed(edit world)
  expect built > 90 and 0 < counts[0] < built

  world.set_temper(:plodding)
  run_for(edit world, 20)

  // They bridge just the gap, as the twin does.
  (seen, unseen) = bridge_counts(world)
  expect (seen - unseen).abs() <= 3 and not world.column.trails.is_broken()
}

test "a call leaves the twigs bare and drops nobody, whatever the tangle and the temper" {
  set_time_limit(600s)
  for seed in 0..18 {
    var world = if seed < 9 { World.under_way(seed) } else { rearranged(seed) }
    world.set_temper(Temper.all[seed % 3])
    run_for(edit world, 45)
    expect world.tally().census.bridge > 10
    _ = melt_unharmed(edit world)
  }
}

// Presses, and moves sideways one unit at a time, with this many steps after each.
fn inch_and_release(edit world: World, from: Vec2, units: Int, steps: Int) {
  world.press(from)
  for k in 1..=units.abs() {
    world.move_pointer(from + vec2(F32(if units < 0 { -k } else { k }), 0))
    run_steps(edit world, steps)
  }

  world.release()
}

test "a call drops nobody from a bridge that has just been pulled taut" {
  set_time_limit(120s)
  var world = with_wasps(World.under_way(1))
  match each(0..3) {
    0 => inch_and_release(edit world, vec2(103, 19), -36, 6)
    1 => inch_and_release(edit world, vec2(59, 32), 30, 12)
    else => {
      world.set_temper(:plodding)
      drags = [(vec2(121, 59), vec2(18, 39), 23), (vec2(90, 52), vec2(68, 49), 26)]
      for (from, to, seconds) in drags {
        drag_and_release(edit world, from, to, moving_steps: seconds * 60, held_steps: 30)
      }
    }
  }

  _ = melt_unharmed(edit world)
}

test "ants that a call leaves on a lone twig get home afterward" {
  set_time_limit(180s)
  var (world, island) = with_island(30 * 60)
  expect world.hang_comb(far_out) is none
  run_for(edit world, each(15, 35))
  _ = melt_unharmed(edit world)
  expect ants_left_at(world, island) > 10
  run_for(edit world, 90)
  expect world.column.small_combs.is_empty() and ants_left_at(world, island) <= 2
}

test "whatever the viewer does during a call, it lasts 10 seconds and leaves the twigs bare" {
  set_time_limit(300s)
  seed = each(0..3)
  var world = World.under_way(seed), rng = random.new(seed), melted = 0
  for _ in 0..8 {
    melted += world.tally().census.bridge
    world.call_back()
    for step in 0..600 {
      if rng.chance(0.02) { make_mischief(edit world, any_raiding_mischief(edit rng)) }
      if rng.chance(0.005) { world.call_back() }
      expect world.tally().call_seconds == 10 - step / 60
      audited.run_steps(edit world, 1)
    }

    expect bridge_counts(world) == (0, 0) and world.tally().call_seconds == 0
    world.release()
    run_for(edit world, 15)
  }

  expect melted > 100
}
