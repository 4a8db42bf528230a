// Everything that lives and moves. It needs no GPU, so it outlasts one that's lost.
import shading { Vec2 }
import ../rules/colony { Census, Stock, heeds_call }
import ../rules/timing { steps_a_second }
import ./building { Temper }
import ./calls
import ./column { Column }
import ./combs
import ./cuts { Swipe, finger_radius }
import ./falling
import ./layout { grow_tangle }
import ./stage { tick }
import ./tangle { Drag, Tangle }
import ./wasps { Wasps }
import ./weather { Weather, drip_velocity }

const head_start_seconds = 25
const drip_radius: F32 = 1.2

pub const most_combs = 3
const comb_spacing: F32 = 12

// Why a small comb wasn't hung.
pub type Refusal = no_twig | off_stage | too_near | too_many

// A press on a twig picks it up. A press anywhere else brushes through the bridges and stalks in
// its way.
type Hand = away | hovering(Vec2) | dragging(Drag) | brushing(Swipe)

// What's left of a small comb's grubs, and of its time.
pub data CombTally { key stock: Size, grubs: Int, seconds: Int }

// The small combs are the seen ones, from left to right. `call_seconds` is what's left of a call,
// rounded up, or 0 if there's none.
pub data Tally {
  census: Census,
  heap: Int,
  twin_heap: Int,
  small_combs: List<CombTally>,
  call_seconds: Int,
}

// The twin is an unseen column that takes no shortcuts. It walks the same twigs and suffers the
// same blows, so its heap shows what the shortcuts have gained or cost.
pub type World {
  pub readonly seed: Int,
  pub readonly tangle: Tangle,
  pub readonly column: Column,
  pub readonly weather: Weather,
  internal readonly twin: Column,
  wasps: Wasps,
  hand: Hand = :away,
  swipes: Int = 0,
  steps: Int = 0,
}

pub fn World.new(seed: Int) -> World {
  var tangle = grow_tangle(seed)
  tangle.sway(0, 0)
  twin = Column(tangle, seed, temper: :plodding)
  World {
    seed,
    column: Column { ..twin, temper: :shrewd },
    twin,
    tangle,
    weather: Weather(seed),
    wasps: Wasps(seed),
  }
}

// A world that already has its first bridges, and the beginnings of a heap.
pub fn World.under_way(seed: Int) -> World {
  var world = World(seed)
  while world.seconds() < head_start_seconds { world.step() }
  world
}

pub fn World.set_temper(edit self, temper: Temper) { @column.temper = temper }

// They're off until this says otherwise, so a head start doesn't count toward their wait.
pub fn World.set_wasps(edit self, is_on: Bool) { @wasps.switch(is_on) }

pub fn World.change_weather(edit self) { @weather.change() }

// Whether a call of 10 seconds has begun, unless one was under way, and no ant has moved for it.
spec fn has_heard_call(before: Column, after: Column) -> Bool {
  left = before.colony.call_steps
  after.colony.call_steps == (if left > 0 { left } else { 10 * 60 })
    and after.colony.roles == before.colony.roles
    and after.ants.size == before.ants.size
    and every id, ant in before.ants { identical(after.ants[id].at, ant.at) }
}

pub fn World.call_back(edit self) {
  claim has_heard_call(old @column, @column) and has_heard_call(old @twin, @twin)

  calls.hear(edit @column, @tangle)
  calls.hear(edit @twin, @tangle)
}

pub fn World.tally(self) -> Tally {
  from_left = @column.small_combs.sorted_by(comb => comb.shape(@tangle).stalk_top.x)
  small_combs = from_left.map(comb => CombTally {
    stock: comb.stock,
    grubs: @column.colony.stocks[comb.stock].left,
    seconds: comb.steps_left.ceil_div(steps_a_second),
  })

  Tally {
    census: @column.colony.census(),
    heap: @column.colony.heap,
    twin_heap: @twin.colony.heap,
    small_combs,
    call_seconds: @column.colony.call_steps.ceil_div(steps_a_second),
  }
}

pub fn World.seconds(self) -> F32 { F32(@steps) * tick }

// ## The pointer

pub fn World.press(edit self, place: Vec2) {
  @hand = if @tangle.pick(place) is some(knot) {
    :dragging(@tangle.take_hold(knot, place))
  } else {
    @swipes += 1
    :brushing(Swipe { id: @swipes, path: [place] })
  }

  @move_pointer(place)
}

pub fn World.move_pointer(edit self, place: Vec2) {
  @hand = match @hand {
    :away | :hovering(_) => :hovering(place)
    :dragging(drag) => :dragging(Drag { ..drag, to: place })
    :brushing(swipe) => :brushing(Swipe { ..swipe, path: swipe.path + [place] })
  }

  if @hand is :brushing(swipe) {
    cut(edit @column, @tangle, swipe)
    cut(edit @twin, @tangle, swipe)
  }
}

// Makes the swipe's latest stroke.
fn cut(edit column: Column, tangle: Tangle, swipe: Swipe) {
  [.., from, to] = swipe.path else panic("the pointer has moved since it was pressed")
  tears = falling.strike(edit column, tangle, from, to, finger_radius)
  column.cuts.follow(swipe, tears)
  combs.cut_stalks(edit column, tangle, from, to)
}

pub fn World.release(edit self) { @hand = :away }

pub fn World.is_being_dragged(self) -> Bool { @hand is :dragging(_) }

// The twig that the viewer holds, or else the one that a press would pick up.
pub fn World.pointed_twig(self) -> Size? {
  knot = match @hand {
    :hovering(place) => try @tangle.pick(place)
    :dragging(drag) => drag.knot
    :away | :brushing(_) => return none
  }

  @tangle.knots[knot].twig
}

// ## Small combs

// Hangs a comb from the knot that a press here would have dragged, or says why not.
pub fn World.hang_comb(edit self, place: Vec2) -> Refusal? {
  spec hanging = old @column.small_combs

  claim (result == :too_many) == (hanging.size >= 3)
  claim if result is not none { identical(self, old self) }
  claim if result is none {
    @column.small_combs.size == hanging.size + 1 and identical(@tangle, old @tangle)
  }

  if @column.small_combs.size >= most_combs { return :too_many }
  knot = @tangle.pick(place) else return :no_twig
  at = @tangle.knots[knot].at
  if not stage.has(at) { return :off_stage }
  others = @column.small_combs.map(comb => comb.shape(@tangle).stalk_top)
  if others.any(other => (other - at).length() <= comb_spacing) { return :too_near }

  @hang_from(knot)
  none
}

fn World.hang_from(edit self, knot: Size) {
  claim @column.colony.stocks == old @column.colony.stocks + [Stock { left: 80 }]
  claim @twin.colony.stocks == old @twin.colony.stocks + [Stock { left: 80 }]
  claim @column.colony.grips == old @column.colony.grips

  combs.hang(edit @column, @tangle, knot)
  combs.hang(edit @twin, @tangle, knot)
}

// ## Time

pub fn World.step(edit self) {
  claim every grip in @column.colony.grips {
    not falling.is_overstretched(grip, @column.ants, @tangle)
  }

  claim heeds_call(old @column.colony, @column.colony, 1)
    and heeds_call(old @twin.colony, @twin.colony, 1)

  @steps += 1
  if edit @hand is :dragging(drag) { @tangle.pull(edit drag) }
  @weather.step()
  @tangle.sway(@seconds(), @weather.rain)
  @pelt()
  if @wasps.step(@column, @tangle) is some(knot) { @hang_from(knot) }
  @column.step(@tangle)
  @twin.step(@tangle)
}

fn World.pelt(edit self) {
  claim heeds_call(old @column.colony, @column.colony, 0)
  claim heeds_call(old @twin.colony, @twin.colony, 0)

  for drip in copy @weather.drips {
    from = drip - drip_velocity * tick
    tears = falling.strike(edit @column, @tangle, from, drip, drip_radius)
    _ = falling.strike(edit @twin, @tangle, from, drip, drip_radius)
    if not tears.is_empty() { @weather.splash(drip) }
  }
}
