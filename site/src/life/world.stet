// Everything that lives and moves. It needs no GPU, so it outlasts one that's lost.
import shading { Vec2 }
import ./column { Column }
import ./falling
import ./layout { grow_tangle }
import ./stage { tick }
import ./tangle { Drag, Tangle }

const finger_radius: F32 = 1.8

// A press on a twig picks it up. A press anywhere else brushes through the bridges in its way.
type Hand = away | hovering(Vec2) | dragging(Drag) | brushing(Vec2)

pub type World {
  pub readonly tangle: Tangle,
  pub readonly column: Column,
  hand: Hand = :away,
  steps: Int = 0,
}

pub fn World.new(seed: Int) -> World {
  var tangle = grow_tangle(seed)
  tangle.sway(0, 0)
  World { column: Column(tangle, seed), tangle }
}

pub fn World.seconds(self) -> F32 { F32(@steps) * tick }

// ## The pointer

pub fn World.press(edit self, place: Vec2) {
  @hand = if @tangle.pick(place) is some(knot) {
    :dragging(Drag { knot, to: place })
  } else {
    :brushing(place)
  }

  @move_pointer(place)
}

pub fn World.move_pointer(edit self, place: Vec2) {
  if @hand is :brushing(from) {
    falling.strike(edit @column, @tangle, from, place, finger_radius)
  }

  @hand = match @hand {
    :away | :hovering(_) => :hovering(place)
    :dragging(drag) => :dragging(Drag { ..drag, to: place })
    :brushing(_) => :brushing(place)
  }
}

pub fn World.release(edit self) { @hand = :away }

// The twig that the viewer holds, or else the one that a press would pick up.
pub fn World.pointed_twig(self) -> Size? {
  knot = match @hand {
    :hovering(place) => try @tangle.pick(place)
    :dragging(drag) => drag.knot
    :away | :brushing(_) => return none
  }

  @tangle.knots[knot].twig
}

// ## Time

pub fn World.step(edit self) {
  @steps += 1
  if @hand is :dragging(drag) { @tangle.pull(drag) }
  @tangle.sway(@seconds(), 0)
  @column.step(@tangle)
}
