// Everything that lives and moves. It needs no GPU, so it outlasts one that's lost.
import shading { Vec2 }
import ./column { Column }
import ./layout { grow_tangle }
import ./stage { tick }
import ./tangle { Drag, Tangle }

pub type World {
  pub readonly tangle: Tangle,
  pub readonly column: Column,
  pointer: Vec2? = none,
  held_knot: Size? = none,
  steps: Int = 0,
}

pub fn World.new(seed: Int) -> World {
  tangle = grow_tangle(seed)
  World { column: Column(tangle, seed), tangle }
}

pub fn World.seconds(self) -> F32 { F32(@steps) * tick }

// ## The pointer

pub fn World.press(edit self, place: Vec2) { (@pointer, @held_knot) = (place, @tangle.pick(place)) }

pub fn World.move_pointer(edit self, place: Vec2) { @pointer = place }

pub fn World.release(edit self) { @held_knot = none }

pub fn World.lose_pointer(edit self) { (@pointer, @held_knot) = (none, none) }

// The twig that the viewer holds, or else the one that a press would pick up.
pub fn World.pointed_twig(self) -> Size? {
  knot = @held_knot else try @tangle.pick(try @pointer)
  @tangle.knots[knot].twig
}

// ## Time

pub fn World.step(edit self) {
  @steps += 1
  if @held_knot is some(knot) and @pointer is some(to) { @tangle.pull(Drag { knot, to }) }
  @tangle.sway(@seconds(), 0)
  @column.step(@tangle)
}
