// The twigs. Each is a stiff stick that hangs in the vines, sways, and can be dragged.
import shading { Vec2, direction, noise, smoothstep, vec2 }
import ./stage { tick }

// How far from a twig the pointer may be, and still pick it up.
const picking_distance: F32 = 4.5

// In each step, a held twig goes this share of the way to the pointer.
const easing: F32 = tick * 12

// How far one end of a twig may swing about the other as it tilts on the ground, for each unit
// that the pointer moves. The least come first.
const tilts: List<F32> = [0, 1, -1, 2, -2, 3, -3, 4, -4]

// A point on a twig, which an ant can stand on. The wood runs from each knot to its `parent`.
// `offset` is measured from the twig's center, before the twig is turned, and `at` is on the stage.
pub data Knot {
  twig: Size,
  parent: Size,
  offset: Vec2,
  radius: F32,
  at: Vec2,
  has_leaf: Bool = false,
}

pub data Twig { center: Vec2, length: F32, angle: F32 = 0, is_fixed: Bool = false }

// The viewer has hold of a knot, and the pointer has since gone `from` one place `to` another.
// `start` is the knot's unswayed place at that time. `followed` trails the pointer as the
// knot would if nothing stopped it.
pub data Drag { knot: Size, start: Vec2, from: Vec2, to: Vec2, followed: Vec2 }

pub data Tangle {
  twigs: List<Twig> = [],
  knots: List<Knot> = [],
  big_comb_knot: Size = 0,
  home_knot: Size = 0,
}

// The nearest knot that can be dragged, if there's one near this place.
pub fn Tangle.pick(self, place: Vec2) -> Size? {
  var nearest: Size? = none, least = picking_distance
  for k, knot in @knots {
    distance = (knot.at - place).length()
    if distance < least and not @twigs[knot.twig].is_fixed { (nearest, least) = (k, distance) }
  }

  nearest
}

// From the twig's center to one of its knots, leaving out its sway.
fn Twig.lever(self, knot: Knot) -> Vec2 { knot.offset.rotate(direction(@angle)) }

// Where a knot would be if its twig didn't sway or drift.
pub fn Tangle.unswayed_place(self, knot: Knot) -> Vec2 {
  twig = @twigs[knot.twig]
  twig.center + twig.lever(knot)
}

pub fn Tangle.take_hold(self, knot: Size, pointer: Vec2) -> Drag {
  Drag { knot, start: @unswayed_place(@knots[knot]), from: pointer, to: pointer, followed: pointer }
}

// The knot goes as far as the pointer has, from where it would have swayed to untouched. It's never
// pulled off the stage, but it may be off it already.
fn Drag.goal(self, untouched: Vec2) -> Vec2 {
  top_left = vec2(2, 4).min(untouched)
  bottom_right = vec2(stage.size.x - 2, stage.ground_y).max(untouched)
  (untouched + (@to - @from)).max(top_left).min(bottom_right)
}

// The twig slides and turns as a stick on a table would, so pulling one end mostly swings it.
pub fn Tangle.pull(edit self, edit drag: Drag) {
  stride = (drag.to - drag.followed) * easing
  drag.followed += stride

  knot = @knots[drag.knot]
  twig = @twigs[knot.twig]
  pulled_so_far = @unswayed_place(knot) - drag.start
  shift = (drag.goal(knot.at - pulled_so_far) - knot.at) * easing
  lever = twig.lever(knot)
  turn = lever.cross(shift) / (twig.length.powi(2) / 8 + lever.length_squared())
  free = twig.moved(knot, shift, turn)
  is_clear = free.center.y <= @lowest_center(knot.twig, free.angle)
  @twigs[knot.twig] = if is_clear { free } else { @grounded(knot, shift, stride.length()) }
}

// The held knot shifts, and the twig turns about it.
fn Twig.moved(self, held: Knot, shift: Vec2, turn: F32) -> Twig {
  turned = Twig { ..self, angle: @angle + turn }
  Twig { ..turned, center: @center + (shift + @lever(held) - turned.lever(held)) }
}

// A twig that meets the ground tilts by no more than it needs to, and otherwise stops short.
// A pull that the ground resists never ends, so what limits the tilt is the pointer's `stride`.
fn Tangle.grounded(self, held: Knot, shift: Vec2, stride: F32) -> Twig {
  twig = @twigs[held.twig]
  best = tilts
      .map(tilt => twig.moved(held, shift, tilt * stride / twig.length))
      .min_by(tilted => max(tilted.center.y - @lowest_center(held.twig, tilted.angle), 0))
    else panic("there are tilts to try")
  y = min(best.center.y, @lowest_center(held.twig, best.angle))
  Twig { ..best, center: vec2(best.center.x, y) }
}

// The y of this twig's center when it rests on the ground at this angle, with room to drift.
fn Tangle.lowest_center(self, twig: Size, angle: F32) -> F32 {
  turn = direction(angle)
  depths = @knots.filter(knot => knot.twig == twig).map(knot => knot.offset.rotate(turn).y)
  stage.ground_y - 3 - (depths.max() else panic("every twig has knots"))
}

// Puts each knot where its twig now is. `wind` is 0 in still air, and 1 in a shower.
pub fn Tangle.sway(edit self, time: F32, wind: F32) {
  poses = List.filled_by(@twigs.size, k => @twigs[k].pose(F32(k) * 7.3, time, wind))
  for edit knot in @knots {
    (center, turn) = poses[knot.twig]
    knot.at = center + knot.offset.rotate(turn)
  }
}

// The slow drift opens and closes gaps, so the ants have work to do even if nobody touches a twig.
// It's small at first, so that a new tangle's twigs cross as they were planned to.
fn Twig.pose(self, phase: F32, time: F32, wind: F32) -> (Vec2, Vec2) {
  if @is_fixed { return (@center, direction(@angle)) }
  drift = vec2(noise(vec2(time * 0.02, phase)), noise(vec2(time * 0.017, phase + 3))) - 0.5
  roaming = vec2(6 + smoothstep(60, 200, time) * 12, 6)
  swing = (time * 1.3 + phase).sin() * (0.15 + wind * 1.1)
  (@center + drift * roaming + vec2(swing, 0), direction(@angle + swing * 0.012))
}
