// The canvas. One pointer is the viewer's hand, and two fingers or the wheel work the lens.
import browser
import shading { Vec2, vec2 }
import extra/gestures { Motion, Pointers }
import ./keyboard { Ring }
import ./session

var pointers = Pointers()

// The id of the lone pointer that's pressed. Until it lets go, another is heard only if it presses.
var holder: Int? = none

// Where a lone finger came down. It may be the first of a pinch, so it presses only once it moves.
var landing: Vec2? = none

fn window_of(event: PointerEvent) -> Vec2 {
  vec2(F32(event.width), F32(event.height)).max(vec2(1, 1))
}

fn place_of(event: PointerEvent) -> Vec2 {
  session.lens.place_at(vec2(F32(event.x), F32(event.y)), window_of(event))
}

fn is_bystander(event: PointerEvent) -> Bool { @holder is some(id) and id != event.id }

// The page may miss a release, as when a menu opens over it.
fn has_no_button_down(event: PointerEvent) -> Bool {
  not event.touch and browser.event_of(event.handle)?.as<MouseEvent>()?.buttons == 0
}

fn press(event: PointerEvent) {
  if event.button != 0 { return }
  keyboard.let_go()
  @pointers.press(event)
  if @pointers.count() > 1 {
    lift_hand()
    return
  }

  @holder = event.id
  if event.touch { @landing = place_of(event) } else { session.press(place_of(event)) }
}

fn move(event: PointerEvent) {
  if is_bystander(event) { return }
  if @holder == event.id and has_no_button_down(event) { release(event) }

  // The viewer has one hand. If the keys kept it pressed, it would sweep from the ring to here.
  keyboard.let_go()
  if @pointers.move(event) is some(motion) {
    if motion.pointer_count > 1 {
      zoom(motion, event)
      return
    }

    if @landing.take() is some(place) { session.press(place) }
  }

  session.send(:move(place_of(event)))
}

// A tap does nothing else, but it can hang a comb.
fn lift(event: PointerEvent) {
  if is_bystander(event) { return }
  if session.is_hanging and @landing is some(place) { session.press(place) }
  release(event)
}

fn release(event: PointerEvent) {
  if is_bystander(event) { return }
  keyboard.let_go()
  @pointers.cancel(event)
  lift_hand()
}

fn lift_hand() {
  (@holder, @landing) = (none, none)
  session.send(:release)
}

fn zoom(motion: Motion, event: PointerEvent) {
  to = vec2(F32(motion.x), F32(motion.y))
  session.move_lens(
    to - vec2(F32(motion.dx), F32(motion.dy)),
    to,
    F32(motion.scale),
    window_of(event),
  )
}

pub view Viewer() {
  <canvas
    id="picture"
    role="application"
    tabindex="0"
    aria-describedby="keys"
    aria-label="Army ants carry grubs across a tangle of twigs, and bridge its gaps with their bodies."
    class.on-twig={session.is_on_twig}
    class.hanging={session.is_hanging}
    on.mount={session.show_on(element)}
    on.pointerdown={press(event)}
    on.pointermove={move(event)}
    on.pointerup={lift(event)}
    on.pointercancel={release(event)}
    on.pointerleave={release(event)}
    on.wheel.prevent={zoom(gestures.wheel(event, always_zooms: true), event)}
    on.keydown={if @pointers.count() == 0 { keyboard.hear(event) }}
    on.blur={keyboard.let_go()}
  ></canvas>
  <Ring/>
}
