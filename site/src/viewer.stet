// The canvas. One pointer is the viewer's hand, and two fingers or the wheel work the lens.
import browser
import shading { Vec2, vec2 }
import extra/gestures { Motion, Pointers }
import ./keyboard { Ring }
import ./pressing
import ./session

// These tell a tap from a drag, and a drag from a pinch. pressing.stet has whose press counts.
var pointers = Pointers()

fn window_of(event: PointerEvent) -> Vec2 {
  vec2(F32(event.width), F32(event.height)).max(vec2(1, 1))
}

fn place_of(event: PointerEvent) -> Vec2 {
  session.lens.place_at(vec2(F32(event.x), F32(event.y)), window_of(event))
}

// While one pointer has the turn, another is heard only if it presses.
fn is_bystander(event: PointerEvent) -> Bool {
  pressing.pointer_id() is some(id) and id != event.id
}

// The page may miss a release, as when a menu opens over it.
fn has_no_button_down(event: PointerEvent) -> Bool {
  not event.touch and browser.event_of(event.handle)?.as<MouseEvent>()?.buttons == 0
}

fn on_down(event: PointerEvent) {
  if event.button != 0 { return }
  pressing.release_if_keys()
  @pointers.press(event)
  if @pointers.count() > 1 {
    pressing.release()
  } else if event.touch {
    pressing.land_finger(event.id, place_of(event))
  } else {
    pressing.press(:pointer(event.id), place_of(event))
  }
}

fn on_move(event: PointerEvent) {
  if is_bystander(event) { return }
  if pressing.pointer_id() == event.id and has_no_button_down(event) { forget(event) }

  // If the keys kept their press, it would sweep from the ring to here.
  pressing.release_if_keys()
  if @pointers.move(event) is some(motion) {
    if motion.pointer_count > 1 {
      zoom(motion, event)
      return
    }

    pressing.press_landed_finger()
  }

  session.send(:move(place_of(event)))
}

fn on_up(event: PointerEvent) {
  if is_bystander(event) { return }

  // A tap does nothing else, but it can hang a comb.
  if session.is_hanging { pressing.press_landed_finger() }
  forget(event)
}

// The pointer has left the picture, or the browser has taken it over.
fn on_lost(event: PointerEvent) {
  if not is_bystander(event) { forget(event) }
}

// This pointer is no longer down, and so nobody is pressing.
fn forget(event: PointerEvent) {
  @pointers.cancel(event)
  pressing.release()
}

fn zoom(motion: Motion, event: PointerEvent) {
  to = vec2(F32(motion.x), F32(motion.y))
  session.move_lens(
    to - vec2(F32(motion.dx), F32(motion.dy)),
    to,
    F32(motion.scale),
    window_of(event),
  )
}

pub view Viewer() {
  <canvas
    id="picture"
    role="application"
    tabindex="0"
    aria-describedby="keys"
    aria-label="Army ants carry grubs across a tangle of twigs, and bridge its gaps with their bodies."
    class.on-twig={session.is_on_twig}
    class.hanging={session.is_hanging}
    on.mount={session.show_on(element)}
    on.pointerdown={on_down(event)}
    on.pointermove={on_move(event)}
    on.pointerup={on_up(event)}
    on.pointercancel={on_lost(event)}
    on.pointerleave={on_lost(event)}
    on.wheel.prevent={zoom(gestures.wheel(event, always_zooms: true), event)}
    on.keydown={if @pointers.count() == 0 { keyboard.hear(event) }}
    on.blur={pressing.release_if_keys()}
  ></canvas>
  <Ring/>
}
