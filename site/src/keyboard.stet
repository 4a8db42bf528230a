// The keys move a ring over the picture, which does what a pointer would.
import page
import shading { Vec2, saturate, vec2 }
import extra/gestures
import ./picture/lens { widest_view }
import ./pressing
import ./session

// In the widest view, an arrow moves the ring by one unit, or with Shift by this many.
const long_move: F32 = 8

// The ring's place, as a share of the window.
var ring: Vec2 = vec2(0.5, 0.5)

pub fn hear(event: KeyEvent) {
  if event.ctrl or event.alt or event.meta { return }
  box = page.rect("canvas") else panic("only the canvas hears these keys")
  window = vec2(F32(box.width), F32(box.height))
  if arrow(event.key) is some(heading) {
    shift = heading * (if event.shift { long_move } else { 1 })
    @ring = (@ring + shift / widest_view(window).size).map(saturate)
  } else if event.key == " " or event.key == "Enter" {
    if not event.repeat { toggle(window) }
  } else if gestures.key(event, box.width, box.height) is some(motion) {
    session.move_lens(@ring * window, @ring * window, F32(motion.scale), window)
  } else {
    return
  }

  event.prevent_default()
  session.send(:move(place_of_ring(window)))
}

fn arrow(key: Str) -> Vec2? {
  match key {
    "ArrowLeft" => vec2(-1, 0)
    "ArrowRight" => vec2(1, 0)
    "ArrowUp" => vec2(0, -1)
    "ArrowDown" => vec2(0, 1)
    else => none
  }
}

fn place_of_ring(window: Vec2) -> Vec2 { session.lens.place_at(@ring * window, window) }

fn toggle(window: Vec2) {
  // A press that hangs a comb has nothing to hold, so it needs no letting go.
  if session.is_hanging {
    session.press(place_of_ring(window))
  } else if pressing.presser == :keys {
    pressing.release()
  } else {
    pressing.press(:keys, place_of_ring(window))
  }
}

pub view Ring() {
  <div
    class="ring"
    class.pressed={pressing.presser == :keys}
    style.left="{@ring.x * 100}%"
    style.top="{@ring.y * 100}%"
  ></div>
}
