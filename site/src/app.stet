// The page: it passes input to the world, steps it 60 times a second, and draws it on each frame.
import browser
import gpu
import graphics
import shading { Vec2, vec2 }
import ./life/stage
import ./life/world { World }
import ./picture/light { view_for }
import ./picture/scene

const step_seconds = F64(stage.tick)

var screen: HTMLCanvasElement? = none
var has_gpu: Bool? = none

// What the viewer has done since the last frame, in order.
type Input = press(Vec2) | move(Vec2) | release

var inputs: List<Input> = []

fn place_of(event: PointerEvent) -> Vec2 {
  window = vec2(F32(max(event.width, 1.0)), F32(max(event.height, 1.0)))
  view = view_for(window.x, window.y)
  view.top_left + vec2(F32(event.x), F32(event.y)) / window * view.size
}

fn apply(edit world: World, input: Input) {
  match input {
    :press(place) => world.press(place)
    :move(place) => world.move_pointer(place)
    :release => world.release()
  }
}

// A browser may take its GPU away, as after a long sleep, and then have none for a while.
task find_gpu {
  loop {
    @has_gpu = await gpu.start()
    if @has_gpu == true {
      await gpu.lost()
      @has_gpu = none
    }

    await sleep(2s)
  }
}

task play {
  var world = World(1)
  var last_frame = await Window.next_frame(), unspent = step_seconds / 4.0
  loop {
    now = await Window.next_frame()

    // Steps are all the same length. A hidden tab gets no frames, so the gap is limited.
    unspent += min((now - last_frame) / 1000.0, 0.1)
    last_frame = now
    for input in replace(edit @inputs, []) { apply(edit world, input) }
    while unspent >= step_seconds {
      world.step()
      unspent -= step_seconds
    }

    if @has_gpu == true and @screen is some(canvas) {
      graphics.resize_to_display(canvas)
      scene.draw(canvas, world)
    }
  }
}

view Page() {
  <main class="dark">
    <canvas
      role="img"
      aria-label="Army ants carry grubs across a tangle of twigs, and bridge its gaps with their bodies. Drag a twig to move it."
      on.mount={@screen = element}
      on.pointerdown={@inputs.push(:press(place_of(event)))}
      on.pointermove={@inputs.push(:move(place_of(event)))}
      on.pointerup={@inputs.push(:release)}
      on.pointercancel={@inputs.push(:release)}
      on.pointerleave={@inputs.push(:release)}
    ></canvas>
    if @has_gpu == false { <p class="alert" role="alert">"This page needs WebGPU."</p> }
  </main>
}
