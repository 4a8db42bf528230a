// The page's state. It passes input to the world, steps it 60 times a second, and draws it.
import browser
import gpu
import graphics
import shading { Vec2 }
import ./life/building { Temper }
import ./life/stage
import ./life/world { Refusal, Tally, World }
import ./picture/lens { Lens }
import ./picture/scene

const step_seconds = F64(stage.tick)

pub const first_seed = 1

pub table Speed | times: F64 {
  paused        | 0.0
  normal        | 1.0
  fast          | 3.0
}

pub type Input =
  | press(Vec2)
  | hang(Vec2)
  | move(Vec2)
  | release
  | change_weather
  | call_back
  | new_tangle

pub var has_gpu: Bool? = none
pub var temper = Temper.shrewd
pub var has_wasps = true

// Whether the next press hangs a comb, and why the last one that tried to didn't.
pub var is_hanging = false
pub var refusal: Refusal? = none

pub var speed = if Window.matches_media("(prefers-reduced-motion: reduce)") {
  Speed.paused
} else {
  Speed.normal
}

pub var lens = Lens()
pub var tally: Tally? = none
pub var is_raining = false
pub var is_on_twig = false

var screen: HTMLCanvasElement? = none

// What the viewer has done since the last frame, in order.
var inputs: List<Input> = []

pub fn show_on(canvas: HTMLCanvasElement) { @screen = canvas }

pub fn send(input: Input) { @inputs.push(input) }

pub fn press(place: Vec2) {
  send(if @is_hanging { :hang(place) } else { :press(place) })
}

pub fn set_hanging(is_on: Bool) { (@is_hanging, @refusal) = (is_on, none) }

pub fn grow_new_tangle() {
  set_hanging(false)
  send(:new_tangle)
}

pub fn set_wasps(is_on: Bool) { @has_wasps = is_on }

pub fn move_lens(from: Vec2, to: Vec2, scale: F32, window: Vec2) {
  @lens.follow(from, to, scale, window)
}

pub fn set_temper(choice: Temper) { @temper = choice }

// Choosing the speed that's already chosen goes back to normal.
pub fn toggle_speed(choice: Speed) {
  @speed = if @speed == choice { :normal } else { choice }
}

fn apply(edit world: World, input: Input) {
  match input {
    :press(place) => world.press(place)
    :hang(place) => if @is_hanging {
      @refusal = world.hang_comb(place)
      @is_hanging = @refusal is not none
    }
    :move(place) => world.move_pointer(place)
    :release => world.release()
    :change_weather => world.change_weather()
    :call_back => world.call_back()
    :new_tangle => world = World(world.seed + 1)
  }
}

// A browser may take its GPU away, as after a long sleep, and then have none for a while.
task find_gpu {
  loop {
    @has_gpu = await gpu.start()
    if @has_gpu == true {
      await gpu.lost()
      @has_gpu = none
    }

    await sleep(2s)
  }
}

task play {
  var world = World.under_way(first_seed)
  var last_frame = await Window.next_frame(), unspent = step_seconds / 4.0
  loop {
    now = await Window.next_frame()
    for input in replace(edit @inputs, []) { apply(edit world, input) }
    world.set_temper(@temper)
    world.set_wasps(@has_wasps)

    // Even in a pause, time runs for as long as a twig is held.
    pace = if @speed == :paused and world.is_being_dragged() { Speed.normal } else { @speed }

    // Steps are all the same length. A hidden tab gets no frames, so the gap is limited.
    unspent += min((now - last_frame) / 1000.0, 0.1) * pace.times
    last_frame = now
    while unspent >= step_seconds {
      world.step()
      unspent -= step_seconds
    }

    (@tally, @is_on_twig) = (world.tally(), world.pointed_twig() is not none)
    @is_raining = world.weather.is_showering
    if @has_gpu == true and @screen is some(canvas) {
      graphics.resize_to_display(canvas)
      scene.draw(canvas, world, @lens)
    }
  }
}
