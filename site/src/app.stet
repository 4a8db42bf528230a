// The page: a canvas that hears the pointer, with the panels over it.
import browser
import shading { Vec2, vec2 }
import widgets/tooltips { Tooltips }
import ./panels { Bargain, Controls, Headcount }
import ./picture/light { view_for }
import ./session

fn place_of(event: PointerEvent) -> Vec2 {
  window = vec2(F32(max(event.width, 1.0)), F32(max(event.height, 1.0)))
  view = view_for(window.x, window.y)
  view.top_left + vec2(F32(event.x), F32(event.y)) / window * view.size
}

view Page() {
  <main class="dark">
    <canvas
      role="img"
      aria-label="Army ants carry grubs across a tangle of twigs, and bridge its gaps with their bodies."
      class.on-twig={session.is_on_twig}
      on.mount={session.show_on(element)}
      on.pointerdown={session.send(:press(place_of(event)))}
      on.pointermove={session.send(:move(place_of(event)))}
      on.pointerup={session.send(:release)}
      on.pointercancel={session.send(:release)}
      on.pointerleave={session.send(:release)}
    ></canvas>
    <header>
      <h1>"Bridges Made of Ants"</h1>
      <p>"Drag the twigs apart, or swipe through a bridge."</p>
    </header>
    if session.tally is some(tally) {
      <Headcount census={tally.census}/>
      <Bargain tally={tally}/>
    }
    <Controls/>
    <Tooltips/>
    if session.has_gpu == false { <p class="alert" role="alert">"This page needs WebGPU."</p> }
  </main>
}
