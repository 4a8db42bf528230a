// The page: the picture, with the panels over it.
import widgets/tooltips { Tooltips }
import ./panels { Bargain, Controls, Headcount }
import ./session
import ./viewer { Viewer }

view Page() {
  <main class="dark">
    <Viewer/>
    <header>
      <h1>"Bridges Made of Ants"</h1>
      <p>"Drag the twigs apart, or swipe through a bridge."</p>
      <p>"Scroll or pinch to look closer."</p>
    </header>
    if session.tally is some(tally) {
      <Headcount census={tally.census}/>
      <Bargain tally={tally}/>
    }
    <Controls/>
    <Tooltips/>
    if session.has_gpu == false { <p class="alert" role="alert">"This page needs WebGPU."</p> }
  </main>
}
