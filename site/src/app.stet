// The page: the picture, with the panels over it.
import widgets/tooltips { Tooltips }
import ./life/building
import ./life/calls
import ./life/column { Column }
import ./life/combs
import ./life/cuts { Cuts }
import ./life/falling
import ./life/walking
import ./life/world { World }
import ./panels { Bargain, Controls, Headcount, Prompt, SmallCombs }
import ./rules/colony { Colony }
import ./session
import ./viewer { Viewer }

// The colony lets force do what no ant may choose to. So nothing on the page tears a grip but a
// stretch or a blow, and nothing strikes a blow but the pointer or a drip.
claim never uses Colony.tear except [falling.snap_overstretched, falling.strike]
claim never uses falling.strike except [World.move_pointer, World.pelt]

// Each letting go passes through both of these lists, and so keeps a claim from each.
claim never uses Colony.let_go except [building.reconsider, calls.melt]
claim never uses Colony.let_go except [building.try_to_leave]

// Each new grip is checked against the open cuts, and only the pointer opens one.
claim never uses Colony.lock except [building.lock]
claim never uses Colony.grab except [building.grab_neighbors]
claim never uses Cuts.follow except [World.move_pointer]

// The heaps measure the bargain, so only a carrier's arrival and the brood's hunger change them.
claim never uses Colony.deliver except [walking.arrive]
claim never uses Colony.eat except [Column.feed_brood]

// Only an arrival takes a grub from a small comb, and only age, emptiness or the pointer drops one.
claim never uses Colony.take_from_small_comb except [walking.arrive]
claim never uses Colony.drop_comb except [combs.age, combs.cut_stalks]
claim never uses combs.cut_stalks except [World.move_pointer]

// Each small comb is hung for both columns at once.
claim never uses Colony.hang_comb except [World.hang_from]

// Each call is made to both columns at once, and only the world's steps use it up.
claim never uses Colony.call_back except [World.call_back]
claim never uses Colony.count_down except [World.step]

// No colony is swapped for a fresh one while its world runs.
claim never uses Colony.new except [World.new]

view Page() {
  <main class="dark" on.keydown.escape={session.set_hanging(false)}>
    <Viewer/>
    <header>
      <h1>"Bridges Made of Ants"</h1>
      <p>"Drag the twigs apart, or swipe through a bridge."</p>
      <p>"Hang a comb for the ants to raid."</p>
      <p>"Scroll or pinch to look closer."</p>
      <div id="keys">
        <p>"Arrows move the ring, faster with Shift."</p>
        <p>"Space presses or lets go. + and − zoom."</p>
      </div>
      <Prompt/>
      if session.tally is some(tally) { <SmallCombs combs={tally.small_combs}/> }
    </header>
    if session.tally is some(tally) {
      <Headcount census={tally.census}/>
      <Bargain tally={tally}/>
    }
    <Controls/>
    <Tooltips/>
    if session.has_gpu == false { <p class="alert" role="alert">"This page needs WebGPU."</p> }
  </main>
}
