// The figures and the buttons that lie over the picture.
import icons { Icon }
import ./life/building { Temper }
import ./life/world { CombTally, Refusal, Tally, most_combs }
import ./rules/colony { Census }
import ./session

pub view Headcount(census: Census) {
  <section class="headcount" aria-label="Where the ants are">
    <div class="shares" aria-hidden="true">
      <span class="walking" style.flex-grow={census.walkers}></span>
      <span class="bridging" style.flex-grow={census.bridge}></span>
      <span class="fallen" style.flex-grow={census.fallen}></span>
    </div>
    <ul>
      <li class="walking"><b>"{census.walkers}"</b>" walking"</li>
      <li class="bridging"><b>"{census.bridge}"</b>" in bridges"</li>
      <li class="fallen"><b>"{census.fallen}"</b>" fallen"</li>
    </ul>
  </section>
}

pub view Bargain(tally: Tally) {
  gain = tally.heap - tally.twin_heap

  <section class="bargain" aria-label="The bargain">
    <h2 class.losing={gain < 0}>{verdict(gain)}</h2>
    <ul>
      <li class="heap"><b>"{tally.heap}"</b>" in the heap"</li>
      <li class="twin"><b>"{tally.twin_heap}"</b>" without shortcuts"</li>
    </ul>
  </section>
}

fn verdict(gain: Int) -> Text {
  if gain == 0 { return "Breaking even" }
  grubs = gain.abs().with_noun("grub", "grubs")
  if gain > 0 { "{grubs} ahead" } else { "{grubs} behind" }
}

expect [-1, 0, 12].map(verdict) == ["1 grub behind", "Breaking even", "12 grubs ahead"]

pub view SmallCombs(combs: [CombTally]) {
  <ul class="combs" aria-label="The small combs, from left to right">
    for comb in combs {
      <li>
        <Icon name={icons.hexagon}/>
        <b>{comb.grubs.with_noun("grub", "grubs")}</b>
        ", {comb.seconds} s"
      </li>
    }
  </ul>
}

// The outer part is always there, so that a screen reader hears it change.
pub view Prompt() {
  <div role="status">
    if session.is_hanging {
      <p class="prompt" class.refused={session.refusal is not none}>{prompt(session.refusal)}</p>
    }
  </div>
}

table prompt(refusal: Refusal?) -> Str {
  none             => "Press a twig to hang the comb there."
  some(:no_twig)   => "There's no loose twig there. Try again."
  some(:off_stage) => "That's beyond the edge. Try further in."
  some(:too_near)  => "That's too near another comb. Try again."
  some(:too_many)  => "Three combs are hanging already."
}

// The picture takes the focus, so that the keys can choose the place.
fn toggle_hanging() {
  session.set_hanging(not session.is_hanging)
  if session.is_hanging { Window.focus("picture") }
}

pub view Controls() {
  <footer class="row">
    <div class="segmented" role="group" aria-label="How keen the ants are on shortcuts">
      <TemperButton
        temper={:plodding}
        label="Plodding"
        tip="No new shortcuts. They bridge only what they can't walk round."
      />
      <TemperButton
        temper={:shrewd}
        label="Shrewd"
        tip="The fewer the carriers and the straighter the trail, the more a shortcut has to save."
      />
      <TemperButton
        temper={:reckless}
        label="Reckless"
        tip="Any shortcut will do, however many ants it takes."
      />
    </div>
    <button
      class="icon"
      aria-label="Pause"
      data-tip="Pause"
      aria-pressed={session.speed == :paused}
      on.click={session.toggle_speed(:paused)}
    >
      <Icon name={icons.pause}/>
    </button>
    <button
      class="icon"
      aria-label="Hurry"
      data-tip="Hurry"
      aria-pressed={session.speed == :fast}
      on.click={session.toggle_speed(:fast)}
    >
      <Icon name={icons.fast_forward}/>
    </button>
    <button
      class="icon"
      aria-label="Rain"
      data-tip="Rain"
      aria-pressed={session.is_raining}
      on.click={session.send(:change_weather)}
    >
      <Icon name={icons.cloud_rain}/>
    </button>
    <button on.click={session.grow_new_tangle()}><Icon name={icons.shuffle}/>"New tangle"</button>
    <CallBack seconds={session.tally?.call_seconds else 0}/>
    <div class="row comb-controls">
      <button
        aria-pressed={session.is_hanging}
        disabled={session.tally is some(tally) and tally.small_combs.size >= most_combs}
        on.click={toggle_hanging()}
      >
        <Icon name={icons.hexagon}/>"Hang a comb"
      </button>
      <label data-tip="Wasps hang a comb after 40 seconds without one.">
        <input
          type="checkbox"
          role="switch"
          checked={session.has_wasps}
          on.change={session.set_wasps(checked)}
        />
        "Wasps"
      </label>
    </div>
  </footer>
}

view CallBack(seconds: Int) {
  <div class="call">
    <button
      disabled={seconds > 0}
      data-tip="For 10 seconds, the ants in bridges let go and go back to carrying, and none joins one."
      on.click={session.send(:call_back)}
    >
      <Icon name={icons.megaphone}/>"Call back"
    </button>
    if seconds > 0 {
      <span role="timer" aria-label="What's left of the call">"{seconds} s"</span>
    }
  </div>
}

view TemperButton(temper: Temper, label: Str, tip: Str) {
  <button
    aria-pressed={session.temper == temper}
    data-tip={tip}
    on.click={session.set_temper(temper)}
  >
    {label}
  </button>
}
