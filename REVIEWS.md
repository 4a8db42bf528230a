# Reviews

## 2027-01-08, after "Call back" (6e372d2)

Two bugs, both rare, and both in calls. Places are in stage units, which are 6 pixels each in a window of 960 by 600. A step is a 60th of a second.

### 1. A call drops the ants of a taut bridge, and spills their grubs

**Input.** Open the page at 960 by 600 with less motion asked for, so that it starts paused. Press the twig at (103, 19), and 36 times move the pointer 1 unit left and wait 100 ms. Let go, choose "Call back", and unpause.

**Right answer.** Nobody falls. The ticket asks for a way to take the bridges down "without dropping them", in which the ants "let go and go back to carrying". Nothing touches the world after the call, and there's no rain. With the same drag and no call, the page shows 0 fallen at each of the next 10 seconds.

**What it did.** Within a second the page, in Chromium, shows 7 fallen. The same play on a `World` spills 3 grubs. The twin loses no ant, so the bargain is charged for it too.

Two more inputs do it, and in neither does an ant fall without the call.
- The same, but from (59, 32), with 30 moves to the right, 200 ms apart. The page shows 7 fallen.
- On `World.under_way(1)`, with wasps on, choose plodding. Drag evenly from (121, 59) to (18, 39) over 23 seconds, and then from (90, 52) to (68, 49) over 26, moving before each step, and holding still for 30 steps before each release. Call. 20 ants fall, and 7 grubs are spilled.

Those are the only three in about 18,000 dry calls that were watched for falls. All three came just after a twig was let go. README.md allows that "a bridge that's left weaker may snap later", but it didn't say that a call could drop one.

### 2. A call can end with an ant still in a bridge, on a twig that it could have stepped onto

**Input.** This body of a test in life/world.tests, with `set_time_limit(400s)`. It plays 189 seconds of drags, swipes, combs and calls, and stops as its tenth call ends. I found no shorter play.

```stet
var rng = random.new(70077), w = World(77), at = vec2(80, 50), v = vec2(0, 0)
w.set_wasps(true)
w.set_temper(:plodding)
for _ in 0..11325 {
  if rng.chance(0.01) {
    w.release()
    knots = w.tangle.knots.filter(k => k.twig > 0)
    at = if rng.chance(0.7) { knots[rng.below(knots.size)].at } else {
      vec2(between(edit rng, -30, 190), between(edit rng, -80, 140))
    }
    if rng.chance(0.2) { _ = w.hang_comb(at) } else if rng.chance(0.7) { w.press(at) }
  }
  if rng.chance(0.03) {
    v = vec2(between(edit rng, -1, 1), between(edit rng, -1, 1)) * between(edit rng, 0, 1.5).powi(4)
  }
  at = (at + v).max(vec2(-40, -100)).min(vec2(200, 150))
  w.move_pointer(at)
  if rng.chance(0.0005) { w.change_weather() }
  if rng.chance(0.002) { w.set_temper(Temper.all[rng.below(3)]) }
  if rng.chance(0.001) { w.call_back() }
  watch(edit w, 1)
}
expect w.tally().call_seconds == 0 and bridge_counts(w) == (0, 0)
```

**Right answer.** No ant is in a bridge. The ticket says "by the end I expect bare twigs", and README.md says that they are.

**What it did.** The counts are (1, 0). For the last 5 seconds of the call, ant 136 is the only bridge ant. It hangs from the top knot of an upright twig, flat along the wood, while a crowd walks up and down that twig. No ant hangs from it, and in each sample no walker had it as a foothold.

This was 1 of 1,328 calls under such play, and none of 36,000 calls after one to three quick drags that aimed for it.

**For the owner.** README.md counts a walker that passes this close as standing on the ant, and lets such an ant outlast a call. If you accept that, this is no bug.

### What else was tried, and held

- About 2,500 calls on eased, cut and untouched tangles, in all three tempers, with chains of up to 26 ants. All ended bare. The slowest in the search for long chains took 9.1 seconds. In rain, far fewer ants fell with a call than without.
- 180 plays like the one above, of 200 seconds each. None panicked, lost an ant from the total, or put one under the ground. In the 60 that plodded throughout, the heap was always the twin's.
- An hour of the world's time on each of tangles 0 to 8, with wasps on. No column stalled.
- A comb hung at each loose knot of eight fresh tangles, before choosing "Plodding". The twins stayed alike.
- README.md's gap that's too wide to rebuild after a call. I couldn't make one: deliveries began again in each of about 200 eased layouts.
- In Chromium: Escape and Tab after the button has disabled itself, and pictures of a call on a desktop and a phone. In a test's tab: losing the GPU during a call, and 80 random clicks.

The large searches ran a native build of life/ and rules/, and the last two of them left out the twin. Both bugs were then seen in an unchanged copy of the program.

## 2027-01-08, a second look (3f5996f)

The review above was mostly about calls. This one looked at dragging, at the pointer in a real browser, and at tangles and layouts that the tests don't reach. It found two more bugs, and didn't try the two above again.

Each input in a browser starts with the page open at 960 by 600 with less motion asked for, so that it's paused. Places are in stage units, of 6 pixels each.

### 1. A twig that's pulled down to the ground rears up, away from the pointer

**Input.** Press the twig at (111, 31). Move the pointer straight down to (111, 88) over 2 seconds, and hold it still there for 3.

**Right answer.** The twig stays where it was laid. README.md says "The place that's held goes as far as the pointer does, unless an edge or the ground stops it". The ground may stop it short, but nothing should carry it back the way it came.

**What it did.** In Chromium, the twig lies flat on the ground as the pointer stops, with the held place at y = 85. Then, with the pointer still, it swings up by itself and stands on its end. The held place rises 17 units, to y = 68, and the leafy tip rises over 50, to cross the trail.

It's common. I made that drag from each of the 1,499 loose knots of tangles 1 to 9, at 25 seconds. In 466 the held place rose more than 5 units after the pointer had stopped, and in the worst it rose 28.

### 2. While a finger is swiping, a mouse or pen that isn't pressed cuts bridges

This takes a touch screen that also has a mouse, a trackpad or a pen.

**Input.** Put a finger down at (66, 70), and slide it to (70, 66), in the empty air under the long bridge. Move the mouse to (78, 30), above that bridge, with no button down. Slide the finger on to (86, 66), and lift it.

**Right answer.** Nothing is cut, since the finger never comes near a grip. README.md says "A swipe cuts each grip that it crosses or whose middle it grazes, and no others. A pointer that isn't pressed cuts none."

**What it did.** In Chromium, the bridge is cut and the page shows 5 fallen. A hovering pen does the same. Without the mouse's move, the page shows 0 fallen.

### For the owner

I haven't counted these as bugs.

- **A long scribble in a pause makes the page crawl.** I held the button and looped over the bridges at about 200 units a second. The slow frames (the 90th in 100) took 8 ms of the page's own time before it, about 100 ms after 30 seconds, and over 200 ms after 60. They stayed that slow after the release, since a cut doesn't age in a pause. With time running, they took 25 ms at most. This was the development build, with a software GPU.
- **With wasps on, as they are at first, shrewd ants lose on tangles 102 and 105.** Their mean heaps are 155 against 159, and 160 against 167. You asked that shortcuts "pay on every tangle as it's grown", but with wasps on only that tangles 0 to 8 pay together. With wasps off, each of tangles 0 to 149 is at least 6% ahead.
- **If the page misses a mouse's release, the swipe goes on with no button down.** Press at (70, 62), and then send moves to (78, 30) and (86, 66) with no button held and no release. 8 ants fall. A context menu might swallow a release in this way, but I could only stage it.
- **A refusal outlasts "New tangle".** The page still says "That's too near another comb" when none hangs.

### What else was tried, and held

- 800 layouts of one to four drags on tangle 1. Neither column stopped delivering.
- 150 layouts of up to eight drags, on six tangles, in all three tempers, with wasps on. On an unbroken trail no walker lingered on one spot of a twig for 5 seconds, and each fallen ant was home within 23.
- 40 runs with every twig dragged to one side of the stage, left for 3 minutes, and dragged back. Deliveries stopped in 16 of them, and went on in both columns after all 40.
- Tangles 0 to 1,999 have no twig with a step in it that's too long for an ant.
- In Chromium, with input from its debugging protocol: two mouse buttons at once, a drag over the buttons and out of the window, a second finger on a button, and a right click and a double click while hanging a comb. Windows of 1 by 1, 10 by 3,000 and 5,000 by 40 raised no error, though those had no GPU. Pictures at 1,920 by 400 and 390 by 844 looked right.

The searches ran a native build of life/ and rules/, which also gave the held place's heights. Both bugs were then seen on an unchanged copy of the page.
