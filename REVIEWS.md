# Reviews

## 2027-01-08, after "Call back" (6e372d2)

Two bugs, both rare, and both in calls. Places are in stage units, which are 6 pixels each in a window of 960 by 600. A step is a 60th of a second.

### 1. A call drops the ants of a taut bridge, and spills their grubs

**Input.** Open the page at 960 by 600 with less motion asked for, so that it starts paused. Press the twig at (103, 19), and 36 times move the pointer 1 unit left and wait 100 ms. Let go, choose "Call back", and unpause.

**Right answer.** Nobody falls. The ticket asks for a way to take the bridges down "without dropping them", in which the ants "let go and go back to carrying". Nothing touches the world after the call, and there's no rain. With the same drag and no call, the page shows 0 fallen at each of the next 10 seconds.

**What it did.** Within a second the page, in Chromium, shows 7 fallen. The same play on a `World` spills 3 grubs. The twin loses no ant, so the bargain is charged for it too.

Two more inputs do it, and in neither does an ant fall without the call.
- The same, but from (59, 32), with 30 moves to the right, 200 ms apart. The page shows 7 fallen.
- On `World.under_way(1)`, with wasps on, choose plodding. Drag evenly from (121, 59) to (18, 39) over 23 seconds, and then from (90, 52) to (68, 49) over 26, moving before each step, and holding still for 30 steps before each release. Call. 20 ants fall, and 7 grubs are spilled.

Those are the only three in about 18,000 dry calls that were watched for falls. All three came just after a twig was let go. README.md allows that "a bridge that's left weaker may snap later", but it didn't say that a call could drop one.

### 2. A call can end with an ant still in a bridge, on a twig that it could have stepped onto

**Input.** This body of a test in life/world.tests, with `set_time_limit(400s)`. It plays 189 seconds of drags, swipes, combs and calls, and stops as its tenth call ends. I found no shorter play.

```stet
var rng = random.new(70077), w = World(77), at = vec2(80, 50), v = vec2(0, 0)
w.set_wasps(true)
w.set_temper(:plodding)
for _ in 0..11325 {
  if rng.chance(0.01) {
    w.release()
    knots = w.tangle.knots.filter(k => k.twig > 0)
    at = if rng.chance(0.7) { knots[rng.below(knots.size)].at } else {
      vec2(between(edit rng, -30, 190), between(edit rng, -80, 140))
    }
    if rng.chance(0.2) { _ = w.hang_comb(at) } else if rng.chance(0.7) { w.press(at) }
  }
  if rng.chance(0.03) {
    v = vec2(between(edit rng, -1, 1), between(edit rng, -1, 1)) * between(edit rng, 0, 1.5).powi(4)
  }
  at = (at + v).max(vec2(-40, -100)).min(vec2(200, 150))
  w.move_pointer(at)
  if rng.chance(0.0005) { w.change_weather() }
  if rng.chance(0.002) { w.set_temper(Temper.all[rng.below(3)]) }
  if rng.chance(0.001) { w.call_back() }
  watch(edit w, 1)
}
expect w.tally().call_seconds == 0 and bridge_counts(w) == (0, 0)
```

**Right answer.** No ant is in a bridge. The ticket says "by the end I expect bare twigs", and README.md says that they are.

**What it did.** The counts are (1, 0). For the last 5 seconds of the call, ant 136 is the only bridge ant. It hangs from the top knot of an upright twig, flat along the wood, while a crowd walks up and down that twig. No ant hangs from it, and in each sample no walker had it as a foothold.

This was 1 of 1,328 calls under such play, and none of 36,000 calls after one to three quick drags that aimed for it.

**For the owner.** README.md counts a walker that passes this close as standing on the ant, and lets such an ant outlast a call. If you accept that, this is no bug.

### What else was tried, and held

- About 2,500 calls on eased, cut and untouched tangles, in all three tempers, with chains of up to 26 ants. All ended bare. The slowest in the search for long chains took 9.1 seconds. In rain, far fewer ants fell with a call than without.
- 180 plays like the one above, of 200 seconds each. None panicked, lost an ant from the total, or put one under the ground. In the 60 that plodded throughout, the heap was always the twin's.
- An hour of the world's time on each of tangles 0 to 8, with wasps on. No column stalled.
- A comb hung at each loose knot of eight fresh tangles, before choosing "Plodding". The twins stayed alike.
- README.md's gap that's too wide to rebuild after a call. I couldn't make one: deliveries began again in each of about 200 eased layouts.
- In Chromium: Escape and Tab after the button has disabled itself, and pictures of a call on a desktop and a phone. In a test's tab: losing the GPU during a call, and 80 random clicks.

The large searches ran a native build of life/ and rules/, and the last two of them left out the twin. Both bugs were then seen in an unchanged copy of the program.
