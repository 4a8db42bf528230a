# Bridges Made of Ants

This is a world to watch and play with in a browser. A column of 140 army ants hauls grubs from a big wasps' comb, across a tangle of twigs, to a heap on a stump. An ant that's slowed by a gap, a bend or a crowd may lock its legs and turn red, and the others walk over it. So bridges thicken, creep toward the shorter way, and dissolve behind themselves. Showers batter them, and day turns to night.

Every ant in a bridge is a carrier lost, and the heap shows whether that was a bargain. Its dashed line is the heap of an unseen *twin* column, which walks the same twigs but takes no shortcuts. A gain is green, and a shortfall is hatched in red.

## Run it

Run `stet run`, and open http://127.0.0.1:8080 in a browser that has WebGPU. If your device asks for less motion, the page starts paused, so switch "Pause" off.

For a first try, choose **Call back**. The button counts down from "10 s", the red chains melt, and the figure for "in bridges" falls to 0. When the count ends, the ants build again.

Then drag a twig, swipe through a bridge, or hang a comb. Scroll or pinch to look up to four times closer. The other buttons change the ants' temper, pause, hurry, bring rain and grow a new tangle. With a keyboard, Tab to the picture. The arrows move a ring, faster with Shift. Space or Enter presses it or lets go, as a pointer would, and + and − zoom.

## What's proved, and what's only tested

The brief's three rules are proved: the ants always total 140, none lets go under a walker, and a group that loses its last hold on a twig falls with its cargo. That the ants build good bridges, and that the page shows them, are only tested. Each subject below says which of its rules are which.

`stet prove` proves the claims in under a minute. `stet test` runs the tests, some of them in Chromium, and takes about ten minutes. An *audit* checks both columns after each step of random drags, swipes, showers, combs, calls and changes of temper, and of a yank begun on each of 2,400 steps. The other tests use chosen runs, and recorded plays have to end as they were recorded.

The proofs have these limits.

- They're about the world, and not the page's buttons, clock, picture or figures.
- They don't say that an ant ever does what it may, that a walker is near its foothold, or that a place is a finite number.
- They don't stop code from putting back an earlier copy of the `Colony`, which records what each ant is doing.
- They don't rule out a crash or a hang. The search for who's still held up is proved to end, but indexes and overflow are checked only as the page runs.

## The rules

A *grip* is a bridge ant's hold on a twig or on another bridge ant. The stage is 160 units by 100, an ant is about 4 long, and the world takes 60 steps a second. The rules called *chosen* fill in what the brief left open, and aren't proved. The owner settled those that say so, and the rest were settled in the building.

### Bridges and falls

These are proved.

- Walkers, bridge ants and fallen ants always total 140.
- An ant never chooses to let go while a walker stands on it, or while it's another ant's last link to a twig. A walker also stands on any ant that's nearer than its own foothold. The rest of the bridge may still snap a moment later.
- Outside a call, an ant lets go only when it feels too few footsteps for its temper.
- Any group that loses its last connection to a twig falls. So every bridge ant is joined to one by a chain of grips, whose length is counted from the nearest twig. Every walker stands on a twig or a bridge ant. Ants fall only when grips tear, and none falls that's still joined.
- A grip is torn only by the pointer, a drip, or a stretch to more than 6.5 units. None is longer than that after a step.
- The Colony lets a walker step onto any twig or bridge ant. It lets a bridge ant let go whenever nobody stands on it and the rest stay up.
- Taking another grip, or eating, changes no ant's role. A grip lasts until it's let go or torn, or its ants fall.

These are only tested.

- The audit finds a cause for each lost grip, and a footstep felt for each walker that steps onto an ant. Each walker is within 7 units of its foothold, and no ant is its own length under the ground.
- Ants do bridge gaps and let go. A bridge sags, grows when its twigs are eased apart, and snaps when they're yanked.
- Fallen ants turn lilac, drop, and get home within 40 seconds.
- A shower lasts 16 seconds, and the next comes after 130. "Rain" starts or ends one. Its drips tear the grips that they hit, but over ten ants are in bridges 15 seconds after the last one lands.

These were chosen.

- The owner settled that a bridge ant doesn't "stand on" the ants that it grips, so one of those may let go if the rest stay joined to a twig.
- A walker's one foothold is the nearer end of its step, and it falls only with that. Its legs may be drawn over ants that are free to let go.
- A chain stops growing at about twelve ants unless it's nearly across, so a gap can be too wide.
- Fallen ants aren't hurt, and count as fallen until they've climbed the stump.

### Food and the bargain

Plodding ants bridge only what they can't walk round, and reckless ones take any shortcut. Shrewd ones weigh each against the carriers that are left and how straight the trail already is.

These are proved.

- Only walkers carry food, so an ant that falls loses its grub. Every grub that has left any comb is being carried, in the heap, eaten or spilled.
- Only an arriving walker's delivery or the brood's meal changes the heap, and by one grub.

These are only tested.

- The audit finds that food is picked up only where the ant's chosen comb now hangs, and delivered only at the stump. Each spilled grub starts to drop. The brood eats a 45th of the heap each second, so its size follows the pace of deliveries.
- A column that plods from the start does exactly what its twin does, through showers, drags, swipes, combs and calls.
- On tangles 0 to 2, a reckless column is behind its twin at each second from 100 to 500.
- Shrewd ants do as this table says. It compares mean heaps over 400 seconds, from 100 seconds after the tangle is grown or last dragged. The wasps are off, except in the first row.

| The twigs | What the tests ask | What was measured | Mean ants in bridges |
|-|-|-|-|
| Tangles 0 to 8, with wasps | Each ahead, and over 10% together | 7% to 23% ahead, and 16% together | 32 to 35 |
| Tangles 0 to 29, left alone | Each at least 5% ahead | 12% to 37% ahead, and 23% together | 31 to 35 |
| 24 rearrangements of one to three drags | Ahead on average, and none 15% behind | 21 ahead, 11% together, and the worst 3% behind | 22 to 35 |
| The first tangle, straightened by a drag from (110, 27) to (40, 50) | Within 10%, with at least a quarter fewer in bridges | 2% behind | 21, against 34 without the drag |

These were chosen.

- The owner settled that shrewd shortcuts should pay on every tangle as it's grown. Where the viewer has left little to gain, they may lose a little.
- The owner settled that plodding ants keep the shortcuts that they already have, for as long as those are busy.
- A carrier that's stuck at a gap may drop its grub to join a bridge, a tenth as readily as an ant with none. Otherwise a column could be stranded with every ant laden. Spilled food is lost for good.

### Dragging a twig

These are only tested.

- A held twig sways and drifts as it would have untouched, so in a long hold it may drift from the pointer. The held place goes as far as the pointer does, unless an edge or the ground stops it.
- The ground never carries a held place back. A twig that's pushed against it tips over only while the pointer moves, so one that's held near its lower end may be left leaning. It stays where it's laid, about 3 units up, which leaves it room to drift.

### Swipes and cuts

A swipe is the pointer's whole path from a press in the air to its release. The owner settled that a cut stays open: for 3 seconds of the world's time after a swipe tears a grip, no ant takes a grip across that swipe within 8 units of the tear. A faint mark shows the cut, and fades. The twin's cuts do the same, unseen.

It's proved that only the pointer opens a cut, so drips and stretching leave none. It's also proved that no grip is taken unless a check finds that it would mend none.

These are only tested.

- A swipe tears each grip that it crosses or whose middle is within 1.8 units of it, and no others. A pointer that isn't pressed tears none.
- The check keeps the cut open, however quick, slow or shaky the swipe. So a second cut, one or two seconds after the first, drops the long bridge 30 times in 30.

These were chosen.

- The 8 units are measured from any part of the torn grip to any part of the new one. There a cut bars any grip that its swipe would have torn.
- Loose ends swing. So while a cut is open, no ant strains across it, takes a torn grip again, or takes or gives a grip while it hangs across the cut.
- A cut isn't a wall. A chain may swing through it, and ants may join up to one side of it or build round it, as they often do round a click.

### Small combs

After "Hang a comb", the next press hangs one at the place that it would have dragged, and drags and cuts nothing. The button, Escape or a new tangle cancels that, and any refusal. Under the title are each comb's grubs and seconds left, from left to right.

These are proved.

- A small comb gives each column 80 grubs, no more. Each is still in it, spilled, or taken by an arriving walker. None is taken from a comb that's empty or has dropped.
- Only the code that ages a comb, or the pointer, drops one. A drop spills just what's left, and changes neither the heap nor what's carried.
- The viewer is refused a comb while three are hanging, and a refusal changes nothing.

These are only tested.

- A comb is also refused, with a reason, if there's no loose twig there, or the place is off the stage or within 12 units of another small comb.
- A comb rides with its twig. The audit finds that it drops just when it's empty, 120 seconds old, or a swipe crosses its stalk or comes to rest on it. Rain doesn't harm it.
- A comb that would reach below the ground rests on it instead, whole and upright, and gets there without a jump. It slides toward the half of the stage that it wasn't hung in, so that its stalk shows. It's raided as usual, and its stalk is cut where it's drawn.
- The twin's unseen copy hangs in the same place, and lasts until it too is empty, old or swiped. Only the seen combs count for the limits and the wasps.
- The combs take turns, so ants that leave the stump divide equally among them. Each keeps to its choice until it has a grub, the comb is gone, or it has been held up for long.
- Ants bridge the gaps on each branch, and cut its corners unless they plod. They strip a comb on a lone twig, and at most three are left there 20 and 60 seconds later, too few to bridge back.
- While every chain to a comb is cut, the big comb's deliveries are at least half of what they'd have been. With three combs out of reach they're over two fifths.

These were chosen.

- "Held up for long" is 5 seconds of waiting at gaps or backing away from them, on one trip. The ant then prefers a comb whose trail is unbroken. That goes for the big comb too, while a small one hangs. A fallen ant chooses afresh once it has climbed the stump.
- A comb is no foothold, and ants take its grubs at the top of its stalk. It's drawn in front of the twigs, and the ants are drawn over it.

### Wasps

The wasps hang a small comb for you, unless you switch them off. It's proved that they choose a place only while they're on, no small comb hangs, and their count has reached 40 seconds.

These are only tested.

- The count starts when the page opens or a tangle is grown, and starts over when they're switched off or a comb hangs.
- They choose a loose twig, on the stage and at least 15 units from the seen column's best way to the big comb and back. They're late only while there's no such place. The same play gives the same places.

### Calls

"Call back" melts the bridges, so that a new temper can start from bare twigs.

These are proved.

- Both columns hear a call, and for its 10 seconds of the world's time no ant joins a bridge.
- Making a call moves no ant and changes no role, and a second doesn't lengthen it.

These are only tested.

- Bridge ants let go whatever their temper and footsteps, over gaps as well as shortcuts, and one that's alone does so within a second. The twigs are bare by the end, even under a hanging chain of 30. The audit finds that no grip is taken meanwhile.
- A call by itself drops no ant and spills no grub, however taut the bridge. A swipe, a drip or a yank during one still can.
- Walkers go round by the twigs, or wait where there's no way round. Afterward they build again by their temper, and those that were left on a lone twig get home, but for two at most.
- The button is disabled meanwhile, and shows the seconds left, rounded up. A call may be made in a pause. Drags, swipes, rain, combs, wasps and a change of temper work as usual, and don't end it.

These were chosen.

- The owner settled that a call may end with an ant still in a bridge, while a crowd strides over it. It then goes by its temper again. That's rare, and has been seen where one hangs along a crowded twig.
- A bridge parts at the ants that are furthest from a twig, and each part melts back to its own twig. Its ants stop straining across gaps. So a swipe at either end now drops that part.
- Walkers leave a bridge by the shortest chain, even if that's back the way they came. One hurries if it has more ants to cross than the call has seconds left. Most bridges are gone in two or three seconds, and the longest take nearly all ten.
- Each bridge ant keeps within 6.4 units of the next foothold on its shortest chain to a twig. So a taut bridge may snap as it thins, but only at a grip that holds nobody up, and a part whose twig is eased away goes with it.
- The best way is now round by the twigs, so the wasps may have to wait for a place.
- A bridge that was eased out over too wide a gap comes down too, and can't be put back until the twig is moved nearer.

### The page

These are only tested.

- The picture shows the twigs, leaves, ants, grubs, combs, heap, dashed line, cuts and raindrops where the world has them, and the figures are the world's.
- In a pause, time runs only while a twig is held. It stands still while the tab is hidden, and "Hurry" runs it three times as fast.
- A new tangle ends whatever was under way, such as combs, a call or rain. It keeps the speed, the temper and the wasps' switch.
- The mouse, a finger or the keys can swipe, drag, hang a comb and make a call. "Hang a comb" gives the picture the focus, so that the keys can choose the place at once.
- A finger does nothing until it has moved a little, since it may be the first of a pinch, which leaves the world alone. A tap can hang a comb, though, as the finger lifts.
- Only the pointer that pressed steers or ends a swipe or a drag. If a pressed mouse next moves with no button down, it has let go, and that move cuts nothing.
- No panel covers a heap of 170 grubs or another panel, and a call's count is inside its button. That's checked in 320 sizes of window from 568 by 300 up, and in 14 with a touch screen's larger buttons.

## Other limits

- The far forest, the ground and the look of dusk and night were checked only by eye.
- The picture has been drawn only by a software GPU, so its frame rate on a real one hasn't been measured.
- A pen goes by the mouse's code, but no test has one.
- A review found that a long scribble over the bridges in a pause slows the page, since a cut doesn't age then. It also found shrewd ants a few percent behind on tangles 102 and 105, with wasps on.

## The code

It's all in site/src. Each subject's tests are in the .tests file of its name.

- **rules/** has the Colony and its proofs, in whole numbers. The top of app.stet says which code may use each of its powers.
- **life/** moves things, with no GPU. Start at world.stet, and then column.stet. building.stet has the ants' decisions about bridges, and choices.stet those about combs. combs.stet has a small comb's lifetime, and comb_shape.stet its shape. calls.stet has all that a call changes.
- **picture/** draws them, with no images or meshes. Start at scene.stet.
- session.stet runs the frames, and panels.stet has the figures and buttons. viewer.stet hears the pointer, keyboard.stet hears the keys, and pressing.stet knows which of them is pressing.

In life/, bargain.tests, twin.tests, islands.tests and recordings.tests span several files, and world.tests runs the audit that's in audit.tests. Tests share the helpers in rigs.tests for one column, in plays.tests, audited.tests and mischief.tests for a whole world, and in visits.tests for the page. The claims and the audit have their own copies of some numbers and geometry on purpose, so that one slip can't change both the code and its check.

The page uses Stet's look, icons, tooltips and extra/gestures. It leaves out extra/zoomable, which gives a one-finger drag to panning, where here that pulls a twig. It leaves out widgets/shortcuts, since each command has a button that's always in view, and the picture's keys steer a pointer. It leaves out widgets/toasts, since the reason for a refusal should stay until the next try, and a toast would cover the bargain and the buttons.
