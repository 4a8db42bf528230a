# Bridges Made of Ants

A column of 140 army ants is raiding a wasps' comb, and hauls the grubs across a tangle of twigs to a heap on a stump. An ant that's slowed by a gap, a bend or a crowd may lock its legs and turn red, and the others walk over it. It lets go when the footsteps thin out, and if it falls, it's lilac until it's home. So bridges thicken, creep toward the shorter way, and dissolve behind themselves. Showers batter them, and day turns to night.

Every ant in a bridge is a carrier lost, and the heap shows whether that was a bargain. The brood eats from it all the time, so its size follows the pace of deliveries. The dashed line is the heap of an unseen twin column, which walks the same twigs but takes no shortcuts. The grubs that the heap is ahead by are green, and what it's behind by is hatched in red.

- **Drag a twig.** Ease it away and a bridge grows to follow. Yank it and the bridge snaps. Lay it on the ground and it stays there.
- **Swipe through a bridge** to cut it. The cut stays open for 3 seconds. Cut the other end in that time, and it falls, and its ants trudge home.
- **Hang a comb.** After that button, the next press hangs a small comb of 80 grubs on a twig. The column forks, strips it, and takes its bridges down again. Swipe across its stalk to drop it. The button, Escape or a new tangle cancels. Under the title are each comb's grubs and seconds left, for the combs from left to right.
- **Wasps** hang one for you after 40 seconds without any, unless you switch them off.
- **Choose the ants' temper.** Plodding ants bridge only what they can't walk round, shrewd ones weigh each shortcut against the carriers that are left and how straight the trail already is, and reckless ones take any.
- **Call back** the bridge ants. For 10 seconds the chains melt and none is built, so that a new temper can start from bare twigs.
- **Scroll or pinch** to look closer. There are buttons to pause, hurry, bring rain and grow a new tangle. The page starts paused if your device asks for less motion, and then time runs only while you hold a twig.
- **With a keyboard,** Tab to the picture. The arrows move a ring, faster with Shift. Space or Enter presses it or lets go, so it drags, swipes and hangs combs as a pointer does, and + and − zoom.

It needs a browser that has WebGPU.

    stet run      # serves it at http://127.0.0.1:8080
    stet prove    # proves the rules
    stet test     # runs the tests, some of them in Chromium

## Small combs

- A comb hangs at the place that the press would have dragged, and that press drags and cuts nothing. It's refused, with a reason, if there's no loose twig there, or the place is off the stage or within 12 units of another small comb. Three may hang at once.
- The wasps choose a loose twig, on the stage and at least 15 units from the trail, and wait if there's no such place. The same play gives the same places. A new tangle has no small combs, and keeps the switch. It cancels a hanging, and any refusal.
- Ants that leave the stump divide equally among all the combs. Each keeps to its choice until it has a grub, or the comb is gone, or it has been held up for long.
- A comb rides with its twig, and is no foothold. It drops when it's empty, after 120 seconds, or when a swipe crosses its stalk, and the grubs still in it are spilled. Rain doesn't harm it.
- A comb that would reach below the ground rests on it instead, whole, and still on its stalk, whoever hung it and however it got there. It's raided as usual, and a swipe cuts its stalk where that's drawn.
- The twin has its own unseen copy of each, with 80 grubs, which lasts until that copy is empty, its time is up or its stalk is swiped. Only the seen combs count for the limits and the wasps.
- With wasps off, no comb hung and no twig dragged to the ground, the ants do exactly what they did before there were small combs.

## Calls

- A call lasts 10 seconds of the world's time, and the twin hears it too. Meanwhile the button is disabled, and shows the seconds left, rounded up. It may be made in a pause, and nothing moves until time runs.
- The ants in bridges let go, whatever their temper and their footsteps, over gaps as well as shortcuts, so that the twigs are bare by the end. Even so, none lets go under a walker, or while another hangs from it.
- A call by itself drops no ant and spills no grub, however taut the bridge. A swipe, a drip or a yank during one still can.
- No ant joins a bridge. Walkers go round by the twigs, or wait where there's no way round. When the call ends, they build again by their temper.
- "New tangle" ends a call. Drags, swipes, rain, combs, wasps and a change of temper work as usual, and don't end it.
- Until a call is made, the ants do exactly what they did before there were calls, unless a twig is dragged to the ground or a low comb is swiped at.

## The bargain

These compare shrewd ants' mean heap with their twin's, over 400 seconds that start 100 seconds after the tangle is grown or last dragged. The wasps are off, except in the first row.

| The twigs | The heap, against the twin's | Mean ants in bridges |
|-|-|-|
| Tangles 0 to 8, with wasps on | 170 against 147, or 16% ahead together, and each 7% to 23% ahead | 32 to 35 |
| Tangles 0 to 29, left alone | 23% ahead together, and each 12% to 37% ahead | 31 to 35 |
| 24 drawn rearrangements of one to three drags | 11% ahead together. 21 are ahead, and the worst is 3% behind | 22 to 35 |
| As the page opens, with a twig dragged from (110, 27) to (40, 50) for a straighter way | 230 against 236, or 2% behind | 21, against 34 without the drag |

## The rules

### What's proved

A *grip* is a bridge ant's hold on a twig or on another bridge ant. Distances are in units, and an ant is about 4 long. The world moves in steps, 60 to a second.

The first rules are proved of `Colony`, in site/src/rules, which records what each ant is doing and what it holds. Other code can change that record only through its methods.

- **Walkers, bridge ants and fallen ants always total 140.**
- **An ant never chooses to let go while a walker stands on it,** or while it's another ant's last link to a twig. The rest of its bridge may still snap a moment later, and fall.
- **Any group that loses its last connection to a twig falls.** Every bridge ant is joined to a twig by a chain of grips, and every walker stands on a twig or a bridge ant. Ants fall only when grips tear, and none falls that's still joined.
- **Its cargo falls with it.** Only walkers carry food, and a fall adds nothing to the heap. Every grub that has left any comb is being carried, in the heap, eaten or spilled.
- **A chain's length is counted in grips from the nearest twig,** whichever end it was built from.
- **A small comb gives a column 80 grubs, no more.** Each is still in it, or was taken or spilled. None is taken from one that's empty or has dropped. A drop spills just what's left, and changes neither the heap nor what's carried.
- **No ant joins a bridge during a call.**
- **The record refuses no move without a reason.** It lets a walker step onto any twig or bridge ant. It lets a bridge ant let go whenever nobody stands on it and the rest stay up without it.
- **Each act changes only what it's about.** Only a delivery or a meal changes the heap, by one grub. Taking another grip, or eating, changes no ant's role. A grip lasts until it's let go or torn, or its ants fall.

The rest are proved of the running world, or checked by the compiler for the whole page (the top of app.stet).

- **No ant lets go under a walker that's striding over it,** which is any walker that's nearer to it than to its own foothold.
- **An ant lets go only during a call, or when the footsteps that it feels are too few for its temper.** Counting the footsteps is only tested.
- **A grip is torn only by the pointer, a drip, or a stretch to more than 6.5 units.** Which grips the pointer or a drip hits is only tested.
- **After each step, no grip is longer than 6.5 units.**
- **Only the pointer opens a cut, and no grip is taken unless a check finds that it would mend none.** What that check refuses, and for how long, is only tested.
- **Only an arriving walker takes a grub from a small comb or delivers one, and only the brood eats one.** Where and how often they do is only tested.
- **Each small comb gives both columns a stock of 80 grubs.** The viewer is refused one while three are hanging, and a refusal changes nothing. The other reasons for refusing, and that the twin's copy hangs in the same place, are only tested.
- **Only the code that ages a small comb, or the pointer, drops one.** That it drops just when it's empty, old or swiped is only tested.
- **The wasps choose a place only while they're on, no small comb hangs, and their count has reached 40 seconds.** The counting and the place are only tested.
- **Both columns hear a call, and for its 600 steps no ant of either joins a bridge.** Making it moves no ant and changes no role, and a second call doesn't lengthen it. That the twigs end up bare, and that nobody falls as the bridges melt, are only tested. An ant under a crowd may outlast a call, as the choices below say.

The proofs stop there.

- They're about the world, and not the page. That the buttons reach it, that it keeps time, and that the picture and the figures show it are only tested.
- They don't say that an ant ever does what it may, that a walker is near its foothold, or that a place is a finite number.
- They don't stop code from putting an earlier copy of a Colony back.
- They don't rule out a crash or a hang. The search for who's still held up is proved to end, but indexes and overflow are checked only as the page runs.

### What's only tested

These are checked in both columns after each step (life/audit.tests), through random drags, swipes, showers, small combs, calls and changes of temper, and through a yank begun on each of the first 2,400 steps of three tangles.

- A walker is within 7 units of what it stands on, and no ant is as much as its own length under the ground.
- Each grip that's lost was in the path of a blow, was overstretched, fell with both its ants, or was let go by an ant that was free to.
- Each spilled grub starts to drop, and fallen ants drop too. Food is picked up only where the ant's chosen comb now hangs, and delivered only at the stump.
- The heap gains just what's delivered, and the brood eats a 45th of it each second.
- A small comb drops just when it's empty, its 120 seconds are up or a swipe meets its stalk, and then no ant makes for it.
- A bridge ant feels one footstep for each walker that steps onto it.
- No grip is taken during a call.

These are checked on a few chosen runs.

- Ants do bridge gaps, and do let go. Bridges thicken, creep, sag, stretch, snap and dissolve, and fallen ants get home within 40 seconds.
- A swipe cuts each grip that it crosses or whose middle it grazes, and no others. A pointer that isn't pressed cuts none.
- For 3 seconds after a swipe tears a grip, neither column takes a grip across it within 8 units of the tear, however quick, slow or shaky the swipe. A second cut, one or two seconds after the first, drops the long bridge 30 times in 30.
- A twig that's held by a still pointer is exactly where it would have been untouched. The place that's held goes as far as the pointer does, unless an edge or the ground stops it.
- The ground never carries a held place back, and a twig that's pulled down to it stops when the pointer does. That's checked from each loose knot of nine tangles, and on 300 wandering drags.
- Over ten ants are in bridges 15 seconds after each shower's last drip lands.
- With no wasps and no comb hung, both columns end up just where they did before there were small combs, after 150 seconds of mischief on six tangles. That mischief drags no twig to the ground, and swipes at no low comb.
- Until a call is made, both columns end up just where they did before there were calls, after 150 seconds of such mischief with combs and wasps on four tangles. Forty drags above the ground, on each of three tangles, end just as they did before the ground could tip a twig.
- A call leaves the twigs bare in both columns, drops no ant and spills no grub, on 18 tangles, half of them rearranged, in each of the three tempers by turns. So it does after three drags that leave a bridge taut, and for 75 drawn bridges, from slack to nearly breaking, on swaying twigs. A hanging chain of 30 melts in time too. The twigs are also bare after each of 24 calls that are full of drags, swipes, rain and combs.
- A called ant that's alone lets go within a second. Walkers go round a gap that they'd otherwise bridge. Afterward the ants build again, and those that were left on a lone twig get home, but for two at most.
- The mouse, a finger or the keys can make a call. Its count follows the world's time, and a new tangle ends it.
- At any height, a small comb hangs straight or rests on the ground, with no cell under it. It goes from one to the other without a jump, and its stalk is cut where it shows.
- Ants divide equally among the combs and keep to their choice. They bridge gaps on each branch, and cut its corners unless they plod.
- They bridge out to a comb on a lone twig and strip it, and 20 and 60 seconds later at most three are left there.
- While every chain to a comb is cut, the big comb's deliveries are at least half of what they'd have been. With three combs out of reach they're over two fifths.
- The wasps are late only while there's no place for a comb, and choose the same places each time.
- A finger or the keys can swipe, drag and hang a comb, and a pinch leaves the world as it would have been.
- Only the pointer that pressed steers a swipe or a drag. A mouse that hovers, leaves the picture or right-clicks changes nothing that a finger does. If a pressed mouse next moves with no button down, its swipe or drag has ended, and that move cuts nothing. A pen goes by the same code, but no test has one.
- After "New tangle" the page reads the same, whatever was under way: a hanging, a refusal, combs, a call or rain.
- No panel covers a heap of 170 grubs, or another panel, in 320 sizes of window from 568 by 300 up, upright or sideways, or in 14 with a touch screen's larger buttons. In each, a call's count is inside its own button.
- A column that plods from the start does exactly what its twin does: on nine tangles through a shower, on three through drags and swipes, on three through calls, and on one through combs that are emptied, cut down and left to drop.
- With wasps on, shrewd ants are ahead on each of tangles 0 to 8, and by over 10% together.
- Left alone with wasps off, each of tangles 0 to 29 has a mean heap at least 5% above its twin's. Over the 24 rearrangements, shrewd ants are ahead on average, and none is 15% behind. Given the straighter way above, they're within 10%, and keep at least a quarter fewer ants in bridges.
- On tangles 0 to 2, a reckless column is behind its twin at each second from 100 to 500.
- The picture shows the twigs, leaves, ants, grubs, small combs, heap, its gain or shortfall, dashed line, open cuts and raindrops where the world has them, and the figures on the page are the world's.

The far forest, the ground and the look of dusk and night were checked by eye. It has been drawn only by a software GPU, so its frame rate on a real one hasn't been measured.

## Choices that the brief left open

The owner settled these.

- A bridge ant doesn't "stand on" the ants that it grips, so one of those may let go if the rest stay joined to a twig.
- Plodding ants keep the shortcuts that they already have, for as long as those are busy.
- Shrewd shortcuts should pay on every tangle as it's grown. Where the viewer has left little to gain, they may lose a little.
- A cut stays open. For 3 seconds of the world's time after a swipe tears a grip, no ant takes a grip across that swipe within 8 units of the tear. A faint mark shows the cut, and fades. The twin's cuts do the same, unseen. Drips and stretching leave no cut.
- A call may end with an ant still in a bridge, while a crowd strides over it. It then goes by its temper again. That's rare, and has been seen where one hangs along a crowded twig.

The rest were settled in the building.

- A walker has one foothold at a time: the nearer end of the step that it's taking. It falls only with that, but also counts as standing on any ant that's nearer still. Its legs may be drawn over others, which are free to let go.
- A carrier that's stuck at a gap may drop its grub to join a bridge, a tenth as readily as an ant with none. Otherwise a column could be stranded with every ant laden.
- Fallen ants aren't hurt. They count as fallen until they've climbed the stump, and spilled food is lost for good.
- A chain stops growing at about twelve ants unless it's nearly across, so a gap can be too wide.
- The 8 units are measured from any part of the torn grip to any part of the new one.
- A swipe is the pointer's whole path from press to release, and a cut is as wide as the swipe that made it. So near a tear it also bars a grip whose middle is within 1.8 units of that path.
- A cut bridge's loose ends swing. So while the cut is open, no ant strains across it, takes a torn grip again, or takes or gives a grip while it hangs across the cut. A cut isn't a wall, though. A chain may swing through it, and ants may join up again to one side of it or build round it, as they often do round a click.
- A held twig goes on swaying and drifting, and the pointer's movement is added to that. So in a long hold it may drift from the pointer.
- A twig that's pushed against the ground tips over, but only while the pointer moves. So one that's held near its lower end may be left leaning. It rests about 3 units above the ground, which leaves it room to drift.
- A finger does nothing until it has moved a little, since it may be the first of a pinch. A tap can hang a comb, though, as the finger lifts.
- "Hang a comb" gives the picture the focus, so that the keys can choose the place at once.
- The combs take turns for the ants' choices. A fallen ant chooses afresh once it has climbed the stump.
- "Held up for long" is 5 seconds of waiting at gaps or backing away from them, on one trip. The ant then prefers a comb whose trail is unbroken. That goes for the big comb too, while a small one hangs.
- Ants take a comb's grubs at the top of its stalk. It's drawn in front of the twigs so that its cells show, and ants on a twig behind it are drawn over it.
- A comb on the ground stays upright, and slides out from under its twig so that its stalk shows. It goes toward the half of the stage that it wasn't hung in.
- A swipe has to cross a stalk, or come to rest on it. Grazing isn't enough, as it is for a grip.
- As a bridge to a lone twig dissolves, an ant or two may be left on the far side, too few to bridge back.
- The wasps' 40 seconds start when the page opens or a tangle is grown, and start over when they're switched off or a comb hangs. "The trail" is the seen column's best way to the big comb, and its best way back.
- A called bridge parts at the ants that are furthest from a twig, and each part melts back to its own twig. Its ants take no new grips, and stop straining across gaps. So a swipe at either end now drops that part.
- Walkers that are on a bridge at a call leave it by the shortest chain, even if that's back the way they came. One hurries if it has more ants to cross than the call has seconds left. Most bridges are gone in two or three seconds, and the longest take nearly all ten.
- During a call each bridge ant keeps within 6.4 units of the next foothold on its shortest chain to a twig. So a taut bridge may snap as it thins, but only at a grip that holds nobody up, and a part whose twig is eased away goes with it.
- During a call "the trail" is the way round by the twigs, so the wasps may have to wait for a place.
- A call brings down a bridge that was eased out over a gap that's too wide to build across, and the ants can't put that back until the twig is moved nearer.

## The code

It's all in site/src.

- **rules/** has the proved part, in whole numbers.
- **life/** moves things, with no GPU. Start at world.stet. building.stet has the ants' decisions about bridges, combs.stet those about combs, and calls.stet how a call melts the bridges.
- **picture/** draws them. Start at scene.stet. There are no images or meshes.
- session.stet runs the frames, viewer.stet hears the pointer, keyboard.stet hears the keys, and panels.stet has the figures and buttons.

The page uses Stet's look, icons, tooltips and extra/gestures. It leaves out extra/zoomable, which gives a one-finger drag to panning, where here that pulls a twig. It leaves out widgets/shortcuts too, since each of its few commands has a button that's always in view, and the picture's keys steer a pointer while it has the focus. It leaves out widgets/toasts, since the reason for a refusal should stay until the next try, and a toast would cover the bargain and the buttons.
