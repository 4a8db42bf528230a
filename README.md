# Bridges Made of Ants

A column of 140 army ants is raiding a wasps' comb, and hauls the grubs across a tangle of twigs to a heap on a stump. An ant that's slowed by a gap, a bend or a crowd may lock its legs and turn red, and the others walk over it. It lets go when the footsteps thin out. So bridges thicken, creep toward the shorter way, and dissolve behind themselves. Showers batter them, and day turns to night.

Every ant in a bridge is a carrier lost, and the heap shows whether that was a bargain. The brood eats from it all the time, so its size follows the pace of deliveries. The dashed line is the heap of an unseen twin column, which walks the same twigs but takes no shortcuts.

- **Drag a twig.** Ease it away and a bridge grows to follow. Yank it and the bridge snaps.
- **Swipe through a bridge** to cut it. Cut both ends and it falls, and its ants trudge home.
- **Choose the ants' temper.** Plodding ants bridge only what they can't walk round, shrewd ones weigh each shortcut against the carriers that are left, and reckless ones take any.
- **Scroll or pinch** to look closer. There are buttons to pause, hurry, bring rain and grow a new tangle. The page starts paused if your device asks for less motion, and then time runs only while you hold a twig.

It needs a browser that has WebGPU.

    stet run      # serves it at http://127.0.0.1:8080
    stet prove    # proves the rules
    stet test     # runs the tests, some of them in Chromium

## The rules

These are proved of `Colony`, in site/src/rules, which records what each ant is doing and what it holds. No other code can change that record except through its methods.

- **Walkers, bridge ants and fallen ants always total 140.**
- **An ant never chooses to let go while a walker stands on it.** Its letting go never makes any other ant fall, either.
- **Any group that loses its last connection to a twig falls.** Every bridge ant is joined to a twig by a chain of grips, and every walker stands on a twig or a bridge ant. When grips tear, no ant falls that's still joined.
- **Its cargo falls with it.** Only walkers carry food, and a fall adds nothing to the heap. Every grub that has left the comb is being carried, in the heap, eaten or spilled.

The proofs know who holds what, but not where anything is. So these are only tested:

- An ant is always near what it holds or stands on, however twigs are dragged and bridges cut.
- Ants do bridge gaps, and do let go. Bridges thicken, creep, sag, stretch, snap and dissolve, and fallen ants get home.
- On the three tangles that are tried, shrewd shortcuts gain food and reckless ones lose it.
- The picture shows the twigs, leaves, ants, grubs, heap, dashed line and raindrops where the world has them, and the figures on the page are the world's.

The far forest, the ground and the look of dusk and night were checked by eye. It has been drawn only by a software GPU, so its frame rate on a real one hasn't been measured.

## Choices that the brief left open

- A walker stands on one thing at a time: the nearer end of the step that it's taking. Its legs may be drawn over other ants.
- A carrier that's stuck at a gap will in the end drop its grub to join a bridge. Otherwise a column could be stranded with every ant laden.
- Fallen ants aren't hurt. They count as fallen until they've climbed the stump, and spilled food is lost for good.
- A chain stops growing at about twelve ants unless it's nearly across, so a gap can be too wide.

## The code

It's all in site/src.

- **rules/** has the proved part, in whole numbers.
- **life/** moves things, with no GPU. Start at world.stet. building.stet has the ants' decisions.
- **picture/** draws them. Start at scene.stet. There are no images or meshes.
- session.stet runs the frames, viewer.stet hears the pointer, and panels.stet has the figures and buttons.

The page uses Stet's look, icons, tooltips and extra/gestures. It leaves out extra/zoomable, which gives a one-finger drag to panning, where here that pulls a twig. It leaves out widgets/shortcuts too, since each of its few commands has a button that's always in view. Twigs can't be moved from the keyboard.
