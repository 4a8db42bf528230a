// Long plays whose endings were recorded. Only a change that's meant to alter what the ants do may
// alter these figures.
import random { Rng }
import ./column { Column }
import ./mischief { Mischief, any_mischief, any_raiding_mischief, make_mischief }
import ./plays { drag_and_release, high_up, low_down, run_for, with_wasps }
import ./world { World, swipes_begun }

// A play has this many deeds, and runs for this many seconds after each.
table Play | has_wasps: Bool | deeds: Int | seconds: Int {
  drags    | true            | 40         | 2
  mischief | false           | 30         | 5
  raids    | true            | 30         | 5
}

fn Play.draw_deed(self, edit rng: Rng) -> Mischief {
  match self {
    :drags => :drag(u8(rng.below(256)), u8(rng.between(40, 215)), u8(rng.below(200)))
    :mischief => any_mischief(edit rng)
    :raids => any_raiding_mischief(edit rng)
  }
}

// Any change in what the ants do soon shows in these.
type Fingerprint = (Int, Int, Int)

fn fingerprint(column: Column) -> Fingerprint {
  places = column.ants.sum(ant => ((ant.at.x + ant.at.y * 160) * 16).to_int_clamped())
  (column.colony.big_comb_taken, column.colony.grips.size, places)
}

// Whether the twig that's held is nearly as low as it can be dragged, leaving out its sway.
fn is_held_to_ground(world: World) -> Bool {
  held = world.pointed_twig()
  world.tangle.knots.any(knot => held == knot.twig and world.tangle.unswayed_place(knot).y > 85)
}

fn has_low_comb(world: World) -> Bool {
  (world.column.small_combs + world.twin.small_combs).any(
    comb => comb.shape(world.tangle).stalk_top.y > 75
  )
}

// Makes the mischief and runs on, but leaves it out if it drags a twig to the ground, or swipes
// while a comb hangs low. Returns whether it was made.
fn play_above_ground(edit world: World, mischief: Mischief, seconds: Int) -> Bool {
  var tried = copy world
  make_mischief(edit tried, mischief)
  var is_low = swipes_begun(tried) > swipes_begun(world) and has_low_comb(world)
  for _ in 0..seconds * 60 {
    if is_low { break }
    tried.step()
    is_low = is_held_to_ground(tried)
  }

  if is_low { run_for(edit world, seconds) } else { world = tried }
  not is_low
}

// Returns the fingerprints that the seen column and its twin end with.
fn replay(play: Play, seed: Int) -> (Fingerprint, Fingerprint) {
  var world = World.under_way(seed), rng = random.new(seed), made = 0
  world.set_wasps(play.has_wasps)
  while made < play.deeds {
    is_made = play_above_ground(edit world, play.draw_deed(edit rng), play.seconds)

    // A drag that misses the twigs is a swipe, which doesn't count in a play of drags.
    if is_made and (play != :drags or world.is_being_dragged()) { made += 1 }
  }

  (fingerprint(world.column), fingerprint(world.twin))
}

test "forty drags above the ground end as they were recorded" {
  set_time_limit(180s)
  (seed, seen, unseen) = each(
    (0, (320, 43, 20834884), (363, 68, 15588528)),
    (1, (412, 82, 19432344), (444, 18, 16182207)),
    (2, (407, 32, 18590860), (480, 31, 21083582)),
  )
  expect replay(:drags, seed) == (seen, unseen)
}

test "a play of drags, swipes, rain and tempers ends as it was recorded" {
  set_time_limit(180s)
  (seed, seen, unseen) = each(
    (0, (581, 139, 20018710), (638, 25, 18094523)),
    (1, (434, 164, 18339182), (504, 29, 15500569)),
    (2, (569, 120, 15667437), (772, 20, 15510181)),
    (3, (616, 110, 19432823), (703, 20, 19534729)),
    (4, (571, 77, 18284616), (573, 22, 17608431)),
    (5, (510, 33, 22628992), (521, 20, 22590737)),
  )
  expect replay(:mischief, seed) == (seen, unseen)
}

test "a play that has small combs and wasps as well ends as it was recorded" {
  set_time_limit(180s)
  (seed, seen, unseen) = each(
    (0, (486, 263, 24836993), (402, 19, 21136764)),
    (1, (514, 267, 17489898), (429, 16, 15056030)),
    (2, (472, 19, 20640881), (424, 28, 20324260)),
    (3, (432, 326, 23292278), (547, 38, 20310777)),
  )
  expect replay(:raids, seed) == (seen, unseen)
}

// The ants in bridges, the heap and the twin's heap.
fn figures(world: World) -> (Int, Int, Int) {
  tally = world.tally()
  (tally.census.bridge, tally.heap, tally.twin_heap)
}

test "a play that lays a comb on the ground and makes a call goes as it was recorded" {
  set_time_limit(120s)
  var world = with_wasps(World.under_way(1))
  expect world.hang_comb(high_up) is none
  drag_and_release(edit world, high_up, low_down, moving_steps: 120)
  run_for(edit world, 20)
  expect figures(world) == (34, 127, 115)
  world.call_back()
  run_for(edit world, 10)
  expect figures(world) == (0, 107, 100)
  run_for(edit world, 30)
  expect figures(world) == (36, 139, 137)
}
