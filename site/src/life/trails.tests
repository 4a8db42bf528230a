import shading { vec2 }
import ./rigs { gap_of, rig }

test "scent crosses a gap from tip to tip" {
  trails = survey(gap_of(20), [], 10)
  edges = trails.stops.filter(
    stop => trails.across_gap(trails.stop_at(stop.foothold) else 0, :home) is not none
  )
  expect edges.map(stop => stop.at) == [vec2(70, 40)]
  expect trails.across_gap(35, :home) == some(:twig(36))
  expect trails.across_gap(36, :big_comb) == some(:twig(35))
}

test "an ant in a gap carries the trail over it" {
  trails = survey(gap_of(6), [(7, vec2(80, 40))], 10)
  expect trails.stop_at(:ant(7)) == trails.way(39, :home).next
  expect trails.across_gap(39, :home) is none
  expect trails.stop_at(:ant(8)) is none
}

test "a narrow gap is better than a long way round, unless its toll is high or there's food to lose" {
  hairpin = rig([(vec2(0, 0), vec2(3, 60)), (vec2(3, 60), vec2(6, 0))])
  expect survey(hairpin, [], 10).way(hairpin.home_knot, :big_comb).effort < 40

  // Its arms touch 35 units down.
  expect 70 < survey(hairpin, [], 1000).way(hairpin.home_knot, :big_comb).effort < 80
  expect 70 < survey(hairpin, [], 10).way(hairpin.big_comb_knot, :home).effort < 80
}
