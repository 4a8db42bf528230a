test "the heap shows each grub, and stays on the stump" (grubs: u8, twin_grubs: u8) {
  beads = heap(Int(grubs) * 2, Int(twin_grubs) * 2, 0)
  expect beads.size == Int(grubs) * 2
  expect beads.all(bead => (bead.to.x - stage.stump_top.x).abs() < stage.stump_radius)
}

test "twice the food makes twice the heap" {
  (small, large) = (heap_size(150), heap_size(300))
  expect ((large.x * large.y) / (small.x * small.y) - 2).abs() < 0.001
}

test "just as many grubs are green as the heap is ahead by" (grubs: u8, twin_grubs: u8) {
  is_green = heap(grubs, twin_grubs, 0).map(bead => bead.color.g > bead.color.r)
  expect is_green.count(it => it) == max(Int(grubs) - twin_grubs, 0)
  expect heap(grubs, grubs, 0).all(bead => bead.color.g < bead.color.r)
}
