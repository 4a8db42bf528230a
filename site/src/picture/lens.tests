const window: Vec2 = vec2(800, 500)

test "a window of any shape starts with the whole stage in view" (width: u8, height: u8) {
  view = Lens().view(vec2(F32(width), F32(height)) * 10 + 100)
  far_corner = view.top_left + view.size
  expect view.top_left.x < 0.01 and view.top_left.y < 0.01
  expect far_corner.x > 159.99 and far_corner.y > 99.99
}

test "zooming keeps what's under the pointer there, and zooming out ends where it began" {
  var lens = Lens()
  pixel = vec2(600, 125)
  lens.follow(pixel, pixel, 2, window)
  expect lens.place_at(pixel, window) == vec2(120, 25)
  expect lens.view(window).size == vec2(80, 50)

  lens.follow(pixel, vec2(-900, 900), 0.1, window)
  expect lens == Lens()
}
