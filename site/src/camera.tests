import shading { vec2 }

const extent = vec2(80, 50)

test "zooming keeps the place under the pointer where it is" {
  var lens = Camera()
  lens.pinch(vec2(40, -25), 4, Vec2.zero(), extent)
  expect lens.window(extent) == Camera2d { top_left: vec2(10, -31.25), size: vec2(40, 25) }
}

test "the window never leaves the sea" {
  var lens = Camera()
  lens.pinch(Vec2.zero(), 2, vec2(500, -500), extent)
  expect lens.window(extent) == Camera2d { top_left: vec2(-80, 0), size: extent }
  lens.pinch(vec2(-70, 40), 0.01, Vec2.zero(), extent)
  expect lens.window(extent) == Camera().window(extent)
}
