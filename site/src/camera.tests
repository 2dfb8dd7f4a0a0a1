import ./helpers { sideways, upright }

// Where a rectangular frame is shown, as its left, top, right and bottom in pixels.
fn shown(low: Vec2, high: Vec2, viewport: Viewport) -> List<F32> {
  view = view_of([low, vec2(high.x, low.y), high, vec2(low.x, high.y)], viewport)
  [low, high].flat_map(corner => {
    pixel = (corner - view.top_left) * (F32(viewport.width) / view.size.x)
    [pixel.x.round(), pixel.y.round()]
  })
}

// On a phone, 16 mm is usually 19 pixels, and (0, 8) is in the middle.
test "a frame that's in sight doesn't move the picture" {
  expect shown(vec2(-16, -72), vec2(144, 88), upright) == [171, 305, 361, 495]
  expect shown(vec2(160, -72), vec2(320, 88), sideways) == [590, 95, 780, 285]
}

test "the picture shifts just far enough to bring a frame in, on either side" {
  expect shown(vec2(160, -72), vec2(320, 88), upright) == [182, 305, 372, 495]
  expect shown(vec2(-320, -72), vec2(-160, 88), upright) == [8, 305, 198, 495]
}

test "the picture shrinks just far enough for a frame that's too wide" {
  expect shown(vec2(-160, -72), vec2(320, 88), upright) == [8, 339, 372, 461]
}
