import random
import ./anchors
import ./helpers { any_viewport, desktop, is_inside, scribbles, sideways, square, upright, window }
import ./scenes { Scene }

// Where a rectangular frame is shown, as its left, top, right and bottom in pixels.
fn shown(low: Vec2, high: Vec2, viewport: Viewport) -> List<F32> {
  view = view_of([low, vec2(high.x, low.y), high, vec2(low.x, high.y)], viewport)
  [low, high].flat_map(corner => {
    pixel = (corner - view.top_left) * (F32(viewport.width) / view.size.x)
    [pixel.x.round(), pixel.y.round()]
  })
}

// On a phone, 16 mm is usually 19 pixels, and (0, 8) is in the middle.
test "a frame that's in sight doesn't move the picture" {
  expect shown(vec2(-16, -72), vec2(144, 88), upright) == [171, 305, 361, 495]
  expect shown(vec2(160, -72), vec2(320, 88), sideways) == [590, 95, 780, 285]
}

test "the picture shifts just far enough to bring a frame in, on either side" {
  expect shown(vec2(160, -72), vec2(320, 88), upright) == [182, 305, 372, 495]
  expect shown(vec2(-320, -72), vec2(-160, 88), upright) == [8, 305, 198, 495]
}

test "the picture shrinks just far enough for a frame that's too wide" {
  expect shown(vec2(-160, -72), vec2(320, 88), upright) == [8, 339, 372, 461]
}

test "the picture only moves for a panel that's over the frame, and just clears it" {
  // The hint's room begins 294 pixels down, and the notebook's ends at (200, 214).
  expect shown(vec2(-80, -40), vec2(80, 120), sideways) == [305, 104, 495, 294]
  expect shown(vec2(-80, -152), vec2(80, 168), sideways) == [329, 12, 471, 294]
  expect shown(vec2(-192, -120), vec2(-32, 40), sideways) == [200, 38, 390, 228]
  expect shown(vec2(-320, 40), vec2(-160, 104), sideways) == [20, 228, 210, 304]
}

test "the hedge's lowest corner may reach down beside the hint" {
  frame = anchors.find(Scene.hedge.twigs(), usual_view(desktop), none) else panic("no frame")
  expect view_of(frame, desktop) == usual_view(desktop)
}

test "any frame is shown clear of the panels, and if the picture moved, it's up against something" (
  seed: Int,
) {
  var rng = random.new(seed)
  viewport = any_viewport(edit rng)
  offset = vec2(F32(rng.between(-300, 300)), F32(rng.between(-200, 200)))
  frame = (anchors.find(scribbles(seed), window, none) else return).map(anchor => anchor + offset)
  view = view_of(frame, viewport)

  // How many millimeters there are between the frame and the nearest panel or margin.
  sight = in_scene(sight_in(viewport), view)
  room = geometry.sides(frame)
      .flat_map(((from, to)) => geometry.resample([from, to], 1))
      .flat_map(at => {
        hidden(view, viewport).map(panel => outside(at, panel)) + [-outside(at, sight)]
      })
      .min()
    else panic("no frame")

  expect room > -0.01
  expect view == usual_view(viewport) or room < 1 + travel(usual_view(viewport), view) / 50
}

fn outside(at: Vec2, bounds: Bounds) -> F32 {
  beyond = (bounds.low - at).max(at - bounds.high)
  max(beyond.x, beyond.y)
}

test "a window that the panels fill still has the whole frame in it" {
  view = view_of(square, Viewport { width: each(1, 200, 8000), height: each(1, 150, 8000) })
  expect square.all(anchor => is_inside(view, anchor))
}
