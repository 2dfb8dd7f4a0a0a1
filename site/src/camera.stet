// Which part of the scene the window shows.
import shading { Camera2d, Vec2, vec2 }
import ./anchors { highest_hold, lowest_hold }
import ./geometry { Bounds, distance }
import ./layout { Viewport }

// A frame is kept this share of the window's shorter side away from the left and the right.
const side_margin: F32 = 0.02

// It's kept this share of the height inside the part where she looks for anchors.
const leeway: F32 = 0.001

// It's only shown between the panels where they leave this share of the width and of the height.
const least_clearing: F32 = 0.2

// A window, and the part of the scene that it shows.
pub data Shot { viewport: Viewport, view: Camera2d }

// `home` is the shot that she last looked for anchors in.
pub type Camera {
  pub readonly viewport: Viewport,
  pub readonly view: Camera2d,
  pub readonly home: Shot,
}
  // Turning back to that window restores its picture.
  claim if @viewport == @home.viewport { identical(@view, @home.view) }

pub fn Camera.new(viewport: Viewport) -> Camera {
  view = usual_view(viewport)
  Camera { viewport, view, home: Shot { viewport, view } }
}

pub spec fn Camera.is_home(self) -> Bool { @viewport == @home.viewport }

// Away from home, the picture depends on nothing but the window and the frame that it has to show.
pub spec fn Camera.is_aimed_at(self, frame: [Vec2]?) -> Bool {
  if @is_home() { return true }
  corners = frame else return identical(@view, usual_view(@viewport))
  is_view_of(@view, corners, @viewport)
}

pub fn Camera.resize(edit self, viewport: Viewport, frame: [Vec2]?) {
  claim @viewport == viewport and identical(@home, old @home) and @is_aimed_at(frame)

  @viewport = viewport
  @view = if viewport == @home.viewport {
    @home.view
  } else if frame is some(corners) {
    view_of(corners, viewport)
  } else {
    usual_view(viewport)
  }
}

// The place in the scene that's shown at `uv`, which runs from (0, 0) to (1, 1) across the window.
pub fn Camera.place_of(self, uv: Vec2) -> Vec2 { @view.top_left + uv * @view.size }

// Makes the present shot its home, so that the frame can change and the picture stay where it is.
pub fn Camera.settle(edit self) { @home = Shot { viewport: @viewport, view: @view } }

// The view is a little low, which lifts the scene clear of the tools along the bottom.
pub fn usual_view(viewport: Viewport) -> Camera2d {
  aspect = F32(viewport.width) / F32(viewport.height)
  size = vec2(aspect, 1) * (320 / min(aspect, 1))
  Camera2d { top_left: vec2(0, 8) - size / 2, size }
}

pub fn middle(view: Camera2d) -> Vec2 { view.top_left + view.size / 2 }

// ## Showing the frame

// The usual view, shifted or widened just enough to show the whole frame, clear of the panels.
pub fn view_of(frame: [Vec2], viewport: Viewport) -> Camera2d {
  usual = usual_view(viewport)
  subject = Bounds.around(frame) else return usual
  views = clearings_in(viewport).map(part => fitted(usual, subject, part))
  nearest =
    views.min_by(view => travel(usual, view)) else fitted(usual, subject, sight_in(viewport))

  // A frame doesn't fill its bounds, so it may be clear before the picture has gone all the way.
  for step in 0..100 {
    view = between(usual, nearest, F32(step) / 100)
    if shows(view, frame, viewport) { return view }
  }

  nearest
}

spec fn is_view_of(view: Camera2d, frame: [Vec2], viewport: Viewport) -> Bool {
  opaque
  identical(view, view_of(frame, viewport))
}

fn shows(view: Camera2d, frame: [Vec2], viewport: Viewport) -> Bool {
  sight = in_scene(sight_in(viewport), view)
  frame.all(anchor => sight.overlaps(Bounds { low: anchor, high: anchor }))
    and not hidden(view, viewport).any(part => part.meets_outline(frame))
}

// The view that's most like the usual one, and has the subject in this part of the window.
fn fitted(usual: Camera2d, subject: Bounds, part: Bounds) -> Camera2d {
  excess = subject.size() / (part.size() * usual.size)
  size = usual.size * max(max(excess.x, excess.y), 1)
  centered = usual.top_left - (size - usual.size) / 2
  top_left = centered.max(subject.high - part.high * size).min(subject.low - part.low * size)
  Camera2d { top_left, size }
}

// How far the picture moves, at whichever of two opposite corners goes farther.
fn travel(from: Camera2d, to: Camera2d) -> F32 {
  max(
    distance(from.top_left, to.top_left),
    distance(from.top_left + from.size, to.top_left + to.size),
  )
}

fn between(from: Camera2d, to: Camera2d, share: F32) -> Camera2d {
  Camera2d { top_left: from.top_left.mix(to.top_left, share), size: from.size.mix(to.size, share) }
}

// ## Parts of the window, which runs from (0, 0) to (1, 1)

// The parts of the scene that the panels lie over.
pub fn hidden(view: Camera2d, viewport: Viewport) -> List<Bounds> {
  viewport.panels().map(panel => in_scene(panel, view))
}

fn in_scene(part: Bounds, view: Camera2d) -> Bounds {
  Bounds { low: view.top_left + part.low * view.size, high: view.top_left + part.high * view.size }
}

// Where a frame may be shown. It's just inside the part where she looks for anchors, so that her
// next web can use the same ones.
fn sight_in(viewport: Viewport) -> Bounds {
  margin = F32(min(viewport.width, viewport.height)) * side_margin / F32(viewport.width)
  Bounds { low: vec2(margin, highest_hold + leeway), high: vec2(1 - margin, lowest_hold - leeway) }
}

// The rectangles between the panels that are large enough to show a web in. A tiny window has none.
fn clearings_in(viewport: Viewport) -> List<Bounds> {
  var parts: List<Bounds> = [sight_in(viewport)]
  for panel in viewport.panels() { parts = parts.flat_map(part => part.without(panel)) }
  parts.filter(part => part.size().x > least_clearing and part.size().y > least_clearing)
}
