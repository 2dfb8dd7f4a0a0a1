// Which part of the scene the window shows.
import shading { Camera2d, Vec2, vec2 }
import ./geometry { Bounds }

pub type Pixels = Int where it > 0

// The size of the window, as the style sheet measures it.
pub data Viewport { width: Pixels, height: Pixels }

// The view is a little low, which lifts the scene clear of the tools along the bottom.
pub fn usual_view(viewport: Viewport) -> Camera2d {
  aspect = F32(viewport.width) / F32(viewport.height)
  size = vec2(aspect, 1) * (320 / min(aspect, 1))
  Camera2d { top_left: vec2(0, 8) - size / 2, size }
}

pub fn middle(view: Camera2d) -> Vec2 { view.top_left + view.size / 2 }

// The usual view, shifted or widened just enough to show the whole frame.
pub fn view_of(frame: [Vec2], viewport: Viewport) -> Camera2d {
  usual = usual_view(viewport)
  subject = Bounds.around(frame) else return usual
  fitted(usual, subject, viewport.sight())
}

// Where a frame may be shown, from (0, 0) to (1, 1) across the window. It's just inside the part
// where she looks for anchors, so that her next web can use the same ones.
fn Viewport.sight(self) -> Bounds {
  margin = F32(min(@width, @height)) * 0.02 / F32(@width)
  Bounds { low: vec2(margin, 0.031), high: vec2(1 - margin, 0.949) }
}

// The view that's most like the usual one, and has the subject in this part of the window.
fn fitted(usual: Camera2d, subject: Bounds, part: Bounds) -> Camera2d {
  excess = subject.size() / (part.size() * usual.size)
  size = usual.size * max(max(excess.x, excess.y), 1)
  centered = usual.top_left - (size - usual.size) / 2
  top_left = centered.max(subject.high - part.high * size).min(subject.low - part.low * size)
  Camera2d { top_left, size }
}
