// Which part of the scene the window shows.
import shading { Camera2d, Vec2, vec2 }

pub type Pixels = Int where it > 0

// The size of the window, as the style sheet measures it.
pub data Viewport { width: Pixels, height: Pixels }

// The view is a little low, which lifts the scene clear of the tools along the bottom.
pub fn usual_view(viewport: Viewport) -> Camera2d {
  aspect = F32(viewport.width) / F32(viewport.height)
  size = vec2(aspect, 1) * (320 / min(aspect, 1))
  Camera2d { top_left: vec2(0, 8) - size / 2, size }
}
