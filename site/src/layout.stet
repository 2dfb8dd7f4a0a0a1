// The room that style.css gives the notebook, the hint and the bar at their largest, in pixels.
// They aren't measured, or the web and the picture would depend on the latest note or tool.
//
// A comment in style.css marks the rule for each layout here. The notebook's `right` is that rule's
// inset and width, and 2 to spare. The other sizes come from what's in a panel, so after changing
// that, run layout.tests, which compares them with the real page.
import shading { Vec2, vec2 }
import ./geometry { Bounds }

pub type Pixels = Int where it > 0

// The size of the window, as the style sheet measures it.
pub data Viewport { width: Pixels, height: Pixels }

// The parts of the window that the panels lie over. It runs from (0, 0) to (1, 1).
pub fn Viewport.panels(self) -> List<Bounds> {
  (notebook, bar) = (@notebook(), @bar())
  size = vec2(F32(@width), F32(@height))
  (center, bar_top) = (size.x / 2, size.y - bar.height)
  [
    (Vec2.zero(), vec2(notebook.right, notebook.bottom)),
    (vec2(center - hint_width / 2, bar_top - hint_height), vec2(center + hint_width / 2, size.y)),
    (vec2(center - bar.width / 2, bar_top), vec2(center + bar.width / 2, size.y)),
  ].map(((low, high)) => Bounds { low: low / size, high: high / size })
}

// ## The notebook, which is at the top left

table NotebookLayout | right: F32 | bottom: F32 {
  usual              | 242        | 415
  tall               | 242        | 530
  upright            | 450        | 246
  wrapped            | 450        | 282
  small              | 200        | 214
}

// `small` follows (max-height: 520px), (max-width: 900px) and (min-aspect-ratio: 3 / 4).
const small_max_height = 520
const small_max_width = 900
const small_min_aspect: F32 = 0.75

// `upright` follows (max-aspect-ratio: 1). `wrapped` has no rule, and is that with broken lines.
const unwrapped_min_width = 360

// `tall` follows (min-width: 901px) and (min-height: 760px) and (orientation: landscape).
const tall_min_height = 760

fn Viewport.notebook(self) -> NotebookLayout {
  aspect = F32(@width) / F32(@height)
  if @height <= small_max_height or (@width <= small_max_width and aspect >= small_min_aspect) {
    :small
  } else if @width <= @height {
    if @width < unwrapped_min_width { :wrapped } else { :upright }
  } else {
    if @height < tall_min_height { :usual } else { :tall }
  }
}

// ## The bar, which is in the middle at the bottom, and the hint just above it

const hint_width: F32 = 320
const hint_height: F32 = 25

// `height` is from the bottom of the window, so it includes the inset of .controls.
table BarLayout | width: F32 | height: F32 {
  usual         | 1140       | 61
  compact       | 780        | 61
  wrapped       | 780        | 99
  phone         | 780        | 112
}

// `phone` follows (max-width: 520px), and `compact` follows (520px < width < 1100px). No rule makes
// that `wrapped` onto two rows, but a window that's narrower than the bar does.
const phone_max_width = 520
const usual_min_width = 1100

fn Viewport.bar(self) -> BarLayout {
  if @width <= phone_max_width { return :phone }
  if F32(@width) < BarLayout.compact.width { return :wrapped }
  if @width < usual_min_width { :compact } else { :usual }
}
