// The naturalist's pointer, and what a stroke of each tool amounts to. Places are in the scene.
import shading { Vec2 }
import ./geometry { distance, distance_to_segment }
import ./twigs { Twig }

// How far Tear and Prune reach, in millimeters.
pub const fingertip: F32 = 10
const pruning_reach: F32 = 6

pub type Tool = twig | wire | gap | tear | prune

// `path` is where the pointer has been since it was pressed. `waiting_at` is where the spider waits
// for the stroke to end, if it has left her with no web.
pub type Stroke {
  pub readonly tool: Tool,
  pub readonly path: List<Vec2>,
  pub readonly waiting_at: Vec2? = none,
  pruning: Pruning = :tapping,
}

// `at` is none if the picture has moved under the pointer, and `stroke` is none while it's up.
pub data Pointer { at: Vec2? = none, stroke: Stroke? = none }

pub fn Pointer.pressed(tool: Tool, at: Vec2) -> Pointer {
  Pointer { at, stroke: Stroke { tool, path: [at] } }
}

// Returns where it came from. It hasn't passed over anything if it was the picture that moved.
pub fn Pointer.move_to(edit self, at: Vec2) -> Vec2 {
  if edit @stroke is some(stroke) { stroke.path.push(at) }
  replace(edit @at, at) else at
}

pub fn Pointer.waiting_at(self) -> Vec2? { @stroke?.waiting_at }

pub fn Pointer.set_waiting(edit self, at: Vec2?) {
  if edit @stroke is some(stroke) { stroke.waiting_at = at }
}

// The positions of the twigs that its latest move takes, last first.
pub fn Pointer.prune(edit self, twigs: [Twig], from: Vec2, to: Vec2) -> List<Size> {
  if edit @stroke is some(stroke) { stroke.prune(twigs, from, to) } else { [] }
}

// The twig or wire that's being drawn.
pub fn Stroke.sketch(self) -> Twig? {
  match @tool {
    :twig => Twig.drawn(:wood, @path)
    :wire => Twig.drawn(:wire, @path)
    else => none
  }
}

// ## Taps
//
// There are two rules for what counts as a tap. Twig and Wire act when they're let go, so their tap
// is judged then, and has to lie within a fingertip of its end. Prune acts as it moves, so its tap
// lasts until it strays out of reach of its start.

// Where a stroke of Twig or Wire that has drawn nothing pokes a hole, if it's a tap.
pub fn Stroke.poked_at(self) -> Vec2? {
  end = try @path.last()
  if @path.all(point => distance(point, end) <= fingertip) { end } else { none }
}

// A stroke of Prune is `tapped` once its tap has taken a twig.
type Pruning = tapping | tapped | swiping

// A tap takes the topmost twig in reach, and a swipe takes them all.
fn Stroke.prune(edit self, twigs: [Twig], from: Vec2, to: Vec2) -> List<Size> {
  if @pruning != :swiping and distance(to, @path[0]) < pruning_reach {
    if @pruning == :tapped { return [] }
    topmost = twigs.find_last_where(twig => is_in_reach(twig, [from, to])) else return []
    @pruning = :tapped
    return [topmost]
  }

  // A swipe began as a tap, which may have spared some of what it crossed.
  was_tap = replace(edit @pruning, :swiping) != :swiping
  tap = @path[..if was_tap { @path.size - 1 } else { 0 }]
  var taken = List<Size>()
  for index in reverse 0..twigs.size {
    if is_in_reach(twigs[index], [from, to]) or is_in_reach(twigs[index], tap) { taken.push(index) }
  }

  taken
}

fn is_in_reach(twig: Twig, path: [Vec2]) -> Bool {
  for k, to in path {
    from = path[max(k - 1, 0)]
    if twig.joints.any(joint => distance_to_segment(joint, from, to) < pruning_reach) {
      return true
    }
  }

  false
}
