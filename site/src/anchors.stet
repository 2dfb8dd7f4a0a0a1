// Finds anchors for a frame: points on the twigs that make a roomy, convex ring with no twig in it.
import math { tau }
import shading { Camera2d, Vec2, vec2 }
import ./geometry { Bounds, area, bearing, centroid, clearance, depth_inside, distance }
import ./twigs { Twig }

const most_anchors = 6
const directions = 64

// A frame needs this much room on every side of its middle, in millimeters.
const least_room: F32 = 20
const usual_reach: F32 = 175
const longest_reach: F32 = 300

// She only looks for anchors between these shares of the way down the view.
pub const highest_hold: F32 = 0.03
pub const lowest_hold: F32 = 0.95

// A place that the naturalist has asked to have spanned.
pub data Gap { center: Vec2, radius: F32 }

// The gap that a loop was drawn around, or a line across.
pub fn Gap.drawn(stroke: [Vec2]) -> Gap? {
  Bounds { low, high } = try Bounds.around(stroke)
  radius = max(high.x - low.x, high.y - low.y) / 2
  Gap { center: (low + high) / 2, radius: if radius < least_room { usual_reach } else { radius } }
}

// The anchors, clockwise, for the gap that was asked for, or else for the roomiest one in view. She
// keeps the frame out of the `hidden` parts of the view, if she can still span the same gap.
pub fn find(twigs: [Twig], view: Camera2d, gap: Gap?, hidden: [Bounds] = []) -> List<Vec2>? {
  claim if result is some(frame) { are_on(frame, twigs) }

  holds = twigs.flat_map(twig => twig.joints.filter(joint => is_in_view(joint, view)))
  frame = try search(holds, view, gap, [])
  if not hidden.any(part => part.meets_outline(frame)) { return frame }
  same_gap = gap else Gap { center: centroid(frame), radius: usual_reach }
  search(holds, view, same_gap, hidden) else frame
}

fn search(holds: [Vec2], view: Camera2d, gap: Gap?, hidden: [Bounds]) -> List<Vec2>? {
  claim if result is some(frame) { are_among(frame, holds) }

  grid = grid_over(view, 12, 8)
  at_a_glance = if gap is some(asked) {
    roomiest(holds, [asked.center], asked.radius, gap, hidden)
  } else {
    roomiest(holds, grid, usual_reach, gap, hidden)
  }

  at_a_glance else roomiest(holds, grid + nooks(holds, view), usual_reach, gap, hidden)
}

// Whether each anchor is at a joint of one of the twigs.
pub spec fn are_on(anchors: [Vec2], twigs: [Twig]) -> Bool {
  every anchor in anchors {
    any twig in twigs { twig.joints.has(anchor) }
  }
}

spec fn are_among(points: [Vec2], holds: [Vec2]) -> Bool {
  every point in points {
    any hold in holds { identical(hold, point) }
  }
}

fn is_in_view(point: Vec2, view: Camera2d) -> Bool {
  claim if result { not point.x.is_nan() and not point.y.is_nan() }

  uv = (point - view.top_left) / view.size
  0 < uv.x < 1 and highest_hold < uv.y < lowest_hold
}

// Where the lines cross that divide the view into this many columns and rows.
fn grid_over(view: Camera2d, columns: Int, rows: Int) -> List<Vec2> {
  var points = List<Vec2>()
  for column in 1..columns {
    for row in 1..rows {
      points.push(
        view.top_left + view.size * vec2(F32(column) / F32(columns), F32(row) / F32(rows))
      )
    }
  }

  points
}

// A narrow gap can only be spanned from near its middle, which a grid may miss. So these places are
// each just far enough from the nearest hold.
fn nooks(holds: [Vec2], view: Camera2d) -> List<Vec2> {
  cells = view.size / (least_room * 2)
  grid_over(view, cells.x.to_int_clamped(1, 40), cells.y.to_int_clamped(1, 40))
    .filter_map(point => {
      nearest = try holds.min_by(hold => distance(hold, point))
      if distance(nearest, point) > least_room * 2 { return none }
      nearest + (point - nearest).normalize_or_zero() * (least_room + 2)
    })
}

// The best of the frames around these centers that span the gap, if one was asked for. She only
// reaches farther while there's none.
fn roomiest(
  holds: [Vec2],
  centers: [Vec2],
  first_reach: F32,
  gap: Gap?,
  hidden: [Bounds],
) -> List<Vec2>? {
  claim if result is some(frame) { are_among(frame, holds) }

  var reach = min(first_reach, longest_reach)
  loop {
    var frames = List<List<Vec2>>()
    for center in centers {
      frame = around(holds, center, reach, hidden) else continue
      if clearance(gap?.center else center, frame) > 0 { frames.push(frame) }
    }

    if not frames.is_empty() or reach >= longest_reach {
      return frames.max_by(frame => appeal(frame))
    }

    reach = min(reach * 1.35, longest_reach)
  }
}

// A frame should be large and not narrow. Of two that are alike, the one nearer the middle of the
// scene is better to watch.
fn appeal(frame: [Vec2]) -> F32 {
  middle = centroid(frame)
  area(frame).sqrt() * 0.5 + clearance(middle, frame) - middle.length() * 0.25
}

// Starts from the largest triangle, and adds corners for as long as they add much room.
fn around(holds: [Vec2], center: Vec2, reach: F32, hidden: [Bounds]) -> List<Vec2>? {
  claim if result is some(frame) { are_among(frame, holds) }

  ring = Ring.seen_from(center, holds, reach, hidden)
  var chosen = try ring.largest_triangle()
  while chosen.size < most_anchors and ring.widened(chosen) is some(wider) {
    if ring.area(wider) < ring.area(chosen) * 1.03 { break }
    chosen = ring.adjusted(wider)
  }

  chosen.map(k => ring.points[k])
}

// The nearest hold in each direction, clockwise, and which pairs of them a thread could join.
type Ring { points: List<Vec2>, can_span: List<List<Bool>> }

fn Ring.seen_from(center: Vec2, holds: [Vec2], reach: F32, hidden: [Bounds]) -> Ring {
  claim are_among(result.points, holds)

  var nearest: List<Vec2?> = List.filled(directions, none)
  for hold in holds {
    away = distance(hold, center)
    if away > reach { continue }
    k = (bearing(hold - center) / tau * F32(directions)).to_int_clamped(0, directions - 1)
    if nearest[k] is some(other) and distance(other, center) <= away { continue }
    nearest[k] = hold
  }

  points = nearest.filter_map(point => point)
  can_span = List.filled_by(points.size, from => List.filled_by(points.size, to => {
    is_clear(points, from, to, center)
      and not hidden.any(part => part.meets(points[from], points[to]))
  }))

  Ring { points, can_span }
}

// Whether a thread would leave room around the center, and keep the twigs that it passes outside.
fn is_clear(points: [Vec2], from: Int, to: Int, center: Vec2) -> Bool {
  if depth_inside(center, points[from], points[to]) < least_room { return false }
  (to - from).floor_mod(points.size)
    .all_below(k => depth_inside(points[(from + k) % points.size], points[from], points[to]) < 2)
}

fn Ring.area(self, chosen: [Int]) -> F32 { area(chosen.map(k => @points[k])) }

fn Ring.largest_triangle(self) -> List<Int>? {
  var best: List<Int>? = none, largest: F32 = 0
  for a in 0..@points.size {
    for b in a + 1..@points.size {
      if not @can_span[a][b] { continue }
      for c in b + 1..@points.size {
        if not @can_span[b][c] or not @can_span[c][a] { continue }
        size = (@points[b] - @points[a]).cross(@points[c] - @points[a])
        if size > largest { (best, largest) = ([a, b, c], size) }
      }
    }
  }

  best
}

// The largest frame that has these corners and one more.
fn Ring.widened(self, chosen: [Int]) -> List<Int>? {
  List
    .filled_by(@points.size, k => (chosen + [k]).sorted())
    .filter(corners => @is_frame(corners))
    .max_by(corners => @area(corners))
}

// Unties each corner in turn, and ties it again wherever it makes the most room.
fn Ring.adjusted(self, chosen: [Int]) -> List<Int> {
  var best: List<Int> = chosen
  for corner in chosen {
    if @widened(best.filter(other => other != corner)) is some(better) { best = better }
  }

  best
}

fn Ring.is_frame(self, chosen: [Int]) -> Bool {
  chosen.size.all_below(k => {
    (a, b, c) = (chosen[k], chosen[(k + 1) % chosen.size], chosen[(k + 2) % chosen.size])
    @can_span[a][b] and depth_inside(@points[c], @points[a], @points[b]) > 5
  })
}
