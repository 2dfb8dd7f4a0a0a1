// Plane geometry. Places are in millimeters from the middle of the scene, with y running down.
// A polygon's corners run clockwise on the screen.
import math { tau }
import shading { Vec2, modulo, saturate, vec2 }

pub fn distance(a: Vec2, b: Vec2) -> F32 { (a - b).length() }

// The direction of a vector, from 0 to tau.
pub fn bearing(vector: Vec2) -> F32 { modulo(vector.y.atan2(vector.x), tau) }

pub fn nearest_on_segment(point: Vec2, from: Vec2, to: Vec2) -> Vec2 {
  from.mix(to, saturate((point - from).dot(to - from) / max((to - from).length_squared(), 1e-6)))
}

pub fn distance_to_segment(point: Vec2, from: Vec2, to: Vec2) -> F32 {
  distance(point, nearest_on_segment(point, from, to))
}

// How far a point is inside a polygon's side, or how far outside as a negative number.
pub fn depth_inside(point: Vec2, from: Vec2, to: Vec2) -> F32 {
  (to - from).normalize_or_zero().cross(point - from)
}

pub fn sides(corners: [Vec2]) -> List<(Vec2, Vec2)> {
  List.filled_by(corners.size, k => (corners[k], corners[(k + 1) % corners.size]))
}

// How far a point is inside a convex polygon.
pub fn clearance(point: Vec2, corners: [Vec2]) -> F32 {
  sides(corners).map(((from, to)) => depth_inside(point, from, to)).min() else 0
}

pub fn area(corners: [Vec2]) -> F32 {
  var twice: F32 = 0
  for (from, to) in sides(corners) { twice += from.cross(to) }
  twice / 2
}

pub fn centroid(corners: [Vec2]) -> Vec2 {
  var sum = Vec2.zero()
  for (from, to) in sides(corners) { sum += (from + to) * from.cross(to) }
  sum / (area(corners) * 6)
}

// Points along a path, from its start to its end, that are `step` apart but for the last.
pub fn resample(path: [Vec2], step: F32) -> List<Vec2> {
  start = path.first() else return []
  var points: List<Vec2> = [start], latest = start
  for point in path {
    while distance(point, latest) >= step {
      latest += (point - latest).normalize_or_zero() * step
      points.push(latest)
    }
  }

  end = path[path.size - 1]
  if distance(end, latest) > step * 0.1 { points.push(end) }
  points
}

// Rounds off a path's corners, and leaves its ends where they are.
pub fn smooth(take path: List<Vec2>, rounds: Int) -> List<Vec2> {
  for _ in 0..rounds {
    for k in 1..path.size - 1 { path[k] = (path[k - 1] + path[k] * 2 + path[k + 1]) / 4 }
  }

  path
}

// An upright rectangle, by its top left and bottom right corners.
pub data Bounds { low: Vec2, high: Vec2 }

pub fn Bounds.around(points: [Vec2]) -> Bounds? {
  first = try points.first()
  var low = first, high = first
  for point in points { (low, high) = (low.min(point), high.max(point)) }
  Bounds { low, high }
}

pub fn Bounds.size(self) -> Vec2 { @high - @low }

pub fn Bounds.overlaps(self, other: Bounds) -> Bool {
  @low.x < other.high.x
    and other.low.x < @high.x
    and @low.y < other.high.y
    and other.low.y < @high.y
}

// Whether any of a segment is inside it.
pub fn Bounds.meets(self, from: Vec2, to: Vec2) -> Bool {
  if not @overlaps(Bounds { low: from.min(to), high: from.max(to) }) { return false }
  corners = [@low, vec2(@high.x, @low.y), @high, vec2(@low.x, @high.y)]
  0 < corners.count(corner => depth_inside(corner, from, to) > 0) < 4
}

pub fn Bounds.meets_outline(self, corners: [Vec2]) -> Bool {
  sides(corners).any(((from, to)) => @meets(from, to))
}

// The largest rectangles that are left when another is cut out. They may overlap.
pub fn Bounds.without(self, cut: Bounds) -> List<Bounds> {
  if not @overlaps(cut) { return [self] }
  [
    Bounds { ..self, high: vec2(cut.low.x, @high.y) },
    Bounds { ..self, high: vec2(@high.x, cut.low.y) },
    Bounds { ..self, low: vec2(cut.high.x, @low.y) },
    Bounds { ..self, low: vec2(@low.x, cut.high.y) },
  ].filter(part => part.size().x > 0 and part.size().y > 0)
}
