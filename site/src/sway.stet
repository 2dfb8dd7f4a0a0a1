// Where the knots really hang. Every strand pulls on its two ends, so spokes bow the frame inward,
// a hole gapes, and a tremor runs through the whole web. None of this changes what's tied to what.
import shading { Vec2, noise, smoothstep, vec2 }
import ./design { Design, to_millimeters }
import ./geometry { distance, distance_to_segment }
import ./web { Kind, Strand, Web }

const substeps = 2

// A strand goes slack when it's shortened by this share of its length.
const stretch: F32 = 0.4

table tension(kind: Kind) -> F32 {
  :frame               => 22
  :spoke               => 1
  :hub                 => 0.05
  :scaffold or :spiral => 0.025
}

// A knot's `mass` is the stiffness of all its strands, which keeps the steps stable however short
// those are. It's 0 for a knot that isn't in use.
data Point { rest: Vec2, at: Vec2, velocity: Vec2 = Vec2.zero(), mass: F32 = 0, is_pinned: Bool }

data Spring { from: Size, to: Size, length: F32, tension: F32, stiffness: F32 }

// There's a point for each of the web's knots, and a spring for each of its strands.
pub type Sway { points: List<Point> = [], springs: List<Spring> = [] }

pub fn Sway.new() -> Sway { Sway {} }

pub fn Sway.at(self, knot: Int) -> Vec2 { @points[knot].at }

pub fn Sway.distance_to(self, strand: Strand, point: Vec2) -> F32 {
  distance_to_segment(point, @at(strand.from), @at(strand.to))
}

// The nearest knot to a place in the design that would bear the spider.
pub fn Sway.nearest_hold(self, place: Vec2) -> Size? {
  List
    .filled_by(@points.size, k => Size(k))
    .filter(k => @points[k].is_pinned or @points[k].mass > 0)
    .min_by(k => distance(@points[k].rest, place))
}

// Call this after each change to the web.
pub fn Sway.follow(edit self, web: Web, design: Design) {
  for knot in web.knots[@points.size..] {
    rest = design.place(knot.spot)
    @points.push(Point { rest, at: rest, is_pinned: knot.spot is :twig(_) })
  }

  @springs = web.strands.map(spring_for)
  for k, knot in web.knots {
    if knot.ties > 0 and @points[k].mass == 0 and not @points[k].is_pinned { @place_on_strand(k) }
  }

  for edit point in @points { point.mass = 0 }
  for spring in @springs {
    @points[spring.from].mass += spring.stiffness
    @points[spring.to].mass += spring.stiffness
  }
}

fn spring_for(strand: Strand) -> Spring {
  (length, pull) = (to_millimeters(strand.length), tension(strand.kind))
  Spring {
    from: strand.from,
    to: strand.to,
    length,
    tension: pull,
    stiffness: pull / max(length * stretch, 1),
  }
}

// A new knot starts as far from its place in the design as the strand that it's tied on has swayed.
fn Sway.place_on_strand(edit self, knot: Int) {
  var shift = Vec2.zero(), total: F32 = 1e-6
  for spring in @springs {
    if spring.from != knot and spring.to != knot { continue }
    neighbor = @points[spring.from + spring.to - knot]
    shift += (neighbor.at - neighbor.rest) / spring.length
    total += 1 / spring.length
  }

  @points[knot].at = @points[knot].rest + shift / total
  @points[knot].velocity = Vec2.zero()
}

pub fn Sway.step(edit self, seconds: F32, time: F32) {
  tick = seconds / F32(substeps)
  push = breeze(time) + vec2(0, 25)
  for _ in 0..substeps {
    @pull(0.85 / tick)
    for edit point in @points {
      if point.is_pinned or point.mass == 0 { continue }

      // A weak pull toward the design stands in for the stiffness that keeps a torn web spread.
      point.velocity += (push + (point.rest - point.at) * 6 - point.velocity * 3.5) * tick
      point.at += point.velocity * tick
    }
  }
}

fn Sway.pull(edit self, strength: F32) {
  for spring in @springs {
    span = @points[spring.to].at - @points[spring.from].at
    length = span.length()
    force = max(spring.tension + (length - spring.length) * spring.stiffness, 0)
    impulse = span * (force * strength / max(length, 1))
    @points[spring.from].velocity += impulse / @points[spring.from].mass
    @points[spring.to].velocity -= impulse / @points[spring.to].mass
  }
}

fn breeze(time: F32) -> Vec2 {
  vec2(noise(vec2(time * 0.9, 1.5)) - 0.5, (noise(vec2(time * 1.3, 8.5)) - 0.5) * 0.4) * 110
}

// Sets the silk within `radius` of a place moving.
pub fn Sway.nudge(edit self, at: Vec2, radius: F32, velocity: Vec2) {
  for edit point in @points {
    point.velocity += velocity * smoothstep(radius, 0, distance(point.at, at))
  }
}
