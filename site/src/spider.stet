// The spider's body: where she is, and how she gets from knot to knot.
import math { pi, tau }
import shading { Vec2, direction, mix, modulo }
import ./geometry { bearing, distance }
import ./route
import ./sway { Sway }
import ./web { Web }

// `foothold` is the last knot that she passed, and `route` has those ahead, last first. `bustle` is
// how busy her legs are, from 0 to 1.
pub type Spider {
  pub readonly at: Vec2,
  pub readonly heading: F32 = pi / 2,
  pub readonly bustle: F32 = 0,
  foothold: Size? = none,
  route: List<Size> = [],
}

pub fn Spider.new(at: Vec2) -> Spider { Spider { at } }

pub fn Spider.has_arrived(self) -> Bool { @route.is_empty() }

// She goes along the silk if she can, and otherwise leaps straight there.
pub fn Spider.head_for(edit self, web: Web, goal: Size) {
  @route = [goal]
  if @foothold is some(start) and route.between(web, start, goal) is some(knots) {
    if not knots.is_empty() { @route = knots }
  }
}

pub fn Spider.reach_for(edit self, goal: Size) { @route = [goal] }

// `speed` is in millimeters a second.
pub fn Spider.walk(edit self, sway: Sway, speed: F32, seconds: F32) {
  if @has_arrived() { return @hang(sway, seconds) }

  before = @at
  var stride = speed * seconds
  while @route.last() is some(knot) {
    away = distance(@at, sway.at(knot))
    if away > stride {
      @at = @at.mix(sway.at(knot), stride / away)
      break
    }

    (@at, @foothold) = (sway.at(knot), @route.pop())
    stride -= away
  }

  @bustle = mix(@bustle, 1, seconds * 12)
  if distance(before, @at) > 0.3 { @turn_toward(bearing(@at - before), seconds * 16) }
}

// At rest, an orb weaver hangs head down.
fn Spider.hang(edit self, sway: Sway, seconds: F32) {
  if @foothold is some(knot) { @at = sway.at(knot) }
  @bustle = mix(@bustle, 0, seconds * 8)
  if @bustle < 0.05 { @turn_toward(pi / 2, seconds * 4) }
}

// She circles her prey with her jaws toward it.
pub fn Spider.feed(edit self, prey: Vec2, seconds: F32) {
  @heading += seconds * 1.8
  @at = @at.mix(prey - direction(@heading) * 10, seconds * 12)
}

fn Spider.turn_toward(edit self, angle: F32, share: F32) {
  @heading = modulo(@heading + (modulo(angle - @heading + pi, tau) - pi) * share, tau)
}
