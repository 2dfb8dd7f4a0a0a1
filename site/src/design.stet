// The plan of a web's skeleton: the frame between its anchors, the hub and the spokes.
import math { pi, tau }
import random { Rng }
import shading { Vec2, direction, modulo, vec2 }
import ./budget
import ./geometry { distance }
import ./spiral
import ./web { Kind, Repair, Silk, Spot, Stretch, silk_per_millimeter }

const fewest_spokes = 10
const most_spokes = 31

// One straight run of the frame or the spokes. Its ends are on twigs or on earlier lines.
pub data Line { from: Spot, to: Spot, start: Vec2, end: Vec2, length: Silk, kind: Kind }

// A hub has nothing to hang from until it has two spokes, so the first line goes right across, and
// one of its two spokes runs backward along it.
pub data Spoke {
  angle: F32,
  length: Silk,
  line: Int,
  hub_along: Int = 0,
  is_backward: Bool = false,
}

// A place on a spoke, `radius` from the hub.
pub data Peg { spoke: Int, radius: Int }

// A strand that's yet to be laid.
pub data Thread {
  from: Spot,
  to: Spot,
  length: Silk,
  kind: Kind,
  stretch: Stretch? = none,
  repair: Repair? = none,
}

pub fn Thread.is_repair(self) -> Bool { @repair is not none }

// Whether it's of this kind, and runs across the design's lines and not along one.
pub spec fn Thread.is_crosswise(self, kind: Kind) -> Bool { @kind == kind and @stretch is none }

// `lines` are in the order that they're laid, and `spokes` run clockwise.
pub type Design {
  pub readonly anchors: List<Vec2>,
  pub readonly hub: Vec2,
  pub readonly lines: List<Line> = [],
  pub readonly spokes: List<Spoke> = [],
}
  claim every line in @lines { line.kind is :frame | :spoke }
  // Each line has something to hang from once those before it are laid.
  claim every k, line in @lines {
    is_on(line.from, @anchors.size, @lines, k) and is_on(line.to, @anchors.size, @lines, k)
  }

// Whether a spot is at one of the anchors, or partway along one of the first `count` lines.
fn is_on(spot: Spot, anchors: Size, lines: [Line], count: Int) -> Bool {
  match spot {
    :twig(anchor) => 0 <= anchor < anchors
    :line(k, along) => 0 <= k < min(count, lines.size) and 0 < along < lines[k].length
  }
}

pub fn to_silk(millimeters: F32) -> Silk {
  (millimeters * F32(silk_per_millimeter)).round().to_int_clamped(1, 1_000_000)
}

pub fn to_millimeters(silk: Silk) -> F32 { F32(silk) / F32(silk_per_millimeter) }

pub fn cost_of(threads: [Thread]) -> Silk { threads.sum(thread => thread.length) }

// Spokes are only left out when even the widest spiral can't be paid for. Returns none if the
// supply wouldn't finish a web that has the fewest.
pub fn Design.fitted(anchors: [Vec2], supply: Silk, seed: Int) -> Design? {
  claim if result is some(design) { design.lines.sum(line => line.length) <= supply }
  claim if result is some(design) { identical(design.anchors[..], anchors) }
  claim if result is some(design) { 10 <= design.spokes.size <= 31 }

  // The supply covers every stage, and leaves a third as much as the spiral takes for repairs.
  claim if result is some(design) {
    design.lines.sum(line => line.length)
        + cost_of(spiral.hub_mesh(design))
        + cost_of(spiral.widest(design)) * 4 / 3
      <= supply
  }

  // She weighs a web with all 31 spokes, and turns down none that has more spokes and is paid for.
  claim any Design.is_paid_for(tried, silk) returned _ {
    tried.spokes.size == 31 and silk == supply
  }

  claim every Design.is_paid_for(tried, _) returned is_paid {
    if is_paid {
      result is some(design) and design.spokes.size >= tried.spokes.size
    }
  }

  var rng = random.new(seed), best: Design? = none
  var design = Design { anchors, hub: place_hub(anchors, edit rng) }
  design.add_frame(edit rng)
  design.add_first_spokes(between(edit rng, 1.2, 1.9))
  while design.spokes.size < most_spokes {
    invariant design.spokes.size < 31
      or any Design.is_paid_for(tried, silk) returned _ {
        tried.spokes.size == 31 and silk == supply
      }

    invariant if best is some(kept) { kept.spokes.size <= design.spokes.size }
    invariant every Design.is_paid_for(tried, _) returned is_paid {
      if is_paid { best is some(kept) and kept.spokes.size >= tried.spokes.size }
    }

    (start, width) = widest_angle(design.spokes)
    design.add_spoke(modulo(start + width * between(edit rng, 0.46, 0.54), tau))
    if design.spokes.size >= fewest_spokes and design.is_paid_for(supply) { best = design }
  }

  best
}

fn Design.is_paid_for(self, supply: Silk) -> Bool {
  owed = @cost() + cost_of(spiral.hub_mesh(self))
  owed <= supply and cost_of(spiral.widest(self)) <= budget.for_spiral(supply, owed)
}

fn between(edit rng: Rng, low: F32, high: F32) -> F32 { low + (high - low) * F32(rng.float()) }

// A spider runs down faster than up, so she sits above the middle. That makes the web lopsided.
fn place_hub(anchors: [Vec2], edit rng: Rng) -> Vec2 {
  middle = geometry.centroid(anchors)
  lean = vec2(between(edit rng, -0.1, 0.1), between(edit rng, -0.2, -0.12))
  middle + lean * geometry.clearance(middle, anchors)
}

// Joins the anchors in a ring, and then braces each corner, which rounds the space inside.
fn Design.add_frame(edit self, edit rng: Rng) {
  count = @anchors.size
  for k in 0..count { @add_line(:twig(k), :twig((k + 1) % count), :frame) }
  for side in 0..count {
    next = (side + 1) % count
    before = @spot_at(side, between(edit rng, 0.66, 0.74))
    after = @spot_at(next, between(edit rng, 0.26, 0.34))
    if @lines[side].heading().dot(@lines[next].heading()) < 0.7 { @add_line(before, after, :frame) }
  }
}

fn Line.heading(self) -> Vec2 { (@end - @start).normalize_or_zero() }

fn Design.add_line(edit self, from: Spot, to: Spot, kind: Kind) {
  require kind.is_skeleton() and @has(from) and @has(to)

  (start, end) = (@place(from), @place(to))
  @lines.push(Line { from, to, start, end, length: to_silk(distance(start, end)), kind })
}

fn Design.add_first_spokes(edit self, angle: F32) {
  line = @lines.size
  @add_line(@rim(angle + pi), @rim(angle), :spoke)
  hub_along = to_silk(distance(@lines[line].start, @hub))
  @spokes = [
    Spoke { angle, length: @lines[line].length - hub_along, line, hub_along },
    Spoke { angle: angle + pi, length: hub_along, line, hub_along, is_backward: true },
  ]
}

fn Design.add_spoke(edit self, angle: F32) {
  line = @lines.size
  @add_line(@hub_spot(), @rim(angle), :spoke)
  @spokes.push(Spoke { angle, length: @lines[line].length, line })
  @spokes.sort_by(spoke => spoke.angle)
}

// Where the widest angle between neighboring spokes starts, and how wide it is.
fn widest_angle(spokes: [Spoke]) -> (F32, F32) {
  angles = List.filled_by(spokes.size, k => {
    (spokes[k].angle, modulo(spokes[(k + 1) % spokes.size].angle - spokes[k].angle, tau))
  })

  angles.max_by(((_, width)) => width) else panic("there are no spokes yet")
}

// Where a ray from the hub first meets the frame.
fn Design.rim(self, angle: F32) -> Spot {
  var nearest = F32.infinity(), found: Spot? = none
  for k, line in @lines {
    (span, offset) = (line.end - line.start, line.start - @hub)
    facing = direction(angle).cross(span)
    if line.kind != :frame or facing <= 0 or offset.cross(span) / facing >= nearest { continue }
    nearest = offset.cross(span) / facing
    found = @spot_at(k, offset.cross(direction(angle)) / facing)
  }

  found else panic("the frame doesn't surround the hub")
}

fn Design.spot_at(self, line: Int, fraction: F32) -> Spot {
  length = @lines[line].length
  :line(line, (F32(length) * fraction).to_int_clamped(1, length - 1))
}

// ## Reading a design

// The silk in the frame and the spokes.
pub fn Design.cost(self) -> Silk { @lines.sum(line => line.length) }

pub fn Design.has(self, spot: Spot) -> Bool { is_on(spot, @anchors.size, @lines, @lines.size) }

pub fn Design.place(self, spot: Spot) -> Vec2 {
  match spot {
    :twig(anchor) => @anchors[anchor]
    :line(k, along) => @lines[k].start.mix(@lines[k].end, F32(along) / F32(@lines[k].length))
  }
}

pub fn Design.hub_spot(self) -> Spot {
  across = @spokes.first_where(spoke => spoke.is_backward) else panic("there are no spokes yet")
  :line(across.line, across.hub_along)
}

pub fn Design.spot_of(self, peg: Peg) -> Spot {
  spoke = @spokes[peg.spoke]
  :line(spoke.line, spoke.hub_along + (if spoke.is_backward { -peg.radius } else { peg.radius }))
}

// The reverse of `spot_of`, for a spot that's partway along a spoke.
pub fn Design.peg_of(self, spot: Spot) -> Peg? {
  :line(line, along) = spot else return none
  for k, spoke in @spokes {
    radius = if spoke.is_backward { spoke.hub_along - along } else { along - spoke.hub_along }
    if spoke.line == line and radius > 0 { return Peg { spoke: k, radius } }
  }

  none
}

pub fn Design.thread(self, start: Peg, end: Peg, kind: Kind) -> Thread {
  (from, to) = (@spot_of(start), @spot_of(end))
  Thread { from, to, length: to_silk(distance(@place(from), @place(to))), kind }
}

// The thread for the part of a line from `start` to `end`.
pub fn Design.thread_along(self, line: Size, start: Silk, end: Silk) -> Thread {
  require line < @lines.size and start < end <= @lines[line].length
  claim @allows(result)
  claim result.stretch == Stretch { line, start } and result.length == end - start

  Thread {
    from: @spot_along(line, start),
    to: @spot_along(line, end),
    length: end - start,
    kind: @lines[line].kind,
    stretch: Stretch { line, start },
  }
}

fn Design.spot_along(self, line: Size, along: Int) -> Spot {
  if along == 0 { return @lines[line].from }
  if along == @lines[line].length { return @lines[line].to }
  :line(line, along)
}

// Whether a thread is where its stretch says, if it's part of the frame or a spoke. No other may
// have a stretch.
pub spec fn Design.allows(self, thread: Thread) -> Bool {
  stretch = thread.stretch else return thread.kind is not :frame | :spoke
  stretch.line < @lines.size
    and thread.kind == @lines[stretch.line].kind
    and stretch.start + thread.length <= @lines[stretch.line].length
    and @is_along(thread.from, stretch.line, stretch.start)
    and @is_along(thread.to, stretch.line, stretch.start + thread.length)
}

pub spec fn Design.is_along(self, spot: Spot, line: Size, along: Int) -> Bool {
  line < @lines.size
    and ((along == 0 and spot == @lines[line].from)
      or (along == @lines[line].length and spot == @lines[line].to)
      or (0 < along < @lines[line].length and spot is :line(k, at) and k == line and at == along))
}
