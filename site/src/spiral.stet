// The three spirals: the mesh at the hub, the scaffold that's wound outward, and the sticky spiral
// that's wound back in. Radii and spacings are in millimeters.
import shading { clamp, mix, random }
import ./budget
import ./design { Design, Peg, Thread, cost_of, to_silk }
import ./rows { Rows }
import ./web { Kind, Silk, silk_per_millimeter }

const hub_turns = 3
const scaffold_turns = 4

// The free zone takes this share of the shortest spoke, up to a limit.
const free_zone_share: F32 = 0.35
const widest_free_zone: F32 = 21

// The sticky spiral reaches this share of the way along each spoke.
const outline_share: F32 = 0.96

// Her own spacings run from 3.4 mm to about 60.
const spacings: List<F32> = List.filled_by(50, k => F32(1.06).powi(k) * 3.4)

pub fn wider_than(spacing: F32) -> F32? {
  claim if result is some(wider) { wider > spacing }

  spacings.first_where(other => other > spacing)
}

// How many millimeters out it is to a share of a spoke's length.
fn radius_at(share: F32, length: Silk) -> F32 { F32(length) * (share / F32(silk_per_millimeter)) }

// The radius of the bare ring around the hub, where the spider sits.
fn free_zone(design: Design) -> F32 {
  shortest = design.spokes.map(spoke => spoke.length).min() else 0
  min(radius_at(free_zone_share, shortest), widest_free_zone)
}

// How far out the sticky spiral reaches on each spoke. It stays out of the frame's sharp corners.
fn outline(design: Design) -> List<F32> {
  var radii = design.spokes.map(spoke => radius_at(outline_share, spoke.length))
  count = radii.size
  for k in 0..count * 4 {
    beside = (radii[(k + count - 1) % count] + radii[(k + 1) % count]) / 2
    radii[k % count] = min(radii[k % count], beside * 1.015)
  }

  radii
}

pub fn hub_mesh(design: Design) -> List<Thread> {
  claim every thread in result { thread.is_crosswise(:hub) }

  coil(design, :hub, hub_turns, (_, progress) => free_zone(design) * mix(0.2, 0.6, progress))
}

pub fn scaffold(design: Design) -> List<Thread> {
  claim every thread in result { thread.is_crosswise(:scaffold) }

  (inner, outer) = (free_zone(design) * 0.6, outline(design))
  coil(design, :scaffold, scaffold_turns, (k, progress) => mix(inner, outer[k] * 0.85, progress))
}

// `radius` is given a spoke, and how much of the coil is done.
fn coil(design: Design, kind: Kind, turns: Int, radius: fn(Int, F32) -> F32) -> List<Thread> {
  steps = turns * design.spokes.size
  pegs = List.filled_by(steps + 1, step => {
    spoke = step % design.spokes.size
    Peg { spoke, radius: to_silk(radius(spoke, F32(step) / F32(steps))) }
  })

  List.filled_by(steps, step => design.thread(pegs[step], pegs[step + 1], kind))
}

// The sticky spiral that she falls back on when silk is shortest.
pub fn widest(design: Design) -> List<Thread> {
  Winding(design).rest(design, spacings[spacings.size - 1])
}

// A sticky spiral that's partly wound. `room` has the length of each spoke that's still bare,
// between its innermost thread and the free zone. `heading` is 1 for clockwise, and -1 while
// doubling back. A spoke is on the long side if it has more room than `long_side`.
pub type Winding {
  room: List<F32>,
  free_zone: F32,
  spoke: Int = 0,
  heading: Int = 1,
  steps_since_turn: Int = 0,
  long_side: F32 = 0,
  pub readonly turnbacks: Int = 0,
}

pub fn Winding.new(design: Design) -> Winding {
  inner = free_zone(design)
  Winding { room: outline(design).map(radius => radius - inner), free_zone: inner }
}

pub fn Winding.is_doubling_back(self) -> Bool { @heading < 0 }

pub fn Winding.is_nearly_done(self, spacing: F32) -> Bool { @least_room() < spacing }

// The closest spacing that `rows` allows, at which the allowance pays for the rest of the spiral.
pub fn Winding.spacing_for(self, design: Design, allowance: Silk, rows: Rows = :her_choice) -> F32 {
  // No closer spacing is paid for, and this one is, unless it's the widest.
  spec allowed = @spacings_allowed(design, rows)
  claim any k in 0..allowed.size {
    identical(result, allowed[k])
      and (every closer in 0..k { cost_of(@rest(design, allowed[closer])) > allowance })
      and (cost_of(@rest(design, result)) <= allowance or k == allowed.size - 1)
  }

  // She winds just what was asked if she has the room and the silk, and never anything closer.
  claim if rows.millimeters is some(asked) and @has_room(design, asked) {
    if cost_of(@rest(design, asked)) <= allowance { result == asked } else { result > asked }
  }

  // Whatever was asked, the spiral stays within its allowance, unless it can be no wider.
  claim cost_of(@rest(design, result)) <= allowance or wider_than(result) is none

  choices = @spacings_allowed(design, rows)
  costs = choices.map(spacing => cost_of(@rest(design, spacing)))
  choices[budget.closest_affordable(costs, allowance)]
}

// The spacing that was asked for, and then her own wider ones, for when silk is short.
fn Winding.spacings_allowed(self, design: Design, rows: Rows) -> List<F32> {
  claim if rows == :her_choice { identical(result, spacings) }

  asked = rows.millimeters else return spacings

  // The narrowest gaps have no room for wide rows, and would be left with no spiral at all.
  closest = if @has_room(design, asked) {
    asked
  } else {
    spacings.last_where(spacing => spacing < asked and @has_room(design, spacing)) else asked
  }

  [closest] + spacings.filter(spacing => spacing > closest)
}

pub fn Winding.has_room(self, design: Design, spacing: F32) -> Bool {
  not @rest(design, spacing).is_empty()
}

pub fn Winding.rest(self, design: Design, spacing: F32) -> List<Thread> {
  var trial = copy self, threads = List<Thread>()
  while trial.advance(design, spacing) is some(thread) { threads.push(thread) }
  threads
}

// The thread to the next spoke, or none once the spiral has reached the free zone.
pub fn Winding.advance(edit self, design: Design, spacing: F32) -> Thread? {
  claim if result is some(thread) { thread.is_crosswise(:spiral) }

  // She only moves or turns if she lays a thread.
  claim if result is none {
    identical(self, Winding { ..old self, long_side: @long_side })
  }

  if @heading > 0 {
    @long_side = mix(@least_room(), @most_room(), 0.3 + random(@turnbacks) * 0.35)
  }

  is_turning = @should_turn(spacing)
  if @room_ahead(if is_turning { -1 } else { 1 }) < spacing * 0.6 { return none }
  if is_turning {
    (@heading, @steps_since_turn) = (-@heading, 0)
    @turnbacks += 1
  }

  from = @peg()
  inward = @step_inward(spacing)
  @spoke = (@spoke + @heading).floor_mod(@room.size)
  @room[@spoke] = max(@room[@spoke] - inward, 0)
  @steps_since_turn += 1
  design.thread(from, @peg(), :spiral)
}

// She turns as she leaves the long side of a lopsided web, and again at its other edge, which gives
// it two more rows than the rest.
fn Winding.should_turn(self, spacing: F32) -> Bool {
  if @room_ahead(1) < spacing * 0.6 {
    return @room_ahead(-1) > spacing * 0.6 and @most_room() > spacing * 2
  }

  if @is_doubling_back() { return @room_ahead(1) < @long_side }

  is_lopsided = @most_room() - @least_room() > max(spacing * 3, @least_room() * 0.3)
  is_leaving =
    @room_ahead(1) - spacing < @long_side and 4.all_below(back => @room_ahead(-back) >= @long_side)
  is_lopsided and is_leaving and @steps_since_turn > @room.size
}

// Rows spread a little where there's more room than usual, and each is rounder than the last.
fn Winding.step_inward(self, spacing: F32) -> F32 {
  share = @room_ahead(1) * 2 / (@least_room() + @most_room())
  bulge = @room_ahead(1) - (@room_ahead(0) + spacing + @room_ahead(2)) / 2
  clamp(spacing * share.pow(0.7) + bulge * 0.2, spacing * 0.55, spacing * 1.5)
}

fn Winding.peg(self) -> Peg {
  Peg { spoke: @spoke, radius: to_silk(@room[@spoke] + @free_zone) }
}

fn Winding.room_ahead(self, steps: Int) -> F32 {
  @room[(@spoke + @heading * steps).floor_mod(@room.size)]
}

fn Winding.least_room(self) -> F32 { @room.min() else 0 }

fn Winding.most_room(self) -> F32 { @room.max() else 0 }
