// An orb web as it hangs in the world, with its spider going about her errands.
import shading { Vec2 }
import ./design { Design }
import ./litter { Wisp }
import ./meal { Meal, is_eaten_from, next_mouthful }
import ./route
import ./rows { Rows }
import ./skeleton
import ./spider { Spider }
import ./sway { Sway }
import ./tearing
import ./weaver { Weaver }
import ./web { Silk, Strand, Web, silk_per_millimeter }

// Speeds are in millimeters a second. A real web takes an hour, so these are far beyond life.
const running_speed: F32 = 380
const winding_speed: F32 = 260
const casting_speed: F32 = 240
const eating_speed: F32 = 700

// She only carries a line around, or casts it, if it's this long.
const shortest_carried = 25 * silk_per_millimeter

// To cast is to let a line drift across a gap that she can't walk around.
pub type Errand =
  | resting
  | startled(seconds_left: F32)
  | hunting(knot: Size)
  | going_to(Strand)
  | spinning(Strand)
  | casting(strand: Strand, progress: F32)
  | eating

// Whether she has left the frame and spokes behind, for other silk or to rest.
spec fn Errand.is_past_skeleton(self) -> Bool {
  match self {
    :resting | :hunting(_) => true
    :startled(_) | :eating => false
    :going_to(strand) | :spinning(strand) | :casting(strand, _) =>
      strand.kind is not :frame | :spoke
  }
}

// How many flies she has eaten in a web, and how many slipped through it or got free.
pub data Flies { caught: Size = 0, missed: Size = 0 }

// `meal` is none until she begins to eat the web. `lost` has the strands that were torn since she
// last took stock.
pub type Orb {
  pub readonly web: Web,
  pub readonly weaver: Weaver,
  pub readonly sway: Sway,
  pub readonly spider: Spider,
  pub readonly errand: Errand = :resting,
  pub readonly flies: Flies = Flies {},
  pub readonly meal: Meal? = none,
  lost: List<Strand> = [],
}
  // Silk is only ever tied to an anchor that her design has.
  claim @web.anchors == @weaver.design.anchors.size
  claim skeleton.follows(@web, @weaver.design)
  // Unless she's short of silk for them, the frame and spokes are whole whenever she rests or spins
  // any other silk. Only a tear can leave her short.
  claim if @errand.is_past_skeleton() and not @weaver.is_short {
    skeleton.is_whole(@web, @weaver.design)
  }
  claim if @web.torn == 0 { not @weaver.is_short and @lost.is_empty() }
  claim if @web.torn == 0 { @weaver.spacing.is_even() }
  // She takes stock of every tear before she does anything else.
  claim @lost.is_empty() or @errand is :startled(_)
  claim if @meal is none and @lost.is_empty() and not @weaver.is_short {
    @weaver.is_on_course(@web)
  }
  // Once she has begun to eat, she does nothing else, and she only stops when it's all gone.
  claim if @meal is none { @errand is not :eating } else { @errand is :eating | :startled(_) }
  claim if @is_eaten() { @web.strands.is_empty() }

// A web keeps the supply, the design and the request for rows that it began with.
pub spec fn Orb.is_same_web(self, before: Orb) -> Bool {
  @web.supply == before.web.supply
    and identical(@weaver.design, before.weaver.design)
    and @weaver.rows == before.weaver.rows
}

pub fn Orb.new(design: Design, supply: Silk, spider_at: Vec2, rows: Rows = :her_choice) -> Orb {
  proved require design.lines.sum(line => line.length) <= supply
  claim result.web.supply == supply and identical(result.weaver.design, design)
  claim result.weaver.rows == rows

  // She can't begin at rest, since that would say that the frame and spokes are whole.
  web = Web(supply, design.anchors.size)
  var orb = Orb {
    web,
    weaver: Weaver(design, web, rows: rows),
    sway: Sway(),
    spider: Spider(spider_at),
    errand: :startled(0),
  }

  orb.choose_errand()
  orb
}

pub fn Orb.step(edit self, seconds: F32, time: F32) {
  @sway.step(seconds, time)
  @work(seconds, time)
}

// Moves the spider on, and leaves the silk still.
pub fn Orb.work(edit self, seconds: F32, time: F32) {
  claim @is_same_web(old self) and @web.torn == old @web.torn

  // Only a tear changes the spacing.
  claim if @web.torn == 0 {
    identical(@weaver.spacing.planned, old @weaver.spacing.planned)
  }

  // The spacing that she has wound only changes as she lays a thread of sticky spiral.
  claim identical(@weaver.spacing.wound, old @weaver.spacing.wound)
    or (old @errand is :spinning(strand) | :casting(strand, _)
      and strand.kind == :spiral
      and strand.repair is none)

  // While she's eating, she lays nothing.
  claim if old @meal is not none { @meal is not none and is_eaten_from(@web, old @web) }

  if @errand is :hunting(knot) and @spider.has_arrived() {
    return @spider.feed(@sway.at(knot), seconds)
  }

  @spider.walk(@sway, @speed(), seconds)
  if not @spider.has_arrived() and @errand is not :eating { return }

  match @errand {
    :resting | :hunting(_) => {}
    :eating => @eat(seconds)
    :startled(left) if left > 0 => @errand = :startled(left - seconds)
    :startled(_) if @meal is not none => {
      @weaver.count_tear(@lost)
      (@lost, @errand) = ([], :eating)
    }
    :startled(_) => {
      lost = replace(edit @lost, [])
      @weaver.mend(edit @web, lost)
      @choose_errand()
    }
    :going_to(strand) => @start_spinning(strand)
    :casting(strand, progress) if progress < 1 => {
      paid_out = seconds * casting_speed * F32(silk_per_millimeter)
      @errand = :casting(strand, min(progress + paid_out / F32(strand.length), 1))
    }
    :spinning(strand) | :casting(strand, _) => {
      @weaver.lay(edit @web, Strand { ..strand, laid_at_ms: (time * 1000).to_int_clamped() })
      @choose_errand()
    }
  }
}

// She slows down for short threads, or she'd be a blur around the hub.
fn Orb.speed(self) -> F32 {
  match @errand {
    :spinning(strand) if not strand.kind.is_skeleton() =>
      min(F32(strand.length) * 4 + 20, winding_speed)
    :resting => running_speed / 3
    :eating => eating_speed
    else => running_speed
  }
}

fn Orb.choose_errand(edit self) {
  proved require @lost.is_empty() and @meal is none
  claim @is_same_web(old self) and @web.torn == old @web.torn

  next = @weaver.next(edit @web)
  @sway.follow(@web, @weaver.design)
  if next is some(strand) {
    @errand = :going_to(strand)
    @spider.head_for(@web, strand.from)
  } else {
    @errand = :resting
    if @sway.nearest_hold(@weaver.design.hub) is some(knot) { @spider.head_for(@web, knot) }
  }
}

// She steps straight from one spoke to the next, but carries a long line around by the silk that's
// already there.
fn Orb.start_spinning(edit self, strand: Strand) {
  proved require @errand is :going_to(next) and next == strand

  @errand = :spinning(strand)
  if not strand.kind.is_skeleton() or strand.length < shortest_carried {
    @spider.reach_for(strand.to)
  } else if route.between(@web, strand.from, strand.to) is none {
    @errand = :casting(strand, 0)
  } else {
    @spider.head_for(@web, strand.to)
  }
}

pub fn Orb.has_begun_spiral(self) -> Bool { @weaver.spacing.wound is not none }

// The two ends of the line that she's paying out, which isn't part of the web until it's tied.
pub fn Orb.dragline(self) -> (Vec2, Vec2)? {
  match @errand {
    :spinning(strand) => (@sway.at(strand.from), @spider.at)
    :casting(strand, progress) => (@spider.at, @spider.at.mix(@sway.at(strand.to), progress))
    else => none
  }
}

// ## Eating the web

// If something has just torn it, she takes stock of that first.
pub fn Orb.begin_eating(edit self) {
  claim @meal is not none and identical(@weaver, old @weaver) and identical(@web, old @web)
  claim if old @meal is not none { identical(self, old self) }

  if @meal is not none { return }
  @meal = Meal(@web)
  if @errand is not :startled(_) { @errand = :eating }
}

pub fn Orb.is_eaten(self) -> Bool { @meal?.is_over == true }

fn Orb.eat(edit self, seconds: F32) {
  proved require @errand is :eating

  var meal = @meal else panic("she isn't eating")
  has_eaten = meal.eat(edit @web, @sway, @spider.at, seconds)
  @meal = meal
  if not has_eaten { return }

  @sway.follow(@web, @weaver.design)
  next = next_mouthful(@web, @sway, @spider.at) else return
  if next.kind.is_skeleton() {
    @spider.head_for(@web, next.from)
  } else {
    @spider.reach_for(next.from)
  }
}

// ## Disturbances

// Tears the silk within `radius` of a place, and returns what came away.
pub fn Orb.tear(edit self, at: Vec2, radius: F32) -> List<Wisp> {
  claim @is_same_web(old self) and @web.reserve == old @web.reserve
  claim identical(@weaver, old @weaver)

  lost = tearing.rip(edit @web, strand => @sway.distance_to(strand, at) < radius)
  if lost.is_empty() { return [] }

  @lost.extend(lost)
  @sway.follow(@web, @weaver.design)
  @errand = :startled(0.8)
  if @sway.nearest_hold(@spider.at) is some(knot) { @spider.reach_for(knot) }
  @wisps_of(lost)
}

pub fn Orb.wisps_of(self, strands: [Strand]) -> List<Wisp> {
  strands.map(strand => Wisp { from: @sway.at(strand.from), to: @sway.at(strand.to) })
}

pub fn Orb.nudge(edit self, at: Vec2, radius: F32, velocity: Vec2) {
  @sway.nudge(at, radius, velocity)
}

// She only goes after prey when she has no work. The hunt ends with the tear that cuts it out.
pub fn Orb.hunt(edit self, knot: Size) {
  if @errand is not :resting { return }
  @errand = :hunting(knot)
  @spider.head_for(@web, knot)
}

pub fn Orb.is_hunting(self, knot: Size) -> Bool { @errand is :hunting(prey) and prey == knot }

pub fn Orb.count_catch(edit self) {
  // A fly adds nothing to today's silk.
  claim identical(self, Orb { ..old self, flies: @flies })

  @flies.caught += 1
}

pub fn Orb.count_miss(edit self) { @flies.missed += 1 }
