// How she eats her web: what comes next, and how fast it goes.
import shading { Vec2 }
import ./sway { Sway }
import ./web { Kind, Strand, Web, have_same_spots }

// A course takes as long in a small web as in a large one, unless it's only a few mouthfuls.
pub table Course | seconds: F32 {
  threads        | 6.5
  spokes         | 3
  frame          | 3.5
}

table course_of(kind: Kind) -> Course {
  :spiral or :scaffold or :hub => :threads
  :spoke                       => :spokes
  :frame                       => :frame
}

// She pauses this long before each course and after the last, and no longer over any mouthful.
const pause_seconds: F32 = 0.6

// `course` is none once the web is all gone. `pace` is the seconds that a mouthful takes, and
// `wait` is how long it is until the next.
pub type Meal {
  pub readonly course: Course?,
  pub readonly is_over: Bool = false,
  pace: F32,
  wait: F32 = pause_seconds,
}

// Begins on the first course that the web still has.
pub fn Meal.new(web: Web) -> Meal {
  claim not result.is_over

  course = Course.all.first_where(it => web.strands.any(strand => course_of(strand.kind) == it))
    else return Meal { course: none, pace: 0 }
  strands = web.strands.filter(strand => course_of(strand.kind) == course)
  lines = Set.of(strands.filter_map(strand => strand.stretch?.line))
  mouthfuls = if course == :threads { strands.size } else { lines.size }
  Meal { course, pace: min(course.seconds / F32(mouthfuls), pause_seconds) }
}

// Eats what's due in these seconds, with the spider `at` a place. Returns whether she had anything.
pub fn Meal.eat(edit self, edit web: Web, sway: Sway, at: Vec2, seconds: F32) -> Bool {
  claim is_eaten_from(web, old web)
  claim if @is_over and not old @is_over { web.strands.is_empty() }

  var has_eaten = false
  @wait -= seconds
  while @wait <= 0 {
    next = next_mouthful(web, sway, at)
    if next.map(strand => course_of(strand.kind)) != @course {
      self = Meal(web)
      break
    }

    mouthful = next else {
      @is_over = true
      break
    }

    reel_in_each(edit web, strand => strand == mouthful or is_same_line(strand, mouthful))
    has_eaten = true
    @wait += @pace
  }

  // In a torn web, a whole piece may have hung from what she ate.
  if has_eaten {
    hangs = web.hanging_knots()
    reel_in_each(edit web, strand => not hangs[strand.from])
  }

  has_eaten
}

// The web is as it was before, but for strands that have gone back into the reserve.
pub spec fn is_eaten_from(web: Web, before: Web) -> Bool {
  (every strand in web.strands { before.strands.has(strand) })
    and have_same_spots(web.knots, before.knots)
    and (web.anchors, web.supply, web.torn) == (before.anchors, before.supply, before.torn)
    and web.reserve >= before.reserve
}

// She takes the nearest thread, for as long as there are any. Then she reels in each line from its
// start, the last that was laid first, since the earlier ones hold it up.
pub fn next_mouthful(web: Web, sway: Sway, at: Vec2) -> Strand? {
  claim (result is none) == web.strands.is_empty()

  // She turns to a spoke only when the spiral, scaffold and hub are gone, and to the frame last.
  claim if result?.kind is some(:spoke) {
    every strand in web.strands { strand.kind is :spoke | :frame }
  }

  claim if result?.kind is some(:frame) {
    every strand in web.strands { strand.kind is :frame }
  }

  for course in Course.all {
    strands = web.strands.filter(strand => course_of(strand.kind) == course)
    if strands.is_empty() { continue }
    if course == :threads {
      return strands.min_by(strand => sway.distance_to(strand, at))
    }

    return strands.max_by(
      strand => strand.stretch.map(part => (part.line, -part.start)) else (0, 0)
    )
  }

  none
}

fn is_same_line(a: Strand, b: Strand) -> Bool {
  a.stretch is some(part) and b.stretch?.line == part.line
}

fn reel_in_each(edit web: Web, is_wanted: fn(Strand) -> Bool) {
  claim is_eaten_from(web, old web)

  while web.strands.find_where(is_wanted) is some(index) { web.reel_in(index) }
}
