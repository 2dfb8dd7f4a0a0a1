import random
import shading { vec2 }
import ./design { Design }
import ./geometry { distance }
import ./helpers {
  finished_orb, run_orb, silk_of, snip, square, square_design, strands_adrift, work_until_she_rests,
}
import ./look/dew
import ./orb { Orb }

const tick: F32 = 1.0 / 60.0

// Lets her eat to the end, and returns how many seconds that took.
fn eat_up(edit orb: Orb) -> F32 {
  var seconds: F32 = 0
  while not orb.is_eaten() {
    orb.step(tick, 0)
    seconds += tick
    expect seconds < 60
  }

  seconds
}

fn threads_in(web: Web) -> Int {
  silk_of(web, :spiral) + silk_of(web, :scaffold) + silk_of(web, :hub)
}

test "she eats the threads, then the spokes, then the frame, and the reserve climbs to the supply" {
  // She's stopped while she has a scaffold up, or else once she has finished.
  var orb = Orb(square_design(), 160_000, Vec2.zero())
  run_orb(edit orb, each(55, 150))
  expect silk_of(orb.web, :spiral) > 0
    and (silk_of(orb.web, :scaffold) > 0) == (orb.errand is not :resting)
  (spokes, frame) = (silk_of(orb.web, :spoke), silk_of(orb.web, :frame))
  var courses = List<Course?>()
  orb.begin_eating()
  while not orb.is_eaten() {
    reserve = orb.web.reserve
    orb.step(tick, 0)
    expect 0 <= orb.web.reserve - reserve < 2500
    expect threads_in(orb.web) == 0 or silk_of(orb.web, :spoke) == spokes
    expect silk_of(orb.web, :spoke) == 0 or silk_of(orb.web, :frame) == frame
    course = (orb.meal else panic("she has stopped eating")).course
    if courses.last() != some(course) { courses.push(course) }
  }

  expect courses == [some(Course.threads), some(Course.spokes), some(Course.frame), none]
  expect orb.web.strands.is_empty() and (orb.web.reserve, orb.web.torn) == (160_000, 0)
}

test "a finished web takes 10 to 20 seconds, whatever its size and supply" {
  set_time_limit(120s)
  (scale, supply) = (each(F32(0.25), 1, 1.9), each(80_000, 300_000))
  anchors = square[..each(3, 4)].map(corner => corner * scale)
  design = Design.fitted(anchors, supply, 1) else panic("too little silk")
  var orb = Orb(design, supply, Vec2.zero())
  work_until_she_rests(edit orb, 1)
  orb.begin_eating()
  expect 10 < eat_up(edit orb) < 20
}

test "she doesn't linger over a web that's hardly begun" {
  var orb = Orb(square_design(), 160_000, Vec2.zero())
  while orb.web.strands.size < each(0, 2) { orb.step(tick, 0) }
  orb.begin_eating()
  expect orb.dragline() is none
  expect eat_up(edit orb) < 3 and orb.web.reserve == 160_000
}

test "the threads go from where she is" {
  var orb = finished_orb()
  orb.begin_eating()
  while threads_in(orb.web) > 0 {
    before = copy orb.web.strands
    orb.step(tick, 0)
    if orb.web.strands.size > 200 {
      for strand in before.filter(strand => not orb.web.strands.has(strand)) {
        expect distance(orb.sway.at(strand.from), orb.spider.at) < 100
      }
    }
  }
}

test "dew goes with its patch" {
  var orb = finished_orb()
  _ = orb.tear(vec2(45, 30), 12)
  run_orb(edit orb, 10)
  orb.begin_eating()
  expect not dew.on_repairs(orb, 500).is_empty()
  while orb.web.strands.any(strand => strand.is_repair()) { orb.step(tick, 0) }
  expect dew.on_repairs(orb, 500).is_empty() and not orb.is_eaten()
}

test "a swipe just before or during her meal is one tear, which she doesn't mend" {
  var orb = finished_orb()
  is_before = each(true, false)
  if not is_before {
    orb.begin_eating()
    run_orb(edit orb, 1)
  }

  for k in 0..20 {
    _ = orb.tear(vec2(F32(k) * 3, 40), 6)
    orb.step(tick, 0)
  }

  orb.begin_eating()
  torn = orb.web.torn
  _ = eat_up(edit orb)
  expect torn > 0 and orb.weaver.tears == 1
  expect (orb.web.reserve, orb.web.torn) == (160_000 - torn, torn)
}

test "as she eats, a torn scaffold still isn't counted as a tear" {
  var orb = Orb(square_design(), 160_000, Vec2.zero())
  while silk_of(orb.web, :spiral) == 0 { orb.step(tick, 0) }
  orb.begin_eating()
  scaffold =
    orb.web.strands.last_where(strand => strand.kind == :scaffold) else panic("no scaffold")
  snip(edit orb, scaffold, radius: 0.1)
  _ = eat_up(edit orb)
  expect (orb.web.torn, orb.weaver.tears) == (scaffold.length, 0)
}

test "however it's torn, nothing floats as she eats, and she gets back all that's left" (
  seed: Int,
) {
  set_time_limit(240s)
  var rng = random.new(seed), orb = Orb(square_design(80_000), 80_000, Vec2.zero())
  for _ in 0..rng.below(1500) { orb.work(0.05, 0) }
  var tears = rng.below(30), steps = 0
  meal_at = rng.below(20)
  while not orb.is_eaten() {
    if steps == meal_at { orb.begin_eating() }
    if tears > 0 and rng.below(if steps < 20 { 2 } else { 30 }) == 0 {
      _ = orb.tear(vec2(F32(rng.between(-100, 100)), F32(rng.between(-100, 100))), 10)
      tears -= 1
    }

    (reserve, torn) = (orb.web.reserve, orb.web.torn)
    orb.work(0.1, 0)
    expect strands_adrift(orb.web) == 0 and orb.web.torn == torn
    expect steps < meal_at or orb.web.reserve >= reserve
    steps += 1
    expect steps < 600
  }

  expect orb.web.reserve == 80_000 - orb.web.torn
}
