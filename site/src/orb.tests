import random
import shading { direction, mix, vec2 }
import ./design { cost_of, to_silk }
import ./spiral
import ./geometry { distance }
import ./helpers {
  desktop, finished_orb, has_whole_skeleton, run_orb, silk_of, snip, square_design, strands_adrift,
  work_until_she_rests,
}
import ./web { Kind }
import ./world { World }

test "she casts the first line across the gap" {
  var orb = Orb(square_design(), 90_000, square_design().anchors[0])
  for _ in 0..26 { orb.step(1.0 / 60.0, 0) }
  (from, to) = orb.dragline() else panic("no line")
  expect orb.web.strands.is_empty() and from.x == -100 and to.x.abs() < 5
}

test "she finishes the web, and goes to rest at its hub" {
  var orb = Orb(square_design(), 90_000, Vec2.zero())
  run_orb(edit orb, 90)
  expect orb.errand is :resting and silk_of(orb.web, :spiral) > 30_000
  expect distance(orb.spider.at, square_design().hub) < 8
}

test "she waits for the tearing to stop, and mends it all as one repair" {
  var orb = finished_orb()
  for k in 0..20 {
    _ = orb.tear(vec2(F32(k) * 3, 40), 6)
    orb.step(1.0 / 60.0, 0)
  }

  expect orb.errand is :startled(_) and orb.web.torn > 0
  run_orb(edit orb, 15)
  expect orb.errand is :resting and orb.weaver.tears == 1
}

test "the silk can be torn from under her again and again, at any stage of the work" {
  var orb = Orb(square_design(), 120_000, Vec2.zero())
  for _ in 0..40 {
    run_orb(edit orb, 3)
    _ = orb.tear(orb.spider.at, 4)
    expect orb.web.strands.all(strand => orb.sway.at(strand.from).length() < 200)
  }
}

test "a spoke is still mended if the scaffold that she meant to tie it to is torn away" {
  var orb = Orb(square_design(), 200_000, Vec2.zero())
  while silk_of(orb.web, :spiral) == 0 { orb.work(1.0 / 60.0, 0) }

  // Cutting a spoke on both sides of the scaffold leaves a knot that only the scaffold holds.
  scaffold = orb.web.strands
    .filter(strand => strand.kind == :scaffold)
    .sorted_by(strand => strand.length)[62]
  for strand in orb.web.strands.filter(
    strand => strand.kind == :spoke and strand.ends_at(scaffold.to)
  ) {
    snip(edit orb, strand)
  }

  while orb.errand is :startled(_) { orb.work(1.0 / 60.0, 0) }
  snip(edit orb, scaffold)
  expect not orb.web.holds(scaffold.to) and orb.lost.all(strand => strand.kind == :scaffold)

  work_until_she_rests(edit orb, 1.0 / 60.0)
  expect has_whole_skeleton(orb.web, square_design())
  expect not orb.weaver.has_run_out and orb.weaver.tears == 1
}

test "through any small tears, each strand is charged its span, and she finishes" (seed: Int) {
  set_time_limit(120s)
  design = square_design()
  var rng = random.new(seed), orb = Orb(design, 300_000, Vec2.zero())
  for _ in 0..rng.below(60 * 60) { orb.work(1.0 / 60.0, 0) }

  // The tears come close together, near where she is, so that each upsets the last one's repair.
  for _ in 0..12 {
    for _ in 0..rng.below(90) { orb.work(1.0 / 60.0, 0) }
    nearby = orb.web.strands.sorted_by(strand => orb.sway.distance_to(strand, orb.spider.at))
    if nearby.get(rng.below(8)) is some(strand) { snip(edit orb, strand) }
  }

  work_until_she_rests(edit orb, 1)
  expect not orb.weaver.has_run_out and silk_of(orb.web, :spiral) > 0
  expect has_whole_skeleton(orb.web, design)
  expect silk_of(orb.web, :hub) == cost_of(spiral.hub_mesh(design))
  for strand in orb.web.strands {
    ends = [strand.from, strand.to].map(end => design.place(orb.web.knots[end].spot))
    expect (to_silk(distance(ends[0], ends[1])) - strand.length).abs() <= 1
  }
}

// The hedge's web on 12 meters, some seconds after her first strand of a kind.
fn hedge_orb(seconds: Int, into: Kind) -> Orb {
  var orb = World(:hedge, 120_000, desktop).orb else panic("no web")
  while silk_of(orb.web, into) == 0 { orb.step(1.0 / 60.0, 0) }
  run_orb(edit orb, seconds)
  orb
}

// Drags a fingertip around the hub from the angle `start`, in steps of a tenth of a radian.
fn swipe(edit orb: Orb, start: F32, steps: Int, inner: F32, outer: F32) {
  for k in 0..steps {
    radius = mix(inner, outer, F32(k) / F32(steps))
    _ = orb.tear(orb.weaver.design.hub + direction(start + F32(k) / 10) * radius, 10)
  }
}

test "she doesn't eat a scaffold that the middle of the web is hanging from" {
  var orb = hedge_orb(0, :spiral)
  swipe(edit orb, 2.8, 54, 71, 96)
  swipe(edit orb, 4, 55, 30, 39)
  while orb.errand is :startled(_) { orb.work(0.05, 0) }
  expect silk_of(orb.web, :hub) > 0
  expect strands_adrift(orb.web) == 0
}

// ## Counting on the scaffold

fn tap_hub(edit orb: Orb) {
  knot = orb.sway.nearest_hold(orb.weaver.design.hub) else panic("no hub")
  _ = orb.tear(orb.sway.at(knot), 10)
}

// Lets her finish, which has to leave a whole web, no scaffold, and her at the hub.
fn finish_web(edit orb: Orb) {
  work_until_she_rests(edit orb, 0.05)
  run_orb(edit orb, 3)
  design = orb.weaver.design
  expect has_whole_skeleton(orb.web, design)
  expect not orb.weaver.has_run_out and silk_of(orb.web, :spiral) > 0
  expect silk_of(orb.web, :scaffold) == 0 and distance(orb.spider.at, design.hub) < 15
}

test "untorn on 12 meters, the hedge's rows are 7.7 mm apart, and 1.71 m is left" {
  var orb = hedge_orb(0, :frame)
  finish_web(edit orb)
  expect orb.weaver.spacing.planned.to_fixed(1) == "7.7" and (orb.web.reserve + 50) / 100 == 171
}

test "a tear that she can afford costs her just what tore, and leaves the rows as they were" {
  var orb = hedge_orb(5, :scaffold), untorn = copy orb
  tap_hub(edit orb)
  expect 5000 < orb.web.torn < 6500
  finish_web(edit orb)
  finish_web(edit untorn)
  expect orb.weaver.spacing.planned.to_fixed(1) == "7.7"
  expect orb.web.reserve == untorn.web.reserve - orb.web.torn
}

test "a tear that's more than she has to spare widens the rows, and she still finishes" {
  var orb = hedge_orb(1, :hub)
  tap_hub(edit orb)
  expect orb.web.torn > 25_000
  finish_web(edit orb)
  expect orb.weaver.spacing.planned > 7.8
}

test "when scaffold alone is torn, she only widens the rows if she needed it" {
  var orb = hedge_orb(5, :scaffold)
  tap_hub(edit orb)
  while silk_of(orb.web, :spiral) == 0 { orb.step(1.0 / 60.0, 0) }

  // She had 1.71 m to spare before the first tap.
  limit = each(orb.web.torn + 1, 16_500, 17_500)
  while orb.web.torn < limit {
    scaffold = orb.web.strands.filter(strand => strand.kind == :scaffold)
    snip(edit orb, scaffold.max_by(strand => strand.length) else panic("no scaffold"))
  }

  expect orb.lost.all(strand => strand.kind == :scaffold)
  finish_web(edit orb)
  expect orb.weaver.tears == 1
  expect (orb.weaver.spacing.planned.to_fixed(1) == "7.7") == (limit < 17_100)
}
