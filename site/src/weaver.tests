import math { tau }
import random
import shading { direction, vec2 }
import ./anchors
import ./geometry { distance }
import ./spiral { hub_mesh }
import ./tearing
import ./helpers { scribbles, silk_of, square_design, stages, weave, window, wire }

test "the frame comes first, then the spokes, the hub, the scaffold and the spiral" {
  var web = Web(200_000, 4)
  var weaver = Weaver(square_design(), web)
  expect stages(edit weaver, edit web) == [:frame, :spoke, :hub, :scaffold, :spiral]
  expect silk_of(web, :scaffold) == 0 and web.torn == 0
}

test "short silk widens the spiral, and leaves the frame and spokes as they were" {
  var closer: F32 = 0
  for supply in [200_000, 120_000, 80_000] {
    var web = Web(supply, 4)
    var weaver = Weaver(square_design(supply: supply), web)
    weave(edit weaver, edit web)
    expect silk_of(web, :frame) + silk_of(web, :spoke) == square_design().cost()
    expect weaver.spacing > closer * 1.2
    closer = weaver.spacing
  }
}

test "among any twigs, the web is finished with silk to spare, and is charged its true length" {
  for seed in 0..30 {
    supply = 80_000 + seed % 4 * 70_000
    frame = anchors.find(scribbles(seed), window, none) else continue
    design = Design.fitted(frame, supply, seed) else panic("too little silk")
    var web = Web(supply, frame.size)
    var weaver = Weaver(design, web)
    weave(edit weaver, edit web)
    expect not weaver.has_run_out and web.reserve > 0
    expect silk_of(web, :frame) + silk_of(web, :spoke) == design.cost()
    expect silk_of(web, :spiral) > 0 and silk_of(web, :scaffold) == 0
    for strand in web.strands {
      span =
        distance(design.place(web.knots[strand.from].spot), design.place(web.knots[strand.to].spot))
      expect (to_silk(span) - strand.length).abs() <= 1
    }
  }
}

test "the least silk finishes a web in a frame that's larger than any window allows" {
  frame = [vec2(-160, -300), vec2(160, -300), vec2(160, 300), vec2(-160, 300)]
  design = Design.fitted(frame, 80_000, each(1..=20)) else panic("too little silk")
  var web = Web(80_000, 4)
  var weaver = Weaver(design, web)
  expect stages(edit weaver, edit web) == [:frame, :spoke, :hub, :spiral]
  expect silk_of(web, :frame) + silk_of(web, :spoke) == design.cost()
  expect not weaver.has_run_out
}

test "a supply that only just covers the frame and spokes all goes to them" {
  var web = Web(square_design().cost(), 4)
  var weaver = Weaver(square_design(), web)
  expect stages(edit weaver, edit web) == [:frame, :spoke] and web.reserve == 0
}

test "in a large gap, 10 meters widens the spiral and leaves out no spoke" {
  frame = [vec2(-240, -130), vec2(240, -130), vec2(270, 135), vec2(-270, 135)]
  design = Design.fitted(frame, 100_000, 1) else panic("too little silk")
  var web = Web(100_000, 4)
  var weaver = Weaver(design, web)
  weave(edit weaver, edit web)
  expect design.spokes.size == 31
  expect not weaver.has_run_out and silk_of(web, :spiral) > 0
}

test "a frame is refused if the supply wouldn't finish even the widest spiral in it" {
  hexagon = List.filled_by(6, k => direction(F32(k) * tau / 6) * 300)
  expect Design.fitted(hexagon, 80_000, 1)?.spokes.size is none
}

test "she finishes any web that she begins, and widens the spiral before she drops a spoke" (
  seed: Int,
) {
  var rng = random.new(seed)
  (corners, size) =
    (rng.between(3, 6), vec2(F32(rng.between(100, 300)), F32(rng.between(100, 300))))
  frame = List.filled_by(corners, k => direction(F32(k) * tau / F32(corners)) * size)
  full = Design.fitted(frame, 1_000_000, seed) else panic("too little silk")
  supply = full.cost() * rng.between(50, 150) / 100
  var web = Web(supply, corners)
  fitted = Design.fitted(frame, supply, seed)
  if full.cost() < supply and Weaver(full, web).spacing < 50 { expect fitted?.spokes.size == 31 }

  var weaver = Weaver(fitted else return, web)
  weave(edit weaver, edit web)
  expect not weaver.has_run_out
  expect web.reserve >= silk_of(web, :spiral) / 3
}

// ## The rows that are asked for

fn woven(design: Design, supply: Silk, rows: Rows) -> (Weaver, Web) {
  var web = Web(supply, design.anchors.size)
  var weaver = Weaver(design, web, rows: rows)
  weave(edit weaver, edit web)
  (weaver, web)
}

// The median distance between neighboring rows, measured along the spokes in millimeters. It's a
// little over the spacing, her own too, since rows spread on the long side of a web.
fn measured_spacing(web: Web, design: Design) -> F32 {
  pegs = web.strands
    .filter(strand => strand.kind == :spiral)
    .filter_map(strand => design.peg_of(web.knots[strand.to].spot))
    .sorted_by(peg => (peg.spoke, peg.radius))
  var gaps = List<Int>()
  for k in 1..pegs.size {
    if pegs[k].spoke == pegs[k - 1].spoke { gaps.push(pegs[k].radius - pegs[k - 1].radius) }
  }

  F32(gaps.sorted()[gaps.size / 2]) / 10
}

test "the rows are as far apart as was asked, and the silk that's saved stays in the reserve" {
  (rows, millimeters) = each((Rows.five, F32(5)), (:eight, 8), (:twelve, 12), (:twenty, 20))
  (_, hers) = woven(square_design(), 200_000, :her_choice)
  (weaver, web) = woven(square_design(), 200_000, rows)
  expect weaver.spacing == millimeters
  expect 1 <= measured_spacing(web, weaver.design) / millimeters < 1.2
  expect silk_of(web, :spiral) == cost_of(Winding(weaver.design).rest(weaver.design, millimeters))
  expect web.reserve - hers.reserve == silk_of(hers, :spiral) - silk_of(web, :spiral) > 0
}

test "she grants the rows just when the spiral's share pays for them, and otherwise widens them" {
  design = square_design()
  spiral = cost_of(Winding(design).rest(design, 5))
  enough = design.cost() + cost_of(hub_mesh(design)) + (spiral * 4).ceil_div(3)
  expect woven(design, enough, :five).0.spacing == 5
  expect woven(design, enough - 1, :five).0.spacing.to_fixed(1) == "5.1"

  (weaver, web) = woven(design, 80_000, :five)
  expect weaver.spacing == woven(design, 80_000, :her_choice).0.spacing > 9
  expect 1 <= measured_spacing(web, design) / weaver.spacing < 1.2
}

test "whatever rows are asked for, the web is finished, with silk kept for repairs" (
  seed: Int,
  rows: Rows,
) {
  set_time_limit(120s)
  var rng = random.new(seed)
  supply = rng.between(80_000, if rng.below(2) == 0 { 120_000 } else { 300_000 })
  frame = anchors.find(scribbles(seed), window, none) else return
  design = Design.fitted(frame, supply, seed) else return
  (weaver, web) = woven(design, supply, rows)
  expect not weaver.has_run_out and silk_of(web, :frame) + silk_of(web, :spoke) == design.cost()
  expect web.reserve >= silk_of(web, :spiral) / 3 > 0 and silk_of(web, :scaffold) == 0
}

test "a gap with no room for rows 20 mm apart still gets a spiral, as wide as will fit" {
  (left, right, tip) = (vec2(-26, -116), vec2(26, -116), vec2(-13, 116))
  fork = [wire(left, right), wire(right, tip), wire(tip, left)]
  frame = anchors.find(fork, window, none) else panic("no frame")
  design = Design.fitted(frame, 200_000, 1) else panic("too little silk")
  expect Winding(design).rest(design, 20) == []

  (weaver, web) = woven(design, 200_000, :twenty)
  expect weaver.spacing.to_fixed(1) == "19.5"
  expect silk_of(web, :spiral) > 0 and silk_of(web, :scaffold) == 0
}

// ## Weighing the spiral after a tear

// Whether she'd lay every thread that's left, if her rows were this far apart.
fn finishes_at(take weaver: Weaver, take web: Web, spacing: F32) -> Bool {
  (weaver.spacing, weaver.has_run_out) = (spacing, false)
  weave(edit weaver, edit web)
  not weaver.has_run_out
}

// Has her plan a repair, and compares her choice with what comes of weaving on.
fn mend_and_judge(edit weaver: Weaver, edit web: Web, lost: [Strand]) {
  before = weaver.spacing
  weaver.mend(edit web, lost)
  if finishes_at(weaver, web, before) {
    expect weaver.spacing == before
  } else if finishes_at(weaver, web, 59.1) {
    expect weaver.spacing > before and finishes_at(weaver, web, weaver.spacing)
  }
}

test "after any tears, she only widens the rows if she must, and then by enough" (seed: Int) {
  set_time_limit(240s)
  tear_and_judge(seed, :her_choice)
}

test "rows that were asked for are widened after a tear just as her own are" (seed: Int) {
  set_time_limit(240s)
  tear_and_judge(seed, Rows.all[1 + seed.floor_mod(4)])
}

fn tear_and_judge(seed: Int, rows: Rows) {
  var rng = random.new(seed)
  frame = anchors.find(scribbles(seed), window, none) else return
  var web = Web(rng.between(80_000, 130_000), frame.size)
  design = Design.fitted(frame, web.supply, seed) else return
  var weaver = Weaver(design, web, rows: rows)
  for _ in 0..4 {
    weave(edit weaver, edit web, most: rng.between(1, 200))
    places = web.knots.map(knot => design.place(knot.spot))
    (center, is_scaffold_alone) = (places[rng.below(places.size)], rng.below(2) == 0)
    radius = F32(rng.between(1, if is_scaffold_alone { 150 } else { 25 }))
    lost = tearing.rip(edit web, strand => {
      distance(places[strand.to], center) < radius
        and (strand.kind == :scaffold or not is_scaffold_alone)
    })

    mend_and_judge(edit weaver, edit web, lost)
  }
}

test "as the scaffold is torn away bit by bit, she widens the rows just when she must" {
  set_time_limit(120s)
  var web = Web(110_000, 4)
  var weaver = Weaver(square_design(), web)
  while silk_of(web, :spiral) == 0 { weave(edit weaver, edit web, most: 1) }

  // Throwing silk away leaves her reserve 30 cm short of the spiral.
  planned = weaver.spacing
  waste = web.reserve - cost_of(weaver.winding.rest(weaver.design, planned)) + 3000
  expect web.lay(Strand { from: 0, to: 2, length: waste, kind: :scaffold })

  // The longest goes first, which leaves the strands by the hub. They may come back too late to
  // use.
  while web.strands.filter(strand => strand.kind == :scaffold).max_by(strand => strand.length)
      is some(longest) {
    lost = tearing.rip(edit web, strand => strand == longest)
    mend_and_judge(edit weaver, edit web, lost)
  }

  expect weaver.spacing > planned and weaver.repairs == 0
}
