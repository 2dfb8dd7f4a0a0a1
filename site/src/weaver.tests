import math { tau }
import random
import shading { direction, vec2 }
import ./anchors
import ./geometry { distance }
import ./helpers { has_whole_skeleton, scribbles, silk_of, square_design, window, wire }
import ./loom { Loom, woven }
import ./spiral { hub_mesh }

test "the frame comes first, then the spokes, the hub, the scaffold and the spiral" {
  var loom = Loom(square_design(), 200_000)
  expect loom.stages() == [:frame, :spoke, :hub, :scaffold, :spiral]
  expect silk_of(loom.web, :scaffold) == 0 and loom.web.torn == 0
}

test "short silk widens the spiral, and leaves the frame and spokes as they were" {
  var closer: F32 = 0
  for supply in [200_000, 120_000, 80_000] {
    loom = woven(square_design(supply: supply), supply)
    expect has_whole_skeleton(loom.web, square_design())
    expect loom.weaver.spacing.planned > closer * 1.2
    closer = loom.weaver.spacing.planned
  }
}

test "among any twigs, the web is finished with silk to spare, and is charged its true length" {
  for seed in 0..30 {
    supply = 80_000 + seed % 4 * 70_000
    frame = anchors.find(scribbles(seed), window, none) else continue
    design = Design.fitted(frame, supply, seed) else panic("too little silk")
    loom = woven(design, supply)
    expect not loom.weaver.has_run_out and loom.web.reserve > 0
    expect loom.has_whole_skeleton()
    expect silk_of(loom.web, :spiral) > 0 and silk_of(loom.web, :scaffold) == 0
    for strand in loom.web.strands {
      span = distance(
        design.place(loom.web.knots[strand.from].spot),
        design.place(loom.web.knots[strand.to].spot),
      )
      expect (to_silk(span) - strand.length).abs() <= 1
    }
  }
}

test "the least silk finishes a web in a frame that's larger than any window allows" {
  frame = [vec2(-160, -300), vec2(160, -300), vec2(160, 300), vec2(-160, 300)]
  design = Design.fitted(frame, 80_000, each(1..=20)) else panic("too little silk")
  var loom = Loom(design, 80_000)
  expect loom.stages() == [:frame, :spoke, :hub, :spiral]
  expect loom.has_whole_skeleton()
  expect not loom.weaver.has_run_out
}

test "a supply that only just covers the frame and spokes all goes to them" {
  var loom = Loom(square_design(), square_design().cost())
  expect loom.stages() == [:frame, :spoke] and loom.web.reserve == 0
}

test "in a large gap, 10 meters widens the spiral and leaves out no spoke" {
  frame = [vec2(-240, -130), vec2(240, -130), vec2(270, 135), vec2(-270, 135)]
  design = Design.fitted(frame, 100_000, 1) else panic("too little silk")
  loom = woven(design, 100_000)
  expect design.spokes.size == 31
  expect not loom.weaver.has_run_out and silk_of(loom.web, :spiral) > 0
}

test "a frame is refused if the supply wouldn't finish even the widest spiral in it" {
  hexagon = List.filled_by(6, k => direction(F32(k) * tau / 6) * 300)
  expect Design.fitted(hexagon, 80_000, 1)?.spokes.size is none
}

test "she finishes any web that she begins, and widens the spiral before she drops a spoke" (
  seed: Int,
) {
  var rng = random.new(seed)
  (corners, size) =
    (rng.between(3, 6), vec2(F32(rng.between(100, 300)), F32(rng.between(100, 300))))
  frame = List.filled_by(corners, k => direction(F32(k) * tau / F32(corners)) * size)
  full = Design.fitted(frame, 1_000_000, seed) else panic("too little silk")
  supply = full.cost() * rng.between(50, 150) / 100
  fitted = Design.fitted(frame, supply, seed)
  if full.cost() < supply and Loom(full, supply).weaver.spacing.planned < 50 {
    expect fitted?.spokes.size == 31
  }

  loom = woven(fitted else return, supply)
  expect not loom.weaver.has_run_out
  expect loom.web.reserve >= silk_of(loom.web, :spiral) / 3
}

// ## The rows that are asked for

// The median distance between neighboring rows, measured along the spokes in millimeters. It's a
// little over the spacing, her own too, since rows spread on the long side of a web.
fn measured_spacing(web: Web, design: Design) -> F32 {
  pegs = web.strands
    .filter(strand => strand.kind == :spiral)
    .filter_map(strand => design.peg_of(web.knots[strand.to].spot))
    .sorted_by(peg => (peg.spoke, peg.radius))
  var gaps = List<Int>()
  for k in 1..pegs.size {
    if pegs[k].spoke == pegs[k - 1].spoke { gaps.push(pegs[k].radius - pegs[k - 1].radius) }
  }

  F32(gaps.sorted()[gaps.size / 2]) / 10
}

test "the rows are as far apart as was asked, and the silk that's saved stays in the reserve" {
  (rows, millimeters) = each((Rows.five, F32(5)), (:eight, 8), (:twelve, 12), (:twenty, 20))
  hers = woven(square_design(), 200_000).web
  loom = woven(square_design(), 200_000, rows: rows)
  expect loom.weaver.spacing.planned == millimeters
  expect 1 <= measured_spacing(loom.web, loom.weaver.design) / millimeters < 1.2
  expect silk_of(loom.web, :spiral)
    == cost_of(Winding(loom.weaver.design).rest(loom.weaver.design, millimeters))
  expect loom.web.reserve - hers.reserve == silk_of(hers, :spiral) - silk_of(loom.web, :spiral) > 0
}

test "she grants the rows just when the spiral's share pays for them, and otherwise widens them" {
  design = square_design()
  spiral = cost_of(Winding(design).rest(design, 5))
  enough = design.cost() + cost_of(hub_mesh(design)) + (spiral * 4).ceil_div(3)
  expect woven(design, enough, rows: :five).weaver.spacing.planned == 5
  expect woven(design, enough - 1, rows: :five).weaver.spacing.planned.to_fixed(1) == "5.1"

  loom = woven(design, 80_000, rows: :five)
  expect loom.weaver.spacing.planned
    == woven(design, 80_000, rows: :her_choice).weaver.spacing.planned
    > 9
  expect 1 <= measured_spacing(loom.web, design) / loom.weaver.spacing.planned < 1.2
}

test "whatever rows are asked for, the web is finished, with silk kept for repairs" (
  seed: Int,
  rows: Rows,
) {
  set_time_limit(120s)
  var rng = random.new(seed)
  supply = rng.between(80_000, if rng.below(2) == 0 { 120_000 } else { 300_000 })
  frame = anchors.find(scribbles(seed), window, none) else return
  design = Design.fitted(frame, supply, seed) else return
  loom = woven(design, supply, rows: rows)
  expect not loom.weaver.has_run_out and loom.has_whole_skeleton()
  expect loom.web.reserve >= silk_of(loom.web, :spiral) / 3 > 0
    and silk_of(loom.web, :scaffold) == 0
}

test "a gap with no room for rows 20 mm apart still gets a spiral, as wide as will fit" {
  (left, right, tip) = (vec2(-26, -116), vec2(26, -116), vec2(-13, 116))
  fork = [wire(left, right), wire(right, tip), wire(tip, left)]
  frame = anchors.find(fork, window, none) else panic("no frame")
  design = Design.fitted(frame, 200_000, 1) else panic("too little silk")
  expect Winding(design).rest(design, 20) == []

  loom = woven(design, 200_000, rows: :twenty)
  expect loom.weaver.spacing.planned.to_fixed(1) == "19.5"
  expect silk_of(loom.web, :spiral) > 0 and silk_of(loom.web, :scaffold) == 0
}
