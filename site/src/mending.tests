import random
import shading { Vec2, vec2 }
import ./anchors
import ./geometry { depth_inside, distance, distance_to_segment }
import ./helpers { scribbles, silk_of, square_design, window }
import ./loom { Loom, woven }
import ./route
import ./tearing

fn is_stitch(strand: Strand) -> Bool { strand.is_repair() and strand.kind == :spiral }

fn stitches_in(loom: Loom) -> Int { loom.web.strands.count(is_stitch) }

test "a hole is patched from the reserve, where it was torn" {
  var loom = woven(square_design(), 200_000)
  (reserve, center) = (loom.web.reserve, vec2(30, 40))
  lost = loom.tear(center, 15)
  loom.weave()

  (repair, places) = (loom.web.strands.filter(strand => strand.repair == 1), loom.places())
  expect loom.has_whole_skeleton()
  expect stitches_in(loom) == lost.count(strand => strand.kind == :spiral) > 10
  expect loom.web.reserve == reserve - repair.sum(strand => strand.length)
  expect repair.all(
    strand => distance_to_segment(center, places[strand.from], places[strand.to]) < 30
  )
}

test "a patch is coarser when the reserve is low" {
  var loom = woven(square_design(), 120_000)
  lost = loom.tear(vec2(0, 45), 38)
  loom.weave()
  expect loom.has_whole_skeleton()
  expect 0 < stitches_in(loom) < lost.count(strand => strand.kind == :spiral) * 3 / 4
}

test "a patch gets half of what's spare, once the spokes and her next thread are paid for" {
  var loom = woven(square_design(), 200_000, most: 600)
  interrupted = loom.weaver.next(edit loom.web) else panic("she has finished")
  lost = loom.rip(vec2(0, 75), 15)
  spokes = lost.filter(strand => strand.kind == :spoke).sum(strand => strand.length)
  finest = patch_for(loom, lost, loom.web.reserve)
  expect interrupted.kind == :spiral and spokes > 0

  enough = spokes + interrupted.length + finest * 2
  expect patch_for(loom, lost, enough) == finest
  expect 0 < patch_for(loom, lost, enough - 1) < finest
}

test "patches grow coarser by degrees, and all but the coarsest fit half of what's spare" {
  var loom = woven(square_design(), 200_000)
  lost = loom.rip(vec2(0, 45), 38)
  spokes = lost.filter(strand => strand.kind == :spoke).sum(strand => strand.length)
  finest = patch_for(loom, lost, loom.web.reserve)
  var finer = finest
  for percent in [90, 60, 45, 33] {
    allowance = finest * percent / 100
    cost = patch_for(loom, lost, spokes + allowance * 2)
    expect allowance / 2 < cost <= allowance and cost < finer
    finer = cost
  }

  // However little is allowed, a hole still gets the coarsest patch if the reserve covers that.
  coarsest = coarsest_patch(loom, lost)
  expect patch_for(loom, lost, spokes + coarsest) == coarsest > 0
}

test "when she can't pay for both, the coarsest patch comes before the rest of the spiral" {
  var loom = woven(square_design(), 200_000, most: 600)
  _ = tearing.rip(edit loom.web, strand => strand.kind == :scaffold)
  lost = loom.rip(vec2(0, 75), 15)
  spokes = lost.filter(strand => strand.kind == :spoke).sum(strand => strand.length)
  coarsest = coarsest_patch(loom, lost)
  expect not loom.weaver.winding.rest(loom.weaver.design, loom.weaver.spacing.planned).is_empty()
  expect patch_for(loom, lost, spokes + coarsest) == coarsest > 0
}

fn coarsest_patch(loom: Loom, lost: [Strand]) -> Int {
  rows = [lost, loom.web.strands].map(strands => {
    strands.filter(strand => strand.kind == :spiral).map(strand => thread_of(loom.web, strand))
  })

  cost_of(patch.plan(loom.weaver.design, rows[0], rows[1], 0))
}

// The silk that she would darn a hole with, if she had this reserve.
fn patch_for(take loom: Loom, lost: [Strand], reserve: Int) -> Int {
  loom.run_down_to(reserve)
  loom.weaver.mend(edit loom.web, lost)
  loom.weave()
  loom.web.strands.filter(is_stitch).sum(strand => strand.length)
}

test "a second tear doesn't make her forget the patch that she was making" {
  whole = woven(square_design(), 200_000)
  for strands_laid in [0, 2, 12] {
    var loom = copy whole
    first = loom.tear(vec2(-45, 30), 15)
    loom.weave(most: strands_laid)
    expect stitches_in(loom) < first.count(strand => strand.kind == :spiral)

    second = loom.tear(vec2(45, 30), 15)
    loom.weave()
    expect loom.has_whole_skeleton()
    expect stitches_in(loom) == (first + second).count(strand => strand.kind == :spiral)
  }
}

test "a torn hub is knitted again after its spokes and before the patch, even if she's interrupted" {
  var loom = woven(square_design(), 200_000)
  mesh = silk_of(loom.web, :hub)
  _ = loom.tear(square_design().hub, 28)
  expect mesh > 0 and silk_of(loom.web, :hub) == 0
  if each(false, true) { _ = loom.tear(vec2(45, 50), 10) }

  expect loom.stages() == [:spoke, :hub, :spiral]
  expect silk_of(loom.web, :hub) == mesh
  expect loom.web.strands.all(strand => strand.kind != :hub or strand.is_repair())
}

test "a line that's laid again is a repair, and one that she hadn't reached isn't" {
  var loom = woven(square_design(), 200_000, most: 2)
  expect loom.tear(vec2(0, -100), 5).size == 1
  loom.weave()
  expect loom.has_whole_skeleton()
  expect loom.web.strands.filter(strand => strand.is_repair()).sum(strand => strand.length) == 2000
}

test "a torn scaffold isn't mended" {
  var loom = woven(square_design(), 200_000, most: 200)
  index = loom.web.strands.find_where(strand => strand.kind == :scaffold) else panic("no scaffold")
  lost = loom.web.tear(index)
  loom.weaver.mend(edit loom.web, lost)
  loom.weave()
  expect loom.weaver.tears == 0 and loom.web.strands.all(strand => not strand.is_repair())
}

test "her last silk goes to the spokes, even if she has to eat the scaffold for it" {
  var loom = woven(square_design(), 200_000, most: 400)
  lost = loom.rip(vec2(0, 30), 15)
  needed = square_design().cost() - silk_of(loom.web, :frame) - silk_of(loom.web, :spoke)
  expect silk_of(loom.web, :scaffold) > needed > 0
  loom.run_down_to(0)
  loom.weaver.mend(edit loom.web, lost)
  loom.weave()
  expect loom.has_whole_skeleton()
}

test "losing every spoke before the spiral is wound costs the spiral, and not the spokes" {
  var loom = woven(square_design(), 110_000, most: 60)
  planned = loom.weaver.spacing.planned
  _ = loom.tear(square_design().hub, 30)
  loom.weave()
  expect loom.has_whole_skeleton() and not loom.weaver.has_run_out
  expect loom.weaver.spacing.planned > planned * 1.3 and silk_of(loom.web, :spiral) > 0
}

test "with too little left to mend a ruined web, she runs out" {
  var loom = woven(square_design(), 90_000)
  _ = loom.tear(vec2(0, 0), 500)
  loom.weave()
  expect loom.weaver.has_run_out and silk_of(loom.web, :frame) > 0
}

fn crosses(a: Strand, b: Strand, places: [Vec2]) -> Bool {
  (from, to) = (places[a.from], places[a.to])
  (one, other) = (depth_inside(places[b.from], from, to), depth_inside(places[b.to], from, to))
  min(one, other) < -0.05 and max(one, other) > 0.05
}

test "through tears at any moment, all silk hangs from a twig, and no sticky threads cross" {
  for seed in 0..20 {
    var rng = random.new(seed), loom = woven(square_design(), 90_000 + seed * 5000, most: 0)
    for _ in 0..10 {
      loom.weave(most: rng.below(20 + seed * 15))
      (x, y) = rng.float32_pair()
      _ = loom.tear(vec2(x, y) * 200 - 100, F32(rng.between(2, 25)))
      twigs = List.filled_by(4, anchor => loom.web.knot_at(:twig(anchor)))
      for strand in rng.sample(loom.web.strands, 10) {
        expect twigs.any(twig => route.between(loom.web, strand.from, twig) is not none)
      }
    }

    loom.weave()
    expect loom.has_whole_skeleton() or (loom.weaver.has_run_out and loom.web.reserve < 2000)
    (sticky, places) = (loom.web.strands.filter(strand => strand.kind == :spiral), loom.places())
    expect not sticky.any(a => sticky.any(b => crosses(a, b, places) and crosses(b, a, places)))
  }
}

// ## Weighing the spiral after a tear

// Whether she'd lay every thread that's left, if her rows were this far apart.
fn finishes_at(take loom: Loom, spacing: F32) -> Bool {
  (loom.weaver.spacing.planned, loom.weaver.has_run_out) = (spacing, false)
  loom.weave()
  not loom.weaver.has_run_out
}

// Has her plan a repair, and compares her choice with what comes of weaving on.
fn mend_and_judge(edit loom: Loom, lost: [Strand]) {
  before = loom.weaver.spacing.planned
  loom.weaver.mend(edit loom.web, lost)
  if finishes_at(loom, before) {
    expect loom.weaver.spacing.planned == before
  } else if finishes_at(loom, 59.1) {
    expect loom.weaver.spacing.planned > before and finishes_at(loom, loom.weaver.spacing.planned)
  }
}

test "after any tears, she only widens the rows if she must, and then by enough" (seed: Int) {
  set_time_limit(240s)
  tear_and_judge(seed, :her_choice)
}

test "rows that were asked for are widened after a tear just as her own are" (seed: Int) {
  set_time_limit(240s)
  tear_and_judge(seed, Rows.all[1 + seed.floor_mod(4)])
}

fn tear_and_judge(seed: Int, rows: Rows) {
  var rng = random.new(seed)
  frame = anchors.find(scribbles(seed), window, none) else return
  supply = rng.between(80_000, 130_000)
  design = Design.fitted(frame, supply, seed) else return
  var loom = Loom(design, supply, rows: rows)
  for _ in 0..4 {
    loom.weave(most: rng.between(1, 200))
    places = loom.places()
    (center, is_scaffold_alone) = (places[rng.below(places.size)], rng.below(2) == 0)
    radius = F32(rng.between(1, if is_scaffold_alone { 150 } else { 25 }))
    lost = tearing.rip(edit loom.web, strand => {
      distance(places[strand.to], center) < radius
        and (strand.kind == :scaffold or not is_scaffold_alone)
    })

    mend_and_judge(edit loom, lost)
  }
}

test "as the scaffold is torn away bit by bit, she widens the rows just when she must" {
  set_time_limit(120s)
  var loom = Loom(square_design(), 110_000)
  while silk_of(loom.web, :spiral) == 0 { loom.weave(most: 1) }

  // Throwing silk away leaves her reserve 30 cm short of the spiral.
  planned = loom.weaver.spacing.planned
  waste = loom.web.reserve - cost_of(loom.weaver.winding.rest(loom.weaver.design, planned)) + 3000
  expect loom.web.lay(Strand { from: 0, to: 2, length: waste, kind: :scaffold })

  // The longest goes first, which leaves the strands by the hub. They may come back too late to
  // use.
  while loom.web.strands.filter(strand => strand.kind == :scaffold).max_by(strand => strand.length)
      is some(longest) {
    lost = tearing.rip(edit loom.web, strand => strand == longest)
    mend_and_judge(edit loom, lost)
  }

  expect loom.weaver.spacing.planned > planned and loom.weaver.tears == 0
}
