import math { tau }
import random
import shading { direction, vec2 }
import ./anchors
import ./geometry { distance }
import ./tearing
import ./helpers { scribbles, silk_of, square_design, stages, weave, window }

test "the frame comes first, then the spokes, the hub, the scaffold and the spiral" {
  var web = Web(200_000, 4)
  var weaver = Weaver(square_design(), web)
  expect stages(edit weaver, edit web) == [:frame, :spoke, :hub, :scaffold, :spiral]
  expect silk_of(web, :scaffold) == 0 and web.torn == 0
}

test "short silk widens the spiral, and leaves the frame and spokes as they were" {
  var closer: F32 = 0
  for supply in [200_000, 120_000, 80_000] {
    var web = Web(supply, 4)
    var weaver = Weaver(square_design(supply: supply), web)
    weave(edit weaver, edit web)
    expect silk_of(web, :frame) + silk_of(web, :spoke) == square_design().cost()
    expect weaver.spacing > closer * 1.2
    closer = weaver.spacing
  }
}

test "among any twigs, the web is finished with silk to spare, and is charged its true length" {
  for seed in 0..30 {
    supply = 80_000 + seed % 4 * 70_000
    frame = anchors.find(scribbles(seed), window, none) else continue
    design = Design.fitted(frame, supply, seed) else panic("too little silk")
    var web = Web(supply, frame.size)
    var weaver = Weaver(design, web)
    weave(edit weaver, edit web)
    expect not weaver.has_run_out and web.reserve > 0
    expect silk_of(web, :frame) + silk_of(web, :spoke) == design.cost()
    expect silk_of(web, :spiral) > 0 and silk_of(web, :scaffold) == 0
    for strand in web.strands {
      span =
        distance(design.place(web.knots[strand.from].spot), design.place(web.knots[strand.to].spot))
      expect (to_silk(span) - strand.length).abs() <= 1
    }
  }
}

test "the least silk finishes a web in a frame that's larger than any window allows" {
  frame = [vec2(-160, -300), vec2(160, -300), vec2(160, 300), vec2(-160, 300)]
  design = Design.fitted(frame, 80_000, each(1..=20)) else panic("too little silk")
  var web = Web(80_000, 4)
  var weaver = Weaver(design, web)
  expect stages(edit weaver, edit web) == [:frame, :spoke, :hub, :spiral]
  expect silk_of(web, :frame) + silk_of(web, :spoke) == design.cost()
  expect not weaver.has_run_out
}

test "a supply that only just covers the frame and spokes all goes to them" {
  var web = Web(square_design().cost(), 4)
  var weaver = Weaver(square_design(), web)
  expect stages(edit weaver, edit web) == [:frame, :spoke] and web.reserve == 0
}

test "in a large gap, 10 meters widens the spiral and leaves out no spoke" {
  frame = [vec2(-240, -130), vec2(240, -130), vec2(270, 135), vec2(-270, 135)]
  design = Design.fitted(frame, 100_000, 1) else panic("too little silk")
  var web = Web(100_000, 4)
  var weaver = Weaver(design, web)
  weave(edit weaver, edit web)
  expect design.spokes.size == 31
  expect not weaver.has_run_out and silk_of(web, :spiral) > 0
}

test "a frame is refused if the supply wouldn't finish even the widest spiral in it" {
  hexagon = List.filled_by(6, k => direction(F32(k) * tau / 6) * 300)
  expect Design.fitted(hexagon, 80_000, 1)?.spokes.size is none
}

test "she finishes any web that she begins, and widens the spiral before she drops a spoke" (
  seed: Int,
) {
  var rng = random.new(seed)
  (corners, size) =
    (rng.between(3, 6), vec2(F32(rng.between(100, 300)), F32(rng.between(100, 300))))
  frame = List.filled_by(corners, k => direction(F32(k) * tau / F32(corners)) * size)
  full = Design.fitted(frame, 1_000_000, seed) else panic("too little silk")
  supply = full.cost() * rng.between(50, 150) / 100
  var web = Web(supply, corners)
  fitted = Design.fitted(frame, supply, seed)
  if full.cost() < supply and Weaver(full, web).spacing < 50 { expect fitted?.spokes.size == 31 }

  var weaver = Weaver(fitted else return, web)
  weave(edit weaver, edit web)
  expect not weaver.has_run_out
  expect web.reserve >= silk_of(web, :spiral) / 3
}

// ## Weighing the spiral after a tear

// Whether she'd lay every thread that's left, if her rows were this far apart.
fn finishes_at(take weaver: Weaver, take web: Web, spacing: F32) -> Bool {
  (weaver.spacing, weaver.has_run_out) = (spacing, false)
  weave(edit weaver, edit web)
  not weaver.has_run_out
}

// Has her plan a repair, and compares her choice with what comes of weaving on.
fn mend_and_judge(edit weaver: Weaver, edit web: Web, lost: [Strand]) {
  before = weaver.spacing
  weaver.mend(edit web, lost)
  if finishes_at(weaver, web, before) {
    expect weaver.spacing == before
  } else if finishes_at(weaver, web, 59.1) {
    expect weaver.spacing > before and finishes_at(weaver, web, weaver.spacing)
  }
}

test "after any tears, she only widens the rows if she must, and then by enough" (seed: Int) {
  set_time_limit(240s)
  var rng = random.new(seed)
  frame = anchors.find(scribbles(seed), window, none) else return
  var web = Web(rng.between(80_000, 130_000), frame.size)
  design = Design.fitted(frame, web.supply, seed) else return
  var weaver = Weaver(design, web)
  for _ in 0..4 {
    weave(edit weaver, edit web, most: rng.between(1, 200))
    places = web.knots.map(knot => design.place(knot.spot))
    (center, is_scaffold_alone) = (places[rng.below(places.size)], rng.below(2) == 0)
    radius = F32(rng.between(1, if is_scaffold_alone { 150 } else { 25 }))
    lost = tearing.rip(edit web, strand => {
      distance(places[strand.to], center) < radius
        and (strand.kind == :scaffold or not is_scaffold_alone)
    })

    mend_and_judge(edit weaver, edit web, lost)
  }
}

test "as the scaffold is torn away bit by bit, she widens the rows just when she must" {
  set_time_limit(120s)
  var web = Web(110_000, 4)
  var weaver = Weaver(square_design(), web)
  while silk_of(web, :spiral) == 0 { weave(edit weaver, edit web, most: 1) }

  // Throwing silk away leaves her reserve 30 cm short of the spiral.
  planned = weaver.spacing
  waste = web.reserve - cost_of(weaver.winding.rest(weaver.design, planned)) + 3000
  expect web.lay(Strand { from: 0, to: 2, length: waste, kind: :scaffold })

  // The longest goes first, which leaves the strands by the hub. They may come back too late to
  // use.
  while web.strands.filter(strand => strand.kind == :scaffold).max_by(strand => strand.length)
      is some(longest) {
    lost = tearing.rip(edit web, strand => strand == longest)
    mend_and_judge(edit weaver, edit web, lost)
  }

  expect weaver.spacing > planned and weaver.repairs == 0
}
