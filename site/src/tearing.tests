import random
import shading { Vec2, vec2 }
import ./geometry { depth_inside, distance_to_segment }
import ./helpers { silk_of, square_design, weave }
import ./route
import ./weaver { Weaver }

type Loom { web: Web, weaver: Weaver }

fn woven(supply: Size, most: Int = 100_000) -> Loom {
  var web = Web(supply)
  var weaver = Weaver(square_design(), web)
  weave(edit weaver, edit web, most: most)
  Loom { web, weaver }
}

// Tears the strands whose nearest point is from `inner` to `outer` away from `center`.
fn Loom.tear(edit self, center: Vec2, outer: F32, inner: F32 = 0) -> List<Strand> {
  places = @places()
  lost = rip(
    edit @web,
    strand => inner <= distance_to_segment(center, places[strand.from], places[strand.to]) < outer,
  )
  @weaver.mend(edit @web, lost)
  lost
}

fn Loom.places(self) -> List<Vec2> { @web.knots.map(knot => @weaver.design.place(knot.spot)) }

fn Loom.finish(edit self) { weave(edit @weaver, edit @web) }

fn Loom.has_whole_skeleton(self) -> Bool {
  silk_of(@web, :frame) + silk_of(@web, :spoke) == @weaver.design.cost()
}

fn Loom.stitches(self) -> Int {
  @web.strands.count(strand => strand.repair > 0 and strand.kind == :spiral)
}

test "a hole is patched from the reserve, where it was torn" {
  var loom = woven(200_000)
  (reserve, center) = (loom.web.reserve, vec2(30, 40))
  lost = loom.tear(center, 15)
  loom.finish()

  (patch, places) = (loom.web.strands.filter(strand => strand.repair == 1), loom.places())
  expect loom.has_whole_skeleton()
  expect loom.stitches() == lost.count(strand => strand.kind == :spiral) > 10
  expect loom.web.reserve == reserve - patch.sum(strand => strand.length)
  expect patch.all(
    strand => distance_to_segment(center, places[strand.from], places[strand.to]) < 30
  )
}

test "a patch is coarser when the reserve is low" {
  var loom = woven(120_000)
  lost = loom.tear(vec2(0, 45), 38)
  loom.finish()
  expect loom.has_whole_skeleton()
  expect 0 < loom.stitches() < lost.count(strand => strand.kind == :spiral) * 3 / 4
}

test "a piece that's cut free on every side falls out" {
  var loom = woven(200_000)
  _ = loom.tear(square_design().hub, 55, inner: 40)
  expect silk_of(loom.web, :hub) == 0 and silk_of(loom.web, :spiral) > 0
}

test "losing every spoke before the spiral is wound costs the spiral, and not the spokes" {
  var loom = woven(110_000, most: 60)
  planned = loom.weaver.spacing
  _ = loom.tear(square_design().hub, 30)
  loom.finish()
  expect loom.has_whole_skeleton() and not loom.weaver.has_run_out
  expect loom.weaver.spacing > planned * 1.3 and silk_of(loom.web, :spiral) > 0
}

test "with too little left to mend a ruined web, she runs out" {
  var loom = woven(90_000)
  _ = loom.tear(vec2(0, 0), 500)
  loom.finish()
  expect loom.weaver.has_run_out and silk_of(loom.web, :frame) > 0
}

fn crosses(a: Strand, b: Strand, places: [Vec2]) -> Bool {
  (from, to) = (places[a.from], places[a.to])
  (one, other) = (depth_inside(places[b.from], from, to), depth_inside(places[b.to], from, to))
  min(one, other) < -0.05 and max(one, other) > 0.05
}

test "through tears at any moment, all silk hangs from a twig, and no sticky threads cross" {
  for seed in 0..20 {
    var rng = random.new(seed), loom = woven(90_000 + seed * 5000, most: 0)
    for _ in 0..10 {
      weave(edit loom.weaver, edit loom.web, most: rng.below(20 + seed * 15))
      (x, y) = rng.float32_pair()
      _ = loom.tear(vec2(x, y) * 200 - 100, F32(rng.between(2, 25)))
      twigs = List.filled_by(4, anchor => loom.web.knot_at(:twig(anchor)))
      for strand in rng.sample(loom.web.strands, 10) {
        expect twigs.any(twig => route.between(loom.web, strand.from, twig) is not none)
      }
    }

    loom.finish()
    expect loom.has_whole_skeleton() or (loom.weaver.has_run_out and loom.web.reserve < 2000)
    (sticky, places) = (loom.web.strands.filter(strand => strand.kind == :spiral), loom.places())
    expect not sticky.any(a => sticky.any(b => crosses(a, b, places) and crosses(b, a, places)))
  }
}
