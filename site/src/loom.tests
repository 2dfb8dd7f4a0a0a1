// Helpers for tests of weaving. A loom is a weaver and her web, with no spider and no time.
import shading { Vec2 }
import ./design { Design }
import ./geometry { distance_to_segment }
import ./helpers { has_whole_skeleton }
import ./rows { Rows }
import ./tearing
import ./weaver { Weaver }
import ./web { Kind, Silk, Strand, Web }

pub data Loom { web: Web, weaver: Weaver }

pub fn Loom.new(design: Design, supply: Silk, rows: Rows = :her_choice) -> Loom {
  web = Web(supply, design.anchors.size)
  Loom { web, weaver: Weaver(design, web, rows: rows) }
}

pub fn woven(design: Design, supply: Silk, rows: Rows = :her_choice, most: Int = 100_000) -> Loom {
  var loom = Loom(design, supply, rows: rows)
  loom.weave(most: most)
  loom
}

// Lays strands until there's nothing left to do, or `most` have been laid.
pub fn Loom.weave(edit self, most: Int = 100_000) {
  for _ in 0..most {
    strand = @weaver.next(edit @web) else return
    @weaver.lay(edit @web, strand)
  }
}

// Finishes the work, and returns each run of one kind of strand that she laid.
pub fn Loom.stages(edit self) -> List<Kind> {
  var kinds = List<Kind>()
  while @weaver.next(edit @web) is some(strand) {
    if kinds.last() != strand.kind { kinds.push(strand.kind) }
    @weaver.lay(edit @web, strand)
  }

  kinds
}

pub fn Loom.has_whole_skeleton(self) -> Bool { has_whole_skeleton(@web, @weaver.design) }

pub fn Loom.places(self) -> List<Vec2> { @web.knots.map(knot => @weaver.design.place(knot.spot)) }

// Tears the strands whose nearest point is from `inner` to `outer` away from `center`.
pub fn Loom.rip(edit self, center: Vec2, outer: F32, inner: F32 = 0) -> List<Strand> {
  places = @places()
  tearing.rip(
    edit @web,
    strand => inner <= distance_to_segment(center, places[strand.from], places[strand.to]) < outer,
  )
}

// Rips a hole, and has her plan its repair.
pub fn Loom.tear(edit self, center: Vec2, outer: F32, inner: F32 = 0) -> List<Strand> {
  lost = @rip(center, outer, inner: inner)
  @weaver.mend(edit @web, lost)
  lost
}

// Throws silk away, until just this much is left.
pub fn Loom.run_down_to(edit self, reserve: Int) {
  if @web.reserve == reserve { return }
  _ = @web.lay(Strand { from: 0, to: 2, length: @web.reserve - reserve, kind: :scaffold })
  _ = @web.tear(@web.strands.size - 1)
  expect @web.reserve == reserve
}
