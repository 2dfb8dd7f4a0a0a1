// What the tests of several modules share.
import random
import shading { Camera2d, Vec2, vec2 }
import ./design { Design }
import ./layout { Viewport }
import ./orb { Orb }
import ./twigs { Twig }
import ./web { Kind, Strand, Web }

pub const window = Camera2d { top_left: vec2(-240, -150), size: vec2(480, 300) }

pub const desktop = Viewport { width: 1280, height: 800 }
pub const sideways = Viewport { width: 800, height: 380 }
pub const upright = Viewport { width: 380, height: 800 }

pub fn any_viewport(edit rng: random.Rng) -> Viewport {
  odd = Viewport { width: rng.between(320, 2000), height: rng.between(320, 1200) }
  [desktop, sideways, upright, odd, odd][rng.below(5)]
}

// Whether a place in the scene is inside the window.
pub fn is_inside(view: Camera2d, at: Vec2) -> Bool {
  0 < at.x - view.top_left.x < view.size.x and 0 < at.y - view.top_left.y < view.size.y
}

pub fn wire(from: Vec2, to: Vec2) -> Twig { Twig.drawn(:wire, [from, to]) else panic("too short") }

// A few bent twigs, scribbled anywhere in the window.
pub fn scribbles(seed: Int) -> List<Twig> {
  var rng = random.new(seed), twigs = List<Twig>()
  for _ in 0..rng.between(2, 6) {
    var stroke = List<Vec2>()
    for _ in 0..3 {
      (x, y) = rng.float32_pair()
      stroke.push(window.top_left + window.size * vec2(x, y))
    }

    if Twig.drawn(:wood, stroke) is some(twig) { twigs.push(twig) }
  }

  twigs
}

pub const square: List<Vec2> = [vec2(-100, -100), vec2(100, -100), vec2(100, 100), vec2(-100, 100)]

pub fn square_design(supply: Size = 200_000) -> Design {
  Design.fitted(square, supply, 1) else panic("too little silk")
}

pub fn silk_of(web: Web, kind: Kind) -> Int {
  web.strands.filter(strand => strand.kind == kind).sum(strand => strand.length)
}

// Whether the frame and spokes have all the silk that the design gives them.
pub fn has_whole_skeleton(web: Web, design: Design) -> Bool {
  silk_of(web, :frame) + silk_of(web, :spoke) == design.cost()
}

pub fn run_orb(edit orb: Orb, seconds: Int) {
  for _ in 0..seconds * 60 { orb.step(1.0 / 60.0, 0) }
}

// Lets her work in steps of this many seconds, with the silk held still.
pub fn work_until_she_rests(edit orb: Orb, step: F32) {
  while orb.errand is not :resting { orb.work(step, 0) }
}

pub fn middle_of(orb: Orb, strand: Strand) -> Vec2 {
  orb.sway.at(strand.from).mix(orb.sway.at(strand.to), 0.5)
}

// Makes a tiny tear in the middle of a strand.
pub fn snip(edit orb: Orb, strand: Strand, radius: F32 = 0.5) {
  _ = orb.tear(middle_of(orb, strand), radius)
}

pub fn finished_orb() -> Orb {
  var orb = Orb(square_design(), 160_000, Vec2.zero())
  work_until_she_rests(edit orb, 1.0 / 60.0)
  run_orb(edit orb, 3)
  orb
}

// How many strands have no silk that leads from them to a twig.
pub fn strands_adrift(web: Web) -> Int {
  var hangs = web.knots.map(knot => knot.spot is :twig(_)), has_spread = true
  while replace(edit has_spread, false) {
    for strand in web.strands {
      if hangs[strand.from] == hangs[strand.to] { continue }
      (hangs[strand.from], hangs[strand.to], has_spread) = (true, true, true)
    }
  }

  web.strands.count(strand => not hangs[strand.from])
}
