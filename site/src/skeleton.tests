import random
import ./design { cost_of }
import ./helpers { silk_of, square_design }
import ./loom { woven }

test "nothing can be tied to an anchor that the design doesn't have" {
  var web = Web(1000, 4)
  for anchor in -1..=4 {
    expect (tie_at(edit web, square_design(), :twig(anchor)) is none) == (anchor is -1 | 4)
  }
}

test "what's missing and what's standing add up to the frame and spokes" (seed: Int) {
  design = square_design()
  var rng = random.new(seed)
  var web = woven(design, 80_000, most: rng.below(300)).web
  for _ in 0..20 {
    expect cost_of(missing(web, design)) + silk_of(web, :frame) + silk_of(web, :spoke)
      == design.cost()
    if not web.strands.is_empty() { _ = web.tear(rng.below(web.strands.size)) }
  }
}
