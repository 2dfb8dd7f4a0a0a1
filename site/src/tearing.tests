import random
import ./helpers { silk_of, square_design }
import ./loom { woven }

test "a piece that's cut free on every side falls out" {
  var loom = woven(square_design(), 200_000)
  _ = loom.tear(square_design().hub, 55, inner: 40)
  expect silk_of(loom.web, :hub) == 0 and silk_of(loom.web, :spiral) > 0
}

// ## A slow model of a tear

// Which strands should still hang, after those that were hit have gone.
fn left_hanging(take strands: List<Strand>, web: Web) -> List<Strand> {
  loop {
    var reached = List.filled_by(web.knots.size, k => web.knots[k].spot is :twig(_))
    for _ in strands {
      for strand in strands {
        if reached[strand.from] or reached[strand.to] {
          (reached[strand.from], reached[strand.to]) = (true, true)
        }
      }
    }

    sound = strands.filter(
      strand => reached[strand.from] and [strand.from, strand.to].all(end => {
        web.knots[end].spot is :twig(_)
          or strands.count(other => other.from == end or other.to == end) > 1
      })
    )

    if sound.size == strands.size { return sound }
    strands = sound
  }
}

test "a tear takes what it hits, what dangles and what's cut free, and nothing else" (seed: Int) {
  var rng = random.new(seed)
  var loom = woven(square_design(), 80_000, most: rng.below(300))
  (before, places, hub) = (loom.web, loom.places(), loom.weaver.design.hub)

  // Some strands are hit at random. A ring around the hub may cut the middle free as well.
  (percent, ring) = (rng.below(30), F32(rng.below(2) * rng.below(60)))
  var hit = List<Strand>()
  for strand in before.strands {
    is_inside = [strand.from, strand.to].map(end => (places[end] - hub).length() < ring)
    if rng.below(100) < percent or is_inside[0] != is_inside[1] { hit.push(strand) }
  }

  expected = left_hanging(before.strands.filter(strand => not hit.has(strand)), before)
  _ = rip(edit loom.web, strand => hit.has(strand))
  expect Set.of(loom.web.strands) == Set.of(expected)
}
