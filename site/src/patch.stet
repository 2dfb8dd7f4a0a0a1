// Plans a patch. Between each pair of spokes, a zigzag darns the place where sticky rows were lost.
import ./budget
import ./design { Design, Peg, Thread, cost_of }
import ./web { Silk }

// How many stitches a patch has for each hundred rows that were lost, from the finest to the
// coarsest.
const densities = [100, 75, 55, 40, 30, 20, 10]

// A sticky thread, by the radii at which it meets `spoke` and the next one clockwise.
data Rung { spoke: Int, radius: Int, next_radius: Int, is_lost: Bool }

// The finest patch that the allowance pays for, or else the coarsest. It fits between the sticky
// threads that are still `standing`.
pub fn plan(design: Design, lost: [Thread], standing: [Thread], allowance: Silk) -> List<Thread> {
  // The patch is the one that the budget chose for this allowance, and costs what it was told.
  claim any budget.closest_affordable(costs, allowed) returned chosen {
    allowed == allowance and costs.get(chosen) == result.sum(thread => thread.length)
  }

  claim every thread in result { thread.is_crosswise(:spiral) }

  rungs = lost.map(thread => rung_of(design, thread, true))
    + standing.map(thread => rung_of(design, thread, false))
  holes = holes_among(rungs)
  choices = densities.map(density => holes.flat_map(hole => darn(design, hole, density)))
  choices[budget.closest_affordable(choices.map(threads => cost_of(threads)), allowance)]
}

fn rung_of(design: Design, thread: Thread, is_lost: Bool) -> Rung {
  (some(a), some(b)) = (design.peg_of(thread.from), design.peg_of(thread.to))
    else panic("a sticky thread isn't between spokes")
  (first, next) = if (a.spoke + 1) % design.spokes.size == b.spoke { (a, b) } else { (b, a) }
  Rung { spoke: first.spoke, radius: first.radius, next_radius: next.radius, is_lost }
}

// Each unbroken run of lost rungs between two spokes, from the hub outward.
fn holes_among(rungs: [Rung]) -> List<List<Rung>> {
  ladder = rungs.sorted_by(rung => (rung.spoke, rung.radius + rung.next_radius))
  var holes = List<List<Rung>>()
  for k, rung in ladder {
    if not rung.is_lost { continue }
    if k == 0 or not ladder[k - 1].is_lost or ladder[k - 1].spoke != rung.spoke { holes.push([]) }
    holes[holes.size - 1].push(rung)
  }

  holes
}

// The part of a spoke that borders a hole.
data Edge { spoke: Int, inner: Int, outer: Int }

fn darn(design: Design, hole: [Rung], density: Int) -> List<Thread> {
  claim every thread in result { thread.is_crosswise(:spiral) }

  (inner, outer) = (hole[0], hole[hole.size - 1])
  edges = [
    Edge { spoke: inner.spoke, inner: inner.radius, outer: outer.radius },
    Edge {
      spoke: (inner.spoke + 1) % design.spokes.size,
      inner: inner.next_radius,
      outer: outer.next_radius,
    },
  ].sorted_by(edge => edge.inner - edge.outer)

  // The longer edge comes first, and gets the odd knot.
  stitches = (hole.size * density).ceil_div(100)
  var pegs = List.filled_by(stitches + 1, k => edges[k % 2].peg(k / 2, (stitches - k % 2) / 2))

  // Working out along one pair of spokes and back along the next saves her a walk.
  if inner.spoke % 2 == 1 { pegs.reverse() }
  List.filled_by(stitches, k => design.thread(pegs[k], pegs[k + 1], :spiral))
}

fn Edge.peg(self, step: Int, steps: Int) -> Peg {
  out = if steps == 0 { (@outer - @inner) / 2 } else { (@outer - @inner) * step / steps }
  Peg { spoke: @spoke, radius: @inner + out }
}
