// Compares a web with its design: where silk can be tied, and what the frame and spokes still lack.
import ./design { Design, Thread }
import ./web { Spot, Web }

// The knot at a spot, made ready to take a strand. It's none if no twig or silk passes there.
pub fn tie_at(edit web: Web, design: Design, spot: Spot) -> Size? {
  claim if result is some(knot) { web.holds(knot) }

  if spot is :twig(anchor) and not (0 <= anchor < web.anchors) { return none }
  knot = web.knot_at(spot)
  if web.holds(knot) { return knot }

  :line(line, along) = spot else return none
  stops = stops_along(web, design, line)
  before = try stops.last_where(stop => stop.along < along)
  after = try stops.first_where(stop => stop.along > along)
  index = try web.strands.find_where(strand => {
    web.knots[strand.from].spot == before.spot and web.knots[strand.to].spot == after.spot
  })

  web.split(index, knot, along - before.along)
  knot
}

// For each of the design's lines, the stretches that have no strand.
pub fn missing(web: Web, design: Design) -> List<List<Thread>> {
  joined =
    Set.of(web.strands.map(strand => (web.knots[strand.from].spot, web.knots[strand.to].spot)))
  List.filled_by(design.lines.size, line => {
    stops = stops_along(web, design, line)
    stretches = List.filled_by(stops.size - 1, k => Thread {
      from: stops[k].spot,
      to: stops[k + 1].spot,
      length: stops[k + 1].along - stops[k].along,
      kind: design.lines[line].kind,
    })

    stretches.filter(thread => not joined.has((thread.from, thread.to)))
  })
}

data Stop { along: Int, spot: Spot }

// A line's two ends, and the knots in use between them, in order.
fn stops_along(web: Web, design: Design, line: Int) -> List<Stop> {
  whole = design.lines[line]
  var stops: List<Stop> = [
    Stop { along: 0, spot: whole.from },
    Stop { along: whole.length, spot: whole.to },
  ]
  for knot in web.knots {
    if knot.spot is :line(host, along) and host == line and knot.is_held() {
      stops.push(Stop { along, spot: knot.spot })
    }
  }

  stops.sorted_by(stop => stop.along)
}
