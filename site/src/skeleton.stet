// Compares a web with its design: where silk can be tied, and what the frame and spokes still lack.
import ./design { Design, Thread }
import ./web { Spot, Stretch, Web }

// The knot at a spot, made ready to take a strand. It's none if no twig or silk passes there.
pub fn tie_at(edit web: Web, spot: Spot) -> Size? {
  claim if result is some(knot) { web.holds(knot) }

  if spot is :twig(anchor) and not (0 <= anchor < web.anchors) { return none }
  knot = web.knot_at(spot)
  if web.holds(knot) { return knot }

  :line(line, along) = spot else return none
  for index, strand in web.strands {
    stretch = strand.stretch else continue
    if stretch.line == line and stretch.start < along < stretch.start + strand.length {
      web.split(index, knot, along - stretch.start)
      return knot
    }
  }

  none
}

// The stretches of the design's lines that have no strand, in the order that they can be laid.
pub fn missing(web: Web, design: Design) -> List<Thread> {
  var threads = List<Thread>()
  for line in 0..design.lines.size { threads.append(missing_along(web, design, line)) }
  threads
}

fn missing_along(web: Web, design: Design, line: Size) -> List<Thread> {
  laid = web.strands.filter(strand => strand.stretch?.line == line)
  var threads = List<Thread>(), start = 0
  for end in knots_along(web, line) + [design.lines[line].length] {
    thread = design.thread_along(line, start, end)
    if not laid.any(strand => strand.stretch == thread.stretch and strand.length == thread.length) {
      threads.push(thread)
    }

    start = end
  }

  threads
}

// How far along a line each knot that's in use is, in order.
fn knots_along(web: Web, line: Size) -> List<Int> {
  var stops = List<Int>()
  for knot in web.knots {
    if knot.spot is :line(host, along) and host == line and knot.is_held() { stops.push(along) }
  }

  stops.sorted()
}
