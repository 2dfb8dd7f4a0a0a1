// Compares a web with its design: where silk can be tied, and what the frame and spokes still lack.
import ./design { Design, Thread }
import ./web { Spot, Strand, Stretch, Web, covers, still_hold }

// ## What it means for the frame and spokes to be whole

pub spec fn has_silk_at(strands: [Strand], line: Int, along: Int) -> Bool {
  any strand in strands { covers(strand.stretch, strand.length, line, along) }
}

// Silk covers each of the design's lines from end to end.
pub spec fn is_whole(web: Web, design: Design) -> Bool {
  every line in 0..design.lines.size {
    every along in 0..design.lines[line].length { has_silk_at(web.strands, line, along) }
  }
}

// Every strand of the frame and spokes is really tied where its stretch says.
pub spec fn follows(web: Web, design: Design) -> Bool {
  web.anchors == design.anchors.size
    and every strand in web.strands { design.allows(thread_of(web, strand)) }
}

pub fn thread_of(web: Web, strand: Strand) -> Thread {
  Thread {
    from: web.knots[strand.from].spot,
    to: web.knots[strand.to].spot,
    length: strand.length,
    kind: strand.kind,
    stretch: strand.stretch,
    repair: strand.repair,
  }
}

// The web has every knot, and all of the frame and spokes, that it had before.
pub spec fn keeps(web: Web, before: Web) -> Bool {
  web.anchors == before.anchors
    and web.supply == before.supply
    and web.torn == before.torn
    and still_hold(web.knots, before.knots)
    and every line: Int {
      every along: Int {
        if has_silk_at(before.strands, line, along) { has_silk_at(web.strands, line, along) }
      }
    }
}

pub spec fn has_knot_at(web: Web, spot: Spot) -> Bool {
  any knot in web.knots { knot.spot == spot and knot.is_held() }
}

// A twig or some silk passes this spot of the design.
pub spec fn reaches(web: Web, design: Design, spot: Spot) -> Bool {
  has_knot_at(web, spot)
    or (design.has(spot)
      and if spot is :line(line, along) { has_silk_at(web.strands, line, along) })
}

// ## Tying on

// The knot at a spot, made ready to take a strand. It's none if no twig or silk passes there.
// Only the claims need the design.
pub fn tie_at(edit web: Web, design: Design, spot: Spot) -> Size? {
  claim if result is some(knot) { web.holds(knot) and web.knots[knot].spot == spot }
  claim keeps(web, old web) and web.reserve == old web.reserve
  claim if follows(old web, design) { follows(web, design) }
  claim if follows(old web, design) and reaches(old web, design, spot) { result is not none }

  if spot is :twig(anchor) and not (0 <= anchor < web.anchors) { return none }
  knot = web.knot_at(spot)
  if web.holds(knot) { return knot }

  :line(line, along) = spot else return none
  for index, strand in web.strands {
    stretch = strand.stretch else continue
    if stretch.line == line and stretch.start < along < stretch.start + strand.length {
      web.split(index, knot, along - stretch.start)
      return knot
    }
  }

  none
}

// ## What's left to lay

pub spec fn has_thread_for(threads: [Thread], line: Int, along: Int) -> Bool {
  any thread in threads { covers(thread.stretch, thread.length, line, along) }
}

// Every part of the design's first `count` lines is either in the web or among the threads.
pub spec fn complete(threads: [Thread], web: Web, design: Design, count: Int) -> Bool {
  every line in 0..min(count, design.lines.size) {
    every along in 0..design.lines[line].length {
      has_silk_at(web.strands, line, along) or has_thread_for(threads, line, along)
    }
  }
}

// Where a thread stops partway along its own line, there's a knot to tie it to.
pub spec fn has_knots_for(web: Web, thread: Thread) -> Bool {
  if thread.stretch is some(part) {
    (if thread.from is :line(line, _) and line == part.line { has_knot_at(web, thread.from) })
      and (if thread.to is :line(line, _) and line == part.line { has_knot_at(web, thread.to) })
  }
}

// The frame and spokes come line by line, before any other silk.
pub spec fn are_in_order(threads: [Thread]) -> Bool {
  every later in 0..threads.size {
    every earlier in 0..later {
      may_precede(threads[earlier].stretch, threads[later].stretch)
    }
  }
}

pub spec fn may_precede(earlier: Stretch?, later: Stretch?) -> Bool {
  if later is some(second) { earlier is some(first) and first.line <= second.line }
}

// Laying these threads in turn would make the frame and spokes whole, given the silk.
pub spec fn is_plan(threads: [Thread], web: Web, design: Design) -> Bool {
  opaque
  complete(threads, web, design, design.lines.size)
    and are_in_order(threads)
    and every thread in threads { design.allows(thread) and has_knots_for(web, thread) }
}

pub spec fn owed_to_skeleton(threads: [Thread]) -> Int {
  threads.sum(thread => if thread.stretch is none { 0 } else { thread.length })
}

pub proof fn other_silk_can_follow(plan: [Thread], others: [Thread], web: Web, design: Design) {
  require is_plan(plan, web, design)
  require every thread in others {
    thread.stretch is none and thread.kind is not :frame | :spoke
  }

  claim is_plan(plan + others, web, design)
  claim owed_to_skeleton(plan + others) == owed_to_skeleton(plan)
}

pub proof fn plan_stands(plan: [Thread], web: Web, before: Web, design: Design) {
  require is_plan(plan, before, design) and keeps(web, before)
  claim is_plan(plan, web, design)
}

// The first thread hangs from twigs, from its own line or from earlier ones.
pub proof fn first_thread_can_be_tied(threads: [Thread], web: Web, design: Design) {
  require is_plan(threads, web, design) and threads.size > 0 and threads[0].stretch is not none
  claim reaches(web, design, threads[0].from) and reaches(web, design, threads[0].to)
}

// The stretches of the design's lines that have no strand, in the order that they can be laid.
pub fn missing(web: Web, design: Design) -> List<Thread> {
  claim complete(result, web, design, design.lines.size) and are_in_order(result)
  claim every thread in result { design.allows(thread) and thread.stretch is not none }
  claim every thread in result { has_knots_for(web, thread) }
  claim result.sum(thread => thread.length) <= design.lines.sum(line => line.length)

  var threads = List<Thread>()
  for line in 0..design.lines.size {
    invariant every thread in threads {
      design.allows(thread) and thread.stretch is some(part) and part.line < line
    }

    invariant threads.sum(thread => thread.length)
      <= design.lines[..line].sum(whole => whole.length)

    threads.append(missing_along(web, design, line))
  }

  threads
}

fn missing_along(web: Web, design: Design, line: Size) -> List<Thread> {
  require line < design.lines.size
  claim every along in 0..design.lines[line].length {
    has_silk_at(web.strands, line, along) or has_thread_for(result, line, along)
  }

  claim every thread in result { design.allows(thread) and thread.stretch?.line == line }
  claim every thread in result { has_knots_for(web, thread) }
  claim result.sum(thread => thread.length) <= design.lines[line].length

  laid = web.strands.filter(strand => strand.stretch?.line == line)
  ends = knots_along(web, line) + [design.lines[line].length]
  var threads = List<Thread>(), start = 0
  for k, end in ends {
    invariant every along in 0..start {
      has_silk_at(web.strands, line, along) or has_thread_for(threads, line, along)
    }

    invariant threads.sum(found => found.length) <= start
    invariant start == if k == 0 { 0 } else { ends[k - 1] }

    thread = design.thread_along(line, start, end)
    if not laid.any(strand => strand.stretch == thread.stretch and strand.length == thread.length) {
      threads.push(thread)
    }

    start = end
  }

  threads
}

// How far along a line each knot that's in use is, in order.
fn knots_along(web: Web, line: Size) -> List<Int> {
  claim every along in result { has_knot_at(web, :line(line, along)) }

  var stops = List<Int>()
  for knot in web.knots {
    if knot.spot is :line(host, along) and host == line and knot.is_held() { stops.push(along) }
  }

  stops.sorted()
}
