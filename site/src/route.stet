// Finds the spider's way along the silk.
import ./web { Web }

// The knots to pass on the way from one to another, last first, or none if no silk joins them.
pub fn between(web: Web, start: Size, goal: Size) -> List<Size>? {
  if start == goal { return [] }

  exits = exits_of(web)
  var came_from: List<Size?> = List.filled(web.knots.size, none), frontier = Heap<Step>()
  frontier.push(Step { from: start, to: start, effort: 0 }, is_easier)
  while came_from[goal] is none {
    step = try frontier.pop(is_easier)
    if came_from[step.to] is not none { continue }
    came_from[step.to] = step.from
    for exit in exits[step.to] {
      frontier.push(Step { ..exit, effort: step.effort + exit.effort }, is_easier)
    }
  }

  var knots = List<Size>(), knot = goal
  while knot != start {
    knots.push(knot)
    knot = came_from[knot] else panic("the route has a gap")
  }

  knots
}

data Step { from: Size, to: Size, effort: Int }

fn is_easier(a: Step, b: Step) -> Bool { a.effort < b.effort }

// She keeps off the sticky threads unless that's a long way around.
fn exits_of(web: Web) -> List<List<Step>> {
  var exits = List.filled(web.knots.size, List<Step>())
  for strand in web.strands {
    effort = if strand.kind == :spiral { strand.length * 2 } else { strand.length }
    exits[strand.from].push(Step { from: strand.from, to: strand.to, effort })
    exits[strand.to].push(Step { from: strand.to, to: strand.from, effort })
  }

  exits
}
