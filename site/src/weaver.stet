// What the spider knows: which thread comes next, and how far the silk has to stretch.
import ./budget
import ./design { Design, Peg, Thread, cost_of, to_silk }
import ./skeleton
import ./spiral { Winding }
import ./web { Strand, Web }

// `queue` has all that's left to lay, in order, apart from the sticky spiral, which comes last and
// is worked out a thread at a time. `has_run_out` says that she had to leave a thread out.
pub type Weaver {
  pub readonly design: Design,
  pub readonly winding: Winding,
  pub readonly spacing: F32,
  pub readonly has_run_out: Bool = false,
  queue: List<Thread>,
}

pub fn Weaver.new(take design: Design, web: Web) -> Weaver {
  var queue = skeleton.missing(web, design).flat_map(threads => threads) + spiral.hub_mesh(design)
  winding = Winding(design)
  spacing = winding.spacing_for(design, budget.for_spiral(web.reserve, cost_of(queue)))

  // The scaffold is borrowed from the silk that's kept for repairs, if that's enough for one.
  scaffold = spiral.scaffold(design)
  owed = cost_of(queue) + cost_of(winding.rest(design, spacing))
  if cost_of(scaffold) <= budget.spare(web.reserve, owed) { queue.append(scaffold) }

  Weaver { design, winding, spacing, queue }
}

// The strand to lay next, with a knot made ready at each end, or none if there's nothing to do.
pub fn Weaver.next(edit self, edit web: Web) -> Strand? {
  loop {
    if @queue.is_empty() { @queue.push(try @winding.advance(@design, @spacing)) }
    if prepare(edit web, @design, @queue[0]) is some(strand) { return strand }
    @has_run_out = true
    _ = @queue.remove(0)
  }
}

fn prepare(edit web: Web, design: Design, thread: Thread) -> Strand? {
  if thread.length > web.reserve { return none }
  from = try skeleton.tie_at(edit web, design, thread.from)
  to = try skeleton.tie_at(edit web, design, thread.to)
  Strand { from, to, length: thread.length, kind: thread.kind, repair: thread.repair }
}

// Lays the strand that `next` gave.
pub fn Weaver.lay(edit self, edit web: Web, strand: Strand) {
  if not web.lay(strand) { panic("the web changed while a strand was being spun") }
  thread = @queue.remove(0)
  if thread.kind == :spiral and thread.repair == 0 and @design.peg_of(thread.to) is some(peg) {
    @eat_scaffold(edit web, peg)
  }
}

// Eats the scaffold on this spoke that the spiral's next rows would reach.
fn Weaver.eat_scaffold(self, edit web: Web, reached: Peg) {
  is_last_row = @winding.is_nearly_done(@spacing)
  for index in reverse 0..web.strands.size {
    if web.strands[index].kind != :scaffold { continue }
    peg = @design.peg_of(web.knots[web.strands[index].from].spot) else continue
    is_in_the_way =
      peg.spoke == reached.spoke and peg.radius > reached.radius - to_silk(@spacing * 2)
    if is_in_the_way or is_last_row { _ = web.eat(index) }
  }
}
