// What the spider knows: which thread comes next, and how far the silk has to stretch.
import ./budget
import ./design { Design, Peg, Thread, cost_of, to_silk }
import ./patch
import ./skeleton
import ./spiral { Winding }
import ./web { Spot, Strand, Web }

// `queue` has all that's left to lay, in order, apart from the sticky spiral, which comes last and
// is worked out a thread at a time. `has_run_out` says that she had to leave a thread out.
pub type Weaver {
  pub readonly design: Design,
  pub readonly winding: Winding,
  pub readonly spacing: F32,
  pub readonly has_run_out: Bool = false,
  pub readonly repairs: Int = 0,
  queue: List<Thread>,
}

pub fn Weaver.new(take design: Design, web: Web) -> Weaver {
  var queue = skeleton.missing(web, design) + spiral.hub_mesh(design)
  winding = Winding(design)
  spacing = winding.spacing_for(design, budget.for_spiral(web.reserve, cost_of(queue)))

  // The scaffold is borrowed from the silk that's kept for repairs, if that's enough for one.
  scaffold = spiral.scaffold(design)
  owed = cost_of(queue) + cost_of(winding.rest(design, spacing))
  if cost_of(scaffold) <= budget.spare(web.reserve, owed) { queue.append(scaffold) }

  Weaver { design, winding, spacing, queue }
}

// The strand to lay next, with a knot made ready at each end, or none if there's nothing to do.
pub fn Weaver.next(edit self, edit web: Web) -> Strand? {
  loop {
    if @queue.is_empty() { @queue.push(try @winding.advance(@design, @spacing)) }
    if prepare(edit web, @design, @queue[0]) is some(strand) { return strand }
    @has_run_out = true
    _ = @queue.remove(0)
  }
}

fn prepare(edit web: Web, design: Design, thread: Thread) -> Strand? {
  if thread.length > web.reserve { return none }
  from = try skeleton.tie_at(edit web, design, thread.from)
  to = try skeleton.tie_at(edit web, design, thread.to)
  Strand {
    from,
    to,
    length: thread.length,
    kind: thread.kind,
    stretch: thread.stretch,
    repair: thread.repair,
  }
}

// Lays the strand that `next` gave.
pub fn Weaver.lay(edit self, edit web: Web, strand: Strand) {
  if not web.lay(strand) { panic("the web changed while a strand was being spun") }
  thread = @queue.remove(0)
  if thread.kind == :spiral and thread.repair == 0 and @design.peg_of(thread.to) is some(peg) {
    @clear_the_way(edit web, peg)
  }
}

// Eats the scaffold on this spoke that the spiral's next rows would reach.
fn Weaver.clear_the_way(self, edit web: Web, reached: Peg) {
  is_last_row = @winding.is_nearly_done(@spacing)
  eat_scaffold(edit web, spot => {
    peg = @design.peg_of(spot) else panic("the scaffold isn't on a spoke")
    is_last_row
      or (peg.spoke == reached.spoke and peg.radius > reached.radius - to_silk(@spacing * 2))
  })
}

fn eat_scaffold(edit web: Web, starts_at: fn(Spot) -> Bool) {
  for index in reverse 0..web.strands.size {
    strand = web.strands[index]
    if strand.kind == :scaffold and starts_at(web.knots[strand.from].spot) { _ = web.eat(index) }
  }
}

// ## Repairs

// Plans again after a tear. The frame and spokes come first, then the patch, and then whatever she
// was doing, with the spiral spaced wider if it no longer fits.
pub fn Weaver.mend(edit self, edit web: Web, lost: [Strand]) {
  if lost.all(strand => strand.kind == :scaffold) { return }

  @repairs += 1
  holes = threads_of(web, lost) + @queue.filter(thread => thread.repair > 0)
  first = @skeleton_to_lay(web) + @as_repair(holes.filter(thread => thread.kind == :hub))
  var last = @queue.filter(thread => thread.repair == 0 and not thread.kind.is_skeleton())

  // When silk is very short, she does without a scaffold.
  if cost_of(first + last) * 2 > web.reserve {
    last.retain(thread => thread.kind != :scaffold)
    eat_scaffold(edit web, _ => true)
  }

  darning = patch.plan(
    @design,
    holes.filter(thread => thread.kind == :spiral),
    threads_of(web, web.strands.filter(strand => strand.kind == :spiral)),
    budget.for_patch(web.reserve, cost_of(first + last)),
  )

  @queue = first + @as_repair(darning) + last
  if cost_of(@winding.rest(@design, @spacing)) > budget.spare(web.reserve, cost_of(@queue)) {
    @spacing = @winding.spacing_for(@design, budget.for_spiral(web.reserve, cost_of(@queue)))
  }
}

// A line is laid whole, so anything that's missing from one she has laid before is a repair.
fn Weaver.skeleton_to_lay(self, web: Web) -> List<Thread> {
  laid =
    @design.lines.size - @queue.count(thread => thread.repair == 0 and thread.kind.is_skeleton())
  skeleton.missing(web, @design).map(thread => {
    is_repair = thread.stretch is some(stretch) and stretch.line < laid
    Thread { ..thread, repair: if is_repair { @repairs } else { 0 } }
  })
}

fn Weaver.as_repair(self, threads: [Thread]) -> List<Thread> {
  threads.map(thread => Thread { ..thread, repair: @repairs })
}

fn threads_of(web: Web, strands: [Strand]) -> List<Thread> {
  strands.map(strand => skeleton.thread_of(web, strand))
}
