// What the spider knows: which thread comes next, and how far the silk has to stretch.
import ./budget
import ./design { Design, Peg, Thread, cost_of, to_silk }
import ./patch
import ./rows { Rows }
import ./skeleton { follows, is_plan, keeps, owed_to_skeleton, reaches, thread_of }
import ./spacing { Spacing }
import ./spiral { Winding }
import ./web { Repair, Silk, Spot, Strand, Web }

// `queue` has all that's left to lay, in order, apart from the sticky spiral, which comes last and
// is worked out a thread at a time. `rows` is what she was asked for. `has_run_out` says that she
// had to leave a thread out. `tears` counts those that she has taken stock of, mended or not.
// `is_short` says that, when she last planned, the reserve didn't cover the frame and spokes.
pub type Weaver {
  pub readonly design: Design,
  pub readonly winding: Winding,
  pub readonly rows: Rows,
  pub readonly spacing: Spacing,
  pub readonly has_run_out: Bool = false,
  pub readonly tears: Int = 0,
  pub readonly is_short: ProofOnly<Bool> = proof_only(false),
  queue: List<Thread>,
}
  claim every thread in @queue { @design.allows(thread) }
  // The frame and spokes always come before any other silk, after a tear too.
  claim skeleton.are_in_order(@queue)

// All that the frame and spokes lack is in her queue, and the reserve covers it.
pub spec fn Weaver.is_on_course(self, web: Web) -> Bool {
  is_plan(@queue, web, @design) and owed_to_skeleton(@queue) <= web.reserve
}

// As she'd be if she planned another spacing.
spec fn Weaver.with_plan(self, planned: F32) -> Weaver {
  Weaver { ..self, spacing: Spacing { ..@spacing, planned } }
}

spec fn silk_for(threads: [Thread]) -> Int { threads.sum(thread => thread.length) }

pub fn Weaver.new(take design: Design, web: Web, rows: Rows = :her_choice) -> Weaver {
  claim identical(result.design, old design) and not result.is_short and result.rows == rows
  claim result.spacing.wound is none and result.spacing.is_even()
  claim if result.design.lines.sum(line => line.length) <= web.reserve { result.is_on_course(web) }

  // The spiral is allowed three quarters of what the frame, the spokes and the hub leave.
  claim any Winding.spacing_for(_, _, allowance, asked) returned spacing {
    identical(result.spacing.planned, spacing)
      and asked == rows
      and allowance
        == max(
          web.reserve
            - silk_for(skeleton.missing(web, old design))
            - silk_for(spiral.hub_mesh(old design)),
          0,
        ) * 3 / 4
  }

  var queue = skeleton.missing(web, design) + spiral.hub_mesh(design)
  winding = Winding(design)
  spacing = winding.spacing_for(design, budget.for_spiral(web.reserve, cost_of(queue)), rows: rows)

  // The scaffold is borrowed from the silk that's kept for repairs, if that's enough for one.
  scaffold = spiral.scaffold(design)
  owed = cost_of(queue) + cost_of(winding.rest(design, spacing))
  if cost_of(scaffold) <= budget.spare(web.reserve, owed) { queue.append(scaffold) }

  Weaver { design, winding, rows, spacing: Spacing(spacing), queue }
}

// The strand to lay next, with a knot made ready at each end, or none if there's nothing to do.
pub fn Weaver.next(edit self, edit web: Web) -> Strand? {
  proved require follows(web, @design)
  claim follows(web, @design) and keeps(web, old web)
  claim identical(@design, old @design) and @is_short == old @is_short
  claim if old @is_on_course(web) { @is_on_course(web) }

  // The spiral is only ever worked out as she plans it, and no thread counts until it's laid.
  claim identical(@spacing.planned, old @spacing.planned)
    and identical(@spacing.wound, old @spacing.wound)
  claim before Winding.advance(_, _, spacing) { identical(spacing, old @spacing.planned) }
  claim if old @spacing.is_even() { @spacing.is_even() }

  // She neither stops nor turns to other silk until the frame and spokes are whole.
  claim if old @is_on_course(web) and result?.kind is not some(:frame | :spoke) {
    skeleton.is_whole(web, @design)
  }

  loop {
    invariant follows(web, @design) and keeps(web, old web)
    invariant every thread in @queue { @design.allows(thread) }
    invariant skeleton.are_in_order(@queue)
    invariant if old @is_on_course(web) { is_plan(@queue, web, @design) }
    invariant if old @is_on_course(web) { owed_to_skeleton(@queue) <= web.reserve }

    if @queue.is_empty() {
      @queue.push(try @winding.advance(@design, @spacing.planned))
      @spacing.queued = @spacing.planned
    }

    prove if old @is_on_course(web) and @queue[0].stretch is not none {
      reaches(web, @design, @queue[0].from) and reaches(web, @design, @queue[0].to)
    } by {
      skeleton.first_thread_can_be_tied(@queue, web, @design)
    }

    prove if old @is_on_course(web) and @queue[0].stretch is not none {
      @queue[0].length <= web.reserve
    }

    if prepare(edit web, @design, @queue[0]) is some(strand) { return strand }
    @has_run_out = true
    _ = @queue.remove(0)
  }
}

fn prepare(edit web: Web, design: Design, thread: Thread) -> Strand? {
  proved require follows(web, design)
  claim follows(web, design) and keeps(web, old web) and web.reserve == old web.reserve
  claim if result is some(strand) { strand.kind == thread.kind }
  claim if reaches(old web, design, thread.from) and reaches(old web, design, thread.to) {
    (result is none) == (thread.length > web.reserve)
  }

  if thread.length > web.reserve { return none }
  from = try skeleton.tie_at(edit web, design, thread.from)
  to = try skeleton.tie_at(edit web, design, thread.to)
  Strand {
    from,
    to,
    length: thread.length,
    kind: thread.kind,
    stretch: thread.stretch,
    repair: thread.repair,
  }
}

// Lays the strand that `next` gave.
pub fn Weaver.lay(edit self, edit web: Web, strand: Strand) {
  require thread_of(web, strand) == @queue.first()
  proved require follows(web, @design)
  claim follows(web, @design) and keeps(web, old web)
  claim identical(@design, old @design) and @is_short == old @is_short
  claim if old @is_on_course(web) { @is_on_course(web) }

  // Only the sticky spiral counts as wound, and not its patches.
  claim if strand.kind == :spiral and strand.repair is none {
    identical(@spacing.wound, some(old @spacing.queued))
  } else {
    identical(@spacing.wound, old @spacing.wound)
  }

  if not web.lay(strand) { panic("the web changed while a strand was being spun") }
  thread = @queue.remove(0)
  if thread.kind != :spiral or thread.is_repair() { return }
  @spacing.wound = @spacing.queued
  if @design.peg_of(thread.to) is some(peg) { @clear_the_way(edit web, peg) }
}

// Eats the scaffold on this spoke that the spiral's next rows would reach.
fn Weaver.clear_the_way(self, edit web: Web, reached: Peg) {
  proved require follows(web, @design)
  claim follows(web, @design) and keeps(web, old web) and web.reserve >= old web.reserve

  is_last_row = @winding.is_nearly_done(@spacing.planned)
  eat_scaffold(edit web, @design, spot => {
    peg = @design.peg_of(spot) else panic("the scaffold isn't on a spoke")
    is_last_row
      or (peg.spoke == reached.spoke
        and peg.radius > reached.radius - to_silk(@spacing.planned * 2))
  })
}

fn eat_scaffold(edit web: Web, design: Design, starts_at: fn(Spot) -> Bool) {
  proved require follows(web, design)
  claim follows(web, design) and keeps(web, old web) and web.reserve >= old web.reserve

  for index in reverse 0..web.strands.size {
    invariant follows(web, design) and keeps(web, old web) and web.reserve >= old web.reserve

    strand = web.strands[index]
    if strand.kind == :scaffold and starts_at(web.knots[strand.from].spot) { _ = web.eat(index) }
  }
}

// ## Repairs

// Plans again after a tear. The frame and spokes come first, then the patch, and then whatever she
// was doing, with the spiral spaced wider if it no longer fits.
pub fn Weaver.mend(edit self, edit web: Web, lost: [Strand]) {
  proved require follows(web, @design)
  claim follows(web, @design) and keeps(web, old web) and identical(@design, old @design)
  claim identical((@spacing.wound, @spacing.queued), (old @spacing.wound, old @spacing.queued))
  claim if lost.is_empty() {
    identical(self, old self) and identical(web, old web)
  } else {
    @is_short == (skeleton.missing(old web, @design).sum(thread => thread.length) > web.reserve)
      and (@is_short or @is_on_course(web))
  }

  // The patch is only allowed half of what her other threads leave.
  claim every patch.plan(_, _, _, allowance) returned darning {
    allowance == max(web.reserve - (silk_for(@queue) - silk_for(darning)), 0) / 2
  }

  // Whatever was torn, the rows only change if she couldn't finish them as they were, and she never
  // settles on rows that she can't finish while there are wider ones.
  claim if not lost.is_empty() and @with_plan(old @spacing.planned).can_finish(web) {
    identical(@spacing.planned, old @spacing.planned)
  }

  claim lost.is_empty() or @can_finish(web) or spiral.wider_than(@spacing.planned) is none
  claim lost.is_empty()
    or (Weaver.weigh_spiral called and not (@spacing.planned < old @spacing.planned))

  if lost.is_empty() { return }
  if not is_a_tear(lost) {
    @replan_skeleton(web)
    return @weigh_spiral(web)
  }

  @tears += 1
  holes = threads_of(web, lost) + @queue.filter(thread => thread.is_repair())
  lines = @skeleton_to_lay(web)
  mesh = @as_repair(holes.filter(thread => thread.kind == :hub))
  proof skeleton.other_silk_can_follow(lines, mesh, web, @design)
  first = lines + mesh
  var last = @queue.filter(thread => not thread.is_repair() and not thread.kind.is_skeleton())

  // When silk is very short, she does without a scaffold.
  if (cost_of(first) + cost_of(last)) * 2 > web.reserve {
    last.retain(thread => thread.kind != :scaffold)
    eat_scaffold(edit web, @design, _ => true)
  }

  darning = patch.plan(
    @design,
    holes.filter(thread => thread.kind == :spiral),
    threads_of(web, web.strands.filter(strand => strand.kind == :spiral)),
    budget.for_patch(web.reserve, cost_of(first) + cost_of(last)),
  )

  stitches = @as_repair(darning)
  proof skeleton.plan_stands(first, web, old web, @design)
  proof skeleton.other_silk_can_follow(first, stitches, web, @design)
  proof skeleton.other_silk_can_follow(first + stitches, last, web, @design)
  @queue = first + stitches + last
  @is_short = proof_only(owed_to_skeleton(@queue) > web.reserve)
  @weigh_spiral(web)
}

// Takes stock of a tear that she won't mend, since she's eating the web.
pub fn Weaver.leave_unmended(edit self, lost: [Strand]) {
  claim identical(self, Weaver { ..old self, tears: @tears })

  if is_a_tear(lost) { @tears += 1 }
}

// Losing some scaffold doesn't count.
fn is_a_tear(lost: [Strand]) -> Bool { lost.any(strand => strand.kind != :scaffold) }

// Widens the rows if she couldn't otherwise finish them.
fn Weaver.weigh_spiral(edit self, web: Web) {
  proved require follows(web, @design)
  claim identical(self, (old self).with_plan(@spacing.planned))
  claim if old @can_finish(web) { identical(self, old self) }
  claim @can_finish(web) or spiral.wider_than(@spacing.planned) is none
  claim not (@spacing.planned < old @spacing.planned)

  // The spiral is then allowed three quarters of what her other threads leave, with the scaffold
  // counted as hers.
  claim old @can_finish(web)
    or any Winding.spacing_for(_, _, allowance, rows) returned closest {
      not (@spacing.planned < closest)
        and rows == :her_choice
        and allowance == max(web.reserve + scaffold_in(web, @queue) - silk_for(@queue), 0) * 3 / 4
    }

  // She goes no wider than that if she can finish it.
  claim every Winding.spacing_for(_, _, _, _) returned closest {
    if closest > old @spacing.planned and @with_plan(closest).can_finish(web) {
      identical(@spacing.planned, closest)
    }
  }

  if @can_finish(web) { return }
  allowance = budget.for_spiral(web.reserve + scaffold_in(web, @queue), cost_of(@queue))
  @spacing.planned = max(@spacing.planned, @winding.spacing_for(@design, allowance))

  // The scaffold nearest the hub may come back too late to use.
  while not @can_finish(web) and spiral.wider_than(@spacing.planned) is some(wider) {
    @spacing.planned = wider
  }
}

// The silk in the scaffold, whether it's laid or still to lay.
fn scaffold_in(web: Web, queue: [Thread]) -> Silk {
  web.strands.filter(strand => strand.kind == :scaffold).sum(strand => strand.length)
    + cost_of(queue.filter(thread => thread.kind == :scaffold))
}

// Whether she has the silk for the rest of the spiral, after her other threads. If that depends on
// how soon the scaffold comes back, she rehearses the work on a copy of the web.
fn Weaver.can_finish(self, web: Web) -> Bool {
  proved require follows(web, @design)

  (cost, owed) = (cost_of(@winding.rest(@design, @spacing.planned)), cost_of(@queue))
  if cost <= budget.spare(web.reserve, owed) { return true }
  if cost > budget.spare(web.reserve + scaffold_in(web, @queue), owed) { return false }

  var trial = Weaver { ..self, has_run_out: false }, woven = copy web
  while trial.next(edit woven) is some(strand) { trial.lay(edit woven, strand) }
  not trial.has_run_out
}

// A torn scaffold isn't mended, but it may have held a knot that she meant to tie a spoke to.
fn Weaver.replan_skeleton(edit self, web: Web) {
  claim identical(@design, old @design) and (@is_short or @is_on_course(web))
  claim @is_short == (skeleton.missing(web, @design).sum(thread => thread.length) > web.reserve)

  lines = @skeleton_to_lay(web)
  others = @queue.filter(thread => not thread.kind.is_skeleton())
  proof skeleton.other_silk_can_follow(lines, others, web, @design)
  @queue = lines + others
  @is_short = proof_only(owed_to_skeleton(@queue) > web.reserve)
}

// A line is laid whole, so anything that's missing from one she has laid before is a repair.
fn Weaver.skeleton_to_lay(self, web: Web) -> List<Thread> {
  claim is_plan(result, web, @design)
  claim owed_to_skeleton(result) == skeleton.missing(web, @design).sum(thread => thread.length)

  laid = @design.lines.size
    - @queue.count(thread => not thread.is_repair() and thread.kind.is_skeleton())
  skeleton.missing(web, @design).map(thread => {
    is_repair = thread.stretch is some(stretch) and stretch.line < laid
    Thread { ..thread, repair: if is_repair { @latest_repair() } else { none } }
  })
}

// There's none until the first tear.
fn Weaver.latest_repair(self) -> Repair? { Repair.of(@tears) }

fn Weaver.as_repair(self, threads: [Thread]) -> List<Thread> {
  claim silk_for(result) == silk_for(threads)

  threads.map(thread => Thread { ..thread, repair: @latest_repair() })
}

// These need no stretch, since the frame and spokes are planned afresh from the design.
fn threads_of(web: Web, strands: [Strand]) -> List<Thread> {
  claim every thread in result { thread.stretch is none }

  strands.map(strand => Thread { ..thread_of(web, strand), stretch: none })
}
