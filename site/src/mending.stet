// How she plans again after a tear.
part of weaver

// The frame and spokes come first, then the patch, and then whatever she was doing, with the spiral
// spaced wider if it no longer fits.
pub fn Weaver.mend(edit self, edit web: Web, lost: [Strand]) {
  proved require follows(web, @design)
  claim follows(web, @design) and keeps(web, old web) and identical(@design, old @design)
  claim identical((@spacing.wound, @spacing.queued), (old @spacing.wound, old @spacing.queued))
  claim if lost.is_empty() {
    identical(self, old self) and identical(web, old web)
  } else {
    @is_short == (skeleton.missing(old web, @design).sum(thread => thread.length) > web.reserve)
      and (@is_short or @is_on_course(web))
  }

  // The patch is only allowed half of what her other threads leave.
  claim every patch.plan(_, _, _, allowance) returned darning {
    allowance == max(web.reserve - (silk_for(@queue) - silk_for(darning)), 0) / 2
  }

  // Whatever was torn, the rows only change if she couldn't finish them as they were, and she never
  // settles on rows that she can't finish while there are wider ones.
  claim if not lost.is_empty() and @with_plan(old @spacing.planned).can_finish(web) {
    identical(@spacing.planned, old @spacing.planned)
  }

  claim lost.is_empty() or @can_finish(web) or spiral.wider_than(@spacing.planned) is none
  claim lost.is_empty()
    or (Weaver.weigh_spiral called and not (@spacing.planned < old @spacing.planned))

  if lost.is_empty() { return }
  @count_tear(lost)

  // A torn scaffold isn't mended, but it may have held a knot that she meant to tie a spoke to.
  lines = @skeleton_to_lay(web)
  others = if is_a_tear(lost) {
    @plan_repair(edit web, lost, cost_of(lines))
  } else {
    @queue.filter(thread => not thread.kind.is_skeleton())
  }

  proof skeleton.plan_stands(lines, web, old web, @design)
  proof skeleton.other_silk_can_follow(lines, others, web, @design)
  @queue = lines + others
  @is_short = proof_only(owed_to_skeleton(@queue) > web.reserve)
  @weigh_spiral(web)
}

// This is all that she does about a tear while she's eating the web.
pub fn Weaver.count_tear(edit self, lost: [Strand]) {
  claim identical(self, Weaver { ..old self, tears: @tears })

  if is_a_tear(lost) { @tears += 1 }
}

// Losing some scaffold doesn't count.
fn is_a_tear(lost: [Strand]) -> Bool { lost.any(strand => strand.kind != :scaffold) }

// ## What to lay

// A line is laid whole, so anything that's missing from one she has laid before is a repair.
fn Weaver.skeleton_to_lay(self, web: Web) -> List<Thread> {
  claim is_plan(result, web, @design)
  claim owed_to_skeleton(result) == skeleton.missing(web, @design).sum(thread => thread.length)

  laid = @design.lines.size
    - @queue.count(thread => not thread.is_repair() and thread.kind.is_skeleton())
  skeleton.missing(web, @design).map(thread => {
    is_repair = thread.stretch is some(stretch) and stretch.line < laid
    Thread { ..thread, repair: if is_repair { @latest_repair() } else { none } }
  })
}

// Whether none of them is part of the frame or a spoke.
spec fn are_crosswise(threads: [Thread]) -> Bool {
  every thread in threads {
    thread.stretch is none and thread.kind is not :frame | :spoke
  }
}

// All that follows the frame and spokes, which take `for_skeleton`: the hub's mesh, the patch, and
// her unfinished work. A repair that she hadn't finished is planned again with this one.
fn Weaver.plan_repair(self, edit web: Web, lost: [Strand], for_skeleton: Silk) -> List<Thread> {
  proved require follows(web, @design)
  claim follows(web, @design) and keeps(web, old web)
  claim are_crosswise(result)

  holes = threads_of(web, lost) + @queue.filter(thread => thread.is_repair())
  mesh = @as_repair(holes.filter(thread => thread.kind == :hub))
  owed = for_skeleton + cost_of(mesh)
  unfinished = @unfinished_work(edit web, owed)
  stitches = @darn(web, holes, budget.for_patch(web.reserve, owed + cost_of(unfinished)))
  mesh + stitches + unfinished
}

// The first weaving that's still queued, apart from the frame and spokes. If that and what's `owed`
// would take over half of the reserve, she does without a scaffold, and eats what there is of it.
fn Weaver.unfinished_work(self, edit web: Web, owed: Silk) -> List<Thread> {
  proved require follows(web, @design)
  claim follows(web, @design) and keeps(web, old web)
  claim are_crosswise(result)

  var threads = @queue.filter(thread => not thread.is_repair() and not thread.kind.is_skeleton())
  if (owed + cost_of(threads)) * 2 > web.reserve {
    threads.retain(thread => thread.kind != :scaffold)
    eat_scaffold(edit web, @design, _ => true)
  }

  threads
}

// A patch for the holes in the sticky spiral.
fn Weaver.darn(self, web: Web, holes: [Thread], allowance: Silk) -> List<Thread> {
  claim are_crosswise(result)

  lost = holes.filter(thread => thread.kind == :spiral)
  standing = threads_of(web, web.strands.filter(strand => strand.kind == :spiral))
  @as_repair(patch.plan(@design, lost, standing, allowance))
}

// There's none until the first tear.
fn Weaver.latest_repair(self) -> Repair? { Repair.of(@tears) }

fn Weaver.as_repair(self, threads: [Thread]) -> List<Thread> {
  claim silk_for(result) == silk_for(threads)

  threads.map(thread => Thread { ..thread, repair: @latest_repair() })
}

// These need no stretch, since the frame and spokes are planned afresh from the design.
fn threads_of(web: Web, strands: [Strand]) -> List<Thread> {
  claim every thread in result { thread.stretch is none }

  strands.map(strand => Thread { ..thread_of(web, strand), stretch: none })
}

// ## Weighing the spiral

// As she'd be if she planned another spacing.
spec fn Weaver.with_plan(self, planned: F32) -> Weaver {
  Weaver { ..self, spacing: Spacing { ..@spacing, planned } }
}

// Widens the rows if she couldn't otherwise finish them.
fn Weaver.weigh_spiral(edit self, web: Web) {
  proved require follows(web, @design)
  claim identical(self, (old self).with_plan(@spacing.planned))
  claim if old @can_finish(web) { identical(self, old self) }
  claim @can_finish(web) or spiral.wider_than(@spacing.planned) is none
  claim not (@spacing.planned < old @spacing.planned)

  // The spiral is then allowed three quarters of what her other threads leave, with the scaffold
  // counted as hers.
  claim old @can_finish(web)
    or any Winding.spacing_for(_, _, allowance, rows) returned closest {
      not (@spacing.planned < closest)
        and rows == :her_choice
        and allowance == max(web.reserve + scaffold_in(web, @queue) - silk_for(@queue), 0) * 3 / 4
    }

  // She goes no wider than that if she can finish it.
  claim every Winding.spacing_for(_, _, _, _) returned closest {
    if closest > old @spacing.planned and @with_plan(closest).can_finish(web) {
      identical(@spacing.planned, closest)
    }
  }

  if @can_finish(web) { return }
  allowance = budget.for_spiral(web.reserve + scaffold_in(web, @queue), cost_of(@queue))
  @spacing.planned = max(@spacing.planned, @winding.spacing_for(@design, allowance))

  // The scaffold nearest the hub may come back too late to use.
  while not @can_finish(web) and spiral.wider_than(@spacing.planned) is some(wider) {
    @spacing.planned = wider
  }
}

// The silk in the scaffold, whether it's laid or still to lay.
fn scaffold_in(web: Web, queue: [Thread]) -> Silk {
  web.strands.filter(strand => strand.kind == :scaffold).sum(strand => strand.length)
    + cost_of(queue.filter(thread => thread.kind == :scaffold))
}

// Whether she has the silk for the rest of the spiral, after her other threads. If that depends on
// how soon the scaffold comes back, she rehearses the work on a copy of the web.
fn Weaver.can_finish(self, web: Web) -> Bool {
  proved require follows(web, @design)

  (cost, owed) = (cost_of(@winding.rest(@design, @spacing.planned)), cost_of(@queue))
  if cost <= budget.spare(web.reserve, owed) { return true }
  if cost > budget.spare(web.reserve + scaffold_in(web, @queue), owed) { return false }

  var trial = Weaver { ..self, has_run_out: false }, woven = copy web
  while trial.next(edit woven) is some(strand) { trial.lay(edit woven, strand) }
  not trial.has_run_out
}
