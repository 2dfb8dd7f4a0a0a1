// What the spider knows: which thread comes next, and how far the silk has to stretch.
import ./budget
import ./design { Design, Peg, Thread, cost_of, to_silk }
import ./patch
import ./rows { Rows }
import ./skeleton { follows, is_plan, keeps, owed_to_skeleton, reaches, thread_of }
import ./spacing { Spacing }
import ./spiral { Winding }
import ./web { Repair, Silk, Spot, Strand, Web }

part mending

// `queue` has all that's left to lay, in order, apart from the sticky spiral, which comes last and
// is worked out a thread at a time. `rows` is what she was asked for. `has_run_out` says that she
// had to leave a thread out. `tears` counts those that she has taken stock of, mended or not.
// `is_short` says that, when she last planned, the reserve didn't cover the frame and spokes.
pub type Weaver {
  pub readonly design: Design,
  pub readonly winding: Winding,
  pub readonly rows: Rows,
  pub readonly spacing: Spacing,
  pub readonly has_run_out: Bool = false,
  pub readonly tears: Int = 0,
  pub readonly is_short: ProofOnly<Bool> = proof_only(false),
  queue: List<Thread>,
}
  claim every thread in @queue { @design.allows(thread) }
  // The frame and spokes always come before any other silk, after a tear too.
  claim skeleton.are_in_order(@queue)

// All that the frame and spokes lack is in her queue, and the reserve covers it.
pub spec fn Weaver.is_on_course(self, web: Web) -> Bool {
  is_plan(@queue, web, @design) and owed_to_skeleton(@queue) <= web.reserve
}

spec fn silk_for(threads: [Thread]) -> Int { threads.sum(thread => thread.length) }

pub fn Weaver.new(take design: Design, web: Web, rows: Rows = :her_choice) -> Weaver {
  claim identical(result.design, old design) and not result.is_short and result.rows == rows
  claim result.spacing.wound is none and result.spacing.is_even()
  claim if result.design.lines.sum(line => line.length) <= web.reserve { result.is_on_course(web) }

  // The spiral is allowed three quarters of what the frame, the spokes and the hub leave.
  claim any Winding.spacing_for(_, _, allowance, asked) returned spacing {
    identical(result.spacing.planned, spacing)
      and asked == rows
      and allowance
        == max(
          web.reserve
            - silk_for(skeleton.missing(web, old design))
            - silk_for(spiral.hub_mesh(old design)),
          0,
        ) * 3 / 4
  }

  var queue = skeleton.missing(web, design) + spiral.hub_mesh(design)
  winding = Winding(design)
  spacing = winding.spacing_for(design, budget.for_spiral(web.reserve, cost_of(queue)), rows: rows)

  // The scaffold is borrowed from the silk that's kept for repairs, if that's enough for one.
  scaffold = spiral.scaffold(design)
  owed = cost_of(queue) + cost_of(winding.rest(design, spacing))
  if cost_of(scaffold) <= budget.spare(web.reserve, owed) { queue.append(scaffold) }

  Weaver { design, winding, rows, spacing: Spacing(spacing), queue }
}

// The strand to lay next, with a knot made ready at each end, or none if there's nothing to do.
pub fn Weaver.next(edit self, edit web: Web) -> Strand? {
  proved require follows(web, @design)
  claim follows(web, @design) and keeps(web, old web)
  claim identical(@design, old @design) and @is_short == old @is_short
  claim if old @is_on_course(web) { @is_on_course(web) }

  // The spiral is only ever worked out as she plans it, and no thread counts until it's laid.
  claim identical(@spacing.planned, old @spacing.planned)
    and identical(@spacing.wound, old @spacing.wound)
  claim before Winding.advance(_, _, spacing) { identical(spacing, old @spacing.planned) }
  claim if old @spacing.is_even() { @spacing.is_even() }

  // She neither stops nor turns to other silk until the frame and spokes are whole.
  claim if old @is_on_course(web) and result?.kind is not some(:frame | :spoke) {
    skeleton.is_whole(web, @design)
  }

  loop {
    invariant follows(web, @design) and keeps(web, old web)
    invariant every thread in @queue { @design.allows(thread) }
    invariant skeleton.are_in_order(@queue)
    invariant if old @is_on_course(web) { is_plan(@queue, web, @design) }
    invariant if old @is_on_course(web) { owed_to_skeleton(@queue) <= web.reserve }

    if @queue.is_empty() {
      @queue.push(try @winding.advance(@design, @spacing.planned))
      @spacing.queued = @spacing.planned
    }

    prove if old @is_on_course(web) and @queue[0].stretch is not none {
      reaches(web, @design, @queue[0].from) and reaches(web, @design, @queue[0].to)
    } by {
      skeleton.first_thread_can_be_tied(@queue, web, @design)
    }

    prove if old @is_on_course(web) and @queue[0].stretch is not none {
      @queue[0].length <= web.reserve
    }

    if prepare(edit web, @design, @queue[0]) is some(strand) { return strand }
    @has_run_out = true
    _ = @queue.remove(0)
  }
}

fn prepare(edit web: Web, design: Design, thread: Thread) -> Strand? {
  proved require follows(web, design)
  claim follows(web, design) and keeps(web, old web) and web.reserve == old web.reserve
  claim if result is some(strand) { strand.kind == thread.kind }
  claim if reaches(old web, design, thread.from) and reaches(old web, design, thread.to) {
    (result is none) == (thread.length > web.reserve)
  }

  if thread.length > web.reserve { return none }
  from = try skeleton.tie_at(edit web, design, thread.from)
  to = try skeleton.tie_at(edit web, design, thread.to)
  Strand {
    from,
    to,
    length: thread.length,
    kind: thread.kind,
    stretch: thread.stretch,
    repair: thread.repair,
  }
}

// Lays the strand that `next` gave.
pub fn Weaver.lay(edit self, edit web: Web, strand: Strand) {
  require thread_of(web, strand) == @queue.first()
  proved require follows(web, @design)
  claim follows(web, @design) and keeps(web, old web)
  claim identical(@design, old @design) and @is_short == old @is_short
  claim if old @is_on_course(web) { @is_on_course(web) }

  // Only the sticky spiral counts as wound, and not its patches.
  claim if strand.kind == :spiral and strand.repair is none {
    identical(@spacing.wound, some(old @spacing.queued))
  } else {
    identical(@spacing.wound, old @spacing.wound)
  }

  if not web.lay(strand) { panic("the web changed while a strand was being spun") }
  thread = @queue.remove(0)
  if thread.kind != :spiral or thread.is_repair() { return }
  @spacing.wound = @spacing.queued
  if @design.peg_of(thread.to) is some(peg) { @clear_the_way(edit web, peg) }
}

// Eats the scaffold on this spoke that the spiral's next rows would reach.
fn Weaver.clear_the_way(self, edit web: Web, reached: Peg) {
  proved require follows(web, @design)
  claim follows(web, @design) and keeps(web, old web) and web.reserve >= old web.reserve

  is_last_row = @winding.is_nearly_done(@spacing.planned)
  eat_scaffold(edit web, @design, spot => {
    peg = @design.peg_of(spot) else panic("the scaffold isn't on a spoke")
    is_last_row
      or (peg.spoke == reached.spoke
        and peg.radius > reached.radius - to_silk(@spacing.planned * 2))
  })
}

fn eat_scaffold(edit web: Web, design: Design, starts_at: fn(Spot) -> Bool) {
  proved require follows(web, design)
  claim follows(web, design) and keeps(web, old web) and web.reserve >= old web.reserve

  for index in reverse 0..web.strands.size {
    invariant follows(web, design) and keeps(web, old web) and web.reserve >= old web.reserve

    strand = web.strands[index]
    if strand.kind == :scaffold and starts_at(web.knots[strand.from].spot) { _ = web.eat(index) }
  }
}
