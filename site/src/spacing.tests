import random
import test_tabs
import ./helpers { desktop }
import ./orb { Orb }
import ./report { Activity, Report }
import ./rows { Rows }
import ./sitting { Sitting }
import ./spiral { Winding }
import ./web { Strand }
import ./world { World, work_unseen }
import ./worlds { anywhere, drag, is_resting, orb_of }

fn spiral_of(world: World) -> List<Strand> {
  orb_of(world).web.strands.filter(strand => strand.kind == :spiral and not strand.is_repair())
}

// Whether winding on at this spacing would give this very strand.
fn would_wind(take winding: Winding, spacing: F32, strand: Strand, orb: Orb) -> Bool {
  ends = (orb.web.knots[strand.from].spot, orb.web.knots[strand.to].spot)
  while winding.advance(orb.weaver.design, spacing) is some(thread) {
    if (thread.from, thread.to) == ends { return true }
  }

  false
}

test "however it's torn, the spacing shown is her latest sticky thread's, or else her plan" (
  seed: Int,
) {
  set_time_limit(480s)
  var rng = random.new(seed), world = World(:fork, rng.between(8, 10) * 10_000, desktop)
  world.handle(:ask_for(Rows.all[rng.between(2, 4)]))
  var latest: F32? = none, set_out_from = copy orb_of(world).weaver.winding
  while not orb_of(world).is_eaten() {
    // She's often caught with a thread begun, which a tear then leaves at the old spacing.
    is_winding = Report.of(world).activity == :winding
    if rng.below(if is_winding { 40 } else { 600 }) == 0 {
      drag(edit world, :tear, [anywhere(edit rng), anywhere(edit rng)])
    }

    if is_resting(world) { world.handle(:next_morning) }
    (winding, threads) = (copy orb_of(world).weaver.winding, spiral_of(world).size)
    work_unseen(edit world, 1)
    shown = Report.of(world).shown_spacing else panic("no web")
    if spiral_of(world).size > threads {
      strand = spiral_of(world).max_by(laid => laid.laid_at_ms) else panic("no spiral")
      expect would_wind(set_out_from, shown, strand, orb_of(world))
      latest = shown
    }

    if orb_of(world).weaver.winding != winding { set_out_from = winding }
    expect shown == (latest else orb_of(world).weaver.spacing.planned)
  }

  world.step()
  expect latest is none
    or world.logbook.entries.map(entry => some(entry.figures.spacing)) == [latest]
}

// ## On the page

test "rows that she plans after a tear, and never winds, aren't shown or recorded" with test_tabs {
  set_time_limit(960s)
  var sitting = Sitting()
  sitting.set_silk(8)
  sitting.set_rows(:twenty)
  sitting.pass(460)
  sitting.drag(:tear, [(390, 505), (890, 505), (890, 230), (390, 230)])
  for activity in [Activity.patching, :spent, :eating_spokes, :fed] {
    sitting.pass_until(world => Report.of(world).activity == activity)
    expect sitting.rows_shown() == ("20 mm", "Rows 20.0 mm apart")
  }

  expect sitting.orb().weaver.spacing.planned.to_fixed(1) == "59.1"
  sitting.finish_morning()
  expect sitting.journal()[1].starts_with("Eaten Hazel hedge 1 8.00 m 20.0 mm ")
}

test "wider rows are only shown once she has finished the patch and gone on with the spiral"
    with test_tabs {
  set_time_limit(960s)
  var sitting = Sitting()
  sitting.drag(:tear, [(390, 230), (890, 230), (390, 505), (890, 505)])
  sitting.pass(200)
  expect sitting.text(".activity") == "She patches the hole from her reserve."
  expect sitting.rows_shown().1 == "Rows 3.8 mm apart"
  expect sitting.journal()[0].starts_with("Present web Hazel hedge 1 20.00 m 3.8 mm ")
  sitting.pass(400)
  expect sitting.rows_shown().1 == "Rows 5.7 mm apart"
  expect sitting.journal()[0].starts_with("Present web Hazel hedge 1 20.00 m 5.7 mm ")
}
