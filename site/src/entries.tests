import random
import shading { Vec2 }
import ./helpers { desktop, silk_of }
import ./orb { Orb }
import ./rows { Rows }
import ./stroke { Tool }
import ./world { World, work_unseen }
import ./worlds { after_one_fly, catch_a_fly, drag, endings, orb_of, run_until }

test "a web that she ate and one that blew away are recorded with their own figures" {
  set_time_limit(240s)
  var world = after_one_fly()
  catch_a_fly(edit world)
  last = copy orb_of(world)
  drag(edit world, :prune, [(118, 84), (119, 84)])
  world.handle(:start_over(200_000))
  expect endings(world) == [:eaten, :blew_away]
  (first, second) = (world.logbook.entries[0].figures, world.logbook.entries[1].figures)
  expect first.spacing.to_fixed(1) == "3.8"
  expect first == Figures {
    scene: :hedge,
    morning: 1,
    supply_centimeters: 2000,
    spacing: first.spacing,
    caught: 1,
    missed: 0,
    tears: 1,
    torn_centimeters: 11,
  }

  expect (second.morning, second.supply_centimeters, second.caught) == (2, 2019, 1)
  expect second.spacing == last.weaver.spacing.planned
    and (second.torn_centimeters * 100 - last.web.torn).abs() < 100
}

test "a web that blows away is only recorded if its spiral was begun, even if that's gone again" {
  var world = World(:fork, 80_000, desktop)
  has_spiral = each(false, true)
  run_until(
    edit world,
    now => silk_of(orb_of(now).web, if has_spiral { :spiral } else { :hub }) > 0,
  )
  if each(false, true) {
    world.handle(:next_morning)
    run_until(edit world, now => orb_of(now).is_eaten())
  }

  world.handle(:choose(:fence))
  expect world.logbook.entries.map(entry => (entry.figures.scene, entry.ending))
    == if has_spiral { [(:fork, :blew_away)] } else { [] }
}

test "whatever the naturalist does, each morning has the right supply, and each web the right entry" (
  seed: Int,
) {
  set_time_limit(480s)
  var rng = random.new(seed), world = World(Scene.all[rng.below(3)], 90_000, desktop)
  var slider = 90_000, rows = Rows.her_choice, number = 1, supply = 90_000
  for _ in 0..12 {
    for _ in 0..rng.below(3) {
      (before, is_stroke) = (copy world, rng.below(2) == 0)
      if is_stroke {
        tool = [Tool.tear, :tear, :twig, :gap, :prune][rng.below(5)]
        drag(edit world, tool, [(rng.between(-130, 130), rng.between(-120, 120))])
      } else if rng.below(4) > 0 {
        world.handle(:next_morning)
      } else {
        if rng.below(2) == 0 {
          slider = rng.between(8, 10) * 10_000
          world.handle(:start_over(slider))
        } else if rng.below(2) == 0 {
          rows = Rows.all[rng.below(5)]
          world.handle(:ask_for(rows))
        } else {
          world.handle(:choose(Scene.all[rng.below(4)]))
        }

        (number, supply) = (1, slider)
      }

      is_kept = world.logbook.webs_begun > before.logbook.webs_begun
        and before.orb?.has_begun_spiral() == true
      expect_entry(world, before, if is_kept { some(Ending.blew_away) } else { none })
    }

    // She works unseen, and the world only takes one step.
    for _ in 0..rng.below(400) { work_unseen(edit world, 0.1) }

    before = copy world
    world.step()
    if before.orb is some(orb) and orb.is_eaten() {
      supply = min(max(supply - orb.web.torn + 3000 * orb.flies.caught, 80_000), 300_000)
      number += 1
      expect_entry(world, before, :eaten)
    } else {
      expect_entry(world, before, none)
    }

    expect (world.morning.number, world.morning.supply, world.rows) == (number, supply, rows)
    if world.orb is some(orb) and orb.web.torn == 0 {
      fresh = Orb(orb.weaver.design, supply, Vec2.zero(), rows: rows)
      expect Report.of(world).shown_spacing == fresh.weaver.spacing.planned
    }
  }
}

// Expects the web of a moment before to have been recorded with this ending, or else nothing.
fn expect_entry(world: World, before: World, ending: Ending?) {
  added = world.logbook.entries[before.logbook.entries.size..].map(
    entry => (some(entry.figures), entry.ending)
  )
  expect added == if ending is some(how) { [(Figures.of(Report.of(before)), how)] } else { [] }
}
