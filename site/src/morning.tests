import ./helpers { desktop, middle_of, silk_of }
import ./orb { Flies }
import ./report { Report }
import ./stroke { Tool }
import ./world { World, poke }
import ./worlds {
  after_one_fly, between_two_twigs, catch_a_fly, drag, finish_morning, hedge, morning_of,
  next_morning, orb_of, run_until, run_until_she_rests,
}

test "left alone in the hedge, a web on 8 m catches 3 of 8 flies, and one on 20 m 17 of 18" {
  set_time_limit(240s)
  (supply, caught, missed) = each((80_000, 3, 5), (200_000, 17, 1))
  var world = hedge(supply)
  run_until(edit world, now => now.quiet_seconds > 24)
  expect (orb_of(world).flies.caught, orb_of(world).flies.missed) == (caught, missed)
}

test "left alone, insects wear the web out, and she eats it and begins the next morning's" {
  set_time_limit(120s)
  var world = World(:fork, 80_000, desktop)
  last = finish_morning(edit world)
  expect last.weaver.tears > 3 and world.time < 1200.0
  expect world.orb?.web.reserve == max(80_000 - last.web.torn + 3000 * last.flies.caught, 80_000)
}

test "an untorn web that caught nothing gives her the same supply again, between the same twigs" {
  set_time_limit(120s)
  var world = hedge(120_000)
  run_until_she_rests(edit world)
  last = next_morning(edit world)
  expect last.web.reserve == 120_000
    and world.morning.supply == 120_000
    and world.morning.number == 2
  expect orb_of(world).weaver.design.anchors == last.weaver.design.anchors
  expect world.litter.wisps.is_empty()
}

test "a fly adds 0.30 m to the next morning's supply, and another scene begins at morning 1" {
  set_time_limit(120s)
  var world = after_one_fly()
  expect morning_of(world) == (2, 2019) and orb_of(world).flies == Flies {}
  world.handle(:choose(:fork))
  expect morning_of(world) == (1, 2000) and orb_of(world).web.reserve == 200_000
}

test "after the usual wait, she eats a web that she can't mend" {
  set_time_limit(240s)

  // The silk sways a little differently after the page's head start, so a little less is torn.
  (has_head_start, torn, supply) = each((false, 464, 2046), (true, 460, 2050))
  var world = if has_head_start { hedge(200_000) } else { World(:hedge, 200_000, desktop) }
  run_until(edit world, now => Report.of(now).activity == :spent)
  run_until(edit world, now => now.quiet_seconds > 24.9)
  expect orb_of(world).meal is none
  for _ in 0..12 { world.step() }
  expect orb_of(world).meal is not none
  last = finish_morning(edit world)
  expect last.flies == Flies { caught: 17, missed: 1 } and (last.web.torn + 50) / 100 == torn
  expect morning_of(world) == (2, supply) and orb_of(world).flies == Flies {}
}

test "a spoke that's torn as she eats isn't mended, and is lost from the next morning's supply" {
  var world = World(:hedge, 200_000, desktop)
  run_until(edit world, now => silk_of(orb_of(now).web, :spoke) > 15_000)
  world.handle(:next_morning)
  for _ in 0..60 { world.step() }
  spoke = orb_of(world).web.strands
      .filter(strand => strand.kind == :spoke)
      .max_by(strand => strand.length)
    else panic("no spoke")
  poke(edit world, middle_of(orb_of(world), spoke))
  torn = orb_of(world).web.torn
  run_until(edit world, now => {
    expect orb_of(now).web.strands.all(strand => not strand.is_repair())
    orb_of(now).is_eaten()
  })

  // Asking again changes nothing.
  expect next_morning(edit world).weaver.tears == 1
  expect torn >= spoke.length
    and (world.morning.number, world.morning.supply) == (2, 200_000 - torn)
  expect orb_of(world).meal is none
}

test "when she begins to eat, insects leave, and only a fly that was stuck is missed" {
  set_time_limit(120s)
  var world = hedge(200_000)
  moment = each("nearing", "stuck", "half eaten")
  run_until(edit world, now => now.insects.any(insect => match insect.fate {
    :nearing(_) => moment == "nearing"
    :stuck(_, _, bitten) => moment == "stuck" or bitten > 0.5
    else => false
  }))

  for _ in 0..2 { world.handle(:next_morning) }
  expect world.insects.map(insect => insect.fate) == [:leaving]
  last = finish_morning(edit world)
  expect last.flies == Flies { caught: 0, missed: if moment == "nearing" { 0 } else { 1 } }
  expect world.visits == 1 and morning_of(world) == (2, 2000)
}

test "if she has to move, even as she eats, the morning begins again and its catch is forfeit" {
  set_time_limit(240s)
  var before = after_one_fly()
  catch_a_fly(edit before)
  for is_eating in [false, true] {
    if is_eating {
      before.handle(:next_morning)
      before.skip(8)
    }

    for (tool, path) in [
      (Tool.prune, [(118, 84), (119, 84)]),
      (Tool.twig, [(60, -100), (60, 100)]),
      (Tool.gap, [(0, 0), (1, 0)]),
    ] {
      var world = copy before
      drag(edit world, tool, path)
      expect world.morning == before.morning and orb_of(world).flies == Flies {}
      expect orb_of(world).meal is none and orb_of(world).web.reserve == before.morning.supply
      world.handle(:start_over(200_000))
      expect morning_of(world) == (1, 2000)
    }
  }
}

test "the marked gap lasts, and if she has nowhere to build, the morning and its supply wait" {
  var world = between_two_twigs()
  drag(edit world, :twig, [(140, 60), (140, -60)])
  drag(edit world, :gap, [(65, 0), (100, -40), (135, 0), (100, 40)])
  world.skip(10)
  drag(edit world, :tear, [(100, 0)])
  torn = next_morning(edit world).web.torn
  expect torn > 0 and 80 < orb_of(world).weaver.design.hub.x < 120

  drag(edit world, :prune, [(140, 0)])
  world.handle(:next_morning)
  world.skip(60)
  expect world.orb is none and world.morning.number == 2
  drag(edit world, :twig, [(140, 60), (140, -60)])
  expect world.morning.number == 2 and orb_of(world).web.reserve == 120_000 - torn
}
