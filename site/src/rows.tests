import ./helpers { desktop }
import ./report { Report }
import ./world { World }
import ./worlds {
  catch_a_fly, drag, endings, finished_figures, hedge, morning_of, next_morning, orb_of, run_until,
  run_until_she_rests, strand_count,
}

fn spacing_of(world: World) -> Text {
  (Report.of(world).shown_spacing else panic("no web")).to_fixed(1)
}

fn recorded_spacings(world: World) -> List<Text> {
  world.logbook.entries.map(entry => entry.figures.spacing.to_fixed(1))
}

// Lets her finish, and checks the spacing, and the spiral and the reserve to within 10 centimeters.
fn expect_web(edit world: World, spacing: Str, spiral: Int, reserve: Int) {
  (wound, lengths) = finished_figures(edit world)
  expect wound == spacing
  expect (lengths[3] - spiral).abs() <= 10 and (lengths[6] - reserve).abs() <= 10
}

test "8 mm rows hold through a patch and the next morning, and 5 mm begins again at morning 1" {
  set_time_limit(240s)
  var world = hedge(200_000)
  world.handle(:ask_for(:eight))
  expect morning_of(world) == (1, 2000) and recorded_spacings(world) == ["3.8"]
  expect finished_figures(edit world) == ("8.0", [131, 406, 0, 476, 0, 0, 987])

  drag(edit world, :twig, [(-50, 10)])
  run_until_she_rests(edit world)
  expect orb_of(world).web.strands.any(strand => strand.kind == :spiral and strand.is_repair())
  catch_a_fly(edit world)
  _ = next_morning(edit world)
  expect endings(world) == [:blew_away, :eaten] and recorded_spacings(world) == ["3.8", "8.0"]
  expect world.morning.number == 2
    and world.morning.supply != 200_000
    and spacing_of(world) == "8.0"

  catch_a_fly(edit world)
  world.handle(:ask_for(:five))
  expect morning_of(world) == (1, 2000) and Report.of(world).put_by_centimeters == 0
  expect_web(edit world, "5.0", 780, 685)
  world.handle(:start_over(300_000))
  expect_web(edit world, "5.0", 780, 1680)
}

test "12 mm rows hold in another scene, and when she has to move or wait" {
  set_time_limit(120s)
  var world = hedge(200_000)
  world.handle(:ask_for(:twelve))
  world.handle(:choose(:fence))
  expect_web(edit world, "12.0", 290, 1195)
  drag(edit world, :gap, [(0, 0), (1, 0)])
  expect strand_count(world) == 0 and spacing_of(world) == "12.0"

  world.handle(:choose(:empty))
  world.handle(:ask_for(:eight))
  for x in [-60, 60] { drag(edit world, :wire, [(x, -60), (x, 60)]) }
  expect spacing_of(world) == "8.0"
}

test "on 12 m, 20 mm rows leave 5 m in reserve, and her own choice is about 8 mm" {
  set_time_limit(120s)
  var world = hedge(120_000)
  world.handle(:ask_for(:twenty))
  expect_web(edit world, "20.0", 170, 500)
  world.handle(:ask_for(:her_choice))
  expect spacing_of(world) == "8.1" and recorded_spacings(world) == ["7.7", "20.0"]
}

test "the figures give the wider rows that short silk or a tear leaves her, and the setting holds" {
  set_time_limit(120s)
  var world = World(:hedge, 80_000, desktop)
  world.handle(:ask_for(:five))
  expect finished_figures(edit world).0 == "17.4"

  world.handle(:start_over(160_000))
  expect spacing_of(world) == "5.0"
  run_until(edit world, now => orb_of(now).has_begun_spiral())
  drag(edit world, :tear, [(-70, -90), (70, -90), (70, 60), (-70, 60), (-70, -90)])
  run_until_she_rests(edit world)
  expect spacing_of(world) == "9.7" and world.rows == :five
  world.handle(:start_over(160_000))
  expect spacing_of(world) == "5.0" and recorded_spacings(world) == ["17.4", "9.7"]
}
