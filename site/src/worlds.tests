// Helpers for tests that play in a World, with no page around it.
import random
import shading { Vec2, vec2 }
import ./entries { Ending }
import ./helpers { desktop }
import ./orb { Orb }
import ./report { Report }
import ./stroke { Tool }
import ./web { Silk }
import ./world { World }

// ## Worlds to start from

pub fn between_two_twigs() -> World {
  var world = World(:empty, 120_000, desktop)
  drag(edit world, :twig, [(-60, 90), (-60, -90)])
  expect world.orb is none
  drag(edit world, :wire, [(60, 90), (200, 0), (60, -90)])
  world.skip(15)
  world
}

// The hedge as the page opens it.
pub fn hedge(supply: Silk) -> World {
  var world = World(:hedge, supply, desktop)
  world.skip(80)
  world
}

// Morning 2 in the hedge, after a morning on 20 m that caught one fly.
pub fn after_one_fly() -> World {
  var world = hedge(200_000)
  run_until_she_rests(edit world)
  reserve = orb_of(world).web.reserve
  catch_a_fly(edit world)
  expect morning_of(world) == (1, 2000) and orb_of(world).web.reserve == reserve
  expect (next_morning(edit world).web.torn + 50) / 100 == 11
  world
}

// ## Using the tools

// Drags a tool through places in the scene.
pub fn drag(edit world: World, tool: Tool, path: [(Int, Int)]) {
  places = path.map(point => in_window(world, to_vec(point)))
  world.handle(:press(tool, places[0]))
  for place in places[1..] { world.handle(:move(place)) }
  world.handle(:release)
}

pub fn anywhere(edit rng: random.Rng) -> (Int, Int) {
  (rng.between(-250, 250), rng.between(-150, 150))
}

// Where a place in the scene is in the window, as the page would give it.
pub fn in_window(world: World, at: Vec2) -> Vec2 {
  (at - world.camera.view.top_left) / world.camera.view.size
}

pub fn to_vec(point: (Int, Int)) -> Vec2 { vec2(F32(point.0), F32(point.1)) }

// ## Letting time pass

pub fn run_until(edit world: World, has_happened: fn(World) -> Bool) {
  for _ in 0..30 * 60 * 60 {
    if has_happened(world) { return }
    world.step()
  }

  panic("it didn't happen in half an hour")
}

pub fn run_until_she_rests(edit world: World) { run_until(edit world, is_resting) }

// This is quicker, since she works unseen, but it only looks every so many seconds.
pub fn skip_until_she_rests(edit world: World, seconds: Int) {
  while not is_resting(world) { world.skip(seconds) }
}

pub fn catch_a_fly(edit world: World) {
  run_until(edit world, now => orb_of(now).flies.caught == 1)
}

// Lets the morning run to its end, and returns its web as that last was.
pub fn finish_morning(edit world: World) -> Orb {
  run_until(edit world, now => orb_of(now).is_eaten())
  last = copy orb_of(world)
  world.step()
  last
}

pub fn next_morning(edit world: World) -> Orb {
  world.handle(:next_morning)
  finish_morning(edit world)
}

// Lets her finish, and returns the rows' spacing and the centimeters in each row of the notebook.
pub fn finished_figures(edit world: World) -> (Text, List<Int>) {
  skip_until_she_rests(edit world, 8)
  report = Report.of(world)
  (
    (report.shown_spacing else panic("no web")).to_fixed(1),
    report.shares.map(share => share.centimeters),
  )
}

// ## Reading a world

pub fn is_resting(world: World) -> Bool { world.orb?.errand is some(:resting) }

pub fn orb_of(world: World) -> read Orb { world.orb else panic("no web") }

pub fn strand_count(world: World) -> Int { world.orb?.web.strands.size else 0 }

// The morning's number, and its supply in centimeters.
pub fn morning_of(world: World) -> (Int, Int) {
  (world.morning.number, (world.morning.supply + 50) / 100)
}

pub fn endings(world: World) -> List<Ending> { world.logbook.entries.map(entry => entry.ending) }

pub fn is_tied_to_every_twig(world: World) -> Bool {
  frame = orb_of(world).weaver.design.anchors
  world.scenery.twigs.all(twig => frame.any(anchor => twig.joints.has(anchor)))
}
