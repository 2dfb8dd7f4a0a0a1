import random
import ./helpers { desktop }
import ./worlds { anywhere, between_two_twigs, drag, finished_figures, strand_count }

test "a web is begun as soon as there's a gap, and a wire is pulled straight" {
  world = between_two_twigs()
  expect strand_count(world) > 20
  expect world.scenery.twigs[1].joints.all(joint => joint.x == 60)
}

test "a twig that's out of the way leaves the web up, and one that runs through it doesn't" {
  var world = between_two_twigs()
  drag(edit world, :twig, [(-60, 0), (-100, -20)])
  expect strand_count(world) > 20
  drag(edit world, :twig, [(-60, 40), (60, 60)])
  expect world.orb is not none and strand_count(world) == 0
}

// Whether she leaves a square frame when a wire is stretched this far below it.
fn moves_for_wire(below: Int) -> Bool {
  var world = World(:empty, 120_000, desktop)
  for x in [-60, 60] { drag(edit world, :wire, [(x, -60), (x, 60)]) }
  world.skip(5)
  expect strand_count(world) > 0
  drag(edit world, :wire, [(-60, 60 + below), (60, 60 + below)])
  expect world.orb is not none
  strand_count(world) == 0
}

test "she moves for a frame that's a fifth larger, but not for a tenth" {
  expect moves_for_wire(24)
  expect not moves_for_wire(12)
}

test "marking a gap moves the web there" {
  var world = between_two_twigs()
  drag(edit world, :twig, [(140, 60), (140, -60)])
  drag(edit world, :gap, [(65, 0), (100, -40), (135, 0), (100, 40)])
  expect world.orb is some(orb) and 80 < orb.weaver.design.hub.x < 120
}

test "a new supply or a new scene begins a whole new web, and a new scene forgets the gap" {
  var world = between_two_twigs()
  world.handle(:start_over(90_000))
  expect world.morning.supply == 90_000 and world.orb?.web.reserve == 90_000

  drag(edit world, :gap, [(200, 0)])
  expect world.gap is not none and world.orb is none
  world.handle(:choose(:fork))
  expect world.scenery.twigs == Scene.fork.twigs() and world.gap is none
  expect world.orb?.web.reserve == 90_000
}

test "a fly goes free when its web is taken down" {
  var world = World(:fork, 200_000, desktop)
  while not world.insects.any(insect => insect.fate is :stuck(..)) { world.skip(2) }
  world.handle(:choose(:empty))
  expect world.insects.map(insect => insect.fate) == [:leaving]
}

test "whatever the naturalist does, every anchor is on a twig that's still there" {
  set_time_limit(120s)
  for seed in 0..12 {
    var rng = random.new(seed), world = World(Scene.all[seed % 4], 80_000 + seed * 20_000, desktop)
    for _ in 0..20 {
      path =
        List.filled_by(rng.between(1, 4), _ => (rng.between(-280, 280), rng.between(-170, 170)))
      drag(edit world, Tool.all[rng.below(5)], path)
      world.skip(rng.between(2, 30))
      orb = world.orb else continue
      for k, knot in orb.web.knots {
        expect orb.sway.at(k).length() < 500
        if knot.spot is :twig(_) {
          expect world.scenery.twigs.any(twig => twig.joints.has(orb.sway.at(k)))
        }
      }
    }
  }
}

test "a twig that makes no difference doesn't move her to a gap that was pruned open before" {
  var world = World(:empty, 120_000, desktop)
  for x in [-200, -120, -20, 40, 100, 160] { drag(edit world, :wire, [(x, -100), (x, 100)]) }
  world.skip(5)
  drag(edit world, :prune, [(40, 0), (100, 0)])
  expect strand_count(world) > 0
  drag(edit world, :twig, [(-240, 130), (-220, 130)])
  expect strand_count(world) > 0
}

test "a new twig only moves her if it's in her frame, or she anchors the next web to it" {
  set_time_limit(120s)
  for seed in 0..40 {
    var rng = random.new(seed), world = World(Scene.all[seed % 3], 120_000, desktop)
    for _ in 0..8 {
      drag(edit world, :wire, [anywhere(edit rng), anywhere(edit rng)])
      tapped = world.scenery.twigs[rng.below(world.scenery.twigs.size)].joints[2]
      drag(edit world, :prune, [(tapped.x.to_int_clamped(), tapped.y.to_int_clamped())])
      world.resize(Viewport { width: rng.between(5, 20) * 80, height: 800 })

      (frame, webs) =
        (copy (world.orb?.weaver.design.anchors else continue), world.logbook.webs_begun)
      (x, y) = anywhere(edit rng)
      drag(edit world, :twig, [(x, y), (x + 20, y)])
      if world.logbook.webs_begun == webs { continue }
      anchored = world.orb?.weaver.design.anchors else []
      expect world.scenery.twigs[world.scenery.twigs.size - 1].joints.any(
        joint => geometry.clearance(joint, frame) > 0 or anchored.has(joint)
      )
    }
  }
}

// The spacing of an untorn web's rows, and the centimeters in each row of the notebook.
fn figures(scene: Scene, supply: Silk) -> (Text, List<Int>) {
  var world = World(scene, supply, desktop)
  finished_figures(edit world)
}

test "at 1280 by 800, the ready-made scenes always come out with the same figures" {
  set_time_limit(120s)
  expect figures(:hedge, 200_000) == ("3.8", [130, 405, 0, 1033, 0, 0, 432])
  expect figures(:fence, 200_000) == ("3.4", [126, 388, 0, 1078, 0, 0, 408])
  expect figures(:fork, 200_000) == ("3.4", [107, 358, 0, 900, 0, 0, 635])
  expect figures(:hedge, 120_000) == ("7.7", [130, 405, 0, 494, 0, 0, 171])
  expect figures(:fence, 120_000) == ("7.3", [126, 388, 0, 485, 0, 0, 201])
  expect figures(:fork, 120_000) == ("5.7", [107, 358, 0, 506, 0, 0, 229])
}

// ## For the tests of other files, which can't change a World's fields

// Lets her work in one long step, while nothing else moves.
pub fn work_unseen(edit world: World, seconds: F32) {
  world.time += F64(seconds)
  if edit world.orb is some(orb) { orb.work(seconds, F32(world.time)) }
}

pub fn poke(edit world: World, at: Vec2) { world.tear(at) }
