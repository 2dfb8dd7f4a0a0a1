// What Prune takes away, and what that does to the web.
import random
import shading { Vec2, vec2 }
import test_tabs { css, wait }
import ./geometry
import ./helpers { desktop, wire }
import ./report { Report }
import ./scenes { Drawing }
import ./sitting { Sitting, press_and_move }
import ./twigs { Twig }
import ./world { Input, World }
import ./worlds { between_two_twigs, drag, endings, hedge, in_window, to_vec }

test "pruning a twig brings down the web that hung from it" {
  var world = between_two_twigs()
  drag(edit world, :prune, [(-80, 0), (-40, 0)])
  expect world.scenery.twigs.size == 1 and world.orb is none
}

test "pruning a twig that holds no anchor leaves the web as it was" {
  var world = between_two_twigs()
  (twigs, strands) = (world.scenery.twigs, world.orb?.web.strands)
  drag(edit world, :twig, [(-150, 40), (-150, -40)])
  expect world.scenery.twigs.size == 3
  drag(edit world, :prune, [(-170, 0), (-130, 0)])
  expect world.scenery.twigs == twigs and world.orb?.web.strands == strands
}

test "pruning the wire that blocks a gap lets her begin" {
  var world = World(:empty, 120_000, desktop)
  for x in [0, -35, 35] { drag(edit world, :wire, [(x, -150), (x, 150)]) }
  expect world.orb is none
  drag(edit world, :prune, [(0, 0)])
  expect world.orb is not none
}

// Open air, with a bundle of wires that cross or nearly touch.
fn thicket(edit rng: random.Rng) -> World {
  drawings = List.filled_by(rng.between(2, 30), _ => {
    (top, bottom) = (F32(rng.between(-20, 20)), F32(rng.between(-20, 20)))
    Drawing { scene: :empty, twig: wire(vec2(top, -40), vec2(bottom, 40)) }
  })

  World(:empty, 120_000, desktop, drawings: drawings)
}

fn crosses(from: Vec2, to: Vec2, twig: Twig) -> Bool {
  (start, end) = (twig.joints[0], twig.joints[twig.joints.size - 1])
  (to - from).cross(start - from) * (to - from).cross(end - from) < 0
    and (end - start).cross(from - start) * (end - start).cross(to - start) < 0
}

test "a swipe of Prune at any speed takes every twig that it crosses, and none that it's far from" (
  seed: Int,
) {
  set_time_limit(240s)
  var rng = random.new(seed), world = thicket(edit rng)
  var path: List<(Int, Int)> = [(rng.between(-40, 0), rng.between(-50, 50))]
  stride = [2, 8, 60][rng.below(3)]
  while path[path.size - 1].0 < path[0].0 + 25 {
    (x, y) = path[path.size - 1]
    path.push((x + rng.between(0, stride), y + rng.between(-stride, stride)))
  }

  before = copy world.scenery.twigs
  drag(edit world, :prune, path)
  moves = List.filled_by(path.size - 1, k => (to_vec(path[k]), to_vec(path[k + 1])))
  for twig in before {
    if moves.any(((from, to)) => crosses(from, to, twig)) {
      expect not world.scenery.twigs.has(twig)
    }

    is_far = moves.all(
      ((from, to)) => twig.joints.all(joint => geometry.distance_to_segment(joint, from, to) > 7)
    )
    if is_far { expect world.scenery.twigs.has(twig) }
  }

  expect world.scenery.drawings.map(drawing => drawing.twig) == world.scenery.twigs
}

test "a tap of Prune takes just one twig, even if the finger wobbles" (seed: Int) {
  set_time_limit(240s)
  var rng = random.new(seed), world = thicket(edit rng)
  (count, joint) = (world.scenery.twigs.size, world.scenery.twigs[0].joints[rng.below(20)])
  (x, y) = (joint.x.to_int_clamped(), joint.y.to_int_clamped())
  path = List.filled_by(rng.between(1, 5), _ => (x + rng.between(-2, 2), y + rng.between(-2, 2)))
  drag(edit world, :prune, path)
  expect world.scenery.twigs.size == count - 1 and world.scenery.drawings.size == count - 1
}

test "she waits where she is until a stroke of Prune ends, however it ends, and then begins again" {
  var world = hedge(200_000)
  spider_at = world.spider().at
  world.handle(:press(:prune, in_window(world, vec2(118, 84))))
  world.step()
  expect Report.of(world).activity == :awaiting_prune and world.spider().at == spider_at
  world.handle(
    each(Input.release, Input.cancel, Input.press(:gap, Vec2.zero()), Input.start_over(90_000))
  )
  expect Report.of(world).activity == :framing and world.spider().at == spider_at
  expect world.scenery.twigs.size == 6 and endings(world) == [:blew_away]
}

// ## On the page

test "one swipe of Prune clears 121 twigs, and they stay away" with test_tabs {
  set_time_limit(960s)
  var sitting = Sitting()

  // They're stored as if they'd been drawn, which would take much longer.
  sketches = List.filled_by(121, k => {
    ends = [F32(20), 700].map(y => sitting.place_at(F32(40 + k * 10), y))
    joints = geometry.resample(ends, 3).map(joint => "[{joint.x},{joint.y}]").join(",")
    `{"scene":"hedge","material":"wood","joints":[` + joints + "]}"
  })

  sitting.tab.store(
    :local,
    "sketchbook",
    `{"scene":"hedge","sketches":[` + sketches.join(",") + "]}",
  )
  sitting.reload()
  sitting.tab.click("Prune")
  press_and_move(sitting.tab, (10, 400), (70, 400))
  for x in 130..=1270 by 60 {
    wait(100ms)
    sitting.tab.point_at(css("canvas"), F64(x), 400)
  }

  sitting.tab.pointer_up()
  wait(100ms)
  expect sitting.sketchbook() == `{"scene":"hedge","sketches":[]}`
  sitting.reload()
  expect sitting.text(".tally li:first-child") == "Rows 3.8 mm apart"
}

test "a tap of Prune where two wires cross takes just one" with test_tabs {
  set_time_limit(960s)
  var sitting = Sitting()
  sitting.choose(:empty)
  sitting.drag(:wire, [(400, 400), (800, 400)])
  with_one_wire = sitting.sketchbook()
  sitting.drag(:wire, [(600, 200), (600, 600)])
  expect sitting.sketchbook() != with_one_wire
  sitting.drag(:prune, [(600, 400)])
  expect sitting.sketchbook() == with_one_wire
}

test "a reload grows the hedge's own twigs back, and puts the slider at 20 m" with test_tabs {
  set_time_limit(960s)
  var sitting = Sitting()
  sitting.set_silk(12)
  sitting.drag(:prune, [(20, 400), (1260, 400)])
  sitting.pass(600)
  expect sitting.text(".silk-frame dd, .total dd") == "1.07 m | 12.00 m"
  sitting.reload()
  expect sitting.text(".silk-frame dd, .total dd, .supply") == "1.30 m | 20.00 m | 20 m"
  expect sitting.tab.value("Silk") == "20"
}

test "the notebook says that she waits while Prune is held, and then she begins" with test_tabs {
  set_time_limit(960s)
  var sitting = Sitting()
  sitting.hold(:prune, [sitting.place_at(935, 590)])
  sitting.pass(50)
  expect sitting.text(".activity") == "She waits until you've finished pruning."
  expect sitting.text(".tally li") == "" and sitting.tab.is_disabled("Next morning")

  sitting.let_go()
  expect sitting.text(".morning, .activity, .total")
    == "Morning 1 | She strings a frame between the anchors. | Supply 20.00 m"
  expect sitting.journal(column: 1) == ["Present web", "Blew away"]
}
