import random
import ./helpers { any_viewport, desktop, is_inside, middle_of, sideways, silk_of, upright, wire }
import ./orb { Flies }
import ./spiral { Winding }
import ./web { Strand }
import ./worlds {
  after_one_fly, anywhere, between_two_twigs, catch_a_fly, drag, endings, finish_morning,
  finished_figures, hedge, in_window, is_resting, morning_of, next_morning, orb_of, run_until,
  run_until_she_rests, strand_count, to_vec,
}

test "a web is begun as soon as there's a gap, and a wire is pulled straight" {
  world = between_two_twigs()
  expect strand_count(world) > 20
  expect world.twigs[1].joints.all(joint => joint.x == 60)
}

test "a twig that's out of the way leaves the web up, and one that runs through it doesn't" {
  var world = between_two_twigs()
  drag(edit world, :twig, [(-60, 0), (-100, -20)])
  expect strand_count(world) > 20
  drag(edit world, :twig, [(-60, 40), (60, 60)])
  expect world.orb is not none and strand_count(world) == 0
}

// Whether she leaves a square frame when a wire is stretched this far below it.
fn moves_for_wire(below: Int) -> Bool {
  var world = World(:empty, 120_000, desktop)
  for x in [-60, 60] { drag(edit world, :wire, [(x, -60), (x, 60)]) }
  world.skip(5)
  expect strand_count(world) > 0
  drag(edit world, :wire, [(-60, 60 + below), (60, 60 + below)])
  expect world.orb is not none
  strand_count(world) == 0
}

test "she moves for a frame that's a fifth larger, but not for a tenth" {
  expect moves_for_wire(24)
  expect not moves_for_wire(12)
}

test "marking a gap moves the web there" {
  var world = between_two_twigs()
  drag(edit world, :twig, [(140, 60), (140, -60)])
  drag(edit world, :gap, [(65, 0), (100, -40), (135, 0), (100, 40)])
  expect world.orb is some(orb) and 80 < orb.weaver.design.hub.x < 120
}

test "pruning a twig brings down the web that hung from it" {
  var world = between_two_twigs()
  drag(edit world, :prune, [(-80, 0), (-40, 0)])
  expect world.twigs.size == 1 and world.orb is none
}

test "pruning a twig that holds no anchor leaves the web as it was" {
  var world = between_two_twigs()
  (twigs, strands) = (world.twigs, world.orb?.web.strands)
  drag(edit world, :twig, [(-150, 40), (-150, -40)])
  expect world.twigs.size == 3
  drag(edit world, :prune, [(-170, 0), (-130, 0)])
  expect world.twigs == twigs and world.orb?.web.strands == strands
}

test "pruning the wire that blocks a gap lets her begin" {
  var world = World(:empty, 120_000, desktop)
  for x in [0, -35, 35] { drag(edit world, :wire, [(x, -150), (x, 150)]) }
  expect world.orb is none
  drag(edit world, :prune, [(0, 0)])
  expect world.orb is not none
}

// Open air, with a bundle of wires that cross or nearly touch.
fn thicket(edit rng: random.Rng) -> World {
  drawings = List.filled_by(rng.between(2, 30), _ => {
    (top, bottom) = (F32(rng.between(-20, 20)), F32(rng.between(-20, 20)))
    Drawing { scene: :empty, twig: wire(vec2(top, -40), vec2(bottom, 40)) }
  })

  World(:empty, 120_000, desktop, drawings: drawings)
}

fn crosses(from: Vec2, to: Vec2, twig: Twig) -> Bool {
  (start, end) = (twig.joints[0], twig.joints[twig.joints.size - 1])
  (to - from).cross(start - from) * (to - from).cross(end - from) < 0
    and (end - start).cross(from - start) * (end - start).cross(to - start) < 0
}

test "a swipe of Prune at any speed takes every twig that it crosses, and none that it's far from" (
  seed: Int,
) {
  set_time_limit(240s)
  var rng = random.new(seed), world = thicket(edit rng)
  var path: List<(Int, Int)> = [(rng.between(-40, 0), rng.between(-50, 50))]
  stride = [2, 8, 60][rng.below(3)]
  while path[path.size - 1].0 < path[0].0 + 25 {
    (x, y) = path[path.size - 1]
    path.push((x + rng.between(0, stride), y + rng.between(-stride, stride)))
  }

  before = copy world.twigs
  drag(edit world, :prune, path)
  moves = List.filled_by(path.size - 1, k => (to_vec(path[k]), to_vec(path[k + 1])))
  for twig in before {
    if moves.any(((from, to)) => crosses(from, to, twig)) { expect not world.twigs.has(twig) }
    is_far = moves.all(
      ((from, to)) => twig.joints.all(joint => geometry.distance_to_segment(joint, from, to) > 7)
    )
    if is_far { expect world.twigs.has(twig) }
  }

  expect world.drawings.map(drawing => drawing.twig) == world.twigs
}

test "a tap of Prune takes just one twig, even if the finger wobbles" (seed: Int) {
  set_time_limit(240s)
  var rng = random.new(seed), world = thicket(edit rng)
  (count, joint) = (world.twigs.size, world.twigs[0].joints[rng.below(20)])
  (x, y) = (joint.x.to_int_clamped(), joint.y.to_int_clamped())
  path = List.filled_by(rng.between(1, 5), _ => (x + rng.between(-2, 2), y + rng.between(-2, 2)))
  drag(edit world, :prune, path)
  expect world.twigs.size == count - 1 and world.drawings.size == count - 1
}

test "she waits where she is until a stroke of Prune ends, however it ends, and then begins again" {
  var world = hedge(200_000)
  spider_at = world.spider().at
  world.handle(:press(:prune, in_window(world, vec2(118, 84))))
  world.step()
  expect Report.of(world).activity == :awaiting_prune and world.spider().at == spider_at
  world.handle(
    each(Input.release, Input.cancel, Input.press(:gap, Vec2.zero()), Input.start_over(90_000))
  )
  expect Report.of(world).activity == :framing and world.spider().at == spider_at
  expect world.twigs.size == 6 and endings(world) == [:blew_away]
}

test "a new supply or a new scene begins a whole new web, and a new scene forgets the gap" {
  var world = between_two_twigs()
  world.handle(:start_over(90_000))
  expect world.morning.supply == 90_000 and world.orb?.web.reserve == 90_000

  drag(edit world, :gap, [(200, 0)])
  expect world.gap is not none and world.orb is none
  world.handle(:choose(:fork))
  expect world.twigs == Scene.fork.twigs() and world.gap is none
  expect world.orb?.web.reserve == 90_000
}

test "a fly goes free when its web is taken down" {
  var world = World(:fork, 200_000, desktop)
  while not world.insects.any(insect => insect.fate is :stuck(..)) { world.skip(2) }
  world.handle(:choose(:empty))
  expect world.insects.map(insect => insect.fate) == [:leaving]
}

test "a tap pokes a hole, and a canceled stroke does nothing" {
  var world = between_two_twigs()
  for input in [Input.press(:twig, vec2(0.2, 0.5)), :move(vec2(0.8, 0.5)), :cancel, :release] {
    world.handle(input)
  }

  expect world.twigs.size == 2 and world.orb?.web.torn == 0
  drag(edit world, :twig, [(0, -10)])
  expect world.twigs.size == 2 and (world.orb?.web.torn else 0) > 0
}

test "whatever the naturalist does, every anchor is on a twig that's still there" {
  set_time_limit(120s)
  for seed in 0..12 {
    var rng = random.new(seed), world = World(Scene.all[seed % 4], 80_000 + seed * 20_000, desktop)
    for _ in 0..20 {
      path =
        List.filled_by(rng.between(1, 4), _ => (rng.between(-280, 280), rng.between(-170, 170)))
      drag(edit world, Tool.all[rng.below(5)], path)
      world.skip(rng.between(2, 30))
      orb = world.orb else continue
      for k, knot in orb.web.knots {
        expect orb.sway.at(k).length() < 500
        if knot.spot is :twig(_) {
          expect world.twigs.any(twig => twig.joints.has(orb.sway.at(k)))
        }
      }
    }
  }
}

test "left alone, insects wear the web out, and she eats it and begins the next morning's" {
  set_time_limit(120s)
  var world = World(:fork, 80_000, desktop)
  last = finish_morning(edit world)
  expect last.weaver.repairs > 3 and world.time < 1200.0
  expect world.orb?.web.reserve == max(80_000 - last.web.torn + 3000 * last.flies.caught, 80_000)
}

test "a twig that makes no difference doesn't move her to a gap that was pruned open before" {
  var world = World(:empty, 120_000, desktop)
  for x in [-200, -120, -20, 40, 100, 160] { drag(edit world, :wire, [(x, -100), (x, 100)]) }
  world.skip(5)
  drag(edit world, :prune, [(40, 0), (100, 0)])
  expect strand_count(world) > 0
  drag(edit world, :twig, [(-240, 130), (-220, 130)])
  expect strand_count(world) > 0
}

test "a new twig only moves her if it's in her frame, or she anchors the next web to it" {
  set_time_limit(120s)
  for seed in 0..40 {
    var rng = random.new(seed), world = World(Scene.all[seed % 3], 120_000, desktop)
    for _ in 0..8 {
      drag(edit world, :wire, [anywhere(edit rng), anywhere(edit rng)])
      tapped = world.twigs[rng.below(world.twigs.size)].joints[2]
      drag(edit world, :prune, [(tapped.x.to_int_clamped(), tapped.y.to_int_clamped())])
      world.resize(Viewport { width: rng.between(5, 20) * 80, height: 800 })

      (frame, webs) = (copy (world.orb?.weaver.design.anchors else continue), world.webs_begun)
      (x, y) = anywhere(edit rng)
      drag(edit world, :twig, [(x, y), (x + 20, y)])
      if world.webs_begun == webs { continue }
      anchored = world.orb?.weaver.design.anchors else []
      expect world.twigs[world.twigs.size - 1].joints.any(
        joint => geometry.clearance(joint, frame) > 0 or anchored.has(joint)
      )
    }
  }
}

test "a wire that's pulled out and brought back doesn't poke a hole" {
  var world = between_two_twigs()
  drag(edit world, :wire, [(0, -10), (150, 40), (2, -8)])
  expect world.twigs.size == 2 and world.orb?.web.torn == 0
}

test "only the Tear tool or a tap tears the web" {
  before = between_two_twigs()
  for seed in 0..60 {
    var rng = random.new(seed), world = copy before
    (x, y) = (rng.between(-40, 40), rng.between(-40, 40))
    away = (x + rng.between(30, 150), rng.between(-100, 100))
    back = (x + rng.between(-12, 12), y + rng.between(-12, 12))
    tool = Tool.all[seed % 5]
    drag(edit world, tool, [(x, y), away, back])
    expect ((world.orb?.web.torn else 0) > 0) == (tool == :tear)
  }
}

test "she finishes a meal even if the window is narrowed meanwhile" {
  wide = Viewport { width: 2880, height: 800 }
  var world = World(:empty, 120_000, wide)
  for x in [470, 570] { drag(edit world, :wire, [(x, -60), (x, 60)]) }
  while world.orb?.errand is not some(:hunting(_)) { world.step() }
  world.resize(Viewport { width: 800, height: 800 })
  world.step()
  world.resize(wide)
  for _ in 0..30 * 60 { world.step() }
  expect (world.orb?.weaver.repairs else 0) > 0
}

test "nothing but pruning loses a drawn twig, and each stays in its own scene" {
  set_time_limit(120s)
  for seed in 0..10 {
    var rng = random.new(seed), scene = Scene.empty, world = World(:empty, 120_000, desktop)
    var drawn = List.filled(Scene.all.size, List<Twig>())
    for _ in 0..20 {
      (tool, count) = (Tool.all[rng.below(5)], world.twigs.size)
      drag(edit world, tool, [anywhere(edit rng), anywhere(edit rng)])
      if world.twigs.size > count { drawn[Int(scene)].push(world.twigs[count]) }
      if tool == :prune { drawn[Int(scene)].retain(twig => world.twigs.has(twig)) }
      if rng.below(8) == 0 { world.handle(:start_over(90_000)) }
      if rng.below(3) == 0 {
        scene = Scene.all[rng.below(4)]
        world.handle(:choose(scene))
      }

      own = scene.twigs()
      expect world.twigs.filter(twig => not own.has(twig)) == drawn[Int(scene)]
    }
  }
}

// ## Changing the window

// Drags a tool across the window. The picture has to hold still, and the stroke follow the pointer.
fn scribble(edit world: World, tool: Tool, edit rng: random.Rng) {
  view = world.view
  for k in 0..3 {
    (x, y) = rng.float32_pair()
    world.handle(if k == 0 { :press(tool, vec2(x, y)) } else { :move(vec2(x, y)) })
    world.step()
    expect world.view == view and world.stroke.last() == view.top_left + vec2(x, y) * view.size
  }

  world.handle(:release)
}

test "any window shows the whole frame of the same web, and turning back restores the picture" (
  seed: Int,
) {
  set_time_limit(240s)
  var rng = random.new(seed)
  var viewport = any_viewport(edit rng)
  var world = World(Scene.all[rng.below(4)], 120_000, viewport)
  for round in 0..8 {
    scribble(edit world, Tool.all[rng.below(if round < 3 { 2 } else { 5 })], edit rng)
    world.skip(3)
    (before, next) = (copy world, any_viewport(edit rng))
    world.resize(next)
    expect world.orb?.web.strands == before.orb?.web.strands
      and Report.of(world) == Report.of(before)
    expect (world.orb?.weaver.design.anchors else []).all(anchor => is_inside(world.view, anchor))
    scale = world.view.size / vec2(F32(next.width), F32(next.height))
    expect (scale.x / scale.y - 1).abs() < 0.001

    var turned_back = copy world
    turned_back.resize(replace(edit viewport, next))
    expect turned_back.view == before.view
  }
}

// Two wires on the right of a phone that's held sideways, with a web between them.
fn on_the_right() -> World {
  var world = World(:empty, 120_000, sideways)
  for x in [135, 312] { drag(edit world, :wire, [(x, -127), (x, 84)]) }
  world.skip(20)
  world
}

test "once the phone is turned, a new web is built between the same wires, and the picture stays" {
  var world = on_the_right()
  drawn_in = world.view
  world.resize(upright)
  turned = world.view
  world.handle(:start_over(120_000))
  frame = copy (world.orb?.weaver.design.anchors else panic("no web"))
  expect world.view == turned and frame.all(anchor => is_inside(turned, anchor))
  expect world.twigs.all(twig => hangs_from(frame, twig))

  for (viewport, view) in [(sideways, drawn_in), (upright, turned)] {
    world.resize(viewport)
    expect world.view == view
  }

  world.handle(:choose(:hedge))
  expect world.view == World(:hedge, 120_000, upright).view and world.orb is not none
}

test "once she has had a web, no change of window costs her the next one, or hides it" (seed: Int) {
  set_time_limit(240s)
  var rng = random.new(seed)
  supply = rng.between(8, 30) * 10_000
  var world = World(:empty, supply, any_viewport(edit rng))

  // The gaps that are hardest to find are barely large enough.
  while world.orb is none {
    world = World(:empty, supply, world.viewport)
    (x, y) = anywhere(edit rng)
    (length, width, slant) = (rng.between(60, 200), rng.between(45, 90), rng.between(-40, 40))
    for top in [y, y + width] {
      drag(edit world, :wire, [(x, top), (x + length, top + slant)])
    }

    if rng.below(4) == 0 {
      drag(edit world, :gap, [(x + length / 2, y + (width + slant) / 2)])
    }
  }

  for _ in 0..8 {
    for _ in 0..rng.between(1, 2) { world.resize(any_viewport(edit rng)) }
    view = world.view
    match rng.below(3) {
      0 => _ = next_morning(edit world)
      1 => world.handle(:start_over(rng.between(8, 30) * 10_000))
      else => world.handle(:ask_for(Rows.all[rng.below(5)]))
    }

    expect world.orb is not none and world.view == view
    expect orb_of(world).weaver.design.anchors.all(anchor => is_inside(view, anchor))
  }
}

test "a gap that's too large for 8 m stays in view, and is spanned again on 20 m" {
  var world = World(:empty, 200_000, sideways)
  for x in [-260, 260] { drag(edit world, :wire, [(x, -148), (x, 148)]) }

  // A tall window shrinks the picture, which makes room for two more corners of a huge hexagon.
  world.resize(Viewport { width: 800, height: 1600 })
  for y in [-298, 298] { drag(edit world, :wire, [(-10, y), (10, y)]) }
  drag(edit world, :gap, [(-300, 0), (300, 0)])
  frame = copy orb_of(world).weaver.design.anchors
  world.handle(:start_over(80_000))
  expect world.orb is none
  world.resize(desktop)
  world.handle(:start_over(200_000))
  expect orb_of(world).weaver.design.anchors == frame
  expect frame.all(anchor => is_inside(world.view, anchor))
}

test "turning the phone in the middle of a stroke doesn't drag the tool across the web" {
  var world = on_the_right()
  world.handle(:press(each(Tool.tear, Tool.prune), vec2(0.5, 0.1)))
  world.resize(upright)
  world.handle(:move(vec2(0.9, 0.75)))
  expect world.twigs.size == 2 and world.orb?.web.torn == 0
}

test "wherever the picture is, insects come and go out of sight, and she dangles in view" {
  var world = World(:empty, 120_000, Viewport { width: 2000, height: 320 })
  for x in [790, 890] { drag(edit world, :wire, [(x, -60), (x, 60)]) }
  world.resize(upright)
  orb = copy (world.orb else panic("no web"))
  for visit in [1, 2] {
    insect = Insect.arriving(visit, orb, world.view)
    expect not is_inside(world.view, insect.at) and distance(insect.at, orb.weaver.design.hub) < 350
    expect not Insect { ..insect, at: orb.weaver.design.hub, fate: :leaving }.is_gone(world.view)
  }

  drag(edit world, :prune, [(790, 0)])
  expect world.orb is none and is_inside(world.view, world.spider().at)
}

// The spacing of an untorn web's rows, and the centimeters in each row of the notebook.
fn figures(scene: Scene, supply: Silk) -> (Text, List<Int>) {
  var world = World(scene, supply, desktop)
  finished_figures(edit world)
}

test "at 1280 by 800, the ready-made scenes always come out with the same figures" {
  set_time_limit(120s)
  expect figures(:hedge, 200_000) == ("3.8", [130, 405, 0, 1033, 0, 0, 432])
  expect figures(:fence, 200_000) == ("3.4", [126, 388, 0, 1078, 0, 0, 408])
  expect figures(:fork, 200_000) == ("3.4", [107, 358, 0, 900, 0, 0, 635])
  expect figures(:hedge, 120_000) == ("7.7", [130, 405, 0, 494, 0, 0, 171])
  expect figures(:fence, 120_000) == ("7.3", [126, 388, 0, 485, 0, 0, 201])
  expect figures(:fork, 120_000) == ("5.7", [107, 358, 0, 506, 0, 0, 229])
}

// ## The catch

test "left alone in the hedge, a web on 8 m catches 3 of 8 flies, and one on 20 m 17 of 18" {
  set_time_limit(240s)
  (supply, caught, missed) = each((80_000, 3, 5), (200_000, 17, 1))
  var world = hedge(supply)
  run_until(edit world, now => now.quiet_seconds > 24)
  expect (orb_of(world).flies.caught, orb_of(world).flies.missed) == (caught, missed)
}

// ## From one morning to the next

test "an untorn web that caught nothing gives her the same supply again, between the same twigs" {
  set_time_limit(120s)
  var world = hedge(120_000)
  run_until_she_rests(edit world)
  last = next_morning(edit world)
  expect last.web.reserve == 120_000
    and world.morning.supply == 120_000
    and world.morning.number == 2
  expect orb_of(world).weaver.design.anchors == last.weaver.design.anchors
  expect world.litter.wisps.is_empty()
}

test "a fly adds 0.30 m to the next morning's supply, and another scene begins at morning 1" {
  set_time_limit(120s)
  var world = after_one_fly()
  expect morning_of(world) == (2, 2019) and orb_of(world).flies == Flies {}
  world.handle(:choose(:fork))
  expect morning_of(world) == (1, 2000) and orb_of(world).web.reserve == 200_000
}

test "after the usual wait, she eats a web that she can't mend" {
  set_time_limit(240s)

  // The silk sways a little differently after the page's head start, so a little less is torn.
  (has_head_start, torn, supply) = each((false, 464, 2046), (true, 460, 2050))
  var world = if has_head_start { hedge(200_000) } else { World(:hedge, 200_000, desktop) }
  run_until(edit world, now => Report.of(now).activity == :spent)
  run_until(edit world, now => now.quiet_seconds > 24.9)
  expect orb_of(world).meal is none
  for _ in 0..12 { world.step() }
  expect orb_of(world).meal is not none
  last = finish_morning(edit world)
  expect last.flies == Flies { caught: 17, missed: 1 } and (last.web.torn + 50) / 100 == torn
  expect morning_of(world) == (2, supply) and orb_of(world).flies == Flies {}
}

test "a spoke that's torn as she eats isn't mended, and is lost from the next morning's supply" {
  var world = World(:hedge, 200_000, desktop)
  run_until(edit world, now => silk_of(orb_of(now).web, :spoke) > 15_000)
  world.handle(:next_morning)
  for _ in 0..60 { world.step() }
  spoke = orb_of(world).web.strands
      .filter(strand => strand.kind == :spoke)
      .max_by(strand => strand.length)
    else panic("no spoke")
  world.tear(middle_of(orb_of(world), spoke))
  torn = orb_of(world).web.torn
  run_until(edit world, now => {
    expect orb_of(now).web.strands.all(strand => strand.repair == 0)
    orb_of(now).is_eaten()
  })

  // Asking again changes nothing.
  expect next_morning(edit world).weaver.repairs == 1
  expect torn >= spoke.length
    and (world.morning.number, world.morning.supply) == (2, 200_000 - torn)
  expect orb_of(world).meal is none
}

test "when she begins to eat, insects leave, and only a fly that was stuck is missed" {
  set_time_limit(120s)
  var world = hedge(200_000)
  moment = each("nearing", "stuck", "half eaten")
  run_until(edit world, now => now.insects.any(insect => match insect.fate {
    :nearing(_) => moment == "nearing"
    :stuck(_, _, bitten) => moment == "stuck" or bitten > 0.5
    else => false
  }))

  for _ in 0..2 { world.handle(:next_morning) }
  expect world.insects.map(insect => insect.fate) == [:leaving]
  last = finish_morning(edit world)
  expect last.flies == Flies { caught: 0, missed: if moment == "nearing" { 0 } else { 1 } }
  expect world.visits == 1 and morning_of(world) == (2, 2000)
}

test "if she has to move, even as she eats, the morning begins again and its catch is forfeit" {
  set_time_limit(240s)
  var before = after_one_fly()
  catch_a_fly(edit before)
  for is_eating in [false, true] {
    if is_eating {
      before.handle(:next_morning)
      before.skip(8)
    }

    for (tool, path) in [
      (Tool.prune, [(118, 84), (119, 84)]),
      (Tool.twig, [(60, -100), (60, 100)]),
      (Tool.gap, [(0, 0), (1, 0)]),
    ] {
      var world = copy before
      drag(edit world, tool, path)
      expect world.morning == before.morning and orb_of(world).flies == Flies {}
      expect orb_of(world).meal is none and orb_of(world).web.reserve == before.morning.supply
      world.handle(:start_over(200_000))
      expect morning_of(world) == (1, 2000)
    }
  }
}

test "the marked gap lasts, and if she has nowhere to build, the morning and its supply wait" {
  var world = between_two_twigs()
  drag(edit world, :twig, [(140, 60), (140, -60)])
  drag(edit world, :gap, [(65, 0), (100, -40), (135, 0), (100, 40)])
  world.skip(10)
  drag(edit world, :tear, [(100, 0)])
  torn = next_morning(edit world).web.torn
  expect torn > 0 and 80 < orb_of(world).weaver.design.hub.x < 120

  drag(edit world, :prune, [(140, 0)])
  world.handle(:next_morning)
  world.skip(60)
  expect world.orb is none and world.morning.number == 2
  drag(edit world, :twig, [(140, 60), (140, -60)])
  expect world.morning.number == 2 and orb_of(world).web.reserve == 120_000 - torn
}

// ## The rows

fn spacing_of(world: World) -> Text { (Report.of(world).spacing else panic("no web")).to_fixed(1) }

fn recorded_spacings(world: World) -> List<Text> {
  world.ended.map(entry => entry.figures.spacing.to_fixed(1))
}

// Lets her finish, and checks the spacing, and the spiral and the reserve to within 10 centimeters.
fn expect_web(edit world: World, spacing: Str, spiral: Int, reserve: Int) {
  (wound, lengths) = finished_figures(edit world)
  expect wound == spacing
  expect (lengths[3] - spiral).abs() <= 10 and (lengths[6] - reserve).abs() <= 10
}

test "8 mm rows hold through a patch and the next morning, and 5 mm begins again at morning 1" {
  set_time_limit(240s)
  var world = hedge(200_000)
  world.handle(:ask_for(:eight))
  expect morning_of(world) == (1, 2000) and recorded_spacings(world) == ["3.8"]
  expect finished_figures(edit world) == ("8.0", [131, 406, 0, 476, 0, 0, 987])

  drag(edit world, :twig, [(-50, 10)])
  run_until_she_rests(edit world)
  expect orb_of(world).web.strands.any(strand => strand.kind == :spiral and strand.repair > 0)
  catch_a_fly(edit world)
  _ = next_morning(edit world)
  expect endings(world) == [:blew_away, :eaten] and recorded_spacings(world) == ["3.8", "8.0"]
  expect world.morning.number == 2
    and world.morning.supply != 200_000
    and spacing_of(world) == "8.0"

  catch_a_fly(edit world)
  world.handle(:ask_for(:five))
  expect morning_of(world) == (1, 2000) and Report.of(world).put_by_centimeters == 0
  expect_web(edit world, "5.0", 780, 685)
  world.handle(:start_over(300_000))
  expect_web(edit world, "5.0", 780, 1680)
}

test "12 mm rows hold in another scene, and when she has to move or wait" {
  set_time_limit(120s)
  var world = hedge(200_000)
  world.handle(:ask_for(:twelve))
  world.handle(:choose(:fence))
  expect_web(edit world, "12.0", 290, 1195)
  drag(edit world, :gap, [(0, 0), (1, 0)])
  expect strand_count(world) == 0 and spacing_of(world) == "12.0"

  world.handle(:choose(:empty))
  world.handle(:ask_for(:eight))
  for x in [-60, 60] { drag(edit world, :wire, [(x, -60), (x, 60)]) }
  expect spacing_of(world) == "8.0"
}

test "on 12 m, 20 mm rows leave 5 m in reserve, and her own choice is about 8 mm" {
  set_time_limit(120s)
  var world = hedge(120_000)
  world.handle(:ask_for(:twenty))
  expect_web(edit world, "20.0", 170, 500)
  world.handle(:ask_for(:her_choice))
  expect spacing_of(world) == "8.1" and recorded_spacings(world) == ["7.7", "20.0"]
}

test "the figures give the wider rows that short silk or a tear leaves her, and the setting holds" {
  set_time_limit(120s)
  var world = World(:hedge, 80_000, desktop)
  world.handle(:ask_for(:five))
  expect finished_figures(edit world).0 == "17.4"

  world.handle(:start_over(160_000))
  expect spacing_of(world) == "5.0"
  run_until(edit world, now => orb_of(now).has_begun_spiral())
  drag(edit world, :tear, [(-70, -90), (70, -90), (70, 60), (-70, 60), (-70, -90)])
  run_until_she_rests(edit world)
  expect spacing_of(world) == "9.7" and world.rows == :five
  world.handle(:start_over(160_000))
  expect spacing_of(world) == "5.0" and recorded_spacings(world) == ["17.4", "9.7"]
}

fn spiral_of(world: World) -> List<Strand> {
  orb_of(world).web.strands.filter(strand => strand.kind == :spiral and strand.repair == 0)
}

// Whether winding on at this spacing would give this very strand.
fn would_wind(take winding: Winding, spacing: F32, strand: Strand, orb: Orb) -> Bool {
  ends = (orb.web.knots[strand.from].spot, orb.web.knots[strand.to].spot)
  while winding.advance(orb.weaver.design, spacing) is some(thread) {
    if (thread.from, thread.to) == ends { return true }
  }

  false
}

test "however it's torn, the spacing shown is her latest sticky thread's, or else her plan" (
  seed: Int,
) {
  set_time_limit(480s)
  var rng = random.new(seed), world = World(:fork, rng.between(8, 10) * 10_000, desktop)
  world.handle(:ask_for(Rows.all[rng.between(2, 4)]))
  var latest: F32? = none, set_out_from = copy orb_of(world).weaver.winding
  while not orb_of(world).is_eaten() {
    // She's often caught with a thread begun, which a tear then leaves at the old spacing.
    is_winding = Report.of(world).activity == :winding
    if rng.below(if is_winding { 40 } else { 600 }) == 0 {
      drag(edit world, :tear, [anywhere(edit rng), anywhere(edit rng)])
    }

    if is_resting(world) { world.handle(:next_morning) }
    (winding, threads) = (copy orb_of(world).weaver.winding, spiral_of(world).size)
    world.time += 1.0
    if edit world.orb is some(orb) { orb.work(1, F32(world.time)) }
    shown = Report.of(world).spacing else panic("no web")
    if spiral_of(world).size > threads {
      strand = spiral_of(world).max_by(laid => laid.laid_at_ms) else panic("no spiral")
      expect would_wind(set_out_from, shown, strand, orb_of(world))
      latest = shown
    }

    if orb_of(world).weaver.winding != winding { set_out_from = winding }
    expect shown == (latest else orb_of(world).weaver.spacing)
  }

  world.step()
  expect latest is none or world.ended.map(entry => some(entry.figures.spacing)) == [latest]
}

// ## The journal's entries

test "a web that she ate and one that blew away are recorded with their own figures" {
  set_time_limit(240s)
  var world = after_one_fly()
  catch_a_fly(edit world)
  last = copy orb_of(world)
  drag(edit world, :prune, [(118, 84), (119, 84)])
  world.handle(:start_over(200_000))
  expect endings(world) == [:eaten, :blew_away]
  (first, second) = (world.ended[0].figures, world.ended[1].figures)
  expect first.spacing.to_fixed(1) == "3.8"
  expect first == Figures {
    scene: :hedge,
    morning: 1,
    supply_centimeters: 2000,
    spacing: first.spacing,
    caught: 1,
    missed: 0,
    tears: 1,
    torn_centimeters: 11,
  }

  expect (second.morning, second.supply_centimeters, second.caught) == (2, 2019, 1)
  expect second.spacing == last.weaver.spacing
    and (second.torn_centimeters * 100 - last.web.torn).abs() < 100
}

test "a web that blows away is only recorded if its spiral was begun, even if that's gone again" {
  var world = World(:fork, 80_000, desktop)
  has_spiral = each(false, true)
  run_until(
    edit world,
    now => silk_of(orb_of(now).web, if has_spiral { :spiral } else { :hub }) > 0,
  )
  if each(false, true) {
    world.handle(:next_morning)
    run_until(edit world, now => orb_of(now).is_eaten())
  }

  world.handle(:choose(:fence))
  expect world.ended.map(entry => (entry.figures.scene, entry.ending))
    == if has_spiral { [(:fork, :blew_away)] } else { [] }
}

test "whatever the naturalist does, each morning has the right supply, and each web the right entry" (
  seed: Int,
) {
  set_time_limit(480s)
  var rng = random.new(seed), world = World(Scene.all[rng.below(3)], 90_000, desktop)
  var slider = 90_000, rows = Rows.her_choice, number = 1, supply = 90_000
  for _ in 0..12 {
    for _ in 0..rng.below(3) {
      (before, is_stroke) = (copy world, rng.below(2) == 0)
      if is_stroke {
        tool = [Tool.tear, :tear, :twig, :gap, :prune][rng.below(5)]
        drag(edit world, tool, [(rng.between(-130, 130), rng.between(-120, 120))])
      } else if rng.below(4) > 0 {
        world.handle(:next_morning)
      } else {
        if rng.below(2) == 0 {
          slider = rng.between(8, 10) * 10_000
          world.handle(:start_over(slider))
        } else if rng.below(2) == 0 {
          rows = Rows.all[rng.below(5)]
          world.handle(:ask_for(rows))
        } else {
          world.handle(:choose(Scene.all[rng.below(4)]))
        }

        (number, supply) = (1, slider)
      }

      is_kept = world.webs_begun > before.webs_begun and before.orb?.has_begun_spiral() == true
      expect_entry(world, before, if is_kept { some(Ending.blew_away) } else { none })
    }

    // She works unseen, and the world only takes one step.
    for _ in 0..rng.below(400) {
      if edit world.orb is some(orb) { orb.work(0.1, 0) }
    }

    before = copy world
    world.step()
    if before.orb is some(orb) and orb.is_eaten() {
      supply = min(max(supply - orb.web.torn + 3000 * orb.flies.caught, 80_000), 300_000)
      number += 1
      expect_entry(world, before, :eaten)
    } else {
      expect_entry(world, before, none)
    }

    expect (world.morning.number, world.morning.supply, world.rows) == (number, supply, rows)
    if world.orb is some(orb) and orb.web.torn == 0 {
      fresh = Orb(orb.weaver.design, supply, Vec2.zero(), rows: rows)
      expect Report.of(world).spacing == fresh.weaver.spacing
    }
  }
}

// Expects the web of a moment before to have been recorded with this ending, or else nothing.
fn expect_entry(world: World, before: World, ending: Ending?) {
  added = world.ended[before.ended.size..].map(entry => (some(entry.figures), entry.ending))
  expect added == if ending is some(how) { [(Figures.of(Report.of(before)), how)] } else { [] }
}
