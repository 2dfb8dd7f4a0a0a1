import random
import test_tabs { css }
import ./helpers { desktop }
import ./report { Activity }
import ./sitting { Sitting }
import ./stroke { Tool }
import ./world { World }
import ./worlds { anywhere, drag }

test "nothing but pruning loses a drawn twig, and each stays in its own scene" {
  set_time_limit(120s)
  for seed in 0..10 {
    var rng = random.new(seed), shown = Scene.empty, world = World(:empty, 120_000, desktop)
    var drawn = List.filled(Scene.all.size, List<Twig>())
    for _ in 0..20 {
      (tool, count) = (Tool.all[rng.below(5)], world.scenery.twigs.size)
      drag(edit world, tool, [anywhere(edit rng), anywhere(edit rng)])
      if world.scenery.twigs.size > count { drawn[Int(shown)].push(world.scenery.twigs[count]) }
      if tool == :prune {
        drawn[Int(shown)].retain(twig => world.scenery.twigs.has(twig))
      }

      if rng.below(8) == 0 { world.handle(:start_over(90_000)) }
      if rng.below(3) == 0 {
        shown = Scene.all[rng.below(4)]
        world.handle(:choose(shown))
      }

      own = shown.twigs()
      expect world.scenery.twigs.filter(twig => not own.has(twig)) == drawn[Int(shown)]
    }
  }
}

// ## On the page

test "drawn twigs are still there after a look at another scene, and after a reload"
    with test_tabs {
  set_time_limit(960s)
  var sitting = Sitting()
  sitting.tab.type("Scene", "Open air")
  for x in [F32(-80), 80] {
    sitting.hold(:twig, [vec2(x, 90), vec2(x + 7, -90)])
    sitting.let_go()
  }

  for scene in ["Narrow fork", "Open air"] { sitting.tab.type("Scene", scene) }
  sitting.pass(1)
  expect sitting.text(".activity") == Activity.framing.note

  sitting.reload()
  expect sitting.tab.value("Scene") == "empty" and sitting.centimeters(".silk-frame") > 0

  // A twig that's pruned stays away.
  sitting.hold(:prune, [vec2(60, 0), vec2(100, 0)])
  sitting.let_go()
  sitting.reload()
  expect sitting.text(".activity") == Activity.wanting_twigs.note
}

test "two tabs don't erase each other's twigs" with test_tabs {
  set_time_limit(960s)
  var sittings: List<Sitting> = [Sitting(), Sitting()]
  for k, edit sitting in sittings {
    sitting.tab.type("Scene", "Open air")
    sitting.hold(:wire, [vec2(F32(k) * 150, 90), vec2(F32(k) * 150, -90)])
    sitting.let_go()
    expect sitting.centimeters(".silk-frame") == 0
  }

  sittings[0].reload()
  expect sittings[0].centimeters(".silk-frame") > 0
}

test "a second finger draws nothing while the first is down" with test_tabs {
  set_time_limit(960s)
  var sitting = Sitting(is_touched: true)
  sitting.choose(:empty)
  (tab, canvas) = (sitting.tab, css("canvas"))
  tab.tap("Wire")
  tab.finger_down(canvas, 400, 250)
  tab.finger_down(canvas, 800, 250, finger: 2)
  tab.finger_move(canvas, 800, 550, finger: 2)
  tab.finger_up(finger: 2)
  tab.finger_move(canvas, 400, 550)
  tab.finger_up()
  sitting.pass(1)
  expect sitting.text(".activity") == Activity.wanting_twigs.note

  kept = json.decode<Sketchbook>(sitting.sketchbook() else panic("nothing was kept"))
  [sketch] = kept.sketches[..] else panic("there should be one wire")
  pixels = sketch.joints.map(((x, y)) => sitting.pixel_of(vec2(x, y)).map(part => part.round()))
  expect sketch.material == :wire
  expect (pixels[0], pixels[pixels.size - 1]) == (vec2(400, 250), vec2(400, 550))
}
