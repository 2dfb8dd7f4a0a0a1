// What a change of window does to the picture, and what it leaves alone.
import random
import shading { vec2 }
import test_tabs
import ./geometry { distance }
import ./helpers { any_viewport, desktop, is_inside, sideways, upright }
import ./insects { Insect }
import ./layout { Viewport }
import ./report { Activity, Report }
import ./rows { Rows }
import ./scenes { Scene }
import ./sitting { Sitting, is_brown }
import ./stroke { Tool }
import ./world { World }
import ./worlds { anywhere, drag, is_tied_to_every_twig, next_morning, orb_of }

// Drags a tool across the window. The picture has to hold still, and the stroke follow the pointer.
fn scribble(edit world: World, tool: Tool, edit rng: random.Rng) {
  view = world.camera.view
  for k in 0..3 {
    (x, y) = rng.float32_pair()
    world.handle(if k == 0 { :press(tool, vec2(x, y)) } else { :move(vec2(x, y)) })
    world.step()
    expect world.camera.view == view
      and world.pointer.stroke?.path.last() == view.top_left + vec2(x, y) * view.size
  }

  world.handle(:release)
}

test "any window shows the whole frame of the same web, and turning back restores the picture" (
  seed: Int,
) {
  set_time_limit(240s)
  var rng = random.new(seed)
  var viewport = any_viewport(edit rng)
  var world = World(Scene.all[rng.below(4)], 120_000, viewport)
  for round in 0..8 {
    scribble(edit world, Tool.all[rng.below(if round < 3 { 2 } else { 5 })], edit rng)
    world.skip(3)
    (before, next) = (copy world, any_viewport(edit rng))
    world.resize(next)
    expect world.orb?.web.strands == before.orb?.web.strands
      and Report.of(world) == Report.of(before)
    expect (world.orb?.weaver.design.anchors else []).all(
      anchor => is_inside(world.camera.view, anchor)
    )
    scale = world.camera.view.size / vec2(F32(next.width), F32(next.height))
    expect (scale.x / scale.y - 1).abs() < 0.001

    var turned_back = copy world
    turned_back.resize(replace(edit viewport, next))
    expect turned_back.camera.view == before.camera.view
  }
}

// Two wires on the right of a phone that's held sideways, with a web between them.
fn on_the_right() -> World {
  var world = World(:empty, 120_000, sideways)
  for x in [135, 312] { drag(edit world, :wire, [(x, -127), (x, 84)]) }
  world.skip(20)
  world
}

test "once the phone is turned, a new web is built between the same wires, and the picture stays" {
  var world = on_the_right()
  drawn_in = world.camera.view
  world.resize(upright)
  turned = world.camera.view
  world.handle(:start_over(120_000))
  frame = copy (world.orb?.weaver.design.anchors else panic("no web"))
  expect world.camera.view == turned and frame.all(anchor => is_inside(turned, anchor))
  expect is_tied_to_every_twig(world)

  for (viewport, view) in [(sideways, drawn_in), (upright, turned)] {
    world.resize(viewport)
    expect world.camera.view == view
  }

  world.handle(:choose(:hedge))
  expect world.camera.view == World(:hedge, 120_000, upright).camera.view and world.orb is not none
}

test "once she has had a web, no change of window costs her the next one, or hides it" (seed: Int) {
  set_time_limit(240s)
  var rng = random.new(seed)
  supply = rng.between(8, 30) * 10_000
  var world = World(:empty, supply, any_viewport(edit rng))

  // The gaps that are hardest to find are barely large enough.
  while world.orb is none {
    world = World(:empty, supply, world.camera.viewport)
    (x, y) = anywhere(edit rng)
    (length, width, slant) = (rng.between(60, 200), rng.between(45, 90), rng.between(-40, 40))
    for top in [y, y + width] {
      drag(edit world, :wire, [(x, top), (x + length, top + slant)])
    }

    if rng.below(4) == 0 {
      drag(edit world, :gap, [(x + length / 2, y + (width + slant) / 2)])
    }
  }

  for _ in 0..8 {
    for _ in 0..rng.between(1, 2) { world.resize(any_viewport(edit rng)) }
    view = world.camera.view
    match rng.below(3) {
      0 => _ = next_morning(edit world)
      1 => world.handle(:start_over(rng.between(8, 30) * 10_000))
      else => world.handle(:ask_for(Rows.all[rng.below(5)]))
    }

    expect world.orb is not none and world.camera.view == view
    expect orb_of(world).weaver.design.anchors.all(anchor => is_inside(view, anchor))
  }
}

test "a gap that's too large for 8 m stays in view, and is spanned again on 20 m" {
  var world = World(:empty, 200_000, sideways)
  for x in [-260, 260] { drag(edit world, :wire, [(x, -148), (x, 148)]) }

  // A tall window shrinks the picture, which makes room for two more corners of a huge hexagon.
  world.resize(Viewport { width: 800, height: 1600 })
  for y in [-298, 298] { drag(edit world, :wire, [(-10, y), (10, y)]) }
  drag(edit world, :gap, [(-300, 0), (300, 0)])
  frame = copy orb_of(world).weaver.design.anchors
  world.handle(:start_over(80_000))
  expect world.orb is none
  world.resize(desktop)
  world.handle(:start_over(200_000))
  expect orb_of(world).weaver.design.anchors == frame
  expect frame.all(anchor => is_inside(world.camera.view, anchor))
}

test "turning the phone in the middle of a stroke doesn't drag the tool across the web" {
  var world = on_the_right()
  world.handle(:press(each(Tool.tear, Tool.prune), vec2(0.5, 0.1)))
  world.resize(upright)
  world.handle(:move(vec2(0.9, 0.75)))
  expect world.scenery.twigs.size == 2 and world.orb?.web.torn == 0
}

test "she finishes a meal even if the window is narrowed meanwhile" {
  wide = Viewport { width: 2880, height: 800 }
  var world = World(:empty, 120_000, wide)
  for x in [470, 570] { drag(edit world, :wire, [(x, -60), (x, 60)]) }
  while world.orb?.errand is not some(:hunting(_)) { world.step() }
  world.resize(Viewport { width: 800, height: 800 })
  world.step()
  world.resize(wide)
  for _ in 0..30 * 60 { world.step() }
  expect (world.orb?.weaver.tears else 0) > 0
}

test "wherever the picture is, insects come and go out of sight, and she dangles in view" {
  var world = World(:empty, 120_000, Viewport { width: 2000, height: 320 })
  for x in [790, 890] { drag(edit world, :wire, [(x, -60), (x, 60)]) }
  world.resize(upright)
  orb = copy (world.orb else panic("no web"))
  for visit in [1, 2] {
    insect = Insect.arriving(visit, orb, world.camera.view)
    expect not is_inside(world.camera.view, insect.at)
      and distance(insect.at, orb.weaver.design.hub) < 350
    expect not Insect { ..insect, at: orb.weaver.design.hub, fate: :leaving }.is_gone(
      world.camera.view
    )
  }

  drag(edit world, :prune, [(790, 0)])
  expect world.orb is none and is_inside(world.camera.view, world.spider().at)
}

// ## On the page

test "turning a phone keeps the web in sight, and the tools under the finger" with test_tabs {
  set_time_limit(960s)
  var sitting = Sitting(viewport: sideways)
  sitting.choose(:empty)
  for x in [F32(560), 770] {
    sitting.hold(:wire, [sitting.place_at(x, 30), sitting.place_at(x, 280)])
    sitting.let_go()
  }

  sitting.pass_until_she_rests()
  hub = sitting.orb().weaver.design.hub
  sitting.hold(:tear, [hub + vec2(30, 50)])
  sitting.let_go()
  sitting.pass_until_she_rests()
  sitting.pass(40)
  before = Report.of(sitting.twin)

  sitting.resize(upright)
  expect sitting.orb().weaver.design.anchors.all(anchor => 0 < sitting.pixel_of(anchor).x < 380)
  sitting.look()
  expect sitting.shows_spider()
  for bead in sitting.largest_beads(4) { expect sitting.stands_out(bead.at, vec2(0, 3)) }
  expect sitting.text(".tally li:last-child") == "1 tear"
  for share in before.shares {
    expect sitting.centimeters(".silk-{share.use.name}") == share.centimeters
  }

  // The wires are rusty at this height.
  sitting.resize(sideways)
  sitting.look()
  for x in [F32(560), 770] {
    expect is_brown(sitting.color(sitting.place_at(x, 200)))
    expect not is_brown(sitting.color(sitting.place_at(x + 5, 200)))
  }

  sitting.resize(upright)
  sitting.hold(:twig, [hub])
  sitting.let_go()
  expect sitting.text(".activity") == Activity.startled.note
  expect not sitting.orb().web.knots
    .any(knot => knot.spot == sitting.orb().weaver.design.hub_spot() and knot.is_held())
  expect (sitting.centimeters(".silk-torn") * 100 - sitting.orb().web.torn).abs() < 100

  sitting.new_web()
  sitting.pass(150)
  sitting.look()
  expect sitting.centimeters(".silk-torn") == 0 and sitting.centimeters(".silk-frame") > 50
  expect sitting.shows_spider()
}

test "after the phone is turned, Next morning, New web and Rows each span the same two wires"
    with test_tabs {
  set_time_limit(960s)
  var sitting = Sitting(viewport: sideways)
  sitting.choose(:empty)
  for y in [40, 140] { sitting.drag(:wire, [(120, y), (300, y)]) }
  sitting.pass_until_she_rests()
  sitting.resize(upright)
  sitting.next_morning()
  expect sitting.text(".morning") == "Morning 2"
  expect_a_web_between_the_wires(edit sitting)

  sitting.new_web()
  expect_a_web_between_the_wires(edit sitting)
  expect sitting.text(".morning, .total") == "Morning 1 | Supply 20.00 m"

  sitting.set_rows(:eight)
  expect_a_web_between_the_wires(edit sitting)
  expect sitting.text(".morning, .total, .tally li:first-child")
    == "Morning 1 | Supply 20.00 m | Rows 8.0 mm apart"
  sitting.pass(100)
  sitting.look()
  expect sitting.shows_spider()
}

fn expect_a_web_between_the_wires(edit sitting: Sitting) {
  sitting.pass(1)
  expect sitting.text(".activity") == Activity.framing.note
  expect is_tied_to_every_twig(sitting.twin)
  expect sitting.orb().weaver.design.anchors
    .all(anchor => is_inside(sitting.twin.camera.view, anchor))
}
