import random
import shading { vec2 }
import ./world { Input }
import ./worlds { between_two_twigs, drag }

test "a tap pokes a hole, and a canceled stroke does nothing" {
  var world = between_two_twigs()
  for input in [Input.press(:twig, vec2(0.2, 0.5)), :move(vec2(0.8, 0.5)), :cancel, :release] {
    world.handle(input)
  }

  expect world.scenery.twigs.size == 2 and world.orb?.web.torn == 0
  drag(edit world, :twig, [(0, -10)])
  expect world.scenery.twigs.size == 2 and (world.orb?.web.torn else 0) > 0
}

test "a wire that's pulled out and brought back doesn't poke a hole" {
  var world = between_two_twigs()
  drag(edit world, :wire, [(0, -10), (150, 40), (2, -8)])
  expect world.scenery.twigs.size == 2 and world.orb?.web.torn == 0
}

test "only the Tear tool or a tap tears the web" {
  before = between_two_twigs()
  for seed in 0..60 {
    var rng = random.new(seed), world = copy before
    (x, y) = (rng.between(-40, 40), rng.between(-40, 40))
    away = (x + rng.between(30, 150), rng.between(-100, 100))
    back = (x + rng.between(-12, 12), y + rng.between(-12, 12))
    tool = Tool.all[seed % 5]
    drag(edit world, tool, [(x, y), away, back])
    expect ((world.orb?.web.torn else 0) > 0) == (tool == :tear)
  }
}
