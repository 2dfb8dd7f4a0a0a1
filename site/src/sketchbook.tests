import random
import ./helpers { desktop }
import ./world { Tool, World }
import ./worlds { anywhere, drag }

test "nothing but pruning loses a drawn twig, and each stays in its own scene" {
  set_time_limit(120s)
  for seed in 0..10 {
    var rng = random.new(seed), shown = Scene.empty, world = World(:empty, 120_000, desktop)
    var drawn = List.filled(Scene.all.size, List<Twig>())
    for _ in 0..20 {
      (tool, count) = (Tool.all[rng.below(5)], world.twigs.size)
      drag(edit world, tool, [anywhere(edit rng), anywhere(edit rng)])
      if world.twigs.size > count { drawn[Int(shown)].push(world.twigs[count]) }
      if tool == :prune { drawn[Int(shown)].retain(twig => world.twigs.has(twig)) }
      if rng.below(8) == 0 { world.handle(:start_over(90_000)) }
      if rng.below(3) == 0 {
        shown = Scene.all[rng.below(4)]
        world.handle(:choose(shown))
      }

      own = shown.twigs()
      expect world.twigs.filter(twig => not own.has(twig)) == drawn[Int(shown)]
    }
  }
}
