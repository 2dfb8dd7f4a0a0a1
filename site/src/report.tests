import shading { vec2 }
import ./helpers { desktop }
import ./worlds { skip_until_she_rests }

test "the figures add up to the supply, even where each alone would round the same way" {
  var web = Web(1000, 2)
  for anchor in 0..2 { _ = web.knot_at(:twig(anchor)) }
  strand = Strand { from: 0, to: 1, length: 140, kind: :frame }
  _ = web.lay(strand)
  _ = web.tear(0)
  _ = web.lay(strand)
  _ = web.lay(Strand { ..strand, kind: :hub })
  _ = web.lay(Strand { ..strand, repair: 1 })
  expect shares_of(web).map(share => share.centimeters) == [1, 2, 0, 0, 1, 2, 4]
}

test "each kind of silk is counted in its own row, and a repair of any kind is a patch" {
  var web = Web(100_000, 2)
  for anchor in 0..2 { _ = web.knot_at(:twig(anchor)) }
  _ = web.lay(Strand { from: 0, to: 1, length: 12_800, kind: :spiral })
  _ = web.tear(0)
  for k, kind in [Kind.frame, :spoke, :hub, :scaffold, :spiral] {
    _ = web.lay(Strand { from: 0, to: 1, length: 100 << k, kind })
    _ = web.lay(Strand { from: 0, to: 1, length: 1000, kind, repair: k + 1 })
  }

  expect shares_of(web).map(share => "{share.use.label}: {share.centimeters}") == [
    "Frame: 1",
    "Spokes and hub: 6",
    "Scaffold: 8",
    "Sticky spiral: 16",
    "Patches: 50",
    "Torn away: 128",
    "In reserve: 791",
  ]
}

test "the notebook follows her through each stage of a web" {
  var world = World(:fork, 200_000, desktop), activities = List<Activity>()
  while activities.last() != :waiting and world.time < 300.0 {
    activity = Report.of(world).activity
    if activities.last() != activity { activities.push(activity) }
    for _ in 0..10 { world.step() }
  }

  expect activities == [:framing, :laying_spokes, :meshing, :scaffolding, :winding, :waiting]
}

test "the notebook follows her through each course of her meal, and into the next morning" {
  var world = World(:fork, 80_000, desktop), activities = List<Activity>()
  skip_until_she_rests(edit world, 3)
  expect Report.of(world).activity == :waiting
  world.handle(:next_morning)
  for _ in 0..16 * 6 {
    activity = Report.of(world).activity
    if activities.last() != activity { activities.push(activity) }
    for _ in 0..10 { world.step() }
  }

  expect activities == [:eating_threads, :eating_spokes, :eating_frame, :fed, :framing]
}

test "the notebook counts a tear, and says for a while that she's spent before she eats the web" {
  var world = World(:fork, 80_000, desktop)
  skip_until_she_rests(edit world, 3)
  expect Report.of(world).activity == :waiting
  world.handle(:press(:tear, vec2(0, 0)))
  for row in 0..=40 { world.handle(:move(vec2(F32(row % 2), F32(row) / 40))) }
  world.handle(:release)
  expect Report.of(world).activity == :startled

  while Report.of(world).activity is :startled | :patching { world.step() }
  for _ in 0..20 * 60 { world.step() }
  expect Report.of(world).activity == :spent and Report.of(world).tears == 1
  for _ in 0..6 * 60 { world.step() }
  expect world.orb?.meal is not none and Report.of(world).tears == 1
  while world.morning.number == 1 { world.step() }
  expect Report.of(world).activity == :framing and Report.of(world).tears == 0
}

// The figures of the next morning's sum, in the order that they're printed.
fn working(supply: Silk, torn: Silk, flies: Size) -> List<Int> {
  sum = sum_of(Morning.first(supply).next(torn, flies)) else panic("no sum")
  [sum.yesterday, sum.torn, sum.put_by, sum.made_up, sum.let_go, sum.today]
}

test "the sum comes out as it's printed, with what was made up or let go" {
  expect working(200_000, 46_409, 17) == [2000, 464, 510, 0, 0, 2046]
  expect working(80_000, 16_500, 0) == [800, 165, 0, 165, 0, 800]
  expect working(90_000, 90_000, 2) == [900, 900, 60, 740, 0, 800]
  expect working(300_000, 1100, 1) == [3000, 11, 30, 0, 19, 3000]
  expect working(201_940, 1160, 0) == [2019, 11, 0, 0, 0, 2008]
}
