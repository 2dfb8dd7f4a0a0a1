import test_tabs
import ../sitting { Sitting, is_brown }
import ../web { Kind }

with test_tabs

test "the first screen shows the sunlit hedge, the spider and each kind of silk" {
  set_time_limit(960s)
  var sitting = Sitting()
  sitting.look()
  (sun, shade) = (sitting.color(vec2(215, -120)), sitting.color(vec2(-235, 20)))
  expect sun.r > 240 and sun.g > 230 and shade.r < shade.g < 110
  expect is_brown(sitting.color(vec2(-143, 92)))
  leaf = sitting.color(vec2(156, -123))
  expect leaf.g > leaf.r and leaf.g > leaf.b + 60

  expect sitting.shows_spider()
  for kind in [Kind.frame, :spoke, :scaffold, :spiral] { expect sitting.strands_seen(kind) == 10 }
}

test "a tear throws off wisps, and its patch is paid from the reserve and beaded with dew" {
  set_time_limit(960s)
  var sitting = Sitting()
  sitting.pass_until_she_rests()
  reserve = sitting.centimeters(".silk-reserve")
  sitting.hold(:tear, [vec2(-60, 0), vec2(-40, 20)])
  sitting.let_go()
  expect sitting.text(".activity") == "Something has torn the web!"
  expect sitting.centimeters(".silk-torn") > 20

  // Wisps of the torn silk drift over the hole.
  sitting.pass(4)
  sitting.look()
  wisp = sitting.twin.litter.wisps.min_by(wisp => (wisp.from + wisp.to - vec2(-100, 20)).length())
    else panic("no wisps")
  aside = (wisp.to - wisp.from).normalize_or_zero().perpendicular() * 1.4
  expect sitting.stands_out(threads.adrift(wisp).point_at(0.5), aside)

  sitting.pass(10)
  expect sitting.text(".activity") == "She patches the hole from her reserve."
  sitting.pass(90)
  sitting.look()
  expect (
    reserve - sitting.centimeters(".silk-reserve") - sitting.centimeters(".silk-patches")
  ).abs() <= 1
  expect sitting.centimeters(".ledger > :not(.total)") == 2000

  // The first repair's beads glow amber at the rim that's away from the sun.
  for bead in sitting.largest_beads(8) {
    glow = sitting.color(bead.at + vec2(-0.8, 0.4) * bead.radius)
    expect glow.r > 170 and glow.r > glow.b + 25
  }
}

test "in open air she dangles, until a twig and a wire are drawn around a gap" {
  set_time_limit(960s)
  var sitting = Sitting()
  sitting.choose(:empty)
  sitting.pass(30)
  expect sitting.text(".activity") == "She needs a gap to span. Draw two or three twigs around one."

  sitting.hold(:gap, [vec2(-60, 20), vec2(60, 20)])
  sitting.look()
  expect sitting.shows_spider() and sitting.stands_out(vec2(-58, 20), vec2(0, 4))
  expect not is_brown(sitting.color(vec2(-80, 50)))
  meadow = sitting.color(vec2(80, 0))
  sitting.let_go()
  expect sitting.text(".activity")
    == "She can't span that gap. Draw twigs around it, or mark another."

  sitting.hold(:twig, [vec2(-80, 90), vec2(-80, -90)])
  sitting.let_go()
  sitting.hold(:wire, [vec2(80, 90), vec2(150, 0), vec2(80, -90)])
  sitting.look()
  wire = sitting.color(vec2(80, 0))
  expect is_brown(sitting.color(vec2(-80, 50)))
    and meadow.g > meadow.r + 15
    and wire.g < wire.r + 15
  sitting.let_go()
  expect sitting.text(".activity") == "She strings a frame between the anchors."

  // The only silk so far is the line that she's casting.
  sitting.pass_until(world => world.orb?.errand is some(:casting(_, progress)) and progress > 0.4)
  sitting.look()
  [line] = threads.of_orb(sitting.orb(), 0)[..] else panic("there should be one line")
  expect sitting.stands_out(line.point_at(0.5), vec2(0, 3))
}

test "a blue fly is caught, and later a yellow bee comes by" {
  set_time_limit(960s)
  var sitting = Sitting()
  sitting.pass_until(world => world.insects.any(insect => insect.fate is :stuck(..)))
  sitting.look()
  fly = sitting.twin.insects[0]
  tail = sitting.color(fly.at - direction(fly.heading) * 3.5)
  expect tail.b > tail.r + 60
  sitting.pass(20)
  expect sitting.text(".activity") == "She has caught a fly."

  sitting.pass_until(
    world => world.insects.any(insect => insect.species == :bee and insect.at.x.abs() < 200)
  )
  sitting.look()
  bee = sitting.twin.insects.last() else panic("no bee")
  stripe = sitting.color(bee.at - direction(bee.heading) * 3.2)
  expect stripe.r > 190 and stripe.r > stripe.b + 100
}
