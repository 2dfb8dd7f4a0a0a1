import shading { vec2 }
import test_tabs
import ./sitting { Sitting }

with test_tabs

test "the example in README.md runs as it's shown" {
  set_time_limit(960s)
  var sitting = Sitting()
  sitting.choose(:empty)
  for x in [450, 830] { sitting.drag(:wire, [(x, 200), (x, 600)]) }
  sitting.pass(600)
  expect sitting.text(".activity") == "She waits at the hub. Try tearing a hole."

  sitting.drag(:tear, [(560, 450), (620, 500)])
  sitting.pass_until_she_rests()
  expect sitting.text(".tally li:last-child, .total dd") == "20.00 m | 1 tear"
  expect sitting.text(".silk-patches dd, .silk-torn dd") == "0.65 m | 0.59 m"
  expect sitting.centimeters(".ledger > :not(.total)") == 2000
}

test "the notebook accounts for the whole supply, and less silk widens the rows" {
  set_time_limit(960s)
  var sitting = Sitting()
  expect sitting.text(".activity") == "She winds the sticky spiral inward."
  expect sitting.text(".total") == "Supply 20.00 m"
  expect sitting.centimeters(".ledger > :not(.total)") == 2000
  expect (sitting.centimeters(".silk-reserve") * 100 - sitting.orb().web.reserve).abs() <= 50
  for share in Report.of(sitting.twin).shares {
    expect sitting.text(".silk-{share.use.name} dt") == share.use.label
    expect sitting.centimeters(".silk-{share.use.name}") == share.centimeters
  }

  expect sitting.tab.attribute("Silk", "min") == "8"
    and sitting.tab.attribute("Silk", "max") == "30"
  expect sitting.text(".tally li") == "Rows 3.8 mm apart | 8 turnbacks | 0 tears"

  sitting.tab.type("Silk", "9")
  sitting.pass(2)
  expect sitting.text(".activity") == "She strings a frame between the anchors."
  expect sitting.centimeters(".silk-reserve") == sitting.centimeters(".total") == 900

  // The skeleton takes over 5 m either way, which leaves about a quarter as much for the spiral.
  expect sitting.text(".tally li") == "Rows 13.8 mm apart | 0 turnbacks | 0 tears"
}

test "she's seen to eat her web, as the notebook says, until the reserve is the whole supply" {
  set_time_limit(960s)
  var sitting = Sitting()
  sitting.set_silk(12)
  sitting.pass_until_she_rests()
  expect sitting.text(".morning") == "Morning 1" and sitting.text(".sum") == ""
  (spiral, frame) = (sitting.centimeters(".silk-spiral"), sitting.centimeters(".silk-frame"))
  sitting.tab.press_in("Next morning", "enter")
  sitting.twin.handle(:next_morning)
  sitting.pass(30)
  expect sitting.text(".activity") == "She eats the spiral and the hub."
  expect 0 < sitting.centimeters(".silk-spiral") < spiral
    and sitting.tab.is_disabled("Next morning")

  sitting.pass(50)
  sitting.look()
  expect sitting.text(".activity") == "She reels in the spokes, and eats them."
  expect (sitting.centimeters(".silk-spiral"), sitting.centimeters(".silk-frame")) == (0, frame)
  expect sitting.shows_spider() and sitting.strands_seen(:frame) == 10
  sitting.pass(40)
  expect sitting.text(".activity") == "Last of all, she eats the frame."
  expect sitting.centimeters(".silk-spokes") == 0
  sitting.pass_until(world => Report.of(world).activity == :fed)
  sitting.pass(1)
  expect sitting.centimeters(".silk-reserve") == 1200 and sitting.tab.is_disabled("Next morning")

  sitting.finish_morning()
  expect sitting.text(".morning") == "Morning 2" and sitting.text(".total") == "Supply 12.00 m"
  expect sitting.tab.is_enabled("Next morning") and sitting.tab.is_focused("Next morning")
  expect sitting.journal()[1..] == [
    "Eaten Hazel hedge 1 12.00 m 7.7 mm 0 0 0 0.00 m",
    "Blew away Hazel hedge 1 20.00 m 3.8 mm 0 0 0 0.00 m",
  ]

  sitting.choose(:empty)
  sitting.pass(1)
  expect sitting.text(".morning") == "Morning 1" and sitting.tab.is_disabled("Next morning")
}

test "a fly is put by for the next morning's sum, and is forfeit if its web blows away" {
  set_time_limit(3840s)
  var sitting = Sitting()
  sitting.pass_until(world => world.orb?.errand is some(:hunting(_)))
  expect sitting.text(".catch li") == "0 flies caught, 0 missed | 0.00 m put by for tomorrow"
  reserve = sitting.centimeters(".silk-reserve")
  sitting.pass_until(world => world.orb?.flies.caught == 1)
  sitting.pass(1)
  expect sitting.text(".catch li") == "1 fly caught, 0 missed | 0.30 m put by for tomorrow"
  expect sitting.text(".total") == "Supply 20.00 m"
    and sitting.centimeters(".silk-reserve") == reserve

  sitting.next_morning()
  expect sitting.text(".sum li")
    == "20.00 m yesterday | − 0.11 m torn | + 0.30 m put by | = 20.19 m today"
  expect sitting.text(".morning") == "Morning 2" and sitting.text(".total") == "Supply 20.19 m"
  expect sitting.text(".catch li") == "0 flies caught, 0 missed | 0.00 m put by for tomorrow"
  expect sitting.tab.value("Silk") == "20" and sitting.text(".supply") == "20 m"

  // One fly slips through and a bee tears a hole. She catches the next fly, and then loses a twig
  // that the web hangs from.
  sitting.pass_until(world => world.orb?.flies.caught == 1)
  sitting.pass(20)
  expect sitting.text(".catch li") == "1 fly caught, 1 missed | 0.30 m put by for tomorrow"
  expect sitting.twin.visits == 4 and sitting.text(".silk-torn dd") == "0.42 m"
  figures = "Hazel hedge 2 20.19 m 3.6 mm 1 1 2 0.42 m"
  first = "Eaten Hazel hedge 1 20.00 m 3.8 mm 1 0 1 0.11 m"
  expect sitting.journal() == ["Present web {figures}", first]
  sitting.hold(:prune, [vec2(118, 84)])
  sitting.let_go()
  expect sitting.text(".morning") == "Morning 2" and sitting.text(".total") == "Supply 20.19 m"
  expect sitting.text(".catch li") == "0 flies caught, 0 missed | 0.00 m put by for tomorrow"

  sitting.tab.click("New web")
  sitting.pass(1)
  expect sitting.text(".morning") == "Morning 1" and sitting.text(".total") == "Supply 20.00 m"
  expect sitting.text(".sum") == "" and sitting.journal()[1..] == ["Blew away {figures}", first]
}

test "over 30 m, the notebook says how much was let go" {
  set_time_limit(960s)
  var sitting = Sitting()
  sitting.set_silk(30)
  sitting.pass_until(world => world.orb?.flies.caught == 1)
  expect (sitting.orb().web.torn + 50) / 100 == 8
  sitting.next_morning()
  expect sitting.text(".sum li")
    == "30.00 m yesterday | − 0.08 m torn | + 0.30 m put by | − 0.22 m let go | = 30.00 m today"
}
