import shading { vec2 }
import test_tabs { becomes_true, css, wait }
import ./helpers { desktop, sideways, upright }
import ./sitting { Sitting }

with test_tabs

// Has her eat a web that she has hardly begun.
fn end_web(sitting: Sitting) {
  sitting.tab.click("Next morning")
  wait(1s)
}

test "the browser keeps the latest 30 webs, and clearing them leaves the present web and the twigs" {
  set_time_limit(960s)
  var sitting = Sitting()
  sitting.choose(:empty)
  for x in [F32(-80), 80] {
    sitting.hold(:twig, [vec2(x, 90), vec2(x + 7, -90)])
    sitting.let_go()
  }

  for _ in 0..31 { end_web(sitting) }
  expect sitting.text(".morning") == "Morning 32"
  sitting.reload()
  expect sitting.text(".morning") == "Morning 1" and sitting.centimeters(".silk-frame") > 0
  expect sitting.journal(column: 1)
    == List<Text>.filled_by(31, k => if k == 0 { "Present web" } else { "Eaten" })
  expect sitting.journal(column: 3) == ["1"] + List.filled_by(30, k => "{31 - k}")

  // On a phone, the keyboard can scroll down to the oldest.
  sitting.resize(sideways)
  sitting.tab.click("Journal")
  oldest = ".journal tbody tr:last-child"
  expect not sitting.is_in_view(oldest)
  for key in ["tab", "end"] { sitting.tab.press(key) }
  expect becomes_true(2s, () => sitting.is_in_view(oldest))

  present = sitting.tab.texts(css(".journal tbody tr"))[..1]
  sitting.tab.click("Clear journal")
  expect sitting.tab.texts(css(".journal tbody tr")) == present
  sitting.resize(desktop)
  wait(500ms)
  sitting.reload()
  expect sitting.journal().size == 1 and sitting.centimeters(".silk-frame") > 0
}

test "a web that has only reached its scaffold gets no row" {
  set_time_limit(960s)
  var sitting = Sitting()
  sitting.new_web()
  sitting.pass(400)
  expect sitting.text(".activity") == "She winds a scaffold outward, to eat again later."
  expect sitting.text(".silk-spiral dd") == "0.00 m"

  sitting.new_web()
  sitting.pass(1)
  expect sitting.journal(column: 1) == ["Present web", "Blew away"]
  expect sitting.journal()[1] == "Blew away Hazel hedge 1 20.00 m 3.8 mm 0 0 0 0.00 m"
}

test "a gap that she can't span leaves no present web, until a reload forgets the mark" {
  set_time_limit(960s)
  var sitting = Sitting()
  refusal = "She can't span that gap. Draw twigs around it, or mark another."
  sitting.drag(:gap, [(60, 400)])
  expect sitting.text(".activity") == refusal
  sitting.new_web()
  sitting.pass(1)
  expect sitting.text(".activity") == refusal and sitting.journal(column: 1) == ["Blew away"]

  for label in ["Journal", "Clear journal"] { sitting.tab.click(label) }
  expect sitting.tab.is_visible("There are no webs yet.")
  wait(500ms)
  sitting.reload()
  expect sitting.text(".activity, .tally li:first-child")
    == "She winds the sticky spiral inward. | Rows 3.8 mm apart"
}

test "two tabs that end their webs at the same moment keep each other's rows" {
  set_time_limit(960s)
  sittings: List<Sitting> = [Sitting(), Sitting()]
  for k, sitting in sittings { sitting.tab.type("Silk", "{k + 10}") }
  wait(100ms)
  for sitting in sittings { sitting.tab.click("Next morning") }
  wait(1s)
  sittings[0].reload()
  for sitting in sittings {
    expect sitting.journal(column: 1) == ["Present web", "Eaten", "Eaten", "Blew away", "Blew away"]
    expect sitting.journal(column: 4)[1..].sorted() == ["10.00 m", "11.00 m", "20.00 m", "20.00 m"]
  }
}

test "drawings that were saved before there was a journal still open" {
  set_time_limit(960s)
  sitting = Sitting()
  wires = [-80, 80].map(x => {
    joints = List.filled_by(46, k => "[{x},{k * 4 - 90}]").join(",")
    `{"scene":"empty","material":"wire","joints":[` + joints + "]}"
  })

  sitting.tab.store(:local, "sketchbook", `{"scene":"empty","sketches":[` + wires.join(",") + "]}")
  sitting.reload()
  expect sitting.centimeters(".silk-frame") > 0 and sitting.journal(column: 2) == ["Open air"]
}

test "the journal fits any screen, opens by keyboard, and holds the world still until Escape" {
  set_time_limit(960s)
  var sitting = Sitting(viewport: each(upright, sideways, desktop))
  for part in [".morning", ".catch", ".mornings button"] { expect sitting.is_in_view(part) }
  expect sitting.text(".activity") == "She winds the sticky spiral inward."
  sitting.tab.press_in("Next morning", "tab")
  sitting.tab.press("enter")
  spool = sitting.tab.attribute(css(".spool .silk-spiral"), "style")

  expect sitting.is_in_view(".journal") and sitting.is_in_view(".journal td")
  expect sitting.tab.count(css(".journal td")) == 9
  for part in [".journal", ".journal :has(> table)"] {
    expect not sitting.tab.overflows_horizontally(css(part))
  }

  wait(1m)
  sitting.tab.press("escape")
  expect sitting.tab.count(css(".journal")) == 0 and sitting.tab.is_focused("Journal")
  expect sitting.tab.attribute(css(".spool .silk-spiral"), "style") == spool

  // The twin hasn't waited, and they're still in step.
  sitting.pass(10)
  sitting.resize(desktop)
  expect sitting.tab.attribute(css(".spool .silk-spiral"), "style") != spool
  expect (sitting.centimeters(".silk-reserve") * 100 - sitting.orb().web.reserve).abs() <= 50
}

test "opening the journal drops a stroke that's under way" {
  set_time_limit(960s)
  var sitting = Sitting()

  // Letting go here would poke a hole.
  sitting.hold(:twig, [vec2(-60, 0)])
  sitting.tab.press_in("Journal", "enter")
  wait(200ms)
  sitting.tab.pointer_up()
  wait(200ms)
  sitting.tab.press("escape")
  wait(200ms)
  expect sitting.centimeters(".silk-torn") == 0
}
