import shading { vec2 }
import test_tabs { css, role, wait }
import ./helpers { sideways, upright }
import ./layout { Viewport }
import ./sitting { Sitting, press_and_move }

with test_tabs

test "tools are chosen by click or key, hurrying speeds her up, and a lost GPU loses no work" {
  set_time_limit(960s)
  sitting = Sitting()
  sitting.tab.click("Prune")
  expect sitting.text(".hint") == "Drag across a twig or a wire to take it away."
  for k, label in ["Twig", "Wire", "Gap", "Tear", "Prune"] {
    sitting.tab.press("{k + 1}")
    expect sitting.text("[aria-pressed=true]") == label
  }

  // She has nearly half a minute's work left.
  sitting.tab.click("Hurry")
  wait(8s)
  sitting.tab.click("Hurry")
  expect sitting.text(".activity") == "She waits at the hub. Try tearing a hole."
  ledger = sitting.text(".ledger")
  sitting.tab.lose_gpu()
  wait(7s)
  expect sitting.text(".ledger") == ledger

  sitting.tab.click("New web")
  wait(200ms)
  expect sitting.centimeters(".silk-reserve") == 2000
}

// ## Rows

test "the page opens on Her choice, and 8 mm holds through a patch and the next morning" {
  set_time_limit(1920s)
  var sitting = Sitting()
  expect sitting.rows_shown() == ("Her choice", "Rows 3.8 mm apart")
  sitting.set_rows(:eight)
  sitting.pass(1)
  expect sitting.rows_shown() == ("8 mm", "Rows 8.0 mm apart")
  expect sitting.text(".morning") == "Morning 1" and sitting.text(".total") == "Supply 20.00 m"
  expect sitting.journal() == [
    "Present web Hazel hedge 1 20.00 m 8.0 mm 0 0 0 0.00 m",
    "Blew away Hazel hedge 1 20.00 m 3.8 mm 0 0 0 0.00 m",
  ]

  sitting.pass_until_she_rests()
  expect sitting.text(".ledger dd")
    == "1.31 m | 4.06 m | 0.00 m | 4.76 m | 0.00 m | 0.00 m | 9.87 m | 20.00 m"

  sitting.hold(:twig, [vec2(-50, 10)])
  sitting.let_go()
  sitting.pass_until_she_rests()
  sitting.pass(40)
  sitting.look()
  for bead in sitting.largest_beads(3) { expect sitting.stands_out(bead.at, vec2(0, 3)) }
  expect sitting.rows_shown() == ("8 mm", "Rows 8.0 mm apart")

  sitting.next_morning()
  expect sitting.journal()[1].starts_with("Eaten Hazel hedge 1 20.00 m 8.0 mm 0 0 1 ")
  expect sitting.rows_shown() == ("8 mm", "Rows 8.0 mm apart")

  // Picking what's already chosen isn't a change.
  sitting.tab.click("Rows")
  sitting.tab.click(role(:option, "8 mm"))
  sitting.pass(1)
  expect sitting.text(".morning") == "Morning 2" and sitting.text(".total") != "Supply 20.00 m"

  sitting.set_rows(:five)
  sitting.pass(1)
  expect sitting.rows_shown() == ("5 mm", "Rows 5.0 mm apart") and sitting.text(".sum") == ""
  expect sitting.text(".morning") == "Morning 1" and sitting.text(".total") == "Supply 20.00 m"
}

test "Rows holds for the slider, New web, a scene and a gap, even if she can't pay for it" {
  set_time_limit(960s)
  var sitting = Sitting()
  sitting.set_rows(:five)
  sitting.set_silk(8)
  sitting.pass(1)
  expect sitting.rows_shown() == ("5 mm", "Rows 17.4 mm apart")
  expect sitting.journal()[0] == "Present web Hazel hedge 1 8.00 m 17.4 mm 0 0 0 0.00 m"
  sitting.set_silk(30)
  sitting.pass(1)
  expect sitting.rows_shown() == ("5 mm", "Rows 5.0 mm apart")

  sitting.set_rows(:twelve)
  sitting.choose(:fence)
  sitting.pass(1)
  expect sitting.rows_shown() == ("12 mm", "Rows 12.0 mm apart")
  sitting.hold(:gap, [vec2(0, 0), vec2(1, 0)])
  sitting.let_go()
  expect sitting.rows_shown() == ("12 mm", "Rows 12.0 mm apart")
  sitting.tab.click("New web")
  sitting.pass(1)
  expect sitting.rows_shown() == ("12 mm", "Rows 12.0 mm apart")
  expect sitting.text(".total") == "Supply 30.00 m"
}

test "a reload goes back to Her choice, and the journal keeps its 20.0 mm row" {
  set_time_limit(960s)
  var sitting = Sitting()
  sitting.set_silk(12)
  sitting.set_rows(:twenty)
  sitting.pass_until(world => world.orb?.has_begun_spiral() == true)
  sitting.set_rows(:her_choice)
  sitting.pass(1)
  expect sitting.rows_shown() == ("Her choice", "Rows 7.7 mm apart")

  sitting.set_rows(:twenty)
  sitting.pass(5)
  sitting.reload()
  expect sitting.rows_shown() == ("Her choice", "Rows 3.8 mm apart")
  expect sitting.journal()[1] == "Blew away Hazel hedge 1 12.00 m 20.0 mm 0 0 0 0.00 m"
}

const phones = [Viewport { width: 320, height: 640 }, upright, sideways]

test "on a phone, 8 mm can be chosen by keyboard alone, or by touch" {
  set_time_limit(1920s)
  is_touched = each(false, true)
  var sitting = Sitting(viewport: phones[each(0..3)], is_touched: is_touched)
  if is_touched {
    sitting.tab.tap("Rows")
  } else {
    for _ in 0..11 { sitting.tab.press("tab") }
    expect sitting.tab.is_focused("Rows")
    sitting.tab.press("enter")
  }

  expect sitting.text("[role=option]") == "Her choice | 5 mm | 8 mm | 12 mm | 20 mm"
  expect sitting.is_in_view("[role=option]")
  if is_touched {
    sitting.tab.tap(role(:option, "8 mm"))
  } else {
    for key in ["down", "down", "enter"] { sitting.tab.press(key) }
    expect sitting.tab.is_focused("Rows")
  }

  sitting.pass(1)
  expect sitting.rows_shown() == ("8 mm", "Rows 8.0 mm apart")
  expect sitting.journal()[0] == "Present web Hazel hedge 1 20.00 m 8.0 mm 0 0 0 0.00 m"
  for part in [".bar :is(button, select, input)", ".hint"] { expect sitting.is_in_view(part) }
}

test "typing a number in the list of rows doesn't change the tool" {
  set_time_limit(960s)
  var sitting = Sitting()
  sitting.tab.press_in("Rows", "enter")
  for key in ["5", "enter"] { sitting.tab.press(key) }
  sitting.pass(1)
  expect sitting.text(".rows span") == "5 mm" and sitting.text("[aria-pressed=true]") == "Twig"
}

// ## The keys that choose a tool

test "a tool's key works just after a scene or Rows is chosen, but not in the open list of rows" {
  set_time_limit(960s)
  var sitting = Sitting()
  sitting.choose(:fence)
  sitting.pass(600)
  expect sitting.tab.is_focused("Scene")
  sitting.tab.press("4")
  expect sitting.tool_chosen() == "Tear"
  press_and_move(sitting.tab, (500, 300), (600, 400))
  sitting.tab.pointer_up()
  wait(3s)
  expect sitting.tab.value("Scene") == "fence" and sitting.journal().size == 2
  expect sitting.text(".tally li:last-child") == "1 tear"

  sitting.set_rows(:eight)
  sitting.tab.press("5")
  wait(200ms)
  expect sitting.tool_chosen() == "Prune" and sitting.text(".rows span") == "8 mm"
  expect sitting.tab.is_focused("Rows") and not sitting.tab.is_visible(role(:option, "5 mm"))

  sitting.tab.press("enter")
  expect sitting.tab.is_visible(role(:option, "5 mm"))
  for key in ["5", "enter"] { sitting.tab.press(key) }
  expect sitting.tool_chosen() == "Prune" and sitting.text(".rows span") == "5 mm"
}

// All that the page shows but for the tool and its hint, and where the focus is.
fn all_but_the_tool(sitting: Sitting) -> List<Text> {
  [
    sitting.text(".notebook, .settings, [role=option], .journal"),
    sitting.tab.value("Scene"),
    sitting.tab.name_of(css(":focus")),
  ]
}

test "wherever Tab puts the focus, the keys 1 to 5 choose their tool and do nothing else" {
  set_time_limit(960s)
  var sitting = Sitting()
  for _ in 0..sitting.tab.count(css("canvas, .bar :is(button, select, input)")) {
    sitting.tab.press("tab")
    before = all_but_the_tool(sitting)
    for button in Button.all {
      sitting.tab.press(button.shortcut)
      expect (sitting.tool_chosen(), all_but_the_tool(sitting)) == (button.label, before)
    }
  }

  expect sitting.tab.is_focused("Hurry")

  // Nor are they taken for the first letter of a name that's typed next.
  sitting.tab.press_in("Scene", "4")
  sitting.tab.press("n")
  expect sitting.tab.value("Scene") == "fork"
  sitting.tab.press_in("Rows", "4")
  for key in ["enter", "5", "enter"] { sitting.tab.press(key) }
  expect sitting.text(".rows span") == "5 mm" and sitting.tool_chosen() == "Tear"
}

test "a tool's key does nothing while the journal is open" {
  set_time_limit(960s)
  sitting = Sitting()
  sitting.tab.click("Journal")
  for key in ["4", "escape"] { sitting.tab.press(key) }
  expect sitting.tool_chosen() == "Twig"
  sitting.tab.press("4")
  expect sitting.tool_chosen() == "Tear"
}
