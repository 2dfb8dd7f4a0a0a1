// Using the tools on the picture by keyboard.
import test_tabs { css }
import ./report { Activity }
import ./sitting { Sitting }

with test_tabs

test "a hole can be poked with the keyboard" {
  set_time_limit(960s)
  var sitting = Sitting()
  for key in ["tab", "enter", "enter"] { sitting.tab.press(key) }
  sitting.pass(1)
  expect sitting.text(".activity") == "Something has torn the web!"
}

fn steer(sitting: Sitting, key: Str, presses: Int) {
  for _ in 0..presses { sitting.tab.press(key) }
}

// Chooses a tool by its key, and drags it with an arrow key.
fn drag_by_keys(edit sitting: Sitting, tool: Str, arrow: Str, presses: Int, ending: Str = "space") {
  for key in [tool, "space"] { sitting.tab.press(key) }
  steer(sitting, arrow, presses)
  sitting.tab.press(ending)
  sitting.pass(1)
}

test "the keyboard can use every tool, and take a stroke back" {
  set_time_limit(960s)
  var sitting = Sitting()
  sitting.tab.type("Scene", "Open air")
  sitting.tab.focus(css("canvas"))
  drag_by_keys(edit sitting, "1", "up", 20)
  steer(sitting, "right", 12)
  drag_by_keys(edit sitting, "2", "down", 20, ending: "escape")
  drag_by_keys(edit sitting, "2", "up", 20, ending: "tab")
  expect sitting.text(".activity") == Activity.wanting_twigs.note

  sitting.tab.press("shift+tab")
  drag_by_keys(edit sitting, "2", "down", 20)
  expect sitting.text(".activity") == Activity.framing.note

  sitting.pass(100)
  steer(sitting, "up", 10)
  drag_by_keys(edit sitting, "4", "left", 6)
  expect sitting.text(".activity") == Activity.startled.note
  drag_by_keys(edit sitting, "5", "left", 10)
  expect sitting.text(".activity") == Activity.wanting_twigs.note
  drag_by_keys(edit sitting, "3", "left", 10)
  expect sitting.text(".activity") == Activity.wanting_anchors.note
}

test "Escape ends a tear, and what it had already torn stays torn" {
  set_time_limit(960s)
  var sitting = Sitting()
  sitting.tab.focus(css("canvas"))
  drag_by_keys(edit sitting, "4", "right", 5, ending: "escape")
  torn = sitting.centimeters(".silk-torn")
  expect torn == 49

  steer(sitting, "down", 5)
  sitting.pass(30)
  expect sitting.centimeters(".silk-torn") == torn
  expect sitting.text(".activity, .tally li:last-child")
    == "She patches the hole from her reserve. | 1 tear"
}
