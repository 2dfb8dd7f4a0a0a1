// What the page does while there's no picture.
import test_tabs { BrowserTab, css, open_tab, wait }
import ./helpers { sideways }
import ./report { Activity }
import ./sitting { Sitting, press_and_move }

with test_tabs

test "without WebGPU, the page says so" {
  expect open_tab("/").is_visible("This page needs WebGPU.")
}

test "Prune leaves a wire alone while the GPU is away, and takes it once the picture is back" {
  set_time_limit(960s)
  var sitting = Sitting()
  sitting.drag(:wire, [(1100, 300), (1200, 300)])
  sitting.tab.click("Prune")
  with_wire = sitting.sketchbook()
  sitting.tab.lose_gpu()
  wait(3s)
  expect sitting.tab.is_visible("This page needs WebGPU.")
  press_and_move(sitting.tab, (1150, 250), (1150, 350))
  sitting.tab.pointer_up()
  wait(4s)
  expect sitting.tab.is_visible("Prune") and sitting.sketchbook() == with_wire

  sitting.reload()
  sitting.look()
  (steel, meadow) = (sitting.color(vec2(204, -32)), sitting.color(vec2(204, -27)))
  expect steel.b > steel.g and meadow.b < meadow.g
  sitting.drag(:prune, [(1150, 250), (1150, 350)])
  expect sitting.sketchbook() == `{"scene":"hedge","sketches":[]}`
}

test "a twig that's being drawn when the GPU goes is dropped, and the same web stands" {
  set_time_limit(960s)
  sitting = Sitting()
  press_and_move(sitting.tab, (500, 300), (700, 400))
  sitting.tab.lose_gpu()
  wait(3s)
  sitting.tab.pointer_up()
  wait(4s)
  expect sitting.sketchbook() is none and sitting.text(".activity") == Activity.winding.note
  expect sitting.journal() == ["Present web Hazel hedge 1 20.00 m 3.8 mm 0 0 0 0.00 m"]
}

test "without WebGPU, a drag saves nothing" {
  tab = open_tab("/")
  press_and_move(tab, (500, 300), (700, 400))
  tab.pointer_up()
  wait(1s)
  expect tab.stored_keys(:local) == []
}

type Means = mouse | finger | keys

// A stroke begins near the middle of a sideways phone, and runs through the web to the right.
fn begin_stroke(tab: BrowserTab, means: Means, tool: Str) {
  tab.press_in(css("canvas"), tool)
  match means {
    :mouse => press_and_move(tab, (400, 150), (400, 150))
    :finger => tab.finger_down(css("canvas"), 400, 150)
    :keys => tab.press("space")
  }
}

fn end_stroke(tab: BrowserTab, means: Means) {
  match means {
    :mouse => {
      tab.point_at(css("canvas"), 700, 190)
      tab.pointer_up()
    }
    :finger => {
      tab.finger_move(css("canvas"), 700, 190)
      tab.finger_up()
    }
    :keys => for key in ["right", "right", "space", "left", "left"] { tab.press(key) }
  }
}

// Uses each control that's still on the page.
fn use_the_controls(tab: BrowserTab) {
  for (label, value) in [("Scene", "Old fence"), ("Silk", "9")] {
    if tab.is_visible(label) { tab.type(label, value) }
  }

  for label in ["New web", "Rows", "Next morning"] {
    if not tab.is_visible(css("[aria-label='{label}']")) { continue }
    tab.click(label)
    if label == "Rows" { tab.click("8 mm") }
  }
}

test "nothing that's done while there's no picture changes the drawings or the web, then or later" {
  set_time_limit(1920s)
  means = each(Means.mouse, Means.finger, Means.keys)
  var sitting = Sitting(viewport: sideways)
  sitting.drag(:wire, [(650, 150), (650, 230)])
  (tab, drawings, journal) = (sitting.tab, sitting.sketchbook(), sitting.journal())
  begin_stroke(tab, means, "1")
  tab.lose_gpu()
  end_stroke(tab, means)

  // The page only apologizes once it has tried to get the GPU back.
  for is_apologizing in [false, true] {
    expect tab.is_visible("This page needs WebGPU.") == is_apologizing
    for tool in ["1", "2", "3", "4", "5"] {
      begin_stroke(tab, means, tool)
      end_stroke(tab, means)
    }

    use_the_controls(tab)
    wait(2200ms)
    expect sitting.sketchbook() == drawings
  }

  begin_stroke(tab, means, "1")
  wait(3s)
  end_stroke(tab, means)
  wait(1s)
  expect sitting.sketchbook() == drawings and sitting.journal() == journal
  expect sitting.text(".activity") == Activity.winding.note
}
