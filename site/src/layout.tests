import shading { vec2 }
import test_tabs { BoundingBox, css }
import ./geometry
import ./helpers { desktop, sideways, upright }
import ./report { Activity }
import ./scenes { Scene }
import ./sitting { Sitting }
import ./world { World }

with test_tabs

fn panels_of(sitting: Sitting) -> List<BoundingBox> {
  sitting.tab.bounding_boxes(css(".notebook, .hint, #key-hint, .bar"))
}

// The panels that some part of the frame lies under.
fn over_the_frame(sitting: Sitting) -> List<BoundingBox> {
  corners = sitting.orb().weaver.design.anchors.map(anchor => sitting.pixel_of(anchor))
  outline = geometry.resample(corners + [corners[0]], 1).map(pixel => pixel.to_f64())
  panels_of(sitting).filter(panel => {
    outline.any(at => 0 <= at.x - panel.x <= panel.width and 0 <= at.y - panel.y <= panel.height)
  })
}

test "each ready-made scene opens with its frame clear of the tools, the hints and the notebook" {
  set_time_limit(960s)
  var sitting = Sitting(viewport: each(sideways, upright, desktop))
  for scene in [Scene.fence, :fork, :hedge] {
    sitting.choose(scene)
    sitting.pass(1)
    for key in ["5", "4", "3", "2", "1"] {
      sitting.tab.press_in("Twig", key)
      expect over_the_frame(sitting) == []
    }

    sitting.tab.press_in(css("canvas"), "left")
    expect panels_of(sitting).size == 4 and over_the_frame(sitting) == []
  }
}

// A sitting whose notebook has all its figures and its longest note, until any time passes.
fn with_a_full_notebook() -> Sitting {
  var sitting = Sitting()
  sitting.set_silk(8)
  swipe_the_finished_web(edit sitting)
  expect (sitting.orb().web.torn + 50) / 100 == 176
  sitting.next_morning()
  swipe_the_finished_web(edit sitting)
  sitting.pass_until_she_rests()
  sitting.tab.click("Twig")
  expect sitting.text(".activity") == Activity.spent.note
  expect sitting.text(".sum li")
    == "8.00 m yesterday | − 1.76 m torn | + 0.00 m put by | + 1.76 m made up | = 8.00 m today"
  sitting
}

fn swipe_the_finished_web(edit sitting: Sitting) {
  sitting.pass_until_she_rests()
  sitting.hold(:tear, [vec2(-120, -20), vec2(120, -20)])
  sitting.let_go()
}

// These have each of the style sheet's layouts.
const viewports = [
  (800, 380), (380, 800), (1280, 800), (667, 375), (360, 640), (768, 1024), (600, 960), (1024, 640),
  (1024, 1366), (1920, 950),
].map(((width, height)) => Viewport { width, height })

test "a ready-made scene's frame is clear in any layout, after a resize and for a new web too" {
  set_time_limit(3840s)
  var sitting = with_a_full_notebook()
  for viewport in viewports {
    sitting.tab.resize(viewport.width, viewport.height)
    sitting.viewport = viewport
    for part in [".morning", ".catch", ".sum"] { expect sitting.is_in_view(part) }
    for scene in [Scene.hedge, :fence, :fork] {
      for opened_in in viewports {
        sitting.twin = World(scene, 200_000, opened_in)
        sitting.twin.resize(viewport)
        expect over_the_frame(sitting) == []
        sitting.twin.handle(:start_over(200_000))
        expect over_the_frame(sitting) == []
      }
    }
  }
}

test "every control and the hint are inside the window, side by side, on a touch screen too" {
  set_time_limit(960s)
  var sitting = Sitting(is_touched: each(false, true))
  widths = [320, 340, 359, 520, 521, 780, 1099, 1100, 1199, 1200]
  for viewport in viewports + widths.map(width => Viewport { width, height: 640 }) {
    sitting.resize(viewport)
    parts = ".bar :is(button, select, input)"
    for part in [parts, ".supply", ".hint"] { expect sitting.is_in_view(part) }
    expect not sitting.tab.overflows_horizontally(css(".bar"))
    boxes = sitting.tab.bounding_boxes(css(parts))
    for k in 1..boxes.size {
      (before, box) = (boxes[k - 1], boxes[k])
      expect box.width >= 28.0
      expect box.x >= before.x + before.width - 0.1 or box.y >= before.y + before.height
    }
  }
}
