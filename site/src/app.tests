import shading { Vec2, vec2 }
import test_tabs { BrowserTab, TestColor, css, open_blank_tab, open_tab, wait }

with test_tabs

// At this size, a millimeter of the scene is two pixels.
fn open_world() -> BrowserTab {
  tab = open_blank_tab()
  tab.add_gpu()
  tab.resize(1024, 640)
  tab.visit("/")
  tab.set_frame_rate(10)
  tab.set_gpu_drawing(false)
  wait(200ms)
  develop(tab)
  tab
}

// Drawing is slow without a real GPU, so it's only on for the frame that a test looks at.
fn develop(tab: BrowserTab) {
  tab.set_gpu_drawing(true)
  wait(100ms)
  tab.set_gpu_drawing(false)
}

fn on_screen(at: Vec2) -> (F64, F64) { (F64(at.x) * 2.0 + 512.0, F64(at.y) * 2.0 + 304.0) }

fn color(tab: BrowserTab, at: Vec2) -> TestColor {
  (x, y) = on_screen(at)
  tab.color_at(css("canvas"), x, y)
}

test "without WebGPU, the page says so" {
  expect open_tab("/").is_visible("This page needs WebGPU.")
}

test "the sun shines from the top right on a green meadow and brown twigs" {
  set_time_limit(180s)
  tab = open_world()
  (sun, shade, twig) =
    (color(tab, vec2(215, -120)), color(tab, vec2(-235, 20)), color(tab, vec2(-143, 92)))
  expect sun.r > 240 and sun.g > 230
  expect shade.r < shade.g < 110
  expect twig.r > twig.g > twig.b
}

fn drag(tab: BrowserTab, path: [Vec2]) {
  for k, point in path {
    (x, y) = on_screen(point)
    tab.point_at(css("canvas"), x, y)
    if k == 0 { tab.pointer_down() }
  }

  tab.pointer_up()
  wait(200ms)
}

fn activity(tab: BrowserTab) -> Text { tab.texts(css(".activity"))[0] }

fn centimeters(tab: BrowserTab, selector: Str) -> Int {
  tab.texts(css("{selector} dd")).sum(figure => {
    figure.replace(" m", "").replace(".", "").to_int() else panic("not a length")
  })
}

test "the notebook accounts for the whole supply, and less silk widens the rows" {
  set_time_limit(180s)
  tab = open_world()
  expect activity(tab) == "She winds the sticky spiral inward."
  expect tab.texts(css(".total")) == ["Supply 20.00 m"]
  expect centimeters(tab, ".ledger > :not(.total)") == 2000
  expect tab.texts(css(".tally li"))[0] == "Rows 3.8 mm apart"

  tab.type("Silk", "9")
  wait(200ms)
  expect activity(tab) == "She strings a frame between the anchors."
  expect centimeters(tab, ".silk-reserve") == centimeters(tab, ".total") == 900

  // The skeleton takes over 5 m either way, which leaves about a quarter as much for the spiral.
  expect tab.texts(css(".tally li"))[0] == "Rows 13.8 mm apart"
}
