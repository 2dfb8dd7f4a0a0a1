// Helpers for page tests. A sitting is the page in a tab with a GPU, and a twin of its world that
// takes the same steps, and so knows where in the picture each thing should be.
import shading { Vec2, direction, vec2 }
import test_tabs { BrowserTab, TestColor, css, open_blank_tab, role, wait }
import ./helpers { desktop }
import ./layout { Viewport }
import ./look/dew { Bead }
import ./look/threads { Filament }
import ./orb { Orb }
import ./rows { Rows }
import ./scenes { Scene }
import ./stroke { Tool }
import ./web { Kind }
import ./world { World }
import ./worlds { is_resting, orb_of }

pub data Sitting { tab: BrowserTab, twin: World, viewport: Viewport }

pub fn Sitting.new(viewport: Viewport = desktop, is_touched: Bool = false) -> Sitting {
  tab = open_blank_tab()
  tab.add_gpu()
  if is_touched { tab.add_touch_screen() }
  tab.resize(viewport.width, viewport.height)
  tab.set_frame_rate(10)
  tab.visit("/")
  tab.set_gpu_drawing(false)

  var twin = World(:hedge, 200_000, viewport)
  twin.skip(80)
  Sitting { tab, twin, viewport }
}

// A frame is a tenth of a second.
pub fn Sitting.pass(edit self, frames: Int) {
  wait(100ms * frames)
  for _ in 0..frames * 6 { @twin.step() }
}

pub fn Sitting.pass_until(edit self, has_happened: fn(World) -> Bool) {
  for frames in 0..3000 {
    if has_happened(@twin) { return wait(100ms * frames) }
    for _ in 0..6 { @twin.step() }
  }

  panic("it didn't happen in five minutes")
}

pub fn Sitting.pass_until_she_rests(edit self) { @pass_until(is_resting) }

// The twin isn't reloaded, so after this it only knows where places are in the window.
pub fn Sitting.reload(self) {
  @tab.reload()
  @tab.set_gpu_drawing(false)
  wait(500ms)
}

// Drawing is slow without a real GPU, so it's only on for the frame that a test looks at.
pub fn Sitting.look(edit self) {
  @tab.set_gpu_drawing(true)
  @pass(1)
  @tab.set_gpu_drawing(false)
}

pub fn Sitting.resize(edit self, viewport: Viewport) {
  @viewport = viewport
  @tab.resize(viewport.width, viewport.height)
  @pass(1)
  @twin.resize(viewport)
}

pub fn Sitting.choose(edit self, scene: Scene) {
  @tab.type("Scene", scene.title)
  @twin.handle(:choose(scene))
}

pub fn Sitting.set_silk(edit self, meters: Int) {
  @tab.type("Silk", "{meters}")
  @twin.handle(:start_over(meters * 10_000))
}

pub fn Sitting.set_rows(edit self, rows: Rows) {
  @tab.click("Rows")
  @tab.click(role(:option, rows.label))
  @twin.handle(:ask_for(rows))
}

pub fn Sitting.new_web(edit self) {
  @tab.click("New web")
  @twin.handle(:start_over(@twin.morning.first_supply))
}

// Presses Next morning, and waits until she has eaten her web and begun another.
pub fn Sitting.next_morning(edit self) {
  @tab.click("Next morning")
  @twin.handle(:next_morning)
  @finish_morning()
}

pub fn Sitting.finish_morning(edit self) {
  number = @twin.morning.number
  @pass_until(world => world.morning.number > number)
  @pass(1)
}

pub fn Sitting.orb(self) -> Orb { orb_of(@twin) }

// Presses a tool, and drags it along a path without letting go.
pub fn Sitting.hold(edit self, tool: Tool, path: [Vec2]) {
  @tab.click(css(".tools button:nth-of-type({Int(tool) + 1})"))
  for k, point in path {
    pixel = @pixel_of(point).map(part => part.round())
    uv = pixel / vec2(F32(@viewport.width), F32(@viewport.height))
    @tab.point_at(css("canvas"), F64(pixel.x), F64(pixel.y))
    @twin.handle(:move(uv))
    if k == 0 {
      @tab.pointer_down()
      @twin.handle(:press(tool, uv))
    }
  }
}

pub fn Sitting.let_go(edit self) {
  @tab.pointer_up()
  @twin.handle(:release)
  @pass(1)
}

// Drags a tool through these pixels of the window, and lets go.
pub fn Sitting.drag(edit self, tool: Tool, pixels: [(Int, Int)]) {
  @hold(tool, pixels.map(((x, y)) => @place_at(F32(x), F32(y))))
  @let_go()
}

// Begins a drag between these pixels with the tool that's chosen. The twin knows nothing of it.
pub fn press_and_move(tab: BrowserTab, from: (F64, F64), to: (F64, F64)) {
  tab.point_at(css("canvas"), from.0, from.1)
  tab.pointer_down()
  tab.point_at(css("canvas"), to.0, to.1)
}

pub fn Sitting.pixel_of(self, at: Vec2) -> Vec2 {
  (at - @twin.camera.view.top_left) * (F32(@viewport.height) / @twin.camera.view.size.y)
}

pub fn Sitting.place_at(self, x: F32, y: F32) -> Vec2 {
  @twin.camera.view.top_left + vec2(x, y) * (@twin.camera.view.size.y / F32(@viewport.height))
}

pub fn Sitting.color(self, at: Vec2) -> TestColor {
  pixel = @pixel_of(at)
  @tab.color_at(css("canvas"), F64(pixel.x), F64(pixel.y))
}

// Whether something thin and pale is at this place, and not at a little way to the side of it.
pub fn Sitting.stands_out(self, at: Vec2, aside: Vec2) -> Bool {
  @color(at).r > min(@color(at + aside).r, @color(at - aside).r) + 12
}

pub fn is_brown(color: TestColor) -> Bool { color.r > color.g > color.b }

// Whether the side of the spider's orange back is where it should be.
pub fn Sitting.shows_spider(self) -> Bool {
  spider = @twin.spider()
  color = @color(spider.at + vec2(-5, 3).rotate(direction(spider.heading)))
  is_brown(color) and color.r > color.b + 80
}

// How many of ten long strands of a kind show where they hang.
pub fn Sitting.strands_seen(self, kind: Kind) -> Int {
  orb = @orb()
  orb.web.strands
    .filter(strand => strand.kind == kind and strand.length > 90)[..10]
    .count(strand => {
      filament = Filament.of(strand, orb.sway, F32(@twin.time))
      aside = (filament.to - filament.from).normalize_or_zero().perpendicular() * 1.4
      @stands_out(filament.point_at(0.5), aside)
    })
}

// The largest beads of dew on her repairs.
pub fn Sitting.largest_beads(self, count: Size) -> List<Bead> {
  dew.on_repairs(@orb(), F32(@twin.time)).sorted_by(bead => -bead.radius)[..count]
}

// Opens the journal, reads its rows or one column of them, and closes it again. No time passes.
pub fn Sitting.journal(self, column: Int? = none) -> List<Text> {
  @tab.click("Journal")
  cell = if column is some(position) { "> :nth-child({position})" } else { "" }
  rows = @tab.texts(css(".journal tbody tr {cell}"))
  @tab.press("escape")
  rows
}

// Whether all of each match is inside the window.
pub fn Sitting.is_in_view(self, selector: Str) -> Bool {
  boxes = @tab.bounding_boxes(css(selector))
  not boxes.is_empty() and boxes.all(box => {
    0 <= box.x < box.x + box.width <= F64(@viewport.width)
      and 0 <= box.y < box.y + box.height <= F64(@viewport.height)
  })
}

// The drawings and the open scene, as the browser keeps them.
pub fn Sitting.sketchbook(self) -> Text? { @tab.stored(:local, "sketchbook") }

pub fn Sitting.text(self, selector: Str) -> Text { @tab.texts(css(selector)).join(" | ") }

// The sum of the notebook's figures in the rows that match.
pub fn Sitting.centimeters(self, selector: Str) -> Int {
  @tab.texts(css("{selector} dd")).sum(figure => {
    figure.replace(" m", "").replace(".", "").to_int() else panic("not a length")
  })
}

// What Rows says, and what the notebook says that she's winding.
pub fn Sitting.rows_shown(self) -> (Text, Text) {
  (@text(".rows span"), @text(".tally li:first-child"))
}

pub fn Sitting.tool_chosen(self) -> Text { @text(".tools [aria-pressed=true]") }
