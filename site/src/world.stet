// One morning in the hedge: the twigs, and all that happens among them.
import shading { Camera2d, Vec2, vec2 }
import ./anchors
import ./design { Design }
import ./geometry
import ./litter { Litter }
import ./orb { Orb }
import ./scenes { Scene }
import ./twigs { Twig }

pub const step_seconds: F32 = 1.0 / 60.0

const fingertip: F32 = 10

// What the naturalist does. Places run from (0, 0) to (1, 1) across the window.
pub type Input = press(Vec2) | move(Vec2) | release

// `stroke` is the path of the pointer since it was pressed, and is empty while it's up.
pub type World {
  pub readonly view: Camera2d,
  pub readonly twigs: List<Twig>,
  pub readonly orb: Orb? = none,
  pub readonly time: F64 = 0.0,
  pub readonly litter: Litter = Litter {},
  pub readonly stroke: List<Vec2> = [],
  pointer: Vec2? = none,
}

pub fn World.new(scene: Scene, aspect: F32) -> World {
  var world = World { view: view_for(aspect), twigs: scene.twigs() }
  world.start_web()
  world
}

fn World.start_web(edit self) {
  frame = anchors.find(@twigs, @view, none) else return
  design = Design.fitted(frame, 200_000, 1) else return
  @orb = Orb(design, 200_000, frame[0])
}

// `aspect` is the window's width over its height. The view is a little low, which lifts the scene
// clear of the tools along the bottom.
pub fn view_for(aspect: F32) -> Camera2d {
  size = vec2(aspect, 1) * (320 / min(aspect, 1))
  Camera2d { top_left: vec2(0, 8) - size / 2, size }
}

pub fn World.resize(edit self, aspect: F32) { @view = view_for(aspect) }

pub fn World.step(edit self) {
  @time += step_seconds
  @litter.step(step_seconds)
  if edit @orb is some(orb) { orb.step(step_seconds, F32(@time)) }
}

// ## The naturalist

pub fn World.handle(edit self, input: Input) {
  match input {
    :press(uv) => @drag_to(@view.top_left + uv * @view.size)
    :move(uv) => @move_to(@view.top_left + uv * @view.size)
    :release => @stroke = []
  }
}

// A pointer that passes over the web brushes it.
fn World.move_to(edit self, at: Vec2) {
  sweep = at - (replace(edit @pointer, at) else at)
  if edit @orb is some(orb) { orb.nudge(at, 20, sweep * (14 / max(sweep.length() / 8, 1))) }
  if not @stroke.is_empty() { @drag_to(at) }
}

fn World.drag_to(edit self, at: Vec2) {
  from = @stroke.last() else at
  @stroke.push(at)
  if edit @orb is some(orb) {
    for point in geometry.resample([from, at], fingertip / 2) {
      @litter.add(orb.tear(point, fingertip))
    }
  }
}
