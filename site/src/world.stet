// One morning in the hedge: the twigs, and all that happens among them.
import shading { Camera2d, vec2 }
import ./anchors
import ./design { Design }
import ./orb { Orb }
import ./scenes { Scene }
import ./twigs { Twig }

pub const step_seconds: F32 = 1.0 / 60.0

pub type World {
  pub readonly view: Camera2d,
  pub readonly twigs: List<Twig>,
  pub readonly orb: Orb? = none,
  pub readonly time: F64 = 0.0,
}

pub fn World.new(scene: Scene, aspect: F32) -> World {
  var world = World { view: view_for(aspect), twigs: scene.twigs() }
  world.start_web()
  world
}

fn World.start_web(edit self) {
  frame = anchors.find(@twigs, @view, none) else return
  design = Design.fitted(frame, 200_000, 1) else return
  @orb = Orb(design, 200_000, frame[0])
}

// `aspect` is the window's width over its height. The view is a little low, which lifts the scene
// clear of the tools along the bottom.
pub fn view_for(aspect: F32) -> Camera2d {
  size = vec2(aspect, 1) * (320 / min(aspect, 1))
  Camera2d { top_left: vec2(0, 8) - size / 2, size }
}

pub fn World.resize(edit self, aspect: F32) { @view = view_for(aspect) }

pub fn World.step(edit self) {
  @time += step_seconds
  if edit @orb is some(orb) { orb.step(step_seconds, F32(@time)) }
}
