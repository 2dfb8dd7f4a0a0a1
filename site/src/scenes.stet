// Places to start from. Each has its gap near the middle, so that it shows on any shape of screen.
import shading { vec2 }
import ./twigs { Material, Twig }

pub table Scene | title: Str {
  hedge         | "Hazel hedge"
  fence         | "Old fence"
  fork          | "Narrow fork"
  empty         | "Open air"
}

pub fn Scene.twigs(self) -> List<Twig> {
  match self {
    :hedge => hedge()
    :fence => fence()
    :fork => fork()
    :empty => []
  }
}

// A twig or a wire that the naturalist has added to a scene.
pub data Drawing { scene: Scene, twig: Twig }

// The scene that's open, and its twigs as they now stand. `drawings` has what was drawn in every
// scene, and not pruned.
pub type Scenery {
  pub readonly scene: Scene,
  pub readonly twigs: List<Twig>,
  pub readonly drawings: List<Drawing>,
}

pub fn Scenery.new(scene: Scene, drawings: [Drawing]) -> Scenery {
  var scenery = Scenery { scene, twigs: [], drawings }
  scenery.open(scene)
  scenery
}

// A scene's own twigs grow back whenever it's opened.
pub fn Scenery.open(edit self, scene: Scene) {
  drawn = @drawings.filter(drawing => drawing.scene == scene).map(drawing => drawing.twig)
  (@scene, @twigs) = (scene, scene.twigs() + drawn)
}

pub fn Scenery.add(edit self, twig: Twig) {
  @twigs.push(twig)
  @drawings.push(Drawing { scene: @scene, twig })
}

pub fn Scenery.remove(edit self, index: Size) {
  twig = @twigs.remove(index)
  if @drawings.find(Drawing { scene: @scene, twig }) is some(drawn) { _ = @drawings.remove(drawn) }
}

fn hedge() -> List<Twig> {
  [
    through(:wood, [(-152, 4), (-186, -22), (-204, -66), (-232, -92)]),
    through(:wood, [(-40, -116), (-14, -140), (30, -158)]),
    through(:wood, [(142, 28), (178, 6), (214, 2), (246, -24)]),
    through(:wood, [(-143, -72), (-98, -104), (-40, -116), (24, -112), (84, -124), (122, -120)]),
    through(:wood, [(-146, 124), (-98, 104), (-48, 112), (-6, 106)]),
    through(:wood, [(-120, 380), (-146, 124), (-141, 62), (-152, 4), (-143, -72), (-158, -170)]),
    through(:wood, [(40, 380), (84, 150), (118, 84), (142, 28), (138, -36), (160, -104)]),
  ]
}

fn fence() -> List<Twig> {
  [
    through(:wire, [(-520, -96), (520, -132)]),
    through(:wire, [(-520, 112), (520, 84)]),
    through(:wood, [(-128, 40), (-168, 4), (-186, -48)]),
    through(:wood, [(-170, 380), (-140, 140), (-128, 40), (-136, -50), (-112, -146)]),
    through(:wood, [(190, 380), (164, 150), (136, 60), (142, -14)]),
  ]
}

fn fork() -> List<Twig> {
  [
    through(:wood, [(-92, 10), (-146, -4), (-198, -42)]),
    through(:wood, [(84, 24), (140, 22), (196, -10)]),
    through(:wood, [(-14, 136), (44, 84), (84, 24), (112, -56), (118, -124), (140, -190)]),
    through(:wood, [(0, 380), (-14, 136), (-58, 78), (-92, 10), (-108, -70), (-140, -180)]),
  ]
}

fn through(material: Material, points: [(Int, Int)]) -> Twig {
  Twig.drawn(material, points.map(((x, y)) => vec2(F32(x), F32(y))))
    else panic("a scene's twig is too short")
}
