// Keeps the naturalist's drawings, and the scene that was open, in the browser.
import json { Json }
import shading { vec2 }
import storage
import ./scenes { Drawing, Scene }
import ./twigs { Material, Twig }

data Sketch { scene: Scene, material: Material, joints: List<(F32, F32)> }
data Sketchbook { scene: Scene = :hedge, sketches: List<Sketch> = [] }
Sketchbook is Json

live book = storage.slot("sketchbook", Sketchbook {})

pub live scene = @book.value.scene
pub live drawings = @book.value.sketches.filter_map(drawing_of)

pub fn remember_scene(chosen: Scene) { @book.change(it => it.scene = chosen) }

// Only the difference is saved, so that nothing which another tab has drawn is erased.
pub fn save_change(before: [Drawing], after: [Drawing]) {
  if before == after { return }
  pruned = before.filter(drawing => not after.has(drawing)).map(sketch_of)
  added = after.filter(drawing => not before.has(drawing)).map(sketch_of)
  @book.change(it => it.sketches = it.sketches.filter(sketch => not pruned.has(sketch)) + added)
}

fn sketch_of(drawing: Drawing) -> Sketch {
  joints = drawing.twig.joints.map(joint => (joint.x, joint.y))
  Sketch { scene: drawing.scene, material: drawing.twig.material, joints }
}

fn drawing_of(sketch: Sketch) -> Drawing? {
  twig = try Twig.jointed(sketch.material, sketch.joints.map(((x, y)) => vec2(x, y)))
  Drawing { scene: sketch.scene, twig }
}
