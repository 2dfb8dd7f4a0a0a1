// Puts the picture together, from the meadow at the back to the glow over it all.
import browser
import graphics { Fragment, Frame, RenderPass, Texture }
import shading { Rgb, Vec2, black, direction, exp, transparent, vec2 }
import ../camera
import ../world { World }
import ./animals
import ./bodies { Part }
import ./branches
import ./dew
import ./light { Light }
import ./marks
import ./meadow
import ./threads { Filament }

const glow_samples = 20

// Turning by this much each time spreads samples evenly around a point.
const golden_angle: F32 = 2.4

pub fn draw(world: World, canvas: HTMLCanvasElement) {
  var frame = Frame.new(canvas)
  (width, height) = (frame.width, frame.height)
  light = Light(F32(world.time), world.camera.view, world.camera.view.size.y / F32(height))

  // The meadow and the glow are blurred anyway, so they're drawn small.
  (small_width, small_height) = (max(width / 3, 1), max(height / 3, 1))
  backdrop = frame.render_to_texture(
    small_width,
    small_height,
    transparent,
    (edit pass) => meadow.draw(edit pass, light),
  )
  scene = frame.render_to_texture(width, height, transparent, (edit pass) => {
    pass.camera = light.view
    pass.fill(pixel => pixel.sample(backdrop, pixel.uv).rgb())
    draw_foreground(edit pass, world, backdrop, light)
  })

  highlights = frame.render_to_texture(small_width, small_height, transparent, (edit pass) => {
    pass.fill(pixel => blur(scene, pixel.uv, vec2(1.5, 1.5) / light.view.size, 0.7))
  })

  glow = frame.render_to_texture(small_width, small_height, transparent, (edit pass) => {
    pass.fill(pixel => blur(highlights, pixel.uv, vec2(6, 6) / light.view.size, 0))
  })

  frame.render_to_screen(black, (edit pass) => pass.fill(pixel => develop(pixel, scene, glow)))
}

fn draw_foreground(edit pass: RenderPass, world: World, backdrop: Texture, light: Light) {
  var twigs = copy world.scenery.twigs, beads = world.litter.drops.map(dew.falling)
  if world.pointer.stroke?.sketch() is some(twig) { twigs.push(twig) }
  if world.orb is some(orb) { beads.append(dew.on_repairs(orb, light.time)) }

  branches.draw_leaves(edit pass, twigs, light)
  threads.draw(edit pass, silk_in(world, light.time) + marks.of_gap(world), light)
  branches.draw_twigs(edit pass, twigs, light)
  dew.draw(edit pass, beads + twigs.flat_map(dew.under_twig), backdrop, light)
  insects = world.insects.flat_map(insect => animals.insect(insect, light.time))
  bodies.draw(edit pass, insects + animals.spider(world.spider(), light.time), light)
}

fn silk_in(world: World, time: F32) -> List<Filament> {
  wisps = world.litter.wisps.map(threads.adrift)
  if world.orb is some(orb) { return wisps + threads.of_orb(orb, time) }

  overhead = vec2(camera.middle(world.camera.view).x, world.camera.view.top_left.y)
  wisps + [Filament { from: overhead, to: world.spider().at, width: 0.25, color: threads.silver }]
}

// The average around `uv` of the light that's brighter than `threshold`.
fn blur(picture: Texture, uv: Vec2, radius: Vec2, threshold: F32) -> Rgb {
  var sum = black
  for k in 0..glow_samples {
    offset = direction(F32(k) * golden_angle) * radius * (F32(k) / F32(glow_samples))
    sum += (picture.sample(uv + offset).rgb() - threshold).max(black)
  }

  sum / F32(glow_samples)
}

// Deepens the shadows and the corners, and lets bright light fade gently to white, as film does.
fn develop(pixel: Fragment, scene: Texture, glow: Texture) -> Rgb {
  exposure = 2.0 - (pixel.uv - 0.5).length_squared() * 1.1
  color = pixel.sample(scene, pixel.uv).rgb() + pixel.sample(glow, pixel.uv).rgb() * 0.6
  color.map(amount => max(1 - exp(-amount * exposure), 0).pow(1.35))
}
