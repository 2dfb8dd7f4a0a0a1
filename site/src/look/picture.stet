// Puts the picture together, from the meadow at the back to the glow over it all.
import browser
import graphics { Fragment, Frame, Texture }
import shading { Rgb, Vec2, black, direction, exp, smoothstep, sqrt, transparent }
import ../world { World }
import ./branches
import ./light { Light }
import ./meadow

const glow_samples = 24
const glow_radius: F32 = 6

// Turning by this much each time spreads samples evenly around a point.
const golden_angle: F32 = 2.4

pub fn draw(world: World, canvas: HTMLCanvasElement) {
  var frame = Frame.new(canvas)
  (width, height) = (frame.width, frame.height)
  light = Light(F32(world.time), world.view, world.view.size.y / F32(height))

  // The meadow and the glow are blurred anyway, so they're drawn small.
  (small_width, small_height) = (max(width / 3, 1), max(height / 3, 1))
  backdrop = frame.render_to_texture(
    small_width,
    small_height,
    transparent,
    (edit pass) => meadow.draw(edit pass, light),
  )
  scene = frame.render_to_texture(width, height, transparent, (edit pass) => {
    pass.camera = light.view
    pass.fill(pixel => pixel.sample(backdrop, pixel.uv).rgb())
    branches.draw(edit pass, world.twigs, light)
  })

  glow = frame.render_to_texture(small_width, small_height, transparent, (edit pass) => {
    pass.fill(pixel => highlights_near(pixel.uv, scene, light))
  })

  frame.render_to_screen(black, (edit pass) => pass.fill(pixel => develop(pixel, scene, glow)))
}

fn highlights_near(uv: Vec2, scene: Texture, light: Light) -> Rgb {
  var sum = black
  for k in 0..glow_samples {
    offset = direction(F32(k) * golden_angle) * (glow_radius * F32(k) / F32(glow_samples))
    color = scene.sample(uv + offset / light.view.size).rgb()
    sum += color * smoothstep(0.8, 3, color.r + color.g + color.b)
  }

  sum / F32(glow_samples)
}

// Darkens the corners, and lets bright light fade gently to white, as film does.
fn develop(pixel: Fragment, scene: Texture, glow: Texture) -> Rgb {
  exposure = 1.45 - (pixel.uv - 0.5).length_squared() * 0.9
  color = pixel.sample(scene, pixel.uv).rgb() + pixel.sample(glow, pixel.uv).rgb() * 0.35
  color.map(amount => 1 - exp(-amount * exposure))
}
