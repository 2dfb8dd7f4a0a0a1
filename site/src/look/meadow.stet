// The backdrop: a misty meadow at sunrise, far out of focus.
import gpu
import graphics { Fragment, RenderPass }
import shading { Quad, Rgb, Rgba, Vec2, abs, exp, mix, noise, rgb, sin, smoothstep, vec2 }
import ../camera
import ./light { Light, dice, skylight, sunshine }

pub fn draw(edit pass: RenderPass, light: Light) {
  pass.camera = light.view
  pass.fill(pixel => haze(pixel.position_2d(), light))
  pass.draw_quads(
    gpu.Buffer.of(grass(light)),
    :alpha,
    stalk => stalk.quad(),
    (pixel, stalk) => stalk.color_at(pixel),
  )
  pass.draw_quads(
    gpu.Buffer.of(sparkles(light)),
    :add,
    sparkle => Quad.square(sparkle.at, sparkle.radius),
    (pixel, sparkle) => sparkle.color_at(pixel),
  )
}

// A dark wood lies behind the web, and the sun slants through gaps in it onto the mist.
fn haze(at: Vec2, light: Light) -> Rgb {
  (height, glare, from_sun) = (1 - light.uv_of(at).y, light.glare(at), at - light.sun)
  leaves = noise(at * 0.011 + vec2(3, 7)) * 0.62
    + noise(at.rotate(vec2(0.02, 0.018)) + sin(light.time * 0.3) * 0.08) * 0.38
  gaps = smoothstep(0.3, 0.85, leaves + glare * 0.35)
  shade = rgb(0.006, 0.026, 0.018).mix(rgb(0.008, 0.034, 0.06), height)

  slant = (from_sun.x - 40).atan2(from_sun.y + 90)
  beams = noise(vec2(slant * 9, light.time * 0.07)) * noise(vec2(slant * 23, light.time * 0.11 + 5))
  drift = noise(at * vec2(0.006, 0.02) + vec2(light.time * 0.04, 0))
  mist = exp(-((height - 0.22) * 5).powi(2)) * (0.35 + drift)

  shade
    + rgb(0.012, 0.06, 0.055) * gaps
    + rgb(0.025, 0.075, 0.06).mix(rgb(0.9, 0.85, 0.1), glare * glare) * mist
    + rgb(1.0, 0.62, 0.13) * (glare.powi(4) * (0.6 + gaps) + glare.powi(3) * beams * 1.5)
    + rgb(0.01, 0.07, 0.02) * glare
    + rgb(2.4, 2.0, 1.3) * glare.powi(11)
}

// ## Grass

// `lean` is how far the tip is to the right of the root. `head` is the width of its seed head.
data Stalk { root: Vec2, height: F32, lean: F32, width: F32, head: F32, blur: F32, color: Rgb }

// The stalks run from far to near, growing darker and sharper.
fn grass(light: Light) -> List<Stalk> {
  List.filled_by(190, k => {
    (roll, nearness) = (dice(k + 900), F32(k) / 190)
    root = vec2(
      camera.middle(light.view).x + (roll.x - 0.5) * max(light.view.size.x * 1.1, 520),
      light.view.top_left.y + light.view.size.y + 8,
    )
    has_seeds = k % 7 == 0
    sunlit = rgb(0.05, 0.13, 0.07).mix(rgb(0.5, 0.55, 0.07), light.glare(root - vec2(0, 130)))
    Stalk {
      root,
      height: mix(125, 62, nearness)
        * (if has_seeds { 1.1 + roll.y * 0.5 } else { 0.4 + roll.y * 0.8 }),
      lean: (roll.z - 0.55) * 64 + sin(light.time * 0.8 + root.x * 0.015 + roll.y * 2) * 3.5,
      width: if has_seeds { 0.9 } else { 1.6 + roll.z * 1.8 },
      head: if has_seeds { 3.2 } else { 0 },
      blur: mix(5.5, 1.3, nearness),
      color: sunlit.mix(rgb(0.003, 0.018, 0.012), nearness * (0.75 + roll.y * 0.25)),
    }
  })
}

fn Stalk.quad(self) -> Quad {
  Quad.rectangle(@root + vec2(@lean, -@height) / 2, vec2(abs(@lean) + 22, @height), 0)
}

fn Stalk.color_at(self, pixel: Fragment) -> Rgba {
  up = 1 - pixel.uv.y
  aside = abs(pixel.position_2d().x - @root.x - @lean * up * up)
  width = @width * (1 - up * up) + @head * smoothstep(0.72, 0.82, up) * smoothstep(1, 0.86, up)
  solidity = min(width / @blur * 1.3, 1)
  @color.with_alpha(smoothstep(width + @blur, width - @blur, aside) * solidity)
}

// ## Distant dew, which the lens spreads into discs

data Sparkle { at: Vec2, radius: F32, color: Rgb }

fn sparkles(light: Light) -> List<Sparkle> {
  List.filled_by(150, k => {
    (place, roll) = (dice(k), dice(k + 400))
    is_on_grass = k >= 50
    uv = vec2(place.x, if is_on_grass { 1 - place.y * place.y * 0.36 } else { place.y })
    at = light.view.top_left
      + uv * light.view.size
      + vec2(sin(light.time * 0.5 + roll.x * 9) * 1.5, 0)
    radius = if is_on_grass { 3.5 + place.z * place.z * 6 } else { 7 + place.z * 11 }
    twinkle = 0.55 + 0.45 * sin(light.time * (0.3 + roll.y) + roll.z * 40)
    tint = skylight.mix(sunshine, smoothstep(0.2, 0.6, light.glare(at) + roll.x * 0.35))
    Sparkle {
      at,
      radius,
      color: tint * (
        twinkle * (0.05 + light.glare(at).powi(2) * 3.5 + (if is_on_grass { 0.3 } else { 0 }))
          / radius
      ),
    }
  })
}

fn Sparkle.color_at(self, pixel: Fragment) -> Rgba {
  out = (pixel.uv - 0.5).length() * 2
  @color.with_alpha(smoothstep(1, 1 - 2 / @radius, out) * (0.7 + 0.3 * smoothstep(0.5, 0.9, out)))
}
