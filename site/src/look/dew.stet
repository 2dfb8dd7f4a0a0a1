// Draws beads of dew. The first weaving only gathers a fine mist, so beads mark out the repairs.
import gpu
import graphics { RenderPass, Texture }
import shading { Quad, Rgb, Rgba, Vec2, abs, exp, rgb, saturate, sin, smoothstep, vec2, white }
import ../litter { Drop }
import ../orb { Orb }
import ../twigs { Twig }
import ./light { Light, dice }
import ./threads { Filament }

// Each repair catches the light in its own color, so that one can be told from the next.
const tints: [Rgb; 4] = [
  rgb(0.55, 1.0, 0.4), rgb(1.0, 0.6, 0.14), rgb(0.25, 0.75, 1.2), rgb(1.1, 0.38, 0.5),
]

// `sparkle` is how brightly the bead is flashing, from 0 to 1.
pub data Bead { at: Vec2, radius: F32, tint: Rgb, sparkle: F32 = 0 }

pub fn on_repairs(orb: Orb, time: F32) -> List<Bead> {
  var beads = List<Bead>()
  for strand in orb.web.strands {
    repair = strand.repair else continue
    filament = Filament.of(strand, orb.sway, time)
    grown = smoothstep(0.3, 4, threads.age_of(strand, time))
    count = strand.length / 62 + 1
    for k in 0..count {
      roll = dice(strand.from * 31 + strand.to * 977 + k)
      radius = min(0.7 + roll.x * roll.x * 0.95, F32(strand.length) * 0.04) * grown
      beads.push(Bead {
        at: filament.point_at((F32(k) + 0.3 + roll.y * 0.4) / F32(count)) + vec2(0, radius * 0.4),
        radius,
        tint: tints[repair % tints.size],
        sparkle: saturate(sin(time * (0.25 + roll.y * 0.3) + roll.z * 60)).powi(160),
      })
    }
  }

  beads
}

// Drops hang wherever a twig or a wire is level enough to keep them.
pub fn under_twig(twig: Twig) -> List<Bead> {
  var beads = List<Bead>()
  for k in 3..twig.joints.size by 3 {
    (roll, slope) = (dice(k + 77), twig.joints[k] - twig.joints[k - 1])
    if roll.x > 0.35 or abs(slope.y) > abs(slope.x) * 0.6 { continue }
    radius = 0.9 + roll.y * 0.9
    at = twig.joints[k] + vec2(0, twig.radius_at(k) + radius * 0.6)
    beads.push(Bead { at, radius, tint: threads.silver * 0.6 })
  }

  beads
}

pub fn falling(drop: Drop) -> Bead {
  Bead { at: drop.at, radius: drop.radius, tint: threads.silver }
}

pub fn draw(edit pass: RenderPass, beads: [Bead], backdrop: Texture, light: Light) {
  pass.draw_quads(
    gpu.Buffer.of(beads.filter(bead => bead.radius > 0.01)),
    :premultiplied,
    bead => Quad.square(bead.at, bead.radius * (1 + bead.sparkle * 4) + light.pixel),
    (pixel, bead) => bead.color_at(pixel.position_2d(), backdrop, light),
  )
}

// A bead is a lens. It holds the meadow upside down, and gathers sunlight on its far side.
fn Bead.color_at(self, at: Vec2, backdrop: Texture, light: Light) -> Rgba {
  (offset, sunward) = ((at - @at) / @radius, light.sunward(at))
  out = offset.length()
  meadow = backdrop.sample(light.uv_of(@at) - offset * 0.3).rgb()
  crescent = smoothstep(0.1, 0.95, -offset.dot(sunward))
  glint = smoothstep(0.36, 0.08, (offset - sunward * 0.42).length())
  body =
    meadow * 0.6 + @tint * (0.14 + crescent * 1.5 + min(out, 1).powi(4) * 0.3) + white * (glint * 3)

  rays = exp(-abs(offset.x * offset.y) * 6) * smoothstep(1 + @sparkle * 4, 0, out).powi(2)
  cover = light.coverage((out - 1) * @radius)
  (body * cover + (@tint + 0.6) * (rays * @sparkle * 2.5)).with_alpha(cover)
}
