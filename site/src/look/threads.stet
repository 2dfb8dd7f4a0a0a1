// Draws silk, which shines where it lies across the sun's rays.
import gpu
import graphics { RenderPass }
import shading {
  Quad, Rgb, Rgba, Vec2, abs, cos, floor, fract, noise, rgb, saturate, smoothstep, vec2,
}
import ../litter { Wisp }
import ../orb { Orb }
import ../sway { Sway }
import ../web { Kind, Strand }
import ./light { Light, sunshine }

// A strand as it's seen. `sag` is how far its middle droops, and `mist` is how far its fine
// `droplets` have grown, from 0 to 1.
pub data Filament {
  from: Vec2,
  to: Vec2,
  width: F32,
  color: Rgb,
  sag: F32 = 0,
  mist: F32 = 0,
  droplets: F32 = 1,
}

pub const silver: Rgb = rgb(0.62, 0.78, 0.85)
const gold: Rgb = rgb(1.0, 0.72, 0.34)

table width_of(kind: Kind) -> F32 {
  :frame    => 0.42
  :spoke    => 0.2
  :hub      => 0.15
  :scaffold => 0.08
  :spiral   => 0.11
}

pub fn of_orb(orb: Orb, time: F32) -> List<Filament> {
  var filaments = orb.web.strands.map(strand => Filament.of(strand, orb.sway, time))
  if orb.dragline() is some((from, to)) {
    sag = abs(to.x - from.x) * 0.04
    filaments.push(Filament { from, to, width: 0.25, color: silver * 2, sag })
  }

  filaments
}

pub fn Filament.of(strand: Strand, sway: Sway, time: F32) -> Filament {
  (from, to) = (sway.at(strand.from), sway.at(strand.to))
  mist = if strand.kind == :spiral { smoothstep(1, 14, age_of(strand, time)) } else { 0 }
  Filament {
    from,
    to,
    width: width_of(strand.kind),
    color: if strand.is_repair() { gold } else { silver },
    sag: min(abs(to.x - from.x) * 0.055, 2.5) * mist,
    mist,
    droplets: F32(strand.length / 17 + 1),
  }
}

pub fn adrift(wisp: Wisp) -> Filament {
  sag = abs(wisp.to.x - wisp.from.x) * 0.2 * (1 - wisp.life)
  Filament { from: wisp.from, to: wisp.to, width: 0.2 * wisp.life, color: silver, sag }
}

pub fn age_of(strand: Strand, time: F32) -> F32 { time - F32(strand.laid_at_ms) / 1000 }

pub fn Filament.point_at(self, along: F32) -> Vec2 {
  @from.mix(@to, along) + vec2(0, @sag * 4 * along * (1 - along))
}

pub fn draw(edit pass: RenderPass, filaments: [Filament], light: Light) {
  pass.draw_quads(
    gpu.Buffer.of(filaments),
    :alpha,
    filament => Quad.stroke(filament.from, filament.to, filament.sag + 0.5 + light.pixel * 1.5),
    (pixel, filament) => filament.color_at(pixel.position_2d(), light),
  )
}

fn Filament.color_at(self, at: Vec2, light: Light) -> Rgba {
  length = max((@to - @from).length(), 0.01)
  axis = (@to - @from) / length
  roughly = saturate((at - @from).dot(axis) / length)
  along = saturate(roughly + (at - @point_at(roughly)).dot(axis) / length)

  // Silk is thinner than a pixel, so it's drawn a pixel wide and that much fainter.
  spread = max(@width, light.pixel) * 1.15
  line = smoothstep(spread, 0, (at - @point_at(along)).length()) * min(@width / spread * 1.5, 1)

  nearest = min(floor(along * @droplets), @droplets - 1) + 0.5
  radius = @mist * (0.14 + noise(vec2(nearest * 1.7, @droplets * 3.1)) * 0.26)
  outside = (at - @point_at(nearest / @droplets)).length() - radius
  droplet = light.coverage(outside) * min(radius / light.pixel, 1) * 0.75

  (@color * 0.8 + glint(at, axis, light)).with_alpha(max(line, droplet))
}

// Fine silk splits the light, so the shine has faint bands of color.
fn glint(at: Vec2, axis: Vec2, light: Light) -> Rgb {
  slant = axis.dot(light.sunward(at))
  phase = slant * 7 + (at - light.sun).length() * 0.06 + light.time * 0.3
  bands = rgb(cos(phase), cos(phase + 2.1), cos(phase + 4.2)) * 0.4 + 0.4
  (sunshine + bands) * ((1 - slant * slant).powi(6) * (0.1 + light.glare(at) * 2.2))
}
