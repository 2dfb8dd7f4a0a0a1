// Draws small animals, each of which is put together from ovals and tapering limbs.
import gpu
import graphics { Fragment, RenderPass }
import shading {
  Quad, Rgb, Rgba, Vec2, abs, direction, mix, noise, rgb, saturate, sin, smoothstep, sqrt, vec2,
}
import ./light { Light, skylight, sunshine }

pub type Finish = limb | shell | cross | stripes | wing

// A part runs from `from` to `to`. A limb has round ends, and any other part is an oval.
pub data Part { from: Vec2, to: Vec2, radius: F32, color: Rgb, finish: Finish }

// Where an animal is. Its own x runs forward, and its y to the side.
pub data Pose { at: Vec2, heading: F32, size: F32 = 1 }

pub fn Pose.part(self, finish: Finish, from: Vec2, to: Vec2, radius: F32, color: Rgb) -> Part {
  turn = direction(@heading) * @size
  Part {
    from: @at + from.rotate(turn),
    to: @at + to.rotate(turn),
    radius: radius * @size,
    color,
    finish,
  }
}

pub fn draw(edit pass: RenderPass, parts: [Part], light: Light) {
  pass.draw_quads(
    gpu.Buffer.of(parts),
    :alpha,
    part => Quad.stroke(part.from, part.to, part.radius + light.pixel),
    (pixel, part) => part.color_at(pixel.position_2d(), light),
  )
}

fn Part.color_at(self, at: Vec2, light: Light) -> Rgba {
  half = max((@to - @from).length() / 2, 0.01)
  (axis, offset) = ((@to - @from) / (half * 2), at - (@from + @to) / 2)

  // `local` runs from -1 to 1 along the part and across it, and `slope` is 1 long at its outline.
  local = vec2(offset.dot(axis) / half, offset.dot(axis.perpendicular()) / @radius)
  slope = if @finish == :limb {
    vec2(max(abs(local.x) - 1, 0) * half / @radius, local.y)
      / mix(1, 0.7, saturate(local.x / 2 + 0.5))
  } else {
    local
  }

  cover = light.coverage((slope.length() - 1) * @radius)
  if @finish == :wing {
    veins = smoothstep(0.7, 1, sin(local.y * 9 / (local.x + 1.6)))
    return @color.with_alpha(cover * (0.28 + slope.length().powi(6) * 0.25 + veins * 0.15))
  }

  shine(@markings(local), slope.rotate(axis), light.sunward(at)).with_alpha(cover)
}

fn shine(color: Rgb, slope: Vec2, sunward: Vec2) -> Rgb {
  (bulge, facing) = (sqrt(saturate(1 - slope.length_squared())), saturate(slope.dot(sunward)))
  color * (skylight * 0.25 + bulge * 0.6 + sunshine * facing) + sunshine * (facing.powi(7) * 0.7)
}

fn Part.markings(self, local: Vec2) -> Rgb {
  match @finish {
    :limb => @color * (1 - smoothstep(0.2, 0.6, sin(local.x * 6 + 2)) * 0.75)
    :stripes => @color.mix(rgb(0.012, 0.01, 0.008), smoothstep(-0.3, 0.3, sin(local.x * 8)))
    :cross => garden_cross(@color, local)
    :shell | :wing => @color
  }
}

// A garden spider's back has a dark, scalloped leaf on it, and a cross of white spots.
fn garden_cross(color: Rgb, local: Vec2) -> Rgb {
  (along, aside) = (local.x, abs(local.y))
  edge = 0.42 + along * 0.28 + sin(along * 17) * 0.06 - aside
  upright =
    smoothstep(0.05, 0, aside - 0.05 - sin(along * 19 + 1.5) * 0.06) * smoothstep(-0.6, -0.4, along)
  arms = smoothstep(1.2, 0.8, (vec2(along - 0.34, aside - 0.3) / vec2(0.08, 0.16)).length())
  back = color * (0.8 + noise(local * 9) * 0.5) * (1 - smoothstep(0, 0.06, edge) * 0.72)
  back.mix(rgb(1.3, 1.2, 1.0), max(max(upright, arms), smoothstep(0.06, 0, abs(edge + 0.02)) * 0.3))
}
