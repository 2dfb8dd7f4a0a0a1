// Draws twigs with their leaves, and wires with their barbs.
import gpu
import graphics { Fragment, RenderPass }
import shading {
  Quad, Rgb, Rgba, Vec2, abs, direction, fract, noise, rgb, saturate, sin, smoothstep, sqrt, vec2,
}
import ../twigs { Twig, joint_spacing }
import ./light { Light, dice, skylight, sunshine }

pub fn draw_leaves(edit pass: RenderPass, twigs: [Twig], light: Light) {
  leaves = twigs.flat_map(twig => leaves_of(twig, light.time))
  pass.draw_quads(
    gpu.Buffer.of(leaves),
    :alpha,
    leaf => leaf.quad(),
    (pixel, leaf) => leaf.color_at(pixel, light),
  )
}

pub fn draw_twigs(edit pass: RenderPass, twigs: [Twig], light: Light) {
  pass.draw_quads(
    gpu.Buffer.of(twigs.flat_map(pieces_of)),
    :alpha,
    piece => Quad.stroke(piece.from, piece.to, piece.radius + 1.5),
    (pixel, piece) => piece.color_at(pixel.position_2d(), light),
  )
}

// A short, straight length of wood or wire, which begins `start` millimeters along the whole.
data Piece { from: Vec2, to: Vec2, radius: F32, start: F32, is_wire: Bool }

fn pieces_of(twig: Twig) -> List<Piece> {
  var pieces = List<Piece>()
  is_wire = twig.material == :wire
  for k in 1..twig.joints.size {
    (from, to) = (twig.joints[k - 1], twig.joints[k])
    pieces.push(Piece {
      from,
      to,
      radius: twig.radius_at(k),
      start: F32(k) * joint_spacing,
      is_wire,
    })

    if is_wire and k % 28 == 12 {
      for slant in [F32(1.1), 2.1] {
        barb = (to - from).normalize_or_zero().rotate(direction(slant)) * 5.5
        pieces.push(Piece { from: from - barb, to: from + barb, radius: 0.55, start: 0, is_wire })
      }
    }
  }

  pieces
}

// The shading goes by the distance from the piece's axis, and not from its ends, so that pieces
// which overlap look like one.
fn Piece.color_at(self, at: Vec2, light: Light) -> Rgba {
  axis = (@to - @from).normalize_or_zero()
  (along, aside) = ((at - @from).dot(axis), (at - @from).dot(axis.perpendicular()))
  overhang = max(max(-along, along - (@to - @from).length()), 0)
  radius = if @is_wire { @radius } else { @radius * (0.86 + noise(at * 0.13) * 0.26) }
  across = (aside / radius).clamp(-1, 1)

  surface = vec2(@start + along, across)
  color = if @is_wire { steel(surface) } else { bark(surface, at) }
  facing_sun = saturate(axis.perpendicular().dot(light.sunward(at)) * across)
  rim = abs(across).powi(4) * (0.1 + facing_sun) * (0.3 + light.glare(at) * 1.3)
  lit = color
    * (skylight * (0.25 + sqrt(1 - across * across) * 0.5) + sunshine * (0.25 + facing_sun * 1.7))
  (lit + sunshine * (rim * 0.7)).with_alpha(light.coverage(vec2(overhang, aside).length() - radius))
}

fn bark(surface: Vec2, at: Vec2) -> Rgb {
  grain = noise(surface * vec2(0.12, 4)) * 0.6 + noise(at * 1.1) * 0.4
  lichen = smoothstep(0.68, 0.76, noise(at * 0.07 + 9) * 0.75 + noise(at * 0.8) * 0.25)
  rgb(0.03, 0.012, 0.007).mix(rgb(0.14, 0.075, 0.04), grain).mix(rgb(0.2, 0.25, 0.09), lichen * 0.5)
}

fn steel(surface: Vec2) -> Rgb {
  twist = abs(sin(surface.x * 0.55 + surface.y * 1.3))
  rust = smoothstep(0.45, 0.8, noise(vec2(surface.x * 0.06, 3)))
  rgb(0.42, 0.46, 0.6).mix(rgb(0.4, 0.13, 0.04), rust) * (0.15 + twist * 0.85)
}

// `span` runs from the foot of the leaf's stalk to its tip. `age` turns it from green to gold.
data Leaf { foot: Vec2, span: Vec2, breadth: F32, age: F32 }

fn leaves_of(twig: Twig, time: F32) -> List<Leaf> {
  var leaves = List<Leaf>()
  if twig.material == :wire { return leaves }

  seed = (twig.joints[0].x * 7 + twig.joints[0].y * 13).to_int_clamped(-99_999, 99_999)
  for k in 8..twig.joints.size by 8 {
    (roll, foot) = (dice(seed + k), twig.joints[k])
    growth = (foot - twig.joints[k - 1]).normalize_or_zero()
    turn = (0.5 + roll.y * 0.6) * (if k % 16 == 0 { 1 } else { -1 })

    // Leaves that point at the middle of the scene stay small, and leave the view of a web clear.
    is_inward = growth.rotate(direction(turn)).dot(foot) < 0
    if roll.x < 0.25 { continue }
    size = if is_inward { 8 + roll.z * 6 } else { 22 + roll.z * 20 }
    flutter = sin(time * (1.1 + roll.z) + roll.x * 50) * 0.05
    span = growth.rotate(direction(turn + flutter)) * size
    leaves.push(Leaf { foot, span, breadth: 0.5 + roll.x * 0.3 + flutter, age: roll.y.powi(4) })
  }

  leaves
}

fn Leaf.quad(self) -> Quad {
  Quad {
    center: @foot + @span / 2,
    across: @span / 2,
    down: @span.perpendicular() * (@breadth / 2),
  }
}

fn Leaf.color_at(self, pixel: Fragment, light: Light) -> Rgba {
  along = saturate((pixel.uv.x - 0.16) / 0.83)
  side = pixel.uv.y * 2 - 1 + sin(pixel.uv.x * 5) * 0.09
  ribs = fract(along * 7 - abs(side) * 2.4)
  outline = max(sin(along.pow(0.72) * 3.14), 0) * (0.8 + ribs * 0.07)
  stalk = smoothstep(1, 0.5, pixel.uv.x) * 0.04
  outside = (abs(side) - max(outline, stalk)) * @span.length() * @breadth / 2

  // The sun shines through the blade, and shows its veins.
  veins = max(smoothstep(0.05, 0.01, abs(side)), smoothstep(0.14, 0, min(ribs, 1 - ribs)) * 0.5)
  mottle = noise(pixel.uv * 5 + @foot) * 0.5 + ribs * 0.2 + smoothstep(-0.1, 0.1, side) * 0.3
  glow = (0.1 + light.glare(@foot) * 1.1) * (0.35 + mottle) + smoothstep(-1.2, 0, outside) * 0.12
  color = rgb(0.22, 0.38, 0.035).mix(rgb(0.7, 0.36, 0.02), @age) * glow * (1 - veins * 0.5)
  (color + rgb(0.002, 0.014, 0.01)).with_alpha(
    light.coverage(outside) * smoothstep(1, 0.97, pixel.uv.x)
  )
}
