import ./anchors
import ./helpers { scribbles, square, square_design, window }

test "a square gets four sides, four braces and a hub above its middle" {
  design = square_design()
  expect design.lines[..4].all(line => line.length == 2000)
  expect design.lines.count(line => line.kind == :frame) == 8
  expect design.spokes.size == 31 and -21 < design.hub.y < -11
}

test "each new spoke goes into the widest angle that was left" {
  laid = square_design().spokes.sorted_by(spoke => spoke.line).map(spoke => spoke.angle)
  for count in 2..laid.size {
    earlier = laid[..count].sorted()
    around = [earlier[count - 1] - tau] + earlier + [earlier[0] + tau]
    widths = List.filled_by(count + 1, k => around[k + 1] - around[k])
    filled = widths[earlier.count(angle => angle < laid[count])]
    expect widths.all(width => width <= filled + 0.0001)
  }
}

test "a skeleton that can't be paid for is thinned, and then refused" {
  expect square_design(supply: 80_000).spokes.size == 31
  expect 10 < square_design(supply: 45_000).spokes.size < 31
  expect Design.fitted(square, 15_000, 1) is none
}

// The skeleton, the hub, the widest spiral, and a third of that again for repairs.
fn least_supply(design: Design) -> Int {
  design.cost()
    + cost_of(spiral.hub_mesh(design))
    + (cost_of(spiral.widest(design)) * 4).ceil_div(3)
}

test "there are never fewer than ten spokes, even if fewer could be paid for" {
  thinnest = square_design(supply: 26_000)
  expect thinnest.spokes.size == 10
  expect square_design(supply: least_supply(thinnest)).spokes.size == 10
  expect Design.fitted(square, least_supply(thinnest) - 1, 1) is none
}

test "a spoke is kept for as long as the widest spiral is paid for" {
  for supply in 32_000..=52_000 by 1000 {
    design = square_design(supply: supply)
    expect least_supply(design) <= supply
    expect square_design(supply: least_supply(design)).spokes.size == design.spokes.size
    expect square_design(supply: least_supply(design) - 1).spokes.size < design.spokes.size
  }
}

test "among any twigs, each spoke runs from the hub to the frame at its own angle" {
  for seed in 0..60 {
    frame = anchors.find(scribbles(seed), window, none) else continue
    design = Design.fitted(frame, 80_000, seed) else panic("the least supply wasn't enough")
    for k, spoke in design.spokes {
      peg = Peg { spoke: k, radius: spoke.length }
      tip = design.place(design.spot_of(peg))
      expect design.peg_of(design.spot_of(peg)) == peg
      expect distance(tip, design.hub + direction(spoke.angle) * (F32(spoke.length) / 10)) < 0.5
      expect design.lines.any(line => {
        line.kind == :frame and geometry.distance_to_segment(tip, line.start, line.end) < 0.01
      })
    }
  }
}
