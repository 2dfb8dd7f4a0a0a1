import ./anchors
import ./helpers { scribbles, square_design, window }

fn pegs_of(design: Design, threads: [Thread]) -> List<Peg> {
  threads.map(thread => design.peg_of(thread.to) else panic("not on a spoke"))
}

test "less silk spaces the spiral wider, and it still reaches the free zone" {
  design = square_design()
  var closer: F32 = 0
  for allowance in [120_000, 60_000, 30_000, 15_000] {
    spacing = Winding(design).spacing_for(design, allowance)
    threads = Winding(design).rest(design, spacing)
    expect spacing > closer and cost_of(threads) <= allowance
    expect pegs_of(design, threads).any(peg => peg.radius < to_silk(21 + spacing))
    closer = spacing
  }
}

test "doubling back gives the long side below the hub more rows than the short side above" {
  design = square_design()
  pegs = pegs_of(design, Winding(design).rest(design, 3.4))
  rows =
    List.filled_by(design.spokes.size, k => (design.spokes[k], pegs.count(peg => peg.spoke == k)))
  (_, below) = rows.max_by(((spoke, _)) => spoke.angle.sin()) else panic("no spokes")
  (_, above) = rows.min_by(((spoke, _)) => spoke.angle.sin()) else panic("no spokes")
  expect below >= above + 2
}

test "among any twigs, the spiral is one line that only moves inward, so it never crosses itself" {
  for seed in 0..60 {
    frame = anchors.find(scribbles(seed), window, none) else continue
    design = Design.fitted(frame, 200_000, seed) else panic("too little silk")
    threads = Winding(design).rest(design, 4)
    expect (threads.size - 1).all_below(k => threads[k].to == threads[k + 1].from)

    var reached: List<Int> = design.spokes.map(spoke => spoke.length)
    for peg in pegs_of(design, threads) {
      expect peg.radius < reached[peg.spoke]
      reached[peg.spoke] = peg.radius
    }

    // No spoke is left with much of its length bare.
    expect reached.filter(radius => radius > 450) == []
  }
}

test "a spiral that she has finished stays finished" {
  frame = anchors.find(scribbles(1583), window, none) else panic("no frame")
  design = Design.fitted(frame, 230_000, 1583) else panic("too little silk")
  var winding = Winding(design)
  while winding.advance(design, 3.4) is not none {}
  expect winding.rest(design, 3.4).size == 0
}
