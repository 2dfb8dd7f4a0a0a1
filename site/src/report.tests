test "the figures add up to the supply, even where each alone would round the same way" {
  var web = Web(1000)
  for anchor in 0..2 { _ = web.knot_at(:twig(anchor)) }
  strand = Strand { from: 0, to: 1, length: 140, kind: :frame }
  _ = web.lay(strand)
  _ = web.tear(0)
  _ = web.lay(strand)
  _ = web.lay(Strand { ..strand, kind: :hub })
  _ = web.lay(Strand { ..strand, repair: 1 })
  expect shares_of(web).map(share => share.centimeters) == [1, 2, 0, 0, 1, 2, 4]
}
