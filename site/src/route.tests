import ./web { Strand }

test "she goes around a sticky shortcut, and has no way to a twig that no silk reaches" {
  var web = Web(1000, 4)
  for anchor in 0..4 { _ = web.knot_at(:twig(anchor)) }
  _ = web.lay(Strand { from: 0, to: 2, length: 40, kind: :spiral })
  _ = web.lay(Strand { from: 0, to: 1, length: 30, kind: :spoke })
  _ = web.lay(Strand { from: 2, to: 1, length: 30, kind: :spoke })
  expect between(web, 0, 2) == some([2, 1])
  expect between(web, 0, 3) is none
}
