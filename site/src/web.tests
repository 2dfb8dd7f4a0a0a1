// A bridge of 100 between two twigs, with a strand of 30 from a knot on it down to a third twig.
fn fork() -> Web {
  var web = Web(200, 3)
  for anchor in 0..3 { _ = web.knot_at(:twig(anchor)) }
  middle = web.knot_at(:line(0, 40))
  _ = web.lay(Strand { from: 0, to: 1, length: 100, kind: :frame })
  web.split(0, middle, 40)
  _ = web.lay(Strand { from: middle, to: 2, length: 30, kind: :spoke })
  web
}

test "laying takes silk from the reserve, and splitting takes none" {
  expect fork().strands.map(strand => strand.length) == [40, 60, 30]
  expect fork().reserve == 70
}

test "a strand is refused if it's too long, or would end in midair" {
  var web = fork()
  midair = web.knot_at(:line(7, 7))
  expect not web.lay(Strand { from: 0, to: midair, length: 5, kind: :spiral })
  expect not web.lay(Strand { from: 0, to: 2, length: 71, kind: :frame })
  expect web.lay(Strand { from: 0, to: 2, length: 70, kind: :frame })
}

test "a tear takes with it whatever is left dangling" {
  var web = fork()
  expect web.tear(2).size == 1
  expect web.tear(0).size == 2
  expect (web.strands.size, web.torn, web.reserve) == (0, 130, 70)
}

test "eating a strand returns its silk, unless another hangs from it" {
  var web = fork()
  expect web.eat(2)
  expect not web.eat(0)
  expect (web.torn, web.reserve) == (0, 100)
}

test "reeling in a strand returns its silk, and that of whatever is left dangling" {
  var web = fork()
  web.reel_in(2)
  expect (web.strands.size, web.reserve) == (2, 100)
  web.reel_in(0)
  expect (web.strands.size, web.torn, web.reserve) == (0, 0, 200)
}
