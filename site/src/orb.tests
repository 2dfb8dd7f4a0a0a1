import ./geometry { distance }
import ./helpers { silk_of, square_design }

fn run(edit orb: Orb, seconds: Int) {
  for _ in 0..seconds * 60 { orb.step(1.0 / 60.0, 0) }
}

test "she casts the first line across the gap" {
  var orb = Orb(square_design(), 90_000, square_design().anchors[0])
  for _ in 0..26 { orb.step(1.0 / 60.0, 0) }
  (from, to) = orb.dragline() else panic("no line")
  expect orb.web.strands.is_empty() and from.x == -100 and to.x.abs() < 5
}

test "she finishes the web, and goes to rest at its hub" {
  var orb = Orb(square_design(), 90_000, Vec2.zero())
  run(edit orb, 90)
  expect orb.errand is :resting and silk_of(orb.web, :spiral) > 30_000
  expect distance(orb.spider.at, square_design().hub) < 8
}
