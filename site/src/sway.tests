import ./helpers { square_design }
import ./loom { woven }

fn run(edit sway: Sway, steps: Int) {
  for _ in 0..steps { sway.step(1.0 / 60.0, 0) }
}

fn settled() -> Sway {
  loom = woven(square_design(), 120_000)
  var sway = Sway()
  sway.follow(loom.web, loom.weaver.design)
  run(edit sway, 240)
  sway
}

test "the spokes bow the frame inward, and the anchors stay on their twigs" {
  points = settled().points
  expect points.all(
    point => distance(point.at, point.rest) <= (if point.is_pinned { 0 } else { 25 })
  )
  bottom = points.min_by(point => distance(point.rest, vec2(0, 100))) else panic("no knots")
  expect bottom.at.y < 97
}

test "a hard knock shakes the web, and then dies away" {
  calm = settled()
  var shaken = settled()
  shaken.nudge(vec2(30, 30), 40, vec2(900, 0))
  run(edit shaken, 4)
  expect calm.points.size.any_below(k => distance(calm.at(k), shaken.at(k)) > 5)
  run(edit shaken, 300)
  expect calm.points.size.all_below(k => distance(calm.at(k), shaken.at(k)) < 0.5)
}
