// The shapes of the animals.
import shading { Rgb, direction, rgb, sin, vec2 }
import ../spider { Spider }
import ./bodies { Part, Pose }

// For each pair of legs, from the front: the angle at the hip, the bend at each joint, the length.
const legs: [(F32, F32, F32); 4] = [
  (0.72, -0.42, 15), (1.25, -0.46, 13), (1.75, 0.4, 8.5), (2.15, 0.4, 12.5),
]

pub fn spider(spider: Spider, time: F32) -> List<Part> {
  pose = Pose { at: spider.at, heading: spider.heading, size: 1.15 }
  var parts = List<Part>()
  for side in [F32(-1), 1] {
    for pair, (hip, bend, length) in legs {
      // Each leg swings against its neighbors. At rest they only twitch.
      beat = F32(pair) * 3.14 + side * 1.57
      swing = sin(time * 34 + beat) * 0.27 * spider.bustle + sin(time * 1.3 + beat * 1.3) * 0.03
      var joint = vec2(3.2 - F32(pair) * 0.7, side)
      for segment in 0..3 {
        angle = (hip + swing + (bend + swing * 0.4) * F32(segment)) * side
        next = joint + direction(angle) * (length * (0.38 - F32(segment) * 0.045))
        parts.push(pose.part(:limb, joint, next, 0.66 - F32(segment) * 0.16, rgb(0.62, 0.27, 0.07)))
        joint = next
      }
    }

    parts.push(pose.part(:limb, vec2(4.4, side * 0.6), vec2(6.4, side), 0.42, rgb(0.4, 0.17, 0.05)))
  }

  parts.push(pose.part(:shell, vec2(0, 0), vec2(5.2, 0), 2, rgb(0.26, 0.1, 0.03)))
  parts.push(pose.part(:cross, vec2(-8.4, 0), vec2(1.4, 0), 4, rgb(0.78, 0.25, 0.04)))
  parts
}
