// The shapes of the animals.
import shading { Rgb, direction, rgb, sin, vec2 }
import ../insects { Insect }
import ../spider { Spider }
import ./bodies { Part, Pose }

// For each pair of legs, from the front: the angle at the hip, the bend at each joint, the length.
const legs: [(F32, F32, F32); 4] = [
  (0.72, -0.42, 15), (1.25, -0.46, 13), (1.75, 0.4, 8.5), (2.15, 0.4, 12.5),
]

pub fn spider(spider: Spider, time: F32) -> List<Part> {
  pose = Pose { at: spider.at, heading: spider.heading, size: 1.15 }
  var parts = List<Part>()
  for side in [F32(-1), 1] {
    for pair, (hip, bend, length) in legs {
      // Each leg swings against its neighbors. At rest they only twitch.
      beat = F32(pair) * 3.14 + side * 1.57
      swing = sin(time * 34 + beat) * 0.27 * spider.bustle + sin(time * 1.3 + beat * 1.3) * 0.03
      var joint = vec2(3.2 - F32(pair) * 0.7, side)
      for segment in 0..3 {
        angle = (hip + swing + (bend + swing * 0.4) * F32(segment)) * side
        next = joint + direction(angle) * (length * (0.38 - F32(segment) * 0.045))
        parts.push(pose.part(:limb, joint, next, 0.66 - F32(segment) * 0.16, rgb(0.62, 0.27, 0.07)))
        joint = next
      }
    }

    parts.push(pose.part(:limb, vec2(4.4, side * 0.6), vec2(6.4, side), 0.42, rgb(0.4, 0.17, 0.05)))
  }

  parts.push(pose.part(:shell, vec2(0, 0), vec2(5.2, 0), 2, rgb(0.26, 0.1, 0.03)))
  parts.push(pose.part(:cross, vec2(-8.4, 0), vec2(1.4, 0), 4, rgb(0.78, 0.25, 0.04)))
  parts
}

const soot: Rgb = rgb(0.02, 0.018, 0.016)

pub fn insect(insect: Insect, time: F32) -> List<Part> {
  bitten = if insect.fate is :stuck(_, _, share) { share } else { 0 }
  size = if insect.species == :bee { 2.2 } else { 1.5 - bitten }
  pose = Pose { at: insect.at, heading: insect.heading, size }
  var parts = List<Part>()
  for side in [F32(-1), 1] {
    for reach in [F32(-2), 0.5, 3] {
      parts.push(pose.part(:limb, vec2(0.6, 0), vec2(reach, side * 3), 0.2, soot))
    }
  }

  parts.append(if insect.species == :bee { bee_body(pose) } else { fly_body(pose) })
  for side in [F32(-1), 1] {
    wing = direction(side * (2.3 + sin(time * 83) * 0.45 * (1 - bitten) + bitten * 0.7)) * 5.4
    parts.push(
      pose.part(:wing, vec2(1, side * 0.5), vec2(1, side * 0.5) + wing, 1.2, rgb(1.0, 1.1, 1.2))
    )
  }

  parts
}

fn fly_body(pose: Pose) -> List<Part> {
  [
    pose.part(:shell, vec2(-3.8, 0), vec2(0.4, 0), 1.5, rgb(0.03, 0.3, 0.85)),
    pose.part(:shell, vec2(-0.5, 0), vec2(2.5, 0), 1.3, rgb(0.03, 0.2, 0.4)),
    pose.part(:shell, vec2(2, 0.6), vec2(3.6, 0.6), 0.7, rgb(0.7, 0.06, 0.02)),
    pose.part(:shell, vec2(2, -0.6), vec2(3.6, -0.6), 0.7, rgb(0.7, 0.06, 0.02)),
  ]
}

fn bee_body(pose: Pose) -> List<Part> {
  [
    pose.part(:shell, vec2(1.8, 0), vec2(3.9, 0), 1.2, soot),
    pose.part(:stripes, vec2(-4.2, 0), vec2(2.6, 0), 2.3, rgb(1.2, 0.7, 0.03)),
  ]
}
