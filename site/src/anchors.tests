import random
import shading { direction }
import ./helpers { scribbles, window, wire }
import ./scenes { Scene }

fn vertical_wire(x: F32) -> Twig { wire(vec2(x, -120), vec2(x, 120)) }

test "every scene but the empty one has a gap" {
  for scene in Scene.all {
    expect (find(scene.twigs(), window, none) is none) == (scene == :empty)
  }
}

test "one straight wire can't hold a frame, and two can, even far apart" {
  expect find([vertical_wire(0)], window, none) is none
  expect find([vertical_wire(-50), vertical_wire(50)], window, none) is not none
  expect find([vertical_wire(-220), vertical_wire(220)], window, none) is not none
}

test "the roomiest gap is chosen, unless another is asked for" {
  fence = [vertical_wire(-200), vertical_wire(-100), vertical_wire(120)]
  chosen = find(fence, window, none) else panic("no frame")
  expect chosen.all(anchor => anchor.x > -101)

  asked = find(fence, window, Gap.drawn([vec2(-190, 0), vec2(-110, 0)])) else panic("no frame")
  expect asked.all(anchor => anchor.x < -99)
}

test "anchors are on twigs, and no twig pokes far into the frame" {
  for seed in 0..60 {
    twigs = scribbles(seed)
    frame = find(twigs, window, none) else continue
    joints = twigs.flat_map(twig => twig.joints)
    expect 3 <= frame.size <= 6 and frame.all(anchor => joints.has(anchor))
    expect joints.all(joint => clearance(joint, frame) < 8)
  }
}

test "a frame between two wires takes nearly all the room between them" {
  frame = find([vertical_wire(-90), vertical_wire(90)], window, none) else panic("no frame")
  expect area(frame) > 180 * 240 * 0.85
}

test "a gap of 7 centimeters is found wherever it is" {
  for x in [F32(-75), -55] {
    expect find([vertical_wire(x), vertical_wire(x + 70)], window, none) is not none
  }
}

test "circling the gap that she already spans doesn't leave her without one" {
  pair = [F32(-130), 130].map(y => wire(vec2(-40, y), vec2(40, y)))
  expect find(pair, window, none) is not none
  expect find(pair, window, Gap.drawn([vec2(-40, -130), vec2(40, 130)])) is not none
}

test "two wires 5 centimeters apart or more hold a frame, at any angle in any window" (seed: Int) {
  var rng = random.new(seed)
  size = [vec2(512, 320), vec2(900, 320), vec2(320, 700)][rng.below(3)]
  middle = vec2(F32(rng.between(-50, 50)), F32(rng.between(-50, 50)))
  along = direction(F32(rng.float()) * tau)
  aside = along.perpendicular() * F32(rng.between(25, 60))
  pair = [middle - aside, middle + aside].map(at => wire(at - along * 90, at + along * 90))
  expect find(pair, Camera2d { top_left: size / -2, size }, none) is not none
}

test "if she can span a place unasked, she spans it when it's marked" (seed: Int) {
  var rng = random.new(seed)
  twigs = scribbles(seed)
  frame = find(twigs, window, none) else return
  center = centroid(frame).mix(frame[rng.below(frame.size)], F32(rng.float()) * 0.9)
  gap = Gap { center, radius: F32(rng.between(20, 300)) }
  expect find(twigs, window, gap) is some(asked) and clearance(center, asked) > 0
}

test "she ties a frame clear of what's hidden, unless she couldn't then span the gap" {
  pair = [vertical_wire(-90), vertical_wire(90)]
  frame = find(pair, window, none, hidden: [below(80)]) else panic("no frame")
  expect frame.all(anchor => anchor.y <= 80) and area(frame) > 180 * 200 * 0.85
  expect find(pair, window, none, hidden: [below(-100)]) == find(pair, window, none)
}

fn below(y: F32) -> Bounds { Bounds { low: vec2(-240, y), high: vec2(240, 150) } }

test "what's hidden never leaves her without a frame, or lets a twig poke far into it" {
  for seed in 0..60 {
    twigs = scribbles(seed)
    if find(twigs, window, none) is none { continue }
    frame = find(twigs, window, none, hidden: [below(80)]) else panic("no frame")
    expect twigs.all(twig => twig.joints.all(joint => clearance(joint, frame) < 8))
  }
}
