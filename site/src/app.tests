import shading { direction }
import test_tabs { BoundingBox, BrowserTab, css, open_tab, wait }
import ./geometry
import ./helpers { desktop, is_inside, sideways, upright }
import ./look/threads
import ./report { Activity }
import ./scenes { Scene }
import ./sitting { Sitting, is_brown, press_and_move }
import ./web { Kind }

with test_tabs

test "without WebGPU, the page says so" {
  expect open_tab("/").is_visible("This page needs WebGPU.")
}

test "the first screen shows the sunlit hedge, the spider and each kind of silk" {
  set_time_limit(960s)
  var sitting = Sitting()
  sitting.look()
  (sun, shade) = (sitting.color(vec2(215, -120)), sitting.color(vec2(-235, 20)))
  expect sun.r > 240 and sun.g > 230 and shade.r < shade.g < 110
  expect is_brown(sitting.color(vec2(-143, 92)))
  leaf = sitting.color(vec2(156, -123))
  expect leaf.g > leaf.r and leaf.g > leaf.b + 60

  expect sitting.shows_spider()
  for kind in [Kind.frame, :spoke, :scaffold, :spiral] { expect sitting.strands_seen(kind) == 10 }
}

test "the notebook accounts for the whole supply, and less silk widens the rows" {
  set_time_limit(960s)
  var sitting = Sitting()
  expect sitting.text(".activity") == "She winds the sticky spiral inward."
  expect sitting.text(".total") == "Supply 20.00 m"
  expect sitting.centimeters(".ledger > :not(.total)") == 2000
  expect (sitting.centimeters(".silk-reserve") * 100 - sitting.orb().web.reserve).abs() <= 50
  for share in Report.of(sitting.twin).shares {
    expect sitting.text(".silk-{share.use.name} dt") == share.use.label
    expect sitting.centimeters(".silk-{share.use.name}") == share.centimeters
  }

  expect sitting.tab.attribute("Silk", "min") == "8"
    and sitting.tab.attribute("Silk", "max") == "30"
  expect sitting.text(".tally li") == "Rows 3.8 mm apart | 8 turnbacks | 0 tears"

  sitting.tab.type("Silk", "9")
  sitting.pass(2)
  expect sitting.text(".activity") == "She strings a frame between the anchors."
  expect sitting.centimeters(".silk-reserve") == sitting.centimeters(".total") == 900

  // The skeleton takes over 5 m either way, which leaves about a quarter as much for the spiral.
  expect sitting.text(".tally li") == "Rows 13.8 mm apart | 0 turnbacks | 0 tears"
}

test "a tear throws off wisps, and its patch is paid from the reserve and beaded with dew" {
  set_time_limit(960s)
  var sitting = Sitting()
  sitting.pass_until_she_rests()
  reserve = sitting.centimeters(".silk-reserve")
  sitting.hold(:tear, [vec2(-60, 0), vec2(-40, 20)])
  sitting.let_go()
  expect sitting.text(".activity") == "Something has torn the web!"
  expect sitting.centimeters(".silk-torn") > 20

  // Wisps of the torn silk drift over the hole.
  sitting.pass(4)
  sitting.look()
  wisp = sitting.twin.litter.wisps.min_by(wisp => (wisp.from + wisp.to - vec2(-100, 20)).length())
    else panic("no wisps")
  aside = (wisp.to - wisp.from).normalize_or_zero().perpendicular() * 1.4
  expect sitting.stands_out(threads.adrift(wisp).point_at(0.5), aside)

  sitting.pass(10)
  expect sitting.text(".activity") == "She patches the hole from her reserve."
  sitting.pass(90)
  sitting.look()
  expect (
    reserve - sitting.centimeters(".silk-reserve") - sitting.centimeters(".silk-patches")
  ).abs() <= 1
  expect sitting.centimeters(".ledger > :not(.total)") == 2000

  // The first repair's beads glow amber at the rim that's away from the sun.
  for bead in sitting.largest_beads(8) {
    glow = sitting.color(bead.at + vec2(-0.8, 0.4) * bead.radius)
    expect glow.r > 170 and glow.r > glow.b + 25
  }
}

test "in open air she dangles, until a twig and a wire are drawn around a gap" {
  set_time_limit(960s)
  var sitting = Sitting()
  sitting.choose(:empty)
  sitting.pass(30)
  expect sitting.text(".activity") == "She needs a gap to span. Draw two or three twigs around one."

  sitting.hold(:gap, [vec2(-60, 20), vec2(60, 20)])
  sitting.look()
  expect sitting.shows_spider() and sitting.stands_out(vec2(-58, 20), vec2(0, 4))
  expect not is_brown(sitting.color(vec2(-80, 50)))
  meadow = sitting.color(vec2(80, 0))
  sitting.let_go()
  expect sitting.text(".activity")
    == "She can't span that gap. Draw twigs around it, or mark another."

  sitting.hold(:twig, [vec2(-80, 90), vec2(-80, -90)])
  sitting.let_go()
  sitting.hold(:wire, [vec2(80, 90), vec2(150, 0), vec2(80, -90)])
  sitting.look()
  wire = sitting.color(vec2(80, 0))
  expect is_brown(sitting.color(vec2(-80, 50)))
    and meadow.g > meadow.r + 15
    and wire.g < wire.r + 15
  sitting.let_go()
  expect sitting.text(".activity") == "She strings a frame between the anchors."

  // The only silk so far is the line that she's casting.
  sitting.pass_until(world => world.orb?.errand is some(:casting(_, progress)) and progress > 0.4)
  sitting.look()
  [line] = threads.of_orb(sitting.orb(), 0)[..] else panic("there should be one line")
  expect sitting.stands_out(line.point_at(0.5), vec2(0, 3))
}

test "a blue fly is caught, and later a yellow bee comes by" {
  set_time_limit(960s)
  var sitting = Sitting()
  sitting.pass_until(world => world.insects.any(insect => insect.fate is :stuck(..)))
  sitting.look()
  fly = sitting.twin.insects[0]
  tail = sitting.color(fly.at - direction(fly.heading) * 3.5)
  expect tail.b > tail.r + 60
  sitting.pass(20)
  expect sitting.text(".activity") == "She has caught a fly."

  sitting.pass_until(
    world => world.insects.any(insect => insect.species == :bee and insect.at.x.abs() < 200)
  )
  sitting.look()
  bee = sitting.twin.insects.last() else panic("no bee")
  stripe = sitting.color(bee.at - direction(bee.heading) * 3.2)
  expect stripe.r > 190 and stripe.r > stripe.b + 100
}

test "tools are chosen by click or key, hurrying speeds her up, and a lost GPU loses no work" {
  set_time_limit(960s)
  sitting = Sitting()
  sitting.tab.click("Prune")
  expect sitting.text(".hint") == "Drag across a twig or a wire to take it away."
  for k, label in ["Twig", "Wire", "Gap", "Tear", "Prune"] {
    sitting.tab.press("{k + 1}")
    expect sitting.text("[aria-pressed=true]") == label
  }

  // She has nearly half a minute's work left.
  sitting.tab.click("Hurry")
  wait(8s)
  sitting.tab.click("Hurry")
  expect sitting.text(".activity") == "She waits at the hub. Try tearing a hole."
  ledger = sitting.text(".ledger")
  sitting.tab.lose_gpu()
  wait(7s)
  expect sitting.text(".ledger") == ledger

  sitting.tab.click("New web")
  wait(200ms)
  expect sitting.centimeters(".silk-reserve") == 2000
}

test "a hole can be poked with the keyboard" {
  set_time_limit(960s)
  var sitting = Sitting()
  for key in ["tab", "enter", "enter"] { sitting.tab.press(key) }
  sitting.pass(1)
  expect sitting.text(".activity") == "Something has torn the web!"
}

fn steer(sitting: Sitting, key: Str, presses: Int) {
  for _ in 0..presses { sitting.tab.press(key) }
}

// Chooses a tool by its key, and drags it with an arrow key.
fn drag_by_keys(edit sitting: Sitting, tool: Str, arrow: Str, presses: Int, ending: Str = "space") {
  for key in [tool, "space"] { sitting.tab.press(key) }
  steer(sitting, arrow, presses)
  sitting.tab.press(ending)
  sitting.pass(1)
}

test "the keyboard can use every tool, and take a stroke back" {
  set_time_limit(960s)
  var sitting = Sitting()
  sitting.tab.type("Scene", "Open air")
  sitting.tab.focus(css("canvas"))
  drag_by_keys(edit sitting, "1", "up", 20)
  steer(sitting, "right", 12)
  drag_by_keys(edit sitting, "2", "down", 20, ending: "escape")
  drag_by_keys(edit sitting, "2", "up", 20, ending: "tab")
  expect sitting.text(".activity") == Activity.wanting_twigs.note

  sitting.tab.press("shift+tab")
  drag_by_keys(edit sitting, "2", "down", 20)
  expect sitting.text(".activity") == Activity.framing.note

  sitting.pass(100)
  steer(sitting, "up", 10)
  drag_by_keys(edit sitting, "4", "left", 6)
  expect sitting.text(".activity") == Activity.startled.note
  drag_by_keys(edit sitting, "5", "left", 10)
  expect sitting.text(".activity") == Activity.wanting_twigs.note
  drag_by_keys(edit sitting, "3", "left", 10)
  expect sitting.text(".activity") == Activity.wanting_anchors.note
}

test "drawn twigs are still there after a look at another scene, and after a reload" {
  set_time_limit(960s)
  var sitting = Sitting()
  sitting.tab.type("Scene", "Open air")
  for x in [F32(-80), 80] {
    sitting.hold(:twig, [vec2(x, 90), vec2(x + 7, -90)])
    sitting.let_go()
  }

  for scene in ["Narrow fork", "Open air"] { sitting.tab.type("Scene", scene) }
  sitting.pass(1)
  expect sitting.text(".activity") == Activity.framing.note

  sitting.reload()
  expect sitting.tab.value("Scene") == "empty" and sitting.centimeters(".silk-frame") > 0

  // A twig that's pruned stays away.
  sitting.hold(:prune, [vec2(60, 0), vec2(100, 0)])
  sitting.let_go()
  sitting.reload()
  expect sitting.text(".activity") == Activity.wanting_twigs.note
}

test "one swipe of Prune clears 121 twigs, and they stay away" {
  set_time_limit(960s)
  var sitting = Sitting()

  // They're stored as if they'd been drawn, which would take much longer.
  sketches = List.filled_by(121, k => {
    ends = [F32(20), 700].map(y => sitting.place_at(F32(40 + k * 10), y))
    joints = geometry.resample(ends, 3).map(joint => "[{joint.x},{joint.y}]").join(",")
    `{"scene":"hedge","material":"wood","joints":[` + joints + "]}"
  })

  sitting.tab.store(
    :local,
    "sketchbook",
    `{"scene":"hedge","sketches":[` + sketches.join(",") + "]}",
  )
  sitting.reload()
  sitting.tab.click("Prune")
  press_and_move(sitting.tab, (10, 400), (70, 400))
  for x in 130..=1270 by 60 {
    wait(100ms)
    sitting.tab.point_at(css("canvas"), F64(x), 400)
  }

  sitting.tab.pointer_up()
  wait(100ms)
  expect sitting.sketchbook() == `{"scene":"hedge","sketches":[]}`
  sitting.reload()
  expect sitting.text(".tally li:first-child") == "Rows 3.8 mm apart"
}

test "a tap of Prune where two wires cross takes just one" {
  set_time_limit(960s)
  var sitting = Sitting()
  sitting.choose(:empty)
  sitting.drag(:wire, [(400, 400), (800, 400)])
  with_one_wire = sitting.sketchbook()
  sitting.drag(:wire, [(600, 200), (600, 600)])
  expect sitting.sketchbook() != with_one_wire
  sitting.drag(:prune, [(600, 400)])
  expect sitting.sketchbook() == with_one_wire
}

test "two tabs don't erase each other's twigs" {
  set_time_limit(960s)
  var sittings: List<Sitting> = [Sitting(), Sitting()]
  for k, edit sitting in sittings {
    sitting.tab.type("Scene", "Open air")
    sitting.hold(:wire, [vec2(F32(k) * 150, 90), vec2(F32(k) * 150, -90)])
    sitting.let_go()
    expect sitting.centimeters(".silk-frame") == 0
  }

  sittings[0].reload()
  expect sittings[0].centimeters(".silk-frame") > 0
}

test "turning a phone keeps the web in sight, and the tools under the finger" {
  set_time_limit(960s)
  var sitting = Sitting(viewport: sideways)
  sitting.choose(:empty)
  for x in [F32(560), 770] {
    sitting.hold(:wire, [sitting.place_at(x, 30), sitting.place_at(x, 280)])
    sitting.let_go()
  }

  sitting.pass_until_she_rests()
  hub = sitting.orb().weaver.design.hub
  sitting.hold(:tear, [hub + vec2(30, 50)])
  sitting.let_go()
  sitting.pass_until_she_rests()
  sitting.pass(40)
  before = Report.of(sitting.twin)

  sitting.resize(upright)
  expect sitting.orb().weaver.design.anchors.all(anchor => 0 < sitting.pixel_of(anchor).x < 380)
  sitting.look()
  expect sitting.shows_spider()
  for bead in sitting.largest_beads(4) { expect sitting.stands_out(bead.at, vec2(0, 3)) }
  expect sitting.text(".tally li:last-child") == "1 tear"
  for share in before.shares {
    expect sitting.centimeters(".silk-{share.use.name}") == share.centimeters
  }

  // The wires are rusty at this height.
  sitting.resize(sideways)
  sitting.look()
  for x in [F32(560), 770] {
    expect is_brown(sitting.color(sitting.place_at(x, 200)))
    expect not is_brown(sitting.color(sitting.place_at(x + 5, 200)))
  }

  sitting.resize(upright)
  sitting.hold(:twig, [hub])
  sitting.let_go()
  expect sitting.text(".activity") == Activity.startled.note
  expect not sitting.orb().web.knots
    .any(knot => knot.spot == sitting.orb().weaver.design.hub_spot() and knot.is_held())
  expect (sitting.centimeters(".silk-torn") * 100 - sitting.orb().web.torn).abs() < 100

  sitting.tab.click("New web")
  sitting.twin.handle(:start_over(200_000))
  sitting.pass(150)
  sitting.look()
  expect sitting.centimeters(".silk-torn") == 0 and sitting.centimeters(".silk-frame") > 50
  expect sitting.shows_spider()
}

test "after the phone is turned, Next morning, New web and Rows each span the same two wires" {
  set_time_limit(960s)
  var sitting = Sitting(viewport: sideways)
  sitting.choose(:empty)
  for y in [40, 140] { sitting.drag(:wire, [(120, y), (300, y)]) }
  sitting.pass_until_she_rests()
  sitting.resize(upright)
  sitting.next_morning()
  expect sitting.text(".morning") == "Morning 2"
  expect_a_web_between_the_wires(edit sitting)

  sitting.tab.click("New web")
  sitting.twin.handle(:start_over(200_000))
  expect_a_web_between_the_wires(edit sitting)
  expect sitting.text(".morning, .total") == "Morning 1 | Supply 20.00 m"

  sitting.set_rows(:eight)
  expect_a_web_between_the_wires(edit sitting)
  expect sitting.text(".morning, .total, .tally li:first-child")
    == "Morning 1 | Supply 20.00 m | Rows 8.0 mm apart"
  sitting.pass(100)
  sitting.look()
  expect sitting.shows_spider()
}

fn expect_a_web_between_the_wires(edit sitting: Sitting) {
  sitting.pass(1)
  expect sitting.text(".activity") == Activity.framing.note
  frame = sitting.orb().weaver.design.anchors
  expect sitting.twin.twigs.all(wire => frame.any(anchor => wire.joints.has(anchor)))
  expect frame.all(anchor => is_inside(sitting.twin.view, anchor))
}

// ## While there's no picture

test "Prune leaves a wire alone while the GPU is away, and takes it once the picture is back" {
  set_time_limit(960s)
  var sitting = Sitting()
  sitting.drag(:wire, [(1100, 300), (1200, 300)])
  sitting.tab.click("Prune")
  with_wire = sitting.sketchbook()
  sitting.tab.lose_gpu()
  wait(3s)
  expect sitting.tab.is_visible("This page needs WebGPU.")
  press_and_move(sitting.tab, (1150, 250), (1150, 350))
  sitting.tab.pointer_up()
  wait(4s)
  expect sitting.tab.is_visible("Prune") and sitting.sketchbook() == with_wire

  sitting.reload()
  sitting.look()
  (steel, meadow) = (sitting.color(vec2(204, -32)), sitting.color(vec2(204, -27)))
  expect steel.b > steel.g and meadow.b < meadow.g
  sitting.drag(:prune, [(1150, 250), (1150, 350)])
  expect sitting.sketchbook() == `{"scene":"hedge","sketches":[]}`
}

test "a twig that's being drawn when the GPU goes is dropped, and the same web stands" {
  set_time_limit(960s)
  sitting = Sitting()
  press_and_move(sitting.tab, (500, 300), (700, 400))
  sitting.tab.lose_gpu()
  wait(3s)
  sitting.tab.pointer_up()
  wait(4s)
  expect sitting.sketchbook() is none and sitting.text(".activity") == Activity.winding.note
  expect sitting.journal() == ["Present web Hazel hedge 1 20.00 m 3.8 mm 0 0 0 0.00 m"]
}

test "without WebGPU, a drag saves nothing" {
  tab = open_tab("/")
  press_and_move(tab, (500, 300), (700, 400))
  tab.pointer_up()
  wait(1s)
  expect tab.stored_keys(:local) == []
}

type Means = mouse | finger | keys

// A stroke begins near the middle of a sideways phone, and runs through the web to the right.
fn begin_stroke(tab: BrowserTab, means: Means, tool: Str) {
  tab.press_in(css("canvas"), tool)
  match means {
    :mouse => press_and_move(tab, (400, 150), (400, 150))
    :finger => tab.finger_down(css("canvas"), 400, 150)
    :keys => tab.press("space")
  }
}

fn end_stroke(tab: BrowserTab, means: Means) {
  match means {
    :mouse => {
      tab.point_at(css("canvas"), 700, 190)
      tab.pointer_up()
    }
    :finger => {
      tab.finger_move(css("canvas"), 700, 190)
      tab.finger_up()
    }
    :keys => for key in ["right", "right", "space", "left", "left"] { tab.press(key) }
  }
}

// Uses each control that's still on the page.
fn use_the_controls(tab: BrowserTab) {
  for (label, value) in [("Scene", "Old fence"), ("Silk", "9")] {
    if tab.is_visible(label) { tab.type(label, value) }
  }

  for label in ["New web", "Rows", "Next morning"] {
    if not tab.is_visible(css("[aria-label='{label}']")) { continue }
    tab.click(label)
    if label == "Rows" { tab.click("8 mm") }
  }
}

test "nothing that's done while there's no picture changes the drawings or the web, then or later" {
  set_time_limit(1920s)
  means = each(Means.mouse, Means.finger, Means.keys)
  var sitting = Sitting(viewport: sideways)
  sitting.drag(:wire, [(650, 150), (650, 230)])
  (tab, drawings, journal) = (sitting.tab, sitting.sketchbook(), sitting.journal())
  begin_stroke(tab, means, "1")
  tab.lose_gpu()
  end_stroke(tab, means)

  // The page only apologizes once it has tried to get the GPU back.
  for is_apologizing in [false, true] {
    expect tab.is_visible("This page needs WebGPU.") == is_apologizing
    for tool in ["1", "2", "3", "4", "5"] {
      begin_stroke(tab, means, tool)
      end_stroke(tab, means)
    }

    use_the_controls(tab)
    wait(2200ms)
    expect sitting.sketchbook() == drawings
  }

  begin_stroke(tab, means, "1")
  wait(3s)
  end_stroke(tab, means)
  wait(1s)
  expect sitting.sketchbook() == drawings and sitting.journal() == journal
  expect sitting.text(".activity") == Activity.winding.note
}

// ## From one morning to the next

test "she's seen to eat her web, as the notebook says, until the reserve is the whole supply" {
  set_time_limit(960s)
  var sitting = Sitting()
  sitting.set_silk(12)
  sitting.pass_until_she_rests()
  expect sitting.text(".morning") == "Morning 1" and sitting.text(".sum") == ""
  (spiral, frame) = (sitting.centimeters(".silk-spiral"), sitting.centimeters(".silk-frame"))
  sitting.tab.press_in("Next morning", "enter")
  sitting.twin.handle(:next_morning)
  sitting.pass(30)
  expect sitting.text(".activity") == "She eats the spiral and the hub."
  expect 0 < sitting.centimeters(".silk-spiral") < spiral
    and sitting.tab.is_disabled("Next morning")

  sitting.pass(50)
  sitting.look()
  expect sitting.text(".activity") == "She reels in the spokes, and eats them."
  expect (sitting.centimeters(".silk-spiral"), sitting.centimeters(".silk-frame")) == (0, frame)
  expect sitting.shows_spider() and sitting.strands_seen(:frame) == 10
  sitting.pass(40)
  expect sitting.text(".activity") == "Last of all, she eats the frame."
  expect sitting.centimeters(".silk-spokes") == 0
  sitting.pass_until(world => Report.of(world).activity == :fed)
  sitting.pass(1)
  expect sitting.centimeters(".silk-reserve") == 1200 and sitting.tab.is_disabled("Next morning")

  sitting.finish_morning()
  expect sitting.text(".morning") == "Morning 2" and sitting.text(".total") == "Supply 12.00 m"
  expect sitting.tab.is_enabled("Next morning") and sitting.tab.is_focused("Next morning")
  expect sitting.journal()[1..] == [
    "Eaten Hazel hedge 1 12.00 m 7.7 mm 0 0 0 0.00 m",
    "Blew away Hazel hedge 1 20.00 m 3.8 mm 0 0 0 0.00 m",
  ]

  sitting.choose(:empty)
  sitting.pass(1)
  expect sitting.text(".morning") == "Morning 1" and sitting.tab.is_disabled("Next morning")
}

test "a fly is put by for the next morning's sum, and is forfeit if its web blows away" {
  set_time_limit(3840s)
  var sitting = Sitting()
  sitting.pass_until(world => world.orb?.errand is some(:hunting(_)))
  expect sitting.text(".catch li") == "0 flies caught, 0 missed | 0.00 m put by for tomorrow"
  reserve = sitting.centimeters(".silk-reserve")
  sitting.pass_until(world => world.orb?.flies.caught == 1)
  sitting.pass(1)
  expect sitting.text(".catch li") == "1 fly caught, 0 missed | 0.30 m put by for tomorrow"
  expect sitting.text(".total") == "Supply 20.00 m"
    and sitting.centimeters(".silk-reserve") == reserve

  sitting.next_morning()
  expect sitting.text(".sum li")
    == "20.00 m yesterday | − 0.11 m torn | + 0.30 m put by | = 20.19 m today"
  expect sitting.text(".morning") == "Morning 2" and sitting.text(".total") == "Supply 20.19 m"
  expect sitting.text(".catch li") == "0 flies caught, 0 missed | 0.00 m put by for tomorrow"
  expect sitting.tab.value("Silk") == "20" and sitting.text(".supply") == "20 m"

  // One fly slips through and a bee tears a hole. She catches the next fly, and then loses a twig
  // that the web hangs from.
  sitting.pass_until(world => world.orb?.flies.caught == 1)
  sitting.pass(20)
  expect sitting.text(".catch li") == "1 fly caught, 1 missed | 0.30 m put by for tomorrow"
  expect sitting.twin.visits == 4 and sitting.text(".silk-torn dd") == "0.42 m"
  figures = "Hazel hedge 2 20.19 m 3.6 mm 1 1 2 0.42 m"
  first = "Eaten Hazel hedge 1 20.00 m 3.8 mm 1 0 1 0.11 m"
  expect sitting.journal() == ["Present web {figures}", first]
  sitting.hold(:prune, [vec2(118, 84)])
  sitting.let_go()
  expect sitting.text(".morning") == "Morning 2" and sitting.text(".total") == "Supply 20.19 m"
  expect sitting.text(".catch li") == "0 flies caught, 0 missed | 0.00 m put by for tomorrow"

  sitting.tab.click("New web")
  sitting.pass(1)
  expect sitting.text(".morning") == "Morning 1" and sitting.text(".total") == "Supply 20.00 m"
  expect sitting.text(".sum") == "" and sitting.journal()[1..] == ["Blew away {figures}", first]
}

test "over 30 m, the notebook says how much was let go" {
  set_time_limit(960s)
  var sitting = Sitting()
  sitting.set_silk(30)
  sitting.pass_until(world => world.orb?.flies.caught == 1)
  expect (sitting.orb().web.torn + 50) / 100 == 8
  sitting.next_morning()
  expect sitting.text(".sum li")
    == "30.00 m yesterday | − 0.08 m torn | + 0.30 m put by | − 0.22 m let go | = 30.00 m today"
}

// ## What lies over the picture

fn panels_of(sitting: Sitting) -> List<BoundingBox> {
  sitting.tab.bounding_boxes(css(".notebook, .hint, #key-hint, .bar"))
}

// The panels that some part of the frame lies under.
fn over_the_frame(sitting: Sitting) -> List<BoundingBox> {
  corners = sitting.orb().weaver.design.anchors.map(anchor => sitting.pixel_of(anchor))
  outline = geometry.resample(corners + [corners[0]], 1).map(pixel => pixel.to_f64())
  panels_of(sitting).filter(panel => {
    outline.any(at => 0 <= at.x - panel.x <= panel.width and 0 <= at.y - panel.y <= panel.height)
  })
}

test "each ready-made scene opens with its frame clear of the tools, the hints and the notebook" {
  set_time_limit(960s)
  var sitting = Sitting(viewport: each(sideways, upright, desktop))
  for scene in [Scene.fence, :fork, :hedge] {
    sitting.choose(scene)
    sitting.pass(1)
    for key in ["5", "4", "3", "2", "1"] {
      sitting.tab.press_in("Twig", key)
      expect over_the_frame(sitting) == []
    }

    sitting.tab.press_in(css("canvas"), "left")
    expect panels_of(sitting).size == 4 and over_the_frame(sitting) == []
  }
}

// A sitting whose notebook has all its figures and its longest note, until any time passes.
fn with_a_full_notebook() -> Sitting {
  var sitting = Sitting()
  sitting.set_silk(8)
  swipe_the_finished_web(edit sitting)
  expect (sitting.orb().web.torn + 50) / 100 == 176
  sitting.next_morning()
  swipe_the_finished_web(edit sitting)
  sitting.pass_until_she_rests()
  sitting.tab.click("Twig")
  expect sitting.text(".activity") == Activity.spent.note
  expect sitting.text(".sum li")
    == "8.00 m yesterday | − 1.76 m torn | + 0.00 m put by | + 1.76 m made up | = 8.00 m today"
  sitting
}

fn swipe_the_finished_web(edit sitting: Sitting) {
  sitting.pass_until_she_rests()
  sitting.hold(:tear, [vec2(-120, -20), vec2(120, -20)])
  sitting.let_go()
}

// These have each of the style sheet's layouts.
const viewports = [
  (800, 380), (380, 800), (1280, 800), (667, 375), (360, 640), (768, 1024), (600, 960), (1024, 640),
  (1024, 1366), (1920, 950),
].map(((width, height)) => Viewport { width, height })

test "a ready-made scene's frame is clear in any layout, after a resize and for a new web too" {
  set_time_limit(3840s)
  var sitting = with_a_full_notebook()
  for viewport in viewports {
    sitting.tab.resize(viewport.width, viewport.height)
    sitting.viewport = viewport
    for part in [".morning", ".catch", ".sum"] { expect sitting.is_in_view(part) }
    for scene in [Scene.hedge, :fence, :fork] {
      for opened_in in viewports {
        sitting.twin = World(scene, 200_000, opened_in)
        sitting.twin.resize(viewport)
        expect over_the_frame(sitting) == []
        sitting.twin.handle(:start_over(200_000))
        expect over_the_frame(sitting) == []
      }
    }
  }
}

test "every control and the hint are inside the window, side by side, on a touch screen too" {
  set_time_limit(960s)
  var sitting = Sitting(is_touched: each(false, true))
  widths = [320, 340, 359, 520, 521, 780, 1099, 1100, 1199, 1200]
  for viewport in viewports + widths.map(width => Viewport { width, height: 640 }) {
    sitting.resize(viewport)
    parts = ".bar :is(button, select, input)"
    for part in [parts, ".supply", ".hint"] { expect sitting.is_in_view(part) }
    expect not sitting.tab.overflows_horizontally(css(".bar"))
    boxes = sitting.tab.bounding_boxes(css(parts))
    for k in 1..boxes.size {
      (before, box) = (boxes[k - 1], boxes[k])
      expect box.width >= 28.0
      expect box.x >= before.x + before.width - 0.1 or box.y >= before.y + before.height
    }
  }
}
