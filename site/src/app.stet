// The page: it passes input to the world, steps it 60 times a second, and draws it on each frame.
import browser
import gpu
import graphics
import shading { Vec2, saturate, vec2 }
import widgets/tooltips { Tooltips }
import ./controls { Controls }
import ./journal { Journal }
import ./layout { Viewport }
import ./look/picture
import ./notebook { Notebook }
import ./report { Report }
import ./sketchbook
import ./world { Input, World, step_seconds }

// The first web is well on its way when the page opens, so that there's something to see.
const head_start_seconds = 80
const hurried_pace = 4

// How much of the window one press of an arrow key crosses.
const arrow_step: F32 = 0.02

// The page is `starting` while it asks for a GPU, and `ready` until it has drawn a frame on that.
// What the naturalist can't see can't be changed, so the tools and the bar need it to be `showing`.
type Stage = starting | ready | showing | apologizing

var stage = Stage.starting
var screen: HTMLCanvasElement? = none
var notes: Report? = none

// A browser may take its GPU away, as after a long sleep, and then have none for a while.
task find_gpu {
  loop {
    if await gpu.start() {
      @stage = :ready
      await gpu.lost()
      @stage = :starting
    } else {
      @stage = :apologizing
    }

    await sleep(2s)
  }
}

// The world keeps nothing on the GPU, so it only pauses while there's none.
task play {
  run while @screen is some(canvas)

  var last_frame = await Window.next_frame(), unspent = step_seconds / 4, webs_kept = 0
  var world = World(controls.scene, controls.supply, fit(canvas), drawings: sketchbook.drawings)
  world.skip(head_start_seconds)
  loop {
    now = await Window.next_frame()
    elapsed = F32(now - replace(edit last_frame, now)) / 1000
    handle(edit world, controls.take_inputs())
    if @stage is :starting | :apologizing { continue }

    // Steps are all the same length. A hidden tab gets no frames, so the gap is limited.
    if not journal.is_open { unspent = min(unspent + elapsed, 6.25 * step_seconds) }
    while unspent >= step_seconds {
      for _ in 0..(if controls.is_hurrying { hurried_pace } else { 1 }) { world.step() }
      unspent -= step_seconds
    }

    ended = world.logbook.entries
    for entry in ended[replace(edit webs_kept, ended.size)..] { journal.keep(entry) }
    world.resize(fit(canvas))
    picture.draw(world, canvas)
    @stage = :showing
    latest = Report.of(world)
    if @notes != latest { @notes = latest }
  }
}

fn handle(edit world: World, inputs: [Input]) {
  if inputs.is_empty() { return }
  before = copy world.scenery.drawings
  for input in inputs { world.handle(input) }
  sketchbook.save_change(before, world.scenery.drawings)
}

// Sizes the canvas to the window, and returns that size.
fn fit(canvas: HTMLCanvasElement) -> Viewport {
  graphics.resize_to_display(canvas)
  Viewport { width: max(canvas.client_width, 1), height: max(canvas.client_height, 1) }
}

fn place_of(event: PointerEvent) -> Vec2 {
  vec2(F32(event.x / max(event.width, 1.0)), F32(event.y / max(event.height, 1.0)))
}

view Page() {
  <main class="dark" on.keydown={_ = controls.press_key(event)}>
    <Canvas/>
    if @stage == :apologizing {
      <p class="apology">"This page needs WebGPU."</p>
    } else if @notes is some(report) {
      <Notebook report={report}/>
      if @stage == :showing { <Controls can_eat={report.can_eat}/> }
      if journal.is_open { <Journal report={report}/> }
    }
    <Tooltips/>
  </main>
}

type Hand = pointer(id: Int) | keyboard

view Canvas() {
  // Only one hand draws at a time, or a second finger would scribble back and forth to the first.
  var held: Hand? = none

  // The keyboard has a pointer of its own, which the arrow keys steer.
  var ring = vec2(0.5, 0.5)
  var is_steering = false

  fn press(hand: Hand, at: Vec2) {
    if @stage != :showing or (@held is some(:pointer(_)) and @held != hand) { return }
    (@held, @is_steering) = (hand, hand == :keyboard)
    controls.send(:press(controls.tool, at))
  }

  fn move(hand: Hand, at: Vec2) {
    if @stage == :showing and (@held else hand) == hand { controls.send(:move(at)) }
  }

  fn lift(hand: Hand, ending: Input) {
    if @held != hand { return }
    @held = none
    controls.send(ending)
  }

  // A stroke can't go on behind the journal, or without the picture.
  task drop_stroke {
    run while journal.is_open or @stage != :showing

    if @held is some(hand) { lift(hand, :cancel) }
  }

  fn steer(way: Vec2) {
    @ring = (@ring + way * arrow_step).map(saturate)
    @is_steering = true
    move(:keyboard, @ring)
  }

  fn press_key(event: KeyEvent) {
    if event.ctrl or event.alt or event.meta { return }
    match event.key {
      "ArrowLeft" => steer(vec2(-1, 0))
      "ArrowRight" => steer(vec2(1, 0))
      "ArrowUp" => steer(vec2(0, -1))
      "ArrowDown" => steer(vec2(0, 1))
      " " | "Enter" if event.repeat => {}
      " " | "Enter" => if @held == :keyboard {
        lift(:keyboard, :release)
      } else {
        press(:keyboard, @ring)
      }
      "Escape" => lift(:keyboard, :cancel)
      else => return
    }

    event.prevent_default()
  }

  <canvas
    role="application"
    tabindex="0"
    aria-label="A garden spider weaves an orb web among twigs on a dewy morning."
    aria-describedby="key-hint"
    class.steering={@is_steering}
    on.mount={@screen = element}
    on.pointerdown={if event.button == 0 { press(:pointer(event.id), place_of(event)) }}
    on.pointermove={move(:pointer(event.id), place_of(event))}
    on.pointerup={lift(:pointer(event.id), :release)}
    on.pointercancel={lift(:pointer(event.id), :cancel)}
    on.keydown={press_key(event)}
    on.blur={lift(:keyboard, :cancel)}
  ></canvas>
  <div
    class="ring"
    class.pressed={@held == :keyboard}
    style.left="{@ring.x * 100}%"
    style.top="{@ring.y * 100}%"
  ></div>
}
