// The page: it steps the world 60 times a second, and draws it on each frame.
import browser
import gpu
import graphics
import shading { Vec2, vec2 }
import ./look/picture
import ./world { Input, World, step_seconds }

var screen: HTMLCanvasElement? = none
var has_gpu: Bool? = none
var inputs: List<Input> = []

fn place_of(event: PointerEvent) -> Vec2 {
  vec2(F32(event.x / max(event.width, 1.0)), F32(event.y / max(event.height, 1.0)))
}

// A browser may take its GPU away, as after a long sleep, and then have none for a while.
task find_gpu {
  loop {
    @has_gpu = await gpu.start()
    if @has_gpu == true {
      await gpu.lost()
      @has_gpu = none
    }

    await sleep(2s)
  }
}

task play {
  run while @has_gpu == true and @screen is some(canvas)

  var world = World(:hedge, 200_000, 1.6)
  var last_frame = await Window.next_frame(), unspent = step_seconds / 4
  loop {
    now = await Window.next_frame()

    // Steps are all the same length. A hidden tab gets no frames, so the gap is limited.
    unspent = min(unspent + F32(now - last_frame) / 1000, 6.25 * step_seconds)
    last_frame = now
    graphics.resize_to_display(canvas)
    world.resize(F32(max(canvas.width, 1)) / F32(max(canvas.height, 1)))
    for input in replace(edit @inputs, []) { world.handle(input) }
    while unspent >= step_seconds {
      world.step()
      unspent -= step_seconds
    }

    picture.draw(world, canvas)
  }
}

view Page() {
  <main>
    <canvas
      role="img"
      aria-label="Twigs on a dewy morning"
      on.mount={@screen = element}
      on.pointerdown={@inputs.push(:press(:twig, place_of(event)))}
      on.pointermove={@inputs.push(:move(place_of(event)))}
      on.pointerup={@inputs.push(:release)}
      on.pointercancel={@inputs.push(:release)}
    ></canvas>
    if @has_gpu == false { <p>"This page needs WebGPU."</p> }
  </main>
}
