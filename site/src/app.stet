// The page: it steps the world 60 times a second, and draws it on each frame.
import browser
import gpu
import graphics
import shading { Vec2, vec2 }
import ./picture
import ./world { World, step_seconds }

var screen: HTMLCanvasElement? = none
var has_gpu: Bool? = none
var pointer: Vec2? = none

fn follow(event: PointerEvent) {
  @pointer =
    vec2(F32(event.x * 512 / max(event.width, 1)), F32(event.y * 320 / max(event.height, 1)))
}

// A browser may take its GPU away, as after a long sleep, and then have none for a while.
task find_gpu {
  loop {
    @has_gpu = await gpu.start()
    if @has_gpu == true {
      await gpu.lost()
      @has_gpu = none
    }

    await sleep(2s)
  }
}

// The world keeps nothing on the GPU, so the cave outlives it.
task play {
  run while @screen is some(canvas)

  var world = World()
  var last_frame = await Window.next_frame(), unspent = step_seconds / 4.0
  loop {
    now = await Window.next_frame()

    // Steps are all the same length. A hidden tab gets no frames, so the gap is limited.
    unspent = min(unspent + (now - last_frame) / 1000.0, 6.25 * step_seconds)
    last_frame = now
    while unspent >= step_seconds {
      world.step(@pointer)
      unspent -= step_seconds
    }

    if @has_gpu == true {
      graphics.resize_to_display(canvas, most_pixels: 2_500_000)
      picture.draw(world, canvas)
    }
  }
}

view Page() {
  <main>
    <canvas
      role="img"
      aria-label="A cave"
      on.mount={@screen = element}
      on.pointermove={follow(event)}
    ></canvas>
    if @has_gpu == false { <p role="alert">"This page needs WebGPU."</p> }
  </main>
}
