// The page: a canvas that the world is drawn on.
import browser
import gpu
import graphics
import ./colony/colony { Colony }
import ./colony/time { tick_seconds }
import ./draw/scene
import ./viewpoint { Viewpoint }

var screen: HTMLCanvasElement? = none
var has_gpu: Bool? = none

// A browser may take its GPU away, as after a long sleep, and then have none for a while.
task find_gpu {
  loop {
    @has_gpu = await gpu.start()
    if @has_gpu == true {
      await gpu.lost()
      @has_gpu = none
    }

    await sleep(2s)
  }
}

task play {
  run while @has_gpu == true and @screen is some(canvas)

  var colony = Colony(1), viewpoint = Viewpoint()
  var last_frame = await Window.next_frame(), unspent = 0.0
  loop {
    now = await Window.next_frame()

    // A hidden tab gets no frames, so the gap is limited.
    unspent += min(now - last_frame, 100) / 1000
    last_frame = now
    while unspent >= tick_seconds {
      colony.step()
      unspent -= tick_seconds
    }

    graphics.resize_to_display(canvas)
    viewpoint.resize(F64(canvas.client_width), F64(canvas.client_height))
    scene.draw(canvas, colony, viewpoint.camera(), F32(now / 1000))
  }
}

view Page() {
  <main>
    <canvas
      role="img"
      aria-label="An ants' nest, cut open under a meadow at dusk."
      on.mount={@screen = element}
    ></canvas>
    if @has_gpu == false { <p>"This page needs WebGPU."</p> }
  </main>
}
