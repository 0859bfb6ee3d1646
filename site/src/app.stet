// The page: a canvas that the world is drawn on.
import browser
import gpu
import graphics
import ./draw/scene
import ./viewpoint { Viewpoint }

var screen: HTMLCanvasElement? = none
var has_gpu: Bool? = none

// A browser may take its GPU away, as after a long sleep, and then have none for a while.
task find_gpu {
  loop {
    @has_gpu = await gpu.start()
    if @has_gpu == true {
      await gpu.lost()
      @has_gpu = none
    }

    await sleep(2s)
  }
}

task play {
  run while @has_gpu == true and @screen is some(canvas)

  var viewpoint = Viewpoint()
  loop {
    now = await Window.next_frame()
    graphics.resize_to_display(canvas)
    viewpoint.resize(F64(canvas.client_width), F64(canvas.client_height))
    scene.draw(canvas, viewpoint.camera(), F32(now / 1000))
  }
}

view Page() {
  <main>
    <canvas
      role="img"
      aria-label="An ants' nest, cut open under a meadow at dusk."
      on.mount={@screen = element}
    ></canvas>
    if @has_gpu == false { <p>"This page needs WebGPU."</p> }
  </main>
}
