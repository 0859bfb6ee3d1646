// The canvas, and the loop that runs the session and draws it.
import browser
import gpu
import graphics
import page
import shading { Camera2d }
import extra/gestures
import ../draw/scene
import ./report { Report }
import ./session { Session, Wish }
import ./viewpoint { Viewpoint }

const report_interval_ms = 200.0

// A hidden tab gets no frames, so the gap between two is limited.
const longest_frame_ms = 100.0

pub var has_gpu: Bool? = none
pub var latest: Report? = none

// Labels move with the picture, so they can't wait for a report.
pub var camera: Camera2d? = none

var screen: HTMLCanvasElement? = none
var wishes: List<Wish> = []
var pointers = gestures.Pointers.new()

// The wish is granted at the next frame.
pub fn ask(wish: Wish) {
  if @has_gpu == true { @wishes.push(wish) }
}

// A browser may take its GPU away, as after a long sleep, and then have none for a while.
task find_gpu {
  loop {
    @has_gpu = await gpu.start()
    if @has_gpu == true {
      await gpu.lost()
      @has_gpu = none
    }

    await sleep(2s)
  }
}

// While there's no GPU the colony waits, and then it goes on from where it was.
task play {
  run while @screen is some(canvas)

  var last_frame = await Window.next_frame(), next_report = 0.0
  var session = Session(Viewpoint(F64(canvas.client_width), F64(canvas.client_height)))
  loop {
    now = await Window.next_frame()
    seconds = min(now - last_frame, longest_frame_ms) / 1000
    last_frame = now
    if @has_gpu != true { continue }

    graphics.resize_to_display(canvas)
    (width, height) = (F64(canvas.client_width), F64(canvas.client_height))
    session.viewpoint.resize(width, height, toolbar_top: page.rect(".toolbar")?.y)
    asked = replace(edit @wishes, [])
    for wish in asked { session.grant(wish) }
    session.advance(seconds)
    scene.draw(canvas, session)
    @camera = session.viewpoint.camera()

    if now >= next_report or not asked.is_empty() {
      @latest = Report.of(session)
      next_report = now + report_interval_ms
    }
  }
}

pub view Stage() {
  <canvas
    role="img"
    aria-label="An ants' nest, cut open under a meadow at dusk. Syrup glows in the ants' bellies."
    tabindex="0"
    on.mount={@screen = element}
    on.pointerdown={if event.button == 0 { @pointers.press(event) }}
    on.pointermove={if @pointers.move(event) is some(motion) { ask(:move(motion)) }}
    on.pointerup={if @pointers.lift(event) { ask(:tap(event.x, event.y)) }}
    on.pointercancel={@pointers.cancel(event)}
    on.wheel={
      event.prevent_default()
      ask(:move(gestures.wheel(event, always_zooms: true)))
    }
    on.keydown={
      if gestures.key(event, F64(@screen?.client_width else 1), F64(@screen?.client_height else 1))
          is some(motion) {
        ask(:move(motion))
      }
    }
  ></canvas>
}
