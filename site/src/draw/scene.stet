// Draws a frame, from back to front. Nothing is kept on the GPU from one frame to the next, so
// nothing is lost if the browser takes the GPU away.
import browser
import graphics { Fragment, Frame, Texture }
import shading { Camera2d, Rgb, black, transparent }
import ../colony/nest
import ./hollows
import ./lens { Lens }
import ./outdoors
import ./soil

pub fn draw(canvas: HTMLCanvasElement, camera: Camera2d, time: F32) {
  var frame = Frame.new(canvas)
  lens = Lens { camera, pixel: camera.size.y / F32(frame.height), time }
  walls = frame.render_to_texture(
    frame.width.ceil_div(2),
    frame.height.ceil_div(2),
    transparent,
    (edit pass) => {
      pass.camera = camera
      hollows.draw(edit pass, nest.chambers.map(chamber => chamber.purpose != :crowd))
    },
  )

  frame.render_to_screen(black, (edit pass) => {
    pass.camera = camera
    pass.fill(pixel => backdrop(pixel, walls, lens))
    outdoors.draw_grass(edit pass, lens)
  })
}

fn backdrop(pixel: Fragment, walls: Texture, lens: Lens) -> Rgb {
  at = pixel.position_2d()
  glow = black
  underground = lens.cover(soil.top(at.x) - at.y)
  var color = black
  if underground < 1 { color = outdoors.color(at, glow, lens) }
  if underground > 0 {
    to_wall = hollows.wall_distance(walls.sample(pixel.uv))
    color = color.mix(soil.color(at, to_wall, glow, lens), underground)
  }

  color
}
