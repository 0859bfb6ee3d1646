// Draws a frame, from back to front. Nothing is kept on the GPU from one frame to the next, so
// nothing is lost if the browser takes the GPU away.
import browser
import gpu
import graphics { Fragment, Frame, RenderPass, Texture }
import shading { Camera2d, Rgb, black, transparent }
import ../colony/time { tick_seconds, ticks_per_second }
import ../page/session { Session }
import ./beads { beads }
import ./figure { Figure }
import ./hollows
import ./lens { Lens }
import ./outdoors
import ./puddles
import ./seals
import ./soil
import ./spotlight
import ./thread

// An F32 would lose the fractions of a long time, so the shaders' clock starts again each hour.
const ticks_per_hour = 3600 * ticks_per_second

pub fn draw(canvas: HTMLCanvasElement, session: Session) {
  (colony, camera, between) = (session.colony, session.viewpoint.camera(), F32(session.unspent))
  time = (F32(colony.tick % ticks_per_hour) + between) * tick_seconds
  var frame = Frame.new(canvas)
  lens = Lens { camera, pixel: camera.size.y / F32(frame.height), time }
  ants = colony.ants.map(ant => Figure.of(ant, colony.ledger.vessels[ant.belly], between))
  (figures, pools) = (gpu.Buffer.of(ants), gpu.Buffer.of(puddles.pools(colony)))

  walls = draw_layer(edit frame, camera, 2, (edit pass) => {
    hollows.draw(edit pass, colony.opened_at.map(tick => tick is not none))
  })

  light = draw_layer(edit frame, camera, 8, (edit pass) => {
    pass.draw_quads(figures, :add, ant => ant.glow_quad(), (pixel, ant) => ant.glow_at(pixel.uv))
    pass.draw_quads(pools, :add, pool => pool.glow_quad(), (pixel, pool) => pool.glow_at(pixel.uv))
  })

  frame.render_to_screen(black, (edit pass) => {
    pass.camera = camera
    pass.fill(pixel => backdrop(pixel, walls, light, lens))
    outdoors.draw_grass(edit pass, lens)
    pass.draw_quads(
      pools,
      :premultiplied,
      pool => pool.quad(),
      (pixel, pool) => pool.color_at(pixel.position_2d(), lens),
    )
    figure.draw(edit pass, figures, lens)
    if session.followed is some(id) {
      spotlight.draw(edit pass, ants[id], lens)
      if session.tracer is some(tracer) { thread.draw(edit pass, tracer, lens) }
      figure.draw(edit pass, gpu.Buffer.of([ants[id]]), lens)
    }

    pass.draw_quads(
      gpu.Buffer.of(beads(colony, ants, between)),
      :premultiplied,
      bead => bead.quad(),
      (pixel, bead) => bead.color_at(pixel.position_2d(), lens),
    )
    seals.draw(edit pass, colony, between, lens)
    puddles.draw_pipettes(edit pass, colony, between, lens)
  })
}

// A layer has no sharp detail, so each of its pixels can be `coarseness` of the screen's across.
fn draw_layer(
  edit frame: Frame,
  camera: Camera2d,
  coarseness: Int,
  fill: fn(edit RenderPass),
) -> Texture {
  (width, height) = (frame.width.ceil_div(coarseness), frame.height.ceil_div(coarseness))
  frame.render_to_texture(width, height, transparent, (edit pass) => {
    pass.camera = camera
    fill(edit pass)
  })
}

fn backdrop(pixel: Fragment, walls: Texture, light: Texture, lens: Lens) -> Rgb {
  at = pixel.position_2d()
  glow = light.sample(pixel.uv).rgb()
  underground = lens.cover(soil.top(at.x) - at.y)
  var color = black
  if underground < 1 { color = outdoors.color(at, glow, lens) }
  if underground > 0 {
    to_wall = hollows.wall_distance(walls.sample(pixel.uv))
    color = color.mix(soil.color(at, to_wall, glow, lens), underground)
  }

  color
}
