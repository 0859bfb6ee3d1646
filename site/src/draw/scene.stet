// Draws a frame, from back to front. Nothing is kept on the GPU from one frame to the next, so
// nothing is lost if the browser takes the GPU away.
import browser
import gpu
import graphics { Fragment, Frame, RenderPass, Texture }
import shading { Camera2d, Rgb, black, transparent }
import ../colony/time { tick_seconds, ticks_per_second }
import ../colony/followed_drop { FollowedDrop }
import ../page/session { Session }
import ./beads
import ./figure { Figure }
import ./hollows
import ./lens { Lens }
import ./outdoors
import ./pipettes
import ./puddles
import ./seals
import ./shine
import ./soil
import ./spotlight
import ./thread

// An F32 would lose the fractions of a long time, so the shaders' clock starts again each hour.
const ticks_per_hour = 3600 * ticks_per_second

pub fn draw(canvas: HTMLCanvasElement, session: Session) {
  var frame = Frame.new(canvas)
  (colony, lens) = (session.colony, lens_for(session, frame))
  ants = colony.ants.map(ant => Figure.of(ant, colony.ledger.vessels[ant.belly], lens.between))
  (figures, pools) = (gpu.Buffer.of(ants), gpu.Buffer.of(puddles.pools(colony)))
  lights =
    gpu.Buffer.of(shine.lights(session.offering, colony, ants, session.viewpoint.pixels_per_unit()))
  marked_swallows = session.offering?.swallows else []

  walls = draw_layer(edit frame, lens.camera, 2, (edit pass) => hollows.draw(edit pass, colony))
  light = draw_layer(edit frame, lens.camera, 8, (edit pass) => {
    figure.draw_glow(edit pass, figures, lens)
    puddles.draw_glow(edit pass, pools, lens)
    shine.draw_glow(edit pass, lights)
  })

  frame.render_to_screen(black, (edit pass) => {
    pass.camera = lens.camera
    pass.fill(pixel => backdrop(pixel, walls, light, lens))
    outdoors.draw_grass(edit pass, lens)
    puddles.draw(edit pass, pools, lens)
    figure.draw(edit pass, figures, lens)
    if session.followed_ant is some(id) {
      draw_followed(edit pass, ants[id], session.followed_drop, lens)
    }

    shine.draw(edit pass, lights, lens)
    beads.draw(edit pass, colony.swallows, marked_swallows, ants, lens)
    seals.draw(edit pass, colony, lens)
    pipettes.draw(edit pass, colony.meadow.drips, lens)
  })
}

fn lens_for(session: Session, frame: Frame) -> Lens {
  (camera, between) = (session.viewpoint.camera(), F32(session.unspent))
  time = (F32(session.colony.tick % ticks_per_hour) + between) * tick_seconds
  Lens {
    camera,
    pixel: camera.size.y / F32(frame.height),
    time,
    between,
    brightness: shine.brightness(session.offering),
  }
}

// She's drawn a second time, so that nothing can hide her, and an offering dims her less.
fn draw_followed(edit pass: RenderPass, ant: Figure, drop: FollowedDrop?, lens: Lens) {
  spotlight.draw(edit pass, ant, lens)
  if drop is some(followed) { thread.draw(edit pass, followed, lens) }
  figure.draw(edit pass, gpu.Buffer.of([ant]), Lens { ..lens, brightness: lens.brightness.sqrt() })
}

// A layer has no sharp detail, so each of its pixels can be `coarseness` of the screen's across.
fn draw_layer(
  edit frame: Frame,
  camera: Camera2d,
  coarseness: Int,
  fill: fn(edit RenderPass),
) -> Texture {
  (width, height) = (frame.width.ceil_div(coarseness), frame.height.ceil_div(coarseness))
  frame.render_to_texture(width, height, transparent, (edit pass) => {
    pass.camera = camera
    fill(edit pass)
  })
}

fn backdrop(pixel: Fragment, walls: Texture, light: Texture, lens: Lens) -> Rgb {
  at = pixel.position_2d()
  glow = light.sample(pixel.uv).rgb()
  underground = lens.cover(soil.top(at.x) - at.y)
  var color = black
  if underground < 1 { color = outdoors.color(at, glow, lens) }
  if underground > 0 {
    to_wall = hollows.wall_distance(walls.sample(pixel.uv))
    color = color.mix(soil.color(at, to_wall, glow, lens), underground)
  }

  color
}
