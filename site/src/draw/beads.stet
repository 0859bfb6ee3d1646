// The drops that are passing from mouth to mouth. Each bead is one drop in the ledger.
import gpu
import graphics { RenderPass }
import shading { Quad, Rgb, Rgba, Vec2, exp, smoothstep, white }
import ../colony/meeting { Swallow, swallow_ticks }
import ./figure { Figure }
import ./lens { Lens }
import ./syrup

data Bead { at: Vec2, radius: F32, color: Rgb, is_marked: Bool }

pub fn draw(
  edit pass: RenderPass,
  swallows: [Swallow],
  marked: [Swallow],
  ants: [Figure],
  lens: Lens,
) {
  pass.draw_quads(
    gpu.Buffer.of(swallows.map(drop => Bead.of(drop, marked.has(drop), ants, lens.between))),
    :premultiplied,
    bead => Quad.square(bead.at, bead.radius * 3.5),
    (pixel, bead) => {
      color = bead.color_at(pixel.position_2d(), lens)
      if bead.is_marked { color } else { lens.dim(color) }
    },
  )
}

// A bead leaves the giver's belly, swells where their mouths meet, and sinks into the taker's.
fn Bead.of(drop: Swallow, is_marked: Bool, ants: [Figure], between: F32) -> Bead {
  along = (F32(drop.age) + between) / swallow_ticks
  (giver, taker) = (ants[drop.giver], ants[drop.taker])
  mouths = giver.mouth_at().mix(taker.mouth_at(), 0.5)
  at = if along < 0.5 {
    giver.belly_at().mix(mouths, smoothstep(-0.15, 0.55, along))
  } else {
    mouths.mix(taker.belly_at(), smoothstep(0.45, 1.15, along))
  }

  radius = (if is_marked { 0.6 } else { 0.25 }) + along * (1 - along) * 3
  Bead { at, radius, color: syrup.dye_color(drop.dye), is_marked }
}

// The result is premultiplied, and its halo adds light without hiding anything.
fn Bead.color_at(self, place: Vec2, lens: Lens) -> Rgba {
  out = (place - @at).length() / @radius
  cover = lens.cover((out - 1) * @radius)
  halo = 0.5 * exp(-out * 0.9) * smoothstep(3.5, 2, out)
  (@color.mix(white, smoothstep(0.8, 0, out) * 0.5) * cover + @color * halo).with_alpha(cover)
}
