// The drops that are passing from mouth to mouth. Each bead is one drop in the ledger.
import shading { Quad, Rgb, Rgba, Vec2, exp, smoothstep, white }
import ../colony/colony { Colony }
import ../colony/meeting { swallow_ticks }
import ./figure { Figure }
import ./lens { Lens }
import ./syrup

pub data Bead { at: Vec2, radius: F32, color: Rgb }

// A bead leaves the giver's belly, swells where their mouths meet, and sinks into the taker's.
pub fn beads(colony: Colony, figures: [Figure], between: F32) -> List<Bead> {
  colony.swallows.map(drop => {
    along = (F32(drop.age) + between) / swallow_ticks
    (giver, taker) = (figures[drop.giver], figures[drop.taker])
    mouths = giver.mouth_at().mix(taker.mouth_at(), 0.5)
    at = if along < 0.5 {
      giver.belly_at().mix(mouths, smoothstep(-0.15, 0.55, along))
    } else {
      mouths.mix(taker.belly_at(), smoothstep(0.45, 1.15, along))
    }

    Bead { at, radius: 0.25 + along * (1 - along) * 3, color: syrup.dye_color(drop.dye) }
  })
}

pub fn Bead.quad(self) -> Quad { Quad.square(@at, @radius * 3.5) }

// The result is premultiplied, and its halo adds light without hiding anything.
pub fn Bead.color_at(self, place: Vec2, lens: Lens) -> Rgba {
  out = (place - @at).length() / @radius
  cover = lens.cover((out - 1) * @radius)
  halo = 0.5 * exp(-out * 0.9) * smoothstep(3.5, 2, out)
  (@color.mix(white, smoothstep(0.8, 0, out) * 0.5) * cover + @color * halo).with_alpha(cover)
}
