// The chambers where crowds wait. A sealed one is a faint outline, which bursts when it's opened.
import gpu
import graphics { RenderPass }
import shading {
  Quad, Rgba, Vec2, black, exp, noise, rgb, saturate, sin, smoothstep, transparent, vec2,
}
import ../colony/chamber { Chamber }
import ../colony/colony { Colony }
import ../colony/nest
import ../colony/time { tick_seconds }
import ./lens { Lens, paint }

const chalk = rgb(0.75, 0.6, 0.45)
const dust = rgb(0.13, 0.065, 0.035)
const burst_seconds: F32 = 1.6

// `burst` runs from 0.0 to 1.0 once the seal is broken.
data Seal { chamber: Chamber, is_broken: Bool, burst: F32 }

pub fn draw(edit pass: RenderPass, colony: Colony, lens: Lens) {
  var seals = List<Seal>()
  for id, chamber in nest.chambers {
    if chamber.purpose != :crowd { continue }
    opened = colony.opened_at[id]
    burst =
      (F32(colony.tick - (opened else colony.tick)) + lens.between) * tick_seconds / burst_seconds
    if burst < 1 {
      seals.push(Seal { chamber, is_broken: opened is not none, burst })
    }
  }

  pass.draw_quads(
    gpu.Buffer.of(seals),
    :premultiplied,
    seal => Quad.rectangle(
      seal.chamber.center,
      (seal.chamber.radii + (if seal.is_broken { 130 } else { 20 })) * 2,
      0,
    ),
    (pixel, seal) => {
      at = pixel.position_2d()
      if seal.is_broken { seal.cloud_at(at) } else { seal.outline_at(at, lens) }
    },
  )
}

// A dashed line around a darker patch of soil, with a plus sign in it.
fn Seal.outline_at(self, at: Vec2, lens: Lens) -> Rgba {
  (distance, on_disk) = (@chamber.distance(at), @chamber.on_disk(at))
  dashes = smoothstep(-0.2, 0.2, sin(on_disk.y.atan2(on_disk.x + 0.0001) * 44 + lens.time * 1.5))
  offset = (at - @chamber.place(vec2(0, -0.17))).abs()
  plus = lens.cover(max(min(offset.x, offset.y) - 1.2, max(offset.x, offset.y) - 9))
  ring = lens.cover_line((offset.length() - 17).abs(), 0.7)
  marks = max(lens.cover_line(distance.abs(), 0.7) * dashes * 0.16, max(plus, ring * 0.6) * 0.3)
  paint(paint(transparent, black, smoothstep(4, -22, distance) * 0.36), chalk, marks)
}

// Dust clears from the middle outward, behind a ring of light.
fn Seal.cloud_at(self, at: Vec2) -> Rgba {
  spread = 1 - (1 - @burst).powi(3)
  billow = noise(at * 0.05 + @burst) * 0.6 + noise(at * 0.15 - @burst * 2) * 0.4
  distance = @chamber.distance(at) + (billow - 0.5) * 30
  thickness = smoothstep(spread * 70, spread * 70 - 30, distance)
    * smoothstep(spread * 130 - 110, spread * 130 - 80, distance)
  flash = exp(-((@chamber.on_disk(at).length() - 1 - spread * 0.7) / 0.025).powi(2))
    * (1 - @burst).powi(3)
  paint(
    paint(
      transparent,
      dust * (0.3 + billow * 1.2),
      saturate(thickness * (1 - @burst) * (0.3 + billow * 1.2)),
    ),
    chalk,
    flash * 0.6,
  )
}
