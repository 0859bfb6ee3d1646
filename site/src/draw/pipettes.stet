// The glass pipette that lets each drip fall, and the splash that it makes.
import gpu
import graphics { RenderPass }
import shading { Quad, Rgb, Rgba, Vec2, mix, saturate, smoothstep, transparent, vec2, white }
import ../colony/land
import ../colony/meadow { Drip, fall_ticks }
import ./lens { Lens, paint }
import ./syrup

// `progress` reaches 1.0 as the drop lands, and 2.0 as the pipette leaves.
data Pipette { target: Vec2, color: Rgb, progress: F32 }

const tip_height: F32 = 95
const length: F32 = 130

pub fn draw(edit pass: RenderPass, drips: [Drip], lens: Lens) {
  pipettes = drips.map(drip => Pipette {
    target: drip.at,
    color: syrup.dye_color(drip.dye),
    progress: (F32(drip.age) + lens.between) / fall_ticks,
  })

  pass.draw_quads(
    gpu.Buffer.of(pipettes),
    :premultiplied,
    pipette => Quad.rectangle(pipette.target - vec2(0, 110), vec2(170, 300), 0),
    (pixel, pipette) => lens.dim(pipette.color_at(pixel.position_2d() - pipette.target, lens)),
  )
}

// `at` is measured from where the drop will land.
fn Pipette.color_at(self, at: Vec2, lens: Lens) -> Rgba {
  ripple = @progress - 1
  from_ring = ((at / land.foreshortening).length() - 30 - ripple * 48).abs()
  splash = lens.cover_line(from_ring, 1.6) * (if ripple > 0 { (1 - ripple).powi(2) } else { 0 })
  paint(@with_glass(@falling_drop(at, lens), at, lens), @color.mix(white, 0.3), splash)
}

// The drop swells at the tip, and then falls faster and faster.
fn Pipette.falling_drop(self, at: Vec2, lens: Lens) -> Rgba {
  if @progress > 1 { return transparent }
  radius = 2 + 11 * smoothstep(0, 0.55, @progress)
  fallen = saturate((@progress - 0.55) / 0.45).powi(2)
  on_drop = (at - vec2(0, mix(radius - tip_height, 0, fallen))) / radius
  out = vec2(on_drop.x * (1.1 - min(on_drop.y, 0) * 0.45), on_drop.y * 0.85).length()
  shine = smoothstep(0.35, 0.1, (on_drop + vec2(0.3, 0.2)).length())
  paint(
    transparent,
    (@color * (1.1 - out * 0.5)).mix(white, shine * 0.7),
    lens.cover((out - 1) * radius),
  )
}

fn Pipette.with_glass(self, under: Rgba, at: Vec2, lens: Lens) -> Rgba {
  up = -at.y - tip_height - 25 * smoothstep(1, 2, @progress)
  half_width = 1.8 + 6 * smoothstep(0, 45, up)
  presence = smoothstep(1.8, 1.1, @progress) * smoothstep(length, length * 0.6, up)
  cover = lens.cover(max(at.x.abs() - half_width, -up)) * presence
  is_wet =
    lens.cover(max(at.x.abs() - half_width + 1.2, up - 80 + 60 * smoothstep(0, 0.55, @progress)))
  glint = smoothstep(0.25, 0, (at.x / half_width + 0.45).abs())
  glass = paint(under, white, cover * (0.1 + saturate(at.x.abs() / half_width).powi(4) * 0.4))
  paint(paint(glass, @color, is_wet * cover * 0.9), white, glint * cover * 0.45)
}
