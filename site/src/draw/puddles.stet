// The puddles on the meadow, and the glass pipette that makes them.
import gpu
import graphics { RenderPass }
import shading {
  Quad, Rgb, Rgba, Vec2, Vec3, black, mix, saturate, sin, smoothstep, sqrt, transparent, vec2,
  white,
}
import ../colony/colony { Colony }
import ../colony/meadow { fall_ticks, puddle_radii }
import ./lens { Lens, paint }
import ./syrup

pub data Pool { at: Vec2, radii: Vec2, shares: Vec3 }

pub fn pools(colony: Colony) -> List<Pool> {
  colony.meadow.puddles.filter_map(puddle => {
    drops = colony.ledger.vessels[puddle.vessel].drops
    if drops.total() == 0 { return none }
    some(Pool { at: puddle.at, radii: puddle_radii(drops.total()), shares: syrup.shares_of(drops) })
  })
}

pub fn Pool.quad(self) -> Quad { Quad.rectangle(@at, @radii * vec2(2.6, 3.2) + 4, 0) }

// A puddle stands up from the ground as a low dome. The result is premultiplied.
pub fn Pool.color_at(self, place: Vec2, lens: Lens) -> Rgba {
  flat = (place - @at) / @radii
  on_dome = vec2(flat.x, if flat.y < 0 { flat.y / 1.35 } else { flat.y })
  out = on_dome.length() + 0.025 * sin(flat.x * 4 + @at.x) * sin(flat.y * 3 + lens.time)
  depth = sqrt(saturate(1 - out * out))
  gathered = smoothstep(0.8, 0, (on_dome - vec2(0.2, 0.45)).length())
  inside = syrup.marbled(@shares, on_dome * 1.6, lens.time) * (0.2 + depth * 0.4 + gathered * 0.65)
  shine = smoothstep(
    0.2,
    0.1,
    ((on_dome + vec2(0.35, 0.55 - flat.x * flat.x * 0.4)) * vec2(0.7, 1.3)).length(),
  )

  shadow = paint(transparent, black, smoothstep(1.25, 0.9, (flat - vec2(0, 0.15)).length()) * 0.4)
  paint(shadow, inside.mix(white, shine * 0.7), lens.cover((out - 1) * @radii.y) * 0.95)
}

pub fn Pool.glow_quad(self) -> Quad { Quad.rectangle(@at, @radii * vec2(6, 7) + 20, 0) }

pub fn Pool.glow_at(self, uv: Vec2) -> Rgba {
  syrup.blend(@shares).with_alpha(saturate(1 - (uv - 0.5).length() * 2).powi(2) * 2.2)
}

// `progress` reaches 1.0 as the drop lands, and 2.0 as the pipette leaves.
data Pipette { target: Vec2, color: Rgb, progress: F32 }

const tip_height: F32 = 95
const length: F32 = 130

pub fn draw_pipettes(edit pass: RenderPass, colony: Colony, between: F32, lens: Lens) {
  pipettes = colony.meadow.drips.map(drip => Pipette {
    target: drip.at,
    color: syrup.dye_color(drip.dye),
    progress: (F32(drip.age) + between) / fall_ticks,
  })

  pass.draw_quads(
    gpu.Buffer.of(pipettes),
    :premultiplied,
    pipette => Quad.rectangle(pipette.target - vec2(0, 110), vec2(170, 300), 0),
    (pixel, pipette) => pipette.color_at(pixel.position_2d() - pipette.target, lens),
  )
}

// `at` is measured from where the drop will land.
fn Pipette.color_at(self, at: Vec2, lens: Lens) -> Rgba {
  ripple = @progress - 1
  from_ring = ((at / vec2(1, 0.42)).length() - 30 - ripple * 48).abs()
  splash = lens.cover_line(from_ring, 1.6) * (if ripple > 0 { (1 - ripple).powi(2) } else { 0 })
  paint(@with_glass(@falling_drop(at, lens), at, lens), @color.mix(white, 0.3), splash)
}

// The drop swells at the tip, and then falls faster and faster.
fn Pipette.falling_drop(self, at: Vec2, lens: Lens) -> Rgba {
  if @progress > 1 { return transparent }
  radius = 2 + 11 * smoothstep(0, 0.55, @progress)
  fallen = saturate((@progress - 0.55) / 0.45).powi(2)
  on_drop = (at - vec2(0, mix(radius - tip_height, 0, fallen))) / radius
  out = vec2(on_drop.x * (1.1 - min(on_drop.y, 0) * 0.45), on_drop.y * 0.85).length()
  shine = smoothstep(0.35, 0.1, (on_drop + vec2(0.3, 0.2)).length())
  paint(
    transparent,
    (@color * (1.1 - out * 0.5)).mix(white, shine * 0.7),
    lens.cover((out - 1) * radius),
  )
}

fn Pipette.with_glass(self, under: Rgba, at: Vec2, lens: Lens) -> Rgba {
  up = -at.y - tip_height - 25 * smoothstep(1, 2, @progress)
  half_width = 1.8 + 6 * smoothstep(0, 45, up)
  presence = smoothstep(0, 0.12, @progress) * smoothstep(1.8, 1.1, @progress)
    * smoothstep(length, length * 0.6, up)
  cover = lens.cover(max(at.x.abs() - half_width, -up)) * presence
  is_wet =
    lens.cover(max(at.x.abs() - half_width + 1.2, up - 80 + 60 * smoothstep(0, 0.55, @progress)))
  glint = smoothstep(0.25, 0, (at.x / half_width + 0.45).abs())
  glass = paint(under, white, cover * (0.1 + saturate(at.x.abs() / half_width).powi(4) * 0.4))
  paint(paint(glass, @color, is_wet * cover * 0.9), white, glint * cover * 0.45)
}
