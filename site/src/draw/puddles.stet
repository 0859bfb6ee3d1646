// The puddles on the meadow.
import gpu
import graphics { RenderPass }
import shading {
  Quad, Rgba, Vec2, Vec3, black, saturate, sin, smoothstep, sqrt, transparent, vec2, white,
}
import ../colony/colony { Colony }
import ../colony/meadow { puddle_radii }
import ./lens { Lens, paint }
import ./syrup

pub data Pool { at: Vec2, radii: Vec2, shares: Vec3 }

pub fn pools(colony: Colony) -> List<Pool> {
  colony.meadow.puddles.filter_map(puddle => {
    drops = colony.ledger.vessels[puddle.vessel].drops
    if drops.total() == 0 { return none }
    some(Pool { at: puddle.at, radii: puddle_radii(drops.total()), shares: syrup.shares_of(drops) })
  })
}

pub fn draw(edit pass: RenderPass, puddles: gpu.Buffer<Pool>, lens: Lens) {
  pass.draw_quads(
    puddles,
    :premultiplied,
    pool => pool.quad(),
    (pixel, pool) => lens.dim(pool.color_at(pixel.position_2d(), lens)),
  )
}

pub fn draw_glow(edit pass: RenderPass, puddles: gpu.Buffer<Pool>, lens: Lens) {
  pass.draw_quads(
    puddles,
    :add,
    pool => pool.glow_quad(),
    (pixel, pool) => lens.dim(pool.glow_at(pixel.uv)),
  )
}

fn Pool.quad(self) -> Quad { Quad.rectangle(@at, @radii * vec2(2.6, 3.2) + 4, 0) }

// A puddle stands up from the ground as a low dome. The result is premultiplied.
fn Pool.color_at(self, place: Vec2, lens: Lens) -> Rgba {
  flat = (place - @at) / @radii
  on_dome = vec2(flat.x, if flat.y < 0 { flat.y / 1.35 } else { flat.y })
  out = on_dome.length() + 0.025 * sin(flat.x * 4 + @at.x) * sin(flat.y * 3 + lens.time)
  depth = sqrt(saturate(1 - out * out))
  gathered = smoothstep(0.8, 0, (on_dome - vec2(0.2, 0.45)).length())
  inside = syrup.marbled(@shares, on_dome * 1.6, lens.time) * (0.2 + depth * 0.4 + gathered * 0.65)
  shine = smoothstep(
    0.2,
    0.1,
    ((on_dome + vec2(0.35, 0.55 - flat.x * flat.x * 0.4)) * vec2(0.7, 1.3)).length(),
  )

  shadow = paint(transparent, black, smoothstep(1.25, 0.9, (flat - vec2(0, 0.15)).length()) * 0.4)
  paint(shadow, inside.mix(white, shine * 0.7), lens.cover((out - 1) * @radii.y) * 0.95)
}

fn Pool.glow_quad(self) -> Quad { Quad.rectangle(@at, @radii * vec2(6, 7) + 20, 0) }

fn Pool.glow_at(self, uv: Vec2) -> Rgba {
  syrup.blend(@shares).with_alpha(saturate(1 - (uv - 0.5).length() * 2).powi(2) * 2.2)
}
