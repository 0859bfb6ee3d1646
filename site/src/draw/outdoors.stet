// The evening sky, the meadow, and the grass that stands behind it.
import gpu
import graphics { Fragment, RenderPass }
import shading {
  Quad, Rgb, Rgba, Vec2, exp, floor, noise, random, rgb, saturate, sin, smoothstep, vec2,
}
import ../colony/land
import ./lens { Lens }

const afterglow = rgb(0.85, 0.3, 0.13)
const moon = vec2(860, 52)

pub fn color(at: Vec2, glow: Rgb, lens: Lens) -> Rgb {
  edge = land.horizon - 4 + noise(vec2(at.x * 0.02, 5)) * 5
  sky(at, lens).mix(meadow(at, glow), lens.cover(edge - at.y))
}

fn sky(at: Vec2, lens: Lens) -> Rgb {
  height = max(land.horizon - at.y, 0)
  sunset = exp(-height / 34) * (0.35 + 0.65 * exp(-((at.x - 700) / 600).powi(2)))
  haze = rgb(0.1, 0.05, 0.17) * exp(-height / 110)
  from_moon = (at - moon).length()
  crescent = lens.cover(from_moon - 17) * lens.cover(15.5 - (at - moon - vec2(7, -4)).length())
  starlight = star(at, lens) * smoothstep(40, 130, height) * smoothstep(17, 40, from_moon)
  rgb(0.008, 0.014, 0.05)
    + haze
    + afterglow * sunset
    + rgb(1, 0.92, 0.75) * (crescent * 0.9 + exp(-from_moon / 24) * 0.05 + starlight)
}

fn star(at: Vec2, lens: Lens) -> F32 {
  cell = (at / 26).map(floor)
  seed = (cell.x * 3 + cell.y * 3001).to_int_clamped(-1_000_000, 1_000_000)
  center = (cell + vec2(random(seed), random(seed + 1)) * 0.8 + 0.1) * 26
  twinkle = 0.7 + 0.3 * sin(lens.time * 2 + random(seed) * 50)
  lens.cover((at - center).length() - 0.6) * random(seed + 2).powi(5) * twinkle
}

// The meadow is seen from a low angle, so its patches look flattened.
fn meadow(at: Vec2, glow: Rgb) -> Rgb {
  nearness = saturate((at.y - land.horizon) / (land.surface - land.horizon))
  patch = noise(at * vec2(0.012, 0.05)) * 0.65 + noise(at * vec2(0.06, 0.2)) * 0.35
  ground = rgb(0.03, 0.045, 0.03).mix(rgb(0.012, 0.036, 0.028), smoothstep(0.3, 0.7, patch))
    * (0.75 + noise(at * vec2(0.4, 0.9)) * 0.5)
  ground * (glow * 3.5 + 0.85) + afterglow * (0.045 * exp(-nearness * 4))
}

// `distance` is 0.0 for the nearest blades and 1.0 for the farthest.
data Blade { root: Vec2, height: F32, lean: F32, distance: F32 }

const blade_count = 1500
const blades: List<Blade> = List.filled_by(blade_count, k => blade(k))

fn blade(k: Int) -> Blade {
  x = random(4 * k) * (land.width + 2200) - 1100
  tuft = noise(vec2(x * 0.011, 2)).powi(2)
  distance = 1 - F32(k) / F32(blade_count)
  Blade {
    root: vec2(x, land.horizon + 7 - distance * 4),
    height: 14 + random(4 * k + 1) * (22 + tuft * 135) * (1 - distance * 0.4),
    lean: random(4 * k + 2) - 0.5,
    distance,
  }
}

pub fn draw_grass(edit pass: RenderPass, lens: Lens) {
  pass.draw_quads(
    gpu.Buffer.of(blades),
    :alpha,
    blade => Quad.rectangle(
      blade.root - vec2(0, blade.height / 2),
      vec2(blade.height * 1.3 + 6, blade.height),
      0,
    ),
    (pixel, blade) => blade.color_at(pixel, lens),
  )
}

fn Blade.color_at(self, pixel: Fragment, lens: Lens) -> Rgba? {
  up = 1 - pixel.uv.y
  bend = @lean + 0.1 * sin(lens.time * 0.9 + @root.x * 0.012 + @lean * 3)
  aside = (pixel.position_2d().x - @root.x - bend * @height * up * up).abs()
  cover = lens.cover_line(aside, (1 + @height * 0.018) * (1 - up * up))
  if cover == 0 { return none }

  near = rgb(0.006, 0.02, 0.018).mix(rgb(0.02, 0.05, 0.035), up)
  near.mix(rgb(0.16, 0.07, 0.09), @distance * @distance)
    .with_alpha(cover * smoothstep(0, 2, up * @height))
}
