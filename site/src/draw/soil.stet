// The cut face of the ground, and the hollows in it.
import shading { Rgb, Vec2, exp, floor, noise, random, rgb, saturate, sin, smoothstep, sqrt, vec2 }
import ../colony/land
import ../colony/nest
import ./lens { Lens }

const west_gate: F32 = nest.tunnels[0].path[0].x
const east_gate: F32 = nest.tunnels[1].path[0].x

// The top of the cut, which rises to a mound at each gate.
pub fn top(x: F32) -> F32 {
  from_gate = min((x - west_gate).abs(), (x - east_gate).abs())
  land.surface - 22 * exp(-(from_gate / 55).powi(2)) + (noise(vec2(x * 0.06, 0)) - 0.5) * 4
}

// `to_wall` is negative inside the nest, and `glow` is the light that bellies shed here.
pub fn color(at: Vec2, to_wall: F32, glow: Rgb, lens: Lens) -> Rgb {
  grit = noise(at * 0.55) * 0.6 + noise(at.rotate(vec2(1.1, 0.8))) * 0.4
  distance = to_wall + (noise(at * 0.045) - 0.5) * 8 + (noise(at * 0.19) - 0.5) * 3

  // The ants have packed the soil around their tunnels smooth and pale.
  lining = smoothstep(9, 0, distance)
  earth = earth_at(at, lens).mix(rgb(0.2, 0.105, 0.055), lining * 0.7) * (0.7 + grit * 0.6)
  daylight = (0.26 + 0.7 * exp(-max(at.y - land.surface, 0) / 260)) * sqrt(lens.brightness)
  face = earth * (glow * (2 + lining * 4) + daylight * smoothstep(-3, 2.5, distance))

  shade = 0.25 + 0.75 * smoothstep(0, -26, distance)
  back_wall = (rgb(0.007, 0.004, 0.008) + glow * 0.016) * (shade * (0.75 + grit * 0.5))
  face.mix(back_wall, lens.cover(distance))
}

fn earth_at(at: Vec2, lens: Lens) -> Rgb {
  depth = at.y - land.surface
  layer = depth + noise(at * vec2(0.003, 0.006)) * 110 + noise(at * 0.03) * 9
  loam = rgb(0.05, 0.026, 0.018).mix(rgb(0.105, 0.045, 0.026), smoothstep(110, 190, layer))
  clay = loam.mix(rgb(0.075, 0.04, 0.05), smoothstep(480, 640, layer))
  banded = clay * (0.75 + noise(vec2(layer * 0.045, 3)) * 0.5)
  stony = with_pebbles(with_pebbles(banded, at, 13, lens), at.rotate(vec2(0.8, 0.6)), 47, lens)
  roots = max(root(at, depth, 17, lens), root(at, depth, 59, lens))
  stony.mix(rgb(0.2, 0.14, 0.085), roots * 0.6)
}

// Some cells of a grid have a pebble, which is lit from above.
fn with_pebbles(earth: Rgb, at: Vec2, spacing: F32, lens: Lens) -> Rgb {
  cell = (at / spacing).map(floor)
  seed = (cell.x * 3 + cell.y * 3001).to_int_clamped(-1_000_000, 1_000_000)
  size = random(seed)
  if size < 0.74 { return earth }

  radius = spacing * (size - 0.45) * 0.42
  center = (cell + vec2(random(seed + 1), random(seed + 2)) * 0.36 + 0.32) * spacing
  offset = (at - center) * vec2(0.85, 1.15) / radius
  outside = (offset.length() - 1 + 0.12 * sin(offset.x * 2.5 + offset.y * 2 + size * 90)) * radius
  stone = earth.mix(rgb(0.13, 0.1, 0.095), 0.5) * (1.05 - offset.y * 0.45 - offset.x * 0.2)
  (earth * (0.65 + 0.35 * saturate(outside / radius * 4))).mix(stone, lens.cover(outside))
}

// Each column of the topsoil has one root, which wanders and tapers as it goes down.
fn root(at: Vec2, depth: F32, spacing: F32, lens: Lens) -> F32 {
  column = floor(at.x / spacing)
  length = 12 + random(column.to_int_clamped()).powi(3) * spacing * 2.4
  if depth > length { return 0 }

  middle = (column + 0.1 + noise(vec2(column * 7.3, depth * 1.3 / spacing)) * 0.8) * spacing
  lens.cover_line((at.x - middle).abs(), (1 - depth / length) * spacing * 0.022)
}
