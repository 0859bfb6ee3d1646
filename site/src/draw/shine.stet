// The light of an offering's marked drops, in bellies and puddles.
import gpu
import graphics { RenderPass }
import shading { Quad, Rgb, Rgba, Vec2, mix, saturate, smoothstep, sqrt, vec2, white }
import ../colony/caste { syrup_radius }
import ../colony/colony { Colony }
import ../colony/meadow { puddle_radii }
import ../colony/offering { Offering }
import ./figure { Figure }
import ./lens { Lens }
import ./syrup

// How bright other syrup is while an offering shines.
const dimmed: F32 = 0.17
const fade_ticks = 9

// However far out the view is, a single drop's radius is this many CSS pixels.
const least_pixels: F32 = 1.1

pub data Light { at: Vec2, radii: Vec2, color: Rgb, drops: F32 }

// Other syrup fades as the drip lands, and is back once the last marked drop is digested.
pub fn brightness(offering: Offering?) -> F32 {
  traced = offering else return 1
  if traced.is_digested() { 1 } else { mix(1, dimmed, saturate(F32(traced.age) / fade_ticks)) }
}

// `ants` has each of the colony's ants as she's drawn.
pub fn lights(
  offering: Offering?,
  colony: Colony,
  ants: [Figure],
  pixels_per_unit: F32,
) -> List<Light> {
  traced = offering else return []
  color = syrup.dye_color(traced.marks.dye)
  var found = List<Light>()
  for puddle in colony.meadow.puddles {
    drops = traced.marks.count(puddle.vessel)
    if drops > 0 {
      found.push(Light { at: puddle.at, radii: puddle_radii(drops), color, drops: F32(drops) })
    }
  }

  swelling = max(least_pixels / pixels_per_unit - syrup_radius(1), 0)
  for id, ant in colony.ants {
    drops = traced.marked_in(ant)
    if drops == 0 { continue }
    radii = vec2(1, 1) * (syrup_radius(drops) + swelling)
    found.push(Light { at: ants[id].belly_at(), radii, color, drops: F32(drops) })
  }

  found
}

pub fn draw(edit pass: RenderPass, lights: gpu.Buffer<Light>, lens: Lens) {
  pass.draw_quads(
    lights,
    :premultiplied,
    light => Quad.rectangle(light.at, (light.radii + light.halo()) * 2, 0),
    (pixel, light) => light.color_at(pixel.position_2d(), lens),
  )
}

// How far its halo reaches beyond it.
fn Light.halo(self) -> F32 { 3 + sqrt(@radii.y) * 3 }

// The result is premultiplied, and its halo adds light without hiding anything.
fn Light.color_at(self, place: Vec2, lens: Lens) -> Rgba {
  out = ((place - @at) / @radii).length()
  outside = (place - @at).length() * (1 - 1 / max(out, 0.01))
  strength = @drops / (@drops + 3)
  cover = lens.cover(outside)
  core = @color.mix(white, smoothstep(1.3, 0, out) * (0.3 + strength * 0.45))
  halo = saturate(1 - outside / @halo()).powi(3) * (0.2 + strength * 0.6)
  (core * cover + @color * (halo * (1 - cover))).with_alpha(cover)
}

// What it sheds on the walls and the meadow.
pub fn draw_glow(edit pass: RenderPass, lights: gpu.Buffer<Light>) {
  pass.draw_quads(
    lights,
    :add,
    light => Quad.rectangle(light.at, light.radii * 5 + 90, 0),
    (pixel, light) => light.color.with_alpha(
      saturate(1 - (pixel.uv - 0.5).length() * 2).powi(2) * min(sqrt(light.drops) * 0.3, 2.5)
    ),
  )
}
