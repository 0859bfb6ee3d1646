// A larva as she's drawn: a curved, milky grub, whose gut shows the color of her last meals.
import shading { Rgba, Vec2, cos, rgb, saturate, sin, smoothstep, sqrt, transparent, vec2, white }
import ./figure { Figure }
import ./lens { Lens, paint }
import ./syrup

const milk = rgb(0.62, 0.55, 0.45)

// `at` and `lens` are in the figure's own units, and the result is premultiplied.
pub fn color_at(larva: Figure, at: Vec2, toward_light: Vec2, lens: Lens) -> Rgba {
  along = at.x / 4.6
  curl = sin(larva.quirk + lens.time * 0.8) * 1.5 * (1 - along * along)
  rings = cos(along * 15)
  on_body = vec2(along, (at.y - curl) / (2.15 - along * 0.45 + rings * 0.07))
  out = on_body.length()
  cover = lens.cover((out - 1) * 2.1)

  gut = smoothstep(
    larva.filled,
    larva.filled * 0.45,
    ((on_body + vec2(0.15, 0)) * 1.15).length() + 0.001,
  )
  skin = milk * (0.45 + sqrt(saturate(1 - out * out)) * 0.45 + rings * 0.1)
  shine = smoothstep(0.3, 0.05, (on_body - toward_light * 0.55).length())
  color = skin.mix(syrup.blend(larva.shares), gut * 0.9).mix(white, shine * 0.4)
  paint(transparent, color, cover * 0.9)
}
