// Picks out the ant that the viewer is following, by dimming the crowd around her.
import gpu
import graphics { RenderPass }
import shading { Quad, black, rgb, smoothstep, transparent }
import ./figure { Figure }
import ./lens { Lens, paint }

const ring_color = rgb(1, 0.95, 0.85)

pub fn draw(edit pass: RenderPass, followed: Figure, lens: Lens) {
  center = followed.belly_at().mix(followed.mouth_at(), 0.3)
  radius = (center - followed.belly_at()).length() + followed.radius * followed.size * 1.1 + 4
  pass.fill_with_alpha(:alpha, pixel => {
    distance = (pixel.position_2d() - center).length()
    black.with_alpha(0.4 * smoothstep(radius + 10, radius + 90, distance))
  })

  pass.draw_quads(
    gpu.Buffer.of([center]),
    :premultiplied,
    at => Quad.square(at, radius + 3 * lens.pixel),
    (pixel, at) => {
      outside = (pixel.position_2d() - at).length() - radius
      backing = paint(transparent, black, lens.cover(outside) * 0.55)
      paint(backing, ring_color, lens.cover_line(outside.abs(), max(lens.pixel, 0.3)))
    },
  )
}
