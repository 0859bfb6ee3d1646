// The path of the drop that the viewer is following, with a knot wherever it changed mouths.
import gpu
import graphics { RenderPass }
import shading { Quad, Vec2, white }
import ../colony/followed_drop { FollowedDrop }
import ./lens { Lens, distance_to_segment }
import ./syrup

// A knot is a wide piece with almost no length.
data Piece { from: Vec2, to: Vec2, width: F32 }

pub fn draw(edit pass: RenderPass, drop: FollowedDrop, lens: Lens) {
  var pieces = List<Piece>()
  for k in 1..drop.trail.size {
    pieces.push(Piece { from: drop.trail[k - 1], to: drop.trail[k], width: 0.3 })
  }

  for at in drop.handoffs { pieces.push(Piece { from: at, to: at + 0.01, width: 1.2 }) }

  // Zoomed out, the thread is kept thick enough to see.
  scale = max(lens.pixel * 3, 1)
  color = syrup.dye_color(drop.dye).mix(white, 0.55)
  pass.draw_quads(
    gpu.Buffer.of(pieces),
    :alpha,
    piece => Quad.stroke(piece.from, piece.to, piece.width * scale + lens.pixel),
    (pixel, piece) => {
      distance = distance_to_segment(pixel.position_2d(), piece.from, piece.to)
      color.with_alpha(lens.cover_line(distance, piece.width * scale))
    },
  )
}
