// The shape of the nest, as a texture that says how far each pixel is from a wall.
//
// Each chamber and each stretch of tunnel adds exp(-distance / softness) to the texture. The
// logarithm of that sum is a distance again, with the corners rounded off where shapes join.
import gpu
import graphics { RenderPass }
import shading { Quad, Rgba, Vec2, exp, ln, rgba, smoothstep, vec2 }
import ../colony/chamber { Chamber }
import ../colony/colony { Colony }
import ../colony/nest
import ./lens { distance_to_segment }

const softness: F32 = 9
const reach: F32 = 56

// The walls are drawn a little way back from where ants walk, to leave room for their legs.
const headroom: F32 = 6

data Stretch { from: Vec2, to: Vec2 }

pub fn draw(edit pass: RenderPass, colony: Colony) {
  is_open = colony.opened_at.map(tick => tick is not none)
  var chambers = List<Chamber>(), stretches = List<Stretch>()
  for id, chamber in nest.chambers {
    if is_open[id] { chambers.push(chamber) }
  }

  for tunnel in nest.tunnels {
    if not is_open[tunnel.lower] { continue }
    for k in 1..tunnel.path.size {
      stretches.push(Stretch { from: tunnel.path[k - 1], to: tunnel.path[k] })
    }
  }

  pass.draw_quads(
    gpu.Buffer.of(chambers),
    :sum,
    chamber => Quad.rectangle(chamber.center, (chamber.radii * vec2(1, 1.3) + reach + 20) * 2, 0),
    (pixel, chamber) => nearness(chamber.distance(pixel.position_2d()) - headroom),
  )
  pass.draw_quads(
    gpu.Buffer.of(stretches),
    :sum,
    stretch => Quad.stroke(stretch.from, stretch.to, reach + nest.tunnel_radius),
    (pixel, stretch) => {
      from_middle = distance_to_segment(pixel.position_2d(), stretch.from, stretch.to)
      nearness(from_middle - nest.tunnel_radius + 2)
    },
  )
}

fn nearness(distance: F32) -> Rgba {
  rgba(exp(-max(distance, -60) / softness) * smoothstep(reach, reach * 0.6, distance), 0, 0, 0)
}

// How deep in the soil a pixel of that texture is. It's negative inside the nest.
pub fn wall_distance(texel: Rgba) -> F32 { -softness * ln(texel.r + 0.004) }
