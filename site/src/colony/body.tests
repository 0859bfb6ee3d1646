import shading { vec2 }
import ./caste { Caste }

fn is_inside_nest(at: Vec2, tunnel: nest.Tunnel) -> Bool {
  for k in 1..nest.waypoint_count {
    for tenths in 0..10 {
      middle = tunnel.path[k - 1].mix(tunnel.path[k], F32(tenths) / 10)
      if (middle - at).length() < nest.tunnel_radius { return true }
    }
  }

  nest.chambers.any(chamber => chamber.distance(at) < 6)
}

test "an ant goes up each tunnel and comes down again, without walking through soil" {
  (way, speed) = (each(0..nest.tunnels.size), each(Caste.worker.speed, Caste.forager.speed * 2))
  tunnel = nest.tunnels[way]
  start = nest.chambers[tunnel.lower].center
  var body = Body { at: start, facing: vec2(1, 0), goal: start, chamber: tunnel.lower }
  var rng = random.new(way)
  for is_going_up in [true, false] {
    body.take_tunnel(way, is_going_up, edit rng)
    for _ in 0..1200 {
      if body.is_traveling() { body.walk(speed) }
      expect is_inside_nest(body.at, tunnel)
    }

    expect not body.is_traveling()
    expect body.chamber == (if is_going_up { tunnel.upper } else { some(tunnel.lower) })
  }
}
