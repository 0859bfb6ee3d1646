test "the ways down lead from the meadow to every chamber" {
  goal = each(0..chamber_count)
  var here: ChamberId? = none
  for _ in 0..4 {
    if way_down(here, goal) is some(way) { here = tunnels[way].lower }
  }

  expect here == goal
}

test "each tunnel begins and ends inside its own chambers, and crosses no other" {
  tunnel = tunnels[each(0..tunnels.size)]
  expect chambers[tunnel.lower].has(tunnel.path[waypoint_count - 1])
  if tunnel.upper is some(upper) { expect chambers[upper].has(tunnel.path[0]) }

  for id, other in chambers {
    if id == tunnel.lower or tunnel.upper == ChamberId.of(id) { continue }
    expect tunnel.path.all(point => other.distance(point) > 2 * tunnel_radius)
  }
}

test "the pantry is fed from both halls" {
  expect ways_up(2).map(way => tunnels[way].upper else -1) == [0, 1]
}
