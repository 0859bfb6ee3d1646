test "every chamber is within four tunnels of the meadow, by way of a hall's entrance" {
  var here: ChamberId = each(0..chamber_count)
  for _ in 0..3 { here = tunnels[ways_up(here)[0]].upper else break }

  expect chambers[here].purpose == :hall and ways_up(here) == [entrance_of(here)]
  expect tunnels[entrance_of(here)].upper is none
}

test "each tunnel begins and ends inside its own chambers, and crosses no other" {
  tunnel = tunnels[each(0..tunnels.size)]
  expect chambers[tunnel.lower].has(tunnel.path[waypoint_count - 1])
  if tunnel.upper is some(upper) { expect chambers[upper].has(tunnel.path[0]) }

  for id, other in chambers {
    if id == tunnel.lower or tunnel.upper == ChamberId.of(id) { continue }
    expect tunnel.path.all(point => other.distance(point) > 2 * tunnel_radius)
  }
}

test "the pantry is fed from both halls" {
  expect ways_up(2).map(way => tunnels[way].upper else -1) == [0, 1]
}

test "the way between any two chambers stays indoors, and passes through no crowd's" {
  (start, goal) = (each(0..chamber_count), each(0..chamber_count))
  var here: ChamberId = start
  for _ in 0..8 {
    tunnel = tunnels[way_between(here, goal) else break]
    upper = tunnel.upper else panic("it leads outside")
    expect here == upper or here == tunnel.lower
    here = if here == upper { tunnel.lower } else { upper }
    expect here == goal or chambers[here].purpose != :crowd
  }

  expect here == goal
}

test "each hall is the other's other" {
  expect chambers.count(chamber => chamber.purpose == :hall) == 2
  for hall in 0..2 {
    expect chambers[hall].purpose == :hall and other_hall(hall) == 1 - hall
  }
}
