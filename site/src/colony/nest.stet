// The plan of the nest: its chambers, and the tunnels that join them.
import math { pi, tau }
import shading { Vec2, sin, vec2 }
import ./chamber { Chamber, Purpose }
import ./land

pub const chamber_count = 14
pub const waypoint_count = 9
pub const tunnel_radius: F32 = 12

pub type ChamberId = Int where 0 <= it < chamber_count

// A tunnel with no upper chamber comes down from the meadow. Its path runs from top to bottom.
pub data Tunnel { upper: ChamberId?, lower: ChamberId, path: List<Vec2> }

pub const chambers: List<Chamber> = [
  oval(:hall, 510, 342, 175, 56, -0.05),
  oval(:hall, 1095, 350, 175, 56, 0.04),
  oval(:pantry, 800, 530, 180, 82, 0.0),
  oval(:gallery, 335, 535, 175, 68, -0.08),
  oval(:gallery, 1275, 545, 175, 68, 0.07),
  oval(:cellar, 545, 718, 160, 62, 0.07),
  oval(:cellar, 1070, 724, 160, 62, -0.06),
  oval(:nursery, 805, 868, 165, 56, 0.0),
  oval(:crowd, 158, 362, 125, 60, 0.08),
  oval(:crowd, 1446, 372, 125, 60, -0.07),
  oval(:crowd, 165, 730, 135, 60, -0.06),
  oval(:crowd, 1436, 738, 135, 60, 0.09),
  oval(:crowd, 395, 882, 155, 52, -0.04),
  oval(:crowd, 1222, 886, 155, 52, 0.03),
]

// style.css keeps the chart clear of the east gate by --beside-gate, which must match.
pub const tunnels: List<Tunnel> = [
  entrance(565, 0),
  entrance(1035, 1),
  passage(0, 2),
  passage(1, 2),
  passage(0, 3),
  passage(1, 4),
  passage(3, 5),
  passage(4, 6),
  passage(2, 7),
  passage(0, 8),
  passage(1, 9),
  passage(3, 10),
  passage(4, 11),
  passage(5, 12),
  passage(6, 13),
]

fn oval(
  purpose: Purpose,
  x: F32,
  y: F32,
  half_width: F32,
  half_height: F32,
  slope: F32,
) -> Chamber {
  Chamber { purpose, center: vec2(x, y), radii: vec2(half_width, half_height), slope }
}

fn entrance(x: F32, hall: ChamberId) -> Tunnel {
  gate = vec2(x, land.surface - 20)
  Tunnel { upper: none, lower: hall, path: winding(gate, chambers[hall].mouth_toward(gate)) }
}

fn passage(upper: ChamberId, lower: ChamberId) -> Tunnel {
  (above, below) = (chambers[upper], chambers[lower])
  path = winding(above.mouth_toward(below.center), below.mouth_toward(above.center))
  Tunnel { upper, lower, path }
}

fn winding(from: Vec2, to: Vec2) -> List<Vec2> {
  sideways = (to - from).perpendicular() * (if to.x < from.x { 0.09 } else { -0.09 })
  List.filled_by(waypoint_count, k => {
    along = F32(k) / F32(waypoint_count - 1)
    from.mix(to, along) + sideways * (sin(along * tau) * sin(along * pi))
  })
}

// The tunnel between a hall and the meadow, by its place in `tunnels`.
pub fn entrance_of(hall: ChamberId) -> Int {
  tunnels.find_where(tunnel => tunnel.upper is none and tunnel.lower == hall)
    else panic("every hall has a gate")
}

// The tunnels that lead up from a chamber, by their place in `tunnels`. The pantry has two.
pub fn ways_up(from: ChamberId) -> List<Int> {
  List.filled_by(tunnels.size, way => way).filter(way => tunnels[way].lower == from)
}

// The first tunnel on the way between two chambers, without going outside. The tunnels make no
// loop, so it's enough not to turn back by the one that `came_by` names.
pub fn way_between(from: ChamberId, goal: ChamberId, came_by: Int? = none) -> Int? {
  claim if result is some(way) { 0 <= way < tunnels.size and tunnels[way].upper is not none }

  for way, tunnel in tunnels {
    upper = tunnel.upper else continue
    if came_by == way or (upper != from and tunnel.lower != from) { continue }
    beyond = if upper == from { tunnel.lower } else { upper }
    if beyond == goal or way_between(beyond, goal, came_by: way) is not none { return way }
  }

  none
}

pub fn other_hall(hall: ChamberId) -> ChamberId {
  if hall == 0 { 1 } else { 0 }
}
