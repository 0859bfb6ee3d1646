// Where an ant is, and how she walks.
import random { Rng }
import shading { Vec2, clamp, direction }
import ./land
import ./nest { ChamberId }
import ./time { tick_seconds }

const most_turn_per_tick: F32 = 0.3

// She has passed `reached` of the tunnel's waypoints, and `lane` is how far she keeps to the right.
data Crossing { way: Int, is_going_up: Bool, lane: F32, reached: Int = 0 }

// `chamber` is none on the meadow, and only changes at the far end of a tunnel. `facing` has a
// length of 1.0, and `walked` is how far she has gone, which sets her legs.
pub data Body {
  at: Vec2,
  facing: Vec2,
  goal: Vec2,
  chamber: ChamberId?,
  crossing: Crossing? = none,
  walked: F32 = 0,
}

pub fn Body.is_traveling(self) -> Bool { @crossing is not none }

// The chamber at the far end of her tunnel, or the one that she's in. It's none for the meadow.
pub spec fn Body.destination(self) -> ChamberId? {
  crossing = @crossing else return @chamber
  tunnel = nest.tunnels.get(crossing.way) else return @chamber
  if crossing.is_going_up { tunnel.upper } else { tunnel.lower }
}

pub fn Body.is_in_tunnel(self) -> Bool { (@crossing?.reached else 0) > 0 }

pub fn Body.is_near_goal(self, distance: F32) -> Bool {
  (@goal - @at).length_squared() < distance * distance
}

// She turns a little at a time, and the result says how well she now faces that way, up to 1.0.
pub fn Body.turn_toward(edit self, target: Vec2) -> ignorable F32 {
  wanted = (target - @at).normalize() else return 1
  (ahead, aside) = (@facing.dot(wanted), @facing.cross(wanted))
  if ahead > 0.99 {
    @facing = wanted
  } else {
    turn = clamp(aside.atan2(ahead), -most_turn_per_tick, most_turn_per_tick)
    @facing = @facing.rotate(direction(turn))
  }

  ahead
}

// She slows down for a sharp turn, or she'd circle a near goal for ever.
pub fn Body.walk(edit self, speed: F32) {
  step = speed * tick_seconds * max(@turn_toward(@goal), 0.1)
  @walked += step
  @shift(@facing * step)
  if @crossing is some(crossing) and @is_near_goal(crossing.slack()) { @pass_waypoint() }
}

// Eases her onto her goal, facing `target`.
pub fn Body.settle(edit self, target: Vec2) {
  @turn_toward(target)
  @shift((@goal - @at) * 0.2)
}

// Moves her without turning her, as far as the walls allow.
pub fn Body.shift(edit self, by: Vec2) {
  @at += by
  if @is_in_tunnel() { return }
  @at = if @chamber is some(id) {
    nest.chambers[id].keep_inside(@at)
  } else {
    land.on_meadow(@at, 8)
  }
}

pub fn Body.take_tunnel(edit self, way: Int, is_going_up: Bool, edit rng: Rng) {
  crossing = Crossing { way, is_going_up, lane: 1 + F32(rng.float()) * 6 }
  @crossing = crossing
  @goal = crossing.waypoint(0)
}

fn Body.pass_waypoint(edit self) {
  passed = @crossing else return
  reached = passed.reached + 1
  if reached < nest.waypoint_count {
    next = passed.waypoint(reached)
    right = (next - passed.waypoint(passed.reached)).normalize_or_zero().perpendicular()
    @goal = if reached == nest.waypoint_count - 1 { next } else { next + right * passed.lane }
    @crossing = Crossing { ..passed, reached }
  } else {
    tunnel = nest.tunnels[passed.way]
    @chamber = if passed.is_going_up { tunnel.upper } else { tunnel.lower }
    @crossing = none
  }
}

// She cuts the corners, but has to go right to the end, or she'd arrive outside the chamber's wall.
fn Crossing.slack(self) -> F32 {
  if @reached == nest.waypoint_count - 1 { 4 } else { 10 }
}

fn Crossing.waypoint(self, k: Int) -> Vec2 {
  nest.tunnels[@way].path[if @is_going_up { nest.waypoint_count - 1 - k } else { k }]
}
