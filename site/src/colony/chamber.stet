// A chamber is an oval with a high roof and a shallow floor. It's convex, so an ant can walk
// straight between any two places in it.
import math { tau }
import random { Rng }
import shading { Vec2, direction, sqrt, vec2 }

const roof: F32 = 1.2
const floor: F32 = 0.8

// A crowd's chamber is sealed until the viewer opens it.
pub type Purpose = hall | pantry | gallery | cellar | nursery | crowd

// `slope` is how far the whole chamber drops for each unit to the right.
pub data Chamber { purpose: Purpose, center: Vec2, radii: Vec2, slope: F32 }

// Maps a point of the unit disk into the chamber.
pub fn Chamber.place(self, on_disk: Vec2) -> Vec2 {
  offset = on_disk * @stretch(on_disk.y)
  @center + offset + vec2(0, offset.x * @slope)
}

// The reverse of `place`, so its length is 1.0 at the wall.
pub fn Chamber.on_disk(self, at: Vec2) -> Vec2 {
  offset = at - @center - vec2(0, (at.x - @center.x) * @slope)
  offset / @stretch(offset.y)
}

fn Chamber.stretch(self, below_center: F32) -> Vec2 {
  vec2(@radii.x, @radii.y * (if below_center < 0 { roof } else { floor }))
}

pub fn Chamber.has(self, at: Vec2) -> Bool { @on_disk(at).length_squared() <= 1 }

pub fn Chamber.keep_inside(self, at: Vec2) -> Vec2 {
  if @has(at) { at } else { @place(@on_disk(at).normalize_or_zero()) }
}

pub fn Chamber.random_place(self, edit rng: Rng) -> Vec2 {
  (turn, area) = rng.float32_pair()
  @place(direction(turn * tau) * sqrt(area) * 0.97)
}

// Where a tunnel to `other` begins, a little inside the wall.
pub fn Chamber.mouth_toward(self, other: Vec2) -> Vec2 {
  @place(((other - @center) / vec2(@radii.x, @radii.y * 1.6)).normalize_or_zero() * 0.85)
}

// Roughly how far a place is outside the wall. It's negative inside.
pub fn Chamber.distance(self, at: Vec2) -> F32 {
  on_disk = @on_disk(at)
  steepness = (on_disk / @stretch(on_disk.y)).length() + 0.0001
  max((on_disk.length() - 1) * (on_disk.length() + 0.01) / steepness, -@radii.y)
}
