// The lie of the land. The world is a slice through the ground, with y running down. Above the cut,
// a strip of meadow runs back to the horizon.
import shading { Vec2, clamp, vec2 }

// style.css works out --world-width and its shares from these two, so it must match.
pub const width: F32 = 1600
pub const height: F32 = 1000

pub const horizon: F32 = 140
pub const surface: F32 = 225

// The meadow is seen from a low angle, so a circle on it looks like an oval of this shape.
pub const foreshortening = vec2(1, 0.42)

// The nearest place on the meadow where an ant can stand or a puddle can lie.
pub fn on_meadow(at: Vec2, margin: F32) -> Vec2 {
  vec2(clamp(at.x, margin, width - margin), clamp(at.y, horizon + margin, surface - margin))
}
