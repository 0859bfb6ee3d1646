// What every shader knows about the picture, and the shapes that they cut out of it.
import shading { Camera2d, Rgb, Rgba, Vec2, saturate }

// `pixel` is the size of one pixel in the world's units, and `time` is in seconds. `between` is how
// far the frame is from one tick to the next. Syrup that isn't marked has this `brightness`.
pub data Lens { camera: Camera2d, pixel: F32, time: F32, between: F32, brightness: F32 = 1 }

pub fn Lens.dim(self, color: Rgba) -> Rgba { (color.rgb() * @brightness).with_alpha(color.a) }

// How much of a pixel a shape covers, given how far the pixel is outside its edge.
pub fn Lens.cover(self, distance: F32) -> F32 { saturate(0.5 - distance / @pixel) }

// The same for a line, which fades when it's thinner than a pixel.
pub fn Lens.cover_line(self, distance: F32, radius: F32) -> F32 {
  @cover(distance - max(radius, @pixel * 0.5)) * min(radius / (@pixel * 0.5), 1)
}

pub fn distance_to_segment(at: Vec2, from: Vec2, to: Vec2) -> F32 {
  along = saturate((at - from).dot(to - from) / ((to - from).length_squared() + 0.0001))
  (at - from.mix(to, along)).length()
}

// Lays a color over others. Both `under` and the result are premultiplied.
pub fn paint(under: Rgba, color: Rgb, alpha: F32) -> Rgba { under.mix(color.opaque(), alpha) }
