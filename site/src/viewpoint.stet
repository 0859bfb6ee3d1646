// The part of the world that the window shows.
import shading { Camera2d, Vec2, vec2 }
import extra/zoomable/zoom { Extent, Zoom }
import ./colony/land

const world_size = vec2(land.width, land.height)

// `window` is the canvas's size in CSS pixels.
pub type Viewpoint { zoom: Zoom = Zoom(), window: Vec2 = world_size }

pub fn Viewpoint.new() -> Viewpoint { Viewpoint {} }

pub fn Viewpoint.resize(edit self, width: F64, height: F64) {
  @window = vec2(F32(max(width, 1)), F32(max(height, 1)))
}

// How many CSS pixels there are to each of the world's units, when all of it is shown.
fn Viewpoint.fit(self) -> F32 { min(@window.x / land.width, @window.y / land.height) }

pub fn Viewpoint.camera(self) -> Camera2d {
  size = @window / (@fit() * F32(@zoom.scale))
  Camera2d { top_left: vec2(F32(@zoom.x), F32(@zoom.y)) * world_size - size / 2, size }
}
