// The part of the world that the window shows.
import shading { Camera2d, Vec2, vec2 }
import extra/gestures { Motion }
import extra/zoomable/zoom { Extent, Zoom }
import ../colony/land

const world_size = vec2(land.width, land.height)

// At the closest, a unit of the world is this many CSS pixels.
const closest: F32 = 9

// `window` is the canvas's size in CSS pixels.
pub type Viewpoint { zoom: Zoom = Zoom(), window: Vec2 = world_size }

// A tall window would show the whole world as a thin strip, so it starts closer in.
pub fn Viewpoint.new(width: F64, height: F64) -> Viewpoint {
  var viewpoint = Viewpoint {}
  viewpoint.resize(width, height)
  if height > width {
    viewpoint.zoom = Zoom(1.3 * height / max(width, 1), x: 0.36, y: 0.46)
  }

  viewpoint
}

pub fn Viewpoint.reset(self) -> Viewpoint { Viewpoint(@window.x, @window.y) }

pub fn Viewpoint.resize(edit self, width: F64, height: F64) {
  @window = vec2(F32(max(width, 1)), F32(max(height, 1)))
}

// How many CSS pixels there are to each of the world's units, when all of it is shown.
fn Viewpoint.fit(self) -> F32 { min(@window.x / land.width, @window.y / land.height) }

pub fn Viewpoint.pixels_per_unit(self) -> F32 { @fit() * F32(@zoom.scale) }

pub fn Viewpoint.center(self) -> Vec2 { vec2(F32(@zoom.x), F32(@zoom.y)) * world_size }

pub fn Viewpoint.camera(self) -> Camera2d {
  size = @window / @pixels_per_unit()
  Camera2d { top_left: @center() - size / 2, size }
}

// The place in the world that's under a point of the window.
pub fn Viewpoint.place_under(self, x: F64, y: F64) -> Vec2 {
  @camera().top_left + vec2(F32(x), F32(y)) / @pixels_per_unit()
}

pub fn Viewpoint.shows(self, at: Vec2) -> Bool {
  ((at - @center()) / @camera().size).max_abs_component() < 0.5
}

// Where to aim so that a place is clear of the panels. In a tall window they cover the lower part.
pub fn Viewpoint.aim_for(self, at: Vec2) -> Vec2 {
  if @window.y > @window.x { at + vec2(0, @camera().size.y * 0.15) } else { at }
}

pub fn Viewpoint.move(edit self, motion: Motion) {
  across = Extent.new(@window.x, land.width * @fit())
  down = Extent.new(@window.y, land.height * @fit())
  @zoom.follow(motion, across, down, closest / @fit())
}

// A scale of 0 goes all the way out.
pub fn Viewpoint.zoom_about_middle(self, scale: F64) -> Motion {
  Motion { x: @window.x / 2, y: @window.y / 2, scale }
}

// Goes this share of the way toward having `place` in the middle, at this many pixels to the unit.
pub fn Viewpoint.glide(edit self, place: Vec2, pixels_per_unit: F32, share: F32) {
  center = @center().mix(place, share) / world_size
  scale = F32(@zoom.scale) * (pixels_per_unit / @pixels_per_unit()).pow(share)
  @zoom = Zoom(scale, x: center.x, y: center.y)
}

// Glides toward an earlier view, and returns true once it's there.
pub fn Viewpoint.return_to(edit self, earlier: Viewpoint, share: F32) -> Bool {
  @glide(earlier.center(), @fit() * F32(earlier.zoom.scale), share)
  is_there = @is_near(earlier.zoom)
  if is_there { @zoom = earlier.zoom }
  is_there
}

fn Viewpoint.is_near(self, goal: Zoom) -> Bool {
  (@center() - Viewpoint { ..self, zoom: goal }.center()).length() < 0.5
    and (@zoom.scale / goal.scale - 1).abs() < 0.002
}

pub fn Viewpoint.can_zoom_in(self) -> Bool { @pixels_per_unit() < closest * 0.99 }

// The scale alone doesn't tell, since a glide can leave the middle at any scale.
pub fn Viewpoint.can_zoom_out(self) -> Bool { not @is_near(Zoom()) }

test "the place under the pointer stays there as the wheel zooms in" {
  var viewpoint = Viewpoint(800, 500)
  expect viewpoint.place_under(300, 100) == vec2(600, 200)
  viewpoint.move(Motion { x: 300, y: 100, scale: 4 })
  expect (viewpoint.place_under(300, 100) - vec2(600, 200)).length() < 0.01
  expect viewpoint.camera().size == vec2(400, 250)
}
