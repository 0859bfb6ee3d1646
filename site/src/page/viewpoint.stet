// The part of the world that the window shows.
import shading { Camera2d, Vec2, vec2 }
import extra/gestures { Motion }
import extra/zoomable/zoom { Extent, Zoom }
import ../colony/land

const world_size = vec2(land.width, land.height)

// At the closest, a unit of the world is this many CSS pixels.
const closest: F32 = 9

// How far down the world the queen's legs and the lowest chambers reach.
const queen_foot: F32 = 882
const nest_foot: F32 = 950

// In a short window, the title or a folded trace takes this many CSS pixels at the top. Their
// sizes are in style.css, which keeps the card below them by --below-title.
const title_height: F32 = 56

// In a tall window, a followed ant is kept this share of its height above the middle. style.css
// keeps her card below her by --down-to-ant, which must match.
const lift_when_tall: F32 = 0.15

// The band of the window that the world is fitted to, in CSS pixels. The picture goes on beyond it.
data Frame { top: F32, height: F32 }

// It's the whole window, unless that would put the queen under the toolbar. Then the nest stands on
// the toolbar, with its meadow below the title.
fn Frame.new(window: Vec2, toolbar_top: F32) -> Frame {
  whole = Frame { top: 0, height: window.y }
  if window.y / 2 + (queen_foot - land.height / 2) * whole.fit(window) <= toolbar_top {
    return whole
  }

  room = min(toolbar_top / nest_foot, (toolbar_top - title_height) / (nest_foot - land.horizon))
  height = max(room * land.height, 1)
  Frame { top: toolbar_top - height * nest_foot / land.height, height }
}

// How many CSS pixels there are to each of the world's units, when all of it is shown.
fn Frame.fit(self, window: Vec2) -> F32 { min(window.x / land.width, @height / land.height) }

// `window` is the canvas's size in CSS pixels, and `zoom` has the place in the frame's middle.
pub type Viewpoint {
  zoom: Zoom = Zoom(),
  window: Vec2 = world_size,
  frame: Frame = Frame { top: 0, height: land.height },
}

// A tall window would show the whole world as a thin strip, so it starts closer in.
pub fn Viewpoint.new(width: F64, height: F64) -> Viewpoint {
  var viewpoint = Viewpoint {}
  viewpoint.resize(width, height)
  if height > width {
    viewpoint.zoom = Zoom(1.3 * height / max(width, 1), x: 0.36, y: 0.46)
  }

  viewpoint
}

pub fn Viewpoint.reset(self) -> Viewpoint {
  Viewpoint { ..Viewpoint(@window.x, @window.y), frame: @frame }
}

pub fn Viewpoint.resize(edit self, width: F64, height: F64, toolbar_top: F64? = none) {
  @window = vec2(F32(max(width, 1)), F32(max(height, 1)))
  @frame = Frame(@window, F32(toolbar_top else @window.y))
}

fn Viewpoint.fit(self) -> F32 { @frame.fit(@window) }

pub fn Viewpoint.pixels_per_unit(self) -> F32 { @fit() * F32(@zoom.scale) }

// How many CSS pixels it is from the frame's middle to the window's.
fn Viewpoint.offset(self) -> Vec2 { vec2(0, (@window.y - @frame.height) / 2 - @frame.top) }

// The place in the window's middle.
pub fn Viewpoint.center(self) -> Vec2 {
  vec2(F32(@zoom.x), F32(@zoom.y)) * world_size + @offset() / @pixels_per_unit()
}

pub fn Viewpoint.camera(self) -> Camera2d {
  size = @window / @pixels_per_unit()
  Camera2d { top_left: @center() - size / 2, size }
}

// The place in the world that's under a point of the window.
pub fn Viewpoint.place_under(self, x: F64, y: F64) -> Vec2 {
  @camera().top_left + vec2(F32(x), F32(y)) / @pixels_per_unit()
}

pub fn Viewpoint.shows(self, at: Vec2) -> Bool {
  ((at - @center()) / @camera().size).max_abs_component() < 0.5
}

// Where to aim so that a place is clear of the panels. In a tall window they cover the lower part.
pub fn Viewpoint.aim_for(self, at: Vec2) -> Vec2 {
  if @window.y > @window.x { at + vec2(0, @camera().size.y * lift_when_tall) } else { at }
}

pub fn Viewpoint.move(edit self, motion: Motion) {
  across = Extent.new(@window.x, land.width * @fit())
  down = Extent.new(@frame.height, land.height * @fit())
  @zoom.follow(Motion { ..motion, y: motion.y - @frame.top }, across, down, closest / @fit())
}

// A scale of 0 goes all the way out.
pub fn Viewpoint.zoom_about_middle(self, scale: F64) -> Motion {
  Motion { x: @window.x / 2, y: @window.y / 2, scale }
}

// Goes this share of the way toward having `place` in the middle, at this many pixels to the unit.
pub fn Viewpoint.glide(edit self, place: Vec2, pixels_per_unit: F32, share: F32) {
  scale = F32(@zoom.scale) * (pixels_per_unit / @pixels_per_unit()).pow(share)
  middle = (@center().mix(place, share) - @offset() / (@fit() * scale)) / world_size
  @zoom = Zoom(scale, x: middle.x, y: middle.y)
}

// Glides toward an earlier view, and returns true once it's there.
pub fn Viewpoint.return_to(edit self, earlier: Viewpoint, share: F32) -> Bool {
  goal = Viewpoint { ..self, zoom: earlier.zoom }
  @glide(goal.center(), goal.pixels_per_unit(), share)
  is_there = @is_near(goal)
  if is_there { @zoom = earlier.zoom }
  is_there
}

fn Viewpoint.is_near(self, other: Viewpoint) -> Bool {
  (@center() - other.center()).length() < 0.5 and (@zoom.scale / other.zoom.scale - 1).abs() < 0.002
}

pub fn Viewpoint.can_zoom_in(self) -> Bool { @pixels_per_unit() < closest * 0.99 }

// The scale alone doesn't tell, since a glide can leave the middle at any scale.
pub fn Viewpoint.can_zoom_out(self) -> Bool { not @is_near(Viewpoint { ..self, zoom: Zoom() }) }

test "the place under the pointer stays there as the wheel zooms in" {
  var viewpoint = Viewpoint(800, 500)
  expect viewpoint.place_under(300, 100) == vec2(600, 200)
  viewpoint.move(Motion { x: 300, y: 100, scale: 4 })
  expect (viewpoint.place_under(300, 100) - vec2(600, 200)).length() < 0.01
  expect viewpoint.camera().size == vec2(400, 250)
}

test "above a toolbar, a pinch keeps its place, and a glide ends in the window's middle" {
  var viewpoint = Viewpoint(667, 375)
  viewpoint.resize(667, 375, toolbar_top: 261)
  expect (viewpoint.place_under(0, 56).y - land.horizon).abs() < 0.01
  expect (viewpoint.place_under(0, 261).y - 950).abs() < 0.01

  first = viewpoint
  viewpoint.move(Motion { x: 300, y: 100, scale: 4 })
  expect (viewpoint.place_under(300, 100) - first.place_under(300, 100)).length() < 0.01
  viewpoint.glide(vec2(813, 860), 4.5, 1)
  expect (viewpoint.place_under(333.5, 187.5) - vec2(813, 860)).length() < 0.01
  expect viewpoint.return_to(first, 1) and not viewpoint.can_zoom_out()
}

test "a window that's all toolbar still has a picture" {
  var viewpoint = Viewpoint(1, 1)
  viewpoint.resize(1, 1, toolbar_top: each(-100.0, 0.0, 56.0))
  viewpoint.move(viewpoint.zoom_about_middle(2))
  expect 0 < viewpoint.camera().size.y < 1e6
}
