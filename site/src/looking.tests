// Helpers for the tests that open the page and look at it. The window is half the world's size, so
// a place in the world is easy to find in the picture.
import shading { Vec2, vec2 }
import test_tabs { BoundingBox, BrowserTab, TestColor, css, open_blank_tab, wait }
import ./rules/drops { Dye }

pub type Pointer = mouse | finger

pub fn open_world() -> BrowserTab { open_window(800, 500, :mouse) }

// Refill is turned off after its first drips, so it has a puddle of rose and one of blue.
pub fn open_quiet_world() -> BrowserTab {
  tab = open_world()
  wait(200ms)
  tab.click("Refill")
  tab
}

// The helpers that take a place in the world don't suit a window of another size.
pub fn open_window(width: Int, height: Int, pointer: Pointer) -> BrowserTab {
  tab = open_blank_tab()
  tab.add_gpu()
  if pointer == :finger { tab.add_touch_screen() }
  tab.resize(width, height)
  tab.set_frame_rate(10)
  tab.set_gpu_drawing(false)
  tab.visit("/")
  tab
}

// Drawing is slow in a test, so it's only turned on for the frames that are looked at.
pub fn draw_frame(tab: BrowserTab) {
  tab.set_gpu_drawing(true)
  wait(200ms)
  tab.set_gpu_drawing(false)
}

// Where a place in the world is in the first view of `open_world`. Once the camera has moved, ask a
// twin.
pub fn pixel_of(place: Vec2) -> Vec2 { place / 2 }

pub fn color_of(tab: BrowserTab, place: Vec2) -> TestColor {
  pixel = pixel_of(place)
  tab.color_at(css("canvas"), pixel.x, pixel.y)
}

pub fn brightness(color: TestColor) -> Int { max(color.r, max(color.g, color.b)) }

// The dye that shows most in a small square, since ants have highlights and leave gaps.
pub fn dye_near(tab: BrowserTab, center: Vec2, radius: F32) -> Dye? {
  var seen = List<Dye>()
  for k in 0..49 {
    at = center + vec2(F32(k % 7 - 3), F32(k / 7 - 3)) * (radius / 3)
    if dye_of(color_of(tab, at)) is some(dye) { seen.push(dye) }
  }

  seen.max_by(dye => seen.count(other => other == dye))
}

// Which dye a pixel plainly shows, if any.
pub fn dye_of(color: TestColor) -> Dye? {
  (r, g, b) = (color.r, color.g, color.b)
  if brightness(color) < 150 { return none }
  if r > g + 70 and b > g { return :rose }
  if r > g > b + 50 and g * 3 > r * 2 { return :gold }
  if b > r + 70 and b > g > r { return :blue }
  none
}

// This clicks whatever is on top at a point of the window.
pub fn click_at(tab: BrowserTab, pixel: Vec2) {
  tab.point_at(css("main"), pixel.x, pixel.y)
  tab.pointer_down()
  tab.pointer_up()
}

// And this touches it, without scrolling anything into view.
pub fn touch_at(tab: BrowserTab, pixel: Vec2) {
  tab.finger_down(css("main"), pixel.x, pixel.y)
  tab.finger_up()
}

pub fn drag(tab: BrowserTab, from: Vec2, to: Vec2) {
  tab.point_at(css("main"), from.x, from.y)
  tab.pointer_down()
  tab.point_at(css("main"), to.x, to.y)
  tab.pointer_up()
}

pub fn middle_of(box: BoundingBox) -> Vec2 {
  vec2(F32(box.x + box.width / 2), F32(box.y + box.height / 2))
}

pub fn is_within(box: BoundingBox, outer: BoundingBox) -> Bool {
  outer.x <= box.x
    and box.x + box.width <= outer.x + outer.width
    and outer.y <= box.y
    and box.y + box.height <= outer.y + outer.height
}

pub fn number_in(tab: BrowserTab, selector: Str) -> Int {
  tab.texts(css(selector))[0].to_int() else panic("it isn't a number")
}

// The numbers in the table of drops, a row for each dye.
pub fn counted(tab: BrowserTab) -> List<List<Int>> {
  tab.click("Count every drop")
  cells = tab.texts(css("tbody td")).filter_map(text => text.replace(",", "").to_int())
  tab.click("Close")
  expect cells.size == 15
  List.filled_by(3, row => cells[row * 5..row * 5 + 5].map(n => n))
}
