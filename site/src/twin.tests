// A twin is a session that the test runs beside the page's, with the same seed and the same wishes.
// It says where each thing should be in the picture.
import shading { Vec2, vec2 }
import test_tabs { BrowserTab, TestColor, css, wait }
import extra/gestures { Motion }
import ./colony/ant { Ant }
import ./looking { click_at, counted, drag, open_world, pixel_of }
import ./page/session { Session }
import ./page/session_helpers { ask, row, watch }
import ./page/viewpoint { Viewpoint }
import ./rules/drops { Dye }

const middle = vec2(400, 250)

pub type Twin { pub session: Session }

pub fn Twin.new() -> Twin { Twin { session: Session(Viewpoint(800, 500)) } }

// Pauses the page, and steps the twin until it has the same numbers as the page's table.
pub fn Twin.catch_up(edit self, tab: BrowserTab) {
  tab.press("p")
  wait(300ms)
  shown = counted(tab)
  while Dye.all.map(dye => row(@session, dye)) != shown {
    expect @session.colony.tick < 6000
    watch(edit @session, 1.0 / 30)
  }
}

// Zooms in on a place by the button and by dragging, until a unit of the world is 4 pixels.
pub fn Twin.look_at(edit self, tab: BrowserTab, place: Vec2) {
  if @session.viewpoint.can_zoom_out() { tab.click("Show all") }
  @session.grant(:zoom(0))
  for _ in 0..3 {
    tab.click("Zoom in")
    @session.grant(:zoom(2))
    @drag_to_middle(tab, place)
    wait(100ms)
  }
}

fn Twin.drag_to_middle(edit self, tab: BrowserTab, place: Vec2) {
  by = (middle - @pixel_of(place)).map(F32.round).min(middle - 5).max(vec2(5, 5) - middle)
  if by.length() < 20 { return }
  to = middle + by
  drag(tab, middle, to)
  @session.grant(:move(Motion { x: to.x, y: to.y, dx: by.x, dy: by.y, pointer_count: 1 }))
}

pub fn Twin.pixel_of(self, place: Vec2) -> Vec2 {
  (place - @session.viewpoint.camera().top_left) * @session.viewpoint.pixels_per_unit()
}

pub fn Twin.color_of(self, tab: BrowserTab, place: Vec2) -> TestColor {
  pixel = @pixel_of(place)
  tab.color_at(css("canvas"), pixel.x, pixel.y)
}

pub fn belly_of(ant: Ant, load: Int) -> Vec2 {
  ant.body.at - ant.body.facing * ant.caste.belly_offset(load)
}

// Whether no ants but these are near enough to a place to cover it.
pub fn Twin.is_clear(self, place: Vec2, except: [Int]) -> Bool {
  colony = @session.colony
  for id, ant in colony.ants {
    load = colony.drops_in(id).total()
    by_belly = (belly_of(ant, load) - place).length() < ant.caste.belly_radius(load) * 1.1 + 1.5
    by_head = (ant.body.at - place).length() < ant.caste.size * 4.5
    if (by_belly or by_head) and not except.has(id) { return false }
  }

  true
}

pub fn find_ant(twin: Twin, is_wanted: fn(Size, Ant) -> Bool) -> Size {
  for id, ant in twin.session.colony.ants {
    if is_wanted(id, ant) { return id }
  }

  panic("there's no such ant")
}

// Opens the page, and pauses it and its twin after this long.
pub fn paused_after(time: Duration) -> (BrowserTab, Twin) {
  tab = open_world()
  wait(time)
  var twin = Twin()
  twin.catch_up(tab)
  (tab, twin)
}

// Rose is traced from beside the west gate. Returns the page and its twin, paused after this long.
pub fn traced_for(time: Duration) -> (BrowserTab, Twin) {
  tab = open_world()
  var twin = Twin()
  wait(200ms)
  twin.catch_up(tab)
  for key in ["1", "t"] { tab.press(key) }
  click_at(tab, pixel_of(vec2(500, 130)))
  ask(edit twin.session, [:choose(:rose), :trace_next, :tap(250, 65)])
  tab.press("s")
  wait(time / 4)
  twin.catch_up(tab)
  (tab, twin)
}
