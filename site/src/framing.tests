// Tests of which part of the world the page shows, as the viewer drags, zooms or asks to see it
// all.
import shading { Vec2, vec2 }
import test_tabs { BoundingBox, BrowserTab, css, wait }
import ./colony/land
import ./colony/nest
import ./looking {
  Pointer, click_at, drag, draw_frame, dye_near, is_within, open_window, open_world, touch_at,
}
import ./page/tallies { place_of }
import ./rules/drops { Dye }

with test_tabs

// Her middle, and how far her body reaches to the side and her legs above and below it.
const queen = vec2(813, 860)
const queen_reach = vec2(42, 20)
const gate_reach = vec2(nest.tunnel_radius, nest.tunnel_radius)

// A trace's labels move with the picture, so they tell where the page has put the world.
fn open_labeled(width: Int, height: Int, pointer: Pointer) -> BrowserTab {
  tab = open_window(width, height, pointer)
  wait(200ms)
  for key in ["t", "d"] { tab.press(key) }
  wait(1200ms)
  tab.press("p")
  tab
}

// `origin` is the pixel at the world's top left corner, and `scale` is the pixels to a unit.
data Picture { origin: Vec2, scale: F32 }

fn Picture.of(tab: BrowserTab) -> Picture {
  feet = tab.bounding_boxes(css(".tallies li"))
    .map(box => { vec2(F32(box.x + box.width / 2), F32(box.y + box.height)) })

  scale = (feet[4].x - feet[3].x) / (place_of(4).x - place_of(3).x)
  Picture { origin: feet[3] - place_of(3) * scale, scale }
}

fn Picture.pixel_of(self, place: Vec2) -> Vec2 { @origin + place * @scale }

fn Picture.box_around(self, place: Vec2, reach: Vec2) -> BoundingBox {
  (corner, size) = (@pixel_of(place - reach), reach * (2 * @scale))
  BoundingBox { x: corner.x, y: corner.y, width: size.x, height: size.y }
}

// Names any of the queen and the gates that's out of the window, or under the toolbar or the chart.
fn hidden_landmarks(tab: BrowserTab) -> List<Text> {
  (picture, window) = (Picture.of(tab), tab.bounding_box(css("main")))
  panels = tab.bounding_boxes(css(".toolbar, .pulse"))
  landmarks = [
    ("the queen", picture.box_around(queen, queen_reach)),
    ("the west gate", picture.box_around(nest.tunnels[0].path[0], gate_reach)),
    ("the east gate", picture.box_around(nest.tunnels[1].path[0], gate_reach)),
  ]

  landmarks.filter_map(((name, box)) => {
    is_clear = is_within(box, window) and not panels.any(panel => panel.overlaps(box))
    if is_clear { none } else { some("{name}, at {window.width} by {window.height}") }
  })
}

fn pinch_all_the_way_out(tab: BrowserTab) {
  for _ in 0..2 {
    tab.finger_down(css("canvas"), 100, 150)
    tab.finger_down(css("canvas"), 400, 150, finger: 2)
    tab.finger_move(css("canvas"), 130, 150, finger: 2)
    for finger in [1, 2] { tab.finger_up(finger: finger) }
  }

  wait(200ms)
}

test "after zooming out from the queen, Show all is only gray once the whole world shows" {
  set_time_limit(5m)
  tab = open_labeled(1280, 800, :mouse)
  click_at(tab, vec2(650, 686))
  wait(3s)
  expect tab.texts(css(".ant-card h2")) == ["Queen"]
  for _ in 0..3 {
    tab.click("Zoom out")
    wait(200ms)
  }

  wait(2s)
  if tab.is_enabled("Show all") { tab.click("Show all") }
  wait(200ms)
  picture = Picture.of(tab)
  expect picture.origin.length() < 1
  expect (picture.pixel_of(vec2(land.width, land.height)) - vec2(1280, 800)).length() < 1
  expect tab.is_disabled("Show all")
}

test "on a phone on its side, the queen and the gates are clear at first and all the way out" {
  set_time_limit(5m)
  (width, height) = each((667, 375), (740, 360), (844, 390), (915, 412))
  tab = open_labeled(width, height, :finger)
  expect hidden_landmarks(tab) == []

  touch_at(tab, Picture.of(tab).pixel_of(queen))
  wait(2s)
  expect tab.texts(css(".ant-card h2")) == ["Queen"]

  // A drag keeps the camera where it is as she's let go.
  tab.finger_down(css("canvas"), 400, 150)
  tab.finger_move(css("canvas"), 400, 200)
  tab.finger_up()
  tab.tap("Stop following")
  wait(1s)
  expect hidden_landmarks(tab) != []
  pinch_all_the_way_out(tab)
  expect hidden_landmarks(tab) == []
}

test "in any window that's wider than tall, the queen and the gates are clear all the way out" {
  set_time_limit(10m)
  tab = open_labeled(800, 500, each(Pointer.mouse, :finger))
  for width in [568, 640, 699, 700, 780, 932, 1100, 1400] {
    for height in [320, 375, 430, 460, 500, 540, 560, 690] {
      if height > width { continue }
      tab.resize(width, height)
      wait(100ms)
      expect hidden_landmarks(tab) == []
    }
  }
}

// How many pixels a drag with the mouse moves the picture.
fn moved_by_drag(tab: BrowserTab, from: Vec2, to: Vec2) -> Vec2 {
  before = Picture.of(tab)
  drag(tab, from, to)
  wait(200ms)
  (Picture.of(tab).origin - before.origin).map(F32.round)
}

test "a drag moves the picture as far as the mouse goes, unless it starts on the chart" {
  set_time_limit(5m)
  tab = open_labeled(1280, 800, :mouse)
  tab.click("Zoom in")
  wait(200ms)
  expect moved_by_drag(tab, vec2(1160, 60), vec2(1000, 300)) == vec2(0, 0)
  expect moved_by_drag(tab, vec2(1160, 200), vec2(1000, 300)) == vec2(-160, 100)
}

test "zooming in and dragging show the nursery close up" {
  set_time_limit(5m)
  tab = open_world()
  wait(200ms)
  expect tab.is_disabled("Zoom out")
  tab.click("Zoom in")
  drag(tab, vec2(400, 400), vec2(400, 150))
  draw_frame(tab)

  // The window now shows the world from (400, 500) to (1200, 1000), at twice the size.
  in_picture = (nest.chambers[7].center - vec2(400, 500)) * 2
  expect dye_near(tab, in_picture, 48) == Dye.gold
  expect tab.is_enabled("Zoom out")
}
