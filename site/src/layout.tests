// Tests that the controls and the panels fit the window, with a finger as well as a mouse.
import test_tabs { BoundingBox, BrowserTab, css, wait }
import ./looking { Pointer, open_window }

with test_tabs

const controls = ".toolbar button, .toolbar label, .zoom button"

fn is_within(box: BoundingBox, outer: BoundingBox) -> Bool {
  outer.x <= box.x
    and box.x + box.width <= outer.x + outer.width
    and outer.y <= box.y
    and box.y + box.height <= outer.y + outer.height
}

// Says what's out of the window or on top of something else, among the things that a selector
// finds.
fn misfits(tab: BrowserTab, selector: Str) -> List<Text> {
  (window, boxes) = (tab.bounding_box(css("main")), tab.bounding_boxes(css(selector)))
  var found = List<Text>()
  for k, box in boxes {
    what = "at {window.width} by {window.height}, the box at ({box.x}, {box.y})"
    if not is_within(box, window) { found.push("{what} leaves the window") }
    if boxes[..k].any(other => other.overlaps(box)) { found.push("{what} overlaps another") }
  }

  found
}

test "on a tablet or a phone on its side, a finger can reach the last buttons" {
  set_time_limit(5m)
  (width, height) = each(
    (568, 320),
    (740, 360),
    (844, 390),
    (915, 412),
    (768, 1024),
    (820, 1180),
    (1024, 768),
    (1280, 800),
  )

  tab = open_window(width, height, :finger)
  wait(200ms)
  expect misfits(tab, controls) == []

  tab.tap("Blue syrup")
  wait(200ms)
  tab.tap("Count every drop")
  expect tab.texts(css("dialog h2")) == ["Every drop"]
  tab.tap("Close")
  tab.tap("How it works")
  expect tab.attribute("Blue syrup", "aria-pressed") == "true"
  tab.tap("Start a new colony")
  wait(200ms)
  expect tab.count(css("dialog")) == 0 and tab.attribute("Gold syrup", "aria-pressed") == "true"
}

test "at any width, the controls are in the window and apart, and tall enough for a finger" {
  set_time_limit(10m)
  pointer = each(Pointer.mouse, :finger)
  tab = open_window(320, 568, pointer)
  wait(200ms)
  for width in 320..=1440 by 10 {
    tab.resize(width, if width < 568 { 568 } else { 320 })
    expect misfits(tab, controls) == []
    expect misfits(tab, ".panel, .zoom button") == []

    toolbar = tab.bounding_box(css(".toolbar"))
    for button in tab.bounding_boxes(css(".toolbar button")) {
      expect is_within(button, toolbar) and button.width >= 24
      expect pointer == :mouse or button.height >= 44
    }
  }
}
