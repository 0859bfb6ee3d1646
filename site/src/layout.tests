// Tests that the controls and the panels fit the window, with a finger as well as a mouse.
import random { Rng }
import test_tabs { BoundingBox, BrowserTab, becomes_true, css, wait }
import ./looking { Pointer, click_at, is_within, middle_of, open_window, pixel_of, touch_at }
import ./twin { Twin }

with test_tabs

const controls = ".toolbar button, .toolbar label, .zoom button"

// Says what's out of the window or on top of something else, among the things that a selector
// finds.
fn misfits(tab: BrowserTab, selector: Str) -> List<Text> {
  (window, boxes) = (tab.bounding_box(css("main")), tab.bounding_boxes(css(selector)))
  var found = List<Text>()
  for k, box in boxes {
    what = "at {window.width} by {window.height}, the box at ({box.x}, {box.y})"
    if not is_within(box, window) { found.push("{what} leaves the window") }
    if boxes[..k].any(other => other.overlaps(box)) { found.push("{what} overlaps another") }
  }

  found
}

test "on a tablet or a phone on its side, a finger can reach the last buttons" {
  set_time_limit(5m)
  (width, height) = each(
    (568, 320),
    (740, 360),
    (844, 390),
    (915, 412),
    (768, 1024),
    (820, 1180),
    (1024, 768),
    (1280, 800),
  )

  tab = open_window(width, height, :finger)
  wait(200ms)
  expect misfits(tab, controls) == []

  tab.tap("Blue syrup")
  wait(200ms)
  tab.tap("Count every drop")
  expect tab.texts(css("dialog h2")) == ["Every drop"]
  tab.tap("Close")
  tab.tap("How it works")
  expect tab.attribute("Blue syrup", "aria-pressed") == "true"
  tab.tap("Start a new colony")
  wait(200ms)
  expect tab.count(css("dialog")) == 0 and tab.attribute("Gold syrup", "aria-pressed") == "true"
}

test "at any width, the controls are in the window and apart, and tall enough for a finger" {
  set_time_limit(10m)
  pointer = each(Pointer.mouse, :finger)
  tab = open_window(320, 568, pointer)
  wait(200ms)
  for width in 320..=1440 by 10 {
    tab.resize(width, if width < 568 { 568 } else { 320 })
    expect misfits(tab, controls) == []
    expect misfits(tab, ".panel, .zoom button") == []

    toolbar = tab.bounding_box(css(".toolbar"))
    for button in tab.bounding_boxes(css(".toolbar button")) {
      expect is_within(button, toolbar) and button.width >= 24
      expect pointer == :mouse or button.height >= 44
    }
  }
}

// The camera keeps a followed ant in the middle, or 35% of the way down a tall window.
fn box_of_ant(tab: BrowserTab, radius: F64) -> BoundingBox {
  window = tab.bounding_box(css("main"))
  down = if window.height > window.width { 0.35 } else { 0.5 }
  BoundingBox {
    x: window.width / 2 - radius,
    y: window.height * down - radius,
    width: radius * 2,
    height: radius * 2,
  }
}

// Close up, a full worker's belly ends this many pixels behind her middle.
const worker_radius = 40.0

// Pauses, and taps one in the first view who has no other caste near her.
fn follow_a_worker(tab: BrowserTab) {
  var twin = Twin()
  twin.catch_up(tab)
  ants = twin.session.colony.ants
  others = ants.filter(ant => ant.caste != :worker)
  worker = ants.first_where(ant => {
    ant.home == 2 and others.all(other => (other.body.at - ant.body.at).length() > 15)
  }) else panic("there's no such worker")

  click_at(tab, pixel_of(worker.body.at))
  wait(200ms)
  expect tab.texts(css(".ant-card h2")) == ["Worker"]
}

// Scrolls the card until something in it shows, and says whether it ever does.
fn can_scroll_to(tab: BrowserTab, target: Str) -> Bool {
  card = tab.bounding_box(css(".ant-card"))
  box = tab.bounding_box(target)
  tab.scroll_by(css(".ant-card"), 0, box.y + box.height / 2 - (card.y + card.height / 2))
  becomes_true(1s, () => is_within(tab.bounding_box(target), card))
}

test "on a phone, a worker's card is clear of the toolbar and of her, and shows her load" {
  set_time_limit(5m)
  trace = each("none", "folded", "unfolded")
  tab = open_window(800, 500, :finger)
  wait(200ms)
  follow_a_worker(tab)
  if trace != "none" {
    for key in ["t", "d", "p"] { tab.press(key) }
    wait(2s)
    tab.press("p")
    expect tab.is_visible("Details")
  }

  if trace == "unfolded" { tab.tap("Details") }
  for (width, height) in [(390, 780), (320, 568), (375, 667), (430, 932), (667, 375)] {
    tab.resize(width, height)
    wait(100ms)
    card = tab.bounding_box(css(".ant-card"))
    expect misfits(tab, ".panel") == []
    expect not card.overlaps(box_of_ant(tab, worker_radius))
    for part in [css(".gauge"), css(".holding")] {
      expect is_within(tab.bounding_box(part), card)
        or (trace != "none" and can_scroll_to(tab, part))
    }
  }
}

test "on a phone, a tap on the middle of Follow another follows another drop" {
  set_time_limit(20m)
  tab = open_window(390, 780, :finger)
  wait(200ms)
  tab.tap("Follow a drop")
  tab.press("s")
  expect becomes_true(2m, () => tab.is_visible("Follow another"))

  touch_at(tab, middle_of(tab.bounding_box("Follow another")))
  wait(200ms)
  expect tab.has_text(css(".story"), "1 mouth so far")
  expect tab.attribute("Gold syrup", "aria-pressed") == "true"
}

// The smallest windows, those on each side of where the layout changes, and a few more at random.
fn awkward_windows(edit rng: Rng) -> List<(Int, Int)> {
  upright: List<(Int, Int)> = [
    (320, 568), (480, 568), (567, 568), (568, 569), (699, 700), (700, 701),
  ]
  sideways: List<(Int, Int)> = [(568, 320), (699, 320), (700, 320), (840, 320), (568, 568)]
  large: List<(Int, Int)> = [(1100, 559), (1100, 560), (1220, 560), (1400, 320), (1400, 560)]
  var windows = upright + sideways + large
  for _ in 0..2 {
    (long, short) = (rng.between(568, 1400), rng.between(320, 900))
    windows.extend([(long, short), (short, long)])
  }

  windows
}

fn expect_panels_to_fit(tab: BrowserTab, edit rng: Rng) {
  for (width, height) in awkward_windows(edit rng) {
    tab.resize(width, height)
    expect misfits(tab, ".panel, .title, .zoom button") == []

    // The card may scroll, so long as there's room in it for a whole button.
    card = tab.bounding_box(css(".ant-card"))
    expect is_within(tab.bounding_box("Stop following"), card)
    expect not card.overlaps(box_of_ant(tab, worker_radius))
  }
}

test "whichever panels are open, with a finger or a mouse, none covers another or a control" {
  set_time_limit(10m)
  var rng = random.new(1)
  tab = open_window(800, 500, each(Pointer.mouse, :finger))
  wait(5s)

  // The card is at its tallest with a forager's meetings and a drop's story.
  tab.press("f")
  expect becomes_true(10s, () => tab.count(css(".meetings")) == 1)
  tab.press("p")
  expect_panels_to_fit(tab, edit rng)

  tab.press("t")
  wait(100ms)
  expect_panels_to_fit(tab, edit rng)

  for key in ["d", "p"] { tab.press(key) }
  wait(1200ms)
  tab.press("p")
  expect tab.count(css(".meetings")) == 1 and tab.count(css(".trace .details")) == 1
  expect_panels_to_fit(tab, edit rng)

  // The trace is folded and then unfolded, each time with and without a request for another.
  tab.press("t")
  wait(100ms)
  expect_panels_to_fit(tab, edit rng)
  tab.resize(800, 500)
  tab.click("Details")
  expect_panels_to_fit(tab, edit rng)
  tab.press("t")
  wait(100ms)
  expect_panels_to_fit(tab, edit rng)
}

test "the zoom buttons show from 700 pixels wide" {
  set_time_limit(5m)
  tab = open_window(700, 500, :mouse)
  wait(200ms)
  expect tab.is_visible("Zoom in")
  tab.resize(699, 500)
  expect not tab.is_visible("Zoom in")
}

test "the chart's width and the toolbar's height suit a desktop, a small window and a phone" {
  set_time_limit(5m)
  (width, height, pointer, chart_width, toolbar_height) = each(
    (1280, 800, Pointer.mouse, 208.0, 44.0),
    (1024, 768, Pointer.mouse, 270.0, 44.0),
    (915, 412, Pointer.finger, 196.0, 56.0),
    (390, 780, Pointer.finger, 366.0, 104.0),
  )

  tab = open_window(width, height, pointer)
  wait(200ms)
  expect tab.bounding_box(css(".pulse")).width.round() == chart_width
  expect tab.bounding_box(css(".toolbar")).height == toolbar_height
}
