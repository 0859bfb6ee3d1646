// Tests that the controls and the panels fit the window, with a finger as well as a mouse.
import random { Rng }
import test_tabs { BoundingBox, BrowserTab, becomes_true, css, wait }
import ./colony/land
import ./looking {
  Pointer, click_at, is_within, middle_of, open_window, open_world, pixel_of, touch_at,
}
import ./page/viewpoint { Viewpoint }
import ./twin { Twin, traced_for }

with test_tabs

const controls = ".toolbar button, .toolbar label, .zoom button"

// Close up, a full worker's belly ends this many pixels behind her middle.
const worker_radius = 40.0

// Says what's wrong with a box that should be in the window and clear of the others.
fn misfit(box: BoundingBox, window: BoundingBox, others: [BoundingBox]) -> Text? {
  what = "at {window.width} by {window.height}, the box at ({box.x}, {box.y})"
  if not is_within(box, window) { return "{what} leaves the window" }
  if others.any(other => other.overlaps(box)) { return "{what} overlaps another" }
  none
}

// The same for each of the things that a selector finds, and for any other boxes.
fn misfits(tab: BrowserTab, selector: Str, also: [BoundingBox] = []) -> List<Text> {
  (window, boxes) = (window_of(tab), tab.bounding_boxes(css(selector)) + also)
  List.filled_by(boxes.size, k => k).filter_map(k => misfit(boxes[k], window, boxes[..k]))
}

fn window_of(tab: BrowserTab) -> BoundingBox { tab.bounding_box(css("main")) }

// Resizes the window, and lets the page catch up.
fn settle_at(tab: BrowserTab, width: Int, height: Int) {
  tab.resize(width, height)
  wait(100ms)
  expect window_of(tab) == BoundingBox { x: 0, y: 0, width: F64(width), height: F64(height) }
}

// The camera keeps a followed ant in the middle, or 35% of the way down a tall window.
fn box_of_ant(tab: BrowserTab, radius: F64) -> BoundingBox {
  window = window_of(tab)
  down = if window.height > window.width { 0.35 } else { 0.5 }
  BoundingBox {
    x: window.width / 2 - radius,
    y: window.height * down - radius,
    width: radius * 2,
    height: radius * 2,
  }
}

// The card is at its tallest with a forager's meetings and a drop's story.
fn pause_at_tallest_card(tab: BrowserTab, within: Duration = 10s) {
  tab.press("f")
  expect becomes_true(within, () => tab.count(css(".meetings")) == 1)
  tab.press("p")
}

fn open_at_tallest_card(pointer: Pointer) -> BrowserTab {
  tab = open_window(800, 500, pointer)
  wait(5s)
  pause_at_tallest_card(tab)
  tab
}

test "on a tablet or a phone on its side, a finger can reach the last buttons" {
  set_time_limit(5m)
  (width, height) = each(
    (568, 320),
    (740, 360),
    (844, 390),
    (915, 412),
    (768, 1024),
    (820, 1180),
    (1024, 768),
    (1280, 800),
  )

  tab = open_window(width, height, :finger)
  wait(200ms)
  expect misfits(tab, controls) == []

  tab.tap("Blue syrup")
  wait(200ms)
  tab.tap("Count every drop")
  expect tab.texts(css("dialog h2")) == ["Every drop"]
  tab.tap("Close")
  tab.tap("How it works")
  expect tab.attribute("Blue syrup", "aria-pressed") == "true"
  tab.tap("Start a new colony")
  wait(200ms)
  expect tab.count(css("dialog")) == 0 and tab.attribute("Gold syrup", "aria-pressed") == "true"
}

test "at any width, the controls are in the window and apart, and tall enough for a finger" {
  set_time_limit(10m)
  pointer = each(Pointer.mouse, :finger)
  tab = open_window(320, 568, pointer)
  wait(200ms)
  for width in 320..=1440 by 10 {
    tab.resize(width, if width < 568 { 568 } else { 320 })
    expect misfits(tab, controls) == []
    expect misfits(tab, ".panel, .zoom button") == []

    toolbar = tab.bounding_box(css(".toolbar"))
    for button in tab.bounding_boxes(css(".toolbar button")) {
      expect is_within(button, toolbar) and button.width >= 24
      expect pointer == :mouse or button.height >= 44
    }
  }
}

test "the take-back button is in the window and clear of the rest, and Refill has a gap each side" {
  set_time_limit(5m)
  tab = open_world()
  wait(200ms)
  for key in ["t", "d", "f"] { tab.press(key) }
  wait(2s)
  for (width, height) in [(320, 568), (360, 640), (375, 667), (390, 780), (667, 375), (1280, 800)] {
    settle_at(tab, width, height)
    box = tab.bounding_box("Take back my last drip")
    others = tab.bounding_boxes(
      css(`button:not([aria-label="Take back my last drip"]), label, h1, .panel:not(.toolbar)`)
    )
    expect misfit(box, window_of(tab), others) is none and box.width >= 24

    if width < 700 {
      (blue, refill) = (tab.bounding_box("Blue syrup"), tab.bounding_box(css(".refill")))
      expect refill.x - (blue.x + blue.width) >= 6 and box.x - (refill.x + refill.width) >= 6
    }
  }
}

test "the zoom buttons show from 700 pixels wide" {
  set_time_limit(5m)
  tab = open_window(700, 500, :mouse)
  wait(200ms)
  expect tab.is_visible("Zoom in")
  tab.resize(699, 500)
  expect not tab.is_visible("Zoom in")
}

test "the chart's width and the toolbar's height suit a desktop, a small window and a phone" {
  set_time_limit(5m)
  (width, height, pointer, chart_width, toolbar_height) = each(
    (1280, 800, Pointer.mouse, 208.0, 44.0),
    (1024, 768, Pointer.mouse, 270.0, 44.0),
    (915, 412, Pointer.finger, 196.0, 56.0),
    (390, 780, Pointer.finger, 366.0, 104.0),
  )

  tab = open_window(width, height, pointer)
  wait(200ms)
  expect tab.bounding_box(css(".pulse")).width.round() == chart_width
  expect tab.bounding_box(css(".toolbar")).height == toolbar_height
}

// Pauses, and taps one in the first view who has no other caste near her.
fn follow_a_worker(tab: BrowserTab) {
  var twin = Twin()
  twin.catch_up(tab)
  ants = twin.session.colony.ants
  others = ants.filter(ant => ant.caste != :worker)
  worker = ants.first_where(ant => {
    ant.home == 2 and others.all(other => (other.body.at - ant.body.at).length() > 15)
  }) else panic("there's no such worker")

  click_at(tab, pixel_of(worker.body.at))
  wait(200ms)
  expect tab.texts(css(".ant-card h2")) == ["Worker"]
}

// Scrolls the card until something in it shows, and says whether it ever does.
fn can_scroll_to(tab: BrowserTab, target: Str) -> Bool {
  card = tab.bounding_box(css(".ant-card"))
  box = tab.bounding_box(target)
  tab.scroll_by(css(".ant-card"), 0, box.y + box.height / 2 - (card.y + card.height / 2))
  becomes_true(1s, () => is_within(tab.bounding_box(target), card))
}

test "on a phone, a worker's card is clear of the toolbar and of her, and shows her load" {
  set_time_limit(5m)
  trace = each("none", "folded", "unfolded")
  tab = open_window(800, 500, :finger)
  wait(200ms)
  follow_a_worker(tab)
  if trace != "none" {
    for key in ["t", "d", "p"] { tab.press(key) }
    wait(2s)
    tab.press("p")
    expect tab.is_visible("Details")
  }

  if trace == "unfolded" { tab.tap("Details") }
  for (width, height) in [(390, 780), (320, 568), (375, 667), (430, 932), (667, 375)] {
    settle_at(tab, width, height)
    card = tab.bounding_box(css(".ant-card"))
    expect misfits(tab, ".panel") == []
    expect not card.overlaps(box_of_ant(tab, worker_radius))
    for part in [css(".gauge"), css(".holding")] {
      expect is_within(tab.bounding_box(part), card)
        or (trace != "none" and can_scroll_to(tab, part))
    }
  }
}

test "on a phone that's on its side, the card doesn't hide the ant" {
  set_time_limit(5m)
  tab = open_at_tallest_card(:mouse)
  tab.resize(667, 320)
  wait(200ms)
  card = tab.bounding_box(css(".ant-card"))
  expect card.x + card.width < 667.0 / 2 and tab.bounding_box("Stop following").y >= 0
}

test "on a phone, a tap on the middle of Follow another follows another drop" {
  set_time_limit(20m)
  tab = open_window(390, 780, :finger)
  wait(200ms)
  tab.tap("Follow a drop")
  tab.press("s")
  expect becomes_true(2m, () => tab.is_visible("Follow another"))

  touch_at(tab, middle_of(tab.bounding_box("Follow another")))
  wait(200ms)
  expect tab.has_text(css(".story"), "1 mouth so far")
  expect tab.attribute("Gold syrup", "aria-pressed") == "true"
}

// The smallest windows, those on each side of where the layout changes, and a few more at random.
fn awkward_windows(edit rng: Rng) -> List<(Int, Int)> {
  upright: List<(Int, Int)> = [
    (320, 568), (480, 568), (567, 568), (568, 569), (699, 700), (700, 701),
  ]
  sideways: List<(Int, Int)> = [(568, 320), (699, 320), (700, 320), (840, 320), (568, 568)]
  large: List<(Int, Int)> = [(1100, 559), (1100, 560), (1220, 560), (1400, 320), (1400, 560)]
  var windows = upright + sideways + large
  for _ in 0..2 {
    (long, short) = (rng.between(568, 1400), rng.between(320, 900))
    windows.extend([(long, short), (short, long)])
  }

  windows
}

fn expect_panels_to_fit(tab: BrowserTab, edit rng: Rng) {
  for (width, height) in awkward_windows(edit rng) {
    tab.resize(width, height)
    expect misfits(tab, ".panel, .title, .zoom button") == []

    // The card may scroll, so long as there's room in it for a whole button.
    card = tab.bounding_box(css(".ant-card"))
    expect is_within(tab.bounding_box("Stop following"), card)
    expect not card.overlaps(box_of_ant(tab, worker_radius))
  }
}

test "whichever panels are open, with a finger or a mouse, none covers another or a control" {
  set_time_limit(10m)
  var rng = random.new(1)
  tab = open_at_tallest_card(each(Pointer.mouse, :finger))
  expect_panels_to_fit(tab, edit rng)

  tab.press("t")
  wait(100ms)
  expect_panels_to_fit(tab, edit rng)

  for key in ["d", "p"] { tab.press(key) }
  wait(1200ms)
  tab.press("p")
  expect tab.count(css(".meetings")) == 1 and tab.count(css(".trace .details")) == 1
  expect_panels_to_fit(tab, edit rng)

  // The trace is folded and then unfolded, each time with and without a request for another.
  tab.press("t")
  wait(100ms)
  expect_panels_to_fit(tab, edit rng)
  tab.resize(800, 500)
  tab.click("Details")
  expect_panels_to_fit(tab, edit rng)
  tab.press("t")
  wait(100ms)
  expect_panels_to_fit(tab, edit rng)
}

// Each width with each height, apart from those that are smaller both ways than any phone.
fn window_shapes(widths: [Int], heights: [Int]) -> List<(Int, Int)> {
  widths
    .flat_map(width => heights.map(height => (width, height)))
    .filter(((width, height)) => max(width, height) >= 500)
}

// No panel, and nothing else over the picture, may cover the middle of the followed ant.
fn misfits_around_ant(tab: BrowserTab) -> List<Text> {
  misfits(tab, ".panel, h1, .zoom button", also: [box_of_ant(tab, 25)])
}

test "in a window of any shape, the panels fit, and keep clear of each other and of the ant" {
  set_time_limit(5m)
  tab = open_at_tallest_card(:mouse)
  widths = [320, 360, 480, 568, 699, 700, 800, 1024]
  for (width, height) in window_shapes(widths, [320, 400, 500, 568, 640, 700]) {
    settle_at(tab, width, height)
    expect misfits_around_ant(tab) == []
  }
}

test "in a window of any shape, the trace keeps clear of the other panels and the followed ant" {
  set_time_limit(10m)
  (tab, _) = traced_for(8s)
  tab.press("p")
  pause_at_tallest_card(tab, within: 20s)
  if each(false, true) { tab.click("Details") }
  widths = [320, 360, 568, 699, 700, 760, 900, 1000, 1100, 1220]
  for (width, height) in window_shapes(widths, [320, 400, 500, 560, 700]) {
    settle_at(tab, width, height)
    expect misfits_around_ant(tab) == [] and not tab.overflows_horizontally(css(".trace"))
  }
}

test "on a phone the panel keeps to the sky, though on its side it has to be folded for that" {
  set_time_limit(5m)
  (tab, _) = traced_for(2s)
  for (width, height, is_unfolded) in [(667, 375, false), (375, 667, false), (375, 667, true)] {
    tab.resize(width, height)
    if is_unfolded { tab.click("Details") }
    wait(100ms)
    expect tab.is_visible("In puddles") == is_unfolded
    panel = tab.bounding_box(css(".trace"))
    var viewpoint = Viewpoint(F64(width), F64(height))
    viewpoint.resize(F64(width), F64(height), toolbar_top: tab.bounding_box(css(".toolbar")).y)
    foot = viewpoint.place_under(0, panel.y + panel.height)
    expect foot.y < land.horizon
  }
}

test "on a desktop, the curve is as far from the panel's bottom as the text is from its side" {
  set_time_limit(5m)
  (tab, _) = traced_for(2s)
  tab.resize(1280, 800)
  wait(100ms)
  (panel, curve) = (tab.bounding_box(css(".trace")), tab.bounding_box(css(".reach svg")))
  margin = tab.bounding_box(css(".whereabouts")).x - panel.x
  expect panel.y + panel.height - (curve.y + curve.height) == margin
}

// Refill's drips land 290 to 450 units from either edge of the world, and are 24 across.
fn paths_of_pipettes(width: F64, height: F64) -> List<BoundingBox> {
  scale = min(width / 1600, height / 1000)
  [278.0, 1138.0].map(left => BoundingBox {
    x: width / 2 + (left - 800) * scale,
    y: 0,
    width: 184 * scale,
    height: height / 2 - 307 * scale,
  })
}

test "on a desktop, Refill's pipettes come down clear of the title and the chart" {
  set_time_limit(5m)
  tab = open_world()
  for (width, height) in [(1280, 800), (1366, 768), (1440, 900), (1920, 1080)] {
    tab.resize(width, height)
    wait(200ms)
    boxes = tab.bounding_boxes(css(".title, h1, .pulse"))
    expect boxes.size == 3
    for path in paths_of_pipettes(F64(width), F64(height)) {
      expect not boxes.any(box => box.overlaps(path))
    }
  }
}

test "on a phone, each dialog opens at its top" {
  set_time_limit(5m)
  tab = open_world()
  tab.resize(375, 553)
  wait(200ms)
  for label in ["How it works", "Count every drop"] {
    tab.click(label)
    expect tab.bounding_box(css("dialog h2")).y > tab.bounding_box(css("dialog")).y
    tab.press("escape")
  }
}
