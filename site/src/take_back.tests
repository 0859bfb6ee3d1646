// Tests of what the page shows as a drip is taken back.
import shading { vec2 }
import test_tabs { BrowserTab, css, wait }
import ./looking {
  brightness, click_at, color_of, counted, draw_frame, dye_near, dye_of, open_world, pixel_of,
}
import ./rules/drops { Dye }

with test_tabs

const button = "Take back my last drip"

// A drip that's poured at the far left lands here, just inside the meadow.
const far_left = vec2(0, 180)
const landing = vec2(32, 180)

// Refill is turned off after its first drips, so it has a puddle of rose and one of blue.
fn open_quiet_world() -> BrowserTab {
  tab = open_world()
  wait(200ms)
  tab.click("Refill")
  tab
}

test "while it's paused, Z takes a puddle and its splash out of the picture and the count" {
  set_time_limit(5m)
  tab = open_quiet_world()
  expect tab.is_disabled(button)
  click_at(tab, pixel_of(far_left))
  wait(1s)
  tab.press("p")
  draw_frame(tab)
  expect counted(tab)[1][..2] == [19_634, 1200] and tab.is_enabled(button)
  expect dye_of(color_of(tab, landing)) == Dye.gold

  tab.press("z")
  draw_frame(tab)
  expect counted(tab)[1][..2] == [18_434, 0] and tab.is_disabled(button)
  expect tab.attribute("Pause", "aria-pressed") == "true"
  for x in 0..100 by 2 {
    grass = color_of(tab, vec2(F32(x), 180))
    expect grass.g > grass.r
  }
}

test "the button takes the blue out of a mixed puddle, which shrinks and looks rose again" {
  set_time_limit(5m)
  tab = open_quiet_world()
  for key in ["1", "3"] {
    tab.press(key)
    click_at(tab, pixel_of(far_left))
  }

  wait(2s)
  for key in ["p", "2"] { tab.press(key) }
  draw_frame(tab)

  // A puddle of 1,200 drops reaches 31 units to each side, and one of 2,400 reaches 44.
  rim = landing + vec2(38, 0)
  before = color_of(tab, landing)
  expect brightness(color_of(tab, rim)) > 120
  poured = counted(tab).map(row => row[0])

  tab.click(button)
  draw_frame(tab)
  expect dye_near(tab, landing, 6) == Dye.rose and color_of(tab, landing).b < before.b
  expect brightness(color_of(tab, rim)) < 80
  expect counted(tab).map(row => row[0]) == [poured[0], poured[1], poured[2] - 1200]
}

test "the button is enabled by each of the viewer's drips, and not by Refill's or in a new colony" {
  set_time_limit(5m)
  tab = open_world()
  wait(1s)
  expect tab.is_disabled(button)
  tab.press("d")
  wait(400ms)
  expect tab.is_enabled(button)
  if each(false, true) { tab.click(button) } else { tab.press("z") }
  wait(100ms)
  expect tab.is_disabled(button)

  // The keys still work, though the button that had the focus is disabled.
  tab.press("d")
  wait(100ms)
  expect tab.is_enabled(button)
  tab.click("How it works")
  expect tab.has_text(css("dialog"), "press the curled arrow, Take back my last drip")
  tab.click("Start a new colony")
  wait(100ms)
  expect tab.is_disabled(button)
}

test "the trace's panel closes as its drip is taken back" {
  set_time_limit(5m)
  tab = open_quiet_world()
  tab.press("t")
  click_at(tab, pixel_of(far_left))
  wait(each(400ms, 1200ms))
  expect tab.count(css(".trace")) == 1
  tab.press("z")
  wait(2s)
  expect tab.count(css(".trace, .tallies")) == 0
}
