// Tests of what the page shows as a drip is taken back.
import shading { vec2 }
import test_tabs { css, wait }
import ./looking { click_at, open_quiet_world, open_world, pixel_of }

with test_tabs

const button = "Take back my last drip"

test "the button is enabled by each of the viewer's drips, and not by Refill's or in a new colony" {
  set_time_limit(5m)
  tab = open_world()
  wait(1s)
  expect tab.is_disabled(button)
  tab.press("d")
  wait(400ms)
  expect tab.is_enabled(button)
  if each(false, true) { tab.click(button) } else { tab.press("z") }
  wait(100ms)
  expect tab.is_disabled(button)

  // The keys still work, though the button that had the focus is disabled.
  tab.press("d")
  wait(100ms)
  expect tab.is_enabled(button)
  tab.click("How it works")
  expect tab.has_text(css("dialog"), "press the curled arrow, Take back my last drip")
  tab.click("Start a new colony")
  wait(100ms)
  expect tab.is_disabled(button)
}

test "the trace's panel closes as its drip is taken back" {
  set_time_limit(5m)
  tab = open_quiet_world()
  tab.press("t")
  click_at(tab, pixel_of(vec2(0, 180)))
  wait(each(400ms, 1200ms))
  expect tab.count(css(".trace")) == 1
  tab.press("z")
  wait(2s)
  expect tab.count(css(".trace, .tallies")) == 0
}
