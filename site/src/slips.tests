// Tests that the page does what it's asked once, and nothing that it isn't asked.
import shading { vec2 }
import test_tabs { BrowserTab, css, wait }
import ./looking { click_at, counted, middle_of, open_window, open_world }

with test_tabs

fn hold(tab: BrowserTab, key: Str, repeats: Int) {
  tab.key_down(key)
  for _ in 0..repeats { tab.key_repeat(key) }
  tab.key_up(key)
}

fn gold_poured(tab: BrowserTab) -> Int { counted(tab)[1][0] }

test "a held D pours one drip, and each new press pours another" {
  set_time_limit(5m)
  tab = open_world()
  wait(200ms)
  hold(tab, "d", 10)
  wait(1s)
  expect gold_poured(tab) == 19_634
  for _ in 0..2 { tab.press("d") }
  wait(1s)
  expect gold_poured(tab) == 22_034
}

test "a held C opens one chamber, and so does a held Enter on Add a crowd" {
  set_time_limit(5m)
  tab = open_world()
  wait(200ms)
  tab.focus("Add a crowd")
  hold(tab, each("c", "enter"), 5)
  for _ in 0..5 {
    wait(100ms)
    expect tab.is_enabled("Add a crowd")
    tab.press("c")
  }

  wait(100ms)
  expect tab.is_disabled("Add a crowd")
}

test "a held P leaves the colony paused" {
  set_time_limit(5m)
  tab = open_world()
  wait(200ms)
  hold(tab, "p", 1)
  wait(200ms)
  expect tab.attribute("Pause", "aria-pressed") == "true"
}

test "a held arrow keeps moving the picture, and a held + or − keeps zooming it" {
  set_time_limit(5m)
  tab = open_world()
  wait(200ms)

  // A trace's labels move with the picture.
  for key in ["t", "d"] { tab.press(key) }
  wait(2s)
  for _ in 0..2 { tab.click("Zoom in") }
  tab.focus(css("canvas"))
  for key in ["left", "+", "-"] {
    tab.key_down(key)
    for _ in 0..2 {
      wait(100ms)
      before = tab.bounding_boxes(css(".tallies li"))[0].x
      tab.key_repeat(key)
      wait(100ms)
      expect (tab.bounding_boxes(css(".tallies li"))[0].x - before).abs() > 50
    }

    tab.key_up(key)
  }
}

test "a click on the chart pours nothing, and one on the title or the request to pour does" {
  set_time_limit(5m)
  tab = open_window(1280, 800, :mouse)
  wait(200ms)
  click_at(tab, vec2(1160, 60))
  wait(1s)
  expect gold_poured(tab) == 18_434 and tab.is_disabled("Take back my last drip")

  tab.press("t")
  wait(100ms)
  click_at(tab, vec2(640, 20))
  wait(1200ms)
  expect gold_poured(tab) == 19_634 and tab.texts(css(".trace h2")) == ["Gold offering"]

  click_at(tab, vec2(60, 25))
  wait(1s)
  expect gold_poured(tab) == 20_834
}

data Outcome { screen: Text, drops: List<List<Int>> }

// What the page says a second later. It closes any dialog, to count the drops.
fn outcome(tab: BrowserTab) -> Outcome {
  wait(1s)
  screen = tab.screen()
  if tab.count(css("dialog")) > 0 { tab.press("escape") }
  Outcome { screen, drops: counted(tab) }
}

// The keys come from the help, so a new shortcut is tried too.
fn outcomes_of_shortcuts(repeats: Int) -> List<Outcome> {
  tab = open_world()
  wait(200ms)
  tab.click("How it works")
  keys = tab.texts(css("dialog kbd")).map(key => key.lower_ascii().replace("esc", "escape"))
  tab.click("Close")
  expect keys.has("d") and keys.has("c") and keys.has("escape")

  outcomes = keys.map(key => {
    hold(tab, key, repeats)
    outcome(tab)
  })

  tab.close()
  outcomes
}

test "any shortcut that's held does just what one press does" {
  set_time_limit(20m)
  expect outcomes_of_shortcuts(3) == outcomes_of_shortcuts(0)
}

test "a click on any panel does nothing to the world behind it" {
  set_time_limit(5m)
  (width, height) = each((1280, 800), (390, 780), (667, 375))
  tab = open_window(width, height, :mouse)
  wait(200ms)
  for key in ["t", "d", "f"] { tab.press(key) }
  wait(2s)
  for key in ["p", "1"] { tab.press(key) }
  before = outcome(tab)

  // There's no control this near a panel's side. A click that went through would pour rose, follow
  // another ant or let this one go.
  panels = tab.bounding_boxes(css(".panel"))
  expect panels.size == 4
  for panel in panels { click_at(tab, vec2(F32(panel.x) + 2, middle_of(panel).y)) }
  expect outcome(tab) == before
}
