// Tests that a key or a click does what it's asked once, and nothing that it isn't asked.
import shading { Vec2, vec2 }
import test_tabs { BrowserTab, css, wait }
import ./colony/ant { Ant }
import ./colony/caste { Caste }
import ./looking { click_at, counted, middle_of, open_window, open_world }
import ./twin { belly_of, paused_after }

with test_tabs

test "the keys choose a syrup, follow a drop, pause, and open the help" {
  set_time_limit(5m)
  tab = open_world()
  wait(200ms)
  expect tab.texts(css("h1")) == ["Feeding the Unexpected Crowd"]
  for key in ["3", "f", "p"] { tab.press(key) }
  wait(200ms)
  expect tab.attribute("Blue syrup", "aria-pressed") == "true"
  expect tab.attribute("Pause", "aria-pressed") == "true"
  expect tab.count(css(".story")) == 1

  tab.press("?")
  expect tab.has_text(css("dialog"), "Nobody knows how hungry the colony is.")
  tab.click("Start a new colony")
  wait(200ms)
  expect tab.count(css(".story")) == 0 and tab.attribute("Pause", "aria-pressed") == "false"
}

// Zooms all the way in, where an arrow key moves 80 by 50 pixels at 9 to the unit, and steers to a
// place.
fn steer_by_keys(tab: BrowserTab, place: Vec2) {
  tab.press_in(css("canvas"), "0")
  for _ in 0..5 { tab.press_in("Zoom in", "enter") }
  steps = ((place - vec2(800, 500)) * 9 / vec2(80, 50)).map(F32.round)
  for (count, keys) in [(steps.x, ("left", "right")), (steps.y, ("up", "down"))] {
    for _ in 0..count.abs().to_int_clamped() {
      tab.press_in(css("canvas"), if count < 0 { keys.0 } else { keys.1 })
    }
  }
}

test "the queen can be followed with the keyboard alone" {
  set_time_limit(5m)
  tab = open_world()
  wait(200ms)
  steer_by_keys(tab, vec2(792, 856))
  tab.press("a")
  wait(200ms)
  expect tab.texts(css(".ant-card h2")) == ["Queen"]
}

// How far an ant is from the nearest one of another caste.
fn elbow_room(ant: Ant, ants: [Ant]) -> F32 {
  ants
      .filter(other => other.caste != ant.caste)
      .map(other => (other.body.at - ant.body.at).length())
      .min()
    else 0
}

test "the keyboard can choose an ant of any caste, as a tap can" {
  set_time_limit(5m)
  (tab, twin) = paused_after(1s)
  colony = twin.session.colony
  for caste in Caste.all {
    // An arrow key's step is about an ant's length, so this aims at one who stands apart.
    ants = colony.ants.filter(ant => ant.caste == caste)
    ant = ants[..min(ants.size, 60)].max_by(ant => elbow_room(ant, colony.ants).to_int_clamped())
      else panic("there's no such ant")
    steer_by_keys(tab, belly_of(ant, colony.ledger.vessels[ant.belly].load()))
    tab.press("a")
    wait(200ms)
    expect tab.texts(css(".ant-card h2")) == [caste.label]
  }
}

fn hold(tab: BrowserTab, key: Str, repeats: Int) {
  tab.key_down(key)
  for _ in 0..repeats { tab.key_repeat(key) }
  tab.key_up(key)
}

fn gold_poured(tab: BrowserTab) -> Int { counted(tab)[1][0] }

test "a held D pours one drip, and each new press pours another" {
  set_time_limit(5m)
  tab = open_world()
  wait(200ms)
  hold(tab, "d", 10)
  wait(1s)
  expect gold_poured(tab) == 19_634
  for _ in 0..2 { tab.press("d") }
  wait(1s)
  expect gold_poured(tab) == 22_034
}

test "a held C opens one chamber, and so does a held Enter on Add a crowd" {
  set_time_limit(5m)
  tab = open_world()
  wait(200ms)
  tab.focus("Add a crowd")
  hold(tab, each("c", "enter"), 5)
  for _ in 0..5 {
    wait(100ms)
    expect tab.is_enabled("Add a crowd")
    tab.press("c")
  }

  wait(100ms)
  expect tab.is_disabled("Add a crowd")
}

test "a held P leaves the colony paused" {
  set_time_limit(5m)
  tab = open_world()
  wait(200ms)
  hold(tab, "p", 1)
  wait(200ms)
  expect tab.attribute("Pause", "aria-pressed") == "true"
}

test "a held arrow keeps moving the picture, and a held + or − keeps zooming it" {
  set_time_limit(5m)
  tab = open_world()
  wait(200ms)

  // A trace's labels move with the picture.
  for key in ["t", "d"] { tab.press(key) }
  wait(2s)
  for _ in 0..2 { tab.click("Zoom in") }
  tab.focus(css("canvas"))
  for key in ["left", "+", "-"] {
    tab.key_down(key)
    for _ in 0..2 {
      wait(100ms)
      before = tab.bounding_boxes(css(".tallies li"))[0].x
      tab.key_repeat(key)
      wait(100ms)
      expect (tab.bounding_boxes(css(".tallies li"))[0].x - before).abs() > 50
    }

    tab.key_up(key)
  }
}

test "a click on the chart pours nothing, and one on the title or the request to pour does" {
  set_time_limit(5m)
  tab = open_window(1280, 800, :mouse)
  wait(200ms)
  click_at(tab, vec2(1160, 60))
  wait(1s)
  expect gold_poured(tab) == 18_434 and tab.is_disabled("Take back my last drip")

  tab.press("t")
  wait(100ms)
  click_at(tab, vec2(640, 20))
  wait(1200ms)
  expect gold_poured(tab) == 19_634 and tab.texts(css(".trace h2")) == ["Gold offering"]

  click_at(tab, vec2(60, 25))
  wait(1s)
  expect gold_poured(tab) == 20_834
}

data Outcome { screen: Text, drops: List<List<Int>> }

// What the page says a second later. It closes any dialog, to count the drops.
fn outcome(tab: BrowserTab) -> Outcome {
  wait(1s)
  screen = tab.screen()
  if tab.count(css("dialog")) > 0 { tab.press("escape") }
  Outcome { screen, drops: counted(tab) }
}

// The keys come from the help, so a new shortcut is tried too.
fn outcomes_of_shortcuts(repeats: Int) -> List<Outcome> {
  tab = open_world()
  wait(200ms)
  tab.click("How it works")
  keys = tab.texts(css("dialog kbd")).map(key => key.lower_ascii().replace("esc", "escape"))
  tab.click("Close")
  expect keys.has("d") and keys.has("c") and keys.has("escape")

  outcomes = keys.map(key => {
    hold(tab, key, repeats)
    outcome(tab)
  })

  tab.close()
  outcomes
}

test "any shortcut that's held does just what one press does" {
  set_time_limit(20m)
  expect outcomes_of_shortcuts(3) == outcomes_of_shortcuts(0)
}

test "a click on any panel does nothing to the world behind it" {
  set_time_limit(5m)
  (width, height) = each((1280, 800), (390, 780), (667, 375))
  tab = open_window(width, height, :mouse)
  wait(200ms)
  for key in ["t", "d", "f"] { tab.press(key) }
  wait(2s)
  for key in ["p", "1"] { tab.press(key) }
  before = outcome(tab)

  // There's no control this near a panel's side. A click that went through would pour rose, follow
  // another ant or let this one go.
  panels = tab.bounding_boxes(css(".panel"))
  expect panels.size == 4
  for panel in panels { click_at(tab, vec2(F32(panel.x) + 2, middle_of(panel).y)) }
  expect outcome(tab) == before
}
