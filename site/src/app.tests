import shading { Vec2, vec2 }
import test_tabs { BrowserTab, css, open_tab, wait }
import ./colony/nest
import ./looking { drag, draw_frame, dye_near, open_world }
import ./rules/drops { Dye }
import ./twin { belly_of, paused_after }
import ./colony/ant { Ant }
import ./colony/caste { Caste }

with test_tabs

test "the keys choose a syrup, follow a drop, pause, and open the help" {
  set_time_limit(5m)
  tab = open_world()
  wait(200ms)
  expect tab.texts(css("h1")) == ["Feeding the Unexpected Crowd"]
  for key in ["3", "f", "p"] { tab.press(key) }
  wait(200ms)
  expect tab.attribute("Blue syrup", "aria-pressed") == "true"
  expect tab.attribute("Pause", "aria-pressed") == "true"
  expect tab.count(css(".story")) == 1

  tab.press("?")
  expect tab.has_text(css("dialog"), "Nobody knows how hungry the colony is.")
  tab.click("Start a new colony")
  wait(200ms)
  expect tab.count(css(".story")) == 0 and tab.attribute("Pause", "aria-pressed") == "false"
}

// Zooms all the way in, where an arrow key moves 80 by 50 pixels at 9 to the unit, and steers to a
// place.
fn steer_by_keys(tab: BrowserTab, place: Vec2) {
  tab.press_in(css("canvas"), "0")
  for _ in 0..5 { tab.press_in("Zoom in", "enter") }
  steps = ((place - vec2(800, 500)) * 9 / vec2(80, 50)).map(F32.round)
  for (count, keys) in [(steps.x, ("left", "right")), (steps.y, ("up", "down"))] {
    for _ in 0..count.abs().to_int_clamped() {
      tab.press_in(css("canvas"), if count < 0 { keys.0 } else { keys.1 })
    }
  }
}

test "the queen can be followed with the keyboard alone" {
  set_time_limit(5m)
  tab = open_world()
  wait(200ms)
  steer_by_keys(tab, vec2(792, 856))
  tab.press("a")
  wait(200ms)
  expect tab.texts(css(".ant-card h2")) == ["Queen"]
}

// How far an ant is from the nearest one of another caste.
fn elbow_room(ant: Ant, ants: [Ant]) -> F32 {
  ants
      .filter(other => other.caste != ant.caste)
      .map(other => (other.body.at - ant.body.at).length())
      .min()
    else 0
}

test "the keyboard can choose an ant of any caste, as a tap can" {
  set_time_limit(5m)
  (tab, twin) = paused_after(1s)
  colony = twin.session.colony
  for caste in Caste.all {
    // An arrow key's step is about an ant's length, so this aims at one who stands apart.
    ants = colony.ants.filter(ant => ant.caste == caste)
    ant = ants[..min(ants.size, 60)].max_by(ant => elbow_room(ant, colony.ants).to_int_clamped())
      else panic("there's no such ant")
    steer_by_keys(tab, belly_of(ant, colony.ledger.vessels[ant.belly].load()))
    tab.press("a")
    wait(200ms)
    expect tab.texts(css(".ant-card h2")) == [caste.label]
  }
}

test "zooming in and dragging show the nursery close up" {
  set_time_limit(5m)
  tab = open_world()
  wait(200ms)
  expect tab.is_disabled("Zoom out")
  tab.click("Zoom in")
  drag(tab, vec2(400, 400), vec2(400, 150))
  draw_frame(tab)

  // The window now shows the world from (400, 500) to (1200, 1000), at twice the size.
  in_picture = (nest.chambers[7].center - vec2(400, 500)) * 2
  expect dye_near(tab, in_picture, 48) == Dye.gold
  expect tab.is_enabled("Zoom out")
}

test "the picture comes back after the GPU is lost" {
  set_time_limit(5m)
  tab = open_world()
  wait(200ms)
  tab.lose_gpu(missing_for: 3s)
  wait(2500ms)
  expect tab.is_visible("This page needs WebGPU.")
  wait(2s)
  draw_frame(tab)
  expect dye_near(tab, nest.chambers[7].center, 24) == Dye.gold
}

test "a browser without WebGPU is told so" {
  expect open_tab("/").is_visible("This page needs WebGPU.")
}
