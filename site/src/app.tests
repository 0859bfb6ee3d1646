import shading { Vec2, vec2 }
import test_tabs { BrowserTab, becomes_true, css, open_tab, wait }
import ./colony/nest
import ./looking { click_at, counted, drag, draw_frame, dye_near, open_world, pixel_of }
import ./rules/drops { Dye }
import ./twin { belly_of, find_ant, paused_after }
import ./colony/ant { Ant }
import ./colony/caste { Caste }

with test_tabs

test "a followed drop starts in a forager, who passes it to a porter" {
  set_time_limit(5m)
  tab = open_world()
  wait(5s)
  tab.click("Rose syrup")
  tab.click("Follow a drop")
  wait(200ms)
  expect tab.texts(css(".ant-card h2")) == ["Forager"]
  expect tab.texts(css(".story p")) == ["One rose drop, 1 mouth so far", "Forager"]

  // She has only just come in, so nobody has turned her away.
  expect becomes_true(10s, () => tab.is_visible("Offering her load"))
  expect tab.texts(css(".meetings li")) == ["–", "–", "–", "–", "–"]
  expect tab.texts(css(".decision")) == ["No meetings to go by yet."]
  expect becomes_true(60s, () => tab.has_text(css(".mouths"), "Forager → Porter"))
}

test "the help says that a followed drop is picked to keep moving" {
  set_time_limit(5m)
  tab = open_world()
  wait(200ms)
  tab.click("How it works")
  expect tab.has_text(css("dialog"), "Drops of one color are all alike.")
  expect tab.has_text(
    css("dialog"),
    "picks a drop that keeps moving, while most drops wait longer.",
  )
}

test "the table accounts for every drop, including those that the viewer pours" {
  set_time_limit(5m)
  tab = open_world()
  wait(2s)
  tab.click("Refill")
  wait(200ms)
  before = counted(tab)
  click_at(tab, pixel_of(vec2(800, 100)))
  wait(3s)
  after = counted(tab)

  expect List.filled_by(3, dye => after[dye][0] - before[dye][0]) == [0, 1200, 0]
  expect before[1][1] == 0 and after[1][1] > 0
  expect after[1][4] > before[1][4]
  for row in after { expect row[1..].sum() == row[0] }
}

fn figure(tab: BrowserTab, selector: Str) -> Int {
  tab.texts(css(selector))[0].to_int() else panic("it isn't a number")
}

test "the chart counts a crowd as hungry, and the button stops when every chamber is open" {
  set_time_limit(5m)
  tab = open_world()
  wait(2s)

  // About a fifth of the 64 foragers start outside.
  expect 6 < figure(tab, ".traffic b") < 20 and figure(tab, ".hunger b") < 40
  tab.click("Add a crowd")
  wait(1200ms)
  expect 240 <= figure(tab, ".hunger b") < 280

  for _ in 0..5 { tab.click("Add a crowd") }
  wait(200ms)
  expect tab.is_disabled("Add a crowd")
}

test "the chart has a scale for each count, time marks, and a mark where each crowd arrived" {
  set_time_limit(5m)
  tab = open_world()
  wait(2500ms)
  expect tab.texts(css(".scale.traffic span")) == ["40", "20", "0"]
  expect tab.texts(css(".scale.hunger span")) == ["400", "200", "0"]
  expect tab.texts(css(".times span")) == ["−4m", "−3m", "−2m", "−1m", "now"]
  expect tab.count(css(".arrival")) == 0

  for _ in 0..2 {
    tab.click("Add a crowd")
    wait(6s)
  }

  // About 480 are hungry, and the chart is 240 seconds wide.
  expect tab.texts(css(".scale.hunger span")) == ["600", "300", "0"]
  chart = tab.bounding_box(css(".pulse svg"))
  seconds_ago = tab.bounding_boxes(css(".arrival")).map(mark => {
    ((chart.x + chart.width - mark.x - mark.width / 2) / chart.width * 240).round()
  })

  expect seconds_ago == [12.0, 6.0]
}

test "the keys choose a syrup, follow a drop, pause, and open the help" {
  set_time_limit(5m)
  tab = open_world()
  wait(200ms)
  expect tab.texts(css("h1")) == ["Feeding the Unexpected Crowd"]
  for key in ["3", "f", "p"] { tab.press(key) }
  wait(200ms)
  expect tab.attribute("Blue syrup", "aria-pressed") == "true"
  expect tab.attribute("Pause", "aria-pressed") == "true"
  expect tab.count(css(".story")) == 1

  tab.press("?")
  expect tab.has_text(css("dialog"), "Nobody knows how hungry the colony is.")
  tab.click("Start a new colony")
  wait(200ms)
  expect tab.count(css(".story")) == 0 and tab.attribute("Pause", "aria-pressed") == "false"
}

// Zooms all the way in, where an arrow key moves 80 by 50 pixels at 9 to the unit, and steers to a
// place.
fn steer_by_keys(tab: BrowserTab, place: Vec2) {
  tab.press_in(css("canvas"), "0")
  for _ in 0..5 { tab.press_in("Zoom in", "enter") }
  steps = ((place - vec2(800, 500)) * 9 / vec2(80, 50)).map(F32.round)
  for (count, keys) in [(steps.x, ("left", "right")), (steps.y, ("up", "down"))] {
    for _ in 0..count.abs().to_int_clamped() {
      tab.press_in(css("canvas"), if count < 0 { keys.0 } else { keys.1 })
    }
  }
}

test "the queen can be followed with the keyboard alone" {
  set_time_limit(5m)
  tab = open_world()
  wait(200ms)
  steer_by_keys(tab, vec2(792, 856))
  tab.press("a")
  wait(200ms)
  expect tab.texts(css(".ant-card h2")) == ["Queen"]
}

// How far an ant is from the nearest one of another caste.
fn elbow_room(ant: Ant, ants: [Ant]) -> F32 {
  ants
      .filter(other => other.caste != ant.caste)
      .map(other => (other.body.at - ant.body.at).length())
      .min()
    else 0
}

test "the keyboard can choose an ant of any caste, as a tap can" {
  set_time_limit(5m)
  (tab, twin) = paused_after(1s)
  colony = twin.session.colony
  for caste in Caste.all {
    // An arrow key's step is about an ant's length, so this aims at one who stands apart.
    ants = colony.ants.filter(ant => ant.caste == caste)
    ant = ants[..min(ants.size, 60)].max_by(ant => elbow_room(ant, colony.ants).to_int_clamped())
      else panic("there's no such ant")
    steer_by_keys(tab, belly_of(ant, colony.ledger.vessels[ant.belly].load()))
    tab.press("a")
    wait(200ms)
    expect tab.texts(css(".ant-card h2")) == [caste.label]
  }
}

test "a forager's card shows the load and the meetings that she decides by" {
  set_time_limit(5m)
  (tab, twin) = paused_after(7s)
  colony = twin.session.colony

  // Her latest meeting differs from her earliest, so the order shows.
  id = find_ant(twin, (id, ant) => {
    ant.errand == :unloading
      and 4 <= ant.memory.total() < 64
      and ant.memory.unloaded[0] != ant.memory.unloaded[4]
      and colony.drops_in(id).total() > 0
      and twin.is_clear(belly_of(ant, colony.drops_in(id).total()), [id])
  })

  (load, unloaded) = (colony.drops_in(id).total(), colony.ants[id].memory.unloaded)
  var near = twin
  near.look_at(tab, belly_of(colony.ants[id], load))
  click_at(tab, near.pixel_of(belly_of(colony.ants[id], load)))
  wait(200ms)

  limit = unloaded.sum(drops => Int(drops else 0)) / 2
  expect tab.texts(css(".ant-card h2")) == ["Forager"]
  expect tab.texts(css(".holding"))[0].starts_with("{load} of 96 drops: ")
  expect tab.texts(css(".meetings li")) == unloaded.map(drops => drops.map(n => "{n}") else "–")
  expect tab.texts(css(".decision"))
    == ["So far, her meetings tell her to go out when she's down to {limit} drops."]
}

test "zooming in and dragging show the nursery close up" {
  set_time_limit(5m)
  tab = open_world()
  wait(200ms)
  expect tab.is_disabled("Zoom out")
  tab.click("Zoom in")
  drag(tab, vec2(400, 400), vec2(400, 150))
  draw_frame(tab)

  // The window now shows the world from (400, 500) to (1200, 1000), at twice the size.
  in_picture = (nest.chambers[7].center - vec2(400, 500)) * 2
  expect dye_near(tab, in_picture, 48) == Dye.gold
  expect tab.is_enabled("Zoom out")
}

test "the picture comes back after the GPU is lost" {
  set_time_limit(5m)
  tab = open_world()
  wait(200ms)
  tab.lose_gpu(missing_for: 3s)
  wait(2500ms)
  expect tab.is_visible("This page needs WebGPU.")
  wait(2s)
  draw_frame(tab)
  expect dye_near(tab, nest.chambers[7].center, 24) == Dye.gold
}

test "a browser without WebGPU is told so" {
  expect open_tab("/").is_visible("This page needs WebGPU.")
}
