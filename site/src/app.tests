import shading { Vec2, vec2 }
import test_tabs { BrowserTab, becomes_true, css, open_tab, wait }
import ./colony/nest
import ./looking {
  brightness, click_at, color_of, counted, drag, draw_frame, dye_near, dye_of, open_world, pixel_of,
}
import ./rules/drops { Dye }
import ./twin { Twin, belly_of }
import ./colony/ant { Ant }
import ./colony/caste { Caste }
import ./page/session { Wish }

with test_tabs

test "the sky is over the meadow, and the nest is hollowed out of the soil" {
  set_time_limit(5m)
  tab = open_world()
  draw_frame(tab)

  (sky, meadow) = (color_of(tab, vec2(500, 20)), color_of(tab, vec2(40, 205)))
  (soil, tunnel) = (color_of(tab, vec2(800, 400)), color_of(tab, nest.tunnels[8].path[4]))
  expect sky.b > sky.r > sky.g
  expect meadow.g > meadow.r and meadow.g > meadow.b
  expect soil.r > soil.g > soil.b
  expect brightness(tunnel) < brightness(soil) - 20

  // Blades of grass stand dark against the afterglow.
  horizon = List.filled_by(60, k => color_of(tab, vec2(700 + F32(k) * 4, 124)))
  expect horizon.count(color => color.r < 100) > 10 and horizon.count(color => color.r > 150) > 5
}

test "the bellies are rose in the west hall, blue in the east hall and gold in the nursery" {
  set_time_limit(5m)
  tab = open_world()
  draw_frame(tab)

  expect dye_near(tab, nest.chambers[0].center - vec2(40, 0), 24) == Dye.rose
  expect dye_near(tab, nest.chambers[1].center + vec2(40, 0), 24) == Dye.blue
  expect dye_near(tab, nest.chambers[7].center, 24) == Dye.gold
}

test "a tap on the meadow brings a pipette, and leaves a puddle of the chosen syrup" {
  set_time_limit(5m)
  tab = open_world()
  (spot, in_pipette) = (vec2(800, 180), vec2(803, 55))
  draw_frame(tab)
  expect dye_of(color_of(tab, spot)) is none and dye_of(color_of(tab, in_pipette)) is none

  tab.click("Blue syrup")
  click_at(tab, pixel_of(spot))
  draw_frame(tab)
  expect dye_of(color_of(tab, in_pipette)) == Dye.blue
  expect tab.attribute("Blue syrup", "aria-pressed") == "true"

  wait(1s)
  draw_frame(tab)
  expect dye_of(color_of(tab, spot)) == Dye.blue

  // A puddle of 1,200 drops reaches 31 units to each side, and a forager may be standing in it.
  expect dye_near(tab, spot + vec2(22, 2), 5) == Dye.blue
  expect dye_of(color_of(tab, spot + vec2(44, 2))) is none
}

test "a sealed chamber is marked, and a tap opens it on a crowd with empty bellies" {
  set_time_limit(5m)
  tab = open_world()
  (center, tunnel) = (nest.chambers[10].center, nest.tunnels[11].path[4])
  draw_frame(tab)
  plus = nest.chambers[10].place(vec2(0, -0.17))
  expect brightness(color_of(tab, plus)) > brightness(color_of(tab, plus + vec2(40, 0))) + 30
  soil = brightness(color_of(tab, tunnel))

  click_at(tab, pixel_of(center))
  wait(2s)
  draw_frame(tab)
  expect brightness(color_of(tab, tunnel + vec2(-6, -6))) < soil - 15
  expect dye_near(tab, center, 30) is none
}

test "a tap on a jar brings her to the middle, in a spotlight and with a card" {
  set_time_limit(5m)
  tab = open_world()
  wait(200ms)
  click_at(tab, pixel_of(nest.chambers[5].place(vec2(0, -0.7))))
  wait(3s)
  draw_frame(tab)
  expect tab.texts(css(".ant-card h2")) == ["Living jar"]
  expect tab.has_text(css(".holding"), " of 800 drops: ")

  // Her thorax is in the middle of the window, and her belly hangs below it. This looks to one side
  // of the dark plates down its middle.
  belly = color_of(tab, vec2(890, 700))
  expect belly.r > 200 and belly.b < 110
  expect brightness(color_of(tab, vec2(1300, 60))) < 50
  across_ring = List.filled_by(120, k => color_of(tab, vec2(1020 + F32(k) * 2, 600)))
  expect across_ring.any(color => color.r > 235 and color.b > 215)

  tab.click("Stop following")
  wait(200ms)
  expect tab.count(css(".ant-card")) == 0
}

test "a followed drop starts in a forager, who passes it to a porter" {
  set_time_limit(5m)
  tab = open_world()
  wait(5s)
  tab.click("Rose syrup")
  tab.click("Follow a drop")
  wait(200ms)
  expect tab.texts(css(".ant-card h2")) == ["Forager"]
  expect tab.texts(css(".story p")) == ["One rose drop, 1 mouth so far", "Forager"]

  // She has only just come in, so nobody has turned her away.
  expect becomes_true(10s, () => tab.is_visible("Offering her load"))
  expect tab.texts(css(".meetings li")) == ["–", "–", "–", "–", "–"]
  expect tab.texts(css(".decision")) == ["No meetings to go by yet."]
  expect becomes_true(60s, () => tab.has_text(css(".mouths"), "Forager → Porter"))
}

test "the help says that a followed drop is picked to keep moving" {
  set_time_limit(5m)
  tab = open_world()
  wait(200ms)
  tab.click("How it works")
  expect tab.has_text(css("dialog"), "Drops of one color are all alike.")
  expect tab.has_text(
    css("dialog"),
    "picks a drop that keeps moving, while most drops wait longer.",
  )
}

test "the table accounts for every drop, including those that the viewer pours" {
  set_time_limit(5m)
  tab = open_world()
  wait(2s)
  tab.click("Refill")
  wait(200ms)
  before = counted(tab)
  click_at(tab, pixel_of(vec2(800, 100)))
  wait(3s)
  after = counted(tab)

  expect List.filled_by(3, dye => after[dye][0] - before[dye][0]) == [0, 1200, 0]
  expect before[1][1] == 0 and after[1][1] > 0
  expect after[1][4] > before[1][4]
  for row in after { expect row[1..].sum() == row[0] }
}

fn figure(tab: BrowserTab, selector: Str) -> Int {
  tab.texts(css(selector))[0].to_int() else panic("it isn't a number")
}

test "the chart counts a crowd as hungry, and the button stops when every chamber is open" {
  set_time_limit(5m)
  tab = open_world()
  wait(2s)

  // About a fifth of the 64 foragers start outside.
  expect 6 < figure(tab, ".traffic b") < 20 and figure(tab, ".hunger b") < 40
  tab.click("Add a crowd")
  wait(1200ms)
  expect 240 <= figure(tab, ".hunger b") < 280

  for _ in 0..5 { tab.click("Add a crowd") }
  wait(200ms)
  expect tab.is_disabled("Add a crowd")
}

test "the chart has a scale for each count, time marks, and a mark where each crowd arrived" {
  set_time_limit(5m)
  tab = open_world()
  wait(2500ms)
  expect tab.texts(css(".scale.traffic span")) == ["40", "20", "0"]
  expect tab.texts(css(".scale.hunger span")) == ["400", "200", "0"]
  expect tab.texts(css(".times span")) == ["−4m", "−3m", "−2m", "−1m", "now"]
  expect tab.count(css(".arrival")) == 0

  for _ in 0..2 {
    tab.click("Add a crowd")
    wait(6s)
  }

  // About 480 are hungry, and the chart is 240 seconds wide.
  expect tab.texts(css(".scale.hunger span")) == ["600", "300", "0"]
  chart = tab.bounding_box(css(".pulse svg"))
  seconds_ago = tab.bounding_boxes(css(".arrival")).map(mark => {
    ((chart.x + chart.width - mark.x - mark.width / 2) / chart.width * 240).round()
  })

  expect seconds_ago == [12.0, 6.0]
}

test "the keys choose a syrup, follow a drop, pause, and open the help" {
  set_time_limit(5m)
  tab = open_world()
  wait(200ms)
  expect tab.texts(css("h1")) == ["Feeding the Unexpected Crowd"]
  for key in ["3", "f", "p"] { tab.press(key) }
  wait(200ms)
  expect tab.attribute("Blue syrup", "aria-pressed") == "true"
  expect tab.attribute("Pause", "aria-pressed") == "true"
  expect tab.count(css(".story")) == 1

  tab.press("?")
  expect tab.has_text(css("dialog"), "Nobody knows how hungry the colony is.")
  tab.click("Start a new colony")
  wait(200ms)
  expect tab.count(css(".story")) == 0 and tab.attribute("Pause", "aria-pressed") == "false"
}

// Zooms all the way in, where an arrow key moves 80 by 50 pixels at 9 to the unit, and steers to a
// place.
fn steer_by_keys(tab: BrowserTab, place: Vec2) {
  tab.press_in(css("canvas"), "0")
  for _ in 0..5 { tab.press_in("Zoom in", "enter") }
  steps = ((place - vec2(800, 500)) * 9 / vec2(80, 50)).map(F32.round)
  for (count, keys) in [(steps.x, ("left", "right")), (steps.y, ("up", "down"))] {
    for _ in 0..count.abs().to_int_clamped() {
      tab.press_in(css("canvas"), if count < 0 { keys.0 } else { keys.1 })
    }
  }
}

test "the queen can be followed with the keyboard alone" {
  set_time_limit(5m)
  tab = open_world()
  wait(200ms)
  steer_by_keys(tab, vec2(792, 856))
  tab.press("a")
  wait(200ms)
  expect tab.texts(css(".ant-card h2")) == ["Queen"]
}

// How far an ant is from the nearest one of another caste.
fn elbow_room(ant: Ant, ants: [Ant]) -> F32 {
  ants
      .filter(other => other.caste != ant.caste)
      .map(other => (other.body.at - ant.body.at).length())
      .min()
    else 0
}

test "the keyboard can choose an ant of any caste, as a tap can" {
  set_time_limit(5m)
  (tab, twin) = paused_after(1s)
  colony = twin.session.colony
  for caste in Caste.all {
    // An arrow key's step is about an ant's length, so this aims at one who stands apart.
    ants = colony.ants.filter(ant => ant.caste == caste)
    ant = ants[..min(ants.size, 60)].max_by(ant => elbow_room(ant, colony.ants).to_int_clamped())
      else panic("there's no such ant")
    steer_by_keys(tab, belly_of(ant, colony.ledger.vessels[ant.belly].load()))
    tab.press("a")
    wait(200ms)
    expect tab.texts(css(".ant-card h2")) == [caste.label]
  }
}

// Opens the page, and pauses it and its twin after this long.
fn paused_after(time: Duration) -> (BrowserTab, Twin) {
  tab = open_world()
  wait(time)
  var twin = Twin()
  twin.catch_up(tab)
  (tab, twin)
}

fn find_ant(twin: Twin, is_wanted: fn(Size, Ant) -> Bool) -> Size {
  for id, ant in twin.session.colony.ants {
    if is_wanted(id, ant) { return id }
  }

  panic("there's no such ant")
}

test "a forager is drawn where she is, with a head in front and a belly as large as her load" {
  set_time_limit(5m)
  (tab, paused) = paused_after(7s)
  var twin = paused
  colony = copy twin.session.colony
  id = find_ant(twin, (id, ant) => {
    ant.body.chamber is none
      and not ant.body.is_in_tunnel()
      and colony.drops_in(id).blue >= 90
      and twin.is_clear(ant.body.at, [id])
      and twin.is_clear(belly_of(ant, 96), [id])
  })

  ant = colony.ants[id]
  twin.look_at(tab, ant.body.at)
  draw_frame(tab)

  // The page may be up to a tick behind, which only moves her along her own length.
  (belly, aside) = (belly_of(ant, 96) - ant.body.facing * 1.5, ant.body.facing.perpendicular())
  for side in [F32(-1), 1] {
    // One side has her highlight, which is too pale for `dye_of`.
    inside = twin.color_of(tab, belly + aside * side * 5)
    expect inside.b > 150 and inside.b > inside.g > inside.r
    expect dye_of(twin.color_of(tab, belly + aside * side * 10.5)) is none
  }

  head = twin.color_of(tab, ant.body.at + ant.body.facing * 3.5)
  expect head.r > 90 and head.r > head.b
}

test "a forager's card shows the load and the meetings that she decides by" {
  set_time_limit(5m)
  (tab, twin) = paused_after(7s)
  colony = twin.session.colony

  // Her latest meeting differs from her earliest, so the order shows.
  id = find_ant(twin, (id, ant) => {
    ant.errand == :unloading
      and 4 <= ant.memory.total() < 64
      and ant.memory.unloaded[0] != ant.memory.unloaded[4]
      and colony.drops_in(id).total() > 0
      and twin.is_clear(belly_of(ant, colony.drops_in(id).total()), [id])
  })

  (load, unloaded) = (colony.drops_in(id).total(), colony.ants[id].memory.unloaded)
  var near = twin
  near.look_at(tab, belly_of(colony.ants[id], load))
  click_at(tab, near.pixel_of(belly_of(colony.ants[id], load)))
  wait(200ms)

  limit = unloaded.sum(drops => Int(drops else 0)) / 2
  expect tab.texts(css(".ant-card h2")) == ["Forager"]
  expect tab.texts(css(".holding"))[0].starts_with("{load} of 96 drops: ")
  expect tab.texts(css(".meetings li")) == unloaded.map(drops => drops.map(n => "{n}") else "–")
  expect tab.texts(css(".decision"))
    == ["So far, her meetings tell her to go out when she's down to {limit} drops."]
}

test "with the whole nest in view, a new crowd's empty jars hang pale among the ants" {
  set_time_limit(5m)
  tab = open_world()
  tab.click("Add a crowd")
  wait(2s)
  draw_frame(tab)

  var twin = Twin()
  twin.session.grant(:add_crowd)
  jars = twin.session.colony.ants.filter(ant => ant.caste == :jar and ant.home == 8)
  expect jars.size == 3
  for jar in jars {
    // No worker is this wide, and nothing else here is this pale.
    for side in [F32(-1), 1] {
      rim = [F32(8), 10, 12].map(out => color_of(tab, belly_of(jar, 0) + vec2(side * out, 0)))
      expect rim.any(color => color.r > color.g > color.b > 105)
    }
  }
}

test "a drop shows as a bright bead between two mouths" {
  set_time_limit(5m)
  (tab, paused) = paused_after(7s)
  var twin = paused
  colony = copy twin.session.colony
  drop = colony.swallows.first_where(drop => {
    drop.age == 6
      and drop.dye == :rose
      and twin.is_clear(colony.ants[drop.giver].mouth(), [drop.giver, drop.taker])
  }) else panic("no rose drop is passing in the clear")

  mouths = colony.ants[drop.giver].mouth().mix(colony.ants[drop.taker].mouth(), 0.5)
  twin.look_at(tab, mouths)
  draw_frame(tab)

  bead = twin.color_of(tab, mouths)
  expect bead.r > 240 and bead.r > bead.b > bead.g
}

test "the queen lies among milky larvae, and their gold lights the wall" {
  set_time_limit(5m)
  (tab, paused) = paused_after(1s)
  var twin = paused
  colony = copy twin.session.colony
  queen = find_ant(twin, (_, ant) => ant.caste == :queen)
  belly = belly_of(colony.ants[queen], colony.drops_in(queen).total())
  larva = colony.ants[
    find_ant(
      twin,
      (id, ant) => ant.caste == :larva
        and (ant.body.at - belly).length() < 90
        and twin.is_clear(ant.body.at + ant.body.facing * 4.8, [id]),
    )
  ]
  twin.look_at(tab, belly + vec2(0, 22))
  draw_frame(tab)

  expect dye_of(twin.color_of(tab, belly + vec2(3, 10))) == Dye.gold
  milk = twin.color_of(tab, larva.body.at + larva.body.facing * 4.8)
  expect milk.r > milk.g > milk.b > 100
  wall = List.filled_by(
    20,
    k => twin.color_of(tab, nest.chambers[7].place(vec2(0, 1)) + vec2(0, F32(k) - 2)),
  )
  expect wall.any(color => color.r > 110 and color.r > color.b + 70)
}

test "a followed drop leaves a thread where it has been" {
  set_time_limit(5m)
  (tab, paused) = paused_after(7s)
  var twin = paused
  for key in ["1", "f", "p"] { tab.press(key) }
  for wish in [Wish.choose(:rose), :follow_drop] { twin.session.grant(wish) }
  wait(2s)
  twin.catch_up(tab)
  trail = twin.session.tracer?.trail else panic("no drop is followed")
  twin.look_at(tab, trail[2])
  draw_frame(tab)

  thread = twin.color_of(tab, trail[2].mix(trail[3], 0.5))
  expect thread.r > 220 and 150 < thread.g < thread.b
}

test "zooming in and dragging show the nursery close up" {
  set_time_limit(5m)
  tab = open_world()
  wait(200ms)
  expect tab.is_disabled("Zoom out")
  tab.click("Zoom in")
  drag(tab, vec2(400, 400), vec2(400, 150))
  draw_frame(tab)

  // The window now shows the world from (400, 500) to (1200, 1000), at twice the size.
  in_picture = (nest.chambers[7].center - vec2(400, 500)) * 2
  expect dye_near(tab, in_picture, 48) == Dye.gold
  expect tab.is_enabled("Zoom out")
}

test "the picture comes back after the GPU is lost" {
  set_time_limit(5m)
  tab = open_world()
  wait(200ms)
  tab.lose_gpu(missing_for: 3s)
  wait(2500ms)
  expect tab.is_visible("This page needs WebGPU.")
  wait(2s)
  draw_frame(tab)
  expect dye_near(tab, nest.chambers[7].center, 24) == Dye.gold
}

test "a browser without WebGPU is told so" {
  expect open_tab("/").is_visible("This page needs WebGPU.")
}
