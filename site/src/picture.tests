// Tests of what the canvas shows.
import shading { Vec2, vec2 }
import test_tabs { BrowserTab, TestColor, css, wait }
import ./colony/caste { Caste }
import ./colony/nest
import ./looking {
  brightness, click_at, color_of, counted, draw_frame, dye_near, dye_of, open_quiet_world,
  open_world, pixel_of,
}
import ./page/session_helpers { ask }
import ./rules/drops { Dye }
import ./twin { Twin, belly_of, find_ant, paused_after, traced_for }

with test_tabs

test "the sky is over the meadow, and the nest is hollowed out of the soil" {
  set_time_limit(5m)
  tab = open_world()
  draw_frame(tab)

  (sky, meadow) = (color_of(tab, vec2(500, 20)), color_of(tab, vec2(40, 205)))
  (soil, tunnel) = (color_of(tab, vec2(800, 400)), color_of(tab, nest.tunnels[8].path[4]))
  expect sky.b > sky.r > sky.g
  expect meadow.g > meadow.r and meadow.g > meadow.b
  expect soil.r > soil.g > soil.b
  expect brightness(tunnel) < brightness(soil) - 20

  // Blades of grass stand dark against the afterglow.
  horizon = List.filled_by(60, k => color_of(tab, vec2(700 + F32(k) * 4, 124)))
  expect horizon.count(color => color.r < 100) > 10 and horizon.count(color => color.r > 150) > 5
}

test "the bellies are rose in the west hall, blue in the east hall and gold in the nursery" {
  set_time_limit(5m)
  tab = open_world()
  draw_frame(tab)

  expect dye_near(tab, nest.chambers[0].center - vec2(40, 0), 24) == Dye.rose
  expect dye_near(tab, nest.chambers[1].center + vec2(40, 0), 24) == Dye.blue
  expect dye_near(tab, nest.chambers[7].center, 24) == Dye.gold
}

test "a tap on the meadow brings a pipette, and leaves a puddle of the chosen syrup" {
  set_time_limit(5m)
  tab = open_world()
  (spot, in_pipette) = (vec2(800, 180), vec2(803, 55))
  draw_frame(tab)
  expect dye_of(color_of(tab, spot)) is none and dye_of(color_of(tab, in_pipette)) is none

  tab.click("Blue syrup")
  click_at(tab, pixel_of(spot))
  draw_frame(tab)
  expect dye_of(color_of(tab, in_pipette)) == Dye.blue
  expect tab.attribute("Blue syrup", "aria-pressed") == "true"

  wait(1s)
  draw_frame(tab)
  expect dye_of(color_of(tab, spot)) == Dye.blue

  // A puddle of 1,200 drops reaches 31 units to each side, and a forager may be standing in it.
  expect dye_near(tab, spot + vec2(22, 2), 5) == Dye.blue
  expect dye_of(color_of(tab, spot + vec2(44, 2))) is none
}

test "a sealed chamber is marked, and a tap opens it on a crowd with empty bellies" {
  set_time_limit(5m)
  tab = open_world()
  (center, tunnel) = (nest.chambers[10].center, nest.tunnels[11].path[4])
  draw_frame(tab)
  plus = nest.chambers[10].place(vec2(0, -0.17))
  expect brightness(color_of(tab, plus)) > brightness(color_of(tab, plus + vec2(40, 0))) + 30
  soil = brightness(color_of(tab, tunnel))

  click_at(tab, pixel_of(center))
  wait(2s)
  draw_frame(tab)
  expect brightness(color_of(tab, tunnel + vec2(-6, -6))) < soil - 15
  expect dye_near(tab, center, 30) is none
}

test "a tap on a jar brings her to the middle, in a spotlight and with a card" {
  set_time_limit(5m)
  tab = open_world()
  wait(200ms)
  click_at(tab, pixel_of(nest.chambers[5].place(vec2(0, -0.7))))
  wait(3s)
  draw_frame(tab)
  expect tab.texts(css(".ant-card h2")) == ["Living jar"]
  expect tab.has_text(css(".holding"), " of 800 drops: ")

  // Her thorax is in the middle of the window, and her belly hangs below it. This looks to one side
  // of the dark plates down its middle.
  belly = color_of(tab, vec2(890, 700))
  expect belly.r > 200 and belly.b < 110
  expect brightness(color_of(tab, vec2(1300, 60))) < 50
  across_ring = List.filled_by(120, k => color_of(tab, vec2(1020 + F32(k) * 2, 600)))
  expect across_ring.any(color => color.r > 235 and color.b > 215)

  tab.click("Stop following")
  wait(200ms)
  expect tab.count(css(".ant-card")) == 0
}

test "a forager is drawn where she is, with a head in front and a belly as large as her load" {
  set_time_limit(5m)
  (tab, paused) = paused_after(7s)
  var twin = paused
  colony = copy twin.session.colony
  id = find_ant(twin, (id, ant) => {
    ant.body.chamber is none
      and not ant.body.is_in_tunnel()
      and colony.drops_in(id).blue >= 90
      and twin.is_clear(ant.body.at, [id])
      and twin.is_clear(belly_of(ant, 96), [id])
  })

  ant = colony.ants[id]
  twin.look_at(tab, ant.body.at)
  draw_frame(tab)

  // The page may be up to a tick behind, which only moves her along her own length.
  (belly, aside) = (belly_of(ant, 96) - ant.body.facing * 1.5, ant.body.facing.perpendicular())
  for side in [F32(-1), 1] {
    // One side has her highlight, which is too pale for `dye_of`.
    inside = twin.color_of(tab, belly + aside * side * 5)
    expect inside.b > 150 and inside.b > inside.g > inside.r
    expect dye_of(twin.color_of(tab, belly + aside * side * 10.5)) is none
  }

  head = twin.color_of(tab, ant.body.at + ant.body.facing * 3.5)
  expect head.r > 90 and head.r > head.b
}

test "with the whole nest in view, a new crowd's empty jars hang pale among the ants" {
  set_time_limit(5m)
  tab = open_world()
  tab.click("Add a crowd")
  wait(2s)
  draw_frame(tab)

  var twin = Twin()
  twin.session.grant(:add_crowd)
  jars = twin.session.colony.ants.filter(ant => ant.caste == :jar and ant.home == 8)
  expect jars.size == 3
  for jar in jars {
    // No worker is this wide, and nothing else here is this pale.
    for side in [F32(-1), 1] {
      rim = [F32(8), 10, 12].map(out => color_of(tab, belly_of(jar, 0) + vec2(side * out, 0)))
      expect rim.any(color => color.r > color.g > color.b > 105)
    }
  }
}

test "a drop shows as a bright bead between two mouths" {
  set_time_limit(5m)
  (tab, paused) = paused_after(7s)
  var twin = paused
  colony = copy twin.session.colony
  drop = colony.swallows.first_where(drop => {
    drop.age == 6
      and drop.dye == :rose
      and twin.is_clear(colony.ants[drop.giver].mouth(), [drop.giver, drop.taker])
  }) else panic("no rose drop is passing in the clear")

  mouths = colony.ants[drop.giver].mouth().mix(colony.ants[drop.taker].mouth(), 0.5)
  twin.look_at(tab, mouths)
  draw_frame(tab)

  bead = twin.color_of(tab, mouths)
  expect bead.r > 240 and bead.r > bead.b > bead.g
}

test "the queen lies among milky larvae, and their gold lights the wall" {
  set_time_limit(5m)
  (tab, paused) = paused_after(1s)
  var twin = paused
  colony = copy twin.session.colony
  queen = find_ant(twin, (_, ant) => ant.caste == :queen)
  belly = belly_of(colony.ants[queen], colony.drops_in(queen).total())
  larva = colony.ants[
    find_ant(
      twin,
      (id, ant) => ant.caste == :larva
        and (ant.body.at - belly).length() < 90
        and twin.is_clear(ant.body.at + ant.body.facing * 4.8, [id]),
    )
  ]
  twin.look_at(tab, belly + vec2(0, 22))
  draw_frame(tab)

  expect dye_of(twin.color_of(tab, belly + vec2(3, 10))) == Dye.gold
  milk = twin.color_of(tab, larva.body.at + larva.body.facing * 4.8)
  expect milk.r > milk.g > milk.b > 100
  wall = List.filled_by(
    20,
    k => twin.color_of(tab, nest.chambers[7].place(vec2(0, 1)) + vec2(0, F32(k) - 2)),
  )
  expect wall.any(color => color.r > 110 and color.r > color.b + 70)
}

test "a followed drop leaves a thread where it has been" {
  set_time_limit(5m)
  (tab, paused) = paused_after(7s)
  var twin = paused
  for key in ["1", "f", "p"] { tab.press(key) }
  ask(edit twin.session, [:choose(:rose), :follow_drop])
  wait(2s)
  twin.catch_up(tab)
  trail = twin.session.followed_drop?.trail else panic("no drop is followed")
  twin.look_at(tab, trail[2])
  draw_frame(tab)

  thread = twin.color_of(tab, trail[2].mix(trail[3], 0.5))
  expect thread.r > 220 and 150 < thread.g < thread.b
}

// A drip that's poured at the far left lands here, just inside the meadow.
const far_left = vec2(0, 180)
const landing = vec2(32, 180)

test "while it's paused, Z takes a puddle and its splash out of the picture and the count" {
  set_time_limit(5m)
  tab = open_quiet_world()
  expect tab.is_disabled("Take back my last drip")
  click_at(tab, pixel_of(far_left))
  wait(1s)
  tab.press("p")
  draw_frame(tab)
  expect counted(tab)[1][..2] == [19_634, 1200] and tab.is_enabled("Take back my last drip")
  expect dye_of(color_of(tab, landing)) == Dye.gold

  tab.press("z")
  draw_frame(tab)
  expect counted(tab)[1][..2] == [18_434, 0] and tab.is_disabled("Take back my last drip")
  expect tab.attribute("Pause", "aria-pressed") == "true"
  for x in 0..100 by 2 {
    grass = color_of(tab, vec2(F32(x), 180))
    expect grass.g > grass.r
  }
}

test "taking back takes the blue out of a mixed puddle, which shrinks and looks rose again" {
  set_time_limit(5m)
  tab = open_quiet_world()
  for key in ["1", "3"] {
    tab.press(key)
    click_at(tab, pixel_of(far_left))
  }

  wait(2s)
  for key in ["p", "2"] { tab.press(key) }
  draw_frame(tab)

  // A puddle of 1,200 drops reaches 31 units to each side, and one of 2,400 reaches 44.
  rim = landing + vec2(38, 0)
  before = color_of(tab, landing)
  expect brightness(color_of(tab, rim)) > 120
  poured = counted(tab).map(row => row[0])

  tab.click("Take back my last drip")
  draw_frame(tab)
  expect dye_near(tab, landing, 6) == Dye.rose and color_of(tab, landing).b < before.b
  expect brightness(color_of(tab, rim)) < 80
  expect counted(tab).map(row => row[0]) == [poured[0], poured[1], poured[2] - 1200]
}

fn light_of(color: TestColor) -> Int { color.r + color.g + color.b }

// Where the bellies are of a caste's ants who have syrup, and a suitable number of marked drops.
fn bellies(twin: Twin, caste: Caste, suits: fn(Int) -> Bool) -> List<Vec2> {
  (colony, offering) = (twin.session.colony, twin.session.offering else panic("nothing is traced"))
  colony.ants.filter_map(ant => {
    load = colony.ledger.vessels[ant.belly].load()
    is_wanted = ant.caste == caste and load > 0 and suits(offering.marked_in(ant))
    if is_wanted { some(belly_of(ant, load)) } else { none }
  })
}

fn mean_light(tab: BrowserTab, places: [Vec2]) -> Int {
  some_of = places[..min(places.size, 20)]
  some_of.sum(at => light_of(color_of(tab, at))) / some_of.size
}

test "with the whole nest in view, one marked drop shines, more shine brighter, and the rest dims" {
  set_time_limit(20m)
  (tab, twin) = traced_for(130s)
  draw_frame(tab)
  plain = bellies(twin, :worker, marked => marked == 0).filter(at => at.x > 1100)
  one = bellies(twin, :worker, marked => marked == 1)
  several = bellies(twin, :worker, marked => marked >= 3)
  expect mean_light(tab, several) > mean_light(tab, one) > 2 * mean_light(tab, plain)
  for at in one[..20] {
    spark = color_of(tab, at)
    expect spark.r > 200 and spark.r > spark.b > spark.g
  }

  lit_jar = bellies(twin, :jar, marked => marked >= 3)[0]
  dim_jar = bellies(twin, :jar, marked => marked == 0).last() else panic("every jar is marked")
  expect color_of(tab, lit_jar).r > 240 and light_of(color_of(tab, lit_jar)) > 500
  expect 60 < brightness(color_of(tab, dim_jar + vec2(10, 8))) < 130
}

test "a marked puddle shines beside a plain one, which keeps its color" {
  set_time_limit(5m)
  (tab, twin) = traced_for(2s)
  draw_frame(tab)
  puddles = twin.session.colony.meadow.puddles.map(puddle => puddle.at)
  expect puddles[2] == vec2(500, 172)
  (plain, marked) = (color_of(tab, puddles[0]), color_of(tab, puddles[2]))
  expect marked.r > 240 and 60 < plain.r < 130 and plain.r > plain.g + 30
}

test "a marked drop shines between two mouths, and a plain one is dim" {
  set_time_limit(5m)
  (tab, paused) = traced_for(40s)
  var twin = paused
  (colony, offering) = (copy twin.session.colony, copy twin.session.offering)
  for is_marked in [true, false] {
    drop = colony.swallows.first_where(drop => {
      drop.age == 6
        and drop.dye == :rose
        and offering?.swallows.has(drop) == is_marked
        and (is_marked or colony.ants[drop.giver].home != 0)
    }) else panic("no such drop is passing")

    mouths = colony.ants[drop.giver].mouth().mix(colony.ants[drop.taker].mouth(), 0.5)
    twin.look_at(tab, mouths)
    draw_frame(tab)
    red = twin.color_of(tab, mouths).r
    expect if is_marked { red > 240 } else { 90 < red < 170 }
  }
}

test "once the panel is closed, the picture is as if nothing had been traced" {
  set_time_limit(5m)
  pictures = [true, false].map(is_traced => {
    tab = open_world()
    wait(200ms)
    if is_traced { tab.press("t") }
    click_at(tab, pixel_of(vec2(500, 130)))
    wait(8s)
    tab.press("p")
    if is_traced { tab.click("Stop tracing") }
    draw_frame(tab)
    colors =
      List.filled_by(60, k => color_of(tab, vec2(400 + F32(k % 6) * 40, 170 + F32(k / 6) * 40)))
    tab.close()
    colors
  })

  expect pictures[0] == pictures[1]
}
