// Tests of what the page shows of a traced offering.
import shading { Vec2, vec2 }
import test_tabs { BrowserTab, TestColor, css, wait }
import ./colony/caste { Caste }
import ./colony/nest
import ./colony/spread { Spread }
import ./looking { brightness, click_at, color_of, draw_frame, open_world, pixel_of }
import ./twin { Twin, belly_of, traced_for }

with test_tabs

fn spread_in(twin: Twin) -> Spread {
  offering = twin.session.offering else panic("nothing is traced")
  Spread.of(offering, twin.session.colony) else panic("it hasn't landed")
}

test "T asks for a drip and takes that back, and the panel opens as the next one lands" {
  set_time_limit(5m)
  tab = open_world()
  wait(200ms)
  tab.click("Trace an offering")
  wait(3s)
  expect tab.texts(css(".trace")) == ["Pour a drip to trace: tap the meadow, or press D."]
  expect tab.attribute("Trace an offering", "aria-pressed") == "true"
  for key in ["t", "d"] { tab.press(key) }
  wait(2s)
  expect tab.count(css(".trace")) == 0

  tab.press("t")
  click_at(tab, pixel_of(vec2(20, 180)))
  wait(400ms)
  expect tab.texts(css(".trace")) == ["Your offering is falling…"]
  wait(800ms)
  tab.click("Details")
  expect tab.attribute("Trace an offering", "aria-pressed") == "false"
  expect tab.texts(css(".trace h2")) == ["Gold offering"]
  expect tab.texts(css(".whereabouts dd")) == ["1,200", "0", "0", "0"]
  expect tab.texts(css(".reach p")) == ["0 of 2,139 ants reached"]
  expect tab.texts(css(".milestones dd")) == ["0 s", "not yet", "not yet", "not yet"]

  tab.press("p")
  wait(3s)
  expect tab.texts(css(".milestones dd"))[0] == "0 s"
  tab.click("Stop tracing")
  wait(200ms)
  expect tab.count(css(".trace")) == 0 and tab.is_visible("Feeding the Unexpected Crowd")
}

test "the panel and an ant's card give the trace's numbers, and Escape leaves the trace" {
  set_time_limit(5m)
  (tab, paused) = traced_for(90s)
  var twin = paused
  found = spread_in(twin)
  expect tab.texts(css(".summary")) == ["{found.seconds} s, {found.reach.reached} reached"]

  tab.click("Details")
  drops = found.drops
  expect tab.texts(css(".whereabouts dt")) == ["In puddles", "In ants", "In jars", "Digested"]
  expect tab.texts(css(".whereabouts dd"))
    == [drops.in_puddles, drops.in_ants, drops.in_jars, drops.digested].map(n => n.with_commas())
  expect tab.texts(css(".reach b")) == ["{found.reach.reached} of 2,139"]
  firsts = [found.first_jar, found.first_larva, found.first_queen]
  expect tab.texts(css(".milestones dt"))
    == ["Since landing", "First jar", "First larva", "The queen"]
  expect tab.texts(css(".milestones dd"))[1..]
    == firsts.map(first => first.map(n => "at {n} s") else "not yet")
  expect Set.of(firsts).size == 3

  for key in ["3", "f"] { tab.press(key) }
  twin.session.grant(:follow_drop)
  wait(200ms)
  holder = twin.session.colony.ants[twin.session.followed else panic("nobody is followed")]
  marked = twin.session.offering.map(offering => offering.marked_in(holder)) else 0
  expect marked > 1 and tab.texts(css(".marked")) == ["{marked} marked drops"]
  expect tab.has_text(css(".story"), "One rose drop")
  tab.press("escape")
  wait(200ms)
  expect tab.count(css(".ant-card")) == 0 and tab.count(css(".trace")) == 1
}

test "each open chamber has a label with its count, which stays with it as the camera moves" {
  set_time_limit(5m)
  (tab, paused) = traced_for(30s)
  var twin = paused
  tab.click("Add a crowd")
  wait(200ms)
  reached = spread_in(twin).households.map(household => household.reach.reached)
  labels = tab.texts(css(".tallies li"))
  expect labels.size == 9 and reached[0] > reached[3] > 0
  expect labels[0] == "west hall: {reached[0]} of 162"
  expect labels[3] == "west gallery: {reached[3]} of 344"
  expect labels[8] == "crowd by the west hall: 0 of 323"

  for is_close in [false, true] {
    if is_close { twin.look_at(tab, vec2(800, 440)) }
    for id, box in tab.bounding_boxes(css(".tallies li")) {
      foot = twin.session.viewpoint.place_under(box.x + box.width / 2, box.y + box.height)
      expect 0 < nest.chambers[id].distance(foot) < 20
    }
  }

  tab.click("Stop tracing")
  wait(200ms)
  expect tab.count(css(".tallies")) == 0
}

fn light_of(color: TestColor) -> Int { color.r + color.g + color.b }

// Where the bellies are of a caste's ants who have syrup, and a suitable number of marked drops.
fn bellies(twin: Twin, caste: Caste, suits: fn(Int) -> Bool) -> List<Vec2> {
  (colony, offering) = (twin.session.colony, twin.session.offering else panic("nothing is traced"))
  colony.ants.filter_map(ant => {
    load = colony.ledger.vessels[ant.belly].load()
    is_wanted = ant.caste == caste and load > 0 and suits(offering.marked_in(ant))
    if is_wanted { some(belly_of(ant, load)) } else { none }
  })
}

fn mean_light(tab: BrowserTab, places: [Vec2]) -> Int {
  some_of = places[..min(places.size, 20)]
  some_of.sum(at => light_of(color_of(tab, at))) / some_of.size
}

test "with the whole nest in view, one marked drop shines, more shine brighter, and the rest dims" {
  set_time_limit(20m)
  (tab, twin) = traced_for(130s)
  draw_frame(tab)
  plain = bellies(twin, :worker, marked => marked == 0).filter(at => at.x > 1100)
  one = bellies(twin, :worker, marked => marked == 1)
  several = bellies(twin, :worker, marked => marked >= 3)
  expect mean_light(tab, several) > mean_light(tab, one) > 2 * mean_light(tab, plain)
  for at in one[..20] {
    spark = color_of(tab, at)
    expect spark.r > 200 and spark.r > spark.b > spark.g
  }

  lit_jar = bellies(twin, :jar, marked => marked >= 3)[0]
  dim_jar = bellies(twin, :jar, marked => marked == 0).last() else panic("every jar is marked")
  expect color_of(tab, lit_jar).r > 240 and light_of(color_of(tab, lit_jar)) > 500
  expect 60 < brightness(color_of(tab, dim_jar + vec2(10, 8))) < 130
}

test "a marked puddle shines beside a plain one, which keeps its color" {
  set_time_limit(5m)
  (tab, twin) = traced_for(2s)
  draw_frame(tab)
  puddles = twin.session.colony.meadow.puddles.map(puddle => puddle.at)
  expect puddles[2] == vec2(500, 172)
  (plain, marked) = (color_of(tab, puddles[0]), color_of(tab, puddles[2]))
  expect marked.r > 240 and 60 < plain.r < 130 and plain.r > plain.g + 30
}

test "a marked drop shines between two mouths, and a plain one is dim" {
  set_time_limit(5m)
  (tab, paused) = traced_for(40s)
  var twin = paused
  (colony, offering) = (copy twin.session.colony, copy twin.session.offering)
  for is_marked in [true, false] {
    drop = colony.swallows.first_where(drop => {
      drop.age == 6
        and drop.dye == :rose
        and offering?.swallows.has(drop) == is_marked
        and (is_marked or colony.ants[drop.giver].home != 0)
    }) else panic("no such drop is passing")

    mouths = colony.ants[drop.giver].mouth().mix(colony.ants[drop.taker].mouth(), 0.5)
    twin.look_at(tab, mouths)
    draw_frame(tab)
    red = twin.color_of(tab, mouths).r
    expect if is_marked { red > 240 } else { 90 < red < 170 }
  }
}

test "once the panel is closed, the picture is as if nothing had been traced" {
  set_time_limit(5m)
  pictures = [true, false].map(is_traced => {
    tab = open_world()
    wait(200ms)
    if is_traced { tab.press("t") }
    click_at(tab, pixel_of(vec2(500, 130)))
    wait(8s)
    tab.press("p")
    if is_traced { tab.click("Stop tracing") }
    draw_frame(tab)
    colors =
      List.filled_by(60, k => color_of(tab, vec2(400 + F32(k % 6) * 40, 170 + F32(k / 6) * 40)))
    tab.close()
    colors
  })

  expect pictures[0] == pictures[1]
}

test "the help explains tracing" {
  set_time_limit(5m)
  tab = open_world()
  wait(200ms)
  tab.click("How it works")
  expect tab.has_text(css("dialog"), "press Trace an offering and pour")
  expect tab.has_text(css("dialog"), "This is a fair sample")
}
