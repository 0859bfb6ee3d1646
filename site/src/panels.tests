// Tests of what the card, the chart, the trace, the toolbar and the dialogs say.
import shading { vec2 }
import test_tabs { becomes_true, css, wait }
import ./colony/nest
import ./looking { click_at, counted, number_in, open_quiet_world, open_world, pixel_of }
import ./page/session_helpers { panel }
import ./twin { belly_of, find_ant, paused_after, traced_for }

with test_tabs

test "a followed drop starts in a forager, who passes it to a porter" {
  set_time_limit(5m)
  tab = open_world()
  wait(5s)
  tab.click("Rose syrup")
  tab.click("Follow a drop")
  wait(200ms)
  expect tab.texts(css(".ant-card h2")) == ["Forager"]
  expect tab.texts(css(".story p")) == ["One rose drop, 1 mouth so far", "Forager"]

  // She has only just come in, so nobody has turned her away.
  expect becomes_true(10s, () => tab.is_visible("Offering her load"))
  expect tab.texts(css(".meetings li")) == ["–", "–", "–", "–", "–"]
  expect tab.texts(css(".decision")) == ["No meetings to go by yet."]
  expect becomes_true(60s, () => tab.has_text(css(".mouths"), "Forager → Porter"))
}

test "a forager's card shows the load and the meetings that she decides by" {
  set_time_limit(5m)
  (tab, twin) = paused_after(7s)
  colony = twin.session.colony

  // Her latest meeting differs from her earliest, so the order shows.
  id = find_ant(twin, (id, ant) => {
    ant.errand == :unloading
      and 4 <= ant.memory.total() < 64
      and ant.memory.unloaded[0] != ant.memory.unloaded[4]
      and colony.drops_in(id).total() > 0
      and twin.is_clear(belly_of(ant, colony.drops_in(id).total()), [id])
  })

  (load, unloaded) = (colony.drops_in(id).total(), colony.ants[id].memory.unloaded)
  var near = twin
  near.look_at(tab, belly_of(colony.ants[id], load))
  click_at(tab, near.pixel_of(belly_of(colony.ants[id], load)))
  wait(200ms)

  limit = unloaded.sum(drops => Int(drops else 0)) / 2
  expect tab.texts(css(".ant-card h2")) == ["Forager"]
  expect tab.texts(css(".holding"))[0].starts_with("{load} of 96 drops: ")
  expect tab.texts(css(".meetings li")) == unloaded.map(drops => drops.map(n => "{n}") else "–")
  expect tab.texts(css(".decision"))
    == ["So far, her meetings tell her to go out when she's down to {limit} drops."]
}

test "the chart counts a crowd as hungry, and the button stops when every chamber is open" {
  set_time_limit(5m)
  tab = open_world()
  wait(2s)

  // About a fifth of the 64 foragers start outside.
  expect 6 < number_in(tab, ".traffic b") < 20 and number_in(tab, ".hunger b") < 40
  tab.click("Add a crowd")
  wait(1200ms)
  expect 240 <= number_in(tab, ".hunger b") < 280

  for _ in 0..5 { tab.click("Add a crowd") }
  wait(200ms)
  expect tab.is_disabled("Add a crowd")
}

test "the chart has a scale for each count, time marks, and a mark where each crowd arrived" {
  set_time_limit(5m)
  tab = open_world()
  wait(2500ms)
  expect tab.texts(css(".scale.traffic span")) == ["40", "20", "0"]
  expect tab.texts(css(".scale.hunger span")) == ["400", "200", "0"]
  expect tab.texts(css(".times span")) == ["−4m", "−3m", "−2m", "−1m", "now"]
  expect tab.count(css(".arrival")) == 0

  for _ in 0..2 {
    tab.click("Add a crowd")
    wait(6s)
  }

  // About 480 are hungry, and the chart is 240 seconds wide.
  expect tab.texts(css(".scale.hunger span")) == ["600", "300", "0"]
  chart = tab.bounding_box(css(".pulse svg"))
  seconds_ago = tab.bounding_boxes(css(".arrival")).map(mark => {
    ((chart.x + chart.width - mark.x - mark.width / 2) / chart.width * 240).round()
  })

  expect seconds_ago == [12.0, 6.0]
}

test "T asks for a drip and takes that back, and the panel opens as the next one lands" {
  set_time_limit(5m)
  tab = open_world()
  wait(200ms)
  tab.click("Trace an offering")
  wait(3s)
  expect tab.texts(css(".trace")) == ["Pour a drip to trace: tap the meadow, or press D."]
  expect tab.attribute("Trace an offering", "aria-pressed") == "true"
  for key in ["t", "d"] { tab.press(key) }
  wait(2s)
  expect tab.count(css(".trace")) == 0

  tab.press("t")
  click_at(tab, pixel_of(vec2(20, 180)))
  wait(400ms)
  expect tab.texts(css(".trace")) == ["Your offering is falling…"]
  wait(800ms)
  tab.click("Details")
  expect tab.attribute("Trace an offering", "aria-pressed") == "false"
  expect tab.texts(css(".trace h2")) == ["Gold offering"]
  expect tab.texts(css(".whereabouts dd")) == ["1,200", "0", "0", "0"]
  expect tab.texts(css(".reach p")) == ["0 of 2,139 ants reached"]
  expect tab.texts(css(".milestones dd")) == ["0 s", "not yet", "not yet", "not yet"]

  tab.press("p")
  wait(3s)
  expect tab.texts(css(".milestones dd"))[0] == "0 s"
  tab.click("Stop tracing")
  wait(200ms)
  expect tab.count(css(".trace")) == 0 and tab.is_visible("Feeding the Unexpected Crowd")
}

test "the panel and an ant's card give the trace's numbers, and Escape leaves the trace" {
  set_time_limit(5m)
  (tab, paused) = traced_for(90s)
  var twin = paused
  found = panel(twin.session)
  expect tab.texts(css(".summary")) == ["{found.seconds} s, {found.reach.reached} reached"]

  tab.click("Details")
  drops = found.drops
  expect tab.texts(css(".whereabouts dt")) == ["In puddles", "In ants", "In jars", "Digested"]
  expect tab.texts(css(".whereabouts dd"))
    == [drops.in_puddles, drops.in_ants, drops.in_jars, drops.digested].map(n => n.with_commas())
  expect tab.texts(css(".reach b")) == ["{found.reach.reached} of 2,139"]
  firsts = [found.first_jar, found.first_larva, found.first_queen]
  expect tab.texts(css(".milestones dt"))
    == ["Since landing", "First jar", "First larva", "The queen"]
  expect tab.texts(css(".milestones dd"))[1..]
    == firsts.map(first => first.map(n => "at {n} s") else "not yet")
  expect Set.of(firsts).size == 3

  for key in ["3", "f"] { tab.press(key) }
  twin.session.grant(:follow_drop)
  wait(200ms)
  holder = twin.session.colony.ants[twin.session.followed_ant else panic("nobody is followed")]
  marked = twin.session.offering.map(offering => offering.marked_in(holder)) else 0
  expect marked > 1 and tab.texts(css(".marked")) == ["{marked} marked drops"]
  expect tab.has_text(css(".story"), "One rose drop")
  tab.press("escape")
  wait(200ms)
  expect tab.count(css(".ant-card")) == 0 and tab.count(css(".trace")) == 1
}

test "each open chamber has a label with its count, which stays with it as the camera moves" {
  set_time_limit(5m)
  (tab, paused) = traced_for(30s)
  var twin = paused
  tab.click("Add a crowd")
  wait(200ms)
  reached = panel(twin.session).households.map(household => household.reach.reached)
  labels = tab.texts(css(".tallies li"))
  expect labels.size == 9 and reached[0] > reached[3] > 0
  expect labels[0] == "west hall: {reached[0]} of 162"
  expect labels[3] == "west gallery: {reached[3]} of 344"
  expect labels[8] == "crowd by the west hall: 0 of 323"

  for is_close in [false, true] {
    if is_close { twin.look_at(tab, vec2(800, 440)) }
    for id, box in tab.bounding_boxes(css(".tallies li")) {
      foot = twin.session.viewpoint.place_under(box.x + box.width / 2, box.y + box.height)
      expect 0 < nest.chambers[id].distance(foot) < 20
    }
  }

  tab.click("Stop tracing")
  wait(200ms)
  expect tab.count(css(".tallies")) == 0
}

test "the trace's panel closes as its drip is taken back" {
  set_time_limit(5m)
  tab = open_quiet_world()
  tab.press("t")
  click_at(tab, pixel_of(vec2(0, 180)))
  wait(each(400ms, 1200ms))
  expect tab.count(css(".trace")) == 1
  tab.press("z")
  wait(2s)
  expect tab.count(css(".trace, .tallies")) == 0
}

const take_back = "Take back my last drip"

test "each of the viewer's drips enables taking back, and Refill's and a new colony don't" {
  set_time_limit(5m)
  tab = open_world()
  wait(1s)
  expect tab.is_disabled(take_back)
  tab.press("d")
  wait(400ms)
  expect tab.is_enabled(take_back)
  if each(false, true) { tab.click(take_back) } else { tab.press("z") }
  wait(100ms)
  expect tab.is_disabled(take_back)

  // The keys still work, though the button that had the focus is disabled.
  tab.press("d")
  wait(100ms)
  expect tab.is_enabled(take_back)
  tab.click("How it works")
  expect tab.has_text(css("dialog"), "press the curled arrow, Take back my last drip")
  tab.click("Start a new colony")
  wait(100ms)
  expect tab.is_disabled(take_back)
}

test "the table accounts for every drop, including those that the viewer pours" {
  set_time_limit(5m)
  tab = open_world()
  wait(2s)
  tab.click("Refill")
  wait(200ms)
  before = counted(tab)
  click_at(tab, pixel_of(vec2(800, 100)))
  wait(3s)
  after = counted(tab)

  expect List.filled_by(3, dye => after[dye][0] - before[dye][0]) == [0, 1200, 0]
  expect before[1][1] == 0 and after[1][1] > 0
  expect after[1][4] > before[1][4]
  for row in after { expect row[1..].sum() == row[0] }
}

test "the help says that a followed drop is picked to keep moving" {
  set_time_limit(5m)
  tab = open_world()
  wait(200ms)
  tab.click("How it works")
  expect tab.has_text(css("dialog"), "Drops of one color are all alike.")
  expect tab.has_text(
    css("dialog"),
    "picks a drop that keeps moving, while most drops wait longer.",
  )
}

test "the help explains tracing" {
  set_time_limit(5m)
  tab = open_world()
  wait(200ms)
  tab.click("How it works")
  expect tab.has_text(css("dialog"), "press Trace an offering and pour")
  expect tab.has_text(css("dialog"), "This is a fair sample")
}
