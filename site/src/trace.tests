// Tests of what the page shows of a traced offering.
import shading { vec2 }
import test_tabs { css, wait }
import ./colony/nest
import ./colony/spread { Spread }
import ./looking { click_at, open_world, pixel_of }
import ./twin { Twin, traced_for }

with test_tabs

fn spread_in(twin: Twin) -> Spread {
  offering = twin.session.offering else panic("nothing is traced")
  Spread.of(offering, twin.session.colony) else panic("it hasn't landed")
}

test "T asks for a drip and takes that back, and the panel opens as the next one lands" {
  set_time_limit(5m)
  tab = open_world()
  wait(200ms)
  tab.click("Trace an offering")
  wait(3s)
  expect tab.texts(css(".trace")) == ["Pour a drip to trace: tap the meadow, or press D."]
  expect tab.attribute("Trace an offering", "aria-pressed") == "true"
  for key in ["t", "d"] { tab.press(key) }
  wait(2s)
  expect tab.count(css(".trace")) == 0

  tab.press("t")
  click_at(tab, pixel_of(vec2(20, 180)))
  wait(400ms)
  expect tab.texts(css(".trace")) == ["Your offering is falling…"]
  wait(800ms)
  tab.click("Details")
  expect tab.attribute("Trace an offering", "aria-pressed") == "false"
  expect tab.texts(css(".trace h2")) == ["Gold offering"]
  expect tab.texts(css(".whereabouts dd")) == ["1,200", "0", "0", "0"]
  expect tab.texts(css(".reach p")) == ["0 of 2,139 ants reached"]
  expect tab.texts(css(".milestones dd")) == ["0 s", "not yet", "not yet", "not yet"]

  tab.press("p")
  wait(3s)
  expect tab.texts(css(".milestones dd"))[0] == "0 s"
  tab.click("Stop tracing")
  wait(200ms)
  expect tab.count(css(".trace")) == 0 and tab.is_visible("Feeding the Unexpected Crowd")
}

test "the panel and an ant's card give the trace's numbers, and Escape leaves the trace" {
  set_time_limit(5m)
  (tab, paused) = traced_for(90s)
  var twin = paused
  found = spread_in(twin)
  expect tab.texts(css(".summary")) == ["{found.seconds} s, {found.reach.reached} reached"]

  tab.click("Details")
  drops = found.drops
  expect tab.texts(css(".whereabouts dt")) == ["In puddles", "In ants", "In jars", "Digested"]
  expect tab.texts(css(".whereabouts dd"))
    == [drops.in_puddles, drops.in_ants, drops.in_jars, drops.digested].map(n => n.with_commas())
  expect tab.texts(css(".reach b")) == ["{found.reach.reached} of 2,139"]
  firsts = [found.first_jar, found.first_larva, found.first_queen]
  expect tab.texts(css(".milestones dt"))
    == ["Since landing", "First jar", "First larva", "The queen"]
  expect tab.texts(css(".milestones dd"))[1..]
    == firsts.map(first => first.map(n => "at {n} s") else "not yet")
  expect Set.of(firsts).size == 3

  for key in ["3", "f"] { tab.press(key) }
  twin.session.grant(:follow_drop)
  wait(200ms)
  holder = twin.session.colony.ants[twin.session.followed else panic("nobody is followed")]
  marked = twin.session.offering.map(offering => offering.marked_in(holder)) else 0
  expect marked > 1 and tab.texts(css(".marked")) == ["{marked} marked drops"]
  expect tab.has_text(css(".story"), "One rose drop")
  tab.press("escape")
  wait(200ms)
  expect tab.count(css(".ant-card")) == 0 and tab.count(css(".trace")) == 1
}

test "each open chamber has a label with its count, which stays with it as the camera moves" {
  set_time_limit(5m)
  (tab, paused) = traced_for(30s)
  var twin = paused
  tab.click("Add a crowd")
  wait(200ms)
  reached = spread_in(twin).households.map(household => household.reach.reached)
  labels = tab.texts(css(".tallies li"))
  expect labels.size == 9 and reached[0] > reached[3] > 0
  expect labels[0] == "west hall: {reached[0]} of 162"
  expect labels[3] == "west gallery: {reached[3]} of 344"
  expect labels[8] == "crowd by the west hall: 0 of 323"

  for is_close in [false, true] {
    if is_close { twin.look_at(tab, vec2(800, 440)) }
    for id, box in tab.bounding_boxes(css(".tallies li")) {
      foot = twin.session.viewpoint.place_under(box.x + box.width / 2, box.y + box.height)
      expect 0 < nest.chambers[id].distance(foot) < 20
    }
  }

  tab.click("Stop tracing")
  wait(200ms)
  expect tab.count(css(".tallies")) == 0
}

test "the help explains tracing" {
  set_time_limit(5m)
  tab = open_world()
  wait(200ms)
  tab.click("How it works")
  expect tab.has_text(css("dialog"), "press Trace an offering and pour")
  expect tab.has_text(css("dialog"), "This is a fair sample")
}
