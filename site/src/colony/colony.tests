import shading { vec2 }
import ./time { ticks_per_second }

fn run_for(edit colony: Colony, seconds: Int) {
  for _ in 0..seconds * ticks_per_second { colony.step() }
}

test "thousands of ants live indoors, and each that has eaten digests a drop in 20 seconds" {
  var colony = Colony(1)
  expect colony.ants.count(ant => ant.caste != :forager) >= 2000
  fed = colony.ants.count(ant => colony.ledger.vessels[ant.belly].load() > 0)
  for _ in 0..20 * ticks_per_second {
    colony.tick += 1
    colony.digest()
  }

  expect colony.ledger.digested.total() == fed
}

test "hundreds of ants meet at once, and none is in two meetings" {
  var colony = Colony(1)
  for _ in 0..10 {
    run_for(edit colony, 1)
    expect colony.meetings.size > 100
    expect colony.ants.count(ant => ant.is_meeting) == 2 * colony.meetings.size
  }
}

// The drops of one dye that are in the workers of one chamber.
fn held_by_workers(colony: Colony, home: Int, dye: Dye) -> Int {
  colony.ants
    .filter(ant => ant.caste == :worker and ant.home == home)
    .sum(ant => colony.ledger.vessels[ant.belly].drops.count(dye))
}

test "foragers bring a new color from a puddle to the workers in their hall" {
  var colony = Colony(1)
  expect held_by_workers(colony, 0, :blue) == 0
  for _ in 0..2 { colony.drip(vec2(400, 180), :blue) }
  run_for(edit colony, 90)
  expect held_by_workers(colony, 0, :blue) > 50
}

// Runs the colony with a puddle beside each gate that never dries up.
fn feast(edit colony: Colony, dye: Dye, seconds: Int) {
  for _ in 0..seconds / 5 {
    for x in [F32(400), 1200] { colony.drip(vec2(x, 180), dye) }
    run_for(edit colony, 5)
  }
}

fn stored(colony: Colony) -> Int {
  colony.ants.filter(ant => ant.caste == :jar).sum(ant => colony.ledger.vessels[ant.belly].load())
}

test "porters carry a new color to every chamber, and the jars swell with the surplus" {
  set_time_limit(2m)
  var colony = Colony(1)
  before = stored(colony)
  expect held_by_workers(colony, 7, :blue) == 0
  feast(edit colony, :blue, 180)

  for home in 0..8 { expect held_by_workers(colony, home, :blue) > 500 }
  expect stored(colony) > before * 5 / 4
}

test "when the syrup runs out, the jars give theirs back" {
  set_time_limit(2m)
  var colony = Colony(1)
  before = stored(colony)

  // The workers have over two minutes of their own syrup to get through first.
  run_for(edit colony, 300)
  expect stored(colony) < before / 4
}
