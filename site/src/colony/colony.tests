import shading { vec2 }
import ./time { ticks_per_second }

fn run_for(edit colony: Colony, seconds: Int) {
  for _ in 0..seconds * ticks_per_second { colony.step() }
}

test "thousands of ants live indoors, and each that has eaten digests a drop in 24 seconds" {
  var colony = Colony(1)
  expect colony.ants.count(ant => ant.caste != :forager) >= 2000
  fed = colony.ants.count(ant => colony.ledger.vessels[ant.belly].load() > 0)
  for _ in 0..24 * ticks_per_second {
    colony.tick += 1
    colony.digest()
  }

  expect colony.ledger.digested.total() == fed
}

test "hundreds of ants meet at once, and none is in two meetings" {
  var colony = Colony(1)
  for _ in 0..10 {
    run_for(edit colony, 1)
    expect colony.meetings.size > 100
    expect colony.ants.count(ant => ant.is_meeting) == 2 * colony.meetings.size
  }
}

// The drops of one dye that are in the workers of one chamber.
fn held_by_workers(colony: Colony, home: Int, dye: Dye) -> Int {
  colony.ants
    .filter(ant => ant.caste == :worker and ant.home == home)
    .sum(ant => colony.ledger.vessels[ant.belly].drops.count(dye))
}

test "foragers bring a new color from a puddle to the workers in their hall" {
  var colony = Colony(1)
  expect held_by_workers(colony, 0, :blue) == 0
  for _ in 0..2 { colony.drip(vec2(400, 180), :blue) }
  run_for(edit colony, 90)
  expect held_by_workers(colony, 0, :blue) > 50
}
