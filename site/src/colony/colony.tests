import ./time { ticks_per_second }

fn run_for(edit colony: Colony, seconds: Int) {
  for _ in 0..seconds * ticks_per_second { colony.step() }
}

test "thousands of ants live indoors, and each digests a drop in 24 seconds" {
  var colony = Colony(1)
  expect colony.ants.count(ant => ant.caste != :forager) >= 2000
  for _ in 0..24 * ticks_per_second {
    colony.tick += 1
    colony.digest()
  }

  expect colony.ledger.digested.total() == colony.ants.size
}

test "hundreds of ants meet at once, and none is in two meetings" {
  var colony = Colony(1)
  for _ in 0..10 {
    run_for(edit colony, 1)
    expect colony.meetings.size > 100
    expect colony.ants.count(ant => ant.is_meeting) == 2 * colony.meetings.size
  }
}
