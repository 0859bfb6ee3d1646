import ./time { ticks_per_second }

fn run_for(edit colony: Colony, seconds: Int) {
  for _ in 0..seconds * ticks_per_second { colony.step() }
}

test "thousands of ants live indoors, and each digests a drop in 24 seconds" {
  var colony = Colony(1)
  expect colony.ants.count(ant => ant.caste != :forager) >= 2000
  run_for(edit colony, 24)
  expect colony.ledger.digested.total() == colony.ants.size
}
