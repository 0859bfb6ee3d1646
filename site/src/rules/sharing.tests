import ./ledger { Ledger }

fn belly(load: Size, capacity: Size) -> Vessel {
  var ledger = Ledger()
  id = ledger.add_vessel(capacity)
  ledger.pour(id, :gold, load)
  ledger.vessels[id]
}

test "a forager feeds a hungry worker, and gives a sated one nothing" {
  expect portion(belly(100, 120), :offering, belly(3, 12), :sharing) == 7
  expect portion(belly(100, 120), :offering, belly(10, 12), :sharing) == 0
}

test "two workers trade both ways, and the emptier one gains" {
  (fuller, emptier) = (belly(9, 12), belly(4, 12))
  expect portion(fuller, :sharing, emptier, :sharing) == 2
  expect portion(emptier, :sharing, fuller, :sharing) == 1
}

test "a jar takes what's offered, and gives what's begged" {
  (jar, porter) = (belly(300, 600), belly(10, 36))
  expect portion(porter, :offering, jar, :storing) == 10
  expect portion(jar, :storing, porter, :offering) == 0
  expect portion(jar, :storing, porter, :begging) == 26
  expect portion(porter, :begging, jar, :storing) == 0
}
