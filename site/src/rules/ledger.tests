test "a drop keeps its dye from the puddle until it's digested" {
  var ledger = Ledger()
  (puddle, ant) = (ledger.add_vessel(10), ledger.add_vessel(2))
  ledger.pour(puddle, :blue, 3)
  expect ledger.pass(puddle, ant, 0) == some(Dye.blue)
  expect ledger.digest(ant, 0) == some(Dye.blue)
  expect ledger.vessels.map(vessel => vessel.drops) == [Drops { blue: 2 }, Drops {}]
  expect (ledger.poured, ledger.digested) == (Drops { blue: 3 }, Drops { blue: 1 })
}

test "syrup that doesn't fit isn't poured, and isn't counted" {
  var ledger = Ledger()
  puddle = ledger.add_vessel(10)
  ledger.pour(puddle, :rose, 7)
  ledger.pour(puddle, :gold, 7)
  expect ledger.vessels[puddle].drops == Drops { rose: 7, gold: 3 }
  expect ledger.poured == Drops { rose: 7, gold: 3 }
}

test "an empty ant gives nothing, and a full one takes nothing" {
  var ledger = Ledger()
  (empty, full, other) = (ledger.add_vessel(2), ledger.add_vessel(1), ledger.add_vessel(2))
  ledger.pour(full, :rose, 1)
  ledger.pour(other, :gold, 1)
  expect ledger.pass(empty, other, 0) is none
  expect ledger.pass(other, full, 0) is none
  expect ledger.pass(other, other, 0) is none
  expect ledger.digest(empty, 0) is none
  expect ledger.vessels.map(vessel => vessel.load()) == [0, 1, 1]
}

test "the page lists each move that was made, in order, until it's turned" {
  var ledger = Ledger()
  (puddle, ant) = (ledger.add_vessel(10), ledger.add_vessel(1))
  ledger.pour(puddle, :blue, 12)
  for _ in 0..2 { _ = ledger.pass(puddle, ant, 0) }
  for _ in 0..2 { _ = ledger.digest(ant, 0) }
  expect ledger.page
    == [Move.poured(puddle, 10), :passed(puddle, ant), :digested(ant)].map(move => Entry {
      dye: :blue,
      move,
    })

  ledger.turn_page()
  expect ledger.page.is_empty() and ledger.vessels[puddle].drops == Drops { blue: 9 }
}

test "syrup that's taken back is no longer counted as poured, and the page lists it" {
  var ledger = Ledger()
  puddle = ledger.add_vessel(10)
  ledger.pour(puddle, :rose, 4)
  ledger.pour(puddle, :gold, 5)
  ledger.take_back(puddle, :gold, 3)
  expect ledger.vessels[puddle].drops == Drops { rose: 4, gold: 2 }
  expect (ledger.poured, ledger.digested) == (Drops { rose: 4, gold: 2 }, Drops {})
  expect ledger.page.last() == Entry { dye: :gold, move: :taken_back(puddle, 3) }
}
