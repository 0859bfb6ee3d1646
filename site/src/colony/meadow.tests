import ../rules/drops { Drops }

fn let_fall(edit meadow: Meadow, edit ledger: Ledger, x: F32, dye: Dye, is_viewers: Bool = false) {
  meadow.drip(vec2(x, 0), dye, is_viewers: is_viewers)
  for _ in 0..100 { meadow.step(edit ledger) }
}

test "a drip mixes with a puddle that it touches, and otherwise makes its own" {
  var meadow = Meadow(), ledger = Ledger()
  let_fall(edit meadow, edit ledger, 300, :rose)
  let_fall(edit meadow, edit ledger, 320, :blue)
  let_fall(edit meadow, edit ledger, 500, :gold)
  expect meadow.puddles.map(puddle => puddle.at) == [vec2(300, 172), vec2(500, 172)]
  expect ledger.vessels.map(vessel => vessel.drops)
    == [Drops { rose: 1200, blue: 1200 }, Drops { gold: 1200 }]
  expect meadow.drips.is_empty()
}

test "a dry puddle has no scent, and its vessel is used again" {
  var meadow = Meadow(), ledger = Ledger(), rng = random.new(1)
  let_fall(edit meadow, edit ledger, 300, :rose)
  expect meadow.scent(vec2(900, 200), ledger, edit rng) == 0
  while ledger.digest(0, 0) is not none {}
  expect meadow.scent(vec2(300, 200), ledger, edit rng) is none

  let_fall(edit meadow, edit ledger, 900, :gold)
  expect meadow.puddles.map(puddle => (puddle.at, puddle.vessel)) == [(vec2(900, 172), 0)]
}

// How many of 1,000 ants at `x` would choose the first puddle.
fn share_of_first(meadow: Meadow, ledger: Ledger, x: F32) -> Int {
  var rng = random.new(1), count = 0
  for _ in 0..1000 {
    if meadow.scent(vec2(x, 172), ledger, edit rng) == 0 { count += 1 }
  }

  count
}

test "ants prefer a near puddle, and a fresh one" {
  var meadow = Meadow(), ledger = Ledger()
  let_fall(edit meadow, edit ledger, 300, :rose)
  for _ in 0..fresh_ticks { meadow.step(edit ledger) }
  let_fall(edit meadow, edit ledger, 900, :gold)
  expect share_of_first(meadow, ledger, 350) > 950
  expect 100 < share_of_first(meadow, ledger, 600) < 190

  for _ in 0..fresh_ticks { meadow.step(edit ledger) }
  expect 450 < share_of_first(meadow, ledger, 600) < 550
}

test "a puddle holds five drips, and the next ones run off to make another at its rim" {
  var meadow = Meadow(), ledger = Ledger()
  for _ in 0..5 { let_fall(edit meadow, edit ledger, 300, :rose) }
  for dye in [Dye.blue, :gold] { let_fall(edit meadow, edit ledger, 300, dye) }
  expect ledger.vessels.map(vessel => vessel.drops)
    == [Drops { rose: 6000 }, Drops { gold: 1200, blue: 1200 }]

  // The full one reaches 70 units to each side.
  expect meadow.puddles.map(puddle => puddle.at) == [vec2(300, 172), vec2(396, 172)]
}

test "a puddle that has room for only part of a drip takes none of it" {
  var meadow = Meadow(), ledger = Ledger()
  for _ in 0..5 { let_fall(edit meadow, edit ledger, 300, :rose) }
  for _ in 0..1199 { _ = ledger.digest(0, 0) }
  let_fall(edit meadow, edit ledger, 300, :blue)
  expect ledger.vessels.map(vessel => vessel.drops) == [Drops { rose: 4801 }, Drops { blue: 1200 }]
}

test "drips on one spot flood the meadow from edge to edge, and even then none is lost" {
  var meadow = Meadow(), ledger = Ledger()
  x = each(F32(0), 700, 1600)
  for _ in 0..150 { let_fall(edit meadow, edit ledger, x, :gold) }
  expect ledger.vessels.map(vessel => vessel.drops) == List.filled(30, Drops { gold: 6000 })

  across = meadow.puddles.map(puddle => puddle.at.x)
  expect across.all(at => 32 <= at <= 1568)
  expect across.any(at => at < 125) and across.any(at => at > 1475)
}

// Stands in for the foragers. The luck of 0 takes rose while there's any.
fn sip(edit ledger: Ledger, vessel: Size, drops: Int) {
  for _ in 0..drops { _ = ledger.digest(vessel, 0) }
}

test "only what's left of the viewer's drip is taken back, whatever lands before and after it" {
  var meadow = Meadow(), ledger = Ledger()
  let_fall(edit meadow, edit ledger, 300, :rose)
  sip(edit ledger, 0, 200)
  let_fall(edit meadow, edit ledger, 300, :rose, is_viewers: true)
  sip(edit ledger, 0, 500)
  for dye in [Dye.rose, :blue] { let_fall(edit meadow, edit ledger, 300, dye) }
  let_fall(edit meadow, edit ledger, 900, :rose)
  sip(edit ledger, 1, 100)
  expect meadow.drops_to_take_back(ledger) == 700

  for _ in 0..2 {
    meadow.take_back(edit ledger)
    expect ledger.vessels.map(vessel => vessel.drops)
      == [Drops { rose: 2200, blue: 1200 }, Drops { rose: 1100 }]
    expect ledger.poured == Drops { rose: 4100, blue: 1200 }
  }
}

test "a drip that has been drunk can't be taken back once its vessel is used again" {
  var meadow = Meadow(), ledger = Ledger()
  let_fall(edit meadow, edit ledger, 300, :rose, is_viewers: true)
  sip(edit ledger, 0, 1200)
  let_fall(edit meadow, edit ledger, each(F32(300), 900), :rose)
  expect meadow.drops_to_take_back(ledger) == 0
  meadow.take_back(edit ledger)
  expect ledger.vessels.map(vessel => vessel.drops) == [Drops { rose: 1200 }]
}

test "a drip that lies on top of a flooded meadow is the one that's taken back" {
  var meadow = Meadow(), ledger = Ledger()
  for _ in 0..151 {
    let_fall(edit meadow, edit ledger, 700, :gold, is_viewers: true)
  }

  meadow.take_back(edit ledger)
  expect ledger.vessels.map(vessel => vessel.load()) == List.filled(30, 6000) + [0]
}
