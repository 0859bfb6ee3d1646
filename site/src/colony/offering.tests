import shading { vec2 }
import ../page/keeper

// What an auditor knows of the marks in one ant, and when she first had one.
data Holding { marked: Int = 0, since: Int? = none }

// The auditor goes by the colony's own beads, meals and bellies, and not by the ledger's page.
test "at every tick, the marks add up and only move with real drops, crowds and all" {
  set_time_limit(5m)
  var colony = Colony(2)
  colony.drip(vec2(500, 180), :rose)
  var offering = Offering.of_next_drip(colony, :rose)
  colony.drip(vec2(500, 180), :rose)
  var books = List<Holding>(), digested = 0, sipped = 0, passed = 0
  for tick in 1..=150 * 30 {
    if tick == 300 { colony.open(8) }
    books.grow_by(colony.ants.size - books.size, Holding {})
    keeper.top_up(edit colony)
    colony.step()
    offering.watch(colony)

    expect offering.swallows.all(drop => drop.dye == :rose and colony.swallows.has(drop))
    for drop in offering.swallows.filter(drop => drop.age == 0) {
      books[drop.giver].marked -= 1
      books[drop.taker].marked += 1
      books[drop.taker].since = books[drop.taker].since else tick - 24
      passed += 1
    }

    for meal in colony.digestions.filter(meal => meal.dye == :rose) {
      if not offering.has_fed(colony.ants[meal.eater]) { continue }
      books[meal.eater].marked -= 1
      digested += 1
    }

    for id, ant in colony.ants {
      if ant.errand == :drinking and offering.marked_in(ant) == books[id].marked + 1 {
        books[id] = Holding { marked: books[id].marked + 1, since: books[id].since else tick - 24 }
        sipped += 1
      }

      expect offering.marked_in(ant) == books[id].marked <= colony.drops_in(id).rose
      expect offering.reached(ant).map(age => Int(age)) == books[id].since
    }

    puddles = colony.meadow.puddles.map(puddle => puddle.vessel)
    expect puddles.all(id => offering.marks.count(id) <= colony.ledger.vessels[id].drops.rose)
    expect puddles.sum(id => offering.marks.count(id)) + sipped == if tick < 24 { 0 } else { 1200 }
    expect offering.marks.digested == digested
  }

  expect sipped == 1200 and passed > 2 * 1200 and digested > 100
}

test "of drips that land together, the traced one is marked, wherever it runs off to" {
  var colony = Colony(1)
  colony.drip(vec2(1500, 180), :rose)
  colony.step()
  for _ in 0..5 { colony.drip(vec2(32, 180), :gold) }
  var offering = Offering.of_next_drip(colony, :rose)
  colony.drip(vec2(32, 180), :rose)
  colony.drip(vec2(1500, 180), :rose)
  for _ in 0..24 {
    expect not offering.has_landed() and offering.marks.marked.sum() == 0
    colony.step()
    offering.watch(colony)
  }

  expect offering.has_landed()
  expect colony.meadow.puddles.map(puddle => (puddle.at.x, offering.marks.count(puddle.vessel)))
    == [(1500, 0), (32, 0), (128, 1200)]
}
