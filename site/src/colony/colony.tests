import shading { vec2 }
import ../page/keeper
import ./census
import ./errand { Errand }
import ./time { ticks_per_second }

fn run_for(edit colony: Colony, seconds: Int) {
  for _ in 0..seconds * ticks_per_second { colony.step() }
}

test "thousands of ants live indoors, and each worker that has eaten digests a drop in 24 seconds" {
  var colony = Colony(1)
  expect colony.ants.count(ant => ant.caste != :forager) >= 2000
  adults = colony.ants.filter(ant => ant.caste is not :larva | :queen)
  fed = adults.count(ant => colony.ledger.vessels[ant.belly].load() > 0)
  for _ in 0..24 * ticks_per_second {
    colony.tick += 1
    colony.digest()
  }

  // In that time each of the 56 larvae digests 3 drops, and the queen 36.
  expect colony.ledger.digested.total() == fed + 56 * 3 + 36
}

test "hundreds of ants meet at once, and none is in two meetings" {
  var colony = Colony(1)
  for _ in 0..10 {
    run_for(edit colony, 1)
    expect colony.meetings.size > 100
    expect colony.ants.count(ant => ant.is_meeting) == 2 * colony.meetings.size
  }
}

// The drops of one dye that are in the workers of one chamber.
fn held_by_workers(colony: Colony, home: Int, dye: Dye) -> Int {
  colony.ants
    .filter(ant => ant.caste == :worker and ant.home == home)
    .sum(ant => colony.ledger.vessels[ant.belly].drops.count(dye))
}

// Runs the colony with a puddle beside each gate that never dries up. They never overflow either,
// since a shorter walk would lower the traffic by itself.
fn feast(edit colony: Colony, dye: Dye, seconds: Int) {
  for _ in 0..seconds / 5 {
    for x in [F32(400), 1200] {
      puddles = colony.meadow.puddles.filter(puddle => puddle.at.x == x)
      left = puddles.sum(puddle => colony.ledger.vessels[puddle.vessel].load())
      if left <= 4800 { colony.drip(vec2(x, 180), dye) }
    }

    run_for(edit colony, 5)
  }
}

fn stored(colony: Colony) -> Int {
  colony.ants.filter(ant => ant.caste == :jar).sum(ant => colony.ledger.vessels[ant.belly].load())
}

test "foragers bring a new color from a puddle to the workers in their hall" {
  var colony = Colony(1)
  expect held_by_workers(colony, 0, :blue) == 0
  feast(edit colony, :blue, 90)
  expect held_by_workers(colony, 0, :blue) > 50
}

test "porters carry a new color to every chamber and larva, and the jars swell with the surplus" {
  set_time_limit(5m)
  var colony = Colony(1)
  before = stored(colony)
  expect held_by_workers(colony, 7, :blue) == 0
  feast(edit colony, :blue, 180)

  for home in 0..8 { expect held_by_workers(colony, home, :blue) > 500 }
  for ant in colony.ants.filter(ant => ant.caste is :larva | :queen) {
    expect colony.ledger.vessels[ant.belly].drops.blue > 0
  }

  // The 20 jars have room for 16,000 drops.
  feast(edit colony, :blue, 540)
  expect before < 13_500 and stored(colony) > 15_800
}

test "when the syrup runs out, the jars give theirs back" {
  set_time_limit(2m)
  var colony = Colony(1)
  before = stored(colony)

  // The workers have about four minutes of their own syrup to get through first.
  run_for(edit colony, 380)
  expect stored(colony) < before / 4
}

// The mean number of foragers that are out, over a feast of this many seconds.
fn traffic(edit colony: Colony, seconds: Int) -> Int {
  var total = 0
  for _ in 0..seconds / 5 {
    feast(edit colony, :gold, 5)
    total += census.foragers_out(colony)
  }

  total / (seconds / 5)
}

test "traffic rises when a crowd arrives, and falls again once it's fed" {
  set_time_limit(5m)
  var colony = Colony(each(1, 2))
  feast(edit colony, :gold, 360)

  // The jars are nearly full by now. A sated colony's foragers go out in waves about 90 seconds
  // apart, so its means cover a whole one. A crowd is fed in about a minute.
  sated = traffic(edit colony, 90)

  colony.open(8)
  hungry = traffic(edit colony, 60)
  feast(edit colony, :gold, 90)
  fed = traffic(edit colony, 90)

  expect hungry * 2 > sated * 3
  expect fed * 4 < hungry * 3
  expect held_by_workers(colony, 8, :gold) > 240 * 5
}

test "a crowd brings no syrup, and its chamber only opens once" {
  var colony = Colony(1)
  (ants, poured) = (colony.ants.size, colony.ledger.poured)
  for _ in 0..2 { colony.open(11) }
  expect colony.ants.size == ants + 323 and colony.ledger.poured == poured
  expect colony.sealed_chambers() == [8, 9, 10, 12, 13]
}

// Whether she's in a chamber that's open, in a tunnel that leads to one, or a forager outside.
fn is_where_she_may_be(ant: Ant, colony: Colony) -> Bool {
  id = ant.body.chamber else return ant.caste == :forager
  colony.opened_at[id] is not none
    and (ant.body.is_in_tunnel() or nest.chambers[id].distance(ant.body.at) < 0.1)
}

test "through crowds, famine and plenty, ants keep their own bellies and only foragers go out" {
  set_time_limit(3m)
  var colony = Colony(3), rng = random.new(3)
  for second in 0..240 {
    if second % 30 == 10 { colony.open(8 + rng.below(6)) }
    if second > 150 {
      colony.drip(vec2(F32(rng.below(1600)), 180), Dye.all[second % 3])
    }

    run_for(edit colony, 1)
    expect colony.ants.all(ant => is_where_she_may_be(ant, colony))
  }

  for dye in Dye.all {
    found = census.account(colony, dye)
    expect found.drops.in_puddles + found.drops.in_ants + found.drops.in_jars + found.drops.digested
      == found.poured
  }

  owned = colony.ants.map(ant => ant.belly) + colony.meadow.puddles.map(puddle => puddle.vessel)
  expect owned.sorted() == List.filled_by(colony.ledger.vessels.size, id => id)
  expect colony.ants.all(ant => colony.ledger.vessels[ant.belly].capacity == ant.caste.capacity)
}

// The same colony with the same luck, but starving: every crowd has come, and the brood, the queen
// and the jars are empty, as are the workers who are at home.
fn starved(colony: Colony) -> Colony {
  var twin = copy colony
  for id in colony.sealed_chambers() { twin.open(id) }
  twin.rng = colony.rng
  for ant in colony.ants {
    if ant.errand is not :mingling | :waiting | :hanging { continue }
    while twin.ledger.digest(ant.belly, 0) is not none {}
  }

  twin
}

// Hunger may only reach a forager as drops that she gives. Those that she agrees to in this tick
// don't pass until later.
test "the colony's hunger changes neither where a forager walks nor whom she meets" {
  set_time_limit(2m)
  var colony = Colony(1), seen_meeting = 0
  for tick in 0..40 * ticks_per_second {
    if tick % 300 == 0 { colony.drip(vec2(500, 180), :rose) }
    if tick % 7 != 0 {
      colony.step()
      continue
    }

    var twin = starved(colony)
    twin.step()
    colony.step()
    expect census.hungry(twin) > census.hungry(colony) + 2000
    for id, ant in colony.ants {
      if ant.caste != :forager { continue }
      expect twin.ants[id] == ant
      if ant.is_meeting { seen_meeting += 1 }
    }
  }

  expect seen_meeting > 1000
}

// Runs two colonies side by side with Refill on, and expects every ant who isn't held apart to do
// just the same in both. It compares what the ants do and not what the colony keeps, so it doesn't
// matter where a count is stored. An ant is held apart by seeming to be in a meeting that never
// ends.
fn expect_alike(edit colony: Colony, edit twin: Colony, is_apart: fn(Int) -> Bool) {
  var begun = List<Errand>()
  for _ in 0..120 * ticks_per_second {
    errands = colony.ants.map(ant => ant.errand)

    // Newcomers draw luck to digest by, after everyone else.
    twin.rng = colony.rng
    keeper.top_up(edit colony)
    keeper.top_up(edit twin)
    colony.step()
    twin.step()
    for id, ant in colony.ants {
      if is_apart(id) { continue }
      expect twin.ants[id] == ant and twin.drops_in(id) == colony.drops_in(id)
      if ant.errand != errands[id] { begun.push(ant.errand) }
    }
  }

  expect census.hungry(twin) > census.hungry(colony) + 200
  for errand in [Errand.searching, :unloading, :fetching, :passing_on, :filling_jar] {
    expect begun.count(other => other == errand) >= 10
  }
}

test "a crowd that nobody meets changes nothing that any other ant does" {
  set_time_limit(5m)
  var colony = Colony(1)
  for _ in 0..120 * ticks_per_second {
    keeper.top_up(edit colony)
    colony.step()
  }

  var twin = copy colony
  for id in 8..each(9, 14) { twin.open(id) }
  for id in colony.ants.size..twin.ants.size { twin.ants[id].is_meeting = true }
  expect_alike(edit colony, edit twin, _ => false)
}

test "hungry neighbors whom nobody meets change nothing that any other ant does" {
  set_time_limit(5m)
  var colony = Colony(each(1, 2))
  apart = List.filled_by(colony.ants.size, id => {
    caste = colony.ants[id].caste
    caste is :larva | :queen or (caste is :worker | :porter and id % 3 == 0)
  })

  for id, ant in copy colony.ants {
    if not apart[id] { continue }
    colony.ants[id].is_meeting = true
    colony.ledger.pour(ant.belly, :gold, ant.caste.capacity)
  }

  var twin = copy colony
  for id, ant in colony.ants {
    while apart[id] and twin.ledger.digest(ant.belly, 0) is not none {}
  }

  expect_alike(edit colony, edit twin, id => apart[id])
}
