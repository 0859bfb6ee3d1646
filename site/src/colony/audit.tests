// An auditor keeps her own books beside a running colony, and compares them after every tick. She
// only goes by what a viewer could see: drips, sips, beads between mouths, and ants who part. Her
// numbers are written out here, so that a slip in the colony's isn't in hers too.
import shading { vec2 }
import ../rules/drops { Drops, Dye }
import ../rules/sharing { Stance }
import ./ant { Ant }
import ./caste { Caste }
import ./census
import ./colony { Colony }

data Falling { lands_at: Int, dye: Dye }

// How an ant came to a meeting, and how many drops she has given and digested since.
data Visit { stance: Stance, load: Int, capacity: Int, given: Int = 0, digested: Int = 0 }

// What's known of one ant. `diary` has what she gave at each meeting since she last came home. She
// has held syrup for `fed_for` ticks without digesting any.
data Page {
  drops: Drops,
  visit: Visit? = none,
  diary: List<Int> = [],
  last_digested: Int? = none,
  fed_for: Int = 0,
  is_out: Bool = false,
}

// How often each thing was seen, so that a test can tell that its run had them all.
data Seen { sips: Int = 0, returns: Int = 0, empty_exits: Int = 0, loaded_exits: Int = 0 }

type Auditor {
  ants: List<Ant> = [],
  pages: List<Page> = [],
  puddles: List<Drops> = [],
  falling: List<Falling> = [],
  poured: Drops,
  digested: Drops = Drops {},
  seen: Seen = Seen {},
}

fn Auditor.new(colony: Colony) -> Auditor {
  Auditor {
    ants: colony.ants,
    pages: List.filled_by(colony.ants.size, id => Page {
      drops: colony.drops_in(id),
      is_out: colony.ants[id].body.chamber is none,
    }),
    poured: colony.ledger.poured,
  }
}

// A newcomer should be empty, and nobody else should be any different.
fn Auditor.open(edit self, edit colony: Colony, chamber: Int) {
  colony.open(chamber)
  expect colony.ants[..@ants.size] == @ants
  @pages.grow_by(colony.ants.size - @pages.size, Page { drops: Drops {} })
  @ants = colony.ants
}

fn Auditor.drip(edit self, edit colony: Colony, x: F32, dye: Dye) {
  colony.drip(vec2(x, 180), dye)
  @falling.push(Falling { lands_at: colony.tick + 24, dye })
}

fn Auditor.run(edit self, edit colony: Colony, seconds: Int) {
  for _ in 0..seconds * 30 {
    colony.step()
    @check_decisions(colony)
    @check_meadow(colony)
    @enter_greetings(colony)
    @enter_swallows(colony)
    @enter_digestions(colony)
    @check_partings(colony)
    @check_memories(colony)
    @check_census(colony)
    for id, page in @pages { expect colony.drops_in(id) == page.drops }
    expect colony.ledger.poured == @poured and colony.ledger.digested == @digested
    @ants = colony.ants
  }
}

fn last_five(diary: [Int]) -> [Int] { diary[max(diary.size - 5, 0)..] }

// A forager who's free in her hall leaves once she's down to half of what her last five meetings
// took, or to a third of her 96 drops if that's less.
fn Auditor.check_decisions(edit self, colony: Colony) {
  for id, before in @ants {
    if before.caste != :forager or before.errand != :unloading { continue }
    (after, load) = (colony.ants[id], @pages[id].drops.total())
    if before.body.is_traveling() {
      expect after.errand == :unloading
      continue
    }

    leaves = not before.is_meeting and load <= 32 and load * 2 <= last_five(@pages[id].diary).sum()
    expect after.errand == (if leaves { :searching } else { :unloading })
    expect after.body.is_traveling() == leaves and after.body.chamber == before.home
    if leaves { @pages[id].is_out = true }
    if leaves and load == 0 { @seen.empty_exits += 1 }
    if leaves and load > 0 { @seen.loaded_exits += 1 }
  }
}

// Each drip is 1,200 drops. What's missing from a puddle is in the foragers who stand at its rim.
fn Auditor.check_meadow(edit self, colony: Colony) {
  var expected = Drops {}, found = Drops {}
  for drip in @falling.filter(drip => drip.lands_at == colony.tick) {
    @poured.add(drip.dye, 1200)
    expected.add(drip.dye, 1200)
  }

  puddles = colony.meadow.puddles.map(puddle => colony.ledger.vessels[puddle.vessel].drops)
  for dye in Dye.all {
    expected.add(dye, @puddles.sum(drops => drops.count(dye)))
    found.add(dye, puddles.sum(drops => drops.count(dye)))
  }

  for id, ant in colony.ants {
    if ant.errand != :drinking { continue }

    // She may have digested a drop in the same tick, which would hide her sip.
    var had = colony.drops_in(id)
    for meal in colony.digestions.filter(meal => meal.eater == id) { had.add(meal.dye, 1) }
    dye = Dye.all.first_where(dye => had.count(dye) > @pages[id].drops.count(dye)) else continue
    expect ant.caste == :forager and ant.body.chamber is none
    expect (ant.body.at - colony.meadow.puddles[ant.target].at).length() < 90
    @pages[id].drops.add(dye, 1)
    found.add(dye, 1)
    @seen.sips += 1
  }

  expect found == expected
  @puddles = puddles
}

fn Auditor.enter_greetings(edit self, colony: Colony) {
  for id, ant in colony.ants {
    if not ant.is_meeting or @ants[id].is_meeting { continue }
    load = @pages[id].drops.total()
    @pages[id].visit = Visit { stance: ant.stance(), load, capacity: ant.caste.capacity }
  }
}

fn Auditor.enter_swallows(edit self, colony: Colony) {
  for drop in colony.swallows {
    if drop.age > 0 { continue }
    (giver, taker) = (colony.ants[drop.giver], colony.ants[drop.taker])
    expect giver.is_meeting and taker.is_meeting and giver.body.chamber == taker.body.chamber
    expect (giver.mouth() - taker.mouth()).length() < 25
    @pages[drop.giver].drops.add(drop.dye, -1)
    if edit @pages[drop.giver].visit is some(visit) { visit.given += 1 }
    @pages[drop.taker].drops.add(drop.dye, 1)
  }
}

// An adult takes 24 seconds over a drop, a larva 8, and the queen two thirds of one.
table ticks_to_digest(caste: Caste) -> Int {
  :queen => 20
  :larva => 240
  else   => 720
}

fn Auditor.enter_digestions(edit self, colony: Colony) {
  for edit page in @pages {
    page.fed_for = if page.drops.total() > 0 { page.fed_for + 1 } else { 0 }
  }

  for meal in colony.digestions {
    edit page = @pages[meal.eater]
    if page.last_digested is some(tick) {
      expect colony.tick - tick >= ticks_to_digest(colony.ants[meal.eater].caste)
    }

    (page.last_digested, page.fed_for) = (colony.tick, 0)
    page.drops.add(meal.dye, -1)
    if edit page.visit is some(visit) { visit.digested += 1 }
    @digested.add(meal.dye, 1)
  }

  for id, page in @pages { expect page.fed_for < ticks_to_digest(colony.ants[id].caste) }
}

fn agreed(giver: Visit, taker: Visit) -> Int {
  if giver.stance == :begging or taker.stance == :offering { return 0 }
  room = taker.capacity - taker.load
  match (giver.stance, taker.stance) {
    (:sharing, _) => min(giver.load / 4, room)
    (:offering, :sharing) => (room - taker.capacity / 6).clamp(0, giver.load)
    else => min(giver.load, room)
  }
}

// Each gives what was agreed. She only falls short by a drop that she has digested meanwhile.
fn Auditor.check_partings(edit self, colony: Colony) {
  for id, ant in colony.ants {
    if ant.is_meeting or not @ants[id].is_meeting { continue }
    expect colony.ants[ant.last_met].last_met == id
    mine = @pages[id].visit else panic("she never met anyone")
    hers = @pages[ant.last_met].visit else panic("she met alone")
    expect agreed(mine, hers) - mine.digested <= mine.given <= agreed(mine, hers)
    if ant.caste == :forager { @pages[id].diary.push(mine.given) }
  }
}

// A worker holds 12 drops and a larva 16, and each is hungry below half of that.
fn Auditor.check_census(edit self, colony: Colony) {
  var hungry = 0
  for id, ant in colony.ants {
    edit page = @pages[id]
    if @ants[id].body.chamber is none and ant.body.chamber is not none { page.is_out = false }
    if (ant.caste, page.drops.total()) is (:worker, 0..=5) | (:larva, 0..=7) { hungry += 1 }
  }

  expect census.hungry(colony) == hungry
  expect census.foragers_out(colony) == @pages.count(page => page.is_out)
}

fn Auditor.check_memories(edit self, colony: Colony) {
  for id, before in @ants {
    if before.caste != :forager { continue }
    after = colony.ants[id]
    edit page = @pages[id]
    if before.errand != :unloading and after.errand == :unloading {
      page.diary.clear()
      @seen.returns += 1
    }

    expect after.memory.unloaded.filter_map(drops => drops.map(n => Int(n)))
      == last_five(page.diary)
  }
}

test "the books agree at every tick, through plenty, two crowds and a famine" {
  set_time_limit(5m)
  var colony = Colony(4), auditor = Auditor(colony)
  for round in 0..8 {
    if round == 2 { auditor.open(edit colony, 8) }
    if round == 5 { auditor.open(edit colony, 13) }
    auditor.drip(edit colony, 450, Dye.all[round % 3])
    auditor.drip(edit colony, 1150, Dye.all[round / 3])
    auditor.run(edit colony, 10)
  }

  auditor.run(edit colony, 70)

  expect auditor.puddles.all(drops => drops.total() == 0)
  expect auditor.seen.sips == 16 * 1200 and auditor.seen.returns > 150
  expect auditor.seen.empty_exits > 5 and auditor.seen.loaded_exits > 100
}

test "the books agree while foragers drink from puddles that overflow" {
  set_time_limit(5m)
  var colony = Colony(2), auditor = Auditor(colony)
  for round in 0..16 {
    auditor.drip(edit colony, 450, Dye.all[round % 3])
    auditor.run(edit colony, 1)
  }

  expect auditor.puddles.size >= 3 and auditor.seen.sips > 500
}

type Act = crowd(Crowd) | drip(u8, Dye) | wait
type Crowd = Int where 8 <= it < 14

test "the books agree in any colony, whatever the viewer does first" (seed: u16, acts: [Act; 5]) {
  set_time_limit(5m)
  var colony = Colony(seed), auditor = Auditor(colony)
  for act in acts {
    match act {
      :crowd(chamber) => auditor.open(edit colony, chamber)
      :drip(x, dye) => auditor.drip(edit colony, F32(x) * 7 - 90, dye)
      :wait => auditor.run(edit colony, 1)
    }
  }

  auditor.run(edit colony, 2)
}
