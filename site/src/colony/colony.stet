// The whole colony, and what happens to it in one tick.
import random { Rng }
import shading { Vec2 }
import ../rules/drops { Drops, Dye }
import ../rules/ledger { Ledger, gain }
import ../rules/memory { Memory }
import ./ant { Ant }
import ./chance { luck }
import ./foraging
import ./founding
import ./housework
import ./jars { Jars }
import ./meadow { Meadow, drops_per_drip, fall_ticks }
import ./meeting {
  Meeting, Swallow, drops_given, meet_in_pairs, net_gain, pass_mouth_to_mouth, stays_put,
  swallow_ticks,
}
import ./mind { decides_for_herself, remembers_truly }
import ./neighbors { Neighbors }
import ./nest { ChamberId }
import ./ownership { have_own_vessels, held }
import ./roles { keeps_her_place, visit_only_jars }

part phases

const personal_space: F32 = 10

pub data Digestion { eater: Size, dye: Dye }

spec fn times_eaten(digestions: [Digestion], ant: Int, dye: Dye) -> Int {
  digestions.count(meal => meal.eater == ant and meal.dye == dye)
}

// `digestions` has just the last tick's. `opened_at` has the tick at which each chamber was opened,
// or none while it's sealed.
pub type Colony {
  pub readonly ledger: Ledger = Ledger(),
  pub readonly ants: List<Ant> = [],
  pub readonly meadow: Meadow = Meadow(),
  pub readonly tick: Size = 0,
  pub readonly swallows: List<Swallow> = [],
  pub readonly digestions: List<Digestion> = [],
  pub readonly opened_at: List<Size?> = List.filled(nest.chamber_count, none),
  meetings: List<Meeting> = [],
  jars: Jars = Jars.among([]),
  neighbors: Neighbors = Neighbors(),
  rng: Rng,
}
  claim have_own_vessels(@ants, @meadow.puddles, @ledger.vessels)
  claim every ant in @ants { keeps_her_place(ant) }
  claim visit_only_jars(@ants) and @jars.are_among(@ants)
  claim meet_in_pairs(@ants, @meetings)
  claim every ant in @ants { ant.is_meeting or ant.given == 0 }

  // Unless it's taken back, syrup only comes, goes or moves as time passes. Only `drip` puts any in
  // the air.
  claim every pub method except [step, take_back] {
    @ledger.poured == old @ledger.poured
      and @ledger.digested == old @ledger.digested
      and @ledger.vessels.starts_with(old @ledger.vessels)
  }
  claim every pub method except [step, drip, take_back] { identical(@meadow, old @meadow) }

  // Only a drip of the viewer's gives them more to take back, and never more than that one drip.
  claim every pub method except [drip] { @drops_to_take_back() <= old @drops_to_take_back() }

  // Nor is any ant told anything between ticks.
  claim every pub method except [step] {
    @ants.size >= old @ants.size and identical(@ants[..old @ants.size], old @ants)
  }

pub fn Colony.new(seed: Int) -> Colony {
  claim result.meadow.drips.is_empty() and result.meadow.puddles.is_empty()
  claim result.drops_to_take_back() == 0
  claim every ant in result.ants { ant.memory == Memory {} }

  var colony = Colony { rng: random.new(seed) }
  for id, chamber in nest.chambers {
    if chamber.purpose != :crowd { colony.open(id) }
  }

  for edit ant in colony.ants {
    founding.begin_the_day(edit ant, edit colony.ledger, edit colony.rng)
  }

  colony
}

// Opens a sealed chamber, which is full of hungry ants. Nobody else is told that they've come.
pub fn Colony.open(edit self, id: ChamberId) {
  claim every ant in @ants[old @ants.size..] { ant.memory == Memory {} }
  claim every vessel in @ledger.vessels[old @ledger.vessels.size..] { vessel.drops == Drops {} }

  if @opened_at[id] is not none { return }
  @opened_at[id] = @tick
  founding.populate(id, edit @ants, edit @ledger, edit @rng)
  @jars = Jars.among(@ants)
}

pub fn Colony.sealed_chambers(self) -> List<ChamberId> {
  var sealed = List<ChamberId>()
  for id in 0..nest.chamber_count {
    if @opened_at[id] is none { sealed.push(id) }
  }

  sealed
}

// Lets a drip of syrup fall on the meadow, as near to `at` as it can.
pub fn Colony.drip(edit self, at: Vec2, dye: Dye, is_viewers: Bool = false) {
  claim every other: Dye {
    @meadow.falling(other) == old @meadow.falling(other) + (if other == dye { 1 } else { 0 })
  }

  claim @drops_to_take_back() == if is_viewers { drops_per_drip } else { old @drops_to_take_back() }

  @meadow.drip(at, dye, is_viewers: is_viewers)
}

pub fn Colony.drops_to_take_back(self) -> Int { @meadow.drops_to_take_back(@ledger) }

// All that has been poured or is falling.
spec fn Colony.syrup(self) -> Int {
  @ledger.poured.total() + drops_per_drip * @meadow.drips.count(drip => drip.age < fall_ticks)
}

// Takes back what's left of the viewer's last drip. That has a page of the ledger to itself.
pub fn Colony.take_back(edit self) {
  // Just that much leaves the world, and it can't be taken back again.
  claim @syrup() == old @syrup() - old @drops_to_take_back() and @drops_to_take_back() == 0
  claim every dye: Dye {
    @ledger.poured.count(dye) <= old @ledger.poured.count(dye)
      and @meadow.falling(dye) <= old @meadow.falling(dye)
  }

  claim identical(@meadow.drips, old @meadow.drips.filter(drip => not drip.is_viewers_last))

  claim every vessel: Size {
    every dye: Dye {
      @ledger.count(vessel, dye) == old @ledger.count(vessel, dye) + gain(@ledger.page, vessel, dye)
    }
  }

  claim every entry in @ledger.page { entry.move is :taken_back(_, _) }

  // It only leaves the puddles, and what the ants have had stays theirs.
  claim @ledger.digested == old @ledger.digested
  claim every id in 0..@ants.size { @drops_in(id) == old @drops_in(id) }

  @ledger.turn_page()
  @meadow.take_back(edit @ledger)
}

pub fn Colony.step(edit self) {
  // Only a drip that lands adds syrup. It adds every drop of its own dye, and only lands once.
  claim never uses Ledger.pour except [Meadow.step]
  claim every dye: Dye {
    added = @ledger.poured.count(dye) - old @ledger.poured.count(dye)
    added == drops_per_drip * old @meadow.landing(dye)
      and @meadow.falling(dye) == old @meadow.falling(dye) - old @meadow.landing(dye)
  }

  // A belly only changes by the drops that are seen to pass, one that's digested, and a sip.
  claim @ants.size == old @ants.size
  claim every id, ant in @ants {
    every dye: Dye {
      accounted = net_gain(@swallows, id, dye) - times_eaten(@digestions, id, dye)
      rest = held(@ledger, ant, dye) - old @drops_in(id).count(dye) - accounted
      rest == 0 or (rest == 1 and ant.errand == :drinking)
    }
  }

  claim pass_mouth_to_mouth(@swallows, @meetings)

  // Only an ant digests. So with the ledger's claims, the puddles lose just what's sipped.
  claim every dye: Dye {
    @ledger.digested.count(dye)
      == old @ledger.digested.count(dye) + @digestions.count(meal => meal.dye == dye)
  }

  claim every meal in @digestions { meal.eater < @ants.size }

  // A forager goes by her own load and her own meetings, whatever else happens in the colony.
  claim every id, before in old @ants {
    decides_for_herself(before, old @drops_in(id).total(), @ants[id])
      and remembers_truly(before, drops_given(@swallows, id), @ants[id])
  }

  // The ledger's page has all of this tick's moves, and no others.
  claim every vessel: Size {
    every dye: Dye {
      @ledger.count(vessel, dye) == old @ledger.count(vessel, dye) + gain(@ledger.page, vessel, dye)
    }
  }

  @tick += 1
  @ledger.turn_page()
  @meadow.step(edit @ledger)
  @run_errands()
  @find_neighbors()
  @jostle()
  @begin_meetings()
  @hold_meetings()
  prove @ledger.digested == old @ledger.digested
  @digest()
}

pub fn Colony.drops_in(self, ant: Size) -> Drops { @ledger.vessels[@ants[ant].belly].drops }

fn Colony.run_errands(edit self) {
  claim @drops_to_take_back() <= old @drops_to_take_back()
  claim @ledger.has_noted_all_since(old @ledger)
  claim @ants.size == old @ants.size
  claim every id, before in old @ants {
    has_run_errand(before, old @drops_in(id), @ants[id], @drops_in(id))
  }

  for done, edit ant in @ants {
    invariant @meadow.drops_to_take_back(@ledger) <= old @drops_to_take_back()
    invariant @ledger.has_noted_all_since(old @ledger)
    invariant every id, before in old @ants {
      (had, has) = (old @drops_in(id), @ledger.vessels[before.belly].drops)
      if id < done { has_run_errand(before, had, @ants[id], has) } else { has == had }
    }

    ant.was_at = ant.body.at
    if ant.is_meeting { continue }
    if not ant.body.is_traveling() {
      match ant.caste {
        :forager => foraging.step(edit ant, @meadow, edit @ledger, edit @rng)
        :worker | :porter => housework.step(edit ant, @ledger.vessels[ant.belly], @jars, edit @rng)
        :larva | :jar | :queen => {}
      }
    }

    ant.move()
  }
}

fn Colony.find_neighbors(edit self) {
  @neighbors.reset(@ants.size)
  for id, ant in @ants {
    if not ant.body.is_in_tunnel() { @neighbors.add(id, ant.body.at) }
  }
}

// Ants edge away from each other, so that a crowd spreads out. Half of them do so on each tick.
fn Colony.jostle(edit self) {
  for id in (@tick % 2)..@ants.size by 2 {
    if not @ants[id].is_loose() or not @ants[id].caste.can_walk() { continue }
    edit body = @ants[id].body
    var push = Vec2.zero()
    @neighbors.each_near(body.at, personal_space, (_, toward) => {
      push -= toward.normalize_or_zero() * (personal_space - toward.length())
    })

    body.shift(push * 0.15)
  }
}

fn Colony.begin_meetings(edit self) {
  claim @ants.size == old @ants.size
  claim every id, before in old @ants {
    if before.is_meeting { @ants[id].is_meeting } else { is_in_no_old_meeting(id, @meetings) }
  }

  for id in 0..@ants.size {
    partner = if @ants[id].is_visiting_jar() { @approach_jar(id) } else { @partner_for(id) }
    if partner is some(other) {
      @meetings.push(Meeting.begin(id, other, edit @ants, @ledger))
    }
  }
}

// Steers a visitor to her jar, and returns the jar once she's there and it's her turn.
fn Colony.approach_jar(edit self, id: Size) -> Size? {
  jar = @ants[id].target
  @ants[id].body.goal = jars.place_to_visit(@ants[jar], @ants[id])
  are_free = not @ants[id].is_meeting and not @ants[jar].is_meeting
  if are_free and @ants[id].body.is_near_goal(8) { jar } else { none }
}

fn Colony.partner_for(self, id: Size) -> Size? {
  claim if result is some(other) { can_meet(@ants, id, other) }

  ant = @ants[id]
  if not ant.wants_company() { return none }
  var best: Size? = none, best_appeal: F32 = 0
  @neighbors.each_near(ant.body.at, ant.antenna_range(), (other, toward) => {
    // An ant who isn't free has no appeal, so she's never the best.
    invariant best_appeal >= 0

    if other == id or other == ant.last_met { return }
    appeal = ant.appeal_of(@ants[other], toward)
    if appeal > best_appeal { (best, best_appeal) = (other, appeal) }
  })

  best
}

fn Colony.hold_meetings(edit self) {
  claim @drops_to_take_back() <= old @drops_to_take_back()
  claim @ledger.has_noted_all_since(old @ledger)
  claim have_met(old self, @ants, @ledger, @swallows) and pass_mouth_to_mouth(@swallows, @meetings)

  for edit drop in @swallows { drop.age += 1 }
  @swallows.retain(drop => drop.age < swallow_ticks)
  for done, edit meeting in @meetings {
    invariant @ledger.has_noted_all_since(old @ledger)
    invariant @meadow.drops_to_take_back(@ledger) <= old @drops_to_take_back()
    invariant have_met(old self, @ants, @ledger, @swallows)
    invariant pass_mouth_to_mouth(@swallows, @meetings[..done])
    invariant every ant in @ants { ant.is_meeting or ant.given == 0 }
    invariant every other in @meetings { other.is_a_pair_of(@ants) }
    invariant are_still_paired(@ants, @meetings[..done], (old @meetings)[done..])

    meeting.step(edit @ants, edit @ledger, edit @swallows, edit @rng)
  }

  // Those whose meetings are over have already parted.
  proof stay_paired(@ants, @meetings)
  @meetings.retain(meeting => not meeting.is_over())
}

// Each ant keeps her own time, so that they don't all get hungry at once.
fn Colony.digest(edit self) {
  claim @drops_to_take_back() <= old @drops_to_take_back()
  claim @ledger.has_noted_all_since(old @ledger)
  claim every id, ant in @ants {
    every dye: Dye {
      held(@ledger, ant, dye) == held(old @ledger, ant, dye) - times_eaten(@digestions, id, dye)
    }
  }

  claim every dye: Dye {
    @ledger.digested.count(dye)
      == old @ledger.digested.count(dye) + @digestions.count(meal => meal.dye == dye)
  }

  claim every meal in @digestions { meal.eater < @ants.size }

  @digestions.clear()
  for id, ant in @ants {
    invariant @ledger.has_noted_all_since(old @ledger)

    if (@tick + id * 37) % ant.caste.ticks_per_drop != 0 { continue }
    if @ledger.digest(ant.belly, luck(edit @rng)) is some(dye) {
      @digestions.push(Digestion { eater: id, dye })
    }
  }
}
