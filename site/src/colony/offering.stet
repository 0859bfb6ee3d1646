// Traces every drop of one drip through the colony. It only watches the colony.
import ../rules/drops { Dye }
import ../rules/ledger { Entry }
import ../rules/marks { Marks, poured_by }
import ./ant { Ant }
import ./colony { Colony }
import ./meadow { drops_per_drip, fall_ticks }
import ./meeting { Swallow, swallow_ticks }

// `age` is the ticks since it landed, and stops once it's all digested. `reached_at` has the age at
// which each vessel was first passed a marked drop, and `swallows` has the colony's marked ones.
// `place` is its turn among the drips that land together.
pub type Offering {
  pub readonly marks: Marks,
  pub readonly age: Int = -fall_ticks,
  pub readonly swallows: List<Swallow> = [],
  reached_at: List<Size?> = [],
  place: Size,
}
  // From its landing, no marked drop is made or lost.
  claim @marks.marked.sum() + @marks.digested == (if @age >= 0 { drops_per_drip } else { 0 })

// Traces the next drip to be let fall, which has to be of this dye and before the next tick.
pub fn Offering.of_next_drip(colony: Colony, dye: Dye) -> Offering {
  claim result.marks.dye == dye and result.marks.agree_with(colony.ledger)

  Offering {
    marks: Marks(dye, colony.ledger, colony.tick),
    place: colony.meadow.drips.count(drip => drip.age == 0),
  }
}

pub fn Offering.has_landed(self) -> Bool { @age >= 0 }
pub fn Offering.is_digested(self) -> Bool { @marks.digested == drops_per_drip }

pub fn Offering.marked_in(self, ant: Ant) -> Size { @marks.count(ant.belly) }

// Its age when she first held one of its drops.
pub fn Offering.reached(self, ant: Ant) -> Size? { try @reached_at.get(ant.belly) }

// Whether she digested one of its drops in the last tick.
pub fn Offering.has_fed(self, ant: Ant) -> Bool {
  @marks.page.has(Entry { dye: @marks.dye, move: :digested(ant.belly) })
}

spec fn has_moved_with(marks: Marks, drop: Swallow, ants: [Ant]) -> Bool {
  giver = ants.get(drop.giver) else return false
  taker = ants.get(drop.taker) else return false
  marks.page.has(Entry { dye: drop.dye, move: :passed(giver.belly, taker.belly) })
}

// Call this after each of the colony's ticks.
pub fn Offering.watch(edit self, colony: Colony) {
  claim @marks.dye == old @marks.dye
  claim if old @marks.are_a_page_behind(colony.ledger) { @marks.agree_with(colony.ledger) }

  // A swallow is only marked if a mark moved with it.
  claim every drop in @swallows { drop.age > 0 or has_moved_with(@marks, drop, colony.ants) }

  // Drips land before anything else happens in a tick, in the order that they were let fall.
  is_landing = @age == -1
  if is_landing and poured_by(colony.ledger.page[@place], @marks.dye) != drops_per_drip {
    panic("the traced drip didn't land")
  }

  if not @is_digested() { @age += 1 }
  @marks.watch(colony.ledger, if is_landing { @place } else { none })
  @note_arrivals()
  @note_swallows(colony)
}

// Call this after another drip has been taken back.
pub fn Offering.watch_take_back(edit self, colony: Colony) {
  claim @marks.dye == old @marks.dye
  claim if old @marks.are_a_page_behind(colony.ledger) { @marks.agree_with(colony.ledger) }
  claim if colony.ledger.page.all(entry => entry.move is :taken_back(_, _)) {
    every vessel: Size { @marks.count(vessel) == old @marks.count(vessel) }
  }

  @marks.watch(colony.ledger, none)
}

fn Offering.note_arrivals(edit self) {
  @reached_at.grow_by(@marks.marked.size - @reached_at.size, none)
  for entry in @marks.page {
    if entry.move is :passed(_, taker) and @reached_at[taker] is none { @reached_at[taker] = @age }
  }
}

// An ant gives one drop at most in a tick, so a swallow has just one entry.
fn Offering.note_swallows(edit self, colony: Colony) {
  for edit drop in @swallows { drop.age += 1 }
  @swallows.retain(drop => drop.age < swallow_ticks)
  for drop in colony.swallows {
    if drop.age > 0 { continue }
    (giver, taker) = (colony.ants[drop.giver].belly, colony.ants[drop.taker].belly)
    if @marks.page.has(Entry { dye: drop.dye, move: :passed(giver, taker) }) {
      @swallows.push(drop)
    }
  }
}
