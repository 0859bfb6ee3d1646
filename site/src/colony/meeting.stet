// Two ants, mouth to mouth. They greet each other, and then pass what they agreed a drop at a time.
import random { Rng }
import ../rules/drops { Dye }
import ../rules/ledger { Ledger }
import ../rules/sharing { portion }
import ./ant { Ant }
import ./chance { luck }
import ./mind { remembers_truly }
import ./ownership { have_own_bellies, held }

const greeting_ticks = 9
pub const swallow_ticks = 12

// A drop that's on its way down the taker's throat. The ledger already counts it as hers.
pub data Swallow { giver: Size, taker: Size, dye: Dye, age: Size = 0 }

// By how many drops of a dye this tick's swallows leave an ant better off.
pub spec fn net_gain(swallows: [Swallow], ant: Int, dye: Dye) -> Int {
  swallows.count(drop => drop.age == 0 and drop.dye == dye and drop.taker == ant)
    - swallows.count(drop => drop.age == 0 and drop.dye == dye and drop.giver == ant)
}

pub spec fn drops_given(swallows: [Swallow], ant: Int) -> Int {
  swallows.count(drop => drop.age == 0 and drop.giver == ant)
}

// One ant's part in a meeting. She has `to_give` drops left to pass, and the next goes in `wait`
// ticks.
data Side { ant: Size, to_give: Size, wait: Int = greeting_ticks }

pub type Meeting { first: Side, second: Side }

pub spec fn Meeting.has(self, ant: Int) -> Bool { @first.ant == ant or @second.ant == ant }

// Whether they're still greeting each other, so that it can't end in this tick.
pub spec fn Meeting.is_new(self) -> Bool { @first.wait == greeting_ticks }

pub spec fn Meeting.is_a_pair_of(self, ants: [Ant]) -> Bool {
  @first.ant != @second.ant and @first.ant < ants.size and @second.ant < ants.size
}

// An ant who's meeting is in just one meeting, with another ant, and the rest are in none.
pub spec fn meet_in_pairs(ants: [Ant], meetings: [Meeting]) -> Bool {
  (every meeting in meetings { meeting.is_a_pair_of(ants) })
    and (every id, ant in ants {
      meetings.count(meeting => meeting.has(id)) == Int(ant.is_meeting)
    })
}

spec fn Meeting.joins(self, drop: Swallow) -> Bool {
  drop.giver != drop.taker and @has(drop.giver) and @has(drop.taker) and not @is_over()
}

// Each of this tick's swallows is between two ants who are meeting each other.
pub spec fn pass_mouth_to_mouth(swallows: [Swallow], meetings: [Meeting]) -> Bool {
  every drop in swallows {
    drop.age > 0 or any meeting in meetings { meeting.joins(drop) }
  }
}

// A meeting takes an ant nowhere, and only changes her errand if that was to visit a jar.
pub spec fn stays_put(before: Ant, after: Ant) -> Bool {
  (after.caste, after.belly, after.target) == (before.caste, before.belly, before.target)
    and after.body.chamber == before.body.chamber
    and identical(after.body.crossing, before.body.crossing)
    and (after.errand == before.errand
      or (before.is_visiting_jar() and after.errand is :delivering | :returning | :fetching))
}

pub fn Meeting.begin(first: Size, second: Size, edit ants: [Ant], ledger: Ledger) -> Meeting {
  ants[first].is_meeting = true
  ants[second].is_meeting = true
  Meeting {
    first: Side { ant: first, to_give: agreed(ants[first], ants[second], ledger) },
    second: Side { ant: second, to_give: agreed(ants[second], ants[first], ledger) },
  }
}

fn agreed(giver: Ant, taker: Ant, ledger: Ledger) -> Size {
  portion(ledger.vessels[giver.belly], giver.stance(), ledger.vessels[taker.belly], taker.stance())
}

pub fn Meeting.step(
  edit self,
  edit ants: [Ant],
  edit ledger: Ledger,
  edit swallows: List<Swallow>,
  edit rng: Rng,
) {
  proved require @is_a_pair_of(ants) and have_own_bellies(ants, ledger.vessels)
  proved require ants[@first.ant].is_meeting and ants[@second.ant].is_meeting
  claim @first.ant == old @first.ant and @second.ant == old @second.ant
  claim every id, before in old ants {
    if @has(id) {
      stays_put(before, ants[id]) and ants[id].is_meeting == (before.is_meeting and not @is_over())
    } else {
      identical(ants[id], before)
    }
  }

  // A drop only moves as a swallow between these two, and each new swallow is a drop that moved.
  claim swallows.starts_with(old swallows)
  claim every drop in swallows[old swallows.size..] { @joins(drop) }
  claim every id, ant in old ants {
    every dye: Dye {
      held(ledger, ant, dye) - held(old ledger, ant, dye)
        == net_gain(swallows, id, dye) - net_gain(old swallows, id, dye)
    }
  }

  claim ledger.has_noted_all_since(old ledger)
  claim if old @is_new() { not @is_over() }
  claim every id, before in old ants {
    remembers_truly(before, drops_given(swallows, id) - drops_given(old swallows, id), ants[id])
  }

  (first, second) = (@first.ant, @second.ant)
  face(first, second, edit ants)
  face(second, first, edit ants)
  if @first.give(second, edit ants, edit ledger, edit rng) is some(drop) { swallows.push(drop) }
  if @second.give(first, edit ants, edit ledger, edit rng) is some(drop) { swallows.push(drop) }
  if @is_over() {
    ants[first].part(second, edit rng)
    ants[second].part(first, edit rng)
  }
}

pub fn Meeting.is_over(self) -> Bool { @first.is_done() and @second.is_done() }

fn Side.is_done(self) -> Bool { @to_give == 0 and @wait == 0 }

// She turns to the other, and steps forward or back until their mouths touch. If the other can't
// walk, she goes the whole way.
fn face(id: Size, other: Size, edit ants: [Ant]) {
  if not ants[id].caste.can_walk() { return }
  (target, beyond) = if not ants[other].caste.can_walk() {
    (ants[other].mouth(), F32(0))
  } else {
    (ants[other].body.at, ants[other].caste.reach())
  }

  edit ant = ants[id]
  toward = target - ant.body.at
  ant.body.turn_toward(target)
  ant.body.shift(
    toward.normalize_or_zero() * ((toward.length() - beyond - ant.caste.reach()) * 0.2)
  )
}

fn Side.give(
  edit self,
  taker: Size,
  edit ants: [Ant],
  edit ledger: Ledger,
  edit rng: Rng,
) -> Swallow? {
  if @wait > 0 { @wait -= 1 }
  if @wait > 0 or @to_give == 0 { return none }

  @to_give -= 1
  @wait = ticks_to_next_drop(@to_give)

  // She may have digested some of what she offered, and then the ledger passes nothing.
  dye = try ledger.pass(ants[@ant].belly, ants[taker].belly, luck(edit rng))
  ants[@ant].given += 1
  Swallow { giver: @ant, taker, dye }
}

// A large portion gushes, and its last drops trickle. They stay until the last is swallowed.
table ticks_to_next_drop(left: Size) -> Int {
  0     => swallow_ticks
  1..=2 => 5
  3..=5 => 3
  else  => 1
}
