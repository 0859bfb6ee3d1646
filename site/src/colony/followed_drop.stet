// Follows one drop from mouth to mouth, until it's digested. It only watches the colony.
//
// Drops of one dye are all alike, so any of them can stand for the one that's followed. Whenever
// one leaves the holder, the page is free to choose whether that was it, unless it was her last.
// It chooses so as to keep the story moving. For a marked drop, only marked ones can stand.
import shading { Vec2 }
import ../rules/drops { Dye }
import ./ant { Ant }
import ./caste { Caste }
import ./colony { Colony, Digestion }
import ./offering { Offering }
import ./time { ticks_per_second }

// It rests for this long in each ant if it can, so that the viewer has time to see where it went.
const ticks_to_rest = 2 * ticks_per_second
const trail_spacing: F32 = 4
const longest_trail = 1500

// `mouths` has the caste of each ant that has held the drop, and `holder` is the last of them.
pub type FollowedDrop {
  pub readonly dye: Dye,
  pub readonly holder: Size,
  pub readonly mouths: List<Caste>,
  pub readonly is_marked: Bool = false,
  pub readonly is_digested: Bool = false,
  pub readonly trail: List<Vec2> = [],
  pub readonly handoffs: List<Vec2> = [],
  held_since: Size,
}

// Starts with a forager who's at a puddle or bringing a load home, or else with whoever has most to
// give. It's one of the offering's marked drops if any ant has one, and none if nobody has a drop.
pub fn FollowedDrop.begin(
  colony: Colony,
  favorite: Dye,
  offering: Offering? = none,
) -> FollowedDrop? {
  claim (result?.is_marked == true)
    == (offering is some(traced) and not colony.ants.all(ant => traced.marked_in(ant) == 0))
  claim if result is some(drop) and drop.is_marked and offering is some(traced) {
    drop.dye == traced.marks.dye and traced.marked_in(colony.ants[drop.holder]) > 0
  }

  is_marked = offering is some(traced) and colony.ants.any(ant => traced.marked_in(ant) > 0)
  marked_by = if is_marked { offering } else { none }
  wanted = marked_by?.marks.dye else favorite
  ids = List.filled_by(colony.ants.size, id => Size(id))
  holder = try ids.filter(id => to_give(colony, marked_by, id) > 0).max_by(id => {
    (ant, has_wanted) = (colony.ants[id], colony.drops_in(id).count(wanted) > 0)
    is_inbound = is_bringing_home(ant)
    (is_inbound, is_inbound and has_wanted, ant.caste.can_walk(), to_give(colony, marked_by, id))
  })

  drops = colony.drops_in(holder)
  dye = if is_marked or drops.count(wanted) > 0 {
    wanted
  } else {
    try Dye.all.max_by(dye => drops.count(dye))
  }

  FollowedDrop {
    dye,
    holder,
    mouths: [colony.ants[holder].caste],
    is_marked,
    held_since: colony.tick,
  }
}

// How many of an ant's drops could be followed. With an offering, only its marked ones count.
fn to_give(colony: Colony, marked_by: Offering?, ant: Size) -> Int {
  marked_by?.marked_in(colony.ants[ant]) else colony.drops_in(ant).total()
}

fn is_bringing_home(ant: Ant) -> Bool {
  ant.body.chamber is none and ant.errand is :drinking | :unloading
}

// Once its offering is no longer traced, it goes on as an ordinary drop.
pub fn FollowedDrop.unmark(edit self) { @is_marked = false }

// Call this after each of the colony's ticks, once any offering has watched it.
pub fn FollowedDrop.watch(edit self, colony: Colony, offering: Offering? = none) {
  // It only changes mouths as its holder gives a drop of its dye and the next takes one, and only
  // ends with one that its holder digests.
  claim @dye == old @dye
  claim @holder == old @holder
    or any drop in colony.swallows { (drop.age, drop.dye, drop.taker) == (0, @dye, @holder) }
  claim @holder == old @holder
    or any drop in colony.swallows { (drop.age, drop.dye, drop.giver) == (0, @dye, old @holder) }
  claim if @is_digested and not old @is_digested {
    colony.digestions.has(Digestion { eater: @holder, dye: @dye })
  }

  // A marked one only moves or ends as a marked drop does.
  claim @is_marked == old @is_marked
  claim if @is_marked and @holder != old @holder and offering is some(traced) {
    (any drop in traced.swallows { (drop.age, drop.taker) == (0, @holder) })
      and (any drop in traced.swallows { (drop.age, drop.giver) == (0, old @holder) })
  }

  claim if @is_marked and @is_digested and not old @is_digested and offering is some(traced) {
    traced.has_fed(colony.ants[@holder])
  }

  if @is_digested { return }
  marked_by = if @is_marked { offering } else { none }
  for drop in colony.swallows {
    if drop.age > 0 or drop.giver != @holder or drop.dye != @dye { continue }
    if marked_by?.swallows.has(drop) == false { continue }
    taker = colony.ants[drop.taker]
    if @goes(colony, marked_by, is_a_good_turn(colony.ants[@holder].caste, taker.caste)) {
      (@holder, @held_since) = (drop.taker, colony.tick)
      @mouths.push(taker.caste)
      @handoffs.push(taker.mouth())
    }
  }

  holder = colony.ants[@holder]
  could_be_it = marked_by?.has_fed(holder) else true
  if could_be_it and colony.digestions.has(Digestion { eater: @holder, dye: @dye }) {
    @is_digested = @goes(colony, marked_by, holder.caste is not :forager | :porter)
  }

  @extend_trail(holder.body.at)
}

// A forager saves it for a porter, who'll take it deeper.
fn is_a_good_turn(giver: Caste, taker: Caste) -> Bool { giver != :forager or taker == :porter }

// Whether it was the drop that just left its holder, as it has to be if she has no other.
fn FollowedDrop.goes(self, colony: Colony, marked_by: Offering?, is_wanted: Bool) -> Bool {
  alike = marked_by?.marked_in(colony.ants[@holder]) else colony.drops_in(@holder).count(@dye)
  has_rested = colony.tick - @held_since >= ticks_to_rest
  (is_wanted and has_rested) or alike == 0
}

fn FollowedDrop.extend_trail(edit self, at: Vec2) {
  if @trail.last() is some(last) and (at - last).length() < trail_spacing { return }
  if @trail.size == longest_trail { _ = @trail.remove(0) }
  @trail.push(at)
}
