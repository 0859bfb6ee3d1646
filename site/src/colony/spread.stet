// How far an offering has spread, counted for the viewer.
import ../rules/drops { Dye }
import ./ant { Ant }
import ./caste { Caste }
import ./census { Whereabouts }
import ./colony { Colony }
import ./meadow { drops_per_drip }
import ./nest { ChamberId }
import ./offering { Offering }
import ./ownership
import ./time { ticks_per_second }

pub const curve_steps = 60

pub data Reach { reached: Int, out_of: Int }
pub data Household { chamber: ChamberId, reach: Reach }

// Its times are in whole seconds since the landing, and `drops` are the marked ones. `curve` has
// how many had been reached at even steps from then until now, and `households` has each open
// chamber.
pub data Spread {
  dye: Dye,
  seconds: Int,
  drops: Whereabouts,
  reach: Reach,
  curve: List<Int>,
  households: List<Household>,
  first_jar: Int?,
  first_larva: Int?,
  first_queen: Int?,
}

// It's none until the offering has landed.
pub fn Spread.of(offering: Offering, colony: Colony) -> Spread? {
  proved require offering.marks.agree_with(colony.ledger)
  claim (result is not none) == offering.has_landed()

  // No marked drop is missed, or counted twice.
  claim if result?.drops is some(drops) {
    drops.in_puddles + drops.in_ants + drops.in_jars + drops.digested == drops_per_drip
  }

  if not offering.has_landed() { return none }
  var households = List<Household>()
  for chamber in 0..nest.chamber_count {
    if colony.opened_at[chamber] is none { continue }
    reach = reach_among(offering, colony.ants, ant => ant.home == chamber)
    households.push(Household { chamber, reach })
  }

  Spread {
    dye: offering.marks.dye,
    seconds: offering.age / ticks_per_second,
    drops: whereabouts(offering, colony),
    reach: reach_among(offering, colony.ants, _ => true),
    curve: curve(offering, colony.ants),
    households,
    first_jar: first_reached(offering, colony.ants, :jar),
    first_larva: first_reached(offering, colony.ants, :larva),
    first_queen: first_reached(offering, colony.ants, :queen),
  }
}

fn whereabouts(offering: Offering, colony: Colony) -> Whereabouts {
  proved require offering.has_landed() and offering.marks.agree_with(colony.ledger)
  claim result.in_puddles + result.in_ants + result.in_jars + result.digested == drops_per_drip

  spec (marked, vessels) = (offering.marks.marked, colony.ledger.vessels)
  spec amounts = marked.map(count => Int(count)) + range_list(marked.size, vessels.size).map(_ => 0)
  proof ownership.every_amount_has_an_owner(colony.ants, colony.meadow.puddles, vessels, amounts)
  census.whereabouts(colony, offering.marks.digested, id => offering.marks.count(id))
}

fn reach_among(offering: Offering, ants: [Ant], is_counted: fn(Ant) -> Bool) -> Reach {
  Reach {
    reached: ants.count(ant => is_counted(ant) and offering.reached(ant) is not none),
    out_of: ants.count(ant => is_counted(ant)),
  }
}

fn curve(offering: Offering, ants: [Ant]) -> List<Int> {
  ages = ants.filter_map(ant => offering.reached(ant)).sorted()
  List.filled_by(
    curve_steps + 1,
    step => ages.partition_point(age => age * curve_steps <= offering.age * step),
  )
}

fn first_reached(offering: Offering, ants: [Ant], caste: Caste) -> Int? {
  ages = ants.filter_map(ant => if ant.caste == caste { offering.reached(ant) } else { none })
  (try ages.min()) / ticks_per_second
}
