// Counts that are taken for the viewer. No ant ever sees them.
import ../rules/drops { Dye }
import ./colony { Colony }
import ./ownership { held }

// A forager counts from when she decides to leave until she's back in her hall.
pub fn foragers_out(colony: Colony) -> Int {
  colony.ants.count(ant => ant.errand == :searching or ant.body.chamber is none)
}

// The workers and larvae who are less than half full. Carriers are often empty just between loads.
pub fn hungry(colony: Colony) -> Int {
  colony.ants.count(ant => {
    belly = colony.ledger.vessels[ant.belly]
    ant.caste is :worker | :larva and belly.load() < belly.room()
  })
}

// Where one dye's drops are. Each column is counted by itself, and none is worked out from the
// rest.
pub data Account {
  dye: Dye,
  poured: Int,
  in_puddles: Int,
  in_ants: Int,
  in_jars: Int,
  digested: Int,
}

pub fn account(colony: Colony, dye: Dye) -> Account {
  // No drop is missed, or counted twice.
  claim result.poured == result.in_puddles + result.in_ants + result.in_jars + result.digested
  claim result.dye == dye and result.poured == colony.ledger.poured.count(dye)
  claim result.digested == colony.ledger.digested.count(dye)
  claim result.in_puddles
    == colony.meadow.puddles.sum(puddle => colony.ledger.vessels[puddle.vessel].drops.count(dye))
  claim result.in_jars
    == colony.ants.sum(ant => if ant.caste == :jar { held(colony.ledger, ant, dye) } else { 0 })

  ledger = colony.ledger
  proof ownership.every_drop_has_an_owner(colony.ants, colony.meadow.puddles, ledger.vessels, dye)
  var in_ants = 0, in_jars = 0
  for done, ant in colony.ants {
    invariant in_ants + in_jars
      == colony.ants[..done].sum(other => ledger.vessels[other.belly].drops.count(dye))

    drops = ledger.vessels[ant.belly].drops.count(dye)
    if ant.caste == :jar { in_jars += drops } else { in_ants += drops }
  }

  Account {
    dye,
    poured: ledger.poured.count(dye),
    in_puddles: colony.meadow.puddles.sum(puddle => ledger.vessels[puddle.vessel].drops.count(dye)),
    in_ants,
    in_jars,
    digested: ledger.digested.count(dye),
  }
}

test "a crowd adds its 240 workers to the hungry" {
  var colony = Colony(1)
  before = hungry(colony)
  colony.open(9)
  expect hungry(colony) == before + 240
}
