// Counts that are taken for the viewer. No ant ever sees them.
import ../rules/drops { Dye }
import ./colony { Colony }
import ./ownership { held }

// A forager counts from when she decides to leave until she's back in her hall.
pub fn foragers_out(colony: Colony) -> Int {
  colony.ants.count(ant => ant.errand == :searching or ant.body.chamber is none)
}

// The workers and larvae who are less than half full. Carriers are often empty just between loads.
pub fn hungry(colony: Colony) -> Int {
  colony.ants.count(ant => {
    belly = colony.ledger.vessels[ant.belly]
    ant.caste is :worker | :larva and belly.load() < belly.room()
  })
}

// Where some drops are. Each column is counted by itself, and none is worked out from the rest.
pub data Whereabouts { in_puddles: Int, in_ants: Int, in_jars: Int, digested: Int }

// `count_in` says how many of those drops are in one of the ledger's vessels.
pub fn whereabouts(colony: Colony, digested: Int, count_in: fn(Size) -> Int) -> Whereabouts {
  var in_ants = 0, in_jars = 0
  for done, ant in colony.ants {
    invariant in_ants + in_jars == colony.ants[..done].sum(other => count_in(other.belly))

    drops = count_in(ant.belly)
    if ant.caste == :jar { in_jars += drops } else { in_ants += drops }
  }

  in_puddles = colony.meadow.puddles.sum(puddle => count_in(puddle.vessel))
  Whereabouts { in_puddles, in_ants, in_jars, digested }
}

// How many drops of one dye have been poured, and where they are.
pub data Account { dye: Dye, poured: Int, drops: Whereabouts }

pub fn account(colony: Colony, dye: Dye) -> Account {
  // No drop is missed, or counted twice.
  claim result.poured
    == result.drops.in_puddles + result.drops.in_ants + result.drops.in_jars + result.drops.digested
  claim result.dye == dye and result.poured == colony.ledger.poured.count(dye)
  claim result.drops.digested == colony.ledger.digested.count(dye)
  claim result.drops.in_puddles
    == colony.meadow.puddles.sum(puddle => colony.ledger.vessels[puddle.vessel].drops.count(dye))
  claim result.drops.in_jars
    == colony.ants.sum(ant => if ant.caste == :jar { held(colony.ledger, ant, dye) } else { 0 })

  ledger = colony.ledger
  proof ownership.every_drop_has_an_owner(colony.ants, colony.meadow.puddles, ledger.vessels, dye)
  drops = whereabouts(colony, ledger.digested.count(dye), id => ledger.vessels[id].drops.count(dye))
  Account { dye, poured: ledger.poured.count(dye), drops }
}

test "a crowd adds its 240 workers to the hungry" {
  var colony = Colony(1)
  before = hungry(colony)
  colony.open(9)
  expect hungry(colony) == before + 240
}
