// The ledger counts the drops in its vessels. This is what makes those the drops in the world.
import ../rules/drops { Dye }
import ../rules/ledger { Ledger, Vessel }
import ./ant { Ant }
import ./meadow { Puddle }

// Each ant has a belly of her caste's size, and shares it with no other.
pub spec fn have_own_bellies(ants: [Ant], vessels: [Vessel]) -> Bool {
  (every ant in ants {
    ant.belly < vessels.size and vessels[ant.belly].capacity == ant.caste.capacity
  })
    and (every i, a in ants {
      every j, b in ants { i == j or a.belly != b.belly }
    })
}

// Each puddle has a vessel of its own too, and there are no others.
pub spec fn have_own_vessels(ants: [Ant], puddles: [Puddle], vessels: [Vessel]) -> Bool {
  have_own_bellies(ants, vessels)
    and ants.size + puddles.size == vessels.size
    and (every puddle in puddles { puddle.vessel < vessels.size })
    and (every i, a in puddles {
      every j, b in puddles { i == j or a.vessel != b.vessel }
    })
    and (every ant in ants {
      every puddle in puddles { ant.belly != puddle.vessel }
    })
}

pub spec fn held(ledger: Ledger, ant: Ant, dye: Dye) -> Int {
  require ant.belly < ledger.vessels.size

  ledger.vessels[ant.belly].drops.count(dye)
}

// So adding up the bellies and the puddles gives the same as adding up the vessels.
pub proof fn every_drop_has_an_owner(ants: [Ant], puddles: [Puddle], vessels: [Vessel], dye: Dye) {
  require have_own_vessels(ants, puddles, vessels)
  claim ants.sum(ant => vessels[ant.belly].drops.count(dye))
      + puddles.sum(puddle => vessels[puddle.vessel].drops.count(dye))
    == vessels.sum(vessel => vessel.drops.count(dye))

  every_amount_has_an_owner(ants, puddles, vessels, vessels.map(vessel => vessel.drops.count(dye)))
}

// The same for anything else that's counted vessel by vessel.
pub proof fn every_amount_has_an_owner(
  ants: [Ant],
  puddles: [Puddle],
  vessels: [Vessel],
  amounts: [Int],
) {
  require have_own_vessels(ants, puddles, vessels) and amounts.size == vessels.size
  claim ants.sum(ant => amounts[ant.belly]) + puddles.sum(puddle => amounts[puddle.vessel])
    == amounts.sum()

  owned = ants.map(ant => ant.belly) + puddles.map(puddle => puddle.vessel)
  pigeonhole_in_range(owned, id => id, 0, vessels.size)
  sum_in_any_order(owned, amounts)
}

// `order` may leave out an amount that's 0, so the induction can cross off one at a time.
proof fn sum_in_any_order(order: [Int], amounts: [Int]) {
  require order.all_distinct(id => id), every id in order { 0 <= id < amounts.size }
  require every k, amount in amounts { amount == 0 or order.has(k) }
  decreases order.size
  claim order.sum(id => amounts[id]) == amounts.sum()

  if order.size > 0 {
    (rest, crossed_off) = (order[..order.size - 1], amounts.with_item_at(order[order.size - 1], 0))
    sum_in_any_order(rest, crossed_off)
  }
}
