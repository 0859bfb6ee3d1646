// Who lives in each chamber, and what they've eaten before the viewer arrives.
import random { Rng }
import shading { Vec2, saturate, vec2 }
import ../rules/drops { Dye }
import ../rules/ledger { Ledger }
import ./ant { Ant }
import ./caste { Caste }
import ./chamber { Purpose }
import ./land
import ./nest { ChamberId }

table residents(purpose: Purpose, caste: Caste) -> Int {
  :hall    | :forager => 26
  :hall    | :worker  => 110
  :pantry  | :worker  => 170
  :pantry  | :porter  => 70
  :gallery | :worker  => 290
  :gallery | :porter  => 44
  :nursery | :worker  => 200
  :nursery | :porter  => 36
  :crowd   | :worker  => 250
  :crowd   | :porter  => 60
  _        | _        => 0
}

// Adds a chamber's ants, with empty bellies.
pub fn populate(home: ChamberId, edit ants: List<Ant>, edit ledger: Ledger, edit rng: Rng) {
  chamber = nest.chambers[home]
  for caste in Caste.all {
    for _ in 0..residents(chamber.purpose, caste) {
      at = chamber.random_place(edit rng)
      ants.push(Ant.new(caste, ledger.add_vessel(caste.capacity), home, at, edit rng))
    }
  }
}

// Some foragers are already out, with empty bellies, and everyone else has eaten.
pub fn begin_the_day(edit ant: Ant, edit ledger: Ledger, edit rng: Rng) {
  if ant.caste != :forager or rng.chance(0.65) {
    give_first_meal(ant, edit ledger, edit rng)
    return
  }

  (across, down) = rng.float32_pair()
  at = land.on_meadow(vec2(ant.body.at.x + (across - 0.5) * 400, land.horizon + down * 80), 12)
  (ant.body.at, ant.body.goal, ant.body.chamber) = (at, at, none)
  (ant.was_at, ant.errand) = (at, :searching)
}

// The colony has been living on gold syrup, and has just found rose to the west and blue to the
// east. So the first picture already shows colors spreading.
fn give_first_meal(ant: Ant, edit ledger: Ledger, edit rng: Rng) {
  rose = freshness(ant.body.at, vec2(400, 300))
  blue = freshness(ant.body.at, vec2(1200, 300))
  for _ in 0..rng.between(ant.caste.capacity / 5, ant.caste.capacity * 3 / 4) {
    dye: Dye = if rng.chance(rose) { :rose } else if rng.chance(blue) { :blue } else { :gold }
    ledger.pour(ant.belly, dye, 1)
  }
}

fn freshness(at: Vec2, source: Vec2) -> F64 { saturate(1.4 - (at - source).length() / 380) }
