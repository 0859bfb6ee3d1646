// Who lives in each chamber, and what they've eaten before the viewer arrives.
import random { Rng }
import shading { Vec2, direction, saturate, sqrt, vec2 }
import ../rules/drops { Dye }
import ../rules/ledger { Ledger, Vessel }
import ../rules/memory { Memory }
import ./ant { Ant }
import ./caste { Caste }
import ./chamber { Purpose }
import ./errand { Errand }
import ./jars
import ./land
import ./nest { ChamberId }
import ./roles { keeps_her_place }

// A chamber that has others below it needs more porters, since their syrup passes through it.
table residents(purpose: Purpose, caste: Caste) -> Int {
  :hall    | :forager => 32
  :hall    | :worker  => 130
  :pantry  | :worker  => 200
  :pantry  | :porter  => 60
  :pantry  | :jar     => 6
  :gallery | :worker  => 270
  :gallery | :porter  => 70
  :gallery | :jar     => 4
  :cellar  | :worker  => 260
  :cellar  | :porter  => 36
  :cellar  | :jar     => 3
  :nursery | :larva   => 56
  :nursery | :queen   => 1
  :nursery | :worker  => 170
  :nursery | :porter  => 36
  :crowd   | :worker  => 240
  :crowd   | :porter  => 80
  :crowd   | :jar     => 3
  _        | _        => 0
}

// Whether she's as an ant should be on arriving, with `vessel` for a belly.
spec fn is_newcomer(ant: Ant, vessel: Int, vessels: [Vessel]) -> Bool {
  ant.belly == vessel
    and ant.belly < vessels.size
    and vessels[ant.belly].capacity == ant.caste.capacity
    and keeps_her_place(ant)
    and (ant.is_meeting, ant.given, ant.memory) == (false, 0, Memory {})
    and not ant.is_visiting_jar()
}

// Whether all that has changed is that there are more ants, each with a new vessel.
spec fn has_grown(old_ants: [Ant], old_ledger: Ledger, ants: [Ant], ledger: Ledger) -> Bool {
  others = old_ledger.vessels.size - old_ants.size
  ants.size >= old_ants.size
    and identical(ants[..old_ants.size], old_ants)
    and ledger.vessels.size == ants.size + others
    and ledger.vessels.starts_with(old_ledger.vessels)
    and (ledger.poured, ledger.digested) == (old_ledger.poured, old_ledger.digested)
    and (every vessel in ledger.vessels[old_ledger.vessels.size..] { vessel.load() == 0 })
    and every id in old_ants.size..ants.size { is_newcomer(ants[id], id + others, ledger.vessels) }
}

// Adds a chamber's ants, with empty bellies.
pub fn populate(home: ChamberId, edit ants: List<Ant>, edit ledger: Ledger, edit rng: Rng) {
  claim has_grown(old ants, old ledger, ants, ledger)

  chamber = nest.chambers[home]
  for caste in Caste.all {
    invariant has_grown(old ants, old ledger, ants, ledger)

    count = residents(chamber.purpose, caste)
    for k in 0..count {
      invariant has_grown(old ants, old ledger, ants, ledger)

      at = chamber.random_place(edit rng)
      var ant = Ant.new(caste, ledger.add_vessel(caste.capacity), home, at, edit rng)
      match caste {
        :jar => jars.hang(edit ant, chamber, k, count)
        :larva => ant.put(chamber.place(place_in_brood(k)))
        :queen => {
          ant.put(chamber.place(vec2(0.05, -0.15)))
          ant.body.facing = direction(0.12)
        }
        else => {}
      }

      ants.push(ant)
    }
  }
}

// The larvae lie in two heaps, one on each side of the queen. Each heap is packed like a sunflower.
fn place_in_brood(k: Int) -> Vec2 {
  heap = vec2(if k % 2 == 0 { -0.62 } else { 0.58 }, 0)
  heap + direction(F32(k / 2) * 2.4) * vec2(0.056, 0.125) * sqrt(F32(k / 2) + 0.5)
}

// The day is already under way, or everyone would set out on her first errand at the same moment.
// Some foragers are outside with empty bellies, and some porters are fetching.
pub fn begin_the_day(edit ant: Ant, edit ledger: Ledger, edit rng: Rng) {
  if ant.caste == :forager and rng.chance(0.2) {
    (across, down) = rng.float32_pair()
    outside = vec2(ant.body.at.x + (across - 0.5) * 400, land.horizon + down * 80)
    send(edit ant, none, land.on_meadow(outside, 12), :searching)
    return
  }

  if ant.caste == :porter
      and rng.chance(0.2)
      and rng.choice(nest.ways_up(ant.home)) is some(way)
      and nest.tunnels[way].upper is some(above) {
    send(edit ant, above, nest.chambers[above].random_place(edit rng), :fetching)
  }

  give_first_meal(ant, edit ledger, edit rng)
}

fn send(edit ant: Ant, chamber: ChamberId?, at: Vec2, errand: Errand) {
  ant.body.chamber = chamber
  ant.put(at)
  ant.begin(errand)
}

// The colony has been living on gold syrup, and has just found rose to the west and blue to the
// east. So the first picture already shows colors spreading.
fn give_first_meal(ant: Ant, edit ledger: Ledger, edit rng: Rng) {
  rose = freshness(ant.body.at, vec2(400, 300))
  blue = freshness(ant.body.at, vec2(1200, 300))
  capacity = ant.caste.capacity
  least = if ant.caste is :porter | :forager { capacity / 8 } else { capacity * 2 / 3 }
  for _ in 0..rng.between(least, capacity * 11 / 12) {
    dye: Dye = if rng.chance(rose) { :rose } else if rng.chance(blue) { :blue } else { :gold }
    ledger.pour(ant.belly, dye, 1)
  }
}

fn freshness(at: Vec2, source: Vec2) -> F64 { saturate(1.4 - (at - source).length() / 360) }
