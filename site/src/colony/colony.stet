// The whole colony, and what happens to it in one tick.
import random { Rng }
import shading { Vec2 }
import ../rules/ledger { Ledger }
import ./ant { Ant }
import ./founding
import ./neighbors { Neighbors }
import ./nest

const personal_space: F32 = 8.5

pub type Colony {
  pub readonly ledger: Ledger = Ledger(),
  pub readonly ants: List<Ant> = [],
  pub readonly tick: Size = 0,
  neighbors: Neighbors = Neighbors(),
  rng: Rng,
}

pub fn Colony.new(seed: Int) -> Colony {
  var colony = Colony { rng: random.new(seed) }
  for id, chamber in nest.chambers {
    if chamber.purpose == :crowd { continue }
    founding.populate(id, edit colony.ants, edit colony.ledger, edit colony.rng)
  }

  for ant in colony.ants {
    founding.give_first_meal(ant, edit colony.ledger, edit colony.rng)
  }

  colony
}

pub fn Colony.step(edit self) {
  @tick += 1
  for edit ant in @ants {
    ant.was_at = ant.body.at
    ant.wander(edit @rng)
    ant.move()
  }

  @find_neighbors()
  @jostle()
  @digest()
}

fn Colony.find_neighbors(edit self) {
  @neighbors.reset(@ants.size)
  for id, ant in @ants {
    if not ant.body.is_in_tunnel() { @neighbors.add(id, ant.body.at) }
  }
}

// Ants edge away from each other, so that a crowd spreads out. Half of them do so on each tick.
fn Colony.jostle(edit self) {
  for id in (@tick % 2)..@ants.size by 2 {
    edit body = @ants[id].body
    if body.is_traveling() { continue }
    var push = Vec2.zero()
    @neighbors.each_near(body.at, personal_space, (_, toward) => {
      push -= toward.normalize_or_zero() * (personal_space - toward.length())
    })

    body.shift(push * 0.12)
  }
}

// Each ant keeps her own time, so that they don't all get hungry at once.
fn Colony.digest(edit self) {
  for id, ant in @ants {
    if (@tick + id * 37) % ant.caste.ticks_per_drop == 0 {
      _ = @ledger.digest(ant.belly, @rng.below(1_000_000))
    }
  }
}
