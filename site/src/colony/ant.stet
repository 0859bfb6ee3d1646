// One ant. Her syrup isn't here but in the ledger, in the vessel that `belly` names.
import math { tau }
import random { Rng }
import shading { Vec2, direction }
import ./body { Body }
import ./caste { Caste }
import ./nest { ChamberId }

// She was at `was_at` before this tick, and stands still for `pause` more of them.
pub data Ant {
  caste: Caste,
  belly: Size,
  home: ChamberId,
  body: Body,
  was_at: Vec2,
  pause: Int = 0,
}

pub fn Ant.new(caste: Caste, belly: Size, home: ChamberId, at: Vec2, edit rng: Rng) -> Ant {
  facing = direction(F32(rng.float()) * tau)
  Ant { caste, belly, home, body: Body { at, facing, goal: at, chamber: home }, was_at: at }
}

// A screen has more frames than the colony has ticks, so she's drawn partway through her last move.
pub fn Ant.seen_at(self, between: F32) -> Vec2 { @was_at.mix(@body.at, between) }

// She strolls about her chamber. A worker goes only a little way, and then dawdles.
pub fn Ant.wander(edit self, edit rng: Rng) {
  if not @body.is_near_goal(8) { return }
  chamber = nest.chambers[@body.chamber else @home]
  if @caste == :worker {
    @body.goal = chamber.keep_inside(@body.at + direction(F32(rng.float()) * tau) * 32)
    @pause = rng.below(70)
  } else {
    @body.goal = chamber.random_place(edit rng)
  }
}

pub fn Ant.move(edit self) {
  if @pause > 0 { @pause -= 1 } else { @body.walk(@caste.speed) }
}
