// One ant. Her syrup isn't here but in the ledger, in the vessel that `belly` names.
import math { tau }
import random { Rng }
import shading { Vec2, direction }
import ../rules/sharing { Stance }
import ./body { Body }
import ./caste { Caste }
import ./nest { ChamberId }

// After any meeting, an ant is left alone for this long, so that she can move on.
const ticks_left_alone = 10

// She was at `was_at` before this tick, and stands still for `pause` more of them. Her last meeting
// was with `last_met`, and she looks for another once `ticks_alone` reaches `content_for`.
pub data Ant {
  caste: Caste,
  belly: Size,
  home: ChamberId,
  body: Body,
  was_at: Vec2,
  pause: Int = 0,
  is_meeting: Bool = false,
  last_met: Int = -1,
  ticks_alone: Int = 0,
  content_for: Int,
}

pub fn Ant.new(caste: Caste, belly: Size, home: ChamberId, at: Vec2, edit rng: Rng) -> Ant {
  facing = direction(F32(rng.float()) * tau)
  Ant {
    caste,
    belly,
    home,
    body: Body { at, facing, goal: at, chamber: home },
    was_at: at,
    content_for: rng.below(200),
  }
}

// A screen has more frames than the colony has ticks, so she's drawn partway through her last move.
pub fn Ant.seen_at(self, between: F32) -> Vec2 { @was_at.mix(@body.at, between) }

// She strolls about her chamber. A worker goes only a little way, and then dawdles.
pub fn Ant.wander(edit self, edit rng: Rng) {
  if not @body.is_near_goal(8) { return }
  chamber = nest.chambers[@body.chamber else @home]
  if @caste == :worker {
    @body.goal = chamber.keep_inside(@body.at + direction(F32(rng.float()) * tau) * 32)
    @pause = rng.below(70)
  } else {
    @body.goal = chamber.random_place(edit rng)
  }
}

pub fn Ant.move(edit self) {
  @ticks_alone += 1
  if @pause > 0 { @pause -= 1 } else { @body.walk(@caste.speed) }
}

pub fn Ant.stance(self) -> Stance {
  if @caste == :worker { :sharing } else { :offering }
}

fn Ant.is_approachable(self) -> Bool {
  not @is_meeting
    and @ticks_alone >= ticks_left_alone
    and not @body.is_traveling()
    and @body.chamber is not none
}

pub fn Ant.wants_company(self) -> Bool { @ticks_alone >= @content_for and @is_approachable() }

// Two ants that both offer, or both beg, have nothing to say to each other.
pub fn Ant.would_meet(self, other: Ant) -> Bool {
  other.is_approachable() and (@stance() != other.stance() or @stance() == :sharing)
}

pub fn Ant.part(edit self, other: Size, edit rng: Rng) {
  (@is_meeting, @last_met, @ticks_alone, @pause) = (false, other, 0, 0)
  @content_for = if @stance() == :sharing { rng.between(90, 300) } else { 0 }
}
