// One ant. Her syrup isn't here but in the ledger, in the vessel that `belly` names.
import random { Rng }
import shading { Vec2 }
import ../rules/memory { Memory }
import ../rules/sharing { Stance }
import ./body { Body }
import ./caste { Caste }
import ./chance { any_direction }
import ./errand { Errand }
import ./nest { ChamberId }

// She was at `was_at` before this tick, and stands still for `pause` more of them. She has `given`
// so many drops at the meeting that she's in. Her last was with `last_met`, and she looks for
// another once `ticks_alone` reaches `content_for`. `target` is the puddle, the jar or the hall
// that she's bound for.
pub data Ant {
  caste: Caste,
  belly: Size,
  home: ChamberId,
  body: Body,
  was_at: Vec2,
  pause: Int = 0,
  is_meeting: Bool = false,
  given: Size = 0,
  last_met: Int = -1,
  ticks_alone: Int = 0,
  content_for: Int,
  errand: Errand,
  ticks_at_errand: Int = 0,
  target: Size = 0,
  memory: Memory = Memory {},
}

pub fn Ant.new(caste: Caste, belly: Size, home: ChamberId, at: Vec2, edit rng: Rng) -> Ant {
  facing = any_direction(edit rng)
  Ant {
    caste,
    belly,
    home,
    body: Body { at, facing, goal: at, chamber: home },
    was_at: at,
    content_for: rng.below(200),
    errand: first_errand(caste),
  }
}

table first_errand(caste: Caste) -> Errand {
  :worker          => :mingling
  :porter          => :delivering
  :forager         => :unloading
  :jar             => :hanging
  :larva or :queen => :waiting
}

// The chamber that she's in, or her hall if she's out on the meadow.
pub fn Ant.chamber(self) -> ChamberId { @body.chamber else @home }

pub fn Ant.mouth(self) -> Vec2 { @body.at + @body.facing * @caste.reach() }

pub fn Ant.put(edit self, at: Vec2) { (@body.at, @body.goal, @was_at) = (at, at, at) }

pub fn Ant.begin(edit self, errand: Errand) { (@errand, @ticks_at_errand, @pause) = (errand, 0, 0) }

pub fn Ant.visit(edit self, jar: Size, errand: Errand) {
  @begin(errand)
  @target = jar
}

pub fn Ant.is_visiting_jar(self) -> Bool { @errand is :filling_jar | :tapping_jar }

pub fn Ant.leave_jar(edit self) {
  @begin(
    if @errand == :filling_jar {
      :delivering
    } else if @chamber() == @home {
      :returning
    } else {
      :fetching
    }
  )
  @body.goal = @body.at
}

// A screen has more frames than the colony has ticks, so she's drawn partway through her last move.
pub fn Ant.seen_at(self, between: F32) -> Vec2 { @was_at.mix(@body.at, between) }

// She strolls about her chamber. A worker goes only a little way, and then dawdles.
pub fn Ant.wander(edit self, edit rng: Rng) {
  if not @body.is_near_goal(8) { return }
  chamber = nest.chambers[@chamber()]
  if @caste == :worker {
    @body.goal = chamber.keep_inside(@body.at + any_direction(edit rng) * 32)
    @pause = rng.below(70)
  } else {
    @body.goal = chamber.random_place(edit rng)
  }
}

pub fn Ant.move(edit self) {
  // She walks some way into a chamber before she stops for anyone, which keeps its doorways clear.
  @ticks_alone = if @body.is_traveling() { 0 } else { @ticks_alone + 1 }
  if @pause > 0 { @pause -= 1 } else if @caste.can_walk() { @body.walk(@speed()) }
}

// She hurries on the open meadow, and ambles when she has nowhere to be.
fn Ant.speed(self) -> F32 {
  if @body.chamber is none { 90 } else if @errand == :mingling { 15 } else { @caste.speed }
}

pub fn Ant.stance(self) -> Stance { @errand.stance }

// Whether she's at large in a chamber, and not in a meeting, on her way out or hanging up.
pub fn Ant.is_loose(self) -> Bool {
  not @is_meeting and not @body.is_traveling() and @body.chamber is not none and @caste != :jar
}

fn Ant.is_approachable(self) -> Bool {
  @ticks_alone >= @caste.ticks_apart and @is_loose() and not @is_visiting_jar()
}

pub fn Ant.wants_company(self) -> Bool { @ticks_alone >= @content_for and @is_approachable() }

// An ant on an errand casts about more widely than one who's passing the time.
pub fn Ant.antenna_range(self) -> F32 {
  @caste.reach() + (if @stance() == :sharing { 11 } else { 16 })
}

// How much she'd like to meet another ant, or 0.0 if she wouldn't. She can tell whether the other
// is offering or begging, but not how full she is.
pub fn Ant.appeal_of(self, other: Ant, toward: Vec2) -> F32 {
  if not other.is_approachable() { return 0 }
  ahead = toward.dot(@body.facing)
  match (@stance(), other.stance()) {
    (:offering, :begging) | (:begging, :offering) => 100 + ahead
    (_, :sharing) if @ticks_alone >= @errand.ticks_choosy => ahead
    else => 0
  }
}

pub fn Ant.part(edit self, other: Size, edit rng: Rng) {
  @memory.remember(u8(min(@given, 255)))
  @given = 0
  (@is_meeting, @last_met, @ticks_alone, @pause) = (false, other, 0, 0)
  if @is_visiting_jar() { @leave_jar() }
  @content_for = if @stance() == :sharing { rng.between(90, 300) } else { 0 }
}
