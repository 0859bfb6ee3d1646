// A forager's round: she finds a puddle, drinks, and unloads in her hall until she decides to go
// out again.
import random { Rng }
import shading { Vec2, direction, vec2 }
import ../rules/drops { Drops, Dye }
import ../rules/ledger { Ledger }
import ../rules/memory { Memory, wants_to_leave }
import ./ant { Ant }
import ./chance { luck }
import ./land
import ./meadow { Meadow, puddle_radii }
import ./mind { remembers_truly }
import ./nest
import ./roles { keeps_her_place }

pub spec fn is_a_sip_fuller(before: Drops, after: Drops) -> Bool {
  after.total() == before.total() + 1 and every dye: Dye { after.count(dye) >= before.count(dye) }
}

pub fn step(edit ant: Ant, meadow: Meadow, edit ledger: Ledger, edit rng: Rng) {
  proved require ant.caste == :forager and keeps_her_place(ant) and not ant.body.is_traveling()
  spec was_unloading = old ant.errand == :unloading
  spec chose_to_leave = wants_to_leave(old ledger.vessels[ant.belly].load(), old ant.memory)

  // Whether she sets out is settled by her own load and her own memory, whatever else is going on.
  claim if was_unloading {
    ant.errand == (if chose_to_leave { :searching } else { :unloading })
  }

  claim if was_unloading and not chose_to_leave {
    ant.body.is_traveling() == old ant.body.is_traveling()
  }

  claim keeps_her_place(ant) and remembers_truly(old ant, 0, ant)

  // The only syrup that she moves is a sip, from a puddle to her own belly.
  claim ledger.poured == old ledger.poured and ledger.vessels.size == old ledger.vessels.size
  claim every id, before in old ledger.vessels {
    after = ledger.vessels[id]
    after == before
      or (any puddle in meadow.puddles { puddle.vessel == id })
      or (id == ant.belly
        and ant.errand == :drinking
        and is_a_sip_fuller(before.drops, after.drops))
  }

  load = ledger.vessels[ant.belly].load()
  match ant.errand {
    :searching => search(edit ant, meadow, ledger, edit rng)
    :approaching | :drinking => drink(edit ant, meadow, edit ledger, edit rng)
    else => unload(edit ant, load, edit rng)
  }
}

// This is the only place where a forager sets out, and it isn't told anything about the colony.
fn unload(edit ant: Ant, load: Size, edit rng: Rng) {
  if wants_to_leave(load, ant.memory) {
    ant.body.take_tunnel(nest.entrance_of(ant.home), true, edit rng)
    ant.errand = :searching
  } else {
    ant.wander(edit rng)
  }
}

fn search(edit ant: Ant, meadow: Meadow, ledger: Ledger, edit rng: Rng) {
  if not ant.body.is_near_goal(12) { return }
  if meadow.scent(ant.body.at, ledger, edit rng) is some(puddle) {
    (ant.errand, ant.target) = (:approaching, puddle)
  } else if ledger.vessels[ant.belly].load() > 0 {
    go_home(edit ant, edit rng)
  } else {
    (across, down) = rng.float32_pair()
    ant.body.goal =
      land.on_meadow(ant.body.at + vec2(across - 0.5, down - 0.5) * vec2(400, 120), 12)
  }
}

fn drink(edit ant: Ant, meadow: Meadow, edit ledger: Ledger, edit rng: Rng) {
  puddle = meadow.puddles[ant.target]
  (left, belly) = (ledger.vessels[puddle.vessel].load(), ledger.vessels[ant.belly])
  if belly.room() == 0 or (left == 0 and belly.load() > belly.room()) {
    go_home(edit ant, edit rng)
  } else if left == 0 {
    (ant.errand, ant.body.goal) = (:searching, ant.body.at)
  } else {
    ant.body.goal = place_at_rim(ant, puddle.at, puddle_radii(left))
    ant.errand = if ant.body.is_near_goal(7) { :drinking } else { :approaching }
    if ant.errand == :drinking {
      ant.body.settle(puddle.at)
      ant.pause = 1
      _ = ledger.pass(puddle.vessel, ant.belly, luck(edit rng))
    }
  }
}

// Each forager has her own side of a puddle, so that they spread out around it.
fn place_at_rim(ant: Ant, center: Vec2, radii: Vec2) -> Vec2 {
  side = direction(F32(ant.belly) * 2.4)
  land.on_meadow(center + side * (radii + ant.caste.reach() * 0.7), 9)
}

// What she learned from her last load is out of date, so she starts afresh.
fn go_home(edit ant: Ant, edit rng: Rng) {
  ant.body.take_tunnel(nest.entrance_of(ant.home), false, edit rng)
  (ant.errand, ant.memory) = (:unloading, Memory {})
}
