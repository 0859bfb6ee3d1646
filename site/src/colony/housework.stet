// What the ants who stay indoors do. A porter fetches syrup from the chamber above and hands it out
// at home. A worker only goes begging when she's starving. Each goes by her own load and meetings.
import random { Rng }
import ../rules/ledger { Vessel }
import ./ant { Ant }
import ./jars { Jars }
import ./nest
import ./roles { keeps_her_place }
import ./time { ticks_per_second }

// How long an ant keeps at something that isn't working, before she tries something else.
const patience = 7 * ticks_per_second

pub fn step(edit ant: Ant, belly: Vessel, jars: Jars, edit rng: Rng) {
  proved require ant.caste != :forager and keeps_her_place(ant) and not ant.body.is_traveling()
  claim keeps_her_place(ant) and ant.caste == old ant.caste and ant.belly == old ant.belly
  claim ant.is_meeting == old ant.is_meeting and ant.given == old ant.given
  claim ant.memory == old ant.memory
  claim if ant.is_visiting_jar() {
    jars.has(ant.target) or (old ant.is_visiting_jar() and ant.target == old ant.target)
  }

  ant.ticks_at_errand += 1
  match ant.errand {
    :fetching => fetch(edit ant, belly, jars, edit rng)
    :returning => go_home(edit ant, belly, jars, edit rng)
    :delivering => deliver(edit ant, belly, jars, edit rng)
    :filling_jar | :tapping_jar => if ant.ticks_at_errand > 2 * patience { ant.leave_jar() }
    else => mingle(edit ant, belly, jars, edit rng)
  }
}

// Workers differ in how long they'll bear an empty belly, so a chamber doesn't empty all at once.
fn mingle(edit ant: Ant, belly: Vessel, jars: Jars, edit rng: Rng) {
  if belly.load() > 0 { ant.ticks_at_errand = 0 }
  if ant.ticks_at_errand <= (1 + ant.belly % 20) * ticks_per_second {
    ant.wander(edit rng)
  } else if rng.chance(0.2) and jars.choose(ant.home, edit rng) is some(jar) {
    ant.visit(jar, :tapping_jar)
  } else {
    go_up(edit ant, edit rng)
  }
}

// Begs in the chamber above, or here if this is a hall.
fn go_up(edit ant: Ant, edit rng: Rng) {
  ant.begin(:fetching)
  way = rng.choice(nest.ways_up(ant.chamber())) else panic("every chamber has a way up")
  if nest.tunnels[way].upper is not none { ant.body.take_tunnel(way, true, edit rng) }
}

// A porter who has begged in vain tries a jar, or climbs higher.
fn fetch(edit ant: Ant, belly: Vessel, jars: Jars, edit rng: Rng) {
  if belly.load() * 4 >= belly.capacity * 3 {
    ant.begin(:returning)
  } else if ant.ticks_at_errand < patience {
    ant.wander(edit rng)
  } else if ant.caste == :worker or belly.load() * 2 >= belly.capacity {
    ant.begin(:returning)
  } else if rng.chance(0.5) and jars.choose(ant.chamber(), edit rng) is some(jar) {
    ant.visit(jar, :tapping_jar)
  } else if nest.chambers[ant.chamber()].purpose != :hall {
    go_up(edit ant, edit rng)
  } else {
    ant.begin(:returning)
  }
}

// A porter who comes home with nothing usually draws on a jar, and hands that out instead.
fn go_home(edit ant: Ant, belly: Vessel, jars: Jars, edit rng: Rng) {
  if ant.chamber() != ant.home {
    way = nest.way_down(ant.chamber(), ant.home) else panic("she only ever climbs above her home")
    ant.body.take_tunnel(way, false, edit rng)
  } else if ant.caste == :worker {
    ant.begin(:mingling)
    ant.body.goal = nest.chambers[ant.home].random_place(edit rng)
  } else if belly.load() * 4 < belly.capacity
      and rng.chance(0.6)
      and jars.choose(ant.home, edit rng) is some(jar) {
    ant.visit(jar, :tapping_jar)
  } else {
    ant.begin(:delivering)
  }
}

// What her neighbors won't take goes to a jar. Porters differ in how long they keep offering it
// first, so the jars swell slowly, and don't make a sated colony seem hungry.
fn deliver(edit ant: Ant, belly: Vessel, jars: Jars, edit rng: Rng) {
  has_tried_enough = ant.ticks_at_errand > (6 + ant.belly % 24) * ticks_per_second
  is_unwanted = has_tried_enough and ant.memory.total() <= 5
  if belly.load() == 0 {
    go_up(edit ant, edit rng)
  } else if is_unwanted and jars.choose(ant.home, edit rng) is some(jar) {
    ant.visit(jar, :filling_jar)
  } else {
    ant.wander(edit rng)
  }
}
