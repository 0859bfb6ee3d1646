// What the ants who stay indoors do. A porter fetches syrup from the chamber above and hands it out
// at home. She offers what's left in both halls, and only then takes it to a jar. A worker only
// goes begging when she's starving. Each goes by her own load and meetings.
import random { Rng }
import ../rules/ledger { Vessel }
import ./ant { Ant }
import ./errand { Errand }
import ./jars { Jars }
import ./nest { ChamberId }
import ./roles { keeps_her_place }
import ./time { ticks_per_second }

// How long an ant keeps at something that isn't working, before she tries something else.
const patience = 7 * ticks_per_second

// A porter with leftovers waits this long on average before she takes them away. It goes by chance,
// or porters would leave in waves, and a wave that was on its way to the jars when a crowd came
// would fill them while the crowd went hungry.
const mean_wait = 30 * ticks_per_second

// She offers them in each hall for long enough to meet a few ants. Much longer, and other porters
// would beg them all away, even in a sated colony.
const stay_in_hall = ticks_per_second

pub fn step(edit ant: Ant, belly: Vessel, jars: Jars, edit rng: Rng) {
  proved require ant.caste != :forager and keeps_her_place(ant) and not ant.body.is_traveling()
  claim keeps_her_place(ant) and ant.caste == old ant.caste and ant.belly == old ant.belly
  claim ant.is_meeting == old ant.is_meeting and ant.given == old ant.given
  claim ant.memory == old ant.memory
  claim if ant.is_visiting_jar() {
    jars.has(ant.target) or (old ant.is_visiting_jar() and ant.target == old ant.target)
  }

  ant.ticks_at_errand += 1
  match ant.errand {
    :fetching => fetch(edit ant, belly, jars, edit rng)
    :returning => go_home(edit ant, belly, jars, edit rng)
    :delivering => deliver(edit ant, belly, jars, edit rng)
    :passing_on => pass_on(edit ant, belly, edit rng)
    :crossing_over => cross_over(edit ant, belly, edit rng)
    :bringing_back => bring_back(edit ant, jars, edit rng)
    :filling_jar | :tapping_jar => if ant.ticks_at_errand > 2 * patience { ant.leave_jar() }
    else => mingle(edit ant, belly, jars, edit rng)
  }
}

// Workers differ in how long they'll bear an empty belly, so a chamber doesn't empty all at once.
fn mingle(edit ant: Ant, belly: Vessel, jars: Jars, edit rng: Rng) {
  if belly.load() > 0 { ant.ticks_at_errand = 0 }
  if ant.ticks_at_errand <= (1 + ant.belly % 20) * ticks_per_second {
    ant.wander(edit rng)
  } else if rng.chance(0.2) and jars.choose(ant.home, edit rng) is some(jar) {
    ant.visit(jar, :tapping_jar)
  } else {
    go_up(edit ant, :fetching, edit rng)
  }
}

// Begins an errand in the chamber above, or here if this is a hall.
fn go_up(edit ant: Ant, errand: Errand, edit rng: Rng) {
  ant.begin(errand)
  way = rng.choice(nest.ways_up(ant.chamber())) else panic("every chamber has a way up")
  if nest.tunnels[way].upper is not none { ant.body.take_tunnel(way, true, edit rng) }
}

// A porter who has begged in vain tries a jar, or climbs higher.
fn fetch(edit ant: Ant, belly: Vessel, jars: Jars, edit rng: Rng) {
  if belly.load() * 4 >= belly.capacity * 3 {
    ant.begin(:returning)
  } else if ant.ticks_at_errand < patience {
    ant.wander(edit rng)
  } else if ant.caste == :worker or belly.load() * 2 >= belly.capacity {
    ant.begin(:returning)
  } else if rng.chance(0.5) and jars.choose(ant.chamber(), edit rng) is some(jar) {
    ant.visit(jar, :tapping_jar)
  } else if nest.chambers[ant.chamber()].purpose != :hall {
    go_up(edit ant, :fetching, edit rng)
  } else {
    ant.begin(:returning)
  }
}

// A porter who comes home with nothing usually draws on a jar, and hands that out instead.
fn go_home(edit ant: Ant, belly: Vessel, jars: Jars, edit rng: Rng) {
  if ant.chamber() != ant.home {
    head_for(edit ant, ant.home, edit rng)
  } else if ant.caste == :worker {
    ant.begin(:mingling)
    ant.body.goal = nest.chambers[ant.home].random_place(edit rng)
  } else if belly.load() * 4 < belly.capacity
      and rng.chance(0.6)
      and jars.choose(ant.home, edit rng) is some(jar) {
    ant.visit(jar, :tapping_jar)
  } else {
    ant.begin(:delivering)
  }
}

// Less than half a load isn't worth carrying any farther. The nursery has no jars, so its porters
// keep what they have for the brood.
fn deliver(edit ant: Ant, belly: Vessel, jars: Jars, edit rng: Rng) {
  has_leftovers = is_turned_away(ant, patience) and belly.load() * 2 >= belly.capacity
  if belly.load() == 0 {
    go_up(edit ant, :fetching, edit rng)
  } else if has_leftovers and jars.hang_in(ant.home) and rng.below(mean_wait) == 0 {
    ant.begin(:passing_on)
  } else {
    ant.wander(edit rng)
  }
}

// Whether she has offered her load for this long, and her last meetings took next to nothing.
fn is_turned_away(ant: Ant, ticks: Int) -> Bool {
  ant.ticks_at_errand > ticks and ant.memory.total() <= 5
}

// What her neighbors won't take may be wanted elsewhere. Hungry chambers send their porters up to
// beg, so she finds that out by offering it in the hall above.
fn pass_on(edit ant: Ant, belly: Vessel, edit rng: Rng) {
  if nest.chambers[ant.chamber()].purpose != :hall {
    go_up(edit ant, :passing_on, edit rng)
  } else if belly.load() == 0 {
    ant.begin(:fetching)
  } else if is_turned_away(ant, stay_in_hall) {
    ant.begin(:crossing_over)
    ant.target = nest.other_hall(ant.chamber())
  } else {
    ant.wander(edit rng)
  }
}

// Each hall feeds its own side of the nest, so a load is only surplus once both have refused it.
fn cross_over(edit ant: Ant, belly: Vessel, edit rng: Rng) {
  if ant.chamber() != ant.target {
    head_for(edit ant, ant.target, edit rng)
  } else if belly.load() == 0 {
    ant.begin(:fetching)
  } else if is_turned_away(ant, stay_in_hall) {
    ant.begin(:bringing_back)
  } else {
    ant.wander(edit rng)
  }
}

fn bring_back(edit ant: Ant, jars: Jars, edit rng: Rng) {
  if ant.chamber() != ant.home {
    head_for(edit ant, ant.home, edit rng)
  } else {
    jar = jars.choose(ant.home, edit rng) else panic("she only set out because it has jars")
    ant.visit(jar, :filling_jar)
  }
}

fn head_for(edit ant: Ant, goal: ChamberId, edit rng: Rng) {
  way = nest.way_between(ant.chamber(), goal) else panic("tunnels join all the chambers")
  ant.body.take_tunnel(way, nest.tunnels[way].lower == ant.chamber(), edit rng)
}
