// A viewer traces an offering in the first colony.
import ../colony/census { Whereabouts }
import ../colony/spread { Reach, Spread }
import ../draw/shine
import ../rules/drops { Drops, Dye }
import ./history
import ./session { Session, Wish }
import ./session_helpers {
  ask, expect_same_colony, fall, far_left, panel, row, session_with, watch, west,
}

// Rose is poured in the west at 31 seconds, after these wishes, and has just landed.
fn rose_in_the_west(wishes: [Wish]) -> Session {
  var session = session_with([:choose(:rose)])
  watch(edit session, 31)
  ask(edit session, wishes + [west])
  watch(edit session, fall)
  session
}

test "only the traced drip's drops are marked, even in the puddle that it joins" {
  var traced = session_with([:refill(false), :choose(:rose), far_left, :trace_next, far_left])
  var plain = session_with([:refill(false), :choose(:rose), far_left, far_left])
  watch(edit traced, fall)
  watch(edit plain, fall)
  [puddle] = traced.colony.meadow.puddles else panic("there should be one puddle")
  expect traced.colony.ledger.vessels[puddle.vessel].drops == Drops { rose: 2400 }

  found = panel(traced)
  expect (found.seconds, found.drops.in_puddles) == (0, 1200)
  expect found.reach == Reach { reached: 0, out_of: 2139 }
  expect [found.first_jar, found.first_larva, found.first_queen].all(first => first is none)

  ask(edit traced, [far_left])
  ask(edit plain, [far_left])
  watch(edit traced, fall)
  watch(edit plain, fall)
  expect traced.colony.ledger.vessels[puddle.vessel].drops == Drops { rose: 3600 }
  expect panel(traced).drops.in_puddles == 1200
  for dye in Dye.all {
    expect census.account(traced.colony, dye) == census.account(plain.colony, dye)
  }
}

test "Refill's drips are never traced, a second press cancels, and a pause stops the clock" {
  set_time_limit(2m)
  var session = session_with([:trace_next])
  watch(edit session, 60)
  expect session.awaits_offering and session.offering is none
  ask(edit session, [:trace_next, :drip])
  watch(edit session, 2)
  expect not session.awaits_offering and session.offering is none

  ask(edit session, [:trace_next, :drip])
  watch(edit session, fall + 3)
  expect not session.awaits_offering and (panel(session).dye, panel(session).seconds) == (:gold, 3)
  ask(edit session, [:toggle(:paused)])
  watch(edit session, 5)
  expect panel(session).seconds == 3
  ask(edit session, [:toggle(:fast)])
  watch(edit session, 1)
  expect panel(session).seconds == 7
}

test "a drip that falls beside one of Refill's is the one that's traced" {
  var session = session_with([:choose(:rose), :trace_next, far_left])
  watch(edit session, fall)
  marks = session.offering?.marks else panic("nothing is traced")
  expect session.colony.meadow.puddles.map(puddle => (puddle.at.x < 50, marks.count(puddle.vessel)))
    == [(true, 1200), (false, 0), (false, 0)]
}

test "a tap that pours nothing leaves the question open, and a new colony has no trace" {
  var session = session_with([:trace_next, far_left, :trace_next, :tap(158, 362), :tap(800, 300)])
  expect session.awaits_offering and session.offering is not none
  ask(edit session, [:start_over])
  expect not session.awaits_offering and session.offering is none
}

test "one drip reaches over a thousand ants in five minutes, and the colony is none the wiser" {
  set_time_limit(5m)
  var traced = rose_in_the_west([:trace_next]), plain = rose_in_the_west([])
  var panels = [panel(traced)].map(found => found)
  for tick in 1..=300 * 30 {
    watch(edit traced, 1.0 / 30)
    watch(edit plain, 1.0 / 30)
    expect_same_colony(traced, plain)
    if tick % 30 == 0 { panels.push(panel(traced)) }
  }

  expect panels[30].drops.in_puddles == 0 and 65 <= panels[30].reach.reached <= 100
  expect 690 <= panels[120].reach.reached <= 820 and panels[120].first_jar is some(75 | 76)
  last = panels[300]
  expect last.seconds == 300 and 1200 <= last.reach.reached <= 1360
  expect 85 <= last.drops.in_jars <= 145 and 620 <= last.drops.digested <= 770
  expect last.curve == List.filled_by(61, step => panels[step * 5].reach.reached)
}

fn household(found: Spread, chamber: Int) -> Reach? {
  found.households.first_where(household => household.chamber == chamber)?.reach
}

test "each open chamber has its count, and a later crowd joins the totals unreached" {
  set_time_limit(5m)
  var session = rose_in_the_west([:trace_next, :tap(158, 362)])
  watch(edit session, 120)
  before = panel(session)
  crowd = household(before, 8) else panic("the crowd has no count")
  expect 240 <= crowd.reached <= 290 and crowd.out_of == 323
  expect before.households.map(household => household.reach.out_of)
    == [162, 162, 266, 344, 344, 299, 299, 263, 323]
  expect before.households.sum(household => household.reach.reached) == before.reach.reached
  expect before.reach.out_of == 2462

  ask(edit session, [:add_crowd])
  expect household(panel(session), 9) == Reach { reached: 0, out_of: 323 }
  expect panel(session).reach == Reach { reached: before.reach.reached, out_of: 2785 }
  expect history.arrivals(session.colony) == [120, 0]
}

test "in a famine an offering is all digested, none is stored, and then its clock stops" {
  set_time_limit(5m)
  var session = session_with([:refill(false), :choose(:rose), :trace_next, west])
  watch(edit session, fall)
  var seconds = 0
  while seconds < 900 and panel(session).drops.digested < 1200 {
    expect panel(session).seconds == seconds
    expect seconds == 0 or shine.brightness(session.offering) < 0.2
    watch(edit session, 1)
    seconds += 1
  }

  at_end = panel(session)
  watch(edit session, F64(900 - seconds))
  expect panel(session) == at_end and seconds - 1 <= at_end.seconds <= seconds < 900
  expect at_end.drops == Whereabouts { in_puddles: 0, in_ants: 0, in_jars: 0, digested: 1200 }
  expect shine.brightness(session.offering) == 1
  expect 1500 <= at_end.reach.reached <= 1680 and at_end.first_jar is none
  expect at_end.first_queen is some(60..=130) and at_end.first_larva is not none
}

test "a marked drop is followed whichever syrup is chosen, and that leaves the spread as it was" {
  set_time_limit(5m)
  var followed = rose_in_the_west([:trace_next]), ignored = copy followed
  watch(edit followed, 30)
  ask(edit followed, [:choose(:blue), :follow_drop])
  var ticks = 30 * 30
  while ticks < 280 * 30 and followed.followed_drop is some(drop) and not drop.is_digested {
    expect drop.dye == :rose and followed.followed_ant == drop.holder
    holder = followed.colony.ants[drop.holder]
    expect followed.offering is some(offering) and offering.marked_in(holder) > 0
    watch(edit followed, 1.0 / 30)
    ticks += 1
  }

  expect (followed.followed_drop?.mouths.size else 0) >= 3
  ask(edit followed, [:let_go])
  expect followed.followed_drop is none
  watch(edit followed, 300 - F64(ticks) / 30)
  watch(edit ignored, 300)
  expect panel(followed) == panel(ignored) and panel(followed).seconds == 300
}

test "while no ant holds a marked drop, an ordinary one is followed" {
  var session = session_with([:trace_next, far_left])
  watch(edit session, fall)
  var plain = copy session
  ask(edit plain, [:end_trace, :choose(:blue), :follow_drop])
  ask(edit session, [:choose(:blue), :follow_drop])
  expect session.followed_drop is not none and session.followed_drop == plain.followed_drop
}

test "when a trace ends, its followed drop goes on as an ordinary one" {
  set_time_limit(5m)
  var session = rose_in_the_west([:trace_next])
  watch(edit session, 60)

  // The camera stays put until time passes, so a tap still lands where it's aimed.
  ask(edit session, [:follow_drop])
  before = copy session.followed_drop else panic("no drop is followed")
  next = each(some(Dye.blue), some(Dye.rose), none)
  if next is some(dye) {
    ask(edit session, [:choose(dye), :trace_next, far_left])
    expect session.offering is some(offering) and offering.marks.marked.sum() == 0
    watch(edit session, fall)
    found = panel(session)
    expect (found.dye, found.drops.in_puddles, found.reach.reached) == (dye, 1200, 0)
  } else {
    ask(edit session, [:end_trace])
    expect session.offering is none
  }

  for _ in 0..120 * 30 {
    watch(edit session, 1.0 / 30)
    drop = session.followed_drop else panic("it was dropped")
    expect drop.dye == :rose and not drop.is_marked and drop.mouths.starts_with(before.mouths)
    if drop.is_digested { break }
    expect session.colony.drops_in(drop.holder).rose > 0
  }

  expect before.is_marked and (session.followed_drop?.mouths.size else 0) > before.mouths.size
}

// Gold is poured in the west after these wishes, and a drop is followed from 10 seconds to 120.
fn gold_followed(wishes: [Wish]) -> Session {
  var session = session_with(wishes + [west])
  watch(edit session, 10)
  ask(edit session, [:follow_drop])
  watch(edit session, 110)
  expect row(session, :gold) == [22_034, 1266, 9238, 5843, 5687]
  session
}

test "a traced drip of gold spreads just so, and its followed drop is in a fourth mouth" {
  set_time_limit(2m)
  session = gold_followed([:trace_next])
  found = panel(session)
  expect found.drops == Whereabouts { in_puddles: 0, in_ants: 862, in_jars: 129, digested: 209 }
  expect found.reach == Reach { reached: 795, out_of: 2139 }
  expect (found.first_jar, found.first_larva, found.first_queen) == (91, 44, 98)

  drop = session.followed_drop else panic("no drop is followed")
  expect drop.mouths == [:forager, :porter, :worker, :worker] and not drop.is_digested
}

test "untraced, the same drip gives the same counts, and its followed drop is digested" {
  set_time_limit(2m)
  drop = gold_followed([]).followed_drop else panic("no drop is followed")
  expect drop.dye == :gold and drop.is_digested
  expect drop.mouths == [:forager, :porter, :worker, :worker, :worker, :worker]
}
