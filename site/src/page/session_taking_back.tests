// A viewer takes back a drip in the first colony.
import ../colony/census
import ../rules/drops { Drops, Dye }
import ../rules/ledger { Entry }
import ./session { Session, Wish }
import ./session_helpers {
  ask, expect_same_colony, fall, far_left, panel, row, session_with, watch, west,
}

const at_first = Drops { rose: 9960, gold: 18_434, blue: 9665 }

fn puddles(session: Session) -> List<Drops> {
  session.colony.meadow.puddles
    .map(puddle => session.colony.ledger.vessels[puddle.vessel].drops)
    .filter(drops => drops.total() > 0)
}

fn expect_nothing_to_take_back(session: Session) {
  var after = copy session
  after.grant(:take_back)
  expect not session.can_take_back() and after.offering?.age == session.offering?.age
  expect_same_colony(after, session)
}

test "a drip that's taken back at any time in its fall might never have been poured" {
  set_time_limit(2m)
  (ticks, seconds) = each((0, 2), (12, 60), (23, 2))
  var sorry = session_with([far_left]), idle = session_with([])
  watch(edit sorry, F64(ticks) / 30)
  watch(edit idle, F64(ticks) / 30)
  ask(edit sorry, [:take_back])
  expect sorry.colony.meadow == idle.colony.meadow
  for _ in 0..seconds * 30 {
    watch(edit sorry, 1.0 / 30)
    watch(edit idle, 1.0 / 30)
    expect_same_colony(sorry, idle)
  }
}

test "the last drip leaves a mixed puddle, whichever syrup is chosen, and the one before stays" {
  var session = session_with([:refill(false), :choose(:rose), far_left, :choose(:blue), far_left])
  watch(edit session, each(fall, 1))
  expect puddles(session) == [Drops { rose: 1200, blue: 1200 }]
  ask(edit session, [:choose(:gold), :take_back])
  expect puddles(session) == [Drops { rose: 1200 }]
  expect session.colony.ledger.poured == Drops { ..at_first, rose: 11_160 }
  expect session.colony.meadow.drips.map(drip => drip.dye) == [Dye.rose]
  expect_nothing_to_take_back(session)
}

test "a drip that ran off is taken from where it came to rest" {
  var session = session_with([Wish.refill(false)] + List.filled(6, far_left))
  watch(edit session, 1)
  expect puddles(session) == [Drops { gold: 6000 }, Drops { gold: 1200 }]
  ask(edit session, [:take_back])
  expect puddles(session) == [Drops { gold: 6000 }] and session.colony.ledger.poured.gold == 24_434
}

test "Refill's drips are never taken back, even when they fall after the viewer's" {
  var session = session_with([far_left]), idle = session_with([])
  for seconds in [0.4, 0.6] {
    watch(edit session, seconds)
    watch(edit idle, seconds)
    expect_nothing_to_take_back(idle)
  }

  ask(edit session, [:take_back])
  expect puddles(session) == [Drops { rose: 1200 }, Drops { blue: 1200 }]
  expect session.colony.ledger.poured == Drops { rose: 11_160, gold: 18_434, blue: 10_865 }
}

test "each new drip can be taken back, but not in a new colony" {
  var session = session_with([:refill(false), :drip])
  watch(edit session, 0.4)
  ask(edit session, [:take_back])
  expect_nothing_to_take_back(session)
  ask(edit session, [:drip])
  expect session.can_take_back()
  ask(edit session, [:start_over])
  expect_nothing_to_take_back(session)
}

test "a tap that pours nothing leaves the last drip to be taken back" {
  var session = session_with([:refill(false), far_left, :tap(158, 362), :tap(800, 300), :take_back])
  expect session.colony.meadow.drips.is_empty() and session.colony.opened_at[8] == 0
}

test "what the ants have sipped stays theirs, and still counts as poured" {
  var session = session_with([:refill(false), west])
  watch(edit session, 8)
  before = census.account(session.colony, :gold).drops
  expect 0 < before.in_puddles < 1200 and session.colony.ants.any(ant => ant.errand == :drinking)
  ask(edit session, [:take_back])
  after = census.account(session.colony, :gold)
  expect after.poured == 19_634 - before.in_puddles
  expect after.drops == census.Whereabouts { ..before, in_puddles: 0 }

  watch(edit session, 1)
  expect not session.colony.ants.any(ant => ant.errand is :drinking | :approaching)
}

test "once it's all drunk there's nothing to take back, and its trace goes on" {
  set_time_limit(2m)
  var session = session_with([:refill(false), :trace_next, west])
  watch(edit session, 40)
  expect puddles(session).is_empty()
  expect_nothing_to_take_back(session)
}

test "taking back a traced drip ends its trace, and takes just what it would have untraced" {
  var traced = session_with([:refill(false), west, :trace_next, west])
  var plain = session_with([:refill(false), west, west])
  seconds = each(0.4, 1, 8)
  watch(edit traced, seconds)
  watch(edit plain, seconds)
  ask(edit traced, [:follow_drop, :take_back])
  ask(edit plain, [:take_back])
  expect traced.offering is none and not traced.awaits_offering
  expect traced.followed_drop?.is_marked == false

  watch(edit traced, 2)
  watch(edit plain, 2)
  expect_same_colony(traced, plain)
}

test "taking back a later drip leaves every mark, even in the same puddle" {
  set_time_limit(2m)
  var session = session_with([:refill(false), :trace_next, west, west])
  watch(edit session, each(0.4, 1, 8))
  before = copy session.offering else panic("nothing is traced")
  expect session.can_take_back()
  ask(edit session, [:take_back])
  expect session.offering?.marks.marked == before.marks.marked

  watch(edit session, 40)
  expect puddles(session).is_empty() and panel(session).drops.in_puddles == 0
}

// These numbers are from before a drip could be taken back.
test "a viewer who takes nothing back sees the colony that they always did" {
  set_time_limit(2m)
  var session = session_with([:choose(:rose), west])
  watch(edit session, 10)
  ask(edit session, [:choose(:blue), west, :drip, :add_crowd])
  watch(edit session, 20)
  ask(edit session, [:trace_next, west, west])
  watch(edit session, 30)
  expect row(session, :rose)[..4] == [12_360, 189, 6981, 3761]
  expect row(session, :gold)[..4] == [19_634, 1157, 9759, 5657]
  expect row(session, :blue)[..4] == [20_465, 1131, 14_250, 3617]
  expect (census.foragers_out(session.colony), census.hungry(session.colony)) == (39, 70)
}

// An auditor's own count of the viewer's last drip, which she keeps from the ledger's pages.
// `place` is its turn among the drips that land with it.
data Tally { dye: Dye, lands_at: Int, place: Int, vessel: Size? = none, left: Int = 1200 }

fn Tally.read(edit self, tick: Int, page: [Entry]) {
  if tick == @lands_at and page[@place].move is :poured(into, _) { @vessel = into }
  sips = page.count(entry => {
    entry.dye == @dye and entry.move is :passed(giver, _) and @vessel == giver
  })

  @left = max(@left - sips, 0)
}

type Act = pour(is_rose: Bool, is_traced: Bool) | take_back | wait(ticks: u8)

// The drips fall on Refill's first puddle of rose, while the foragers are drinking it.
test "whatever is poured, traced and taken back, only the last drip's unsipped drops ever go" (
  acts: [Act; 10],
) {
  set_time_limit(5m)
  var session = session_with([]), tally: Tally? = none
  watch(edit session, 4)
  x = session.colony.meadow.puddles[0].at.x
  var untraced = copy session
  for act in acts[..] + [Act.take_back, :wait(30)] {
    match act {
      :pour(is_rose, is_traced) => {
        dye = if is_rose { Dye.rose } else { :gold }
        place = session.colony.meadow.drips.count(drip => drip.age == 0)
        if is_traced { session.grant(:trace_next) }
        ask(edit session, [:choose(dye), :tap(x, 100)])
        ask(edit untraced, [:choose(dye), :tap(x, 100)])
        tally = Tally { dye, lands_at: session.colony.tick + 24, place }
      }
      :take_back => {
        var poured = copy session.colony.ledger.poured
        var held = session.colony.ledger.vessels.map(vessel => vessel.drops)
        if tally.take() is some(last) and last.vessel is some(vessel) {
          poured.add(last.dye, -last.left)
          held[vessel].add(last.dye, -last.left)
        }

        session.grant(:take_back)
        untraced.grant(:take_back)
        expect session.colony.ledger.poured == poured
        expect session.colony.ledger.vessels.map(vessel => vessel.drops) == held
      }
      :wait(ticks) => for _ in 0..ticks {
        watch(edit session, 1.0 / 30)
        watch(edit untraced, 1.0 / 30)
        if edit tally is some(last) { last.read(session.colony.tick, session.colony.ledger.page) }
      }
    }

    expect session.colony.drops_to_take_back() == (tally?.left else 0)
    expect_same_colony(session, untraced)
  }
}

// Refill is off, and a traced drip of gold has just landed out of the foragers' way.
fn traced_at_far_left() -> Session {
  var session = session_with([:refill(false), :trace_next, far_left])
  watch(edit session, 1)
  session
}

test "taking back a traced drip leaves a request to trace the next one" {
  var session = traced_at_far_left()
  ask(edit session, [:trace_next, :take_back])
  expect session.offering is none and session.awaits_offering
  expect session.colony.ledger.poured.gold == 18_434

  ask(edit session, [:choose(:blue), far_left])
  watch(edit session, 1)
  expect (panel(session).dye, panel(session).drops.in_puddles) == (:blue, 1200)
  expect session.colony.ledger.poured.blue == 10_865
}

test "a drip can still be taken back after its trace is stopped" {
  var session = traced_at_far_left()
  ask(edit session, [:end_trace])
  expect session.can_take_back()
  ask(edit session, [:take_back])
  expect session.colony.ledger.poured.gold == 18_434 and puddles(session).is_empty()
}

test "taking back a second traced drip doesn't bring back the first one's trace" {
  var session = traced_at_far_left()
  ask(edit session, [:choose(:blue), :trace_next, far_left, :take_back])
  watch(edit session, 1)
  expect session.offering is none and not session.awaits_offering
  expect_nothing_to_take_back(session)
  expect session.colony.ledger.poured == Drops { ..at_first, gold: 19_634 }
  expect puddles(session) == [Drops { gold: 1200 }]
}

test "the next colony, with a crowd and a drip taken back, has these counts after two minutes" {
  set_time_limit(2m)
  var session = session_with([:start_over, :tap(158, 362), :choose(:blue), west])
  watch(edit session, 5)
  ask(edit session, [:take_back])
  watch(edit session, 115)
  expect row(session, :blue) == [18_045, 1089, 10_167, 3785, 3004]
  expect (census.foragers_out(session.colony), census.hungry(session.colony)) == (13, 2)
}
