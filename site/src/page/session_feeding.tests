// Who gets the syrup first, the hungry or the jars. No ant knows either count, so this is only an
// outcome, and these tests watch for it as a viewer would.
import random
import ../colony/census
import ../colony/nest
import ../rules/drops { Dye }
import ./session { Session }
import ./session_helpers { session_with, watch }

// What the chart and the table of drops show.
data Reading { foragers_out: Int, hungry: Int, in_jars: Int, is_refilling: Bool }

// She has taken a reading at each second so far.
type Viewer { session: Session = session_with([]), readings: List<Reading> = [] }

fn Viewer.watch_until(edit self, second: Int) {
  while @readings.size <= second {
    if not @readings.is_empty() { watch(edit @session, 1) }
    @readings.push(Reading {
      foragers_out: census.foragers_out(@session.colony),
      hungry: census.hungry(@session.colony),
      in_jars: Dye.all.sum(dye => census.account(@session.colony, dye).drops.in_jars),
      is_refilling: @session.is_refilling,
    })
  }
}

fn Viewer.open_every_crowd(edit self) {
  @watch_until(5)
  for _ in 0..6 { @session.grant(:add_crowd) }
}

// What the jars gained in each minute throughout which Refill was on and over 300 were hungry.
fn Viewer.gains_in_want(self) -> List<Int> {
  List
    .filled_by(@readings.size - 60, start => @readings[start..=start + 60])
    .filter(minute => minute.all(reading => reading.is_refilling and reading.hungry > 300))
    .map(minute => minute[60].in_jars - minute[0].in_jars)
}

fn Viewer.worst_gain(self) -> Int { @gains_in_want().max() else panic("it was never in want") }

test "six crowds are fed before the jars, which then swell, in the first colony and the next" {
  set_time_limit(10m)
  var viewer = Viewer {}
  if each(false, true) { viewer.session.grant(:start_over) }
  viewer.open_every_crowd()
  viewer.watch_until(600)

  expect viewer.worst_gain() <= 1000
  expect viewer.readings[6..=270].any(reading => reading.hungry < 100)
  expect viewer.readings[600].in_jars >= 10_000
}

test "after a famine, six crowds are fed before the jars" {
  set_time_limit(10m)
  var viewer = Viewer {}
  viewer.session.grant(:refill(false))
  viewer.open_every_crowd()
  viewer.watch_until(480)
  expect viewer.readings[480].in_jars == 0
  viewer.session.grant(:refill(true))
  viewer.watch_until(1100)

  expect viewer.worst_gain() <= 1000
  expect viewer.readings[480..=915].any(reading => reading.hungry < 100)
}

test "with no crowd, the jars swell" {
  set_time_limit(5m)
  var viewer = Viewer {}
  viewer.watch_until(360)
  expect 13_000 < viewer.readings[0].in_jars < 13_200
  expect viewer.readings[360].in_jars >= 15_000
}

// The sum of the foragers who were out at each second of the minute after `start`.
fn Viewer.traffic_after(self, start: Int) -> Int {
  @readings[start + 1..=start + 60].sum(reading => reading.foragers_out)
}

// Left alone, the first colony sends out a wave of foragers in this very minute, so the crowd only
// makes it 1.41 times as busy as its twin.
test "a crowd raises a young colony's traffic, in the first colony and the next" {
  set_time_limit(5m)
  (is_next, percent_of_twin) = each((false, 140), (true, 150))
  var quiet = Viewer {}
  if is_next { quiet.session.grant(:start_over) }
  quiet.watch_until(120)
  var crowded = copy quiet
  crowded.session.grant(:tap(158, 362))
  expect crowded.session.colony.opened_at[8] == 120 * 30
  quiet.watch_until(180)
  crowded.watch_until(180)

  expect crowded.traffic_after(120) * 100 >= crowded.traffic_after(60) * 150 > 0
  expect crowded.traffic_after(120) * 100 >= quiet.traffic_after(120) * percent_of_twin
}

// Refill is off until `famine_ends`, and `arrivals` has the second at which each crowd comes, if it
// does. Those in the even places are west of the pantry, and the others east.
fn watch_crowds(seed: Int, famine_ends: Int, arrivals: [Int?]) -> Viewer {
  var viewer = Viewer { session: session_with([], seed: seed) }
  last_change = max(famine_ends, arrivals.filter_map(second => second).max() else 0)
  for second in 0..last_change + 240 {
    viewer.watch_until(second)
    viewer.session.grant(:refill(second >= famine_ends))
    for k, arrival in arrivals {
      center = nest.chambers[8 + k].center
      if arrival == second { viewer.session.grant(:tap(center.x, center.y)) }
    }
  }

  expect viewer.session.colony.sealed_chambers().size == arrivals.count(second => second is none)
  viewer
}

test "the jars of one side of the nest wait while the other side is hungry" {
  set_time_limit(10m)
  viewer = each(
    watch_crowds(12, 480, [704, 5, 704, none, 704, none]),
    watch_crowds(21, 350, [5, 359, none, 359, none, 359]),
  )

  expect viewer.worst_gain() <= 1000
}

// A run takes about 20 seconds, so this draws a few cases of its own, where stet would draw dozens.
test "the jars wait for the hungry in other colonies, whenever the crowds come and a famine ends" {
  set_time_limit(10m)
  seed = each(3..7)
  var rng = random.new(seed)
  famine_ends = if seed % 2 == 0 { 0 } else { rng.below(360) }
  first = rng.below(360)
  arrivals =
    List.filled_by(6, _ => if rng.chance(0.8) { some(first + rng.below(40)) } else { none })
  expect watch_crowds(seed, famine_ends, arrivals).gains_in_want().all(gain => gain <= 1000)
}
