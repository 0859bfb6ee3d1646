// The last few minutes of traffic and hunger, for the chart.
import ../colony/census
import ../colony/colony { Colony }
import ../colony/nest
import ../colony/time { ticks_per_second }

pub const seconds_kept = 240

// Foragers leave in bunches, so the chart shows their mean over this many seconds.
const seconds_smoothed = 10

pub data Sample { foragers_out: Int, hungry: Int }

// It has a sample for each second, with the latest at the end.
pub data History { samples: List<Sample> = [] }

pub fn History.watch(edit self, colony: Colony) {
  if colony.tick % ticks_per_second != 0 { return }
  if @samples.size > seconds_kept { _ = @samples.remove(0) }
  @samples.push(Sample { foragers_out: census.foragers_out(colony), hungry: census.hungry(colony) })
}

pub fn History.traffic(self) -> List<F64> {
  List.filled_by(@samples.size, k => {
    recent = @samples[max(k + 1 - seconds_smoothed, 0)..=k]
    F64(recent.sum(sample => sample.foragers_out)) / F64(recent.size)
  })
}

pub fn History.hunger(self) -> List<F64> { @samples.map(sample => F64(sample.hungry)) }

// How many seconds ago each crowd arrived, if that's on the chart.
pub fn arrivals(colony: Colony) -> List<Int> {
  var found = List<Int>()
  for id, chamber in nest.chambers {
    opened = colony.opened_at[id] else continue
    ago = colony.tick / ticks_per_second - opened / ticks_per_second
    if chamber.purpose == :crowd and ago <= seconds_kept { found.push(ago) }
  }

  found
}

test "a crowd's arrival is marked for four minutes, and the founding never is" {
  set_time_limit(2m)
  var colony = Colony(1)
  expect arrivals(colony).is_empty()
  for second in 0..240 {
    if second is 0 | 120 { colony.open(8 + second / 120) }
    for _ in 0..ticks_per_second { colony.step() }
  }

  expect arrivals(colony) == [240, 120]
  for _ in 0..ticks_per_second { colony.step() }
  expect arrivals(colony) == [121]
}

test "traffic is the mean of the last ten seconds, or of as many as there have been" {
  history = History { samples: List.filled_by(12, k => Sample { foragers_out: 2 * k, hungry: 0 }) }
  expect history.traffic() == [0.0, 1.0, 2.0, 3.0, 4.0, 5.0, 6.0, 7.0, 8.0, 9.0, 11.0, 13.0]
}
