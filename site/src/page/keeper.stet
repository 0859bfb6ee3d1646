// Puts out syrup when the viewer doesn't, so that a colony that's only watched still gets fed. It
// goes through the dyes in turn, which sends waves of color down each side of the nest.
import shading { random, vec2 }
import ../colony/colony { Colony }
import ../colony/land
import ../colony/time { ticks_per_second }
import ../rules/drops { Dye }

// Each half of the meadow is checked this often, which is longer than a drip takes to land.
const ticks_between_checks = 2 * ticks_per_second
const low_on_drops = 900

// Its drips fall at least this far inside the world. style.css keeps the title and the chart out of
// their way by --beside-pipettes, which must match.
const least_from_edge: F32 = 290

// A dye stays on each side for long enough to reach the deepest chambers.
const ticks_per_dye = 220 * ticks_per_second

pub fn top_up(edit colony: Colony) {
  if colony.tick % ticks_between_checks != 0 { return }
  for is_east in [false, true] {
    if drops_on_side(colony, is_east) >= low_on_drops { continue }
    from_edge = least_from_edge + random(2 * colony.tick) * 160
    x = if is_east { land.width - from_edge } else { from_edge }
    y = land.horizon + random(2 * colony.tick + 1) * (land.surface - land.horizon)
    colony.drip(vec2(x, y), dye_in_season(colony.tick, is_east))
  }
}

// The sides change at different times, and each begins partway through its first dye.
fn dye_in_season(tick: Size, is_east: Bool) -> Dye {
  head_start = if is_east { ticks_per_dye * 9 / 4 } else { ticks_per_dye * 3 / 4 }
  Dye.all[(tick + head_start) / ticks_per_dye % Dye.all.size]
}

fn drops_on_side(colony: Colony, is_east: Bool) -> Int {
  colony.meadow.puddles
    .filter(puddle => (puddle.at.x > land.width / 2) == is_east)
    .sum(puddle => colony.ledger.vessels[puddle.vessel].load())
}

test "it begins with rose in the west and blue in the east, and adds no more while there's plenty" {
  var colony = Colony(1)
  for _ in 0..5 * ticks_per_second {
    top_up(edit colony)
    colony.step()
  }

  puddles = colony.meadow.puddles.map(puddle => colony.ledger.vessels[puddle.vessel].drops)
  expect puddles.map(drops => drops.pick(0)) == [some(Dye.rose), some(Dye.blue)]
  expect colony.meadow.puddles[0].at.x < 500 and colony.meadow.puddles[1].at.x > 1100
  expect puddles.all(drops => drops.total() <= 1200)
}

test "each side goes through the dyes in turn" {
  turns = List.filled_by(4, turn => turn * 220 * ticks_per_second)
  expect turns.map(tick => dye_in_season(tick, false)) == [:rose, :gold, :blue, :rose]
  expect turns.map(tick => dye_in_season(tick, true)) == [:blue, :rose, :gold, :blue]
}
