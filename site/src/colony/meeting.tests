import shading { vec2 }
import ../rules/drops { Drops }
import ./caste { Caste }
import ./nest

data Outcome { ants: List<Ant>, bellies: List<Drops>, swallows: List<Swallow> }

// Holds a meeting between an ant with rose syrup and a worker with blue.
fn meet(caste: Caste, rose: Size, blue: Size) -> Outcome {
  var ledger = Ledger(), rng = random.new(1), swallows = List<Swallow>()
  at = nest.chambers[0].center
  var ants: List<Ant> = [
    Ant.new(caste, ledger.add_vessel(caste.capacity), 0, at, edit rng),
    Ant.new(:worker, ledger.add_vessel(12), 0, at + vec2(3, 14), edit rng),
  ]
  ledger.pour(0, :rose, rose)
  ledger.pour(1, :blue, blue)

  var meeting = Meeting.begin(0, 1, edit ants, ledger)
  while not meeting.is_over() {
    meeting.step(edit ants, edit ledger, edit swallows, edit rng)
  }

  Outcome { ants, bellies: ledger.vessels.map(vessel => vessel.drops), swallows }
}

test "a forager feeds a worker, and each drop is seen to pass" {
  outcome = meet(:forager, 90, 5)
  expect outcome.bellies == [Drops { rose: 85 }, Drops { rose: 5, blue: 5 }]
  expect outcome.swallows == List.filled(5, Swallow { giver: 0, taker: 1, dye: :rose })
}

test "a forager remembers how much she unloaded" {
  expect meet(:forager, 90, 3).ants[0].memory.unloaded == [none, none, none, none, 7]
}

test "two workers blend their colors" {
  expect meet(:worker, 8, 8).bellies.all(drops => drops.rose > 0 and drops.blue > 0)
}

test "they end up mouth to mouth, and then part" {
  ants = meet(:forager, 90, 5).ants
  mouths = ants.map(ant => ant.body.at + ant.body.facing * ant.caste.reach())
  expect (mouths[0] - mouths[1]).length() < 0.1
  expect ants.all(ant => not ant.is_meeting)
}
