import random
import shading { vec2 }
import ../rules/memory { forager_capacity, wants_to_leave }

test "a porter's card says where she's taking her leftovers" {
  var rng = random.new(1)
  porter = Ant.new(:porter, 0, 2, vec2(800, 530), edit rng)
  expect doing(Ant { ..porter, errand: :passing_on }) == "Offering her leftovers in a hall"
  expect doing(Ant { ..porter, errand: :crossing_over })
    == "Trying the other hall with her leftovers"
  expect doing(Ant { ..porter, errand: :bringing_back }) == "Taking the surplus home"
}

fn after_meetings(taken: [u8]) -> Memory {
  var recalled = Memory {}
  for drops in taken { recalled.remember(drops) }
  recalled
}

test "a forager's card says what her meetings tell her so far" {
  expect decision(after_meetings([])) == "No meetings to go by yet."
  expect decision(after_meetings([0, 1]))
    == "So far, her meetings tell her to stay in until she's empty."
  expect decision(after_meetings([2]))
    == "So far, her meetings tell her to go out when she's down to 1 drop."
  expect decision(after_meetings([9, 12, 7, 10, 11]))
    == "So far, her meetings tell her to go out when she's down to 24 drops."
}

test "whatever her meetings, the card promises nothing, and gives the load that she'd leave with" (
  taken: List<u8>,
) {
  recalled = after_meetings(taken)
  line = decision(recalled)
  expect (line == "No meetings to go by yet.") == taken.is_empty()
  if taken.is_empty() { return }

  expect line.starts_with("So far, her meetings tell her to ")
  stated = line.split(' ').list().filter_map(word => word.to_int()).first()
  expect (stated is none) == line.ends_with("until she's empty.")
  for load in 0..=forager_capacity {
    expect wants_to_leave(load, recalled) == (load <= (stated else 0))
  }
}
