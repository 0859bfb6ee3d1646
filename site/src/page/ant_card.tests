import random
import shading { vec2 }

test "a porter's card says where she's taking her leftovers" {
  var rng = random.new(1)
  porter = Ant.new(:porter, 0, 2, vec2(800, 530), edit rng)
  expect doing(Ant { ..porter, errand: :passing_on }) == "Offering her leftovers in a hall"
  expect doing(Ant { ..porter, errand: :crossing_over })
    == "Trying the other hall with her leftovers"
  expect doing(Ant { ..porter, errand: :bringing_back }) == "Taking the surplus home"
}
