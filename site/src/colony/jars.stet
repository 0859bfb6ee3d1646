// The living jars. They hang from the roof and never move, and only meet the ants who come to them.
import math { pi }
import random { Rng }
import shading { Vec2, direction, sqrt, vec2 }
import ./ant { Ant }
import ./chamber { Chamber }
import ./nest { ChamberId }
import ./roles { is_jar }

// Hangs the `k`th of a chamber's `count` jars by her legs, with her belly below her.
pub fn hang(edit jar: Ant, chamber: Chamber, k: Int, count: Int) {
  across = (F32(k) + 0.5) / F32(count) * 1.7 - 0.85
  jar.put(chamber.place(vec2(across, -sqrt(1 - across * across) * 0.96)))
  jar.body.facing = direction(across * 0.3 - pi / 2)
}

// Which ants are each chamber's jars.
pub type Jars { by_chamber: List<List<Size>> }

pub spec fn Jars.are_among(self, ants: [Ant]) -> Bool {
  every ids in @by_chamber {
    every id in ids { is_jar(id, ants) }
  }
}

pub spec fn Jars.has(self, id: Size) -> Bool {
  any ids in @by_chamber { ids.has(id) }
}

pub fn Jars.among(ants: [Ant]) -> Jars {
  claim result.are_among(ants)

  var by_chamber = List.filled(nest.chamber_count, List<Size>())
  for id, ant in ants {
    if ant.caste == :jar { by_chamber[ant.home].push(id) }
  }

  Jars { by_chamber }
}

pub fn Jars.hang_in(self, chamber: ChamberId) -> Bool { not @by_chamber[chamber].is_empty() }

// A visitor can't tell how full a jar is until they meet, so any will do.
pub fn Jars.choose(self, chamber: ChamberId, edit rng: Rng) -> Size? {
  claim if result is some(id) { @has(id) }

  rng.choice(@by_chamber[chamber])
}

// Where a visitor stands to reach a jar's mouth, which is up by the roof.
pub fn place_to_visit(jar: Ant, visitor: Ant) -> Vec2 {
  side: F32 = if visitor.body.at.x < jar.body.at.x { -1 } else { 1 }
  nest.chambers[jar.home].keep_inside(jar.mouth() + vec2(side * visitor.caste.reach(), 3))
}
