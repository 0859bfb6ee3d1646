// The puddles of syrup on the meadow, and the drips that are falling to make them.
import random { Rng }
import shading { Vec2, sqrt, vec2 }
import ../rules/drops { Dye }
import ../rules/ledger { Ledger, Vessel }
import ./land
import ./time { ticks_per_second }

pub const drops_per_drip = 1200
pub const fall_ticks = 24
const fresh_ticks = 20 * ticks_per_second
const puddle_capacity = 5 * drops_per_drip

// A drip lands at least this far inside the meadow.
const margin: F32 = 32

// A drip isn't in the ledger until it lands, which is when its `age` reaches `fall_ticks`. It's
// kept for as long again, for its splash.
pub data Drip { at: Vec2, dye: Dye, age: Int = 0, is_viewers_last: Bool = false }

// The puddle that the viewer's last drip went into. `others` is how many drops of its dye were
// there already or have landed since, and only those beyond that are the drip's. So every sip
// counts against the drip, and no other's drop can be taken back with it.
data Landed { vessel: Size, dye: Dye, others: Size }

// A puddle smells stronger for `fresh_for` more ticks.
pub data Puddle { at: Vec2, vessel: Size, fresh_for: Int = 0 }

pub fn puddle_radii(load: Int) -> Vec2 { land.foreshortening * (sqrt(F32(load)) * 0.9) }

// Whether a place is in it or beside it.
fn Puddle.touches(self, place: Vec2, ledger: Ledger) -> Bool {
  load = ledger.vessels[@vessel].load()
  load > 0 and ((place - @at) / (puddle_radii(load) + vec2(20, 10))).length() < 1
}

fn Puddle.has_room_for_drip(self, ledger: Ledger) -> Bool {
  ledger.vessels[@vessel].room() >= drops_per_drip
}

// A puddle that has been drunk dry stays in the list, and is used again by a later drip.
pub type Meadow {
  pub readonly puddles: List<Puddle> = [],
  pub readonly drips: List<Drip> = [],
  landed: Landed? = none,
}
  claim if @landed is some(last) {
    any puddle in @puddles { puddle.vessel == last.vessel }
  }

  // The viewer has one last drip at most.
  claim last_in_air(@drips) + Int(@landed is not none) <= 1

pub fn Meadow.new() -> Meadow { Meadow {} }

// How many drips of a dye are in the air, and how many of those land at the next tick.
pub spec fn Meadow.falling(self, dye: Dye) -> Int {
  @drips.count(drip => drip.dye == dye and drip.age < fall_ticks)
}

pub spec fn Meadow.landing(self, dye: Dye) -> Int { landing_among(@drips, dye) }

spec fn landing_among(drips: [Drip], dye: Dye) -> Int {
  drips.count(drip => drip.dye == dye and drip.age == fall_ticks - 1)
}

// Whether this many drips of a dye have been poured, to the last drop.
spec fn has_poured(before: Ledger, after: Ledger, dye: Dye, drips: Int) -> Bool {
  after.poured.count(dye) == before.poured.count(dye) + drops_per_drip * drips
}

// Whether every vessel that isn't a puddle's is just as it was.
spec fn spares_bellies(before: [Vessel], after: [Vessel], puddles: [Puddle]) -> Bool {
  after.size >= before.size and every id, vessel in before {
    after[id] == vessel or any puddle in puddles { puddle.vessel == id }
  }
}

// Whether each puddle has kept its vessel, and each new one has the next of the new vessels.
spec fn keep_their_vessels(before: [Puddle], after: [Puddle], had: Int, has: Int) -> Bool {
  after.size - before.size == has - had >= 0 and every k, puddle in after {
    puddle.vessel == if k < before.size { before[k].vessel } else { had + k - before.size }
  }
}

pub fn Meadow.drip(edit self, at: Vec2, dye: Dye, is_viewers: Bool = false) {
  if is_viewers {
    @landed = none
    for edit drip in @drips { drip.is_viewers_last = false }
  }

  @drips.push(Drip { at: land.on_meadow(at, margin), dye, is_viewers_last: is_viewers })
}

// What's left of the viewer's last drip, in the air or in its puddle.
pub fn Meadow.drops_to_take_back(self, ledger: Ledger) -> Int {
  drops_per_drip * last_in_air(@drips) + @left_in_puddle(ledger)
}

fn last_in_air(drips: [Drip]) -> Int {
  drips.count(drip => drip.is_viewers_last and drip.age < fall_ticks)
}

fn Meadow.left_in_puddle(self, ledger: Ledger) -> Int {
  last = @landed else return 0
  max(ledger.count(last.vessel, last.dye) - last.others, 0)
}

// Any splash goes too.
pub fn Meadow.take_back(edit self, edit ledger: Ledger) {
  if @landed is some(last) {
    ledger.take_back(last.vessel, last.dye, @left_in_puddle(ledger))
  }

  @landed = none
  @drips.retain(drip => not drip.is_viewers_last)
}

pub fn Meadow.step(edit self, edit ledger: Ledger) {
  claim every dye: Dye {
    has_poured(old ledger, ledger, dye, old @landing(dye))
      and @falling(dye) == old @falling(dye) - old @landing(dye)
  }

  claim spares_bellies(old ledger.vessels, ledger.vessels, @puddles)
  claim keep_their_vessels(old @puddles, @puddles, old ledger.vessels.size, ledger.vessels.size)
  claim ledger.has_noted_all_since(old ledger)

  // The viewer's drip lands whole, and no other adds to it.
  claim @drops_to_take_back(ledger) == old @drops_to_take_back(ledger)

  for edit puddle in @puddles { puddle.fresh_for = max(puddle.fresh_for - 1, 0) }
  for k in 0..@drips.size {
    invariant spares_bellies(old ledger.vessels, ledger.vessels, @puddles)
    invariant keep_their_vessels(
      old @puddles,
      @puddles,
      old ledger.vessels.size,
      ledger.vessels.size,
    )
    invariant ledger.has_noted_all_since(old ledger)
    invariant @drops_to_take_back(ledger) == old @drops_to_take_back(ledger)
    invariant every color: Dye {
      has_poured(old ledger, ledger, color, landing_among((old @drips)[..k], color))
    }

    @drips[k].age += 1
    drip = @drips[k]
    if drip.age == fall_ticks { @spill(drip, edit ledger) }
  }

  @drips.retain(drip => drip.age < 2 * fall_ticks)
}

// Syrup that lands in or beside a puddle mixes with it.
fn Meadow.spill(edit self, drip: Drip, edit ledger: Ledger) {
  proved require not drip.is_viewers_last or last_in_air(@drips) == 0
  claim every other: Dye {
    has_poured(old ledger, ledger, other, if other == drip.dye { 1 } else { 0 })
  }

  claim @left_in_puddle(ledger)
    == if drip.is_viewers_last { drops_per_drip } else { old @left_in_puddle(ledger) }

  place = @run_off(drip.at, ledger)
  joined = @puddles.find_where(
    puddle => puddle.touches(place, ledger) and puddle.has_room_for_drip(ledger)
  )
  id = joined else @dry_puddle_at(place, edit ledger)
  @puddles[id].fresh_for = fresh_ticks
  vessel = @puddles[id].vessel
  if drip.is_viewers_last {
    @landed = Landed { vessel, dye: drip.dye, others: ledger.count(vessel, drip.dye) }
  } else if edit @landed is some(last) and last.vessel == vessel and last.dye == drip.dye {
    last.others += drops_per_drip
  }

  ledger.pour(vessel, drip.dye, drops_per_drip)
}

// Where a drip comes to rest. It runs off a full puddle, sideways to the nearest place that has
// room. If the whole meadow is flooded, it lies on top.
fn Meadow.run_off(self, at: Vec2, ledger: Ledger) -> Vec2 {
  for distance in 0..land.width.to_int_clamped() by 16 {
    for side in [F32(1), -1] {
      place = land.on_meadow(at + vec2(side * F32(distance), 0), margin)
      touched = @puddles.filter(puddle => puddle.touches(place, ledger))
      if touched.is_empty() or touched.any(puddle => puddle.has_room_for_drip(ledger)) {
        return place
      }
    }
  }

  at
}

fn Meadow.dry_puddle_at(edit self, at: Vec2, edit ledger: Ledger) -> Size {
  dry = @puddles.find_where(puddle => ledger.vessels[puddle.vessel].room() == puddle_capacity)
  if dry is some(id) {
    @puddles[id].at = at
    return id
  }

  @puddles.push(Puddle { at, vessel: ledger.add_vessel(puddle_capacity) })
  @puddles.size - 1
}

// The puddle that an ant smells first. A near one is much likelier than a far one, and a fresh
// one is likelier too, so that what the viewer pours is soon found.
pub fn Meadow.scent(self, nose: Vec2, ledger: Ledger, edit rng: Rng) -> Size? {
  strengths = @puddles.map(puddle => {
    is_dry = ledger.vessels[puddle.vessel].load() == 0
    freshness = if puddle.fresh_for > 0 { 6.0 } else { 1.0 }
    if is_dry { 0.0 } else { freshness / F64((puddle.at - nose).length() + 60).powi(4) }
  })

  Size.of(try rng.weighted(strengths))
}
