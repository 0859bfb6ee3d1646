// Helpers for the tests that run a session without a browser.
import ../colony/census
import ../colony/spread { Spread }
import ../rules/drops { Dye }
import ./session { Session, Wish }
import ./viewpoint { Viewpoint }

pub const west = Wish.tap(500, 180)
pub const far_left = Wish.tap(0, 180)

// The seconds that a drip takes to land.
pub const fall = 24.0 / 30

// The window is the same size as the world, so a tap's pixels are the world's units.
pub fn session_with(wishes: [Wish], seed: Int = 1) -> Session {
  var session = Session(Viewpoint(1600, 1000), seed: seed)
  ask(edit session, wishes)
  session
}

pub fn ask(edit session: Session, wishes: [Wish]) {
  for wish in wishes { session.grant(wish) }
}

// Time passes as on the page, in frames of a tenth of a second at most. The little extra keeps
// rounding from losing a tick.
pub fn watch(edit session: Session, seconds: F64) {
  frames = (seconds * 10).ceil().to_int_clamped()
  for _ in 0..frames { session.advance(seconds / F64(frames) + 1e-9) }
}

// What the trace's panel shows, which always adds up.
pub fn panel(session: Session) -> Spread {
  offering = session.offering else panic("nothing is traced")
  found = Spread.of(offering, session.colony) else panic("it hasn't landed")
  drops = found.drops
  expect drops.in_puddles + drops.in_ants + drops.in_jars + drops.digested == 1200
  found
}

// A dye's row of "Count every drop".
pub fn row(session: Session, dye: Dye) -> List<Int> {
  found = census.account(session.colony, dye)
  [
    found.poured,
    found.drops.in_puddles,
    found.drops.in_ants,
    found.drops.in_jars,
    found.drops.digested,
  ]
}

pub fn expect_same_colony(first: Session, second: Session) {
  (colony, twin) = (first.colony, second.colony)
  expect colony.ants == twin.ants and colony.ledger == twin.ledger
  expect colony.meadow == twin.meadow and colony.swallows == twin.swallows
}
