// What the page's words and controls show. The colony is large and changes at every frame, so the
// views read this small summary of it.
import ../colony/ant { Ant }
import ../colony/caste { Caste }
import ../colony/census { Account }
import ../colony/spread { Spread }
import ../rules/drops { Drops, Dye }
import ./history { History }
import ./session { Pace, Session }

// The life of a drop so far.
pub data Story { dye: Dye, mouths: List<Caste>, is_digested: Bool }

// `marked` is none unless an offering is traced.
pub data Followed { ant: Ant, belly: Drops, marked: Int?, story: Story? }

pub data Report {
  can_zoom_in: Bool,
  can_zoom_out: Bool,
  dye: Dye,
  is_refilling: Bool,
  can_take_back: Bool,
  pace: Pace,
  has_sealed_chamber: Bool,
  followed: Followed?,
  awaits_offering: Bool,
  is_tracing: Bool,
  spread: Spread?,
  history: History,
  arrivals: List<Int>,
  accounts: List<Account>,
}

pub fn Report.of(session: Session) -> Report {
  Report {
    can_zoom_in: session.viewpoint.can_zoom_in(),
    can_zoom_out: session.viewpoint.can_zoom_out(),
    dye: session.dye,
    is_refilling: session.is_refilling,
    can_take_back: session.can_take_back(),
    pace: session.pace,
    has_sealed_chamber: not session.colony.sealed_chambers().is_empty(),
    awaits_offering: session.awaits_offering,
    is_tracing: session.offering is not none,
    spread: if session.offering is some(offering) {
      Spread.of(offering, session.colony)
    } else {
      none
    },
    history: session.history,
    arrivals: history.arrivals(session.colony),
    accounts: Dye.all.map(dye => census.account(session.colony, dye)),
    followed: session.followed_ant.map(id => Followed {
      ant: session.colony.ants[id],
      belly: session.colony.drops_in(id),
      marked: session.offering.map(offering => offering.marked_in(session.colony.ants[id])),
      story: session.followed_drop.map(drop => Story {
        dye: drop.dye,
        mouths: drop.mouths,
        is_digested: drop.is_digested,
      }),
    }),
  }
}
