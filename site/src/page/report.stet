// What the page's words and controls show. The colony is large and changes at every frame, so the
// views read this small summary of it.
import ../rules/drops { Dye }
import ./session { Session }

pub data Report {
  can_zoom_in: Bool,
  can_zoom_out: Bool,
  dye: Dye,
  is_refilling: Bool,
  has_sealed_chamber: Bool,
}

pub fn Report.of(session: Session) -> Report {
  Report {
    can_zoom_in: session.viewpoint.can_zoom_in(),
    can_zoom_out: session.viewpoint.can_zoom_out(),
    dye: session.dye,
    is_refilling: session.is_refilling,
    has_sealed_chamber: not session.colony.sealed_chambers().is_empty(),
  }
}
