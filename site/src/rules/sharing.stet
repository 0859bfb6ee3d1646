// What two ants agree to pass when they meet. Each offers and each begs, and the smaller amount
// goes.
import ./ledger { Vessel }

pub type Stance = offering | sharing | begging | storing

// Ants that share each offer a quarter of what they hold. That blends their colors, and leaves the
// emptier one better off, though neither knows what the other has.
table offer(stance: Stance, load: Int) -> Int {
  :offering or :storing | _ => load
  :sharing              | _ => load / 4
  :begging              | _ => 0
}

table beg(stance: Stance, room: Int) -> Int {
  :offering | _ => 0
  _         | _ => room
}

// How many drops go from one ant to another at a meeting.
pub fn portion(giver: Vessel, giver_stance: Stance, taker: Vessel, taker_stance: Stance) -> Size {
  claim result <= giver.load() and result <= taker.room()
  claim if giver_stance == :begging or taker_stance == :offering { result == 0 }

  // An ant that has come to unload holds nothing back, so only the other's appetite can slow her.
  claim if giver_stance == :offering and taker_stance != :offering {
    result == giver.load() or result == taker.room()
  }

  // A nestmate never shares herself empty.
  claim if giver_stance == :sharing and giver.load() > 0 { result < giver.load() }

  min(offer(giver_stance, giver.load()), beg(taker_stance, taker.room()))
}
