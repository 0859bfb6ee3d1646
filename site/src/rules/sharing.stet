// What two ants agree to pass when they meet. Each offers and each begs, and the smaller amount
// goes.
import ./ledger { Vessel }

pub type Stance = offering | sharing | begging | storing

// Ants that share each offer a quarter of what they hold. That blends their colors, and leaves the
// emptier one better off, though neither knows what the other has.
table offer(stance: Stance, load: Int) -> Int {
  :offering or :storing | _ => load
  :sharing              | _ => load / 4
  :begging              | _ => 0
}

// When she's offered a meal, a sharing ant leaves a sixth of her belly free. Otherwise a well-fed
// colony would have no room to trade in, and its colors would stop blending.
table beg(stance: Stance, from: Stance, belly: Vessel) -> Int {
  :offering | _         | _ => 0
  :sharing  | :offering | _ => max(belly.room() - belly.capacity / 6, 0)
  _         | _         | _ => belly.room()
}

// How many drops go from one ant to another at a meeting.
pub fn portion(giver: Vessel, giver_stance: Stance, taker: Vessel, taker_stance: Stance) -> Size {
  claim result <= giver.load() and result <= taker.room()
  claim if giver_stance == :begging or taker_stance == :offering { result == 0 }

  // An ant that has come to unload holds nothing back, so only the other's appetite can slow her.
  claim if giver_stance == :offering and taker_stance != :offering {
    result == giver.load() or (taker.room() - result) * 6 <= taker.capacity
  }

  // A nestmate never shares herself empty.
  claim if giver_stance == :sharing and giver.load() > 0 { result < giver.load() }

  min(offer(giver_stance, giver.load()), beg(taker_stance, giver_stance, taker))
}
