// Where every drop of syrup is. Other modules can only move syrup through these methods, so the
// claims here hold whatever the ants do.
import ./drops { Drops, Dye }

// A belly or a puddle. It never holds more than fits.
pub type Vessel { pub readonly drops: Drops, pub readonly capacity: Size }
  claim @drops.rose + @drops.gold + @drops.blue <= @capacity

pub fn Vessel.load(self) -> Int { @drops.total() }
pub fn Vessel.room(self) -> Int { @capacity - @load() }

pub type Move =
  | poured(into: Size, amount: Size)
  | taken_back(from: Size, amount: Size)
  | passed(giver: Size, taker: Size)
  | digested(eater: Size)

pub data Entry { dye: Dye, move: Move }

// By how many drops a move leaves a vessel better off.
pub spec fn Move.gain(self, vessel: Int) -> Int {
  match self {
    :poured(into, amount) => if into == vessel { amount } else { 0 }
    :taken_back(from, amount) => if from == vessel { -amount } else { 0 }
    :passed(giver, taker) => Int(taker == vessel) - Int(giver == vessel)
    :digested(eater) => -Int(eater == vessel)
  }
}

pub spec fn gain(entries: [Entry], vessel: Int, dye: Dye) -> Int {
  entries.sum(entry => if entry.dye == dye { entry.move.gain(vessel) } else { 0 })
}

// Every drop that was poured is in a vessel or has been digested, and has kept its dye. `page` has
// each move in order since it was last turned.
pub type Ledger {
  pub readonly vessels: List<Vessel> = [],
  pub readonly poured: Drops = Drops {},
  pub readonly digested: Drops = Drops {},
  pub readonly page: List<Entry> = [],
}
  claim @poured.rose == @vessels.sum(vessel => vessel.drops.rose) + @digested.rose
  claim @poured.gold == @vessels.sum(vessel => vessel.drops.gold) + @digested.gold
  claim @poured.blue == @vessels.sum(vessel => vessel.drops.blue) + @digested.blue
  claim every pub method except [turn_page] { @has_noted_all_since(old self) }

pub fn Ledger.new() -> Ledger { Ledger {} }

// A vessel that's still to be added has nothing in it.
pub fn Ledger.count(self, vessel: Size, dye: Dye) -> Size {
  if vessel < @vessels.size { @vessels[vessel].drops.count(dye) } else { 0 }
}

// Whether all that has changed since `before` has been added to the page.
pub spec fn Ledger.has_noted_all_since(self, before: Ledger) -> Bool {
  every vessel: Size {
    every dye: Dye {
      @count(vessel, dye) - before.count(vessel, dye)
        == gain(@page, vessel, dye) - gain(before.page, vessel, dye)
    }
  }
}

pub fn Ledger.turn_page(edit self) { @page.clear() }

// Whether `after` differs from `before` by just `amount` drops of one dye.
spec fn differs_by(before: Drops, after: Drops, dye: Dye, amount: Int) -> Bool {
  after.rose == before.rose + (if dye == :rose { amount } else { 0 })
    and after.gold == before.gold + (if dye == :gold { amount } else { 0 })
    and after.blue == before.blue + (if dye == :blue { amount } else { 0 })
}

// Whether these are the same vessels, with the same contents in all but `first` and `second`.
spec fn same_apart_from(before: [Vessel], after: [Vessel], first: Int, second: Int) -> Bool {
  after.size == before.size and every id in 0..before.size {
    after[id].capacity == before[id].capacity
      and (id == first or id == second or after[id].drops == before[id].drops)
  }
}

// Adds an empty vessel, and returns its id.
pub fn Ledger.add_vessel(edit self, capacity: Size) -> Size {
  claim result == old @vessels.size
  claim @vessels == old @vessels + [Vessel { drops: Drops {}, capacity }]
  claim @poured == old @poured and @digested == old @digested

  @vessels.push(Vessel { drops: Drops {}, capacity })
  @vessels.size - 1
}

// Pours as much of `amount` as fits. This is the only way for syrup to enter the world.
pub fn Ledger.pour(edit self, into: Size, dye: Dye, amount: Size) {
  require into < @vessels.size
  spec fits = min(amount, old @vessels[into].room())

  claim differs_by(old @vessels[into].drops, @vessels[into].drops, dye, fits)
  claim differs_by(old @poured, @poured, dye, fits) and @digested == old @digested
  claim same_apart_from(old @vessels, @vessels, into, into)
  claim @page == old @page + [Entry { dye, move: :poured(into, fits) }]

  added = min(amount, @vessels[into].room())
  @vessels[into].drops.add(dye, added)
  @poured.add(dye, added)
  @page.push(Entry { dye, move: :poured(into, added) })
}

// Takes drops out of the world again, so that they no longer count as poured.
pub fn Ledger.take_back(edit self, from: Size, dye: Dye, amount: Size) {
  require from < @vessels.size and amount <= @vessels[from].drops.count(dye)

  claim differs_by(old @vessels[from].drops, @vessels[from].drops, dye, -amount)
  claim differs_by(old @poured, @poured, dye, -amount) and @digested == old @digested
  claim same_apart_from(old @vessels, @vessels, from, from)
  claim @page == old @page + [Entry { dye, move: :taken_back(from, amount) }]

  @vessels[from].drops.add(dye, -amount)
  @poured.add(dye, -amount)
  @page.push(Entry { dye, move: :taken_back(from, amount) })
}

// Moves one drop, chosen by `luck`, and returns its dye. Nothing moves if the giver is empty or the
// taker is full.
pub fn Ledger.pass(edit self, giver: Size, taker: Size, luck: Size) -> Dye? {
  require giver < @vessels.size and taker < @vessels.size
  spec can_pass =
    giver != taker and old @vessels[giver].load() > 0 and old @vessels[taker].room() > 0

  claim never panics
  claim (result is not none) == can_pass
  claim if result is none { identical(self, old self) }
  claim if result is some(dye) {
    differs_by(old @vessels[giver].drops, @vessels[giver].drops, dye, -1)
      and differs_by(old @vessels[taker].drops, @vessels[taker].drops, dye, 1)
      and @page == old @page + [Entry { dye, move: :passed(giver, taker) }]
  }

  claim same_apart_from(old @vessels, @vessels, giver, taker)
  claim @poured == old @poured and @digested == old @digested

  if giver == taker or @vessels[taker].room() == 0 { return none }
  dye = try @vessels[giver].drops.pick(luck)
  @vessels[giver].drops.add(dye, -1)
  @vessels[taker].drops.add(dye, 1)
  @page.push(Entry { dye, move: :passed(giver, taker) })
  dye
}

// Uses up one drop, chosen by `luck`, and returns its dye. It's none if the vessel is empty.
pub fn Ledger.digest(edit self, eater: Size, luck: Size) -> Dye? {
  require eater < @vessels.size

  claim (result is none) == (old @vessels[eater].load() == 0)
  claim if result is none { identical(self, old self) }
  claim if result is some(dye) {
    differs_by(old @vessels[eater].drops, @vessels[eater].drops, dye, -1)
      and differs_by(old @digested, @digested, dye, 1)
      and @page == old @page + [Entry { dye, move: :digested(eater) }]
  }

  claim same_apart_from(old @vessels, @vessels, eater, eater) and @poured == old @poured

  dye = try @vessels[eater].drops.pick(luck)
  @vessels[eater].drops.add(dye, -1)
  @digested.add(dye, 1)
  @page.push(Entry { dye, move: :digested(eater) })
  dye
}
