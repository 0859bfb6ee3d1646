// Which drops of one dye are marked. The marks aren't in the ledger: they're worked out from its
// pages, by luck of their own, so nothing that happens in the ledger can depend on them.
import random { Rng }
import ./drops { Dye }
import ./ledger { Entry, Ledger, Move, gain }

// `marked` and `plain` count each vessel's drops of the dye. `page` has those of the ledger's last
// entries whose drops were marked.
pub type Marks {
  pub readonly dye: Dye,
  pub readonly marked: List<Size>,
  pub readonly poured: Size = 0,
  pub readonly digested: Size = 0,
  pub readonly page: List<Entry> = [],
  plain: List<Size>,
  rng: Rng,
}
  claim @poured == @marked.sum() + @digested
  claim @plain.size == @marked.size

pub fn Marks.new(dye: Dye, ledger: Ledger, seed: Int) -> Marks {
  claim result.dye == dye and result.poured == 0 and result.agree_with(ledger)

  Marks {
    dye,
    marked: List.filled(ledger.vessels.size, 0),
    plain: ledger.vessels.map(vessel => vessel.drops.count(dye)),
    rng: random.new(seed),
  }
}

// A vessel that was added since the last page has no marks.
pub fn Marks.count(self, vessel: Size) -> Size { @marked.get(vessel) else 0 }

spec fn Marks.drops_in(self, vessel: Size) -> Int { @count(vessel) + (@plain.get(vessel) else 0) }

// Whether each vessel's marked and plain drops are just those that the ledger has of the dye.
pub spec fn Marks.agree_with(self, ledger: Ledger) -> Bool {
  @marked.size <= ledger.vessels.size
    and every vessel: Size { @drops_in(vessel) == ledger.count(vessel, @dye) }
}

// So no vessel has more marked drops than drops of their dye.
pub proof fn are_on_real_drops(marks: Marks, ledger: Ledger, vessel: Size) {
  require marks.agree_with(ledger)
  claim marks.count(vessel) <= ledger.count(vessel, marks.dye)
}

// Whether they agreed with the ledger before the moves on its page.
pub spec fn Marks.are_a_page_behind(self, ledger: Ledger) -> Bool {
  @marked.size <= ledger.vessels.size and every vessel: Size {
    @drops_in(vessel) + gain(ledger.page, vessel, @dye) == ledger.count(vessel, @dye)
  }
}

// Whether each of these entries is a different one of `all`.
spec fn are_among(entries: [Entry], all: [Entry]) -> Bool {
  every entry: Entry {
    entries.count(other => other == entry) <= all.count(other => other == entry)
  }
}

// Whether the marks have changed by just the moves on their own page, which are all of their dye.
spec fn Marks.have_moved_as_listed(self, before: Marks) -> Bool {
  (every entry in @page { entry.dye == @dye })
    and @digested == before.digested + @page.count(entry => entry.move is :digested(_))
    and every vessel: Size {
      @count(vessel) == before.count(vessel) + gain(@page, vessel, @dye)
    }
}

// How many drops of a dye an entry pours.
pub fn poured_by(entry: Entry, dye: Dye) -> Size {
  if entry.dye == dye and entry.move is :poured(_, amount) { amount } else { 0 }
}

// Call this once for each page. `to_mark` is the place on it of a pour whose drops are marked.
// Only plain drops may be taken back.
pub fn Marks.watch(edit self, ledger: Ledger, to_mark: Size?) {
  require if to_mark is some(place) { place < ledger.page.size }
  claim @dye == old @dye
  claim if old @are_a_page_behind(ledger) { @agree_with(ledger) }
  claim @poured
    == old @poured + (if to_mark is some(place) { poured_by(ledger.page[place], @dye) } else { 0 })

  // A mark only moves with a real drop of its dye, and only ends as one is digested.
  claim are_among(@page, ledger.page) and @have_moved_as_listed(old self)

  added = ledger.vessels.size - @marked.size
  @marked.grow_by(added, 0)
  @plain.grow_by(added, 0)
  @page.clear()
  for place, entry in ledger.page {
    invariant every vessel: Size {
      @drops_in(vessel) == old @drops_in(vessel) + gain(ledger.page[..place], vessel, @dye)
    }

    invariant @poured
      == old @poured
        + (if to_mark is some(at) and at < place { poured_by(ledger.page[at], @dye) } else { 0 })

    // Each entry on their page is one of those that have been read.
    invariant are_among(@page, ledger.page[..place])

    if entry.dye != @dye { continue }
    is_marked = match entry.move {
      :poured(_, _) => to_mark == place
      :taken_back(_, _) => false
      :passed(from, _) | :digested(from) => draw(@marked[from], @plain[from], edit @rng)
    }

    if is_marked { @move_marks(entry) } else { enter(entry.move, edit @plain) }
  }
}

// Whether the next drop to leave is a marked one. Each is as likely to leave as any other.
fn draw(marked: Size, plain: Size, edit rng: Rng) -> Bool { rng.below(marked + plain) < marked }

fn Marks.move_marks(edit self, entry: Entry) {
  proved require entry.move is not :taken_back(_, _)

  enter(entry.move, edit @marked)
  @poured += poured_by(entry, entry.dye)
  if entry.move is :digested(_) { @digested += 1 }
  @page.push(entry)
}

fn enter(move: Move, edit counts: [Size]) {
  match move {
    :poured(into, amount) => counts[into] += amount
    :taken_back(from, amount) => counts[from] -= amount
    :passed(giver, taker) => {
      counts[giver] -= 1
      counts[taker] += 1
    }
    :digested(eater) => counts[eater] -= 1
  }
}
