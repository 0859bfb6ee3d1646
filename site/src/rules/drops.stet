// Syrup comes in three dyes, and is only ever counted in whole drops.

pub table Dye | label: Str {
  rose        | "Rose"
  gold        | "Gold"
  blue        | "Blue"
}

pub data Drops { rose: Size = 0, gold: Size = 0, blue: Size = 0 }

pub fn Drops.total(self) -> Int { @rose + @gold + @blue }

pub fn Drops.count(self, dye: Dye) -> Size {
  match dye {
    :rose => @rose
    :gold => @gold
    :blue => @blue
  }
}

// A negative amount takes drops away.
pub fn Drops.add(edit self, dye: Dye, amount: Int) {
  claim every other: Dye {
    @count(other) == old @count(other) + (if other == dye { amount } else { 0 })
  }

  match dye {
    :rose => @rose += amount
    :gold => @gold += amount
    :blue => @blue += amount
  }
}

// Picks one of the drops by a random number, so that each dye comes up as often as its share of the
// mixture.
pub fn Drops.pick(self, luck: Size) -> Dye? {
  claim (result is none) == (@total() == 0)
  claim if result is some(dye) { @count(dye) > 0 }

  if @total() == 0 { return none }
  place = luck % @total()
  if place < @rose { :rose } else if place < @rose + @gold { :gold } else { :blue }
}

test "each drop of a mixture is as likely to be picked as any other" (
  rose: u8,
  gold: u8,
  blue: u8,
) {
  mixture = Drops { rose, gold, blue }
  var picked = Drops {}
  for luck in 0..mixture.total() { picked.add(mixture.pick(luck) else panic("it's empty"), 1) }
  expect picked == mixture
}
