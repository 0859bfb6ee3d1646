import shading { vec2 }
import ./meeting { Swallow }

// Steps a colony that has rose to the west and blue to the east, and never runs short.
fn step_with_syrup(edit colony: Colony) {
  if colony.tick % (5 * ticks_per_second) == 0 {
    colony.drip(vec2(400, 180), :rose)
    colony.drip(vec2(1200, 180), :blue)
  }

  colony.step()
}

test "a drop starts in a forager, is always in an ant who has its dye, and ends up digested" {
  set_time_limit(2m)
  var colony = Colony(1)
  for _ in 0..5 * ticks_per_second { step_with_syrup(edit colony) }
  var drops = List<FollowedDrop>()
  for tick in 0..180 * ticks_per_second {
    if tick % 60 == 0 and drops.size < 20 {
      favorite: Dye = if drops.size % 2 == 0 { :rose } else { :blue }
      drops.push(FollowedDrop.begin(colony, favorite) else panic("the colony is empty"))
    }

    step_with_syrup(edit colony)
    for edit drop in drops {
      (holder, mouths) = (drop.holder, drop.mouths.size)
      drop.watch(colony)
      if drop.holder != holder {
        expect colony.swallows.has(Swallow { giver: holder, taker: drop.holder, dye: drop.dye })
        expect drop.mouths[mouths..] == [colony.ants[drop.holder].caste]
      }

      expect drop.is_digested or colony.drops_in(drop.holder).count(drop.dye) > 0
    }
  }

  expect (drops[0].dye, drops[1].dye) == (Dye.rose, Dye.blue)
  expect drops.all(drop => drop.mouths[0] == :forager)
  expect drops.count(drop => drop.is_digested and drop.mouths.size >= 3) >= 10
}

test "a marked drop is always in an ant who has a mark, and only moves or ends as a marked one does" {
  set_time_limit(2m)
  var colony = Colony(1)
  var offering = Offering.of_next_drip(colony, :rose)
  var drops = List<FollowedDrop>()
  expect FollowedDrop.begin(colony, :blue, offering: offering)?.is_marked == false
  for tick in 0..240 * ticks_per_second {
    if tick % 60 == 0
        and FollowedDrop.begin(colony, :blue, offering: offering) is some(drop)
        and drop.is_marked {
      drops.push(drop)
    }

    step_with_syrup(edit colony)
    offering.watch(colony)
    for edit drop in drops {
      if drop.is_digested { continue }
      holder = drop.holder
      drop.watch(colony, offering: offering)
      expect drop.holder == holder
        or offering.swallows.has(Swallow { giver: holder, taker: drop.holder, dye: :rose })
      ant = colony.ants[drop.holder]
      expect if drop.is_digested { offering.has_fed(ant) } else { offering.marked_in(ant) > 0 }
    }
  }

  expect drops[0].mouths[0] == :forager
  expect drops.count(drop => drop.is_digested and drop.mouths.size >= 3) >= 10
}
