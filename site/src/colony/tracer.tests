import shading { vec2 }
import ./meeting { Swallow }

// Steps a colony that has rose to the west and blue to the east, and never runs short.
fn step_with_syrup(edit colony: Colony) {
  if colony.tick % (5 * ticks_per_second) == 0 {
    colony.drip(vec2(400, 180), :rose)
    colony.drip(vec2(1200, 180), :blue)
  }

  colony.step()
}

test "a drop starts in a forager, is always in an ant who has its dye, and ends up digested" {
  set_time_limit(2m)
  var colony = Colony(1)
  for _ in 0..5 * ticks_per_second { step_with_syrup(edit colony) }
  var tracers = List<Tracer>()
  for tick in 0..180 * ticks_per_second {
    if tick % 60 == 0 and tracers.size < 20 {
      favorite: Dye = if tracers.size % 2 == 0 { :rose } else { :blue }
      tracers.push(Tracer.begin(colony, favorite) else panic("the colony is empty"))
    }

    step_with_syrup(edit colony)
    for edit tracer in tracers {
      (holder, mouths) = (tracer.holder, tracer.mouths.size)
      tracer.watch(colony)
      if tracer.holder != holder {
        expect colony.swallows.has(Swallow { giver: holder, taker: tracer.holder, dye: tracer.dye })
        expect tracer.mouths[mouths..] == [colony.ants[tracer.holder].caste]
      }

      expect tracer.is_digested or colony.drops_in(tracer.holder).count(tracer.dye) > 0
    }
  }

  expect (tracers[0].dye, tracers[1].dye) == (Dye.rose, Dye.blue)
  expect tracers.all(tracer => tracer.mouths[0] == :forager)
  expect tracers.count(tracer => tracer.is_digested and tracer.mouths.size >= 3) >= 10
}

test "a marked drop is always in an ant who has a mark, and only moves or ends as a marked one does" {
  set_time_limit(2m)
  var colony = Colony(1), offering = Offering.of_next_drip(colony, :rose), tracers = List<Tracer>()
  expect Tracer.begin_marked(colony, offering) is none
  for tick in 0..240 * ticks_per_second {
    if tick % 60 == 0 and Tracer.begin_marked(colony, offering) is some(tracer) {
      tracers.push(tracer)
    }

    step_with_syrup(edit colony)
    offering.watch(colony)
    for edit tracer in tracers {
      if tracer.is_digested { continue }
      holder = tracer.holder
      tracer.watch(colony, offering: offering)
      expect tracer.holder == holder
        or offering.swallows.has(Swallow { giver: holder, taker: tracer.holder, dye: :rose })
      ant = colony.ants[tracer.holder]
      expect if tracer.is_digested { offering.has_fed(ant) } else { offering.marked_in(ant) > 0 }
    }
  }

  expect tracers[0].mouths[0] == :forager
  expect tracers.count(tracer => tracer.is_digested and tracer.mouths.size >= 3) >= 10
}
