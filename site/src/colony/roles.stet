// What each caste may be doing, and where.
import ./ant { Ant }

// Only a forager goes outside, and she's never on her way out while she's unloading.
pub spec fn keeps_her_place(ant: Ant) -> Bool {
  is_bound_indoors = ant.body.destination() is not none
  match ant.errand {
    :searching | :approaching | :drinking => ant.caste == :forager
    :unloading => ant.caste == :forager and is_bound_indoors
    else => ant.caste != :forager and is_bound_indoors and ant.body.chamber is not none
  }
}

// An ant who's visiting a jar isn't one, and is bound for one.
pub spec fn visit_only_jars(ants: [Ant]) -> Bool {
  every ant in ants {
    if ant.is_visiting_jar() { ant.caste != :jar and is_jar(ant.target, ants) }
  }
}

pub spec fn is_jar(id: Size, ants: [Ant]) -> Bool { id < ants.size and ants[id].caste == :jar }
