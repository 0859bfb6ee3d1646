// What one tick may do to a forager's mind. These only know her as she was before and after it, so
// if the colony told her anything else, it would break them.
import ../rules/memory { Memory, meetings_remembered, wants_to_leave }
import ./ant { Ant }

// While she's unloading, she sets out exactly when her load and her memory say so. She only puts
// that off to finish a meeting, or the tunnel that she's coming down.
pub spec fn decides_for_herself(before: Ant, load: Size, after: Ant) -> Bool {
  if before.errand != :unloading { return true }
  if before.is_meeting or before.body.is_traveling() { return after.errand == :unloading }

  leaves = wants_to_leave(load, before.memory)
  after.errand == (if leaves { :searching } else { :unloading })
    and after.body.is_traveling() == leaves
    and after.body.chamber == before.body.chamber
}

// She counts the drops that she `gave` in this tick, and remembers a meeting's count when it ends.
// She forgets them all as she turns for home, and nothing else changes her memory.
pub spec fn remembers_truly(before: Ant, gave: Int, after: Ant) -> Bool {
  if before.is_meeting and not after.is_meeting {
    return after.given == 0 and has_noted(before.memory, before.given + gave, after.memory)
  }

  turns_home = before.errand != :unloading and after.errand == :unloading
  after.given == before.given + gave
    and after.memory == (if turns_home { Memory {} } else { before.memory })
}

// A memory's numbers stop at 255, which is more than a forager holds.
spec fn has_noted(before: Memory, drops: Int, after: Memory) -> Bool {
  after.unloaded[meetings_remembered - 1] is some(latest)
    and latest == min(drops, 255)
    and every k in 1..meetings_remembered { after.unloaded[k - 1] == before.unloaded[k] }
}
