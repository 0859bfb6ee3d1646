// What each phase of a tick promises, so that the claims of `Colony.step` follow from them.
part of colony

// She has made up her own mind, and at most had a sip.
spec fn has_run_errand(before: Ant, had: Drops, after: Ant, has: Drops) -> Bool {
  decides_for_herself(before, had.total(), after)
    and remembers_truly(before, 0, after)
    and after.is_meeting == before.is_meeting
    and (not before.is_meeting or after.errand == before.errand)
    and (has == had or (after.errand == :drinking and foraging.is_a_sip_fuller(had, has)))
}

spec fn can_meet(ants: [Ant], first: Size, second: Size) -> Bool {
  first != second
    and first < ants.size
    and second < ants.size
    and not ants[first].is_meeting
    and not ants[second].is_meeting
}

// Such an ant can't part in this tick, so no meeting begins and ends unseen between two.
spec fn is_in_no_old_meeting(ant: Int, meetings: [Meeting]) -> Bool {
  every meeting in meetings { meeting.is_new() or not meeting.has(ant) }
}

// The ants have passed these swallows and counted them, and some whose meetings were old have
// parted.
spec fn have_met(before: Colony, ants: [Ant], ledger: Ledger, swallows: [Swallow]) -> Bool {
  ants.size == before.ants.size and every id, ant in before.ants {
    stays_put(ant, ants[id])
      and remembers_truly(ant, drops_given(swallows, id), ants[id])
      and (ants[id].is_meeting == ant.is_meeting or not is_in_no_old_meeting(id, before.meetings))
      and ant.belly < ledger.vessels.size
      and every dye: Dye {
        held(ledger, ant, dye) == held(before.ledger, ant, dye) + net_gain(swallows, id, dye)
      }
  }
}

// Like `meet_in_pairs`, but the ants have already left those of the `stepped` meetings that are
// over.
spec fn are_still_paired(ants: [Ant], stepped: [Meeting], waiting: [Meeting]) -> Bool {
  every id, ant in ants {
    stepped.count(meeting => meeting.has(id) and not meeting.is_over())
        + waiting.count(meeting => meeting.has(id))
      == Int(ant.is_meeting)
  }
}

proof fn stay_paired(ants: [Ant], meetings: [Meeting]) {
  require are_still_paired(ants, meetings, []),
    every meeting in meetings { meeting.is_a_pair_of(ants) }
  claim meet_in_pairs(ants, meetings.filter(meeting => not meeting.is_over()))
}
