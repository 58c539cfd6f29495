// How conflicts decide what's a reading, and why the search finds one whenever there is one.
part of reading

// No conflict is kept whole, and no clue is left out unless it would complete one.
pub spec fn settles(left_out: [Int], conflicts: [Conflict]) -> Bool {
  break_all(left_out, conflicts) and every clue in left_out {
    any conflict in conflicts { rules_out(conflict, clue, left_out) }
  }
}

pub spec fn rules_out(conflict: Conflict, clue: Int, left_out: [Int]) -> Bool {
  (any member in conflict.clues { member == clue })
    and every rival in conflict.clues { rival == clue or not left_out.has(rival) }
}

// Whether a reading has all of `kept`, and none of `unwanted`.
pub spec fn answers(reading: Selection, kept: [Size], unwanted: [Size]) -> Bool {
  (every clue in kept { not reading.left_out.has(clue) })
    and every clue in unwanted { reading.left_out.has(clue) }
}

spec fn is_index(of_clue: [List<Size>], conflicts: [Conflict]) -> Bool {
  (every clue, listed in of_clue {
    listed.all_distinct(at => at) and every at in listed {
      at < conflicts.size and any member in conflicts[at].clues { member == clue }
    }
  })
    and every at, conflict in conflicts {
      every clue in conflict.clues { clue < of_clue.size and of_clue[clue].has(at) }
    }
}

spec fn is_kept(standings: [Standing], clue: Int) -> Bool { standings.get(clue) is some(:kept) }

spec fn is_ruled_out(standings: [Standing], clue: Int) -> Bool {
  standings.get(clue) is some(:ruled_out)
}

spec fn count_missing(standings: [Standing], conflict: Conflict) -> Int {
  conflict.clues.count(clue => not is_kept(standings, clue))
}

// Whether this is the only one of a conflict's clues that isn't kept.
spec fn is_last_of(conflict: Conflict, clue: Int, standings: [Standing]) -> Bool {
  (any member in conflict.clues { member == clue })
    and every rival in conflict.clues { is_kept(standings, rival) == (rival != clue) }
}

spec fn is_up_to_date(missing: Int, standings: [Standing], conflict: Conflict) -> Bool {
  missing == count_missing(standings, conflict)
    and missing >= 1
    and (missing > 1
      or every clue in conflict.clues { is_kept(standings, clue) or is_ruled_out(standings, clue) })
}

spec fn has_reasons(standings: [Standing], conflicts: [Conflict]) -> Bool {
  every clue, standing in standings {
    if standing is :ruled_out {
      any conflict in conflicts { is_last_of(conflict, clue, standings) }
    }
  }
}

spec fn is_valid(draft: Draft, rivalries: Rivalries) -> Bool {
  draft.standings.size == rivalries.of_clue.size
    and draft.missing.size == rivalries.conflicts.size
    and has_reasons(draft.standings, rivalries.conflicts)
    and every at, conflict in rivalries.conflicts {
      is_up_to_date(draft.missing[at], draft.standings, conflict)
    }
}

// Whether the only changes are that `clue` is kept, and that others may be ruled out.
spec fn has_kept(before: [Standing], after: [Standing], clue: Int) -> Bool {
  before.size == after.size and every at, standing in after {
    if at == clue {
      standing is :kept
    } else {
      standing == before[at] or (standing is :ruled_out and before[at] is not :kept)
    }
  }
}

// Whether a draft could grow into this reading.
spec fn leads_to(standings: [Standing], reading: Selection, conflicts: [Conflict]) -> Bool {
  settles(reading.left_out, conflicts) and every clue, standing in standings {
    match standing {
      :kept => not reading.left_out.has(clue)
      :unwanted => reading.left_out.has(clue)
      :open | :ruled_out => true
    }
  }
}

proof fn keeping_counts(before: [Standing], after: [Standing], clue: Int, conflict: Conflict) {
  require has_kept(before, after, clue), 0 <= clue < before.size, not is_kept(before, clue)
  claim count_missing(after, conflict)
    == count_missing(before, conflict)
      - if conflict.clues.any(member => member == clue) { 1 } else { 0 }
}

proof fn one_is_last(standings: [Standing], conflict: Conflict, clue: Size) {
  require count_missing(standings, conflict) == 1,
    conflict.clues.has(clue),
    not is_kept(standings, clue)
  claim is_last_of(conflict, clue, standings)
}

// Whether each reading that the draft leads to rules out `clue` by one of the conflicts in `ways`.
spec fn covers_every_way(
  clue: Int,
  ways: [Size],
  standings: [Standing],
  conflicts: [Conflict],
) -> Bool {
  every reading: Selection {
    if leads_to(standings, reading, conflicts) {
      any at in ways {
        at < conflicts.size and rules_out(conflicts[at], clue, reading.left_out)
      }
    }
  }
}

pub spec fn are_the_conflicts(conflicts: [Conflict], clues: [Clue], event_count: Int) -> Bool {
  are_enough(conflicts, clues, event_count)
    and every conflict in conflicts { is_real(conflict, clues, event_count) }
}

// Whether these have only remarks, and clues fit with every record just if they break them all.
pub spec fn are_the_rivals(rivals: [Conflict], clues: [Clue], event_count: Int) -> Bool {
  are_complete(rivals, clues, event_count)
    and (every conflict in rivals {
      every at in conflict.clues { at < clues.size and not clues[at].is_record }
    })
    and every selection: Selection {
      if keeps_records(selection.left_out, clues)
          and fit_without(clues, selection.left_out, event_count) {
        break_all(selection.left_out, rivals)
      }
    }
}

pub proof fn remarks_are_the_rivals(
  rivals: [Conflict],
  found: [Conflict],
  clues: [Clue],
  event_count: Int,
) {
  require are_the_conflicts(found, clues, event_count), rivals.size == found.size
  require every at, conflict in found { rivals[at].has_remarks_of(conflict, clues) }
  claim are_the_rivals(rivals, clues, event_count)
}

proof fn fitting_breaks_all(
  left_out: [Int],
  conflicts: [Conflict],
  clues: [Clue],
  event_count: Int,
) {
  require are_the_rivals(conflicts, clues, event_count)
  claim if keeps_records(left_out, clues) {
    fit_without(clues, left_out, event_count) == break_all(left_out, conflicts)
  }
}

// So a search that only looks at the conflicts finds just the readings.
pub proof fn settling_is_reading(
  left_out: [Int],
  conflicts: [Conflict],
  clues: [Clue],
  event_count: Int,
) {
  require are_the_rivals(conflicts, clues, event_count)
  claim settles(left_out, conflicts) == is_reading(left_out, clues, event_count)

  prove every clue in left_out {
    if keeps_records(left_out, clues) and break_all(left_out, conflicts) {
      fit_without(clues, all_but(left_out, clue), event_count)
        != any conflict in conflicts { rules_out(conflict, clue, left_out) }
    }
  } by {
    fitting_breaks_all(all_but(left_out, clue), conflicts, clues, event_count)
  }
}
