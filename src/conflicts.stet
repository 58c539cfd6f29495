// Finds the memories that can't all be right.
import ./clue { Clue, Selection, agree_without, are_within }
import ./effort { Effort, TooTangled }
import ./loops { Loops, Overruled, breaks_all }
import ./meaning {
  are_at_odds, fit_without, fits_records, is_lead, orders_in, overrule, records_fit,
  some_reading_lacks,
}

pub type Fault =
  | misses_by(Int)  // The years are this far from adding up.
  | circular_order  // The years add up, but an event would come before itself.

// Clues that can't all be true, though they can if any one is left out. Their positions are sorted.
pub data Conflict { clues: List<Size>, fault: Fault }
  where clues.size >= 2 and every at in 1..clues.size { clues[at - 1] < clues[at] }

pub fn Conflict.has(self, clue: Size) -> Bool {
  claim result == @clues.has(clue)

  @clues.get(@clues.partition_point(earlier => earlier < clue)) == clue
}

// At least two are left, unless the records overrule a remark.
pub fn Conflict.without_records(self, clues: [Clue]) -> Conflict {
  claim result.has_remarks_of(self, clues)

  Conflict { ..self, clues: @clues.filter(at => not clues[at].is_record) }
}

pub spec fn Conflict.has_remarks_of(self, whole: Conflict, clues: [Clue]) -> Bool {
  (every at in @clues {
    whole.clues.has(at) and at < clues.size and not clues[at].is_record
  }) and every at in whole.clues { @clues.has(at) or (at < clues.size and clues[at].is_record) }
}

// `is_complete` is false if the effort ran out, so that there may be more conflicts.
pub data Findings { conflicts: List<Conflict>, is_complete: Bool }

pub spec fn is_real(conflict: Conflict, clues: [Clue], event_count: Int) -> Bool {
  are_at_odds(
    conflict.clues,
    if conflict.fault is :circular_order { orders_in(clues) } else { clues },
    event_count,
  )
}

// Whether a clue of each conflict is left out.
pub spec fn break_all(left_out: [Int], conflicts: [Conflict]) -> Bool {
  every conflict in conflicts {
    any clue in conflict.clues { left_out.has(clue) }
  }
}

// Whether any clues that can't all be right have the whole of one of these conflicts among them.
pub spec fn are_complete(conflicts: [Conflict], clues: [Clue], event_count: Int) -> Bool {
  every selection: Selection {
    if break_all(selection.left_out, conflicts) {
      fit_without(clues, selection.left_out, event_count)
    }
  }
}

pub spec fn is_remark(at: Int, clues: [Clue]) -> Bool {
  clues.get(at) is some(clue) and not clue.is_record
}

// Whether a remark of each conflict is left out.
pub spec fn break_by_remarks(left_out: [Int], conflicts: [Conflict], clues: [Clue]) -> Bool {
  every conflict in conflicts {
    any at in conflict.clues { is_remark(at, clues) and left_out.has(at) }
  }
}

// Whether any clues that can't all be right have all the remarks of one of these conflicts.
pub spec fn are_enough(conflicts: [Conflict], clues: [Clue], event_count: Int) -> Bool {
  every selection: Selection {
    if break_by_remarks(selection.left_out, conflicts, clues) {
      fit_without(clues, selection.left_out, event_count)
    }
  }
}

// Whether each of the conflict's remarks is left out by some reading.
pub spec fn is_in_doubt(conflict: Conflict, clues: [Clue], event_count: Int) -> Bool {
  every at in conflict.clues {
    if is_remark(at, clues) { some_reading_lacks(clues, event_count, at) }
  }
}

pub proof fn the_rest_fit(
  selection: Selection,
  conflicts: [Conflict],
  clues: [Clue],
  event_count: Int,
) {
  require are_complete(conflicts, clues, event_count), break_all(selection.left_out, conflicts)
  claim fit_without(clues, selection.left_out, event_count)
}

// Returns the conflicts, with those that have the fewest clues first.
pub fn find(event_count: Size, clues: [Clue], take effort: Effort) -> Findings {
  proved require are_within(clues, event_count)
  claim every conflict in result.conflicts { is_real(conflict, clues, event_count) }
  claim if result.is_complete { are_complete(result.conflicts, clues, event_count) }

  var in_years = Loops(), in_order = Loops()
  is_complete = {
    loops.find(event_count, clues, edit in_years, edit effort)
    loops.find(event_count, clues.map(clue => clue.as_order()), edit in_order, edit effort)
    true
  } catch TooTangled(_) {
    false
  }

  spec all_in_order = in_order
  in_order.retain((members, _) => not in_years.has(members))
  var conflicts =
    in_years.map((members, years) => Conflict { clues: members, fault: :misses_by(years) })
  conflicts += in_order.map((members, _) => Conflict { clues: members, fault: :circular_order })
  conflicts.sort_by(conflict => (conflict.clues.size, conflict.clues[..]))

  prove every members, _ in in_order {
    any conflict in conflicts { conflict.clues == members }
  }

  prove every selection: Selection {
    if break_all(selection.left_out, conflicts) {
      breaks_all(selection.left_out, in_years) and breaks_all(selection.left_out, all_in_order)
    }
  }

  Findings { conflicts, is_complete }
}

// Returns those of the suspects without which the rest of `among` have no conflict.
pub fn leads(event_count: Size, clues: [Clue], among: [Size], suspects: [Size]) -> List<Size> {
  proved require are_within(clues, event_count)
  claim every lead in result { suspects.has(lead) }
  claim every suspect in suspects {
    result.has(suspect) == is_lead(suspect, among, clues, event_count)
  }

  in_years = loops.leads(event_count, clues, among, suspects)
  loops.leads(event_count, clues.map(clue => clue.as_order()), among, in_years)
}

// Returns the remarks that can't be right given the records alone. Fails if the records clash.
pub fn overruled(event_count: Size, clues: [Clue]) -> Overruled {
  require every clue in clues { max(clue.event, clue.anchor else 0) < event_count }
  claim succeeds == records_fit(clues, event_count)
  claim if succeeds {
    every remark, records in result { overrule(records, remark, clues, event_count) }
  }

  claim if succeeds {
    every at, clue in clues { result.has(at) != fits_records(clue, clues, event_count) }
  }

  var found = loops.overruled(event_count, clues)
  for remark, records in loops.overruled(event_count, clues.map(clue => clue.as_order())) {
    if not found.has(remark) { found[remark] = records }
  }

  found
}
