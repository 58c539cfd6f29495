// The terms for a story's claims.
part of story

spec fn shows_every_conflict(shown: [Dispute], clues: [Clue], event_count: Int) -> Bool {
  every selection: Selection {
    fit_without(clues, selection.left_out, event_count) or any dispute in shown {
      not break_by_remarks(selection.left_out, dispute.conflicts, clues)
    }
  }
}

// A reading only leaves out a remark that would complete a conflict.
proof fn lacked_is_in_conflict(remark: Int, found: [Conflict], clues: [Clue], event_count: Int) {
  require are_enough(found, clues, event_count)
  require every conflict in found { is_real(conflict, clues, event_count) }
  claim if some_reading_lacks(clues, event_count, remark) { is_in_any(remark, found) }

  prove every reading: Selection {
    if is_reading(reading.left_out, clues, event_count) and reading.left_out.has(remark) {
      is_in_any(remark, found)
    }
  }
}

spec fn is_in_any(remark: Int, found: [Conflict]) -> Bool {
  any conflict in found {
    any clue in conflict.clues { clue == remark }
  }
}

spec fn is_listed(remark: Int, shown: [Dispute]) -> Bool {
  any dispute in shown {
    any listed in dispute.remarks { listed == remark }
  }
}

proof fn lead_is_in(conflict: Conflict, lead: Size, clues: [Clue], event_count: Int) {
  require is_real(conflict, clues, event_count), is_lead(lead, conflict.clues, clues, event_count)
  claim conflict.clues.has(lead)
}

spec fn reaches_all(stops: [Stop], passage_count: Int) -> Bool {
  every passage in 0..passage_count {
    any stop in stops { stop.passage == passage }
  }
}

spec fn has_each_telling(stops: [Stop], passages: [Passage]) -> Bool {
  every at, passage in passages {
    every event in passage.events {
      any stop in stops { stop.passage == at and stop.event == event }
    }
  }
}

spec fn has_only_tellings(stops: [Stop], passages: [Passage]) -> Bool {
  every stop in stops {
    passages.get(stop.passage) is some(passage)
      and if stop.event is some(event) {
        passage.events.has(event)
      } else {
        passage.events.size == 0
      }
  }
}
