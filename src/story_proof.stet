// The terms for a story's claims.
part of story

spec fn shows_every_conflict(shown: [Dispute], clues: [Clue], event_count: Int) -> Bool {
  every selection: Selection {
    fit_without(clues, selection.left_out, event_count)
      or any dispute in shown { not break_all(selection.left_out, dispute.conflicts) }
  }
}

proof fn lead_is_in(conflict: Conflict, lead: Size, clues: [Clue], event_count: Int) {
  require is_real(conflict, clues, event_count), is_lead(lead, conflict.clues, clues, event_count)
  claim conflict.clues.has(lead)
}

spec fn reaches_all(stops: [Stop], passage_count: Int) -> Bool {
  every passage in 0..passage_count {
    any stop in stops { stop.passage == passage }
  }
}

spec fn has_each_telling(stops: [Stop], passages: [Passage]) -> Bool {
  every at, passage in passages {
    every event in passage.events {
      any stop in stops { stop.passage == at and stop.event == event }
    }
  }
}

spec fn has_only_tellings(stops: [Stop], passages: [Passage]) -> Bool {
  every stop in stops {
    passages.get(stop.passage) is some(passage)
      and if stop.event is some(event) {
        passage.events.has(event)
      } else {
        passage.events.size == 0
      }
  }
}
