// The terms for a story's claims.
part of story

spec fn clues_in(source: Interview) -> [Clue] { source.remarks.map(remark => remark.clue) }

spec fn shows_every_conflict(shown: [Dispute], clues: [Clue], event_count: Int) -> Bool {
  every selection: Selection {
    fit_without(clues, selection.left_out, event_count)
      or any dispute in shown { not break_all(selection.left_out, dispute.conflicts) }
  }
}

spec fn reaches_all(stops: [Stop], passage_count: Int) -> Bool {
  every passage in 0..passage_count {
    any stop in stops { stop.passage == passage }
  }
}

spec fn has_each_telling(stops: [Stop], passages: [Passage]) -> Bool {
  every at, passage in passages {
    every event in passage.events {
      any stop in stops { stop.passage == at and stop.event == event }
    }
  }
}

spec fn has_only_tellings(stops: [Stop], passages: [Passage]) -> Bool {
  every stop in stops {
    passages.get(stop.passage) is some(passage)
      and if stop.event is some(event) {
        passage.events.has(event)
      } else {
        passage.events.size == 0
      }
  }
}
