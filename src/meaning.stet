// What the clues allow when some of them conflict, said without reference to any search.
import ./clue {
  Clue, Life, Selection, agree_without, allow_without, are_true_of, is_possible_without,
}

pub spec fn orders_in(clues: [Clue]) -> [Clue] { clues.map(clue => clue.as_order()) }

// Whether the rest of the clues add up in years, and put no event before itself.
pub spec fn fit_without(clues: [Clue], left_out: [Int], event_count: Int) -> Bool {
  agree_without(clues, left_out, event_count)
    and agree_without(orders_in(clues), left_out, event_count)
}

// A reading keeps clues that fit together, until no other can be added.
pub spec fn is_reading(left_out: [Int], clues: [Clue], event_count: Int) -> Bool {
  fit_without(clues, left_out, event_count)
    and every clue in left_out { not fit_without(clues, all_but(left_out, clue), event_count) }
}

pub spec fn all_but(positions: [Int], unwanted: Int) -> [Int] {
  claim every at in positions { result.has(at) == (at != unwanted) }
  claim every at in result { positions.has(at) }

  positions.filter(at => at != unwanted)
}

pub spec fn some_reading_allows(clues: [Clue], event_count: Int, event: Int, year: Int) -> Bool {
  any reading: Selection {
    is_reading(reading.left_out, clues, event_count)
      and is_possible_without(clues, reading.left_out, event_count, event, year)
  }
}

// Whether the clues at these positions can't all be true.
pub spec fn are_at_odds(members: [Size], clues: [Clue], event_count: Int) -> Bool {
  (every at in members { at < clues.size }) and every life: Life {
    not (life.years.size == event_count and are_true_of(members, clues, life))
  }
}

pub proof fn fewer_clues_fit(clues: [Clue], left_out: [Int], more: [Int], event_count: Int) {
  require every at in 0..clues.size {
    if left_out.has(at) { more.has(at) }
  }

  claim if fit_without(clues, left_out, event_count) { fit_without(clues, more, event_count) }

  prove every life: Life {
    (if allow_without(clues, left_out, life) { allow_without(clues, more, life) })
      and if allow_without(orders_in(clues), left_out, life) {
        allow_without(orders_in(clues), more, life)
      }
  }
}
