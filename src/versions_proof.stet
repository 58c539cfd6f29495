// The terms for claiming that an event's versions have just the years that the readings allow.
part of versions

pub spec fn any_allows(versions: [Version], year: Int) -> Bool {
  any version in versions { version.years.has(year) }
}

// Whether these are just the years that the rest of the clues allow.
pub spec fn is_range_without(
  years: Span,
  clues: [Clue],
  left_out: [Int],
  event_count: Int,
  event: Int,
) -> Bool {
  every year: Int {
    years.has(year) == is_possible_without(clues, left_out, event_count, event, year)
  }
}

pub spec fn are_ranges_without(
  found: [Range],
  clues: [Clue],
  left_out: [Int],
  event_count: Int,
) -> Bool {
  found.size == event_count and are_traced(found, clues) and every event, range in found {
    is_range_without(range.years, clues, left_out, event_count, event)
  }
}

pub spec fn include_every_life(found: [Range], clues: [Clue], left_out: [Int]) -> Bool {
  every life: Life {
    if life.years.size == found.size and allow_without(clues, left_out, life) {
      include(found, life)
    }
  }
}

pub spec fn is_range_in(
  years: Span,
  reading: Selection,
  clues: [Clue],
  conflicts: [Conflict],
  event_count: Int,
  event: Int,
) -> Bool {
  settles(reading.left_out, conflicts)
    and is_range_without(years, clues, reading.left_out, event_count, event)
}

pub spec fn are_from_readings(
  versions: [Version],
  clues: [Clue],
  conflicts: [Conflict],
  event_count: Int,
  event: Int,
) -> Bool {
  every version in versions {
    pin_down(version.support, clues, event, version.years) and any reading: Selection {
      is_range_in(version.years, reading, clues, conflicts, event_count, event)
    }
  }
}

pub spec fn is_allowed_by(
  reading: Selection,
  clues: [Clue],
  conflicts: [Conflict],
  event_count: Int,
  event: Int,
  year: Int,
) -> Bool {
  settles(reading.left_out, conflicts)
    and is_possible_without(clues, reading.left_out, event_count, event, year)
}

spec fn Question.asks(self, reading: Selection, year: Int) -> Bool {
  @years.has(year) and answers(reading, @kept, @unwanted)
}

spec fn any_asks(questions: [Question], reading: Selection, year: Int) -> Bool {
  any question in questions { question.asks(reading, year) }
}

// Whether each year that a reading allows is in a version, or is still to be asked about.
spec fn accounts_for_all(
  versions: [Version],
  questions: [Question],
  clues: [Clue],
  conflicts: [Conflict],
  event_count: Int,
  event: Int,
  all_years: Span,
) -> Bool {
  every reading: Selection {
    every year: Int {
      if all_years.has(year)
          and is_allowed_by(reading, clues, conflicts, event_count, event, year) {
        any_allows(versions, year) or any_asks(questions, reading, year)
      }
    }
  }
}
