// Narrows each event to a range of years, from clues that agree with each other.
part ranges_proof, sweeps_proof

import ./clue { Clue, Life, agree, allow, is_possible, is_true_of }
import ./effort { Effort }
import ./span { End, Span }

// An event's years, and the position of the clue that set each end.
pub data Range { years: Span = Span {}, first_by: Size? = none, last_by: Size? = none }

pub fn Range.set_by(self, end: End) -> Size? {
  if end is :first { @first_by } else { @last_by }
}

// Cuts the range down to `allowed`, and returns whether that changed it.
fn Range.tighten(edit self, allowed: Span, clue: Size) -> Bool {
  is_changed = not allowed.covers(@years)
  if allowed.starts_after(@years) { (@years.first, @first_by) = (allowed.first, clue) }
  if allowed.ends_before(@years) { (@years.last, @last_by) = (allowed.last, clue) }
  is_changed
}

// Narrows the events at both ends of a clue, and returns whether either changed.
fn apply(edit ranges: [Range], clue: Clue, at: Size) -> Bool {
  claim every life: Life {
    if is_true_of(clue, life) and include(old ranges, life) { include(ranges, life) }
  }

  claim result or (ranges == old ranges and is_settled(ranges, clue))
  claim if is_settled(old ranges, clue) { not result }
  claim is_applied(old ranges, ranges, clue) and is_noted(old ranges, ranges, clue, at)

  anchor = clue.anchor else return ranges[clue.event].tighten(clue.gap, at)
  from_anchor = ranges[anchor].years.plus(clue.gap)
  from_event = ranges[clue.event].years.plus(clue.gap.negated())
  has_event_changed = ranges[clue.event].tighten(from_anchor, at)
  ranges[anchor].tighten(from_event, at) or has_event_changed
}

// Applies every clue once, and returns whether any range changed.
fn sweep(edit ranges: [Range], clues: [Clue]) -> Bool {
  claim every life: Life {
    if allow(clues, life) and include(old ranges, life) { include(ranges, life) }
  }

  claim result or every clue in clues { is_settled(ranges, clue) }
  claim if every clue in clues { is_settled(old ranges, clue) } { not result }
  claim if are_traced(old ranges, clues) { are_traced(ranges, clues) }
  claim every sweeps: Size {
    if is_on_course(old ranges, clues, sweeps, 0) { is_on_course(ranges, clues, sweeps + 1, 0) }
  }

  var is_changed = false
  for at, clue in clues {
    invariant every sweeps: Size {
      if is_on_course(old ranges, clues, sweeps, 0) { is_on_course(ranges, clues, sweeps, at) }
    }

    spec before = ranges
    if apply(edit ranges, clue, at) { is_changed = true }
    prove every sweeps: Size {
      if is_on_course(before, clues, sweeps, at) { is_on_course(ranges, clues, sweeps, at + 1) }
    } by {
      stays_on_course(before, ranges, clues, sweeps, at)
    }
  }

  is_changed
}

// Returns a range for each event.
pub fn narrow(event_count: Size, clues: [Clue], edit effort: Effort) -> List<Range> {
  proved require agree(clues, event_count)
  claim if succeeds { result.size == event_count and are_traced(result, clues) }

  // A range has every year that the clues allow, and no other.
  claim if succeeds {
    every event in 0..event_count {
      every year: Int {
        result[event].years.has(year) == is_possible(clues, event_count, event, year)
      }
    }
  }

  // If the speaker remembered rightly, the year that something really happened is never ruled out.
  claim every life: Life {
    if succeeds and life.years.size == event_count and allow(clues, life) { include(result, life) }
  }

  claim run_out_of_sweeps never called

  var ranges = List.filled(event_count, Range {})

  // Each sweep carries a date at least one link further, and no chain visits an event twice.
  for sweeps in 0..event_count + 1 {
    invariant is_on_course(ranges, clues, sweeps, 0)
    invariant sweeps <= event_count

    prove every life: Life {
      every clue in clues {
        if sweeps == event_count and life.years.size == event_count and allow(clues, life) {
          is_settled(ranges, clue)
        }
      }
    } by {
      is_settled_in_the_end(ranges, clues, life, clue)
    }

    effort.spend(:apply_clue, clues.size)
    if not sweep(edit ranges, clues) {
      prove every event in 0..event_count {
        every year: Int {
          ranges[event].years.has(year) == is_possible(clues, event_count, event, year)
        }
      } by {
        settled_ranges_are_exact(ranges, clues, event, year)
      }

      return ranges
    }
  }

  run_out_of_sweeps()
}

fn run_out_of_sweeps() -> never { panic("clues that conflict were narrowed together") }
