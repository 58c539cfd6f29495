// Narrows each event to a range of years, from clues that agree with each other.
import ./clue { Clue }
import ./span { Span }

// An event's years, and the position of the clue that set each end.
pub data Range { years: Span = Span {}, first_by: Size? = none, last_by: Size? = none }

// Cuts the range down to `allowed`, and returns whether that changed it.
fn Range.tighten(edit self, allowed: Span, clue: Size) -> Bool {
  is_changed = not allowed.covers(@years)
  if allowed.starts_after(@years) { (@years.first, @first_by) = (allowed.first, clue) }
  if allowed.ends_before(@years) { (@years.last, @last_by) = (allowed.last, clue) }
  is_changed
}

// Narrows the events at both ends of a clue, and returns whether either changed.
fn apply(edit ranges: [Range], clue: Clue, at: Size) -> Bool {
  anchor = clue.anchor else return ranges[clue.event].tighten(clue.gap, at)
  forward = ranges[anchor].years.plus(clue.gap)
  backward = ranges[clue.event].years.plus(clue.gap.negated())
  has_event_changed = ranges[clue.event].tighten(forward, at)
  ranges[anchor].tighten(backward, at) or has_event_changed
}

// Applies every clue once, and returns whether any range changed.
fn sweep(edit ranges: [Range], clues: [Clue]) -> Bool {
  var is_changed = false
  for at, clue in clues {
    if apply(edit ranges, clue, at) { is_changed = true }
  }

  is_changed
}

// Returns a range for each event. The clues mustn't conflict.
pub fn narrow(event_count: Size, clues: [Clue]) -> List<Range> {
  var ranges = List.filled(event_count, Range {})

  // Each sweep carries a date at least one link further, and no chain visits an event twice.
  for _ in 0..event_count + 1 {
    if not sweep(edit ranges, clues) { return ranges }
  }

  panic("clues that conflict were narrowed together")
}

// Returns the positions of the clues that give an event its range. For each end, they're a chain
// that leads from the event to a calendar year.
pub fn support(ranges: [Range], clues: [Clue], event: Size) -> List<Size> {
  var found = Set<Size>()
  for is_first in [true, false] {
    var link: Size? = event
    while link is some(current) {
      at = (if is_first { ranges[current].first_by } else { ranges[current].last_by }) else break
      found.add(at)
      link = clues[at].other_than(current)
    }
  }

  found.keys()
}
