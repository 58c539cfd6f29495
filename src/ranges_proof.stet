// Why the ranges are exact. Narrowing never loses a life that the clues allow. And once nothing is
// left to narrow, such a life can be slid along until an event is in any year of its range.
part of ranges

// Whether each of a life's years is within its event's range.
pub spec fn include(ranges: [Range], life: Life) -> Bool {
  life.years.size == ranges.size
    and every event, range in ranges { range.years.has(life.years[event]) }
}

// Whether each end of `later` is at least `gap` past the same end of `earlier`.
spec fn keeps_gap(earlier: Span, later: Span, gap: Int) -> Bool {
  (if earlier.first is some(low) { later.first is some(high) and high - low >= gap })
    and (if later.last is some(high) { earlier.last is some(low) and high - low >= gap })
}

// Whether the clue has nothing left to narrow.
spec fn is_settled(ranges: [Range], clue: Clue) -> Bool {
  own = ranges.get(clue.event)?.years else return false
  anchor = clue.anchor else return clue.gap.covers(own)
  other = ranges.get(anchor)?.years else return false
  (if clue.gap.first is some(least) { keeps_gap(other, own, least) })
    and (if clue.gap.last is some(most) { keeps_gap(own, other, -most) })
}

spec fn nearest_in(span: Span, year: Int) -> Int {
  raised = if span.first is some(first) { max(first, year) } else { year }
  if span.last is some(last) { min(last, raised) } else { raised }
}

// Moves a whole life by some years, with each event stopping at the end of its range.
spec fn shifted(life: Life, years: Int, ranges: [Range]) -> Life {
  events = range_list(0, min(life.years.size, ranges.size))
  Life { years: events.map(event => nearest_in(ranges[event].years, life.years[event] + years)) }
}

proof fn shifting_reaches(ranges: [Range], clues: [Clue], life: Life, event: Int, year: Int) {
  require allow(clues, life),
    include(ranges, life),
    every clue in clues { is_settled(ranges, clue) }
  require 0 <= event < ranges.size, ranges[event].years.has(year)
  claim is_possible(clues, ranges.size, event, year)

  spec moved = shifted(life, year - life.years[event], ranges)
  prove every clue in clues { is_true_of(clue, moved) }
}

proof fn settled_ranges_are_exact(ranges: [Range], clues: [Clue], event: Int, year: Int) {
  require every life: Life {
    if life.years.size == ranges.size and allow(clues, life) { include(ranges, life) }
  }

  require every clue in clues { is_settled(ranges, clue) }
  require 0 <= event < ranges.size
  claim if agree(clues, ranges.size) {
    ranges[event].years.has(year) == is_possible(clues, ranges.size, event, year)
  }

  prove every life: Life {
    if life.years.size == ranges.size and allow(clues, life) and ranges[event].years.has(year) {
      is_possible(clues, ranges.size, event, year)
    }
  } by {
    shifting_reaches(ranges, clues, life, event, year)
  }
}

// Returns one end of a span, with a sign that makes a greater number a tighter limit.
spec fn tightness(span: Span, end: End) -> Int? {
  if end is :first { span.first } else { -(try span.last) }
}

// Whether the clue, with the range at its other side, is enough for one end of an event's range.
pub spec fn gives(ranges: [Range], clue: Clue, event: Int, end: End) -> Bool {
  needed = tightness(ranges.get(event)?.years else Span {}, end) else return false
  anchor = clue.anchor
    else return event == clue.event and tightness(clue.gap, end) is some(given) and given >= needed

  if event != clue.event and event != anchor { return false }
  if anchor == clue.event { return true }
  (other, side) = if event == clue.event { (anchor, end) } else { (clue.event, opposite(end)) }
  start = tightness(ranges.get(other)?.years else Span {}, end) else return false
  tightness(clue.gap, side) is some(gap) and start + gap >= needed
}

spec fn opposite(end: End) -> End {
  if end is :first { :last } else { :first }
}

// Whether each end of each range has a note of a clue that gives it.
pub spec fn are_traced(ranges: [Range], clues: [Clue]) -> Bool {
  every event, range in ranges {
    every end: End {
      match range.set_by(end) {
        some(at) => at < clues.size and gives(ranges, clues[at], event, end)
        none => range.years.at(end) is none
      }
    }
  }
}

// Whether each end is as it was, or has been tightened by this clue and has a note of that.
spec fn is_noted(before: [Range], after: [Range], clue: Clue, at: Int) -> Bool {
  before.size == after.size and every event, range in after {
    every end: End {
      (was, now) = (tightness(before[event].years, end), tightness(range.years, end))
      (now == was and range.set_by(end) == before[event].set_by(end))
        or (range.set_by(end) == at
          and gives(after, clue, event, end)
          and if was is some(limit) { limit <= (now else limit) })
    }
  }
}
