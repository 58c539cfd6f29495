// What a remark or a record says about a date. Events are known by their positions, counted from 0.
import ./span { Span }

// The event's year, less the anchor's, is within `gap`. With no anchor, `gap` has calendar years.
pub data Clue {
  event: Size,
  anchor: Size? = none,
  gap: Span,
  is_record: Bool = false,
  is_cutoff: Bool = false,
} where not is_cutoff or (is_record and anchor is none)

// A *cutoff* is a record that an event had happened by the end of the interview's year. Each event
// has one, but to a reader they're all one fact.
pub fn Clue.cutoff(event: Size, year: Int) -> Clue {
  Clue { event, gap: Span { last: year }, is_record: true, is_cutoff: true }
}

// Returns the event that this clue relates `event` to, or none if that's the calendar.
pub fn Clue.other_than(self, event: Size) -> Size? {
  if event == @event { @anchor } else { @event }
}

pub fn Clue.events(self) -> List<Size> {
  if @anchor is some(anchor) { [@event, anchor] } else { [@event] }
}

// Returns a clue that says nothing, to stand in this one's place so that others keep theirs.
pub fn Clue.silenced(self) -> Clue {
  claim every years: Int { result.gap.has(years) }

  Clue { ..self, gap: Span {} }
}

// Makes some clues say nothing, which leaves the others in their positions.
pub fn with_silenced(clues: [Clue], left_out: [Size]) -> List<Clue> {
  claim result.size == clues.size
  claim every at, clue in clues {
    result[at] == if left_out.has(at) { clue.silenced() } else { clue }
  }

  var rest = copy clues
  for at in left_out { rest[at] = rest[at].silenced() }
  rest
}

pub fn Clue.is_silent(self) -> Bool { @gap.is_unbounded() }

// Returns the same clue, for events that have been given new numbers.
pub fn Clue.renumbered(self, numbers: [Size]) -> Clue {
  Clue { ..self, event: numbers[@event], anchor: @anchor.map(anchor => numbers[anchor]) }
}

// Returns just what the clue says about which event came first, as a gap in places and not years.
// Two events can share a year, but each can't be before the other.
pub fn Clue.as_order(self) -> Clue {
  claim result.event == @event and result.anchor == @anchor and result.is_record == @is_record
  claim if @is_silent() { result.is_silent() }

  // It takes a side just if the years can go one way, and can't go the other.
  spec can_precede = @anchor is none or @gap.admits(:first, -1)
  spec can_follow = @anchor is none or @gap.admits(:last, 1)
  claim if not @gap.is_empty() {
    result.gap.has(-1) == (can_precede or not can_follow)
      and result.gap.has(0) == (can_precede == can_follow)
      and result.gap.has(1) == (can_follow or not can_precede)
  }

  gap = if @anchor is none or @gap == Span.exactly(0) {
    Span {}
  } else if @gap.first is some(least) and least >= 0 {
    Span { first: 1 }
  } else if @gap.last is some(most) and most <= 0 {
    Span { last: -1 }
  } else {
    Span {}
  }

  Clue { ..self, gap }
}

// Returns the positions of the clues that aren't records.
pub fn remarks_in(clues: [Clue]) -> List<Size> {
  claim every at, clue in clues { result.has(at) != clue.is_record }

  List.filled_by(clues.size, at => Size(at)).filter(at => not clues[at].is_record)
}

pub fn cutoffs_in(clues: [Clue]) -> List<Size> {
  List.filled_by(clues.size, at => Size(at)).filter(at => clues[at].is_cutoff)
}

// Returns the years that an event would have if nothing were said of it.
pub fn any_time(clues: [Clue], event: Size) -> Span {
  claim is_on_record(result, clues, event)

  clues.first_where(clue => clue.is_cutoff and clue.event == event)?.gap else Span {}
}

// Whether these are all years, or a record puts the event in them.
pub spec fn is_on_record(years: Span, clues: [Clue], event: Int) -> Bool {
  years.is_unbounded() or any clue in clues {
    clue.is_record and clue.event == event and clue.anchor is none and clue.gap == years
  }
}

// One way that things might have happened: a year for each event.
pub spec data Life { years: List<Int> }

pub spec fn is_true_of(clue: Clue, life: Life) -> Bool {
  clue.event < life.years.size and match clue.anchor {
    some(anchor) =>
      anchor < life.years.size and clue.gap.has(life.years[clue.event] - life.years[anchor])
    none => clue.gap.has(life.years[clue.event])
  }
}

pub spec fn allow(clues: [Clue], life: Life) -> Bool {
  every clue in clues { is_true_of(clue, life) }
}

// Whether the clues can all be true at once.
pub spec fn agree(clues: [Clue], event_count: Int) -> Bool {
  any life: Life { life.years.size == event_count and allow(clues, life) }
}

// Whether the clues can all be true with this event in this year.
pub spec fn is_possible(clues: [Clue], event_count: Int, event: Int, year: Int) -> Bool {
  any life: Life {
    0 <= event < life.years.size
      and life.years.size == event_count
      and allow(clues, life)
      and life.years[event] == year
  }
}

// Whether the clues only name events that exist.
pub spec fn are_within(clues: [Clue], event_count: Int) -> Bool {
  every clue in clues {
    clue.event < event_count and (clue.anchor else clue.event) < event_count
  }
}

// Whether the clues at these positions are all true of a life.
pub spec fn are_true_of(chosen: [Size], clues: [Clue], life: Life) -> Bool {
  every at in chosen { at < clues.size and is_true_of(clues[at], life) }
}

// Some of the clues, known by the positions of the others.
pub spec data Selection { left_out: List<Int> }

// Whether all of the clues are true of a life, apart from those that are left out.
pub spec fn allow_without(clues: [Clue], left_out: [Int], life: Life) -> Bool {
  every at, clue in clues { left_out.has(at) or is_true_of(clue, life) }
}

pub spec fn agree_without(clues: [Clue], left_out: [Int], event_count: Int) -> Bool {
  any life: Life {
    life.years.size == event_count and allow_without(clues, left_out, life)
  }
}

pub spec fn is_possible_without(
  clues: [Clue],
  left_out: [Int],
  event_count: Int,
  event: Int,
  year: Int,
) -> Bool {
  any life: Life {
    life.years.size == event_count
      and allow_without(clues, left_out, life)
      and life.years.get(event) == year
  }
}
