// What a remark says about a date. Events are known by their positions, counted from 0.
import ./span { Span }

// The event's year, less the anchor's, is within `gap`. With no anchor, `gap` has calendar years.
pub data Clue { event: Size, anchor: Size? = none, gap: Span }

pub spec fn are_about(clues: [Clue], event_count: Int) -> Bool {
  every clue in clues {
    clue.event < event_count and (if clue.anchor is some(anchor) { anchor < event_count })
  }
}

// Whether the clue is true of a life whose events happened in these years.
pub spec fn is_true_of(clue: Clue, years: [Int]) -> Bool {
  clue.event < years.size and match clue.anchor {
    some(anchor) => anchor < years.size and clue.gap.has(years[clue.event] - years[anchor])
    none => clue.gap.has(years[clue.event])
  }
}

pub spec fn allow(clues: [Clue], years: [Int]) -> Bool {
  every clue in clues { is_true_of(clue, years) }
}

// Returns the event that this clue relates `event` to, or none if that's the calendar.
pub fn Clue.other_than(self, event: Size) -> Size? {
  if event == @event { @anchor } else { @event }
}
