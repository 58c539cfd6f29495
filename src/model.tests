// Slow, plain answers for the tests to compare with. These use none of the program's functions, so
// that a slip can't be in both.
import ./clue { Clue }
import ./samples { members }
import ./span { Span }

const no_limit = 1_000_000_000

// Returns each event's years by the Floyd-Warshall method, or none if the years don't add up.
pub fn years_by(event_count: Size, clues: [Clue]) -> List<Span>? {
  (calendar, size) = (event_count, event_count + 1)
  var most = List.filled(size * size, no_limit)
  for clue in clues {
    // Here the interview's year is just one clue, which holds for every event.
    if clue.is_cutoff and clue.gap.last is some(year) {
      for at in calendar * size..calendar * size + event_count { most[at] = min(most[at], year) }
    }

    (a, b) = (clue.anchor else calendar, clue.event)
    if clue.gap.last is some(last) { most[a * size + b] = min(most[a * size + b], last) }
    if clue.gap.first is some(first) { most[b * size + a] = min(most[b * size + a], -first) }
  }

  for via in 0..size {
    for a in 0..size {
      if most[a * size + via] == no_limit { continue }
      for b in 0..size {
        if most[via * size + b] == no_limit { continue }
        most[a * size + b] = min(most[a * size + b], most[a * size + via] + most[via * size + b])
      }

      if most[a * size + a] < 0 { return none }
    }
  }

  List.filled_by(event_count, event => {
    (before, after) = (most[event * size + calendar], most[calendar * size + event])
    Span {
      first: if before == no_limit { none } else { -before },
      last: if after == no_limit { none } else { after },
    }
  })
}

// Returns the earlier event and the later one, if the clue says which is which.
pub fn sequence_in(clue: Clue) -> (Size, Size)? {
  anchor = try clue.anchor
  (can_precede, can_follow) = ((clue.gap.first else -1) < 0, (clue.gap.last else 1) > 0)
  if can_precede == can_follow { return none }
  if can_follow { (anchor, clue.event) } else { (clue.event, anchor) }
}

// Whether the years add up, and no event comes before itself.
pub fn fit_together(event_count: Size, clues: [Clue]) -> Bool {
  turns = clues.filter_map(sequence_in)
    .map(((anchor, event)) => Clue { event, anchor, gap: Span { first: 1 } })
  years_by(event_count, clues) is not none and years_by(event_count, turns) is not none
}

// Whether the clues don't fit together, though they do without any one.
pub fn just_clash(event_count: Size, clues: [Clue]) -> Bool {
  for at in 0..clues.size {
    if not fit_together(event_count, clues[..at] + clues[at + 1..]) { return false }
  }

  not fit_together(event_count, clues)
}

// Each of these is a set of positions of clues.
pub data Sets { readings: List<List<Size>> = [], conflicts: List<List<Size>> = [] }

// Tries every set of the clues.
pub fn sets_of(event_count: Size, clues: [Clue]) -> Sets {
  var fits = List<Bool>(), sets = Sets {}
  for mask in 0..1 << clues.size {
    chosen = members(mask)
    do_parts_fit = chosen.all(at => fits[mask - (1 << at)])
    fits.push(do_parts_fit and fit_together(event_count, chosen.map(at => clues[at])))
    if do_parts_fit and not fits[mask] { sets.conflicts.push(chosen) }
  }

  for mask, does_fit in fits {
    left_out = members(fits.size - 1 - mask)
    if does_fit and left_out.all(at => not clues[at].is_record and not fits[mask + (1 << at)]) {
      sets.readings.push(members(mask))
    }
  }

  // Remarks that clash aren't a conflict if fewer of them do, given the records.
  records = members(fits.size - 1).filter(at => clues[at].is_record).sum(at => 1 << at)
  sets.conflicts.retain(conflict => {
    remarks = conflict.filter(at => not clues[at].is_record)
    remarks.all(spared => fits[records + remarks.sum(at => 1 << at) - (1 << spared)])
  })

  sets
}

// Returns each event's years according to just the chosen clues, which have to add up.
pub fn years_by_only(event_count: Size, clues: [Clue], chosen: [Size]) -> List<Span> {
  years_by(event_count, chosen.map(at => clues[at])) else panic("they don't add up")
}

pub fn is_in(span: Span, year: Int) -> Bool {
  (span.first else -no_limit) <= year <= (span.last else no_limit)
}

// Returns the years at and beside each end. Sets of spans that are alike there are alike anywhere.
pub fn telling_years(spans: [Span]) -> List<Int> {
  ends = spans.flat_map(span => [span.first else 0, span.last else 0])
  Set.of(ends.flat_map(end => [end - 1, end, end + 1])).keys()
}
