// Finds the clues behind a range. Each end has a chain of them, from the event to a calendar year.
part chains_proof

import ./clue { Clue, Life, are_true_of, cutoffs_in }
import ./ranges { Range, are_traced, gives }
import ./span { End, Span }

// Returns the positions of clues that give an event its range, and that are all needed for it.
pub fn support(found: [Range], clues: [Clue], event: Size) -> List<Size> {
  claim every at in result { at < clues.size }

  // With just these clues, the event can't be in any year outside its range.
  claim if are_traced(found, clues) { pin_down(result, clues, event, found[event].years) }

  // A clue can only be spared if one chain could borrow more from the other.
  to_first = chain_reusing(found, clues, event, :first, chain(found, clues, event, :last))
  var to_last = chain_reusing(found, clues, event, :last, to_first)

  // To show one cutoff is to show them all, so then it can borrow any.
  if to_last.any(at => clues[at].is_cutoff) {
    to_last = chain_reusing(found, clues, event, :last, to_first + cutoffs_in(clues))
  }

  Set.of(to_first + to_last).keys()
}

// For some events, a clue to follow in place of the one that narrowing happened to use.
type Detours = Map<Size, Size>

// Returns the positions of the clues that set one end of a range.
pub fn chain(
  found: [Range],
  clues: [Clue],
  event: Size,
  end: End,
  detours: Detours = Map(),
) -> List<Size> {
  require event < found.size
  claim every at in result { at < clues.size }
  claim if are_traced(found, clues) and are_sound(detours, found, clues, end) {
    hold_end(result, clues, event, found[event].years, end)
  }

  var links = List<Size>(), next: Size? = event
  while next is some(current) {
    invariant every life: Life {
      if are_traced(found, clues)
          and are_sound(detours, found, clues, end)
          and are_true_of(links, clues, life)
          and (if next is some(other) {
            other < found.size and is_admitted(other, life, found[other].years, end)
          }) {
        event < found.size and is_admitted(event, life, found[event].years, end)
      }
    }

    at = (detours.get(current) else found[current].set_by(end)) else break
    links.push(at)
    next = clues[at].other_than(current)
  }

  links
}

// Returns a clue that sets this end of an event's range, for every event where any chain can. Each
// reaches a new event, so they make no loop, and can't conflict among themselves.
pub fn tree(event_count: Size, clues: [Clue], end: End) -> Map<Size, Size> {
  // For each event, and last the calendar, the events that it can date and the clues that do it.
  var dates = List.filled(event_count + 1, List<(Size, Size)>())
  for at, clue in clues {
    if clue.gap.at(end) is not none { dates[clue.anchor else event_count].push((clue.event, at)) }
    if clue.anchor is some(anchor) and clue.gap.negated().at(end) is not none {
      dates[clue.event].push((anchor, at))
    }
  }

  var links = Map<Size, Size>(), waiting = Deque<Size>()
  waiting.push_back(event_count)
  while waiting.pop_front() is some(known) {
    for (event, at) in dates[known] {
      if links.has(event) { continue }
      links[event] = at
      waiting.push_back(event)
    }
  }

  links
}

// Returns a shortest chain that sets this end of an event's range, if there is one.
pub fn shortest(event_count: Size, clues: [Clue], event: Size, end: End) -> List<Size>? {
  set_by = tree(event_count, clues, end)
  var links = List<Size>(), next: Size? = event
  while next is some(current) {
    at = try set_by.get(current)
    links.push(at)
    next = clues[at].other_than(current)
  }

  links
}

// Returns a chain that follows the clues in `shown` wherever they give the same year.
fn chain_reusing(
  found: [Range],
  clues: [Clue],
  event: Size,
  end: End,
  shown: [Size],
) -> List<Size> {
  claim event < found.size and every at in result { at < clues.size }
  claim if are_traced(found, clues) { hold_end(result, clues, event, found[event].years, end) }

  own = chain(found, clues, event, end)
  if own.is_empty() or shown.is_empty() or own == shown { return own }
  chain(
    found,
    clues,
    event,
    end,
    detours_from(stops_on(own, clues, event), shown, found, clues, end),
  )
}

// Returns the events that a chain passes through, and then none for the calendar.
fn stops_on(links: [Size], clues: [Clue], event: Size) -> List<Size?> {
  var stops: List<Size?> = [event], current = event
  for at in links {
    stops.push(clues[at].other_than(current))
    current = clues[at].other_than(current) else break
  }

  stops
}

// Leads each event to the furthest of `stops` that it can reach by the clues in `shown`.
fn detours_from(stops: [Size?], shown: [Size], found: [Range], clues: [Clue], end: End) -> Detours {
  claim are_sound(result, found, clues, end)

  // For each event, and the calendar, the events that it can date and the clues that do it.
  var dates = Map<Size?, List<(Size, Size)>>()
  for at in shown {
    invariant every _, steps in dates { all_give(steps, found, clues, end) }

    for side in [some(clues[at].event), clues[at].anchor] {
      if side is some(event) and sets_end(found, clues[at], event, end) {
        dates.get_or_insert(clues[at].other_than(event), []).push((event, at))
      }
    }
  }

  var detours = Detours(), reached = Set<Size?>(), waiting = copy stops
  while waiting.pop() is some(known) {
    invariant every _, steps in dates { all_give(steps, found, clues, end) }
    invariant are_sound(detours, found, clues, end)

    reached.add(known)
    for (event, at) in dates.swap_remove(known) else [] {
      invariant are_sound(detours, found, clues, end)

      if not reached.add(event) { continue }
      detours[event] = at
      waiting.push(event)
    }
  }

  detours
}

// Whether the clue gives an event this end of its range, from the range at the clue's other side.
fn sets_end(found: [Range], clue: Clue, event: Size, end: End) -> Bool {
  claim if result and (event == clue.event or event == clue.anchor) {
    gives(found, clue, event, end)
  }

  gap = if event == clue.event { clue.gap } else { clue.gap.negated() }
  allowed = if clue.other_than(event) is some(other) { found[other].years.plus(gap) } else { gap }
  allowed.at(end) is some(year) and found[event].years.at(end) == year
}
