// Finds the clues behind a range. Each end has a chain of them, from the event to a calendar year.
import ./clue { Clue }
import ./ranges { Range }
import ./span { End }

// Returns the positions of clues that give an event its range, and that are all needed for it.
pub fn support(found: [Range], clues: [Clue], event: Size) -> List<Size> {
  // A clue can only be spared if one chain could borrow more from the other.
  to_first = chain_reusing(found, clues, event, :first, chain(found, clues, event, :last))
  to_last = chain_reusing(found, clues, event, :last, to_first)
  Set.of(to_first + to_last).keys()
}

// For some events, a clue to follow in place of the one that narrowing happened to use.
type Detours = Map<Size, Size>

// Returns the positions of the clues that set one end of a range.
pub fn chain(
  found: [Range],
  clues: [Clue],
  event: Size,
  end: End,
  detours: Detours = Map(),
) -> List<Size> {
  var links = List<Size>(), next: Size? = event
  while next is some(current) {
    at = (detours.get(current) else found[current].set_by(end)) else break
    links.push(at)
    next = clues[at].other_than(current)
  }

  links
}

// Returns a chain that follows the clues in `shown` wherever they give the same year.
fn chain_reusing(
  found: [Range],
  clues: [Clue],
  event: Size,
  end: End,
  shown: [Size],
) -> List<Size> {
  own = chain(found, clues, event, end)
  if own.is_empty() or shown.is_empty() or own == shown { return own }
  chain(
    found,
    clues,
    event,
    end,
    detours_from(stops_on(own, clues, event), shown, found, clues, end),
  )
}

// Returns the events that a chain passes through, and then none for the calendar.
fn stops_on(links: [Size], clues: [Clue], event: Size) -> List<Size?> {
  var stops: List<Size?> = [event], current = event
  for at in links {
    stops.push(clues[at].other_than(current))
    current = clues[at].other_than(current) else break
  }

  stops
}

// Leads each event to the furthest of `stops` that it can reach by the clues in `shown`.
fn detours_from(stops: [Size?], shown: [Size], found: [Range], clues: [Clue], end: End) -> Detours {
  // For each event, and the calendar, the events that it can date and the clues that do it.
  var dates = Map<Size?, List<(Size, Size)>>()
  for at in shown {
    for side in [some(clues[at].event), clues[at].anchor] {
      if side is some(event) and sets_end(found, clues[at], event, end) {
        dates.get_or_insert(clues[at].other_than(event), []).push((event, at))
      }
    }
  }

  var detours = Detours(), reached = Set<Size?>(), waiting = copy stops
  while waiting.pop() is some(known) {
    reached.add(known)
    for (event, at) in dates.swap_remove(known) else [] {
      if not reached.add(event) { continue }
      detours[event] = at
      waiting.push(event)
    }
  }

  detours
}

// Whether the clue gives an event this end of its range, from the range at the clue's other side.
fn sets_end(found: [Range], clue: Clue, event: Size, end: End) -> Bool {
  gap = if event == clue.event { clue.gap } else { clue.gap.negated() }
  allowed = if clue.other_than(event) is some(other) { found[other].years.plus(gap) } else { gap }
  allowed.at(end) is some(year) and found[event].years.at(end) == year
}
