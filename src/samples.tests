// Clues for the tests of several modules.
import random
import ./clue { Clue }
import ./span { Span }

pub fn dated(event: Size, year: Int) -> Clue { Clue { event, gap: Span.exactly(year) } }

pub fn years_after(event: Size, years: Int, anchor: Size) -> Clue {
  Clue { event, anchor, gap: Span.exactly(years) }
}

pub fn earlier(event: Size, anchor: Size) -> Clue { Clue { event, anchor, gap: Span { last: 0 } } }

// Years and gaps are all from -2 to 2, so that clues often overlap, tie and conflict.
pub fn random_clues(seed: u64, event_count: Size, max_clues: Size) -> List<Clue> {
  var rng = random.new(seed), clues = List<Clue>()
  for _ in 0..=rng.below(max_clues) {
    (event, other) = (rng.below(event_count), rng.below(event_count))
    (a, b) = (rng.below(5) - 2, rng.below(5) - 2)
    gap = match rng.below(6) {
      0 => Span { first: a }
      1 => Span { last: a }
      2 => Span { last: 0 }
      3 => Span.exactly(a)
      else => Span.between(min(a, b), max(a, b))
    }

    clues.push(Clue { event, anchor: if other == event { none } else { other }, gap })
  }

  clues
}

// Returns the positions of the bits that are set.
pub fn members(mask: Int) -> List<Size> {
  var positions = List<Size>()
  for at in 0..16 {
    if ((mask >> at) & 1) == 1 { positions.push(at) }
  }

  positions
}

// Ties each event exactly to every other, which makes a huge number of loops that all add up.
pub fn thicket(event_count: Size) -> List<Clue> {
  var clues: List<Clue> = [dated(0, 1900)]
  for event in 0..event_count {
    for anchor in 0..event { clues.push(years_after(event, event - anchor, anchor)) }
  }

  clues
}
