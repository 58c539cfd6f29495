// Clues for the tests of several modules.
import random
import ./clue { Clue }
import ./model
import ./span { Span }

pub fn named(event_count: Size) -> List<Text> { List.filled_by(event_count, event => "e{event}") }

pub fn dated(event: Size, year: Int) -> Clue { Clue { event, gap: Span.exactly(year) } }

pub fn years_after(event: Size, years: Int, anchor: Size) -> Clue {
  Clue { event, anchor, gap: Span.exactly(years) }
}

pub fn earlier(event: Size, anchor: Size) -> Clue { Clue { event, anchor, gap: Span { last: 0 } } }

pub fn recorded(clue: Clue) -> Clue { Clue { ..clue, is_record: true } }

pub const flood = 0
pub const move = 1
pub const wedding = 2

pub const life: List<Clue> = [
  Clue { event: move, anchor: wedding, gap: Span { last: 0 } },
  Clue { event: wedding, anchor: flood, gap: Span.exactly(3) },
  Clue { event: flood, gap: Span.between(1950, 1959) },
  Clue { event: move, gap: Span { first: 1960 } },
]

// Years and gaps are all from -2 to 2, so that clues often overlap, tie and conflict.
pub fn random_clues(seed: u64, event_count: Size, max_clues: Size) -> List<Clue> {
  var rng = random.new(seed), clues = List<Clue>()
  for _ in 0..=rng.below(max_clues) {
    (event, other) = (rng.below(event_count), rng.below(event_count))
    (a, b) = (rng.below(5) - 2, rng.below(5) - 2)
    gap = match rng.below(6) {
      0 => Span { first: a }
      1 => Span { last: a }
      2 => Span { last: 0 }
      3 => Span.exactly(a)
      else => Span.between(min(a, b), max(a, b))
    }

    clues.push(Clue { event, anchor: if other == event { none } else { other }, gap })
  }

  clues
}

// Mostly says just which event came first, so that one side of a conflict often rules out no year.
pub fn vague_clues(seed: u64, event_count: Size, clue_count: Size) -> List<Clue> {
  var rng = random.new(seed)
  List.filled_by(clue_count, at => {
    event = rng.below(event_count)
    other = (event + 1 + rng.below(event_count - 1)) % event_count
    years = rng.below(3)
    gap = match rng.below(5) {
      0 => Span.exactly(years)
      1 | 2 => Span { first: years }
      else => Span { last: -years }
    }

    Clue { event, anchor: if at == 0 or rng.below(6) == 0 { none } else { other }, gap }
  })
}

// Returns the positions of the bits that are set.
pub fn members(mask: Int) -> List<Size> {
  var positions = List<Size>()
  for at in 0..16 {
    if ((mask >> at) & 1) == 1 { positions.push(at) }
  }

  positions
}

// Ties each event exactly to every other, which makes a huge number of loops that all add up.
pub fn thicket(event_count: Size) -> List<Clue> {
  var clues: List<Clue> = [dated(0, 1900)]
  for event in 0..event_count {
    for anchor in 0..event { clues.push(years_after(event, event - anchor, anchor)) }
  }

  clues
}

// Returns clues of every kind about a made-up life. The last `slip_count` are a few years out.
pub fn remembered(seed: u64, event_count: Size, clue_count: Size, slip_count: Size) -> List<Clue> {
  var rng = random.new(seed), clues = List<Clue>()
  truth = List.filled_by(event_count, _ => 1930 + rng.below(min(2 * event_count, 60)))
  for at in 0..clue_count {
    (event, other) = (rng.below(event_count), rng.below(event_count))
    anchor: Size? = if other == event or rng.below(4) == 0 { none } else { other }
    slip = if at < clue_count - slip_count { 0 } else { [-4, -3, -2, 2, 3, 4][rng.below(6)] }
    years = truth[event] - (anchor.map(known => truth[known]) else 0) + slip
    gap = match rng.below(6) {
      0 => Span.exactly(years)
      1 => Span { first: years - rng.below(3) }
      2 => Span { last: years + rng.below(3) }
      3 if anchor is not none and years > 0 => Span { first: 0 }
      3 if anchor is not none and years < 0 => Span { last: 0 }
      else => Span.between(years - rng.below(3), years + rng.below(3))
    }

    clues.push(Clue { event, anchor, gap })
  }

  rng.shuffle(edit clues)
  clues
}

pub data Drawn { event_count: Size, clues: List<Clue> }

// Few enough clues to try every set of them. With more events than that can tie together, they
// fall into several groups, whose events and clues are mixed up with each other's.
pub fn small_interview(seed: u64) -> Drawn {
  var rng = random.new(seed)
  event_count = 2 + rng.below(8)
  clues = match rng.below(3) {
    0 => random_clues(seed, event_count, 11)
    1 => remembered(seed, event_count, 11, rng.below(5))
    else => interleaved(random_clues(seed, 3, 5), remembered(seed, 3, 5, 2), edit rng)
  }

  Drawn { event_count: max(event_count, 6), clues }
}

// Gives the even events to one set of clues, and the odd events to the other.
fn interleaved(even: [Clue], odd: [Clue], edit rng: random.Rng) -> List<Clue> {
  var clues = even.map(clue => renumbered(clue, [4, 0, 2]))
  clues += odd.map(clue => renumbered(clue, [1, 5, 3]))
  rng.shuffle(edit clues)
  clues
}

pub fn renumbered(clue: Clue, numbers: [Size]) -> Clue {
  Clue { ..clue, event: numbers[clue.event], anchor: clue.anchor.map(at => numbers[at]) }
}

// Makes records of about a third of the clues, which fit together.
pub fn with_records(seed: u64, event_count: Size, take clues: List<Clue>) -> List<Clue> {
  var rng = random.new(~seed), records = List<Clue>()
  for edit clue in clues {
    clue.is_record = rng.below(3) == 0 and model.fit_together(event_count, records + [clue])
    if clue.is_record { records.push(clue) }
  }

  clues
}

// The same, without the remarks that those overrule.
pub fn documented(seed: u64, event_count: Size, clues: [Clue]) -> List<Clue> {
  mixed = with_records(seed, event_count, clues)
  records = mixed.filter(clue => clue.is_record)
  mixed.filter(clue => model.fit_together(event_count, records + [clue]))
}

// Returns the cutoffs for an interview in this year.
pub fn held_in(year: Int, event_count: Size) -> List<Clue> {
  List.filled_by(event_count, event => Clue.cutoff(event, year))
}

// Draws a year for the interview, close enough to one that a clue names to matter.
pub fn year_near(seed: u64, clues: [Clue]) -> Int {
  years = clues.filter(clue => clue.anchor is none).filter_map(clue => clue.gap.first)
  (years.max() else 0) + Int(seed / 7 % 4) - 1
}

// Ends the clues with cutoffs, and leaves out any that the interview's year and the records rule
// out.
pub fn with_year(seed: u64, event_count: Size, clues: [Clue]) -> List<Clue> {
  cutoffs = held_in(year_near(seed, clues), event_count)
  var records = copy cutoffs[..1]
  for clue in clues {
    if clue.is_record and model.fit_together(event_count, records + [clue]) { records.push(clue) }
  }

  clues.filter(clue => model.fit_together(event_count, records + [clue])) + cutoffs
}
