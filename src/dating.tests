import random
import ./model { is_in }
import ./samples {
  Drawn, dated, documented, earlier, held_in, named, random_clues, recorded, remembered, renumbered,
  small_interview, thicket, vague_clues, with_year, years_after,
}
import ./span { Span, merged }

const hasty = Patience { conflict_steps: 100_000, dating_steps: 1_000_000 }

fn years_of(event_count: Size, clues: [Clue]) -> List<List<Span>> {
  date_events(named(event_count), clues).dates.map(date => date.years())
}

fn either(a: Int, b: Int) -> List<Span> { [Span.exactly(a), Span.exactly(b)] }

test "both sides of a conflict carry on to the events that depend on it" {
  expect years_of(3, [dated(0, 1952), years_after(1, 3, 0), dated(0, 1950)])
    == [either(1950, 1952), either(1953, 1955), []]
}

test "a date is only disputed if a conflict makes a difference to it" {
  dating = date_events(named(2), [dated(0, 1950), dated(0, 1952), earlier(0, 1), dated(1, 1960)])
  expect dating.dates[0] is :disputed(_)
  expect dating.dates[1] == :agreed(Version { years: Span.exactly(1960), support: [3] })
}

test "a memory isn't outvoted" {
  expect years_of(1, List.filled(5, dated(0, 1950)) + [dated(0, 1952)]) == [either(1950, 1952)]
}

test "any one of a conflict's clues may be the mistaken one" {
  expect years_of(2, [earlier(0, 1), dated(0, 1957), dated(1, 1955)])
    == [[Span { last: 1955 }, Span.exactly(1957)], [Span.exactly(1955), Span { first: 1957 }]]
}

test "a record is never the mistaken one, and is the only support if it's enough" {
  clues = [earlier(0, 1), dated(0, 1957), dated(1, 1955), recorded(dated(1, 1955))]
  dates = date_events(named(2), clues).dates
  expect dates[0].years() == [Span { last: 1955 }, Span.exactly(1957)]
  expect dates[1] == :agreed(Version { years: Span.exactly(1955), support: [3] })
}

test "remarks that would rule out a year don't, if the records keep them apart" {
  circle = [earlier(0, 1), earlier(1, 2), recorded(earlier(2, 0))]
  var clues = circle[..] + [Clue { event: 0, gap: Span { first: 1950 } }]
  expect date_events(named(5), clues).dates[1..3] is [:any_year(_), :undated(_)]

  // This is a longer way to give event 2 a first year.
  clues += [years_after(3, 0, 4), years_after(2, 0, 3), earlier(5, 4), earlier(4, 5)]
  clues.push(Clue { event: 5, gap: Span { first: 1900 } })
  expect date_events(named(6), clues).dates[2] is :any_year(_)
  check_against_every_set(6, clues)
}

test "forty conflicts around one birth are all worked out, though they have 2^40 readings" {
  var clues: List<Clue> = [dated(0, 1931)]
  for age in 1..=40 { clues += [years_after(age, age, 0), dated(age, 1930 + age)] }
  expect years_of(41, clues) == List.filled_by(41, age => merged(either(1930 + age, 1931 + age)))
}

test "a tangle gets no dates, and doesn't affect events that aren't tied to it" {
  dating = date_events(named(31), thicket(30) + [dated(29, 1800), dated(30, 1950)], hasty)
  expect not dating.has_every_conflict and dating.dates[..30].all(date => date is :tangled)
  expect dating.dates[30].years() == [Span.exactly(1950)]
}

test "an event that records put in one year has that year, even in a tangle" {
  records = [dated(3, 1903), years_after(5, 2, 3), Clue { event: 7, gap: Span.between(1900, 1909) }]
  dating = date_events(named(30), thicket(30) + [dated(29, 1800)] + records.map(recorded), hasty)
  expect not dating.has_every_conflict and dating.dates.count(date => date is :tangled) == 28
  expect dating.dates[5] is :agreed(version) and version.years == Span.exactly(1905)
}

test "an event with too many versions gets none of them" {
  var clues: List<Clue> = [dated(0, 1900)]
  for at in 0..30 {
    clues += [years_after(at + 1, 1, at), years_after(at + 1, 2, at)]
  }

  expect date_events(named(31), clues, hasty).dates[30] is :tangled

  // With ten conflicts in a row they're all found, and it's dating that runs out of steps.
  dating = date_events(named(11), clues[..21], Patience { dating_steps: 50_000 })
  expect dating.has_every_conflict and dating.dates[10] is :tangled
  expect dating.dates[2].years() == [Span.between(1902, 1904)]
}

test "hard events that use up a group's work leave some for an easy one that comes later" {
  var clues: List<Clue> = [dated(0, 1900), years_after(9, 5, 0)]
  for at in 0..8 {
    clues += [1, 2, 3].map(years => years_after(at + 1, years, at))
  }

  expect not date_events(named(10), clues).dates.has(:tangled)

  dates = date_events(named(10), clues, Patience { dating_work: 500_000 }).dates
  expect dates[2].years() == [Span.between(1902, 1906)] and dates[7..9] == [:tangled, :tangled]
  expect dates[9].years() == [Span.exactly(1905)]
}

// The model tries every life of three events, with every year and every order within a year. Since
// no clue reaches further than 2, no range ends beyond 6, and a life within 7 + 4 shows each year
// to 7.
const checked_years = 7
const tried_years = 11
const orders = [[0, 1, 2], [0, 2, 1], [1, 0, 2], [1, 2, 0], [2, 0, 1], [2, 1, 0]]

fn holds(clue: Clue, years: [Int], places: [Int]) -> Bool {
  anchor = clue.anchor else return is_in(clue.gap, years[clue.event])
  (can_precede, can_follow) = ((clue.gap.first else -99) < 0, (clue.gap.last else 99) > 0)
  follows = (years[clue.event], places[clue.event]) > (years[anchor], places[anchor])
  is_in(clue.gap, years[clue.event] - years[anchor])
    and (can_precede == can_follow or follows == can_follow)
}

// Returns each event and year from the lives that no other life beats by making more clues true.
fn model_years(clues: [Clue]) -> Set<(Int, Int)> {
  width = 2 * tried_years + 1
  var lives_by_truths = Map<Int, List<[Int; 3]>>()
  for number in 0..width.pow(3) {
    years = [
      number % width - tried_years,
      number / width % width - tried_years,
      number / width / width - tried_years,
    ]

    for places in orders {
      var truths = 0
      for clue in clues {
        truths = 2 * truths + if holds(clue, years, places) { 1 } else { 0 }
      }

      lives_by_truths.get_or_insert(truths, []).push(years)
    }
  }

  var allowed = Set<(Int, Int)>()
  for truths, lives in lives_by_truths {
    if lives_by_truths.any((other, _) => other != truths and (other & truths) == truths) {
      continue
    }

    for years in lives {
      for event, year in years { allowed.add((event, year)) }
    }
  }

  allowed
}

test "the years are those that trying every life gives" (seed: u64) {
  clues = random_clues(seed, 3, 8)
  allowed = model_years(clues)
  for event, date in date_events(named(3), clues).dates {
    for year in -checked_years..=checked_years {
      is_shown = date is :undated(_) or date.versions().any(version => is_in(version.years, year))
      expect is_shown == allowed.has((event, year))
    }
  }
}

test "conflicts, years and kinds of date are those that trying every set of clues gives" (
  seed: u64,
) {
  Drawn { event_count, clues } = small_interview(seed)
  check_against_every_set(event_count, clues)
}

test "an event is undated just if no reading rules out a year" (seed: u64) {
  for event_count in 2..=4 {
    check_against_every_set(4, vague_clues(seed, event_count, 7))
  }
}

test "with records too, all is as trying every set that keeps them gives" (seed: u64) {
  Drawn { event_count, clues } = small_interview(seed)
  check_against_every_set(event_count, documented(seed, event_count, clues))
  for vague_count in 3..=6 {
    check_against_every_set(6, documented(seed, 6, vague_clues(seed, vague_count, 10)))
  }
}

test "with the interview's year too, all is as trying every set gives" (seed: u64) {
  Drawn { event_count, clues } = small_interview(seed)
  for drawn in [
    clues,
    vague_clues(seed, 3, 7),
    vague_clues(seed, 6, 10),
    random_clues(seed, 4, 9),
  ] {
    for known in [drawn, documented(seed, event_count, drawn)] {
      check_against_every_set(event_count, with_year(seed, event_count, known))
    }
  }
}

test "a side that only rules out the interview's own year is found, among 2^40 readings" {
  var clues: List<Clue> = [dated(0, 1931), Clue { event: 41, anchor: 0, gap: Span { last: 55 } }]
  for age in 1..=40 { clues += [years_after(age, age, 0), dated(age, 1930 + age)] }
  clues += held_in(1985, 42)
  expect date_events(named(42), clues).dates[41] == :undated(Span { last: 1985 })

  date = date_events(named(42), clues + [years_after(40, 41, 0)]).dates[41]
  expect date is :any_year(sides) and sides.any(side => side.years == Span { last: 1984 })
}

// Any cutoffs come last, and the model takes the first for them all.
fn check_against_every_set(event_count: Size, clues: [Clue]) {
  cutoff = clues.count(clue => not clue.is_cutoff)
  all_years = clues.get(cutoff)?.gap else Span {}
  dating = date_events(named(event_count), clues)
  sets = model.sets_of(event_count, clues.first_items(cutoff + 1))
  expect dating.has_every_conflict
  expect dating.conflicts.map(conflict => conflict.clues.map(at => Size(min(at, cutoff)))).sorted()
    == sets.conflicts.sorted()
  for at, clue in clues {
    is_in_conflict = dating.conflicts.any(conflict => conflict.clues.has(at))
    expect clue.is_record or is_in_conflict == sets.readings.any(kept => not kept.has(at))
  }

  by_reading = sets.readings.map(kept => model.years_by_only(event_count, clues, kept))
  firm = sets.readings[0].filter(
    at => clues[at].is_record or not sets.conflicts.any(conflict => conflict.has(at))
  )
  undisputed = model.years_by_only(event_count, clues, firm)
  for event, date in dating.dates {
    (allowed, shown) = (by_reading.map(spans => spans[event]), date.years())
    years = model.telling_years(allowed + shown + [undisputed[event], all_years])
      .filter(year => is_in(all_years, year))
    possible = years.filter(year => allowed.any(span => is_in(span, year)))
    sides = date.versions().map(version => version.years)
    expect sides.all(side => allowed.has(side) or date is :agreed(_))
    expect (date is :undated(_)) == allowed.all(span => span == all_years)
    if possible == years {
      // It has no bar, but if any reading has a first year, or a last, then so has a side.
      expect shown.is_empty() and date is :any_year(_) | :undated(_)
      expect sides.all(side => side.first is none) == allowed.all(span => span.first is none)
      expect sides.all(side => side.last == all_years.last)
        == allowed.all(span => span.last == all_years.last)
      continue
    }

    expect years.filter(year => shown.any(span => is_in(span, year))) == possible
    expect (date is :agreed(_))
      == (years.filter(year => is_in(undisputed[event], year)) == possible)
  }
}

test "telling the clues in another order, or one of them twice, changes no years" (seed: u64) {
  clues = random_clues(seed, 5, 14)
  var retold = clues + [clues[0]], rng = random.new(seed)
  rng.shuffle(edit retold)
  expect years_of(5, retold) == years_of(5, clues)
}

test "each version's support gives its years, and needs every one of its clues" (seed: u64) {
  lifelike = remembered(seed, 12, 30, Size(seed % 3))
  plain = [random_clues(seed, 5, 12), lifelike, vague_clues(seed, 4, 8)]
  drawn = plain + plain.map(remarks => documented(seed, 12, remarks))
  for clues in drawn + drawn.map(known => with_year(seed, 12, known)) {
    on_record = model.years_by(12, clues.filter(clue => clue.is_record)) else panic("they add up")
    for event, date in date_events(named(12), clues).dates {
      for version in date.versions() {
        expect model.fit_together(12, version.support.map(at => clues[at]))
        expect model.years_by_only(12, clues, version.support)[event] == version.years
        expect version.support.all(at => clues[at].is_record) == (version.years == on_record[event])
        for place in 0..version.support.size {
          rest = version.support[..place] + version.support[place + 1..]
          expect model.years_by_only(12, clues, rest)[event] != version.years
        }
      }
    }
  }
}

test "support has no clue that only leads to the interview's year, if the others reach it" {
  (dated_event, other) = each((1, 2), (2, 1))
  since = Clue { event: dated_event, gap: Span { first: 1970 } }
  clues = [years_after(dated_event, 3, 0), since, years_after(other, 3, 0)] + held_in(1985, 3)
  expect date_events(named(3), clues).dates[0]
    == :agreed(Version { years: Span.between(1967, 1982), support: [0, 1, 3 + dated_event] })
}

// Returns the ways in which `hurried` fell short of `patient`, and checks that it says nothing
// else.
fn shortfalls(hurried: Dating, patient: Dating) -> List<Shortfall> {
  expect patient.has_every_conflict and not patient.dates.has(:tangled)
  expect hurried.conflicts.all(conflict => patient.conflicts.has(conflict))
  if hurried.has_every_conflict { expect hurried.conflicts == patient.conflicts }
  for event, date in hurried.dates { expect date is :tangled or date == patient.dates[event] }

  var found = List<Shortfall>()
  if hurried.conflicts != patient.conflicts { found.push(:missed_conflicts) }
  if hurried.dates.has(:tangled) and hurried.dates.any(date => date is :disputed(_)) {
    found.push(if hurried.has_every_conflict { :dated_some } else { :dated_other_groups })
  }

  found
}

type Shortfall = missed_conflicts | dated_some | dated_other_groups

// Cuts each search short at every stage, from before its first step to after its last.
fn shortfalls_at_any_patience(event_count: Size, clues: [Clue]) -> List<Shortfall> {
  patient = date_events(named(event_count), clues)
  var found = List<Shortfall>(), steps = 0
  while steps < 200_000 {
    for patience in [
      Patience { conflict_steps: steps },
      Patience { dating_steps: steps },
      Patience { dating_work: 2 * steps },
    ] {
      found += shortfalls(date_events(named(event_count), clues, patience), patient)
    }

    steps += 1 + steps / 2
  }

  found
}

// A small group of events, which is soon worked out, beside a larger one.
fn two_groups(seed: u64) -> List<Clue> {
  small = remembered(seed, 6, 10, 3).map(clue => renumbered(clue, [12, 13, 14, 15, 16, 17]))
  remembered(seed, 12, 24, 4) + small
}

test "a search that runs out of steps gives each event its exact date or none" (seed: u64) {
  Drawn { event_count, clues } = small_interview(seed)
  _ = shortfalls_at_any_patience(event_count, clues)
  _ = shortfalls_at_any_patience(18, two_groups(seed))
  _ = shortfalls_at_any_patience(4, vague_clues(seed, 4, 8))
  _ = shortfalls_at_any_patience(event_count, documented(seed, event_count, clues))
  _ = shortfalls_at_any_patience(5, documented(seed, 5, vague_clues(seed, 5, 10)))
  _ = shortfalls_at_any_patience(5, with_year(seed, 5, vague_clues(seed, 5, 10)))
}

test "the drawn interviews do run out of steps part of the way through, in each search" {
  var found = List<Shortfall>()
  for seed in 0..10 {
    found += shortfalls_at_any_patience(18, two_groups(u64(seed)))
  }

  expect Shortfall.all.all(shortfall => found.has(shortfall))
}

// Returns all that's said of each event, with the clues themselves in place of their positions.
fn findings_by_name(
  names: [Text],
  clues: [Clue],
  patience: Patience,
) -> (Map<Text, Text>, Set<List<Text>>, Bool) {
  dating = date_events(names, clues, patience)
  wordings = clues.map(
    clue => "{names[clue.event]} {clue.anchor.map(at => names[at][..]) else ""} {clue.gap}"
  )
  var dates = Map<Text, Text>()
  for event, date in dating.dates {
    support = date.versions().map(version => version.support.map(at => wordings[at]))
    dates[names[event]] = "{date is :tangled} {date.years()} {support}"
  }

  found = dating.conflicts.map(conflict => conflict.clues.map(at => wordings[at]).sorted())
  (dates, Set.of(found), dating.has_every_conflict)
}

test "the order of telling and of declaring changes nothing, even if a search gives up" (
  seed: u64,
) {
  (names, remarks) = (named(18), two_groups(seed))

  // Some remarks say just what a record does.
  known = documented(seed, 18, remarks + remarks[..4])
  clues = each(remarks, known, with_year(seed, 18, known))
  var rng = random.new(seed), numbers = List.filled_by(18, event => Size(event))
  rng.shuffle(edit numbers)
  var redeclared = copy names, retold = clues.map(clue => renumbered(clue, numbers))
  for event, number in numbers { redeclared[number] = names[event] }
  rng.shuffle(edit retold)

  for steps in [30, 100, 300, 1000, 3000, 10_000, 1_000_000] {
    for patience in [
      Patience { conflict_steps: steps },
      Patience { dating_steps: 10 * steps },
      Patience { dating_work: 30 * steps },
    ] {
      expect findings_by_name(redeclared, retold, patience)
        == findings_by_name(names, clues, patience)
    }
  }
}
