import random
import ./model
import ./span { Span }
import ./samples {
  dated, earlier, held_in, random_clues, recorded, remembered, thicket, vague_clues, year_near,
  years_after,
}

fn all_conflicts(clues: [Clue]) -> List<Conflict> {
  findings = find(31, clues, Effort(100_000))
  if not findings.is_complete { panic("the search gave up") }
  findings.conflicts
}

test "a conflict has the clues that don't add up, and no bystanders" {
  clues = [dated(0, 1950), years_after(2, 1, 0), years_after(1, 3, 0), dated(1, 1955)]
  expect all_conflicts(clues) == [Conflict { clues: [0, 2, 3], fault: :misses_by(2) }]
}

test "a short conflict doesn't hide a longer one that shares a clue" {
  clues = [dated(0, 1950), dated(0, 1952), years_after(1, 3, 0), dated(1, 1955)]
  expect all_conflicts(clues).map(conflict => conflict.clues) == [[0, 1], [0, 2, 3]]
}

test "clues can conflict though none names a year" {
  expect all_conflicts([years_after(1, 3, 0), earlier(1, 0)])
    == [Conflict { clues: [0, 1], fault: :misses_by(3) }]
}

test "two events can share a year, but can't each be before the other" {
  expect all_conflicts([earlier(0, 1), years_after(1, 0, 0)]).is_empty()
  expect all_conflicts([earlier(0, 1), earlier(1, 0)])
    == [Conflict { clues: [0, 1], fault: :circular_order }]
}

test "many clues that agree don't slow the search for one that doesn't" {
  clues = thicket(30) + [years_after(30, 1, 29), years_after(30, 2, 29)]
  expect all_conflicts(clues).size == 1
}

test "a search that gives up says so, and keeps what it found" {
  findings = find(30, thicket(30) + [dated(29, 1800)], Effort(100_000))
  expect not findings.is_complete and not findings.conflicts.is_empty()
}

test "finds the same conflicts as trying every set of clues" (seed: u64) {
  event_count = 2 + Int(seed % 5)
  clues = random_clues(seed, event_count, 11)
  expected = model.sets_of(event_count, clues).conflicts
  expect all_conflicts(clues).map(conflict => conflict.clues).sorted() == expected.sorted()
}

fn adds_up_with_leeway(clues: [Clue], years: Int) -> Bool {
  loosened = Clue { ..clues[0], gap: clues[0].gap.plus(Span.between(-years, years)) }
  model.years_by(6, [loosened] + clues[1..]) is not none
}

test "a conflict misses by the fewest years that a clue would have to give" (seed: u64) {
  clues = random_clues(seed, 2 + Int(seed % 5), 11)
  for conflict in all_conflicts(clues) {
    involved = conflict.clues.map(at => clues[at])
    years = if conflict.fault is :misses_by(missed) { missed } else { 0 }
    expect adds_up_with_leeway(involved, years)
    if conflict.fault is :misses_by(_) { expect not adds_up_with_leeway(involved, years - 1) }
  }
}

// There are too many sets of these to try them all. But if a conflict was missed, some way of
// leaving out a clue from each one that was found still doesn't fit together.
test "in a longer interview, each conflict is real, and settling them all leaves none" (seed: u64) {
  var rng = random.new(seed)
  clues = remembered(seed, 16, 36, 5)
  findings = find(16, clues, Effort(20_000_000))
  expect findings.is_complete

  var found = findings.conflicts
  for _ in 0..5 {
    rng.shuffle(edit found)
    var left_out = List<Size>()
    for conflict in found {
      if conflict.clues.any(at => left_out.has(at)) { continue }
      mistaken = conflict.clues[rng.below(conflict.clues.size)]
      expect not model.fit_together(16, conflict.clues.map(at => clues[at]))
      expect model.fit_together(
        16,
        conflict.clues.filter(at => at != mistaken).map(at => clues[at]),
      )
      left_out.push(mistaken)
    }

    var rest = copy clues
    for at in left_out.sorted().reversed() { _ = rest.remove(at) }
    expect model.fit_together(16, rest)
  }
}

// Two remarks that disagree about an event which no other clue names.
fn quarrel(event: Size, anchor: Size, years_apart: Int) -> List<Clue> {
  [years_after(event, 2, anchor), years_after(event, 2 + years_apart, anchor)]
}

test "many clues that agree don't slow the search between two separate conflicts" {
  clues = thicket(29) + quarrel(29, 0, 3) + quarrel(30, 28, 3)
  expect all_conflicts(clues).size == 2
}

// The proofs let the search give up whenever it likes. It shouldn't, if there's little to find.
test "a few conflicts are all found, however many other clues tie them together" (seed: u64) {
  var rng = random.new(seed), expected = List<List<Size>>()
  event_count = 20 + rng.below(60)
  var clues = remembered(seed, event_count, (2 + rng.below(4)) * event_count, 0)
  for extra in 0..=rng.below(6) {
    expected.push([clues.size, clues.size + 1])
    clues += quarrel(event_count + extra, rng.below(event_count), 1 + rng.below(10))
  }

  findings = find(event_count + expected.size, clues, Effort(20_000_000))
  expect findings.is_complete
  in_years = findings.conflicts.filter(conflict => conflict.fault is :misses_by(_))
  expect in_years.map(conflict => conflict.clues) == expected

  // The drawn clues add up, but may put two events of one year each before the other.
  in_order = findings.conflicts.filter(conflict => conflict.fault is :circular_order)
  expect not in_order.any(
    found => model.fit_together(event_count, found.clues.map(at => clues[at]))
  )
}

test "the leads are those that leaving out each suspect in turn gives" (seed: u64) {
  var rng = random.new(seed)
  for clues in [random_clues(seed, 4, 8), vague_clues(seed, 5, 7), remembered(seed, 12, 30, 1)] {
    var suspects = List.filled_by(clues.size, at => Size(at))
    among = suspects.filter(_ => rng.below(8) > 0)
    rng.shuffle(edit suspects)
    expected = suspects.filter(
      suspect => model.fit_together(12, among.filter(at => at != suspect).map(at => clues[at]))
    )
    expect leads(12, clues, among, suspects) == expected
  }
}

test "a remark is overruled by years that don't add up, or by the order of events" {
  clues = [earlier(0, 1), years_after(2, 3, 0), dated(2, 1950), recorded(earlier(1, 0))]
    + [dated(3, 1900), dated(0, 1949), dated(2, 1950)].map(recorded)
  found = overruled(4, clues)
  expect found.size == 2 and found.get(0) == [3] and found.get(1) == [5, 6]
}

test "records clash, or overrule a remark, just if they must, and none is needless" (seed: u64) {
  var rng = random.new(seed)
  for drawn in [random_clues(seed, 4, 12), vague_clues(seed, 5, 12), remembered(seed, 12, 50, 5)] {
    for odds in 2..=4 {
      clues = drawn.map(clue => if rng.below(odds) == 0 { recorded(clue) } else { clue })
      check_overruled(clues)
      check_overruled(clues + held_in(year_near(seed, clues), 12))
    }
  }
}

test "a record isn't cited just for leading on from an event that's after the interview" {
  records = [years_after(1, 0, 0), years_after(2, 3, 1), years_after(3, 1, 2)].map(recorded)
  clues = [dated(0, 1984)] + records + held_in(1985, 4)
  expect overruled(4, clues).get(0) == [1, 2, 6]
}

fn check_overruled(clues: [Clue]) {
  records = clues.filter(clue => clue.is_record)
  found = overruled(12, clues) catch clash {
    cited = clash.records.map(at => clues[at])
    expect cited.all(clue => clue.is_record) and model.just_clash(12, cited)
    return
  }

  for at, clue in clues {
    expect found.has(at) != model.fit_together(12, records + [clue])
    cited = (found.get(at) else continue).map(record => clues[record])
    expect cited.all(record => record.is_record) and model.just_clash(12, cited + [clue])
  }
}
