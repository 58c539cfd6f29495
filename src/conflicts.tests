import ./samples { dated, earlier, members, random_clues, thicket, years_after }

fn all_conflicts(clues: [Clue]) -> List<Conflict> {
  findings = find(31, clues, Effort(100_000))
  if not findings.is_complete { panic("the search gave up") }
  findings.conflicts
}

test "a conflict has the clues that don't add up, and no bystanders" {
  clues = [dated(0, 1950), years_after(2, 1, 0), years_after(1, 3, 0), dated(1, 1955)]
  expect all_conflicts(clues) == [Conflict { clues: [0, 2, 3], fault: :misses_by(2) }]
}

test "a short conflict doesn't hide a longer one that shares a clue" {
  clues = [dated(0, 1950), dated(0, 1952), years_after(1, 3, 0), dated(1, 1955)]
  expect all_conflicts(clues).map(conflict => conflict.clues) == [[0, 1], [0, 2, 3]]
}

test "clues can conflict though none names a year" {
  expect all_conflicts([years_after(1, 3, 0), earlier(1, 0)])
    == [Conflict { clues: [0, 1], fault: :misses_by(3) }]
}

test "two events can share a year, but can't each be before the other" {
  expect all_conflicts([earlier(0, 1), years_after(1, 0, 0)]).is_empty()
  expect all_conflicts([earlier(0, 1), earlier(1, 0)])
    == [Conflict { clues: [0, 1], fault: :circular_order }]
}

test "many clues that agree don't slow the search for one that doesn't" {
  clues = thicket(30) + [years_after(30, 1, 29), years_after(30, 2, 29)]
  expect all_conflicts(clues).size == 1
}

test "a search that gives up says so, and keeps what it found" {
  findings = find(30, thicket(30) + [dated(29, 1800)], Effort(100_000))
  expect not findings.is_complete and not findings.conflicts.is_empty()
}

// The Floyd-Warshall test, which has nothing in common with the search.
fn add_up(event_count: Size, clues: [Clue]) -> Bool {
  size = event_count + 1
  var most = List.filled(size * size, 1_000_000)
  for clue in clues {
    (a, b) = (clue.anchor else event_count, clue.event)
    if clue.gap.last is some(last) { most[a * size + b] = min(most[a * size + b], last) }
    if clue.gap.first is some(first) { most[b * size + a] = min(most[b * size + a], -first) }
  }

  for via in 0..size {
    for a in 0..size {
      for b in 0..size {
        most[a * size + b] = min(most[a * size + b], most[a * size + via] + most[via * size + b])
      }

      if most[a * size + a] < 0 { return false }
    }
  }

  true
}

test "finds the same conflicts as trying every set of clues" (seed: u64) {
  event_count = 2 + Int(seed % 5)
  clues = random_clues(seed, event_count, 11)
  agrees = List.filled_by(1 << clues.size, mask => {
    chosen = members(mask).map(at => clues[at])
    add_up(event_count, chosen) and add_up(event_count, chosen.map(clue => clue.as_order()))
  })

  var expected = List<List<Size>>()
  for mask, is_agreed in agrees {
    if not is_agreed and members(mask).all(at => agrees[mask - (1 << at)]) {
      expected.push(members(mask))
    }
  }

  expect all_conflicts(clues).map(conflict => conflict.clues).sorted() == expected.sorted()
}
