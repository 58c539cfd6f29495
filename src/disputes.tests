import random

test "conflicts are joined through any remark that they share" {
  sets: List<List<Size>> = [[5, 6], [1, 2], [0, 4], [2, 5]]
  found = gather(sets.map(clues => Conflict { clues, fault: :circular_order }), 7)
  expect found.map(dispute => dispute.remarks) == [[0, 4], [1, 2, 5, 6]]
}

test "conflicts that only share a record stay apart, and each lists it" {
  sets: List<List<Size>> = [[0, 1, 6], [2, 3, 6], [3, 4, 5]]
  found = gather(sets.map(clues => Conflict { clues, fault: :circular_order }), 5)
  expect found.map(dispute => dispute.remarks) == [[0, 1], [2, 3, 4]]
  expect found.map(dispute => dispute.records) == [[6], [5, 6]]
}

// Returns the clues that a run of overlapping conflicts leads to from this one, in order.
fn clues_tied_to(start: Size, conflicts: [Conflict]) -> List<Size> {
  var tied: List<Size> = [start]
  for _ in conflicts {
    for conflict in conflicts {
      if conflict.clues.any(clue => tied.has(clue)) {
        for clue in conflict.clues { tied.push_unique(clue) }
      }
    }
  }

  tied.sorted()
}

test "each conflict is in one dispute, with all that overlap it and no others" (seed: u64) {
  var rng = random.new(seed), clues = List.filled_by(2 + rng.below(30), at => Size(at))
  var conflicts = List<Conflict>()
  for years in 1..=rng.below(12) {
    rng.shuffle(edit clues)
    conflicts.push(Conflict {
      clues: clues.first_items(2 + rng.below(2)).sorted(),
      fault: :misses_by(years),
    })
  }

  expected = Set.of(conflicts.map(conflict => clues_tied_to(conflict.clues[0], conflicts)))
  found = gather(conflicts, clues.size)
  expect found.map(dispute => dispute.remarks) == expected.keys().sorted()
  for dispute in found {
    expect dispute.conflicts == conflicts.filter(conflict => dispute.remarks.has(conflict.clues[0]))
  }
}
