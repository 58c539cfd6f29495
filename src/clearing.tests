import ./model
import ./samples {
  dated, documented, held_in, recorded, remembered, thicket, vague_clues, with_year, years_after,
}

test "a search that gives up shows a conflict if it found any, with no remark to spare" (
  seed: u64,
) {
  for drawn in [remembered(seed, 8, 24, 5), vague_clues(seed, 5, 14)] {
    clues = documented(seed, 8, drawn)
    for steps in [10, 30, 100, 300] {
      check_pared(clues, steps)
      check_pared(with_year(seed, 8, clues), steps)
    }
  }
}

fn check_pared(clues: [Clue], steps: Size) {
  found = find_conflicts(8, clues, steps)
  expect found.conflicts.is_empty() == conflicts.find(8, clues, Effort(steps)).conflicts.is_empty()

  records = clues.filter(clue => clue.is_record)
  for conflict in found.conflicts {
    involved = conflict.clues.map(at => clues[at])
    expect model.just_clash(8, involved)
    expect (conflict.fault is :circular_order) == (model.years_by(8, involved) is not none)
    remarks = involved.filter(clue => not clue.is_record)
    for at in 0..remarks.size {
      expect model.fit_together(8, records + remarks[..at] + remarks[at + 1..])
    }
  }
}

test "half a million sets are compared without trying each pair" {
  var sets = List<Conflict>()
  for later in 0..1000 {
    for first in 0..later {
      sets.push(Conflict { clues: [first, later], fault: :circular_order })
    }
  }

  sets.push(Conflict { clues: [1, 500, 999], fault: :circular_order })
  expect smallest(sets) == List.filled_by(sets.size - 1, at => Size(at))
}

test "in a tangle, a record clears the remark that says the same" {
  clues = thicket(30) + [dated(29, 1800), recorded(dated(0, 1900))]
  found = find_conflicts(30, clues, 100_000)
  expect not found.is_complete and not found.conflicts.is_empty()
  expect not found.conflicts.any(conflict => conflict.clues.has(0))
}

test "a record that leads on past the interview is in no conflict, wherever the search gives up" {
  clues = [dated(0, 1984), years_after(1, 3, 0), recorded(years_after(2, 1, 1))] + held_in(1985, 3)
  found = find_conflicts(3, clues, each(0..60))
  expect found.conflicts.all(
    conflict => conflict == Conflict { clues: [0, 1, 4], fault: :misses_by(2) }
  )
  if found.is_complete { expect found.conflicts.size == 1 }
}
