import ./model
import ./samples { dated, documented, recorded, remembered, thicket, vague_clues }

test "a search that gives up shows a conflict if it found any, with no remark to spare" (
  seed: u64,
) {
  for drawn in [remembered(seed, 8, 24, 5), vague_clues(seed, 5, 14)] {
    clues = documented(seed, 8, drawn)
    records = clues.filter(clue => clue.is_record)
    for steps in [10, 30, 100, 300] {
      found = find_conflicts(8, clues, steps)
      if found.is_complete { continue }
      expect found.conflicts.is_empty()
        == conflicts.find(8, clues, Effort(steps)).conflicts.is_empty()
      for conflict in found.conflicts {
        involved = conflict.clues.map(at => clues[at])
        expect model.just_clash(8, involved)
        remarks = involved.filter(clue => not clue.is_record)
        for at in 0..remarks.size {
          expect model.fit_together(8, records + remarks[..at] + remarks[at + 1..])
        }
      }
    }
  }
}

test "in a tangle, a record clears the remark that says the same" {
  clues = thicket(30) + [dated(29, 1800), recorded(dated(0, 1900))]
  found = find_conflicts(30, clues, 100_000)
  expect not found.is_complete and not found.conflicts.is_empty()
  expect not found.conflicts.any(conflict => conflict.clues.has(0))
}
