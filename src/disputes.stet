// Gathers conflicts that share a remark, so that a reader sees all sides of a question at once.
// The screens and README.md call a Dispute a "conflict", and each Conflict within it a "set".
import graph { UnionFind }
import ./conflicts { Conflict }

// `remarks` and `records` have the clues of all of the conflicts, each in the file's order.
pub data Dispute { remarks: List<Size>, records: List<Size>, conflicts: List<Conflict> }

pub spec fn lists_all_sides(dispute: Dispute) -> Bool {
  (every conflict in dispute.conflicts {
    every clue in conflict.clues { dispute.remarks.has(clue) or dispute.records.has(clue) }
  })
    and every clue in dispute.remarks + dispute.records {
      any conflict in dispute.conflicts { conflict.clues.has(clue) }
    }
}

// Any clues after the first `remark_count` are records.
pub fn gather(conflicts: [Conflict], remark_count: Size) -> List<Dispute> {
  // Every conflict is in a dispute that lists all of its remarks, and nothing is made up.
  claim every conflict in conflicts {
    any dispute in result { dispute.conflicts.has(conflict) }
  }

  claim every dispute in result {
    lists_all_sides(dispute) and every conflict in dispute.conflicts { conflicts.has(conflict) }
  }

  claim every dispute in result {
    every record in dispute.records { record >= remark_count }
  }

  var overlaps = UnionFind.new(), by_root = Map<Size, List<Conflict>>()
  for conflict in conflicts {
    for clue in conflict.clues {
      if clue < remark_count { _ = overlaps.union(conflict.clues[0], clue) }
    }
  }

  for done, conflict in conflicts {
    invariant every earlier in conflicts[..done] {
      any _, group in by_root { group.has(earlier) }
    }

    invariant every _, group in by_root {
      every member in group { conflicts.has(member) }
    }

    by_root.get_or_insert(overlaps.find(conflict.clues[0]), []).push(conflict)
  }

  by_root
    .map((_, group) => dispute_of(group, remark_count))
    .sorted_by(dispute => dispute.remarks[0])
}

fn dispute_of(conflicts: [Conflict], remark_count: Size) -> Dispute {
  claim result.conflicts == conflicts and lists_all_sides(result)
  claim every record in result.records { record >= remark_count }

  clues = Set.of(conflicts.flat_map(conflict => conflict.clues)).keys().sorted()
  remarks = clues.filter(clue => clue < remark_count)
  records = clues.filter(clue => clue >= remark_count)
  prove every conflict in conflicts {
    every clue in conflict.clues { clues.has(clue) }
  }

  prove every clue in clues { remarks.has(clue) or records.has(clue) }
  prove every clue in remarks + records { clues.has(clue) }
  Dispute { remarks, records, conflicts }
}
