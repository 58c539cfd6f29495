// Gathers conflicts that share a clue, so that a reader sees all sides of a question at once.
import graph { UnionFind }
import ./conflicts { Conflict }

// `remarks` has the clues of all of the conflicts, in the order that they were told.
pub data Dispute { remarks: List<Size>, conflicts: List<Conflict> }

pub spec fn lists_all_sides(dispute: Dispute) -> Bool {
  (every conflict in dispute.conflicts {
    every clue in conflict.clues { dispute.remarks.has(clue) }
  })
    and every clue in dispute.remarks {
      any conflict in dispute.conflicts { conflict.clues.has(clue) }
    }
}

pub fn gather(conflicts: [Conflict]) -> List<Dispute> {
  // Every conflict is in a dispute that lists all of its remarks, and nothing is made up.
  claim every conflict in conflicts {
    any dispute in result { dispute.conflicts.has(conflict) }
  }

  claim every dispute in result {
    lists_all_sides(dispute) and every conflict in dispute.conflicts { conflicts.has(conflict) }
  }

  var overlaps = UnionFind.new(), by_root = Map<Size, List<Conflict>>()
  for conflict in conflicts {
    for clue in conflict.clues { _ = overlaps.union(conflict.clues[0], clue) }
  }

  for done, conflict in conflicts {
    invariant every earlier in conflicts[..done] {
      any _, group in by_root { group.has(earlier) }
    }

    invariant every _, group in by_root {
      every member in group { conflicts.has(member) }
    }

    by_root.get_or_insert(overlaps.find(conflict.clues[0]), []).push(conflict)
  }

  by_root.map((_, group) => dispute_of(group)).sorted_by(dispute => dispute.remarks[0])
}

fn dispute_of(conflicts: [Conflict]) -> Dispute {
  claim result.conflicts == conflicts and lists_all_sides(result)

  remarks = Set.of(conflicts.flat_map(conflict => conflict.clues))
  Dispute { remarks: remarks.keys().sorted(), conflicts }
}
