// Gathers conflicts that share a clue, so that a reader sees all sides of a question at once.
import graph { UnionFind }
import ./conflicts { Conflict }

// `remarks` has the clues of all of the conflicts, in the order that they were told.
pub data Dispute { remarks: List<Size>, conflicts: List<Conflict> }

pub fn gather(conflicts: [Conflict]) -> List<Dispute> {
  var overlaps = UnionFind.new(), by_root = Map<Size, List<Conflict>>()
  for conflict in conflicts {
    for clue in conflict.clues { _ = overlaps.union(conflict.clues[0], clue) }
  }

  for conflict in conflicts {
    by_root.get_or_insert(overlaps.find(conflict.clues[0]), []).push(conflict)
  }

  by_root.map((_, group) => dispute_of(group)).sorted_by(dispute => dispute.remarks[0])
}

fn dispute_of(conflicts: [Conflict]) -> Dispute {
  remarks = Set.of(conflicts.flat_map(conflict => conflict.clues))
  Dispute { remarks: remarks.keys().sorted(), conflicts }
}
