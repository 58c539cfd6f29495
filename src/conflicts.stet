// Finds the memories that can't all be right.
import ./clue { Clue, are_within }
import ./effort { Effort, TooTangled }
import ./loops { Loops }

pub type Fault =
  | misses_by(Int)  // The years are this far from adding up.
  | circular_order  // The years add up, but an event would come before itself.

// Clues that can't all be true, though they can if any one is left out. Their positions are sorted.
pub data Conflict { clues: List<Size>, fault: Fault }
  where clues.size >= 2 and every at in 1..clues.size { clues[at - 1] < clues[at] }

// `is_complete` is false if the effort ran out, so that there may be more conflicts.
pub data Findings { conflicts: List<Conflict>, is_complete: Bool }

// Returns the conflicts, with those that have the fewest clues first.
pub fn find(event_count: Size, clues: [Clue], take effort: Effort) -> Findings {
  proved require are_within(clues, event_count)

  var in_years = Loops(), in_order = Loops()
  is_complete = {
    loops.find(event_count, clues, edit in_years, edit effort)
    loops.find(event_count, clues.map(clue => clue.as_order()), edit in_order, edit effort)
    true
  } catch TooTangled(_) {
    false
  }

  in_order.retain((members, _) => not in_years.has(members))
  var conflicts =
    in_years.map((members, years) => Conflict { clues: members, fault: :misses_by(years) })
  conflicts += in_order.map((members, _) => Conflict { clues: members, fault: :circular_order })
  conflicts.sort_by(conflict => (conflict.clues.size, conflict.clues[..]))
  Findings { conflicts, is_complete }
}
