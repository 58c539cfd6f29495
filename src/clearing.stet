// Clears the remarks that aren't in doubt. A set of remarks that clash isn't a conflict if fewer of
// them already clash, given the records.
import ./clue { Clue, are_within }
import ./conflicts { Conflict, Findings, is_real }
import ./effort { Effort, TooTangled }
import ./loops

pub fn find_conflicts(event_count: Size, clues: [Clue], steps: Size) -> Findings {
  proved require are_within(clues, event_count)
  claim every conflict in result.conflicts { is_real(conflict, clues, event_count) }

  found = conflicts.find(event_count, clues, Effort(steps))
  if not clues.any(clue => clue.is_record) { return found }
  if not found.is_complete {
    pared = pared_down(found.conflicts, event_count, clues, Effort(steps))
    return Findings { conflicts: pared, is_complete: false }
  }

  remarks = found.conflicts.map(conflict => conflict.without_records(clues))
  in_doubt = smallest(remarks).map(at => found.conflicts[at])

  // A record is a bystander if it only leads from one event that's after the interview to another.
  shown = in_doubt.map(conflict => with_cutoffs_alike(conflict, clues))
  Findings { conflicts: smallest(shown).map(at => in_doubt[at]), is_complete: true }
}

// Gives every cutoff the same position, which is past the last clue.
fn with_cutoffs_alike(conflict: Conflict, clues: [Clue]) -> Conflict {
  others = conflict.clues.filter(at => not clues[at].is_cutoff)
  if others.size == conflict.clues.size { return conflict }
  Conflict { ..conflict, clues: others + [clues.size] }
}

// Positions of sets. Each of `wholes` has the first `depth` clues of each of `parts`.
data Comparison { parts: List<Size>, wholes: List<Size>, depth: Size }

// Returns the positions of the sets that have no smaller one within them. There can be too many to
// compare in pairs, so those that begin alike are compared together.
fn smallest(sets: [Conflict]) -> List<Size> {
  positions = List.filled_by(sets.size, at => Size(at))
  var has_smaller = List.filled(sets.size, false)
  var waiting: List<Comparison> = [Comparison { parts: positions, wholes: positions, depth: 0 }]
  while waiting.pop() is some(Comparison { parts, wholes, depth }) {
    for next, alike in parts.group_by(at => sets[at].clues.get(depth)) {
      if next is some(clue) {
        rest = wholes.filter(at => not has_smaller[at] and sets[at].has(clue))
        if rest.is_empty() { continue }
        waiting.push(Comparison { parts: alike, wholes: rest, depth: depth + 1 })
      } else {
        for at in wholes {
          if sets[at].clues.size > depth { has_smaller[at] = true }
        }
      }
    }
  }

  positions.filter(at => not has_smaller[at])
}

// A search that gave up may not have reached the smaller sets, so this looks inside those that it
// found, by leaving out each remark in turn. It does the first, and as many more as effort allows.
fn pared_down(
  found: [Conflict],
  event_count: Size,
  clues: [Clue],
  take effort: Effort,
) -> List<Conflict> {
  proved require are_within(clues, event_count)
  proved require every conflict in found { is_real(conflict, clues, event_count) }
  claim every conflict in result { is_real(conflict, clues, event_count) }

  orders = clues.map(clue => clue.as_order())
  var in_years = loops.fit_records(event_count, clues) catch _ { panic("the records add up") }
  var in_order = loops.fit_records(event_count, orders) catch _ {
    panic("the records are in order")
  }

  var pared = Set<Conflict>()
  for whole in found {
    var least = copy whole

    // A cutoff can't be left out, but trying to finds the loop afresh, with no bystander.
    for spared in whole.clues.filter(at => clues[at].is_cutoff or not clues[at].is_record) {
      if not least.clues.has(spared) { continue }
      rest = least.clues.filter(at => at != spared and not clues[at].is_record)
      if in_years.loop_with(rest, clues, event_count) is some(smaller) {
        least = Conflict { clues: smaller.clues, fault: :misses_by(smaller.years) }
      } else if in_order.loop_with(rest, orders, event_count) is some(smaller) {
        least = Conflict { clues: smaller.clues, fault: :circular_order }
      }
    }

    pared.add(least)
    effort.spend(whole.clues.size * clues.size) catch TooTangled(_) { break }
  }

  pared.keys()
}
