// Clears the remarks that aren't in doubt. A set of remarks that clash isn't a conflict if fewer of
// them already clash, given the records.
import ./clue { Clue, are_within }
import ./conflicts { Conflict, Findings, is_real }
import ./effort { Effort, TooTangled }
import ./loops

pub fn find_conflicts(event_count: Size, clues: [Clue], steps: Size) -> Findings {
  proved require are_within(clues, event_count)
  claim every conflict in result.conflicts { is_real(conflict, clues, event_count) }

  found = conflicts.find(event_count, clues, Effort(steps))
  if found.is_complete or not clues.any(clue => clue.is_record) { return found }
  smallest = pared_down(found.conflicts, event_count, clues, Effort(steps))
  Findings { conflicts: smallest, is_complete: false }
}

// A search that gave up may not have reached the smaller sets, so this looks inside those that it
// found, by leaving out each remark in turn. It does the first, and as many more as effort allows.
fn pared_down(
  found: [Conflict],
  event_count: Size,
  clues: [Clue],
  take effort: Effort,
) -> List<Conflict> {
  proved require are_within(clues, event_count)
  proved require every conflict in found { is_real(conflict, clues, event_count) }
  claim every conflict in result { is_real(conflict, clues, event_count) }

  orders = clues.map(clue => clue.as_order())
  var in_years = loops.fit_records(event_count, clues) catch _ { panic("the records add up") }
  var in_order = loops.fit_records(event_count, orders) catch _ {
    panic("the records are in order")
  }

  var pared = Set<Conflict>()
  for whole in found {
    var least = copy whole
    for spared in whole.clues {
      if clues[spared].is_record or not least.clues.has(spared) { continue }
      rest = least.clues.filter(at => at != spared and not clues[at].is_record)
      if in_years.loop_with(rest, clues, event_count) is some(smaller) {
        least = Conflict { clues: smaller.clues, fault: :misses_by(smaller.years) }
      } else if in_order.loop_with(rest, orders, event_count) is some(smaller) {
        least = Conflict { clues: smaller.clues, fault: :circular_order }
      }
    }

    pared.add(least)
    effort.spend(whole.clues.size * clues.size) catch TooTangled(_) { break }
  }

  pared.keys()
}
