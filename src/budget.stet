// How much searching a group of linked events may have, and how its events share that.
import ./conflicts { Conflict }
import ./effort { Effort, Surcharges }

// The limits on each group's two searches, for its conflicts and then for its dates.
pub data Patience {
  // Only steps stop the search for conflicts.
  conflict_steps: Size = 20_000_000,
  dating_steps: Size = 1_000_000_000,
  // This is about six seconds, of which the conflicts that were found have already used some.
  dating_work: Size = 6_000_000_000,
}

// An event can have a quarter of the steps that are left, so that a hard one gets more than its
// share, and there are still some for the next hard one.
const step_share_divisor = 4

// An eighth of the work is saved in equal parts for the events that are still to come, so that hard
// events can't cost an easy one its date.
const work_reserve_divisor = 8

// What's left for dating a group's events, which take their turns in order.
pub unique type Budget { patience: Patience, event_count: Size, left: Effort }

// `rivals` are the conflicts that were `found`, without their records.
pub fn Budget.new(
  patience: Patience,
  event_count: Size,
  found: [Conflict],
  rivals: [Conflict],
) -> Budget {
  surcharges = Surcharges(rivals.size, total_size(rivals))
  var left = Effort(patience.dating_steps, patience.dating_work, surcharges)

  // Listing millions of conflicts takes seconds, which leaves less time for dating.
  left.count(:store_conflict, found.size)
  left.count(:store_clue, total_size(found))
  Budget { patience, event_count, left }
}

fn total_size(sets: [Conflict]) -> Int { sets.sum(conflict => conflict.clues.size) }

// Returns all that an event may use. It never has less than an equal share of the steps, even if
// that overdraws the budget.
pub fn Budget.lend(edit self, event: Size) -> Effort {
  steps = max(@left.steps_left / step_share_divisor, @patience.dating_steps / @event_count)
  saved_for_each = @patience.dating_work / work_reserve_divisor / @event_count
  events_to_come = @event_count - event - 1
  @left.split_off(steps, @left.work_left - saved_for_each * events_to_come)
}

pub fn Budget.take_back(edit self, take unused: Effort) { @left.add(unused) }
