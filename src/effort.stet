// What a search costs. Finding every conflict is NP-hard, so each search has a number of *steps*
// after which it gives up.
//
// Some steps take a hundred times as long as others, so a search can have a limit on its *work*
// too. That stands in for a clock, which would give other dates on a faster computer.

// The price of each chore. Work is roughly nanoseconds, which slow/tangles.py checks. Changing any
// price changes which events are too tangled to date.
pub table Chore  | steps: Int | work: Int {
  // Finding conflicts, and listing them.
  try_edge       | 1          | 1
  close_loop     | 1          | 1
  refit_clue     | 1          | 1
  store_clue     | 0          | 100
  store_conflict | 0          | 2000

  // Finding a reading.
  fill_draft     | 1          | 1
  scan_clue      | 0          | 1
  tally_clue     | 0          | 1
  keep_clue      | 0          | 3
  fetch_conflict | 0          | 3

  // Dating an event from readings.
  apply_clue     | 5          | 15
  copy_clue      | 0          | 2
  sort_version   | 0          | 12
  follow_link    | 0          | 20
  try_cutoff     | 0          | 60
  cite_clue      | 0          | 200

  // Finding a chain that sets one end of a range.
  seek_chain     | 20         | 20
  index_clue     | 0          | 60
  follow_edge    | 10         | 10
  retrace_edge   | 10         | 30
}

// The extra work of two chores, which slow down as the conflicts outgrow the processor's caches.
pub data Surcharges { fetch_conflict: Size = 0, tally_clue: Size = 0 }

// `entry_count` is the sum of the conflicts' sizes.
pub fn Surcharges.new(conflict_count: Size, entry_count: Int) -> Surcharges {
  Surcharges {
    fetch_conflict: (conflict_count / 1500).isqrt(),
    tally_clue: if entry_count < 250_000 { 0 } else { 1 },
  }
}

// What a search has left. One that's over its limit on work has less than none, and stops at its
// next step.
pub unique type Effort {
  pub readonly steps_left: Int,
  pub readonly work_left: Int,
  surcharges: Surcharges,
}

pub data TooTangled {}

pub fn Effort.new(
  steps: Size,
  work: Int = Int.max_value(),
  surcharges: Surcharges = Surcharges {},
) -> Effort {
  Effort { steps_left: steps, work_left: work, surcharges }
}

pub fn Effort.split_off(edit self, steps: Size, work: Int) -> Effort {
  @steps_left -= steps
  @work_left -= work
  Effort(steps, work, @surcharges)
}

pub fn Effort.add(edit self, take other: Effort) {
  @steps_left += other.steps_left
  @work_left += other.work_left
}

// Pays for a chore that takes steps, or gives up.
pub inline fn Effort.spend(edit self, chore: Chore, times: Size) {
  if @work_left < 0 or @steps_left < chore.steps * times { fail TooTangled {} }
  @count(chore, times)
}

// This never gives up, so a chore that takes no steps can be counted once its size is known.
pub inline fn Effort.count(edit self, chore: Chore, times: Size) {
  surcharge = match chore {
    :fetch_conflict => @surcharges.fetch_conflict
    :tally_clue => @surcharges.tally_clue
    else => 0
  }

  @steps_left -= chore.steps * times
  @work_left -= (chore.work + surcharge) * times
}
