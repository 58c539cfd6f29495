// Finding every conflict is NP-hard, so each search has a number of steps after which it gives up.
//
// Some steps take a hundred times as long as others, so a search can have a limit on its *work*
// too. That stands in for a clock, which would give other dates on a faster computer.

// A search that's over its limit on work has less than none left, and stops at its next step.
pub unique type Effort { pub readonly steps_left: Size, pub readonly work_left: Int }

pub data TooTangled {}

// The work of each chore, in roughly the nanoseconds that it takes. slow/tangles.py checks these.
pub table Chore  | work: Int {
  step           | 1
  scan_clue      | 1
  copy_clue      | 2
  keep_clue      | 3
  apply_clue     | 10
  sort_version   | 12
  follow_link    | 20
  index_clue     | 60
  store_clue     | 100
  cite_clue      | 200
  store_conflict | 2000
}

pub fn Effort.new(steps: Size, work: Int = Int.max_value()) -> Effort {
  Effort { steps_left: steps, work_left: work }
}

pub fn Effort.spend(edit self, steps: Size) {
  if @work_left < 0 { fail TooTangled {} }
  @steps_left = Size.of(@steps_left - steps) else fail TooTangled {}
  @count(:step, steps)
}

// This never gives up, so that a chore can be counted once it's known how large it was.
pub fn Effort.count(edit self, chore: Chore, times: Int) { @work_left -= chore.work * times }
