// Finding every conflict is NP-hard, so each search has a number of steps after which it gives up.

pub unique type Effort { pub readonly steps_left: Size }

pub data TooTangled {}

pub fn Effort.new(steps: Size) -> Effort { Effort { steps_left: steps } }

pub fn Effort.spend(edit self, steps: Size) {
  @steps_left = Size.of(@steps_left - steps) else fail TooTangled {}
}
