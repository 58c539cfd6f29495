// Where the reader is in a story, and the ways to move. This module knows nothing about the screen.
import ./story { Order, Stop, Story, has_years }

pub type App {
  // The state is copied for each key, so the story is shared.
  pub readonly story: Frozen<Story>,
  pub readonly order: Order = :told,
  pub readonly position: Size = 0,
}
  claim @position < @story.value.stops(@order).size

// Returns none if there's nothing to read.
pub fn App.open(take opened: Story) -> App? {
  if opened.interview.passages.is_empty() { none } else { App { story: Frozen.of(opened) } }
}

pub fn App.stops(self) -> [Stop] { @story.value.stops(@order) }

pub fn App.stop(self) -> Stop { @stops()[@position] }

pub fn App.go_to_position(edit self, position: Size) {
  require position < @stops().size

  @position = position
}

pub fn App.go_to(edit self, stop: Stop) {
  @position = @stops().find(stop) else panic("every stop is in both orders")
}

pub fn App.go_to_passage(edit self, passage: Size) {
  @go_to(Stop { passage, event: @story.interview.passages[passage].events.first() })
}

pub fn App.go_to_remark(edit self, at: Size) {
  remark = @story.interview.remarks[at]
  @go_to(Stop { passage: remark.passage, event: remark.clue.event })
}

// Changes the order, and stays on the same words.
pub fn App.switch_order(edit self) {
  claim @order != old @order and @stop() == (old self).stop()

  stop = @stop()
  @order = if @order is :told { :lived } else { :told }
  @go_to(stop)
}

pub type Direction = forward | backward

// Goes to another telling of the current event, if there is one.
pub fn App.go_to_return(edit self, direction: Direction) {
  claim identical(self, App { ..old self, position: @position })

  // It stays with the episode, and passes over no return to it. So pressing on visits them all.
  claim @stop().event == (old self).stop().event
  claim every at, stop in @stops() {
    if stop.event is not none and stop.event == @stop().event {
      not is_passed(at, old @position, @position, direction)
    }
  }

  event = @stop().event else return
  @position = @seek(direction, stop => stop.event == event) else return
}

pub fn App.go_to_undated(edit self) {
  claim identical(self, App { ..old self, position: @position })

  // If any stop is undated, it goes to one, and passes over none.
  claim every at, stop in @stops() {
    if not has_years(stop, @story.dates) {
      not has_years(@stop(), @story.dates) and not is_passed(at, old @position, @position, :forward)
    }
  }

  @position = @seek(:forward, stop => not @story.value.is_dated(stop)) else return
}

// Whether going from one position to another passes `at`. Going to the same one is a full circle.
spec fn is_passed(at: Int, from: Int, to: Int, direction: Direction) -> Bool {
  (start, end) = if direction is :forward { (from, to) } else { (to, from) }
  if start < end { start < at < end } else { at > start or at < end }
}

// Returns the position of the nearest other stop that's wanted, going around at either end.
fn App.seek(self, direction: Direction, is_wanted: fn(Stop) -> Bool) -> Size? {
  claim if result is some(found) { found < @stops().size and is_wanted(@stops()[found]) }
  claim every at, stop in @stops() {
    if is_passed(at, @position, result else @position, direction) { not is_wanted(stop) }
  }

  stops = @stops()
  for distance in 1..stops.size {
    invariant every at, stop in stops {
      ahead = if direction is :forward { at - @position } else { @position - at }
      if 0 < ahead < distance or 0 < ahead + stops.size < distance { not is_wanted(stop) }
    }

    offset = if direction is :forward { distance } else { stops.size - distance }
    position = (@position + offset) % stops.size
    prove position == @position + offset or position == @position + offset - stops.size
    if is_wanted(stops[position]) { return position }
  }

  none
}
