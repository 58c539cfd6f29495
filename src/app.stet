// Where the reader is in a story, and the ways to move. This module knows nothing about the screen.
import ./story { Order, Stop, Story }

pub type App {
  // The state is copied for each key, so the story is shared.
  pub readonly story: Frozen<Story>,
  pub readonly order: Order = :told,
  pub readonly position: Size = 0,
}

// Returns none if there's nothing to read.
pub fn App.open(take opened: Story) -> App? {
  if opened.interview.passages.is_empty() { none } else { App { story: Frozen.of(opened) } }
}

pub fn App.stops(self) -> [Stop] { @story.value.stops(@order) }

pub fn App.stop(self) -> Stop { @stops()[@position] }

// Moves through the current order, as far as its first or last stop.
pub fn App.step(edit self, stops: Int) {
  @position = (@position + stops).clamp(0, @stops().size - 1)
}

pub fn App.go_to(edit self, stop: Stop) {
  @position = @stops().find(stop) else panic("every stop is in both orders")
}

pub fn App.go_to_passage(edit self, passage: Size) {
  @go_to(Stop { passage, event: @story.interview.passages[passage].events.first() })
}

pub fn App.go_to_remark(edit self, at: Size) {
  remark = @story.interview.remarks[at]
  @go_to(Stop { passage: remark.passage, event: remark.clue.event })
}

// Changes the order, and stays on the same words.
pub fn App.switch_order(edit self) {
  stop = @stop()
  @order = if @order is :told { :lived } else { :told }
  @go_to(stop)
}

pub type Direction = forward | backward

// Goes to another telling of the current event, if there is one.
pub fn App.go_to_return(edit self, direction: Direction) {
  event = @stop().event else return
  @position = @seek(direction, stop => stop.event == event) else return
}

pub fn App.go_to_undated(edit self) {
  @position = @seek(:forward, stop => not @story.value.is_dated(stop)) else return
}

// Returns the position of the nearest other stop that's wanted, going around at either end.
fn App.seek(self, direction: Direction, is_wanted: fn(Stop) -> Bool) -> Size? {
  stops = @stops()
  for distance in 1..stops.size {
    offset = if direction is :forward { distance } else { stops.size - distance }
    position = (@position + offset) % stops.size
    if is_wanted(stops[position]) { return position }
  }

  none
}

// Returns a dispute that the current passage is in, or else one that its event's date rests on.
pub fn App.nearest_dispute(self) -> Size? {
  var remarks = @story.value.remarks_where(remark => remark.passage == @stop().passage)
  if @stop().event is some(event) {
    remarks += @story.dates[event].versions().flat_map(version => version.support)
  }

  remarks.filter_map(remark => @story.value.dispute_with(remark)).first()
}
