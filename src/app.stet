// Where the reader is in a story, and the ways to move. This module knows nothing about the screen.
import ./story { Order, Stop, Story }

pub type App {
  // The state is copied for each key, so the story is shared.
  pub readonly story: Frozen<Story>,
  pub readonly order: Order = :told,
  pub readonly position: Size = 0,
}

// Returns none if there's nothing to read.
pub fn App.open(take opened: Story) -> App? {
  if opened.interview.passages.is_empty() { none } else { App { story: Frozen.of(opened) } }
}

pub fn App.stops(self) -> [Stop] { @story.value.stops(@order) }

pub fn App.stop(self) -> Stop { @stops()[@position] }

// Moves through the current order, as far as its first or last stop.
pub fn App.step(edit self, stops: Int) {
  @position = (@position + stops).clamp(0, @stops().size - 1)
}

pub fn App.go_to(edit self, stop: Stop) {
  @position = @stops().find(stop) else panic("every stop is in both orders")
}

pub fn App.go_to_passage(edit self, passage: Size) {
  @go_to(Stop { passage, event: @story.interview.passages[passage].events.first() })
}

// Changes the order, and stays on the same words.
pub fn App.switch_order(edit self) {
  stop = @stop()
  @order = if @order is :told { :lived } else { :told }
  @go_to(stop)
}
