// An interview with its dates worked out, and the two orders in which it can be read.
import ./dating { Date }
import ./disputes { Dispute }
import ./interview { Interview, Passage, Remark }
import ./loops
import ./versions

pub type Order = told | lived

// A passage, as a telling of one event. A passage has a stop for each of its events, or else one.
pub data Stop { passage: Size, event: Size? }

// The earliest and latest years at which any range ends.
pub data Era { first: Int, last: Int }

pub type Story {
  pub readonly interview: Interview,
  pub readonly dates: List<Date>,
  pub readonly disputes: List<Dispute>,
  pub readonly has_every_conflict: Bool,
  pub readonly era: Era?,
  pub readonly events_as_lived: List<Size>,
  told: List<Stop>,
  lived: List<Stop>,
}
  // No passage is missing from either order, whether or not it has a date.
  claim reaches_all(@told, @interview.passages.size)
  claim reaches_all(@lived, @interview.passages.size)
  claim is_permutation(@told, @lived)

spec fn reaches_all(stops: [Stop], passage_count: Int) -> Bool {
  every passage in 0..passage_count {
    any stop in stops { stop.passage == passage }
  }
}

pub fn Story.new(take source: Interview) -> Story {
  found = dating.date_events(source.event_names, source.remarks.map(remark => remark.clue))
  era = era_of(found.dates)
  told = stops_as_told(source.passages)
  events_as_lived = order_events(source, found, era)

  var places = List.filled(events_as_lived.size, 0)
  for place, event in events_as_lived { places[event] = place }
  lived = told.sorted_by(stop => stop.event.map(event => places[event]) else places.size)

  Story {
    interview: source,
    dates: found.dates,
    disputes: disputes.gather(found.conflicts),
    has_every_conflict: found.has_every_conflict,
    era,
    events_as_lived,
    told,
    lived,
  }
}

fn stops_as_told(passages: [Passage]) -> List<Stop> {
  claim reaches_all(result, passages.size)

  var stops = List<Stop>()
  for at, passage in passages {
    stops.push(Stop { passage: at, event: passage.events.first() })
    for other in 1..passage.events.size {
      stops.push(Stop { passage: at, event: passage.events[other] })
    }
  }

  stops
}

fn era_of(dates: [Date]) -> Era? {
  spans = dates.flat_map(date => date.years())
  ends = spans.filter_map(span => span.first) + spans.filter_map(span => span.last)
  Era { first: try ends.min(), last: try ends.max() }
}

// Sorts events by the middles of their ranges, and then by what's said to have come first. Those
// with no date go last.
fn order_events(source: Interview, found: dating.Dating, era: Era?) -> List<Size> {
  orders = source.remarks.map(remark => remark.clue.as_order())
  var undisputed = versions.without(orders, found.conflicts.flat_map(conflict => conflict.clues))

  // In a conflict that wasn't found, whichever side was told first would win.
  if not found.has_every_conflict {
    undisputed.retain(clue => found.dates[clue.event] is not :tangled)
  }

  turns = loops.rough_years(found.dates.size, undisputed)
  middles = found.dates.map(date => doubled_middle(date, try era))
  events = List.filled_by(found.dates.size, event => Size(event))
  events.sorted_by(event => (middles[event] else Int.max_value(), turns[event]))
}

// An open end counts as the edge of the era, which keeps "before" and "after" in order.
fn doubled_middle(date: Date, era: Era) -> Int? {
  years = date.years()
  ((try years.first()).first else era.first) + ((try years.last()).last else era.last)
}

pub fn Story.stops(self, order: Order) -> [Stop] {
  match order {
    :told => @told
    :lived => @lived
  }
}

// Returns the passages that tell of an event.
pub fn Story.tellings(self, event: Size) -> List<Size> {
  @told.filter(stop => stop.event == event).map(stop => stop.passage)
}

pub fn Story.is_dated(self, stop: Stop) -> Bool {
  stop.event is some(event) and @dates[event] is :agreed(_) | :disputed(_)
}

pub fn Story.remarks_where(self, is_wanted: fn(Remark) -> Bool) -> List<Size> {
  var found = List<Size>()
  for at, remark in @interview.remarks {
    if is_wanted(remark) { found.push(at) }
  }

  found
}

pub fn Story.dispute_with(self, remark: Size) -> Size? {
  @disputes.find_where(dispute => dispute.remarks.has(remark))
}
