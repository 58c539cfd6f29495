// An interview with its dates worked out, and the two orders in which it can be read.
part story_proof

import ./budget { Patience }
import ./clue { Clue, Selection, are_within, with_silenced }
import ./conflicts { Conflict, are_enough, break_by_remarks, is_real }
import ./dating { Date }
import ./disputes { Dispute, lists_all_sides }
import ./groups
import ./interview { Interview, Passage, Remark }
import ./loops
import ./meaning {
  all_but, fit_without, fits_records, is_lead, is_reading, lead_among_fewer, records_allow,
  some_reading_lacks,
}
import ./settling { Settlement, as_written }

pub type Order = told | lived

// A passage, as a telling of one event. A passage has a stop for each of its events, or else one.
pub data Stop { passage: Size, event: Size? }

// The earliest and latest years at which any range ends.
pub data Era { first: Int, last: Int }

pub type Story {
  pub readonly interview: Interview,
  pub readonly dates: List<Date>,
  pub readonly disputes: List<Dispute>,
  pub readonly has_every_conflict: Bool,
  pub readonly era: Era?,
  pub readonly events_as_lived: List<Size>,
  settlement: Settlement,
  unfinished: List<List<Size>>,
  told: List<Stop>,
  lived: List<Stop>,
}
  // The clues are the interview's own records, and just those of its remarks that still count.
  claim @settlement.is_right_for(@interview)
  // The dates that the screens show are exact and supported, for those clues.
  claim @dates.size == @interview.event_names.size
  claim are_within(@settlement.clues, @dates.size)
  claim every event, date in @dates {
    date.is_exact(@settlement.clues, @dates.size, event)
      and date.is_supported(@settlement.clues, event)
  }
  // No event is given a year that the records rule out.
  claim every event, date in @dates {
    every year: Int {
      if date.allows(year) {
        records_allow(as_written(@interview), @dates.size, event, year)
      }
    }
  }
  // Nor is it given one after the interview.
  claim every date in @dates {
    every year: Int {
      if @interview.held is some(held) and date.allows(year) { year <= held.year }
    }
  }
  // Remarks that can't all be right are in a dispute, unless the story says that some may be
  // missing.
  claim if @has_every_conflict {
    shows_every_conflict(@disputes, @settlement.clues, @dates.size)
  }
  // Then a remark is in a dispute just if some reading leaves it out.
  claim if @has_every_conflict {
    every remark in 0..@interview.remarks.size {
      is_listed(remark, @disputes) == some_reading_lacks(@settlement.clues, @dates.size, remark)
    }
  }
  // A dispute lists just the clues of its conflicts, and those really can't all be right.
  claim every dispute in @disputes {
    lists_all_sides(dispute)
      and every conflict in dispute.conflicts { is_real(conflict, @settlement.clues, @dates.size) }
  }
  // No passage is missing from either order, whether or not it has a date.
  claim reaches_all(@told, @interview.passages.size)
  claim reaches_all(@lived, @interview.passages.size)
  // A passage has a stop for each event that it tells of, and for no other.
  claim has_each_telling(@told, @interview.passages)
    and has_only_tellings(@told, @interview.passages)
  claim has_each_telling(@lived, @interview.passages)
    and has_only_tellings(@lived, @interview.passages)
  claim is_permutation(@told, @lived)
  claim every passage in @interview.passages {
    every event in passage.events { event < @dates.size }
  }
  // Told order is the file's.
  claim @told.sorted((a, b) => a.passage < b.passage)

pub fn Story.new(take source: Interview, patience: Patience = Patience {}) -> Story {
  require every passage in source.passages {
    every event in passage.events { event < source.event_names.size }
  }

  // Dating an interview changes nothing in it.
  claim result.interview == source

  settlement = settling.settle(source)
  found = dating.date_events(source.event_names, settlement.clues, patience)
  prove every event, date in found.dates {
    every year: Int {
      if date.allows(year) {
        records_allow(as_written(source), found.dates.size, event, year)
      }
    }
  } by {
    settling.readings_obey_records(settlement, source, event, year)
  }

  prove every event, date in found.dates {
    every year: Int {
      if source.held is some(held) and date.allows(year) { year <= held.year }
    }
  } by {
    settling.cutoffs_hold(source, event, year)
  }

  gathered = disputes.gather(found.conflicts, source.remarks.size)
  prove every remark in 0..source.remarks.size {
    if found.has_every_conflict {
      is_listed(remark, gathered) == some_reading_lacks(settlement.clues, found.dates.size, remark)
    }
  } by {
    lacked_is_in_conflict(remark, found.conflicts, settlement.clues, found.dates.size)
    prove is_listed(remark, gathered) == is_in_any(remark, found.conflicts)
  }

  era = era_of(found.dates)
  told = stops_as_told(source.passages)
  events_as_lived = order_events(settlement.clues, found, era)

  var places = List.filled(events_as_lived.size, 0)
  for place, event in events_as_lived { places[event] = place }
  lived = told.sorted_by(stop => stop.event.map(event => places[event]) else places.size)

  Story {
    interview: source,
    dates: found.dates,
    disputes: gathered,
    has_every_conflict: found.has_every_conflict,
    era,
    events_as_lived,
    settlement,
    unfinished: found.unfinished,
    told,
    lived,
  }
}

fn stops_as_told(passages: [Passage]) -> List<Stop> {
  claim reaches_all(result, passages.size)
  claim has_each_telling(result, passages) and has_only_tellings(result, passages)
  claim result.sorted((a, b) => a.passage < b.passage)

  var stops = List<Stop>()
  for at, passage in passages {
    stops.push(Stop { passage: at, event: passage.events.first() })
    for other in 1..passage.events.size {
      stops.push(Stop { passage: at, event: passage.events[other] })
    }
  }

  stops
}

fn era_of(dates: [Date]) -> Era? {
  spans = dates.flat_map(date => date.years())
  ends = spans.filter_map(span => span.first) + spans.filter_map(span => span.last)
  Era { first: try ends.min(), last: try ends.max() }
}

// Sorts events by the middles of their ranges, then by the years between them, and then by what's
// said to have come first. Those with no date go last.
fn order_events(clues: [Clue], found: dating.Dating, era: Era?) -> List<Size> {
  // In a conflict that wasn't found, whichever side was told first would win.
  var doubtful = found.conflicts.flat_map(conflict => conflict.clues)
  for group in found.unfinished { doubtful.extend(group) }
  doubtful.retain(at => not clues[at].is_record)
  var undisputed = with_silenced(clues, doubtful)
  if not found.has_every_conflict {
    undisputed.retain(clue => clue.is_record or found.dates[clue.event] is not :tangled)
  }

  years = loops.rough_years(found.dates.size, undisputed)
  turns = loops.rough_years(found.dates.size, undisputed.map(clue => clue.as_order()))
  middles = found.dates.map(date => doubled_middle(date, try era))
  events = List.filled_by(found.dates.size, event => Size(event))
  events.sorted_by(event => (middles[event] else Int.max_value(), years[event], turns[event]))
}

// An open end counts as the edge of the era, which keeps "before" and "after" in order.
fn doubled_middle(date: Date, era: Era) -> Int? {
  years = date.years()
  ((try years.first()).first else era.first) + ((try years.last()).last else era.last)
}

pub fn Story.stops(self, order: Order) -> [Stop] {
  match order {
    :told => @told
    :lived => @lived
  }
}

// Returns the passages that tell of an event.
pub fn Story.tellings(self, event: Size) -> List<Size> {
  // Every return to an episode is listed, and nothing else is.
  claim every at, passage in @interview.passages { result.has(at) == passage.events.has(event) }
  claim every at in result { at < @interview.passages.size }

  @told.filter(stop => stop.event == event).map(stop => stop.passage)
}

pub spec fn has_years(stop: Stop, dates: [Date]) -> Bool {
  stop.event is some(event)
    and event < dates.size
    and dates[event] is not :any_year(_) | :undated(_) | :tangled
}

pub fn Story.is_dated(self, stop: Stop) -> Bool {
  claim result == has_years(stop, @dates)

  stop.event is some(event) and @dates[event] is :agreed(_) | :disputed(_)
}

pub fn Story.remarks_where(self, is_wanted: fn(Remark) -> Bool) -> List<Size> {
  var found = List<Size>()
  for at, remark in @interview.remarks {
    if is_wanted(remark) { found.push(at) }
  }

  found
}

pub fn Story.is_settled(self, clue: Size) -> Bool {
  @is_overruled(clue) or (@interview.remarks.get(clue) is some(remark) and remark.aside is not none)
}

pub fn Story.is_overruled(self, clue: Size) -> Bool { @settlement.overruled.has(clue) }

// Returns the remarks that no longer count, in told order.
pub fn Story.settled(self) -> List<Size> {
  // A remark stops counting only by @aside or by the records, and then it's listed.
  claim every at, remark in @interview.remarks {
    result.has(at)
        != (remark.aside is none and fits_records(remark.clue, as_written(@interview), @dates.size))
      and (result.has(at) or @settlement.clues[at] == remark.clue)
  }

  List.filled_by(@interview.remarks.size, at => Size(at)).filter(at => @is_settled(at))
}

// The same, with each one that's overruled followed by the records that overrule it.
pub fn Story.settled_with_records(self) -> List<Size> {
  var listed = List<Size>()
  for remark in @settled() {
    listed.push(remark)
    if @settlement.overruled.get(remark) is some(records) { listed.extend(records) }
  }

  listed
}

pub fn Story.dispute_with(self, remark: Size) -> Size? {
  @disputes.find_where(dispute => dispute.remarks.has(remark))
}

// Returns the remarks on the group of events that clues tie to this one.
pub fn Story.remarks_linked_to(self, event: Size) -> List<Size> {
  roots = groups.roots_of(@dates.size, @settlement.clues)
  @remarks_where(remark => roots[remark.clue.event] == roots[event])
}

// Returns the remarks that would each end a dispute if left out alone, in told order.
pub fn Story.leads(self, dispute: Dispute) -> List<Size> {
  spec at_stake = @clues_at_stake(dispute)

  // The rest really do agree without a lead, and they don't without any other remark.
  claim every lead in result {
    lead < @interview.remarks.size
      and is_lead(lead, dispute.remarks + dispute.records, @settlement.clues, @dates.size)
  }

  claim if @disputes.has(dispute) {
    every remark: Size {
      result.has(remark)
        == (remark < @interview.remarks.size
          and is_lead(remark, at_stake, @settlement.clues, @dates.size))
    }
  }

  among = @clues_at_stake(dispute)

  // A lead is in all of the dispute's conflicts, so any one of them has every suspect.
  suspects = dispute.conflicts[0].clues.filter(clue => @interview.origin_of(clue) is :remark(_))
  prove every remark: Size {
    if @disputes.has(dispute) and is_lead(remark, at_stake, @settlement.clues, @dates.size) {
      dispute.conflicts[0].clues.has(remark)
    }
  } by {
    lead_among_fewer(remark, dispute.conflicts[0].clues, at_stake, @settlement.clues, @dates.size)
    lead_is_in(dispute.conflicts[0], remark, @settlement.clues, @dates.size)
  }

  prove every remark: Size {
    if is_lead(remark, at_stake, @settlement.clues, @dates.size) {
      is_lead(remark, dispute.remarks + dispute.records, @settlement.clues, @dates.size)
    }
  }

  conflicts.leads(@dates.size, @settlement.clues, among, suspects)
}

// Whether the search for conflicts gave up in the dispute's group of events.
pub fn Story.is_unfinished(self, dispute: Dispute) -> Bool {
  @unfinished.any(clues => clues.has(dispute.remarks[0]))
}

// If the search gave up, any clue on the same group of events might belong to the dispute.
fn Story.clues_at_stake(self, dispute: Dispute) -> List<Size> {
  claim every clue in dispute.remarks { result.has(clue) }
  claim every clue in dispute.records { result.has(clue) }

  own = dispute.remarks + dispute.records
  group = @unfinished.first_where(clues => clues.has(dispute.remarks[0])) else return own
  own + group
}
