// What it means for just the right remarks to count.
part of settling

pub spec fn as_written(source: Interview) -> [Clue] {
  source.remarks.map(remark => remark.clue)
    + source.documents.map(document => document.clue)
    + cutoffs_of(source)
}

spec fn cutoffs_of(source: Interview) -> [Clue] {
  held = source.held else return []
  range_list(0, source.event_names.size).map(event => Clue.cutoff(event, held.year))
}

spec fn is_set_aside(source: Interview, at: Int) -> Bool {
  source.remarks.get(at) is some(remark) and remark.aside is not none
}

// A clue is overruled just if it isn't set aside, and can't be right given the records alone. The
// records that are cited for that are enough. Any clue that's neither says all that it did.
pub spec fn Settlement.is_right_for(self, source: Interview) -> Bool {
  (written, event_count) = (as_written(source), source.event_names.size)
  have_same_records(@clues, written)
    and (every remark, records in @overruled { overrule(records, remark, written, event_count) })
    and every at, clue in written {
      @overruled.has(at)
          == not (is_set_aside(source, at) or fits_records(clue, written, event_count))
        and @clues[at]
          == if is_set_aside(source, at) or @overruled.has(at) { clue.silenced() } else { clue }
    }
}

spec fn have_same_records(a: [Clue], b: [Clue]) -> Bool {
  a.size == b.size
    and every at, clue in a { clue == b[at] or not (clue.is_record or b[at].is_record) }
}

proof fn only_records_matter(a: [Clue], b: [Clue], event_count: Int) {
  require have_same_records(a, b)
  claim records_fit(a, event_count) == records_fit(b, event_count)
  claim every clue in a {
    fits_records(clue, a, event_count) == fits_records(clue, b, event_count)
  }

  prove every life: Life {
    records_hold(orders_in(a), life) == records_hold(orders_in(b), life)
  }
}

proof fn still_overrule(records: [Size], remark: Size, a: [Clue], b: [Clue], event_count: Int) {
  require have_same_records(a, b),
    overrule(records, remark, a, event_count),
    a.get(remark) == b.get(remark)
  claim overrule(records, remark, b, event_count)
}

pub proof fn readings_obey_records(
  settlement: Settlement,
  source: Interview,
  event: Int,
  year: Int,
) {
  require settlement.is_right_for(source)
  claim if some_reading_allows(settlement.clues, source.event_names.size, event, year) {
    records_allow(as_written(source), source.event_names.size, event, year)
  }
}

pub proof fn cutoffs_hold(source: Interview, event: Int, year: Int) {
  require 0 <= event < source.event_names.size
  require records_allow(as_written(source), source.event_names.size, event, year)
  claim if source.held is some(held) { year <= held.year }

  prove if source.held is some(held) {
    as_written(source)[source.remarks.size + source.documents.size + event]
      == Clue.cutoff(event, held.year)
  }
}
