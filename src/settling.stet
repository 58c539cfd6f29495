// Decides which remarks still count. The others are *settled*: set aside, or overruled by records.
part settling_proof

import ./clue { Clue, Life, Selection, allow_without, with_silenced }
import ./conflicts
import ./interview { Interview }
import ./loops { Overruled }
import ./meaning {
  fits_records, keeps_records, orders_in, overrule, records_allow, records_fit, records_hold,
  some_reading_allows,
}

// `clues` are the remarks' and then the records'. A settled remark's says nothing.
pub data Settlement { clues: List<Clue>, overruled: Overruled }

pub fn settle(source: Interview) -> Settlement {
  claim result.is_right_for(source) and records_fit(result.clues, source.event_names.size)

  told = source.remarks.map(remark => if remark.aside is none {
    remark.clue
  } else {
    remark.clue.silenced()
  })

  clues = told + source.records()
  overruled = conflicts.overruled(source.event_names.size, clues) catch _ {
    panic("records that clash are refused when they're read")
  }

  spec written = as_written(source)
  spec event_count = source.event_names.size
  proof only_records_matter(clues, written, event_count)
  prove every clue in clues {
    if clue.is_silent() or clue.is_record { fits_records(clue, clues, event_count) }
  }

  prove every remark, records in overruled { overrule(records, remark, written, event_count) } by {
    still_overrule(records, remark, clues, written, event_count)
  }

  counted = with_silenced(clues, overruled.keys())
  proof only_records_matter(clues, counted, event_count)
  Settlement { clues: counted, overruled }
}
