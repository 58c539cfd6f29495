// Decides which remarks still count. The others are *settled*: set aside, or overruled by records.
import ./clue { Clue }
import ./conflicts
import ./interview { Interview }
import ./loops { Overruled }

// `clues` are the remarks' and then the records'. A settled remark's says nothing.
pub data Settlement { clues: List<Clue>, overruled: Overruled }

pub fn settle(source: Interview) -> Settlement {
  told = source.remarks.map(remark => if remark.aside is none {
    remark.clue
  } else {
    remark.clue.silenced()
  })

  var clues = told + source.records.map(record => record.clue)
  overruled = conflicts.overruled(source.event_names.size, clues) catch _ {
    panic("records that clash are refused when they're read")
  }

  for remark, _ in overruled { clues[remark] = clues[remark].silenced() }
  Settlement { clues, overruled }
}
