// Decides which remarks still count.
import ./clue { Clue }
import ./interview { Interview }

// `clues` has one for each remark, which says nothing if the remark is settled.
pub data Settlement { clues: List<Clue> }

pub fn settle(source: Interview) -> Settlement {
  clues = source.remarks.map(remark => if remark.aside is none {
    remark.clue
  } else {
    remark.clue.silenced()
  })

  Settlement { clues }
}
