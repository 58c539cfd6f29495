import ./effort { Effort }
import ./samples { dated, years_after }
import ./span { Span }

const flood = 0
const move = 1
const wedding = 2

const life: List<Clue> = [
  Clue { event: move, anchor: wedding, gap: Span { last: 0 } },
  Clue { event: wedding, anchor: flood, gap: Span.exactly(3) },
  Clue { event: flood, gap: Span.between(1950, 1959) },
  Clue { event: move, gap: Span { first: 1960 } },
]

fn support_in(clues: [Clue], event: Size) -> List<Size> {
  var effort = Effort(1000)
  support(ranges.narrow(4, clues, edit effort), clues, event)
}

test "a range's support leads from the event to the calendar, for each end" {
  expect support_in(life, flood) == [1, 0, 3, 2]
  expect support_in(life[..3], wedding) == [1, 2]
  expect support_in(life, 3).is_empty()
}

test "a remark is left out if another that's needed anyway says as much" {
  vague = Clue { event: flood, gap: each(Span { first: 1950 }, Span { last: 1950 }) }
  expect support_in([vague, dated(flood, 1950)], flood) == [1]
  expect support_in([vague, dated(move, 1953), years_after(move, 3, flood)], flood) == [2, 1]
}
