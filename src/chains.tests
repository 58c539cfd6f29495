import ./effort { Effort }
import ./samples { dated, flood, life, move, wedding, years_after }
import ./span { Span }

fn support_in(clues: [Clue], event: Size) -> List<Size> {
  var effort = Effort(1000)
  support(ranges.narrow(4, clues, edit effort), clues, event)
}

test "a range's support leads from the event to the calendar, for each end" {
  expect support_in(life, flood) == [1, 0, 3, 2]
  expect support_in(life[..3], wedding) == [1, 2]
  expect support_in(life, 3).is_empty()
}

test "a remark is left out if another that's needed anyway says as much" {
  vague = Clue { event: flood, gap: each(Span { first: 1950 }, Span { last: 1950 }) }
  expect support_in([vague, dated(flood, 1950)], flood) == [1]
  expect support_in([vague, dated(move, 1953), years_after(move, 3, flood)], flood) == [2, 1]
}
