import ./samples { life }

fn narrowed(event_count: Size, clues: [Clue]) -> List<Range> {
  var effort = Effort(100_000)
  narrow(event_count, clues, edit effort)
}

test "clues narrow events in both directions, and leave the others open" {
  expect narrowed(4, life).map(range => range.years)
    == [Span.between(1957, 1959), Span.between(1960, 1962), Span.between(1960, 1962), Span {}]
}

test "events that are only tied to each other have no years" {
  expect narrowed(3, life[..2]).all(range => range.years.is_unbounded())
}

test "a chain that's told backward is followed to its end" {
  var clues = List.filled_by(49, at => Clue { event: at, anchor: at + 1, gap: Span.exactly(1) })
  clues.push(Clue { event: 49, gap: Span.exactly(1900) })
  expect narrowed(50, clues)[0].years == Span.exactly(1949)
}
