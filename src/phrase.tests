fn parsed(text: Str) -> Phrase? { parse(text.words().list()) }

fn from_move(first: Int?, last: Int?) -> Phrase {
  Phrase { anchor: "move", gap: Span { first, last } }
}

test "calendar years" {
  expect parsed("in 1952") == Phrase { gap: Span.exactly(1952) }
  expect parsed(each("in 1950s", "in 1950-1959", "in 1950–1959"))
    == Phrase { gap: Span.between(1950, 1959) }
  expect parsed("before 1950") == Phrase { gap: Span { last: 1949 } }
  expect parsed("after 1950") == Phrase { gap: Span { first: 1951 } }
}

test "gaps from another event" {
  expect parsed("before move") == from_move(none, 0)
  expect parsed("after move") == from_move(0, none)
  expect parsed("same year as move") == from_move(0, 0)
  expect parsed("three years after move") == from_move(3, 3)
  expect parsed("2-4 years before move") == from_move(-4, -2)
  expect parsed("at least 5 years before move") == from_move(none, -5)
  expect parsed("at most 1 year after move") == from_move(0, 1)
}

test "seasons and ages can fall in either of two years" {
  expect parsed("two winters after move") == from_move(1, 2)
  expect parsed("one summer before move") == from_move(-1, 0)
  expect parsed("at least 3 winters after move") == from_move(2, none)
  expect parsed("at age twelve") == Phrase { anchor: "birth", gap: Span.between(12, 13) }
}

test "what isn't understood isn't guessed" {
  expect parsed(each("", "in 52", "in 1955s", "in 1953-1950", "in 1950-53", "in five", "near move"))
    is none
  expect parsed("{each("-1 years", "0 winters", "3 months", "99999 years")} after move") is none
}
