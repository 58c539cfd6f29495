import random
import ./span { Span }

fn mistakes_in(text: Str) -> List<Text> {
  _ = parse(text) catch e {
    return e.mistakes.map(found => "{found.line_number}: {found.message}")
  }

  []
}

test "passages, events and remarks are read, wherever the events are declared" {
  interview = parse("""
    @title Ida

    The barn burned two winters
    after we moved.
    @clue barn two winters after move "two winters after we moved"
    @note She laughs here.


    Shall I go on?

    @about move, barn move
    It was all one trouble.

    @event move The move west
    @event barn
    """)
  expect interview.title == "Ida" and interview.event_titles == ["The move west", "barn"]
  expect interview.event_names == ["move", "barn"]
  expect interview.passages == [
    Passage { words: "The barn burned two winters\nafter we moved.", events: [1] },
    Passage { words: "Shall I go on?" },
    Passage { words: "It was all one trouble.", events: [0, 1] },
  ]
  expect interview.remarks == [
    Remark {
      clue: Clue { event: 1, anchor: 0, gap: Span.between(1, 2) },
      passage: 0,
      wording: "barn two winters after move",
      quote: "two winters after we moved",
    },
  ]
}

test "an interview that's written out reads back the same" (seed: u64) {
  var rng = random.new(seed), text = "", passages = List<Passage>(), remarks = List<Remark>()
  for passage in 0..rng.below(6) {
    var speech = List<Text>(), events = List<Size>()
    for line in 0..=rng.below(3) {
      for _ in 0..rng.below(3) {
        (event, year) = (rng.below(3), 1900 + rng.below(99))
        wording = "e{event} in {year}"
        kind = rng.below(3)
        text.add(["@clue {wording}\n", "@about e{event}\n", "@note {wording}\n"][kind])
        if kind < 2 { events.push_unique(event) }
        clue = Clue { event, gap: Span.exactly(year) }
        if kind == 0 { remarks.push(Remark { clue, passage, wording, quote: none }) }
      }

      speech.push("{["", " @clue ", "\t“", "né "][rng.below(4)]}{passage}.{line} ")
      text.add("{speech[line]}\n")
    }

    passages.push(Passage { words: speech.join("\n"), events })
    text.add(["\n", " \t\n\n", "\n@note Apart.\n\n"][rng.below(3)])
  }

  interview = parse("{text}@event e0\n@event e1\n@event e2")
  expect interview.passages == passages and interview.remarks == remarks
}

test "spacing and marks in speech are kept, in a file from Windows too" {
  interview = parse("\u{feff}@title T\r\n  Well…  \"né\"\t[sic] \r\n @home\r\n")
  expect interview.passages == [Passage { words: "  Well…  \"né\"\t[sic] \n @home" }]
}

test "each kind of mistake is reported with its line" {
  (tag, message) = each(
    ("@event flood", "there's already an event named flood"),
    ("@event 1950", "an event needs a name that isn't a number, and has no comma or quote"),
    ("@event", "an event needs a name that isn't a number, and has no comma or quote"),
    ("@abuot flood", "@abuot isn't @title, @event, @about, @clue or @note"),
    ("@about", "@about needs the name of an event"),
    ("@about fire", "no @event is named fire"),
    ("@clue flood at age 9", "no @event is named birth"),
    ("@clue flood in 52", "expected a clue such as: flood in 1952, or: barn 3 years after flood"),
    ("@clue flood after flood", "flood can't be dated from itself"),
    (`@clue flood in 1952 "It`, "the quote has to end the line"),
    (`@clue flood in 1952 "It poured"`, `the passage doesn't say "It poured"`),
  )
  expect mistakes_in("@event flood\nIt rained.\n{tag}") == ["3: {message}"]
}

test "part of a word isn't a quote" {
  expect mistakes_in("@event a\nI left at sixteen.\n@clue a in 1950 \"at six\"")
    == [`3: the passage doesn't say "at six"`]
}

expect mistakes_in("@title A\n@title B") == ["2: there's already a title"]

test "all mistakes are reported, in order" {
  expect mistakes_in("Words.\n\n@about a\n@event a\n@event a") == [
    "3: @about has to touch its passage, with no blank line between them",
    "5: there's already an event named a",
  ]
}

test "any text after a tag is read or refused, without a panic" (text: Str) {
  _ = mistakes_in(
    "@event a\nWords.\n{each("@event", "@about", "@clue a", "@clue a in", "")} {text}"
  )
}
