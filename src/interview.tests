import random
import ./span { Span }
import ./tellings { sample }

fn mistakes_in(text: Str) -> List<Text> {
  _ = parse(text) catch e {
    return e.mistakes.map(found => "{found.line_number}: {found.message}")
  }

  []
}

test "passages, events and remarks are read, wherever the events are declared" {
  interview = parse("""
    @title Ida

    The barn burned two winters
    after we moved.
    @clue barn two winters after move "two winters after we moved"
    @note She laughs here.


    Shall I go on?

    @about move, barn move
    It was all one trouble.

    @event move The move west
    @event barn
    """)
  expect interview.title == "Ida" and interview.event_titles == ["The move west", "barn"]
  expect interview.event_names == ["move", "barn"]
  expect interview.passages == [
    Passage { words: "The barn burned two winters\nafter we moved.", events: [1] },
    Passage { words: "Shall I go on?" },
    Passage { words: "It was all one trouble.", events: [0, 1] },
  ]
  expect interview.remarks == [
    Remark {
      clue: Clue { event: 1, anchor: 0, gap: Span.between(1, 2) },
      passage: 0,
      wording: "barn two winters after move",
      quote: "two winters after we moved",
    },
  ]
}

test "an interview that's written out reads back the same" (seed: u64) {
  var rng = random.new(seed), text = "", passages = List<Passage>(), remarks = List<Remark>()
  for passage in 0..rng.below(6) {
    var speech = List<Text>(), events = List<Size>()
    for line in 0..=rng.below(3) {
      for _ in 0..rng.below(3) {
        (event, year) = (rng.below(3), 1900 + rng.below(99))
        wording = "e{event} in {year}"
        kind = rng.below(3)
        text.add(["@clue {wording}\n", "@about e{event}\n", "@note {wording}\n"][kind])
        if kind < 2 { events.push_unique(event) }
        clue = Clue { event, gap: Span.exactly(year) }
        if kind == 0 { remarks.push(Remark { clue, passage, wording, quote: none }) }
      }

      speech.push("{["", " @clues ", "\t“", "né "][rng.below(4)]}{passage}.{line} ")
      text.add("{speech[line]}\n")
    }

    passages.push(Passage { words: speech.join("\n"), events })
    text.add(["\n", " \t\n\n", "\n@note Apart.\n\n"][rng.below(3)])
  }

  interview = parse("{text}@event e0\n@event e1\n@event e2")
  expect interview.passages == passages and interview.remarks == remarks
}

test "spacing and marks in speech are kept, in a file from Windows too" {
  interview = parse("\u{feff}@title T\r\n  Well…  \"né\"\t[sic] \r\n @home\r\n")
  expect interview.passages == [Passage { words: "  Well…  \"né\"\t[sic] \n @home" }]
}

expect parse(sample.replace("\n", "\r\n")) == parse(sample)

// What a transcriber sees as a line. A line of the file may hold several.
type Row = tag | speech | blank

const breaks = ["\r", "\u{b}", "\u{c}", "\u{85}", "\u{2028}", "\u{2029}"]
const indents = [" ", "\t", "  \t ", "\u{a0}", "\u{3000}", "\u{2003} ", "\u{200b}", "\u{feff}"]

const tag_lines = [
  "@title I",
  "@interviewed 1985",
  "@event b",
  "@about\ta",
  "@clue a in 1950",
  "@aside No",
  "@record",
  "@note",
  "@note\u{a0}hm",
]

const sayings = ["Yes.", " @notebook", " @ home", " @Clues", " @titles", "I wrote @notes on it."]

fn one_of(choices: [Str], edit rng: random.Rng) -> Text { choices[rng.below(choices.size)] }

fn Row.drawn(self, is_indented: Bool, edit rng: random.Rng) -> Text {
  indent = if is_indented { one_of(indents, edit rng) } else { "" }
  match self {
    :tag => indent + one_of(tag_lines, edit rng)
    :speech => indent + one_of(sayings, edit rng)
    :blank => indent
  }
}

test "no indentation or line break makes a tag into speech, or hides speech" (seed: u64) {
  var rng = random.new(seed), text = "@event a\nWell.\n", said = "Well.", unclear = List<Int>()
  for line_number in 3..=3 + rng.below(3) {
    // A line begins with a proper tag, an indented one or speech.
    (is_note, first) = (rng.below(3) == 0, if rng.below(4) == 0 { Row.tag } else { :speech })
    is_indented = first is :tag or rng.below(2) == 0
    var line = if is_note { "@note check" } else { first.drawn(is_indented, edit rng) }
    others = List.filled_by(rng.below(3), _ => Row.all[rng.below(3)])
    for row in others {
      line.add(one_of(breaks, edit rng))
      line.add(row.drawn(rng.below(2) == 0, edit rng))
    }

    text.add("{line} {one_of(["\n", "\r\n"], edit rng)}")
    if not is_note { said.add("\n{line} ") }
    is_lost = if is_note { others.has(:speech) } else { first is :tag }
    if is_lost or others.has(:tag) { unclear.push(line_number) }
  }

  interview = parse(text) catch e {
    expect e.mistakes.map(mistake => Int(mistake.line_number)) == unclear
    return
  }

  expect unclear.is_empty() and interview.passages == [Passage { words: said }]
}

test "no tag becomes speech if the line break before it is deleted, however it's typed" (
  seed: u64,
) {
  var rng = random.new(seed), tag = ""
  for c in one_of(tag_lines, edit rng).chars {
    tag.add(if rng.below(4) == 0 { "{c}".upper_ascii() } else { "{c}" })
  }

  said = one_of(sayings, edit rng)
  gap = if rng.below(2) == 0 { one_of(indents, edit rng) } else { "" }
  ending = one_of(["", " ", "\n", "\r\n", "\u{200b}\n", "\u{2028}Yes."], edit rng)
  expect mistakes_in("@event a\n{said}{gap}{tag}{ending}") is [only]
    and only.starts_with("2: ")
    and only.contains("a tag needs a line of its own")

  // Anything but a space after its name makes it some other word.
  name = tag.replace("\u{a0}", " ").words().list()[0]
  other = "{said}{gap}{name}{one_of(["s", ".org", "-", "é", ",", "\u{ad}book"], edit rng)}"
  expect parse(other).passages == [Passage { words: other }]
}

test "of several tags in a line of speech, one that seems to start a line is reported first" {
  (line, start) = each(
    ("Yes. @Note @about a", "1: @Note would"),
    ("Yes. @note\r@about a", "1: @about after a CR"),
    (" @note\u{200b}hm\r@about a", "1: an indented @note"),
  )
  expect mistakes_in(line) is [only] and only.starts_with(start)
}

test "each kind of mistake is reported with its line" {
  (tag, message) = each(
    ("@event flood", "there's already an event named flood"),
    ("@event 1950", "an event needs a name that isn't a number, and has no comma or quote"),
    ("@event", "an event needs a name that isn't a number, and has no comma or quote"),
    (
      "@abuot flood",
      "@abuot isn't @title, @interviewed, @event, @about, @clue, @aside, @record or @note",
    ),
    ("@about", "@about needs the name of an event"),
    ("@about fire", "no @event is named fire"),
    ("@clue flood at age 9", "no @event is named birth"),
    ("@clue flood in 52", "expected a clue such as: flood in 1952, or: barn 3 years after flood"),
    ("@clue flood after flood", "flood can't be dated from itself"),
    (`@clue flood in 1952 "It`, "the quote has to end the line"),
    (`@clue flood in 1952 "It poured"`, `the passage doesn't say "It poured"`),
    (
      " @note",
      "an indented @note would be shown as speech: remove the space before it, "
        + "since a tag needs a line of its own",
    ),
    (
      "Yes.\r@about flood",
      "@about after a CR or a word processor's line break would be shown as speech: "
        + "put it at the start of an ordinary new line, since a tag needs a line of its own",
    ),
    ("Yes. @About flood", "@About would be shown as speech: a tag needs a line of its own"),
  )
  expect mistakes_in("@event flood\nIt rained.\n{tag}") == ["3: {message}"]
}

test "any tag with text after a break is one mistake, among the file's others" {
  tag = each(
    "@title Ida",
    "@interviewed 1985",
    "@event b",
    "@about a",
    "@clue a in 1950",
    "@aside No",
    "@record",
    "@note",
  )
  expect mistakes_in("@event a\nHm.\n{tag}{each(breaks)}So it was.\n@about fire") == [
    "3: text after a CR or a word processor's line break would be lost in this tag: "
      + "replace the break with an ordinary new line",
    "4: no @event is named fire",
  ]
}

test "a decade that could mean a century is refused, with both ranges to choose from" {
  expect mistakes_in("@event sale\nHm.\n@clue sale in 1800s")
    == ["3: 1800s could be a decade or a century: write 1800-1809 or 1800-1899"]
}

fn years_meant(years: Str) -> Span {
  parse("@event a\nHm.\n@clue a in {years}").remarks[0].clue.gap
}

test "every decade has its ten years, or else is refused with two ranges that can be used" {
  for first in 0..10_000 by 10 {
    decade = "{first.zero_pad(4)}s"
    if not decade.ends_with("00s") {
      expect years_meant(decade) == Span.between(first, first + 9)
      continue
    }

    message = mistakes_in("@event a\nHm.\n@clue a in {decade}").join("")
    expect message.words().filter(word => word.has('-')).map(years_meant)
      == [Span.between(first, first + 9), Span.between(first, first + 99)]
  }
}

test "part of a word isn't a quote" {
  expect mistakes_in("@event a\nI left at sixteen.\n@clue a in 1950 \"at six\"")
    == [`3: the passage doesn't say "at six"`]
}

expect mistakes_in("@title A\n@title B") == ["2: there's already a title"]

test "all mistakes are reported, in order" {
  expect mistakes_in("Words.\n\n@about a\n@event a\n@event a") == [
    "3: @about has to touch its passage, with no blank line between them",
    "5: there's already an event named a",
  ]
}

test "any text after a tag is read or refused, without a panic" (text: Str) {
  _ = mistakes_in(
    "@event a\nWords.\n{each("@event", "@about", "@clue a", "@clue a in", "@aside", "@record a in 1950", "")} {text}"
  )
}

test "@aside sets aside just the clue on the line above, which still tells of its event" {
  interview = parse("@event a\n@clue a in 1950\n@aside  A \"slip\" \n@clue a in 1951\nHm.")
  expect interview.remarks.map(remark => remark.aside else "") == [`A "slip"`, ""]
  expect parse("@event a\nHm.\n@clue a in 1950\n@aside No").passages[0].events == [0]
}

test "@aside is refused anywhere but directly after a clue" {
  between = each("Yes.", "", "@about a", "@note Hm", "@aside No", `@record a in 1950 "Deed"`)
  expect mistakes_in("@event a\nHm.\n@clue a in 1950\n{between}\n@aside A slip")
    == ["5: @aside has to be on the line directly after a @clue"]
}

test "@aside is refused without a reason that can be seen" {
  expect mistakes_in("@event a\nHm.\n@clue a in 1950\n@aside{each("", " \t", " \u{a0}\u{200b}")}")
    == ["4: @aside needs a reason"]
}

test "a clue that's set aside still has to make sense, and its @aside isn't blamed" {
  expect mistakes_in("Hm.\n@clue a in 1950\n@aside A slip") == ["2: no @event is named a"]
}

test "a record can stand anywhere, and changes no passage" {
  var lines: List<Text> = ["@event birth", "", "Well.", "Yes.", "", "@event sale"]
  at = each(0..=6)
  lines.insert(at, `@record sale at age 14  "The "Gazette", p. 4" `)
  interview = parse(lines.join("\n"))
  expect interview.passages == [Passage { words: "Well.\nYes." }] and interview.remarks.is_empty()
  expect interview.documents == [
    Document {
      clue: Clue { event: 1, anchor: 0, gap: Span.between(14, 15), is_record: true },
      wording: "sale at age 14",
      source: `The "Gazette", p. 4`,
      line_number: at + 1,
    },
  ]
}

test "a record is refused unless it ends with a source that can be seen" {
  source = each("", "Deed", `"`, `""`, `" "`, "\"\u{a0}\u{200b}\"", `"Deed`, `"Deed" p. 4`)
  expect mistakes_in("@event a\n@record a in 1950 {source}")
    == ["2: a record has to end with its source, in quotes"]
}

test "a record's wording is refused just as a clue's is" {
  wording = each("fire in 1950", "a after fire", "a after a", "a in 52", "a in 1800s", "")
  refusal = mistakes_in("@event a\nHm.\n@record {wording} \"Deed\"")
  expect refusal.size == 1 and refusal == mistakes_in("@event a\nHm.\n@clue {wording}")
}

test "records that put an event before itself are refused, among the file's other mistakes" {
  expect mistakes_in("""
    @event a
    @record a before b "Deed"
    @record a in 1950 "Deed"
    @record a in 1950
    @record b before a "Will"
    @event b
    """)
    == [
      "2: this is one of a set of records that can't all be right",
      "4: a record has to end with its source, in quotes",
      "5: this is one of a set of records that can't all be right",
    ]
}

test "@interviewed can stand anywhere, and changes no passage" {
  var lines: List<Text> = ["@event birth", "", "Well.", "Yes.", "", "@event sale"]
  at = each(0..=6)
  lines.insert(at, "@interviewed\t1985 ")
  interview = parse(lines.join("\n"))
  expect interview.passages == [Passage { words: "Well.\nYes." }] and interview.remarks.is_empty()
  expect interview.held == Held { year: 1985, line_number: at + 1 }
  expect interview.records() == [Clue.cutoff(0, 1985), Clue.cutoff(1, 1985)]
}

test "@interviewed takes just one year, and a second is a mistake even if the first is" {
  year =
    each("", "85", "19850", "1980s", "1985-1985", "in 1985", "1985 1986", "+985", `1985 "Tape"`)
  expect mistakes_in("@interviewed {year}\n@interviewed 1985")
    == ["1: @interviewed needs one year, such as 1985", "2: there's already an @interviewed"]
}

test "records that put an event after the interview are refused, with its line too" {
  expect mistakes_in("@event sale\n@interviewed 1985\n@record sale after 1985 \"Deed\"") == [
    "2: the records put sale after the interview",
    "3: this is one of a set of records that can't all be right",
  ]
}

test "a line break stands for a space in a quote, but no other spacing does" {
  clue = `@clue a in 1960 "in sixty"`
  expect mistakes_in("@event a\nWe came in\nsixty.\n{clue}").is_empty()
  expect mistakes_in("@event a\nWe came in{each("  ", "\t", "\u{a0}", " \n")}sixty.\n{clue}")
      is [only]
    and only.ends_with(`: the passage doesn't say "in sixty"`)
}

test "a quote or a source is refused in curly quotation marks" {
  expect mistakes_in("@event a\nWe came in sixty.\n@clue a in 1960 “in sixty”")
    == ["3: expected a clue such as: flood in 1952, or: barn 3 years after flood"]
  expect mistakes_in("@event a\n@record a in 1960 “Deed”")
    == ["2: a record has to end with its source, in quotes"]
}
