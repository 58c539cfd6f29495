import random

const sample: Str = embed "sample.txt"

fn titles_as_lived(text: Str) -> Text {
  story = Story(interview.parse(text))
  story.events_as_lived.map(event => story.interview.event_titles[event]).join(", ")
}

test "the sample's events are put in the order that they were lived" {
  expect titles_as_lived(sample)
    == "Ida is born, Leaving school, Meeting Tom, The flood, "
      + "The wedding, The move to Alder, The barn fire, Ruth is born, The cannery job, Father dies, "
      + "The strike, Going back, The lost fiddle"
}

test "lived order gathers an event's tellings, and ends with the undated passages" {
  story = Story(interview.parse(sample))
  expect story.stops(:lived).map(stop => stop.passage + 1)
    == [6, 7, 12, 3, 4, 17, 5, 13, 10, 9, 11, 11, 3, 15, 2, 16, 17, 8, 1, 14]
  expect story.stops(:lived).count(stop => not story.is_dated(stop)) == 3
  expect story.tellings(2) == [2, 3, 16] and story.era == Era { first: 1929, last: 1978 }
}

test "events in one year follow what's said about their order" {
  expect titles_as_lived(
    "@event a\n@event b\nHm.\n@clue a in 1950\n@clue b in 1950\n@clue b before a"
  ) == "b, a"
}

test "a dated event never follows one that it's rightly said to be before" (seed: u64) {
  var rng = random.new(seed), life = List.filled_by(6, event => Size(event))
  var text = life.map(event => "@event e{event}\n").join("") + "Hm.\n", pairs = List<(Size, Size)>()
  rng.shuffle(edit life)
  for turn, event in life {
    year = 1950 + turn / 2
    hints = [
      "in {year}",
      "in 1950s",
      "before {year + 1 + rng.below(9)}",
      "after {year - 1 - rng.below(9)}",
    ]
    text.add("@clue e{event} {hints[rng.below(4)]}\n")
    for earlier in life[..turn] {
      if rng.below(3) > 0 { continue }
      text.add("@clue e{earlier} before e{event}\n")
      pairs.push((earlier, event))
    }
  }

  lived = Story(interview.parse(text)).events_as_lived
  for (a, b) in pairs {
    expect lived.filter(event => event == a or event == b) == [a, b]
  }
}
