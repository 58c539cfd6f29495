// Interviews for the tests of several screens.
import ./samples { named }

pub const sample: Str = embed "sample.txt"

// Returns w0. w1. and so on, so that a test can tell which words were shown.
pub fn numbered_words(count: Size) -> List<Text> { List.filled_by(count, number => "w{number}.") }

pub type Speech =
  | brief     // Each passage is "Hm."
  | numbered  // The words are numbered, and every ninth passage is long.

// Declares the events, and gives each clue a passage.
pub fn telling(events: Str, clues: [Text], speech: Speech = :brief) -> Text {
  var text = events.words().map(event => "@event {event}\n").join("")
  words = numbered_words(word_count(clues.size))
  for at, clue in clues {
    said = if speech is :brief {
      "Hm."
    } else {
      words[word_count(at)..word_count(at + 1)].join(" ")
    }

    text.add("\n{said}\n@clue {clue}\n")
  }

  text
}

// Returns how many words there are in this many passages of numbered speech.
pub fn word_count(passages: Size) -> Size {
  long = passages / 9
  150 * long + 2 * (passages - long)
}

// Returns "e0 e1" and so on.
pub fn numbered_events(count: Size) -> Text { named(count).join(" ") }

// Returns a line for each record, to go before an interview.
pub fn citing(records: [Text]) -> Text {
  records.map(record => "@record {record} \"Deed\"\n").join("")
}

pub const interviewed = "@interviewed 1985\n"

pub fn corrected_sample() -> Text {
  sample.replace("fifty-two\"\n", "fifty-two\"\n@aside She corrected this later\n")
}

pub const gazette = "Record flood in 1949 Source: County Gazette, 4 May 1949"

pub fn documented_sample() -> Text {
  sample.replace(
    "lost fiddle\n",
    "lost fiddle\n@record flood in 1949 \"County Gazette, 4 May 1949\"\n",
  )
}

pub fn interviewed_sample() -> Text {
  sample.replace("kitchen table\n", "kitchen table\n{interviewed}")
}

pub fn three_asides() -> Text {
  telling("a b", [
    "a in 1900\n@aside First",
    "b in 1960\n@clue b in 1901\n@aside Second\n@clue a in 1902\n@aside Third",
    "a in 1950\n@clue a in 1951\n@clue b in 1961",
  ])
}

pub fn two_quarrels(move: Int) -> Text {
  citing(["flood in 1949"]) + telling("flood wedding move", [
    "wedding 3 years after flood",
    "wedding in 1950",
    "move 1 year after flood",
    "move in {move}",
  ])
}

pub fn too_late() -> Text {
  interviewed + telling("shop trip sale", [
    "shop in 1984",
    "trip 2 years after shop",
    "sale 3 years after shop",
  ])
}

// One loop of 45 remarks, which misses by a year.
pub fn long_way_round() -> List<Text> {
  links = List.filled_by(43, event => "e{event + 1} 1 year after e{event}")
  links + ["e0 in 1900", "e43 in 1944"]
}

// 45 different years for one event.
pub fn many_guesses() -> List<Text> { List.filled_by(45, guess => "e0 in {1900 + 2 * guess}") }

// 86 clues that agree, and put thirty events in the years from 1950 to 1979.
pub fn thirty_steps() -> List<Text> {
  var clues: List<Text> = ["e0 in 1950", "e1 in 1951"]
  for event in 1..30 {
    for gap in 1..=min(event, 3) { clues.push("e{event} {gap} years after e{event - gap}") }
  }

  clues
}
