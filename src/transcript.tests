import random
import unicode
import ./interview

test "a passage's rows join up to just what was said, at any width" (text: Str, width: u8) {
  said = "Well, {text.replace("\n", " ").replace("\r", " ")} né 冬\n  in fifty."
  var parsed = interview.parse("@event a\nin fifty\n@clue a in 1950 \"in fifty\"")
  parsed.passages[0].words = said  // In a file, a drawn line break could hide a tag.
  rows = words(Story(parsed), 0, [0], Int(width) + 1)
  expect rows.flat_map(row => row.map(piece => piece.text)).join("") == said
}

// Returns the passage with brackets around what's underlined, or none if the quote is refused.
fn underlined(said: Str, quote: Str) -> Text? {
  parsed = interview.parse("@event a\n{said}\n@clue a in 1950 \"{quote}\"") catch _ { return none }
  pieces = words(Story(parsed), 0, [0], 1000)[0]
  pieces.map(piece => if piece.style.underline { "[{piece.text}]" } else { piece.text }).join("")
}

// Most of these are parts of others.
const vocabulary = ["ten", "often", "tenth", "six", "sixteen", "né", "née", "é", "19", "1950"]

test "a quote is accepted just if its words were said, and is underlined there" (seed: u64) {
  var rng = random.new(seed)
  said = List.filled_by(1 + rng.below(12), _ => vocabulary[rng.below(vocabulary.size)])
  quoted = List.filled_by(1 + rng.below(2), _ => vocabulary[rng.below(vocabulary.size)])
  var expected: Text? = none
  for at in reverse 0..said.size {
    if said[at..].first_items(quoted.size) != quoted { continue }
    before = said[..at].map(word => "{word} ").join("")
    after = said[at + quoted.size..].map(word => " {word}").join("")
    expected = "({before}[{quoted.join(" ")}]{after})"
  }

  expect underlined("({said.join(" ")})", quoted.join(" ")) == expected
}

test "a quote can be anywhere in writing that has no spaces" {
  expect underlined("我们是两年后搬家的", "两年后") == "我们是[两年后]搬家的"
}

test "a quote is underlined where it's first said in whole words" {
  expect underlined("We came in sixty-eight, but Tom came in sixty.", "came in sixty")
    == "We came in sixty-eight, but Tom [came in sixty]."
}

test "a quote can't stop at a word's hyphen, apostrophe, comma or accent" {
  (said, quote) = each(
    ("We came in sixty-eight.", "in sixty"),
    ("I can't say.", "I can"),
    ("I can’t say.", "I can"),
    ("It was 1,500.", "500"),
    ("re\u{301}sume\u{301}", "sume"),
  )
  expect underlined(said, quote) is none
}

test "a dash or a quotation mark ends a word" {
  said = each(
    "It was in sixty--no, later.",
    "It was in sixty—no, later.",
    "She said 'in sixty', I think.",
  )
  expect underlined(said, "in sixty") == said.replace("in sixty", "[in sixty]")
}

const whole_words = [
  "sixty",
  "sixty-eight",
  "six\u{2010}ty",
  "six\u{2011}ty",
  "six\u{ad}ty",
  "mid-1950s",
  "1950-53",
  "can't",
  "can’t",
  "can\u{2bc}t",
  "O‘Dea",
  "rock'n'roll",
  "60's",
  "1,500",
  "2.5",
  "1,000.50",
  "I",
  "re\u{301}sume\u{301}",
  "Rene\u{301}'s",
  "Vie\u{323}\u{302}t",
  "ᾍδης",
  "по-моему",
]

const separators = [" ", ", ", ". ", "--", "—", "–", " -", "- ", " '", "’ ", "''", "\"", "...", "/"]

test "a quote can begin or end anywhere but inside a word" (seed: u64) {
  var rng = random.new(seed), said = "(", inside = List<Int>()
  for _ in 0..4 {
    word = whole_words[rng.below(whole_words.size)]
    for at in 1..word.size { inside.push(said.size + at) }
    said.add("{word}{separators[rng.below(separators.size)]}")
  }

  // With a bracket in it, each quote is only said once.
  said.add(")")
  for (at, _) in unicode.char_indices(said) {
    if at == 0 { continue }
    (before, after) = (said[..at], said[at..])
    if inside.has(at) {
      expect underlined(said, before) is none and underlined(said, after) is none
    } else {
      expect underlined(said, before) == "[{before}]{after}"
      expect underlined(said, after) == "{before}[{after}]"
    }
  }
}

test "a comma or a point only joins digits, and nothing joins writing that has no capitals" {
  (quote, rest) = each(("sixty", ",no"), ("sixty", ".5"), ("60", ",no"), ("ב", "-1950"))
  expect underlined("{quote}{rest}", quote) == "[{quote}]{rest}"
  expect underlined("किताब", each("क", "कि")) == "[कि]ताब"
}
