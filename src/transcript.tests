import random
import unicode
import ./interview
import ./tellings { citing, corrected_sample, documented_sample, numbered_words, telling }
import ./view {
  click, escape, open, passages_visited, prose_after, screen_after, small, tall, underlined_in,
}

test "told order stops at each of a passage's events, and at both ends" {
  expect passages_visited("", "kjjjjkGjg") == [1, 2, 3, 3, 4, 3, 17, 17, 1]
  expect screen_after("j").contains("▌ ¶2 The strike, 1968")
}

test "changing the order keeps the place" {
  expect passages_visited("j", "ogjjoj") == [2, 6, 7, 12, 12, 13]
  expect screen_after("o").contains("In the order lived")
}

test "the place in a long passage is kept by a change of order, and by a look at its date" {
  words = numbered_words(300).join(" ")
  var terminal = open("@event a\nFirst.\n\n{words}\n@clue a in 1950", (100, 14))
  expect terminal.press("j   ").text().contains("w190.")
  expect terminal.press(each("o", "w{escape}")).text().contains("w190.")
  expect terminal.press(each("w\r", "e\r")).text().contains("w0.")
}

test "a click on the chart or the transcript selects that passage" {
  expect screen_after(click(70, 9)).contains("▌ ¶4 The flood")
  expect screen_after(click(10, 7)).contains("▌ ¶2 The strike")
}

test "n and p go around every return to an episode, in either order" {
  expect passages_visited(each("jjj", "jjjo"), "nnnpp") == [4, 17, 3, 17, 4]
  expect screen_after("jjj").contains("Told in 3 passages: ¶3 ¶4 ¶17")
  expect passages_visited("", "np") == [1, 1]
}

test "u goes around the passages that have no event, or an event with no date" {
  expect passages_visited("", "uuu") == [8, 14, 1]
  expect passages_visited("og", "uuuu") == [8, 1, 14, 8]
}

test "the words that a clue quotes are underlined" {
  var terminal = open("@event a\nIt was in\nfifty, I think.\n@clue a in 1950 \"in fifty\"")
  expect underlined_in(terminal.press("")) == ["in", "fifty"]
}

test "control characters in speech can't reach the terminal" {
  rows = screen_after("", "One\x1b[31mtwo\x07three\u{2028}four\u{202e}five").lines()
  expect rows[3].starts_with("│▌ One?[31mtwo?three ") and rows[4].starts_with("│▌ fourfive ")
}

test "a passage's heading says that a remark is set aside, and its quote is still underlined" {
  var terminal = open(corrected_sample(), small)
  frame = terminal.press("jjjjjn{each("", "o")}")
  expect frame.text().contains("▌ ¶13 The wedding, 1950  set aside")
  expect frame.text().count("set aside") == 1
  expect underlined_in(frame).has("June of fifty-two")
}

test "an event whose only clue is set aside is undated, and u reaches its passage" {
  text = telling("move flood", ["move in 1950", "flood in 1947\n@aside Another flood"])
  expect screen_after("u", text).contains("▌ ¶2 flood, undated  set aside")
  expect prose_after("uw", text, small)
    .contains("Not counted ¶2 flood in 1947 set aside: Another flood")
}

test "a record overrules a remark, whose passage still tells of its event" {
  events = prose_after("e", documented_sample(), tall)
  expect not events.contains("disputed")
    and events.contains(
      each(
        "no conflicts · 1 settled",
        "The flood, 1949 Told in 3 passages: ¶3 ¶4 ¶17",
        "The wedding, 1952 Told",
        "The move to Alder, 1954 Told",
      )
    )
  expect screen_after(each("jjjj", "jjjjo"), documented_sample())
    .contains("▌ ¶4 The flood, 1949  overruled")
}

test "a heading says both, wherever its passage comes up, and s opens there after any records" {
  text = citing(["a in 1950", "b in 1960"])
    + telling("a b", ["a in 1900", "a in 1901\n@clue b in 1902\n@aside No"])
  (keys, dates) = each(("j", "a, 1950 · b, 1960"), ("jo", "a, 1950"), ("oG", "b, 1960"))
  expect screen_after(keys, text).contains("▌ ¶2 {dates}  overruled  set aside")
  expect screen_after("{keys}s", text).contains("▌ ¶2 a in 1901  overruled")
}

test "a passage's rows join up to just what was said, at any width" (text: Str, width: u8) {
  said = "Well, {text.replace("\n", " ").replace("\r", " ")} né 冬\n  in fifty."
  var parsed = interview.parse("@event a\nin fifty\n@clue a in 1950 \"in fifty\"")
  parsed.passages[0].words = said  // In a file, a drawn line break could hide a tag.
  rows = words(Story(parsed), 0, [0], Int(width) + 1)
  expect rows.flat_map(row => row.map(piece => piece.text)).join("") == said
}

// Returns the passage with brackets around what's underlined, or none if the quote is refused.
fn underlined(said: Str, quote: Str) -> Text? {
  parsed = interview.parse("@event a\n{said}\n@clue a in 1950 \"{quote}\"") catch _ { return none }
  pieces = words(Story(parsed), 0, [0], 1000)[0]
  pieces.map(piece => if piece.style.underline { "[{piece.text}]" } else { piece.text }).join("")
}

// Most of these are parts of others.
const vocabulary = ["ten", "often", "tenth", "six", "sixteen", "né", "née", "é", "19", "1950"]

test "a quote is accepted just if its words were said, and is underlined there" (seed: u64) {
  var rng = random.new(seed)
  said = List.filled_by(1 + rng.below(12), _ => vocabulary[rng.below(vocabulary.size)])
  quoted = List.filled_by(1 + rng.below(2), _ => vocabulary[rng.below(vocabulary.size)])
  var expected: Text? = none
  for at in reverse 0..said.size {
    if said[at..].first_items(quoted.size) != quoted { continue }
    before = said[..at].map(word => "{word} ").join("")
    after = said[at + quoted.size..].map(word => " {word}").join("")
    expected = "({before}[{quoted.join(" ")}]{after})"
  }

  expect underlined("({said.join(" ")})", quoted.join(" ")) == expected
}

test "a quote can be anywhere in writing that has no spaces" {
  expect underlined("我们是两年后搬家的", "两年后") == "我们是[两年后]搬家的"
}

test "a quote is underlined where it's first said in whole words" {
  expect underlined("We came in sixty-eight, but Tom came in sixty.", "came in sixty")
    == "We came in sixty-eight, but Tom [came in sixty]."
}

test "a quote can't stop at a word's hyphen, apostrophe, comma or accent" {
  (said, quote) = each(
    ("We came in sixty-eight.", "in sixty"),
    ("I can't say.", "I can"),
    ("I can’t say.", "I can"),
    ("It was 1,500.", "500"),
    ("re\u{301}sume\u{301}", "sume"),
  )
  expect underlined(said, quote) is none
}

test "a dash or a quotation mark ends a word" {
  said = each(
    "It was in sixty--no, later.",
    "It was in sixty—no, later.",
    "She said 'in sixty', I think.",
  )
  expect underlined(said, "in sixty") == said.replace("in sixty", "[in sixty]")
}

const whole_words = [
  "sixty",
  "sixty-eight",
  "six\u{2010}ty",
  "six\u{2011}ty",
  "six\u{ad}ty",
  "mid-1950s",
  "1950-53",
  "can't",
  "can’t",
  "can\u{2bc}t",
  "O‘Dea",
  "rock'n'roll",
  "60's",
  "1,500",
  "2.5",
  "1,000.50",
  "I",
  "re\u{301}sume\u{301}",
  "Rene\u{301}'s",
  "Vie\u{323}\u{302}t",
  "ᾍδης",
  "по-моему",
]

const separators = [" ", ", ", ". ", "--", "—", "–", " -", "- ", " '", "’ ", "''", "\"", "...", "/"]

test "a quote can begin or end anywhere but inside a word" (seed: u64) {
  var rng = random.new(seed), said = "(", inside = List<Int>()
  for _ in 0..4 {
    word = whole_words[rng.below(whole_words.size)]
    for at in 1..word.size { inside.push(said.size + at) }
    said.add("{word}{separators[rng.below(separators.size)]}")
  }

  // With a bracket in it, each quote is only said once.
  said.add(")")
  for (at, _) in unicode.char_indices(said) {
    if at == 0 { continue }
    (before, after) = (said[..at], said[at..])
    if inside.has(at) {
      expect underlined(said, before) is none and underlined(said, after) is none
    } else {
      expect underlined(said, before) == "[{before}]{after}"
      expect underlined(said, after) == "{before}[{after}]"
    }
  }
}

test "a comma or a point only joins digits, and nothing joins writing that has no capitals" {
  (quote, rest) = each(("sixty", ",no"), ("sixty", ".5"), ("60", ",no"), ("ב", "-1950"))
  expect underlined("{quote}{rest}", quote) == "[{quote}]{rest}"
  expect underlined("किताब", each("क", "कि")) == "[कि]ताब"
}
