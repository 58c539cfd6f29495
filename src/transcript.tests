import ./interview

test "a passage's rows join up to just what was said, at any width" (text: Str, width: u8) {
  said = "Well, {text.replace("\n", " ").replace("\r", " ")} né 冬\n  in fifty."
  story = Story(interview.parse("@event a\n{said}\n@clue a in 1950 \"in fifty\""))
  rows = words(story, 0, [0], Int(width) + 1)
  expect rows.flat_map(row => row.map(piece => piece.text)).join("") == said
}
