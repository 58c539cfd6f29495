// Splits a file at its blank lines, and tells the speaker's words from the transcriber's tags.

pub data Tag { line_number: Size, text: Text }

pub data Paragraph { speech: List<Text> = [], tags: List<Tag> = [] }

pub fn split(lines: [Text]) -> List<Paragraph> {
  // Every line that isn't blank or a tag is kept as it was written, once, and in its place.
  claim speech_of(result) == spoken(lines)

  var paragraphs = List<Paragraph>(), current = Paragraph {}
  for at, line in lines {
    invariant speech_of(paragraphs) + current.speech == spoken(lines[..at])

    if line.is_blank() {
      paragraphs.push(replace(edit current, Paragraph {}))
    } else if line.starts_with("@") {
      current.tags.push(Tag { line_number: at + 1, text: line })
    } else {
      current.speech.push(line)
    }
  }

  paragraphs.push(current)
  paragraphs
}

spec fn speech_of(paragraphs: [Paragraph]) -> [Text] {
  paragraphs.flat_map(paragraph => paragraph.speech)
}

spec fn spoken(lines: [Text]) -> [Text] {
  lines.filter(line => not line.is_blank() and not line.starts_with("@"))
}
