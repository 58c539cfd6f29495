// Splits a file at its blank lines, and tells the speaker's words from the transcriber's tags.
import ./tags { Tag }

pub data Paragraph { speech: List<Text> = [], tags: List<Tag> = [] }

// Returns the tag on this line of the file, if the paragraph has one there.
pub fn Paragraph.tag_on(self, line_number: Int) -> read Tag? {
  tag = try @tags.get(@tags.partition_point(earlier => earlier.line_number < line_number))
  if tag.line_number == line_number { tag } else { none }
}

pub fn split(lines: [Text]) -> List<Paragraph> {
  // Every line that isn't blank or a tag is kept as it was written, once, and in its place.
  claim speech_of(result) == spoken(lines)

  // A paragraph has just the speech and the tags that are between two blank lines.
  claim are_made_of(result, blocks_in(lines))

  var paragraphs = List<Paragraph>(), current = Paragraph {}
  for at, line in lines {
    invariant speech_of(paragraphs) + current.speech == spoken(lines[..at])
    invariant blocks_in(lines[..at]).size == paragraphs.size + 1
    invariant every i, paragraph in paragraphs { is_made_of(paragraph, blocks_in(lines[..at])[i]) }
    invariant is_made_of(current, blocks_in(lines[..at])[paragraphs.size])

    if line.is_blank() {
      paragraphs.push(replace(edit current, Paragraph {}))
    } else if line.starts_with("@") {
      current.tags.push(Tag(at + 1, line))
    } else {
      current.speech.push(line)
    }
  }

  paragraphs.push(current)
  paragraphs
}

pub spec fn speech_of(paragraphs: [Paragraph]) -> [Text] {
  paragraphs.flat_map(paragraph => paragraph.speech)
}

spec fn is_blank(line: [u8]) -> Bool {
  every code in utf8_chars(line) { is_blank_char(code) }
}

spec fn is_tag(line: [u8]) -> Bool { line.starts_with("@") }

pub spec fn spoken(lines: [List<u8>]) -> [List<u8>] {
  lines.filter(line => not is_blank(line) and not is_tag(line))
}

// Returns the runs of lines that the blank ones separate.
pub spec fn blocks_in(lines: [List<u8>]) -> [List<List<u8>>] {
  claim result.size > 0

  line = lines.last() else return [[]]
  before = blocks_in(lines[..lines.size - 1])
  if is_blank(line) { return before + [[]] }
  before[..before.size - 1] + [before[before.size - 1] + [line]]
}

pub spec fn is_made_of(paragraph: Paragraph, block: [List<u8>]) -> Bool {
  paragraph.speech == spoken(block)
    and paragraph.tags.map(tag => tag.text) == block.filter(line => is_tag(line))
}

pub spec fn are_made_of(paragraphs: [Paragraph], blocks: [List<List<u8>>]) -> Bool {
  paragraphs.size == blocks.size and every at, block in blocks { is_made_of(paragraphs[at], block) }
}
