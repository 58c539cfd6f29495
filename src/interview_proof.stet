// The terms for claiming that a file's words and clues end up in the right passages.
part of interview

// Whether each paragraph with speech is a passage, with just its words and just its clues.
spec fn is_read_from(read: Interview, found: [Paragraph]) -> Bool {
  with_speech = found.filter(paragraph => paragraph.speech.size > 0)
  read.passages.size == with_speech.size and every at, paragraph in with_speech {
    read.passages[at].words == paragraph.speech.join("\n")
      and wordings_at(read.remarks, at) == wordings_in(paragraph.tags)
  }
}

spec fn wordings_at(remarks: [Remark], passage: Int) -> [Text] {
  remarks.filter(remark => remark.passage == passage).map(remark => remark.wording)
}

// Returns what each @clue tag has between its keyword and any quote.
spec fn wordings_in(tags: [Tag]) -> [List<u8>] {
  clues = tags.filter(tag => first_word(tag.text).0 == "@clue")
  clues.map(tag => first_word(tag.text).1.cut('"').0.trim())
}

spec fn has_remarks_in_place(read: Interview) -> Bool {
  every remark in read.remarks {
    read.passages.get(remark.passage) is some(passage) and passage.events.has(remark.clue.event)
  }
}

spec fn words_of(read: Interview) -> [Text] { read.passages.map(passage => passage.words) }
