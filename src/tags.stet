// The transcriber's tags. Each is a line that begins with @ and a keyword.

pub type Keyword = title | interviewed | event | about | clue | aside | record | note

// `name` includes the @.
pub fn keyword_named(name: Str) -> Keyword? { Keyword.from_name(try name.strip_prefix("@")) }

// Returns "@title, @interviewed" and so on, with "or" before the last.
pub fn every_name() -> Text {
  names = Keyword.all.map(keyword => "@{keyword.name}")
  "{names[..names.size - 1].join(", ")} or {names[names.size - 1]}"
}

// The line's `text` is split into `name` and `rest`. `keyword` is none if no tag has that name.
pub type Tag {
  pub readonly line_number: Size,
  pub readonly text: Text,
  pub readonly name: Text,
  pub readonly keyword: Keyword?,
  pub readonly rest: Text,
}
  claim (@keyword == :clue) == (first_word(@text).0 == "@clue") and @rest == first_word(@text).1

pub fn Tag.new(line_number: Size, text: Str) -> Tag {
  claim result.text == text

  (name, rest) = first_word(text)
  Tag { line_number, text, name, keyword: keyword_named(name), rest }
}

// Returns the first word and the rest.
pub fn first_word(text: Str) -> (Str, Str) {
  word = text.words().first() else ""
  (word, text.trim().trim_prefix(word).trim())
}
