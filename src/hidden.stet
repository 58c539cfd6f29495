// Finds tags that would pass for speech, and speech that would vanish into a tag. A file's lines
// end only at LF, but an editor shows other breaks just the same.
import unicode

const keywords = [
  "@title", "@interviewed", "@event", "@about", "@clue", "@aside", "@record", "@note",
]

// Says what's hidden in the line, if anything is, and how to put it right.
pub fn problem_in(line: Str) -> Text? {
  rows = unicode.split_where(line, is_break)
  if line.starts_with("@") {
    if rows[1..].all(row => row.is_blank()) { return none }
    return "text after a CR or a word processor's line break would be lost in this tag: "
      + "replace the break with an ordinary new line"
  }

  at = try rows.find_where(row => keywords.has(first_visible_word(row)))
  keyword = first_visible_word(rows[at])
  if at == 0 {
    return "an indented {keyword} would be shown as speech: remove the space before it"
  }

  "{keyword} after a CR or a word processor's line break would be shown as speech: "
    + "put it at the start of an ordinary new line"
}

fn is_break(c: Char) -> Bool {
  c is '\r' | '\u{b}' | '\u{c}' | '\u{85}' | '\u{2028}' | '\u{2029}'
}

fn first_visible_word(row: Str) -> Str {
  unindented = unicode.split_prefix_where(row, is_invisible).1
  unicode.split_prefix_where(unindented, c => not is_invisible(c)).0
}

pub fn is_all_invisible(text: Str) -> Bool { first_visible_word(text).is_empty() }

fn is_invisible(c: Char) -> Bool { c.is_space() or unicode.is_default_ignorable(c) }
