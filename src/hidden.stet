// Finds tags that would pass for speech, and speech that would vanish into a tag. A file's lines
// end only at LF, but an editor shows other breaks just the same.
import unicode
import ./tags

const own_line = "a tag needs a line of its own"

// Says what's hidden in the line, if anything is, and how to put it right.
pub fn problem_in(line: Str) -> Text? {
  rows = unicode.split_where(line, is_break)
  if line.starts_with("@") {
    if rows[1..].all(row => row.is_blank()) { return none }
    return "text after a CR or a word processor's line break would be lost in this tag: "
      + "replace the break with an ordinary new line"
  }

  at = rows.find_where(row => tags.keyword_named(first_visible_word(row)) is not none)
    else return "{try keyword_within(line)} would be shown as speech: {own_line}"
  keyword = first_visible_word(rows[at])
  if at == 0 {
    return "an indented {keyword} would be shown as speech: remove the space before it, since {own_line}"
  }

  "{keyword} after a CR or a word processor's line break would be shown as speech: "
    + "put it at the start of an ordinary new line, since {own_line}"
}

// Returns a keyword that comes before a space or the end of the line, in whatever case it's typed.
fn keyword_within(line: Str) -> Str? {
  if not line.has('@') { return none }
  for word in unicode.split_where(line, c => c.is_space()) {
    start = word.find_last('@') else continue
    typed = unicode.split_suffix_where(word[start..], is_invisible).0
    if tags.keyword_named(typed.lower_ascii()) is not none { return typed }
  }

  none
}

fn is_break(c: Char) -> Bool {
  c is '\r' | '\u{b}' | '\u{c}' | '\u{85}' | '\u{2028}' | '\u{2029}'
}

fn first_visible_word(row: Str) -> Str {
  unindented = unicode.split_prefix_where(row, is_invisible).1
  unicode.split_prefix_where(unindented, c => not is_invisible(c)).0
}

pub fn is_all_invisible(text: Str) -> Bool { first_visible_word(text).is_empty() }

fn is_invisible(c: Char) -> Bool { c.is_space() or unicode.is_default_ignorable(c) }
