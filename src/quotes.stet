// Finds a clue's quote in its passage.
import unicode

// Returns the byte offset at which the quote is first said, in whole words. It may span lines.
pub fn find(words: Str, quote: Str) -> Size? {
  line = words.replace("\n", " ")
  for (start, _) in unicode.char_indices(line) {
    is_here = line[start..].starts_with(quote)
    if is_here and not is_in_word(line, start) and not is_in_word(line, start + quote.size) {
      return start
    }
  }

  none
}

fn is_in_word(line: Str, at: Size) -> Bool {
  ending = unicode.split_suffix_where(line[..at], is_spelling).1
  beginning = unicode.split_prefix_where(line[at..], is_spelling).0
  not ending.is_empty() and not beginning.is_empty()
}

// Letters with no case are left out, since such writing may not put spaces between its words.
fn is_spelling(c: Char) -> Bool { unicode.is_lower(c) or unicode.is_upper(c) or c.is_digit() }
