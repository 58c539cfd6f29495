// Finds a clue's quote in its passage.
import unicode

// Returns the byte offset at which the quote is first said, in whole words. It may span lines.
pub fn find(words: Str, quote: Str) -> Size? {
  line = words.replace("\n", " ")
  for (start, _) in unicode.char_indices(line) {
    is_here = line[start..].starts_with(quote)
    if is_here and not is_in_word(line, start) and not is_in_word(line, start + quote.size) {
      return start
    }
  }

  none
}

fn is_in_word(line: Str, at: Size) -> Bool {
  var before: Str = line[..at], after: Str = line[at..]
  previous = pop_unaccented(edit before) else return false
  next = after.next_char() else return false
  (is_spelling(previous) and (is_spelling(next) or is_accent(next)))
    or (after.next_char() is some(later) and joins(previous, next, later))
    or (pop_unaccented(edit before) is some(earlier) and joins(earlier, previous, next))
}

// Removes the last character with any accents that follow it, and returns just the character.
fn pop_unaccented(edit text: Str) -> Char? {
  text = unicode.split_suffix_where(text, is_accent).0
  text.next_back()
}

// Whether a mark makes one word of the characters on either side.
fn joins(left: Char, mark: Char, right: Char) -> Bool {
  is_hyphen = mark is '-' | '\u{ad}' | '\u{2010}' | '\u{2011}'
  is_apostrophe = mark is '\'' | '’' | '‘' | '\u{2bc}'
  if is_hyphen or is_apostrophe { return is_spelling(left) and is_spelling(right) }
  mark is ',' | '.' and left.is_digit() and right.is_digit()
}

// Letters with no case are left out, since such writing may not put spaces between its words.
fn is_spelling(c: Char) -> Bool {
  unicode.is_lower(c)
    or unicode.is_upper(c)
    or c.is_digit()
    or unicode.category(c) is :titlecase_letter
}

fn is_accent(c: Char) -> Bool {
  unicode.category(c) is :nonspacing_mark | :spacing_mark | :enclosing_mark
}
