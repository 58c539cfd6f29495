// Finds tags that would pass for speech, and speech that would vanish into a tag. A file's lines
// end only at LF, but an editor shows other breaks just the same.
import unicode
import ./tags

const own_line = "a tag needs a line of its own"

// Says what's hidden in the line, if anything is, and how to put it right.
pub fn problem_in(line: Str) -> Text? {
  if line.starts_with("@") { speech_in_tag(line) } else { tag_in_speech(line) }
}

fn speech_in_tag(line: Str) -> Text? {
  if unicode.split_where(line, is_break)[1..].all(row => row.is_blank()) { return none }
  "text after a CR or a word processor's line break would be lost in this tag: "
    + "replace the break with an ordinary new line"
}

// A tag's name in a line of speech, as it was typed.
data Stray { name: Str, place: Place }

type Place = indented | after_break | among_words

// If there are several, one that looks as if it starts a line is reported first.
fn tag_in_speech(line: Str) -> Text? {
  Stray { name, place } = try strays_in(line).min_by(stray => stray.place is :among_words)
  match place {
    :indented =>
      "an indented {name} would be shown as speech: remove the space before it, since {own_line}"
    :after_break => "{name} after a CR or a word processor's line break would be shown as speech: "
      + "put it at the start of an ordinary new line, since {own_line}"
    :among_words => "{name} would be shown as speech: {own_line}"
  }
}

fn strays_in(line: Str) -> List<Stray> {
  var strays = List<Stray>()
  for start, byte in line.bytes {
    if byte == '@' and stray_at(line, start) is some(stray) { strays.push(stray) }
  }

  strays
}

const letters = ascii_set_where(c => c is 'a'..='z' | 'A'..='Z')

fn stray_at(line: Str, start: Size) -> Stray? {
  end = line.skip(start + 1, letters)
  name = line[start..end]
  if tags.keyword_named(name.lower_ascii()) is none { return none }

  // Anything visible directly after the name makes it some other word.
  (gap, later) = unicode.split_prefix_where(line[end..], is_invisible)
  if gap.is_empty() and not later.is_empty() { return none }

  (earlier, indent) = unicode.split_suffix_where(line[..start], is_invisible)
  is_exact = name == name.lower_ascii()
  place: Place = if is_exact and indent.chars.any(is_break) {
    :after_break
  } else if is_exact and earlier.is_empty() {
    :indented
  } else if later.is_empty() or gap.chars.any(c => c.is_space()) {
    :among_words
  } else {
    return none  // The word goes on, as it may after a soft hyphen.
  }

  Stray { name, place }
}

fn is_break(c: Char) -> Bool {
  c is '\r' | '\u{b}' | '\u{c}' | '\u{85}' | '\u{2028}' | '\u{2029}'
}

pub fn is_all_invisible(text: Str) -> Bool { text.chars.all(is_invisible) }

fn is_invisible(c: Char) -> Bool { c.is_space() or unicode.is_default_ignorable(c) }
