// The words and colors that all screens use for dates and passages.
import extra/tui { Run, Style }
import ./dating { Date }
import ./span { Span }

pub const plain = Style {}
pub const strong = Style { bold: true }
pub const muted = Style { dim: true }
pub const agreed = Style { color: :cyan }
pub const disputed = Style { color: :yellow }
pub const settled = Style { color: :magenta }

pub fn run(text: Str, style: Style = plain) -> Run { Run { text, style } }

pub fn passage_label(passage: Size) -> Text { "¶{passage + 1}" }

pub fn span_text(span: Span) -> Text {
  match (span.first, span.last) {
    (some(first), some(last)) => if first == last { "{first}" } else { "{first}–{last}" }
    (some(first), none) => "{first} onward"
    (none, some(last)) => "up to {last}"
    (none, none) => "any year"
  }
}

pub fn undated_run() -> Run { run("undated", muted) }

pub fn date_run(date: Date) -> Run {
  years = date.years().map(span_text).join(" or ")
  match date {
    :agreed(_) => run(years, agreed)
    :disputed(_) => run("{years} (disputed)", disputed)
    :any_year(_) => run("any year (disputed)", disputed)
    :undated(_) => undated_run()
    :tangled => run("too tangled to date", disputed)
  }
}

expect span_text(Span.between(1950, 1952)) == "1950–1952"
expect span_text(Span { last: 1952 }) == "up to 1952"
expect span_text(Span { first: 1952 }) == "1952 onward"
expect date_run(:tangled).text == "too tangled to date"
