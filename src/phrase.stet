// Reads the wording of a clue, such as "two winters after move".
import ./span { Span }

// `anchor` is the name of an event. If there's none, `gap` has calendar years.
pub data Phrase { anchor: Text? = none, gap: Span }

// A word such as 1800s, which could mean a decade or a century. This has its first two digits.
pub data UnclearDecade { hundreds: Text }

pub fn UnclearDecade.message(self) -> Text {
  first = "{@hundreds}00"
  "{first}s could be a decade or a century: write {first}-{@hundreds}09 or {first}-{@hundreds}99"
}

// The event that ages are counted from.
const birth = "birth"

const number_words = [
  "one", "two", "three", "four", "five", "six", "seven", "eight", "nine", "ten", "eleven", "twelve",
]

// Returns none if the words aren't a clue.
pub fn parse(words: [Str]) -> Phrase? {
  match words {
    ["in", years] => Phrase { gap: try calendar_years(years) }
    ["before", word] if year(word) is some(limit) => Phrase { gap: Span { last: limit - 1 } }
    ["after", word] if year(word) is some(limit) => Phrase { gap: Span { first: limit + 1 } }
    ["same", "year", "as", anchor] => Phrase { anchor, gap: Span.exactly(0) }
    // An age lasts from one birthday into the next calendar year.
    ["at", "age", ages] => Phrase {
      anchor: birth,
      gap: (try counts(ages)).plus(Span.between(0, 1)),
    }
    [side, anchor] => relative(Span { first: 0 }, side, anchor)
    [amount, unit, side, anchor] => relative(try in_years(try counts(amount), unit), side, anchor)
    ["at", "least", amount, unit, side, anchor] => {
      years = try in_years(Span.exactly(try count(amount)), unit)
      relative(Span { first: years.first }, side, anchor)
    }
    ["at", "most", amount, unit, side, anchor] => {
      years = try in_years(Span.exactly(try count(amount)), unit)
      relative(Span { first: 0, last: years.last }, side, anchor)
    }
    else => none
  }
}

fn relative(distance: Span, side: Str, anchor: Str) -> Phrase? {
  match side {
    "after" => Phrase { anchor, gap: distance }
    "before" => Phrase { anchor, gap: distance.negated() }
    else => none
  }
}

fn in_years(amount: Span, unit: Str) -> Span? {
  match unit.trim_suffix("s") {
    "year" => amount
    // The first summer after an event is in the same year or the next, depending on its month.
    "winter" | "spring" | "summer" | "autumn" | "fall" if amount.first != 0 =>
      amount.plus(Span.between(-1, 0))
    else => none
  }
}

// Reads 1952, 1950-1953 or 1950s.
fn calendar_years(word: Str) -> Span? {
  decade = word.strip_suffix("s") else return range_of(word, year)
  first = try year(decade)
  if decade.strip_suffix("00") is some(hundreds) { fail UnclearDecade { hundreds } }
  if first % 10 == 0 { Span.between(first, first + 9) } else { none }
}

fn counts(word: Str) -> Span? { range_of(word, count) }

fn range_of(word: Str, number: fn(Str) -> Int?) -> Span? {
  hyphenated = word.replace("–", "-")
  (low, high) = hyphenated.cut('-')
  (first, last) = (try number(low), try number(high else low))
  if first <= last { Span.between(first, last) } else { none }
}

// A year has four digits, so that "52" isn't taken for the first century.
pub fn year(word: Str) -> Int? {
  if word.size == 4 { digits(word) } else { none }
}

fn count(word: Str) -> Int? { number_words.find(word).map(at => at + 1) else digits(word) }

fn digits(word: Str) -> Int? {
  if word.size <= 4 { Int(try word.parse_digits(10)) } else { none }
}
