import random
import ./interview
import ./model
import ./story { Story }

fn chart_of(clues: Str) -> List<Text> {
  text = "@event a\n@event b\n@event c\n@event d\nHm.\n{clues}"
  app = App.open(Story(interview.parse(text))) else panic("it has no passages")
  var frame = Frame.new((27, 6))
  draw(edit frame, app, 0, app.stops().size)
  frame.text().lines().map(line => copy line.trim_end())
}

test "bars cover just the years that are allowed, at a column for each year" {
  expect chart_of("""
    @clue a in 1950-1952
    @clue b in 1958
    @clue b in 1970
    @clue c after 1964
    @about d
    """)
    == [
      "   1950      1960      1970",
      "     ┬─────────┬─────────┬",
      "•¶1  ■■■ a     ·         ·",
      " ¶1  ·     b ▒ ·         ▒",
      " ¶1  ·         ·  c ■■■■■■▶",
      " ¶1  d, undated·         ·",
    ]
}

test "passages are listed though nothing has a year" {
  expect chart_of("")[..3] == ["     Nothing is dated yet.", "", " ¶1  undated"]
}

test "a bar that fills the chart still has its title" {
  expect chart_of("@clue a in 1950-1970")[2] == "•¶1  ■■ a ■■■■■■■■■■■■■■■■"
}

test "a column can stand for five years" {
  expect chart_of("@clue a in 1900-1909\n@clue b before 1951\n@clue c in 2004")[..5] == [
    "   1900      1950      2000",
    "     ┬─────────┬─────────┬",
    "•¶1  ■■ a      ·         ·",
    " ¶1 ◀■■■■■■■■■■■ b       ·",
    " ¶1  ·         ·       c ■",
  ]
}

test "a year can take seven columns" {
  expect chart_of("@clue a in 1950\n@clue b in 1951-1952\n@clue c after 1951")[..5] == [
    "      1950   1951   1952",
    "     ───┬──────┬──────┬───",
    "•¶1  ■■■■■■■ a ·      ·",
    " ¶1     · b ■■■■■■■■■■■■■■",
    " ¶1     ·      · c ■■■■■■■▶",
  ]
}

// Whether a column stands for a year. With more years than columns, a year is in the column where
// it begins. With fewer, a column belongs to the year in which it ends.
fn stands_for(column: Int, width: Int, year: Int, year_count: Int) -> Bool {
  if year_count >= width {
    return column * year_count <= year * width < (column + 1) * year_count
  }

  year * width < (column + 1) * year_count <= (year + 1) * width
}

// Returns one to three clues that date event a, within `year_count` years from 1900.
fn guesses(year_count: Int, edit rng: random.Rng) -> Text {
  var clues = ""
  for _ in 0..=rng.below(3) {
    first = 1900 + rng.below(year_count)
    last = min(first + rng.below(year_count), 1899 + year_count)
    wordings = ["in {first}", "in {first}-{last}", "before {first + 1}", "after {first - 1}"]
    clues.add("@clue a {wordings[rng.below(4)]}\n")
  }

  clues
}

test "at any scale, a bar has the columns of its years and no others" (seed: u64) {
  var rng = random.new(seed)
  (width, year_count) = (1 + rng.below(70), 1 + rng.below(each(12, 150)))
  title = "x".repeat(1 + rng.below(30))
  text = "@event a {title}\n@event era\nHm.\n{guesses(year_count, edit rng)}"
    + "@clue era in 1900-{1899 + year_count}"
  app = App.open(Story(interview.parse(text))) else panic("it has no passages")
  date = app.story.dates[0]
  if date is :undated(_) | :any_year(_) { return }

  // The label takes four columns, and there's one at each side for an open end.
  var frame = Frame.new((width + 6, 3))
  draw(edit frame, app, 0, 1)
  mark = if date is :disputed(_) { '▒' } else { '■' }
  cells = frame.runs()[2]
    .flat_map(piece => piece.text.char_list()
      .map(c => if piece.style.reverse { mark } else { c }))[4..]
  spans = date.years()
  expect (cells[0] == '◀') == spans.any(span => span.first is none)
  expect (cells.get(width + 1) == '▶') == spans.any(span => span.last is none)
  for column in 0..width {
    years = List
      .filled_by(year_count, year => year)
      .filter(year => stands_for(column, width, year, year_count))
    is_allowed = years.any(year => spans.any(span => model.is_in(span, 1900 + year)))
    expect (cells.get(column + 1) == mark) == is_allowed
  }
}

test "at any scale, a tick is at the year that it's labeled with" (seed: u64) {
  var rng = random.new(seed)
  (width, year_count, first) = (10 + rng.below(70), 1 + rng.below(150), 1900 + rng.below(20))
  var frame = Frame.new((width + 6, 2))
  Scale { era: Era { first, last: first + year_count - 1 }, left: 5, width }.draw_axis(
    edit frame,
    0,
  )
  rows = frame.text().lines().map(line => copy line)
  labels = (rows.first() else "").words().map(label => label.to_int() else panic("it isn't a year"))
  var ticks = List<Int>()
  for column, c in rows[1].char_list() {
    if c == '┬' { ticks.push(column - 5) }
  }

  expect ticks.size == labels.size
  for at, year in labels {
    expect stands_for(ticks[at], width, year - first, year_count)
  }
}
