import ./interview
import ./story { Story }

fn chart_of(clues: Str) -> List<Text> {
  text = "@event a\n@event b\n@event c\n@event d\nHm.\n{clues}"
  app = App.open(Story(interview.parse(text))) else panic("it has no passages")
  var frame = Frame.new((27, 6))
  draw(edit frame, app, 0, app.stops().size)
  frame.text().lines().map(line => copy line.trim_end())
}

test "bars cover just the years that are allowed, at a column for each year" {
  expect chart_of("""
    @clue a in 1950-1952
    @clue b in 1958
    @clue b in 1970
    @clue c after 1964
    @about d
    """)
    == [
      "   1950      1960      1970",
      "     ┬─────────┬─────────┬",
      "•¶1  ■■■ a     ·         ·",
      " ¶1  ·     b ▒ ·         ▒",
      " ¶1  ·         ·  c ■■■■■■▶",
      " ¶1  d, undated·         ·",
    ]
}

test "passages are listed though nothing has a year" {
  expect chart_of("")[..3] == ["     Nothing is dated yet.", "", " ¶1  undated"]
}

test "a bar that fills the chart still has its title" {
  expect chart_of("@clue a in 1950-1970")[2] == "•¶1  ■■ a ■■■■■■■■■■■■■■■■"
}
