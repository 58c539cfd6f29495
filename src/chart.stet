// Charts the telling against the time told about: a row for each stop, with years running across.
import extra/term_ui as ui
import extra/tui { Frame, Run, Style }
import ./app { App }
import ./dating { Date }
import ./span { Span }
import ./story { Era }
import ./wording { agreed, date_run, disputed, muted, passage_label, run, strong, undated_run }

const axis_rows = 2
const columns_per_tick = 7
const tick_intervals = [1, 2, 5, 10, 20, 50, 100, 200, 500, 1000, 2000, 5000]

pub fn show(edit app: App) {
  ui.with_size((_, rows) => {
    height = max(rows - axis_rows, 0)
    top = (app.position - height / 2).clamp(0, max(app.stops().size - height, 0))
    end = min(top + height, app.stops().size)
    ui.canvas((edit frame) => draw(edit frame, app, top, end))
    ui.on_event(event => {
      :mouse(mouse) = event else return false
      position = top + mouse.row - axis_rows
      is_on_stop = mouse.act is :press(:left) and top <= position < end
      if is_on_stop { app.go_to_position(position) }
      is_on_stop
    })
  })
}

// The era takes up `width` columns from `left`. There's one more on each side, for open ends.
data Scale { era: Era, left: Int, width: Int }

fn Scale.year_count(self) -> Int { @era.last - @era.first + 1 }

fn Scale.column(self, year: Int) -> Int { @left + (year - @era.first) * @width / @year_count() }

// Returns the first and last columns of a span's bar.
fn Scale.columns(self, span: Span) -> (Int, Int) {
  first = span.first.map(year => @column(year))
  last = span.last.map(year => max(@column(year), @column(year + 1) - 1))
  (first else (@left - 1), last else (@left + @width))
}

fn draw(edit frame: Frame, app: App, top: Size, end: Size) {
  story = app.story.value
  left = passage_label(story.interview.passages.size).char_count() + 3
  scale = story.era.map(era => Scale { era, left, width: max(frame.columns - left - 1, 1) })
  if scale is some(years) {
    years.draw_axis(edit frame, end - top)
  } else {
    frame.put(left, 0, "Nothing is dated yet.", muted)
  }

  for position in top..end {
    (stop, row) = (app.stops()[position], axis_rows + position - top)
    is_same_episode = stop.event is not none and stop.event == app.stop().event
    style = if is_same_episode { strong } else { muted }
    if is_same_episode { frame.put(0, row, "•", strong) }
    frame.put(
      1,
      row,
      passage_label(stop.passage),
      if position == app.position { Style { reverse: true } } else { style },
    )

    event = stop.event else {
      frame.put_row(left, row, [undated_run()])
      continue
    }

    title = run(story.interview.event_titles[event], style)
    if story.is_dated(stop) and scale is some(years) {
      years.draw_date(edit frame, row, story.dates[event], title)
    } else {
      frame.put_row(left, row, [title, run(", ", style), date_run(story.dates[event])])
    }
  }
}

fn Scale.draw_axis(self, edit frame: Frame, row_count: Int) {
  frame.put(@left, 1, "─".repeat(@width), muted)
  interval = tick_intervals.first_where(years => years * @width >= columns_per_tick * @year_count())
    else return
  for tick in @era.first.ceil_div(interval)..=@era.last.floor_div(interval) {
    label = "{tick * interval}"
    (first, last) = @columns(Span.exactly(tick * interval))
    column = (first + last) / 2
    frame.put(min(column - 2, frame.columns - label.size), 0, label, Style {})
    frame.put(column, 1, "┬", muted)
    for row in 0..row_count { frame.put(column, axis_rows + row, "·", muted) }
  }
}

fn Scale.draw_date(self, edit frame: Frame, row: Int, date: Date, title: Run) {
  (glyph, style) = if date is :disputed(_) { ("▒", disputed) } else { ("■", agreed) }
  years = date.years()
  for span in years {
    (first, last) = @columns(span)
    frame.put(first, row, glyph.repeat(last - first + 1), style)
    if span.first is none { frame.put(first, row, "◀", style) }
    if span.last is none { frame.put(last, row, "▶", style) }
  }

  @draw_title(edit frame, row, years, title, style)
}

// The title goes beside the bars, or inside one that's unbroken and leaves no room for it.
fn Scale.draw_title(self, edit frame: Frame, row: Int, years: [Span], title: Run, bar: Style) {
  (start, end) = (@columns(years[0]).0, @columns(years[years.size - 1]).1)
  (room_before, room_after) = (max(start - @left, 0), max(frame.columns - end - 2, 0))
  width = tui.display_width(title.text)
  if years.size == 1 and max(room_before, room_after) < width < end - start - 4 {
    // It's filled with the bar's color, or it would look like a gap in the years.
    frame.put(start + 2, row, " {title.text} ", Style { ..bar, reverse: true })
  } else if room_after >= min(width, room_before) {
    frame.put(end + 2, row, tui.truncate(title.text, room_after), title.style)
  } else {
    text = tui.truncate(title.text, room_before)
    frame.put(start - 1 - tui.display_width(text), row, text, title.style)
  }
}
