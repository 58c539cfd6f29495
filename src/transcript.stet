// Draws the passages. The speaker's words get rows of their own, apart from all that's said of
// them.
import extra/tui { Run, Style, StyledRange }
import ./app { App }
import ./cards { Move, Row, Scroll, add_mark }
import ./quotes
import ./story { Story }
import ./wording { date_run, disputed, muted, passage_label, run, settled, strong, undated_run }

// In told order there's a card for each passage. In lived order there's one for each stop, so a
// passage that tells of two events is found at both.
pub fn show(edit app: App, edit scroll: Scroll) {
  count = if app.order is :told { app.story.interview.passages.size } else { app.stops().size }
  shown = app  // Only one of the closures can have the app itself.
  cards.show(
    count,
    selected_card(app),
    edit scroll,
    (at, width) => card(shown, at, width),
    move => {
      follow(edit app, move)
      selected_card(app)
    },
  )
}

// A pick names a card, but any other move goes by stops, even within one passage.
fn follow(edit app: App, move: Move) {
  match move {
    :pick(passage) if app.order is :told => app.go_to_passage(passage)
    else => app.go_to_position(move.from(app.position, app.stops().size))
  }
}

fn selected_card(app: App) -> Size {
  if app.order is :told { app.stop().passage } else { app.position }
}

// Changes the order, and stays as far through the passage as the reader was.
pub fn switch_order(edit app: App, edit scroll: Scroll) {
  before = selected_card(app)
  app.switch_order()
  scroll = scroll.renumbered(before, selected_card(app))
}

fn card(app: App, at: Size, width: Size) -> List<Row> {
  story = app.story.value
  passage = if app.order is :told { at } else { app.stops()[at].passage }
  events = story.interview.passages[passage].events.filter(
    event => app.order is :told or app.stops()[at].event == event
  )
  remarks = story.remarks_where(remark => remark.passage == passage)

  var heading: List<Run> = [run("{passage_label(passage)} ", muted)]
  if events.is_empty() { heading.push(undated_run()) }
  for place, event in events {
    if place > 0 { heading.push(run(" · ", muted)) }
    style = if app.stop().event == event { strong } else { muted }
    heading += [run("{story.interview.event_titles[event]}, ", style), date_run(story.dates[event])]
  }

  var rows = tui.wrap(heading + dispute_flags(story, remarks), width)
  if remarks.any(remark => story.is_overruled(remark)) {
    add_mark(edit rows, run("overruled", settled), width)
  }

  if remarks.any(remark => story.interview.remarks[remark].aside is not none) {
    add_mark(edit rows, run("set aside", settled), width)
  }

  rows + words(story, passage, remarks, width)
}

// Names each dispute that any of these remarks is in.
pub fn dispute_flags(story: Story, remarks: [Size]) -> List<Run> {
  involved = Set.of(remarks.filter_map(remark => story.dispute_with(remark)))

  // The spaces within a flag don't break, so that it stays on one row.
  involved.map(dispute => run(" \u{a0}!\u{a0}conflict\u{a0}{dispute + 1}", disputed))
}

// Wraps a passage's words, with what these remarks quote underlined.
pub fn words(story: Story, passage: Size, remarks: [Size], width: Size) -> List<Row> {
  text = story.interview.passages[passage].words
  underlines = remarks.filter_map(remark => {
    quote = try story.interview.remarks[remark].quote
    start = quotes.find(text, quote) else panic("a quote is checked when it's read")
    StyledRange { start, end: start + quote.size, style: Style { underline: true } }
  })

  tui.wrap(tui.styled_runs(text, underlines), width)
}
