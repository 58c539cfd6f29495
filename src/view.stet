// The screens, and what each key does.
import extra/term_ui as ui
import ./app { App }
import ./cards { Scroll }
import ./chart
import ./decisions
import ./disagreement
import ./episodes
import ./evidence
import ./help
import ./story { Stop }
import ./transcript
import ./wording { strong }

type Screen =
  | reading
  | evidence(event: Size)
  | conflict(dispute: Size, leads: List<Size>)
  | settled
  | events
  | help

pub type Viewer {
  app: App,
  screen: Screen = :reading,
  transcript_scroll: Scroll = Scroll {},
  // These are for any screen but the first, and start afresh when one is opened.
  selected: Size = 0,
  scroll: Scroll = Scroll {},
}

pub fn Viewer.new(take app: App) -> Viewer { Viewer { app } }

pub fn show(edit viewer: Viewer) {
  ui.row(gap: 2, padding: (1, 0), () => {
    story = viewer.app.story.value
    ui.label(story.interview.title else "Told Order, Lived Order", style: strong, width: :fill)
    ui.styled_text(disagreement.tally(story), wraps: false)
  })

  match viewer.screen {
    :reading => viewer.reading_screen()
    :evidence(event) => viewer.evidence_screen(event)
    :conflict(dispute, leads) => viewer.conflict_screen(dispute, leads)
    :settled => viewer.settled_screen()
    :events => viewer.events_screen()
    :help => page("Keys", () => help.show(edit viewer.scroll))
  }

  if viewer.screen is not :reading and ui.is_pressed(:escape, help: "back") {
    viewer.open(:reading)
  }

  can_show_conflicts = viewer.screen is not :conflict(_, _) and viewer.app.story.disputes.size > 0
  if can_show_conflicts and ui.is_pressed(:char('c'), help: "conflicts") {
    viewer.open_conflict(viewer.nearest_dispute() else 0)
  }

  can_show_settled = viewer.screen is not :settled and viewer.app.story.value.settled().size > 0
  if can_show_settled and ui.is_pressed(:char('s'), help: "settled") { viewer.open_settled() }

  can_show_events = viewer.screen is not :events and viewer.app.story.dates.size > 0
  if can_show_events and ui.is_pressed(:char('e'), help: "events") { viewer.open_events() }
  if ui.is_pressed(:char('?'), help: "keys") { viewer.open(:help) }
  if ui.is_pressed(:char('q'), help: "quit") { ui.quit() }
  ui.key_help()
}

fn Viewer.open(edit self, screen: Screen) { (@screen, @selected, @scroll) = (screen, 0, Scroll {}) }

// Returns a dispute that's behind the selected remark or event, or else the reader's passage.
fn Viewer.nearest_dispute(self) -> Size? {
  story = @app.story.value
  (event, selected) = match @screen {
    :evidence(shown) => (shown, @selected)
    :settled => (decisions.event_at(story, @selected), 0)
    :events => (story.events_as_lived[@selected], 0)
    else => return @app.nearest_dispute()
  }

  listed = evidence.citations(story, event)
  cited = listed[selected..] + listed[..selected]
  named = cited.filter_map(citation => story.dispute_with(citation.clue)).first()

  // At the event that's being read, the passage's own remarks come before the rest of its group.
  if event == @app.stop().event { return named else @app.nearest_dispute() }
  named else story.dispute_behind(event) else @app.nearest_dispute()
}

fn Viewer.reading_screen(edit self) {
  ui.row(() => {
    ui.panel(
      "In the order {@app.order.name}",
      width: :fill,
      () => transcript.show(edit @app, edit @transcript_scroll),
    )
    ui.panel("The time told about", width: :fill, () => chart.show(edit @app))
  })

  ui.column(padding: (1, 0), () => episodes.show_current(@app.story.value, @app.stop()))
  ui.separator()

  if ui.is_pressed(:char('o'), help: "order") {
    transcript.switch_order(edit @app, edit @transcript_scroll)
  }

  before = @app.position
  if ui.is_pressed(:char('n'), help: "returns") { @app.go_to_return(:forward) }
  if ui.is_pressed(:char('p')) { @app.go_to_return(:backward) }
  if ui.is_pressed(:char('u'), help: "undated") { @app.go_to_undated() }
  if @app.position != before { @transcript_scroll = Scroll {} }
  if @app.stop().event is some(event) { @offer_evidence(event) }
}

fn Viewer.offer_evidence(edit self, event: Size) {
  if ui.is_pressed(:char('w'), help: "why") { @open(:evidence(event)) }
}

fn Viewer.evidence_screen(edit self, event: Size) {
  page("Why this date?", () => {
    @read_remark(evidence.show(@app.story.value, event, edit @selected, edit @scroll) else return)
  })
}

// The leads are worked out here, so that they slow neither opening the file nor each key.
fn Viewer.open_conflict(edit self, at: Size) {
  @open(:conflict(at, @app.story.value.leads(@app.story.disputes[at])))
}

fn Viewer.conflict_screen(edit self, at: Size, leads: [Size]) {
  count = @app.story.disputes.size
  page("Conflict {at + 1} of {count}", () => {
    story = @app.story.value
    @read_remark(
      disagreement.show(story, story.disputes[at], leads, edit @selected, edit @scroll) else return
    )
  })

  if count == 1 { return }
  if ui.is_pressed(:char('n'), help: "next") { @open_conflict((at + 1) % count) }
  if ui.is_pressed(:char('p')) { @open_conflict((at + count - 1) % count) }
}

fn Viewer.open_settled(edit self) {
  @open(:settled)
  @selected = decisions.first_in(@app.story.value, @app.stop().passage) else 0
}

fn Viewer.settled_screen(edit self) {
  page("Settled remarks", () => {
    @read_remark(decisions.show(@app.story.value, edit @selected, edit @scroll) else return)
  })

  @offer_evidence(decisions.event_at(@app.story.value, @selected))
}

fn Viewer.open_events(edit self) {
  current: Size? = if @screen is :evidence(event) { event } else { @app.stop().event }
  @open(:events)
  @selected = @app.story.events_as_lived.find_where(event => event == current) else 0
}

fn Viewer.events_screen(edit self) {
  page("Events, as lived", () => episodes.show_all(@app.story.value, edit @selected, edit @scroll))
  event = @app.story.events_as_lived[@selected]
  if @app.story.value.tellings(event).first() is some(passage)
      and ui.is_pressed(:enter, help: "read") {
    @app.go_to(Stop { passage, event })
    @read_from_top()
  }

  @offer_evidence(event)
}

fn Viewer.read_remark(edit self, remark: Size) {
  @app.go_to_remark(remark)
  @read_from_top()
}

fn Viewer.read_from_top(edit self) {
  @transcript_scroll = Scroll {}
  @open(:reading)
}

fn page(title: Str, contents: fn()) { ui.panel(title, height: :fill, padding: (1, 0), contents) }
