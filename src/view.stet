// The screens, and what each key does.
import extra/term_ui as ui
import extra/tui { Run }
import ./app { App }
import ./cards { Scroll }
import ./chart
import ./dispute_screen
import ./episodes
import ./evidence
import ./help
import ./nearest { Focus }
import ./settled_screen
import ./story { Stop, Story }
import ./transcript
import ./wording { disputed, muted, run, settled, strong }

type Screen =
  | reading
  | evidence(event: Size)
  | dispute(at: Size, leads: List<Size>)
  | settled
  | events
  | help

pub type Viewer {
  app: App,
  screen: Screen = :reading,
  transcript_scroll: Scroll = Scroll {},
  // These are for any screen but the first, and start afresh when one is opened.
  selected: Size = 0,
  scroll: Scroll = Scroll {},
}

pub fn Viewer.new(take app: App) -> Viewer { Viewer { app } }

pub fn show(edit viewer: Viewer) {
  ui.row(gap: 2, padding: (1, 0), () => {
    story = viewer.app.story.value
    ui.label(story.interview.title else "Told Order, Lived Order", style: strong, width: :fill)
    ui.styled_text(tally(story), wraps: false)
  })

  match viewer.screen {
    :reading => viewer.reading_screen()
    :evidence(event) => viewer.evidence_screen(event)
    :dispute(at, leads) => viewer.dispute_screen(at, leads)
    :settled => viewer.settled_screen()
    :events => viewer.events_screen()
    :help => page("Keys", () => help.show(edit viewer.scroll))
  }

  if viewer.screen is not :reading and ui.is_pressed(:escape, help: "back") {
    viewer.open(:reading)
  }

  can_show_disputes = viewer.screen is not :dispute(_, _) and viewer.app.story.disputes.size > 0
  if can_show_disputes and ui.is_pressed(:char('c'), help: "conflicts") {
    viewer.open_dispute(nearest.dispute(viewer.app.story.value, viewer.app.stop(), viewer.focus()))
  }

  can_show_settled = viewer.screen is not :settled and viewer.app.story.value.settled().size > 0
  if can_show_settled and ui.is_pressed(:char('s'), help: "settled") { viewer.open_settled() }

  can_show_events = viewer.screen is not :events and viewer.app.story.dates.size > 0
  if can_show_events and ui.is_pressed(:char('e'), help: "events") { viewer.open_events() }
  if ui.is_pressed(:char('?'), help: "keys") { viewer.open(:help) }
  if ui.is_pressed(:char('q'), help: "quit") { ui.quit() }
  ui.key_help()
}

fn tally(story: Story) -> List<Run> {
  count = story.settled().size
  if count == 0 { return [dispute_tally(story)] }
  [dispute_tally(story), run(" · ", muted), run("{count} settled", settled)]
}

fn dispute_tally(story: Story) -> Run {
  count = story.disputes.size.with_noun("conflict", "conflicts")
  if not story.has_every_conflict {
    return run("! at least {count}, too tangled to finish", disputed)
  }

  if story.disputes.is_empty() { run("no conflicts", muted) } else { run("! {count}", disputed) }
}

fn Viewer.open(edit self, screen: Screen) { (@screen, @selected, @scroll) = (screen, 0, Scroll {}) }

fn Viewer.focus(self) -> Focus? {
  match @screen {
    :evidence(event) => Focus { event, citation: @selected }
    :settled => Focus { event: settled_screen.event_at(@app.story.value, @selected) }
    :events => Focus { event: @app.story.events_as_lived[@selected] }
    :reading | :dispute(_, _) | :help => none
  }
}

fn Viewer.reading_screen(edit self) {
  ui.row(() => {
    ui.panel(
      "In the order {@app.order.name}",
      width: :fill,
      () => transcript.show(edit @app, edit @transcript_scroll),
    )
    ui.panel("The time told about", width: :fill, () => chart.show(edit @app))
  })

  ui.column(padding: (1, 0), () => episodes.show_current(@app.story.value, @app.stop()))
  ui.separator()

  if ui.is_pressed(:char('o'), help: "order") {
    transcript.switch_order(edit @app, edit @transcript_scroll)
  }

  before = @app.position
  if ui.is_pressed(:char('n'), help: "returns") { @app.go_to_return(:forward) }
  if ui.is_pressed(:char('p')) { @app.go_to_return(:backward) }
  if ui.is_pressed(:char('u'), help: "undated") { @app.go_to_undated() }
  if @app.position != before { @transcript_scroll = Scroll {} }
  if @app.stop().event is some(event) { @offer_evidence(event) }
}

fn Viewer.offer_evidence(edit self, event: Size) {
  if ui.is_pressed(:char('w'), help: "why") { @open(:evidence(event)) }
}

fn Viewer.evidence_screen(edit self, event: Size) {
  page("Why this date?", () => {
    @read_remark(evidence.show(@app.story.value, event, edit @selected, edit @scroll) else return)
  })
}

// The leads are worked out here, so that they slow neither opening the file nor each key.
fn Viewer.open_dispute(edit self, at: Size) {
  @open(:dispute(at, @app.story.value.leads(@app.story.disputes[at])))
}

fn Viewer.dispute_screen(edit self, at: Size, leads: [Size]) {
  count = @app.story.disputes.size
  page("Conflict {at + 1} of {count}", () => {
    story = @app.story.value
    @read_remark(
      dispute_screen.show(story, story.disputes[at], leads, edit @selected, edit @scroll)
        else return
    )
  })

  if count == 1 { return }
  if ui.is_pressed(:char('n'), help: "next") { @open_dispute((at + 1) % count) }
  if ui.is_pressed(:char('p')) { @open_dispute((at + count - 1) % count) }
}

fn Viewer.open_settled(edit self) {
  @open(:settled)
  @selected = settled_screen.first_in(@app.story.value, @app.stop().passage) else 0
}

fn Viewer.settled_screen(edit self) {
  page("Settled remarks", () => {
    @read_remark(settled_screen.show(@app.story.value, edit @selected, edit @scroll) else return)
  })

  @offer_evidence(settled_screen.event_at(@app.story.value, @selected))
}

fn Viewer.open_events(edit self) {
  current: Size? = if @screen is :evidence(event) { event } else { @app.stop().event }
  @open(:events)
  @selected = @app.story.events_as_lived.find_where(event => event == current) else 0
}

fn Viewer.events_screen(edit self) {
  page("Events, as lived", () => episodes.show_all(@app.story.value, edit @selected, edit @scroll))
  event = @app.story.events_as_lived[@selected]
  if @app.story.value.tellings(event).first() is some(passage)
      and ui.is_pressed(:enter, help: "read") {
    @app.go_to(Stop { passage, event })
    @read_from_top()
  }

  @offer_evidence(event)
}

fn Viewer.read_remark(edit self, remark: Size) {
  @app.go_to_remark(remark)
  @read_from_top()
}

fn Viewer.read_from_top(edit self) {
  @transcript_scroll = Scroll {}
  @open(:reading)
}

fn page(title: Str, contents: fn()) { ui.panel(title, height: :fill, padding: (1, 0), contents) }
