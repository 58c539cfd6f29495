// Sums up an event, below the transcript and on the screen that e opens: its years, and each
// passage that tells of it.
import extra/term_ui as ui
import extra/tui { Run, Style }
import ./cards { Scroll }
import ./story { Stop, Story }
import ./wording { date_run, muted, passage_label, run, strong }

fn heading(story: Story, event: Size) -> List<Run> {
  [run("{story.interview.event_titles[event]}, ", strong), date_run(story.dates[event])]
}

// A date can have enough sides to fill the screen, so this is cut short to leave room below it.
pub fn show_heading(story: Story, event: Size) {
  ui.column(height: :at_most(2), () => ui.styled_text(heading(story, event)))
}

// Shows the event that the reader is at, in two rows.
pub fn show_current(story: Story, stop: Stop) {
  if stop.event is some(event) {
    ui.styled_text(heading(story, event), wraps: false)
    ui.styled_text(tellings(story, event, stop.passage), wraps: false)
  } else {
    ui.label("Undated", style: strong)
    ui.label("This passage isn't tagged with an event.", style: muted)
  }
}

// Lists every event in lived order, including those that are only mentioned.
pub fn show_all(story: Story, edit selected: Size, edit scroll: Scroll) {
  events = story.events_as_lived
  cards.show_list(events.size, edit selected, edit scroll, (at, width) => {
    tui.wrap(heading(story, events[at]) + [run("   ")] + tellings(story, events[at], none), width)
  })
}

fn tellings(story: Story, event: Size, current: Size?) -> List<Run> {
  passages = story.tellings(event)
  if passages.is_empty() { return [run("No passage tells of it.", muted)] }

  var runs: List<Run> = [run("Told in {passages.size.with_noun("passage", "passages")}:", muted)]
  for passage in passages {
    runs += [run(" "), run(passage_label(passage), Style { reverse: passage == current })]
  }

  runs
}
