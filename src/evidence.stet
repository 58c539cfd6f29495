// Shows the remarks behind an event's date, each with its passage.
import extra/term_ui as ui
import extra/tui { Run }
import ./cards { Row, Scroll, add_mark }
import ./dating { Date }
import ./episodes
import ./story { Story }
import ./transcript
import ./wording { agreed, disputed, muted, passage_label, run, settled, span_text, strong }

// A remark in a list. The first of each section has a heading.
pub data Citation { remark: Size, heading: Run? = none, is_lead: Bool = false }

// Returns the remark that the reader chose to go to, if any.
pub fn show(story: Story, event: Size, edit selected: Size, edit scroll: Scroll) -> Size? {
  episodes.show_heading(story, event)
  ui.text(explanation(story.dates[event]), style: muted)
  ui.separator()
  show_citations(story, citations(story, event), edit selected, edit scroll)
}

table explanation(date: Date) -> Str {
  :agreed(_)   => "Each remark leads on to the next, until one names a year."
  :disputed(_) => "Memories disagree, so these are the years that any side allows."
  :any_year(_) => "Memories disagree, and what one side rules out, another allows."
  :undated     => "The clues rule out no year."
  :tangled     => "Its clues are tied to too many conflicts to work through. Settle some first."
}

pub fn citations(story: Story, event: Size) -> List<Citation> {
  date = story.dates[event]
  style = if date is :disputed(_) { disputed } else { agreed }
  cited = date.versions().flat_map(
    version => section(run("Support for {span_text(version.years)}", style), version.support)
  )
  used = Set.of(cited.map(citation => citation.remark))
  naming = story.remarks_where(remark => remark.clue.event == event or remark.clue.anchor == event)
  others = naming.filter(at => not used.has(at) and not story.is_settled(at))

  remarks = story.interview.remarks
  named = Set.of(cited.flat_map(citation => remarks[citation.remark].clue.events()) + [event])
  uncounted = story.settled().filter(at => remarks[at].clue.events().any(other => named.has(other)))
  cited
    + section(run("Other remarks that name it", muted), others)
    + section(run("Not counted", settled), uncounted)
}

fn section(heading: Run, remarks: [Size]) -> List<Citation> {
  var found = remarks.map(remark => Citation { remark })
  if edit found.first() is some(first) { first.heading = heading }
  found
}

// Returns the remark that the reader chose to go to, if any.
pub fn show_citations(
  story: Story,
  list: [Citation],
  edit selected: Size,
  edit scroll: Scroll,
) -> Size? {
  if list.is_empty() {
    ui.label("No clue names it.")
    return none
  }

  move = cards.show(list.size, selected, edit scroll, (at, width) => card(story, list[at], width))
  if move is some(wanted) { selected = wanted.from(selected, list.size) }
  if ui.is_pressed(:enter, help: "go to passage") { list[selected].remark } else { none }
}

fn card(story: Story, citation: Citation, width: Size) -> List<Row> {
  remark = story.interview.remarks[citation.remark]
  label: List<Run> = [run("{passage_label(remark.passage)} ", muted), run(remark.wording, strong)]

  var rows = List<Row>()
  if citation.heading is some(heading) { rows += tui.wrap([heading], width) }
  rows += tui.wrap(label + transcript.conflict_flags(story, [citation.remark]), width)
  if citation.is_lead {
    add_mark(edit rows, run("the rest agree without this", agreed), width)
  }

  if remark.aside is some(reason) {
    add_mark(edit rows, run("set aside: {reason}", settled), width)
  }

  rows + transcript.words(story, remark.passage, [citation.remark], width)
}
