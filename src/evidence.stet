// The screen that w opens: the remarks and records behind an event's date, each with its passage or
// its source. The screens for c and s list theirs in the same way.
import extra/term_ui as ui
import extra/tui { Run }
import ./cards { Row, Scroll, add_mark }
import ./dating { Date }
import ./episodes
import ./interview { Document, Remark }
import ./span { Span }
import ./story { Story }
import ./transcript
import ./wording { agreed, disputed, muted, passage_label, run, settled, span_text, strong }

// A remark or a record in a list. The first of each section has a heading.
pub data Citation { clue: Size, heading: Run? = none, is_lead: Bool = false }

// Returns the remark that the reader chose to go to, if any.
pub fn show(story: Story, event: Size, edit selected: Size, edit scroll: Scroll) -> Size? {
  episodes.show_heading(story, event)
  ui.text(explanation(story.dates[event]), style: muted)
  ui.separator()
  show_citations(story, citations(story, event), edit selected, edit scroll)
}

const how_to_settle = "Its clues are tied to too many conflicts to work through. "
  + "Settle some first: cite a document with @record, or put @aside and a reason after a @clue."

table explanation(date: Date) -> Str {
  :agreed(_)   => "Each remark leads on to the next, until one names a year."
  :disputed(_) => "Memories disagree, so these are the years that any side allows."
  :any_year(_) => "Memories disagree, and what one side rules out, another allows."
  :undated(_)  => "The clues rule out no year."
  :tangled     => how_to_settle
}

pub fn citations(story: Story, event: Size) -> List<Citation> {
  date = story.dates[event]
  style = if date is :disputed(_) { disputed } else { agreed }
  sides = date.versions().filter(side => side.years != Span { last: story.interview.held?.year })
  cited = sides.flat_map(
    version => section(run("Support for {span_text(version.years)}", style), version.support)
  )
  used = Set.of(cited.map(citation => citation.clue))
  source = story.interview
  clues = List.filled_by(source.remarks.size + source.documents.size, at => Size(at))
  naming = clues.filter(at => source.clue_at(at).events().has(event))
  others = naming.filter(at => not used.has(at) and not story.is_settled(at))

  named = Set.of(cited.flat_map(citation => source.clue_at(citation.clue).events()) + [event])
  uncounted =
    story.settled().filter(at => source.clue_at(at).events().any(other => named.has(other)))
  cited
    + section(run("Other remarks that name it", muted), others)
    + section(run("Not counted", settled), uncounted)
}

fn section(heading: Run, clues: [Size]) -> List<Citation> {
  var found = clues.map(clue => Citation { clue })
  if edit found.first() is some(first) { first.heading = heading }
  found
}

// Returns the remark that the reader chose to go to, if any.
pub fn show_citations(
  story: Story,
  list: [Citation],
  edit selected: Size,
  edit scroll: Scroll,
) -> Size? {
  if list.is_empty() {
    ui.label("No clue names it.")
    return none
  }

  cards.show_list(
    list.size,
    edit selected,
    edit scroll,
    (at, width) => card(story, list[at], width),
  )
  chosen = list[selected].clue
  has_passage = story.interview.origin_of(chosen) is :remark(_)
  if has_passage and ui.is_pressed(:enter, help: "go to passage") { chosen } else { none }
}

fn card(story: Story, citation: Citation, width: Size) -> List<Row> {
  var rows = List<Row>()
  if citation.heading is some(heading) { rows += tui.wrap([heading], width) }
  rows + match story.interview.origin_of(citation.clue) {
    :remark(remark) => remark_rows(story, remark, citation, width)
    :record(:document(document)) => document_rows(document, width)
    :record(:cutoff(_, held)) => tui.wrap([run("Interviewed in {held.year}", agreed)], width)
  }
}

// None of this is in the plain style, which is kept for speech.
fn document_rows(document: Document, width: Size) -> List<Row> {
  tui.wrap([run("Record ", agreed), run(document.wording, strong)], width)
    + tui.wrap([run("Source: {document.source}", agreed)], width)
}

fn remark_rows(story: Story, remark: Remark, citation: Citation, width: Size) -> List<Row> {
  label: List<Run> = [run("{passage_label(remark.passage)} ", muted), run(remark.wording, strong)]

  var rows = tui.wrap(label + transcript.dispute_flags(story, [citation.clue]), width)
  if citation.is_lead {
    add_mark(edit rows, run("the rest agree without this", agreed), width)
  }

  if story.is_overruled(citation.clue) { add_mark(edit rows, run("overruled", settled), width) }
  if remark.aside is some(reason) {
    add_mark(edit rows, run("set aside: {reason}", settled), width)
  }

  rows + transcript.words(story, remark.passage, [citation.clue], width)
}
