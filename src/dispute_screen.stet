// The screen that c opens: the memories in one dispute, together with their passages.
import extra/term_ui as ui
import ./cards { Scroll }
import ./conflicts { Conflict }
import ./disputes { Dispute }
import ./episodes
import ./evidence { Citation }
import ./story { Story }
import ./wording { agreed, disputed, passage_label }

// Naming more passages than this could crowd out the reason for a conflict.
const max_named_passages = 6

// If leaving out any one remark would do, naming them all wouldn't help.
fn leads_to_name(dispute: Dispute, leads: [Size]) -> List<Size> {
  if leads == dispute.remarks { [] } else { leads }
}

// Returns the remark that the reader chose to go to, if any.
pub fn show(
  story: Story,
  dispute: Dispute,
  leads: [Size],
  edit selected: Size,
  edit scroll: Scroll,
) -> Size? {
  var listed = dispute.remarks + dispute.records
  listed.dedup_by(clue => story.interview.tag_of(clue))
  current = listed[selected]
  tag = story.interview.tag_of(current)
  involving = dispute.conflicts.filter(
    conflict => conflict.clues.any(clue => story.interview.tag_of(clue) == tag)
  )
  smallest = involving.min_by(conflict => conflict.clues.size) else panic("it's in a conflict")
  var summary = describe(story, smallest)
  if involving.size > 1 {
    kind = if story.interview.origin_of(current) is :remark(_) { "remark" } else { "record" }
    summary.add(" The selected {kind} is in {involving.size} such sets.")
  }

  ui.column(height: :at_most(3), () => ui.text(summary, style: disputed))
  named = leads_to_name(dispute, leads)
  if not named.is_empty() {
    ui.text(
      "The rest agree without one remark in {passages_of(story, named, " or ")}.",
      style: agreed,
    )
  } else if leads.is_empty() and story.is_unfinished(dispute) {
    ui.text("Leaving out one remark isn't enough.", style: disputed)
  }

  episodes.show_heading(story, story.interview.clue_at(current).event)
  ui.separator()
  citations = listed.map(clue => Citation { clue, is_lead: named.has(clue) })
  evidence.show_citations(story, citations, edit selected, edit scroll)
}

fn describe(story: Story, conflict: Conflict) -> Text {
  remarks = conflict.clues.filter(clue => story.interview.origin_of(clue) is :remark(_))
  passages = passages_of(story, remarks, ", ")
  how_many = if remarks.size == 2 { "both" } else { "all" }
  reason = match conflict.fault {
    :misses_by(years) => "they miss by {years.with_noun("year", "years")}"
    :circular_order => "an event would come before itself"
  }

  summary = "Remarks in {passages} can't {how_many} be right: {reason}."
  origins = conflict.clues.map(clue => story.interview.origin_of(clue))
  documents = origins.count(origin => origin is :record(:document(_)))
  var grounds = List<Text>()
  if documents > 0 { grounds.push(documents.with_noun("record", "records")) }
  if origins.any(origin => origin is :record(:cutoff(_, _))) {
    grounds.push("the interview's year")
  }

  if grounds.is_empty() { summary } else { "{summary} That rests on {grounds.join(" and ")}." }
}

fn passages_of(story: Story, remarks: [Size], separator: Str) -> Text {
  var labels = remarks.map(at => passage_label(story.interview.remarks[at].passage))
  labels.dedup()
  if labels.size > max_named_passages { "{labels.size} passages" } else { labels.join(separator) }
}
