// The screen that s opens: the settled remarks, each with its passage and the cause.
import extra/term_ui as ui
import ./cards { Scroll }
import ./episodes
import ./evidence { Citation }
import ./story { Story }

// Returns the place in the list of a passage's first settled remark.
pub fn first_in(story: Story, passage: Size) -> Size? {
  story.settled_with_records().find_where(
    at => story.interview.origin_of(at) is :remark(remark) and remark.passage == passage
  )
}

pub fn event_at(story: Story, selected: Size) -> Size {
  story.interview.clue_at(story.settled_with_records()[selected]).event
}

// Returns the remark that the reader chose to go to, if any.
pub fn show(story: Story, edit selected: Size, edit scroll: Scroll) -> Size? {
  episodes.show_heading(story, event_at(story, selected))
  ui.separator()
  citations = story.settled_with_records().map(clue => Citation { clue })
  evidence.show_citations(story, citations, edit selected, edit scroll)
}
