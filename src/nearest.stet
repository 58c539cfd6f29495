// Chooses the dispute that c opens.
import ./evidence
import ./story { Stop, Story }

// The event that a list has selected, and the place that the reader is at among its citations.
pub data Focus { event: Size, citation: Size = 0 }

// `stop` is the reader's place in the transcript, whichever screen is open.
pub fn dispute(story: Story, stop: Stop, focus: Focus?) -> Size {
  among_citations(story, focus)
    else behind_other_event(story, focus, stop)
    else in_passage(story, stop.passage)
    else behind_date(story, stop.event)
    else 0
}

// Looks through what w lists for the event, from the selected citation on, and then from the top.
fn among_citations(story: Story, focus: Focus?) -> Size? {
  Focus { event, citation } = try focus
  clues = evidence.citations(story, event).map(cited => cited.clue)
  first_among(story, clues[citation..] + clues[..citation])
}

// An event that the reader has picked out comes before the passage, but the passage's own doesn't.
fn behind_other_event(story: Story, focus: Focus?, stop: Stop) -> Size? {
  if focus?.event == stop.event { none } else { behind_date(story, focus?.event) }
}

fn in_passage(story: Story, passage: Size) -> Size? {
  first_among(story, story.remarks_where(remark => remark.passage == passage))
}

// Looks through the date's support. A tangled date has none, so the remarks that name its event
// stand in for that, and then the rest of its group's.
fn behind_date(story: Story, dated: Size?) -> Size? {
  event = try dated
  clues = if story.dates[event] is :tangled {
    story.remarks_where(remark => remark.clue.events().has(event)) + story.remarks_linked_to(event)
  } else {
    story.dates[event].versions().flat_map(version => version.support)
  }

  first_among(story, clues)
}

fn first_among(story: Story, clues: [Size]) -> Size? {
  clues.filter_map(clue => story.dispute_with(clue)).first()
}
