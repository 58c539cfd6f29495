// Explains the keys and the chart's marks.
import extra/tui { Run }
import ./cards { Scroll }
import ./wording { agreed, disputed, run, strong }

const entries = [
  ("↓ ↑  j k", strong, "Move down or up"),
  ("Space  b", strong, "Move a page down or up"),
  ("g  G", strong, "Go to the start or the end"),
  ("o", strong, "Switch between told order and lived order"),
  ("n  p", strong, "Go to the next or previous return to this episode"),
  ("u", strong, "Go to the next undated passage"),
  ("w", strong, "See the remarks that support this date"),
  ("c", strong, "See the memories that conflict"),
  ("s", strong, "See the settled remarks, which no longer count. They're"),
  ("", strong, `  overruled by a document: @record EVENT WHEN "SOURCE", or`),
  ("", strong, "  set aside: @aside REASON, on the line after the @clue"),
  ("e", strong, "List every event"),
  ("Enter", strong, "Read the selected remark or event in its place"),
  ("Esc", strong, "Go back to the transcript"),
  ("q", strong, "Quit\n"),
  ("■■■", agreed, "The years that the clues allow"),
  ("◀■  ■▶", agreed, "Nothing says how early, or how late"),
  ("▒ ▒", disputed, "The years that any side of a conflict allows"),
  ("•", strong, "A telling of the episode that you're reading"),
]

pub fn show(edit scroll: Scroll) {
  var runs = List<Run>()
  for (mark, style, meaning) in entries {
    runs += [run(mark.pad_end(11), style), run("{meaning}\n")]
  }

  cards.show(1, 0, edit scroll, (_, width) => tui.wrap(runs, width), _ => 0)
}
