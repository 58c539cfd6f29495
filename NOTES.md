# Notes

README.md explains the terms. In all of these rules, the interview's year counts as a record.

## Rules that must always hold
1. An event has exactly the years that some reading allows, so no memory wins because it was told first,
   last or more often.
2. No event is ever given a year that the records rule out, such as one after the interview.
3. Memories that still count, and can't all be right, are shown together, with their passages. A remark
   that counts is in a conflict just if some reading leaves it out.
4. A search that can't finish stops in time, says so, and never shows a guess at the years. That's the one
   case in which rules 1 and 3 aren't fully met.
5. The support shown for a date is enough to give that date, and none of it could be left out.
6. When the screen says that the rest agree without a remark, they do. Which remarks it names doesn't
   depend on the order of telling.
7. A remark stops counting only by records or by `@aside`, and the reader can always find it, with its
   words and the cause.
8. The speaker's words are never changed. Indentation, or a line break that's odd or missing, never turns
   a tag into speech. Nor does an odd line break hide speech in a tag.
9. What's underlined is the quote, in whole words.
10. Every passage can be reached in either order, whether it's dated or not, and scrolling from either end
    of an interview to the other shows every word.

## Other rules
### The file
- The exit code is 1 for a file that's refused, as one is if it isn't UTF-8 or has no passages.
- An event's name isn't a number, and has no comma or `"`.
- A record's source runs from the first `"` to the one that ends the line. A source or a reason is blank
  if it has only spaces and characters that can't be seen.
- Records that clash are refused along with the file's other mistakes.
- A clue that's set aside still has to be well formed, and its quote has to be in its passage.
- A quote has to be typed just as it is in its passage, and its first occurrence in whole words is
  underlined. In writing with no capitals, such as Chinese, it can begin or end anywhere.
- One hyphen or apostrophe between letters or digits is inside a word, even a soft hyphen or an apostrophe
  that curls the wrong way. So is a comma or a point between digits, and an accent belongs to its letter
  however it's typed. A dash or a quotation mark ends a word.
- Lines end, and are counted, at LF. A word processor's line breaks are U+000B, U+000C, U+0085, U+2028
  and U+2029. Indentation is any kind of space, or a character that can't be seen.
- A tag's name in speech is refused before any kind of space, even with characters that can't be seen
  between them.

### Dates and conflicts
- Two events that are each said to be before the other conflict, though they could share a year.
  `0 years after` means the same year, and says nothing about order.
- A search that gives up shows at least one conflict, if it found any clues that clash.
- Which events are too tangled to date doesn't depend on the order of the `@event` lines, but renaming an
  event can change it.
- Lived order goes by the middle of each range, with an open end taken as the edge of the chart, and
  then by what undisputed clues imply about which came first. Ranges that overlap may really have been
  in the other order. Events with no years come next, including "any year (disputed)", in the order that
  those clues imply, and passages with no event last. If conflicts may have been missed, only records put
  the tangled events in order.

### The transcript and the chart
- In speech, a tab is drawn as space, a word processor's line break starts a row, and marks of text
  direction aren't drawn. Any other control character is drawn as `?`.
- A passage that tells of several events has a row in the chart for each, and comes up at each in lived
  order. Any "overruled" or "set aside" is in its heading at all of those places.
- Being counted from isn't a return. "Three years after the flood" is listed among the remarks on the
  flood's date, but its passage only tells of the flood if it's tagged so.
- Going up by a step, a page or the wheel into a passage or remark that's taller than the window shows
  its end, and goes on up through it. A jump, as by `g`, `n`, `p`, `u` or Enter, shows its start.
- A column of the chart may stand for several years. The exact years are in the text.

### The lists
- Above a list of remarks, a date is cut short at two rows. The transcript and the list of events have
  all of it.
- A support, a conflict or the cause of an overruling lists the interview's year once, and last, with
  nothing that it makes needless, however many events it limits.
- In `w`, a record that names the event, and isn't support, is among the other remarks. The interview's
  year names no event, so it never is.
- A side that rules out no year up to the interview's has no support to show. `w` then shows a side that
  has a first year, and one that has a last before the interview's, if there are any.
- `c` opens a conflict that's behind the selected passage, remark or event, or else the first. In the
  transcript, a passage's own remarks come first, whichever of its events is selected. For an event that's
  too tangled to date, it's a conflict with a remark that names the event, or else any in its group.
- A conflict's summary and its line of leads each name up to six passages, in told order, and count
  them if there are more. Both fit at 80 by 24. Marking leads changes no date and no list's order.
- `s` opens at the selected passage's first settled remark, or else at the top. The records that follow
  an overruled remark are in the file's order.
