# Notes

## Rules that must always hold
1. An event has exactly the years that the records and the remarks that still count allow, whatever
   their order in the file.
2. Memories that still count, and can't all be right, are shown together, with their passages.
3. No memory wins because it was told first, last or more often.
4. The support shown for a date is enough to give that date, and none of it could be left out.
5. The speaker's words are never changed.
6. Every passage can be reached and read to its end, in either order, whether it's dated or not.
7. When the screen says that the rest agree without a remark, they do. Which remarks it names doesn't
   depend on the order of telling.
8. Indentation, or a line break that's odd or missing, never turns a tag into the speaker's words. Nor
   does an odd line break hide the speaker's words in a tag.
9. No event is ever given a year that the records rule out.
10. A remark stops counting only by records or by `@aside`, and the reader can always find it, with its
    words and the cause.
11. No event is given a year after the interview.
12. Unless a search says that it gave up, a remark that counts is in a conflict just if some reading
    leaves it out.
13. A search that can't finish stops in time, says so, and never shows a guess at the years.
14. What's underlined is the quote, in whole words.
15. Scrolling from either end of an interview to the other shows every word.

## Other rules
- A file with a mistaken tag isn't opened, since a skipped clue would change dates. Every mistake is
  listed with its line, and the exit code is 1, as it is for a file with no passages.
- `@about` and `@clue` belong to the passage that they touch, with no blank line between.
- A record's source runs from the first `"` to the one that ends the line. A source or a reason is blank
  if it has only spaces and characters that can't be seen.
- Records that clash are refused along with the file's other mistakes, with a message for each line of
  one set that has none needless.
- The interview's year counts as a record, in all of these rules.
- The interview's year is one fact, however many events it limits. A support, a conflict or the cause of
  an overruling lists it once, and last, with nothing that it makes needless. It names no event, so it's
  never among the other remarks in `w`.
- A clue that's set aside still has to be well formed, and its quote has to be in its passage.
- A clue's quote has to be in its passage just as it's typed there, and can't begin or end inside a word.
  Its first occurrence in whole words is underlined. In writing with no capitals, such as Chinese, it can
  begin or end anywhere.
- One hyphen or apostrophe between letters or digits is inside a word, even a soft hyphen or an apostrophe
  that curls the wrong way. So is a comma or a point between digits, and an accent belongs to its letter
  however it's typed. A dash or a quotation mark ends a word.
- Lines end, and are counted, at LF. A word processor's line breaks are U+000B, U+000C, U+0085, U+2028
  and U+2029. Indentation is any kind of space, or a character that can't be seen.
- A tag's name in speech is refused before any kind of space, even with characters that can't be seen
  between them.
- In speech, a tab is drawn as space, a word processor's line break starts a row, and marks of text
  direction aren't drawn. Any other control character is drawn as `?`.
- An event gets every year that some *reading* allows, where a reading keeps all the records, and then
  remarks until no other can be added without a conflict. So a flood that's put in both 1950 and 1952 is
  "1950 or 1952", and never 1951. Five remarks don't outvote one.
- Dates, support, conflicts, leads and the order of events are just what they'd be if the settled clues
  were deleted, even where a search gives up. A remark that's set aside isn't also called overruled.
- A passage's heading says "overruled" or "set aside" at each of its places in lived order.
- `s` opens at the selected passage's first settled remark, or else at the top. An overruled remark is
  followed by one set of records that's enough, with none needless, in the file's order.
- "Not counted" has each settled remark that names the event, or any event that its support names. A
  record that names the event, and isn't support, is among the other remarks.
- An event that's too tangled to date shows no years, and not an inexact range. A search that gives up,
  and says so, is the one case in which rules 1 and 2 aren't fully met. An event that records
  alone put in one year has that year even in a tangle.
- "Before the wedding" includes the wedding's year, and "two winters after" is one or two years.
- Being counted from isn't a return. "Three years after the flood" is listed among the remarks on the
  flood's date, but its passage only tells of the flood if it's tagged so.
- Two events that are each said to be before the other conflict, though they could share a year.
  `0 years after` means the same year, and says nothing about order.
- Sets of conflicting clues that share a remark are shown, and counted, as one conflict. Sharing only a
  record doesn't join them. The records of all of those sets are listed after the remarks.
- A search that gives up still shows no set of remarks if fewer of them clash, given the records. If it
  found any that clash, it shows at least one conflict.
- A *lead* is a remark without which the rest of its conflict's remarks and records agree. If the search
  for conflicts gave up in its group of linked events, all of that group's other clues have to agree. If
  no remark does that, the screen says "Leaving out one remark isn't enough." Pairs get no lead.
- The conflicts screen names the leads' passages and marks the leads, unless every remark is one. That
  changes no date and no list's order, and calls no remark wrong.
- `c` opens a conflict that's behind the selected passage, remark or event, or else the first. A passage's
  own remarks come first. For an event that's too tangled to date, it's a conflict with a remark that
  names the event, or else any in its group of linked events.
- A conflict's summary and its line of leads each name up to six passages, in told order, and count
  them if there are more. Both fit at 80 by 24.
- Above a list of remarks, a date is cut short at two rows. The transcript and the list of events have
  all of it.
- Which events are too tangled to date doesn't depend on the order of the passages or of the `@event`
  lines, or on the computer's speed. Renaming an event can change it.
- An event is undated if no reading rules out a year. If one does, but between them they allow every
  year, it's "any year (disputed)". It then has no bar, and has no date for lived order or for `u`.
- A side that rules out no year has no support to show. `w` then shows a side that has a first year, and
  one that has a last, if there are any. Here and in the rule above, only the years up to the
  interview's count, so a last year has to be before that.
- Lived order goes by the middle of each range, with an open end taken as the edge of the chart, and
  then by what undisputed clues imply about which came first. Ranges that overlap may really have been
  in the other order. Events with no date come next, in the order that those clues imply, and passages
  with no event last. If conflicts may have been missed, only records put the tangled events in order.
- A passage that tells of several events has a row in the chart for each, and comes up at each in lived
  order.
- Going up by a step, a page or the wheel into a passage or remark that's taller than the window shows
  its end, and goes on up through it. A jump, as by `g`, `G`, `n`, `p`, `u` or Enter, shows its start.
- A column of the chart may stand for several years. The exact years are in the text.
