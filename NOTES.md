# Notes

## Open questions
- **Which years do conflicting clues allow?** Taken all together, none. Here an event gets every year
  that some *reading* allows, where a reading keeps clues until no other can be added without a
  conflict. So a flood that's put in both 1950 and 1952 is "1950 or 1952", and never 1951. Five remarks
  don't outvote one.
- **Can "before the wedding" be in the wedding's year?** Here it can. "Before 1950" ends at 1949.
- **How long is "two winters after"?** Here it's one or two calendar years, since a winter spans New
  Year and we don't know the month that it's counted from. Other seasons count in the same way.
- **Is "three years after the flood" a return to the flood?** Here it isn't, unless the passage is also
  tagged as being about the flood. It's listed among the remarks on the flood's date.

## Rules that must always hold
1. An event's range has every year that the clues allow, and no other.
2. Memories that can't all be right are shown together, with their passages.
3. No memory wins because it was told first, last or more often.
4. The remarks shown for a date are enough to give that date.
5. The speaker's words are never changed.
6. Every passage can be reached and read to its end, in either order, whether it's dated or not.

## Other rules
