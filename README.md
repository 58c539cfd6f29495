# Told Order, Lived Order

People rarely tell their lives in order. This terminal program reads a tagged interview, narrows each
event to a range of years, and shows the transcript beside a chart of the telling against the time
told about. It never writes to the file.

    stet build               # writes tmp/main
    tmp/main                 # opens the built-in sample
    tmp/main src/sample.txt  # opens a file

| Key | What it does |
|-|-|
| ↓ ↑ or `j` `k`, Space `b`, `g` `G` | Moves by a step, by a page, or to either end. So do a click, and the wheel over the text. |
| `o` | Switches between told order and lived order, and keeps your place |
| `n` `p` | Goes to the next or previous return to this episode |
| `u` | Goes to the next undated passage |
| `w` | Shows the remarks and records that support this date |
| `c` | Shows the memories that conflict. There, `n` and `p` go to the other conflicts. |
| `s` | Lists the settled remarks, if there are any. There, `w` explains the selected entry's event. |
| `e` | Lists every event |
| Enter, Esc | Reads the selected remark or event in its place, or goes back |
| `?`, `q` | Explains the keys and the chart, or quits |

`G` shows the start of a last passage that's taller than the window, or of `?` in a short window.

## Tagging an interview
The file is UTF-8 text, with a blank line between passages. A line that begins with `@` is a tag, and
any other is speech. Line breaks are kept, so a paragraph wraps best if it's on one line.

A tag has to start its line and have it to itself. A file is refused if a tag is indented, or if only a
lone CR or a word processor's line break separates it from other text. To begin a line of speech with
any other word that starts with `@`, put a space before it.

So speech can't hold a tag's name with its `@`, in capitals or not, before a space or the end of the
line. `We married. @Note` is refused, but `Ask @notebook` and `ida@record.example` are speech.

    @title Ida Marsh
    @event move The move to Alder
    @event barn The barn fire

    IDA: The barn burned two winters after we moved.
    @clue barn two winters after move "two winters after we moved"

    IDA: We came in fifty-three, and that barn was the reason.
    @clue move in 1953
    @about barn

This dates the fire to 1954–1955.

- `@event NAME Title` declares an event, anywhere in the file.
- `@about NAME…` says which events a passage tells of.
- `@clue NAME WHEN` dates an event, and also counts as telling of it. It may end with a quote from the
  passage, which is then underlined. That has to be whole words, so "in sixty" isn't in "in sixty-eight".
- `@aside REASON`, on the line directly after a `@clue`, sets that remark aside.
- `@record NAME WHEN "Source"` dates an event from a document. It can stand anywhere, belongs to no
  passage, and isn't a telling.
- `@interviewed YEAR` says when the interview was held. It can stand anywhere, once.
- `@note …` is for the transcriber, and isn't shown.

| WHEN | The years that it allows |
|-|-|
| `in 1952`, `in 1950-1953`, `in 1950s` | Just those |
| `before 1950`, `after 1950` | Up to 1949, or from 1951 |
| `before wedding`, `after wedding` | Any on that side, including the wedding's own |
| `same year as flood` | The flood's |
| `3 years after flood`, `2-4 years before flood` | Exactly that far away |
| `at least 3 years after flood`, `at most 3 years after flood` | 3 or more later, or 0 to 3 |
| `two winters after move`, or any other season | 1 or 2 later, since the month isn't known |
| `at age 14`, `at age 14-16` | 14 or 15, or 14 to 17, after the event named `birth` |

A count is a number of up to four digits, or a word from `one` to `twelve`. A decade that ends in `00s`
is refused, since it could mean a century: write `1800-1809` or `1800-1899`.

## The year of the interview
Every event has happened by the end of the interview's year. With `@interviewed 1985`, the sample's
"1978 onward" becomes 1978–1985, and `w` ends its support with "Interviewed in 1985". The tag takes one
year of four digits, and belongs to no passage.

An event that could be in any year up to the interview's is still undated: it has no bar, and `u` reaches
it. One that's three years before such an event is "up to 1982".

The year is a known fact, so all that's said of records below goes for it too. It overrules a remark that
puts an event later, and a file is refused if its records do. So a plan for after the interview can't be
dated.

## When memories conflict
No side is chosen. An event gets every year that's allowed by some way of keeping clues until no more
will fit, as in "1947 or 1949 (disputed)", and `w` shows the support for each. If one side rules out a
year, but between them they allow every one, the event reads "any year (disputed)", and `u` reaches it.

If some of a conflict's remarks, but not all, would each end it if left out alone, `c` says so, as in
"The rest agree without one remark in ¶3", and marks them. That's a lead, and doesn't make them wrong.

The search for years can be enormous, so for each group of events that clues tie together it stops after
five or ten seconds. The events that it hasn't finished say "too tangled to date" in place of a guess,
and the top row says if there may be conflicts that it didn't reach. It counts its work and reads no
clock, so a faster computer gives the same dates. A chain of 4,000 or more events can be too much even
with no conflict, and checking remarks against a chain of that many records takes extra time.

One wrong remark can be enough, if other clues contradict it in hundreds of ways, as they often do when
30 or more events have about three clues each. So can some 16 disputed gaps that are counted one from
another. Press `c` to see the remarks that are involved. If there may be more conflicts, it names just
the remarks without which all of that group's other clues agree, or else says "Leaving out one remark
isn't enough."

## Settling a conflict
Don't delete a clue, which hides the memory. Cite a document, or set the remark aside and say why:

    @record flood in 1949 "County Gazette, 4 May 1949"

    IDA: June of fifty-two, we were married.
    @clue wedding in 1952
    @aside She corrected this later

Every way of keeping clues keeps all the records, so a record is never disputed, and never a lead. If the
records can't all be right, the file is refused, with the lines of one set that clash. If records alone
are enough for a range, they're its only support, and an event that they put in one year has that year
even in a tangle.

A remark that can't be right given the records alone is *overruled*. Remarks that each fit the records,
but not together, are still a conflict, which lists those records after its remarks.

A record can also clear a remark. Remarks that clash aren't a conflict if fewer of them already clash,
given the records. So a remark that every way of keeping clues keeps is in no conflict, and doesn't make
a date disputed.

A remark that's overruled or set aside is *settled*. It counts toward no date, support, conflict, lead or
lived order, and can't tangle a search. Its passage still tells of its event, with the quote underlined.
- The top row counts the settled remarks, and their passages' headings say "overruled" or "set aside".
- `s` lists them in told order, each with its reason, or with records that are enough to overrule it.
- `w` ends with "Not counted", which has those that name the event, or any event that its support names.

## What's proved, and what's tested
The proofs cover interviews of any size. They don't cover what a tag means or what's drawn, and they don't
show that the program always finishes, or never panics.

Here the interview's year counts as a record. Clues *clash* if their years don't add up, or if they'd put
an event before itself. A *reading* keeps all the records, and then remarks that still count until no more
will fit. A *conflict* is one or more sets of clues that clash, shown together.

Proved:
- **Years.** Unless it's too tangled to date, an event has just the years that some reading allows,
  whichever memory was told first, last or more often. Repeating a clue can still make it too tangled.
  No event is ever given a year that the records rule out, or one after the interview.
- **Settling.** A remark stops counting just if it's set aside, or clashes with the records alone, and
  just those are listed as settled. One that's set aside isn't also overruled. The records that are cited
  against a remark are enough to overrule it.
- **Conflicts.** Each set in a conflict really does clash, and all of its clues are listed there. Unless
  the top row says "too tangled to finish", a remark is in a conflict just if some reading leaves it out,
  and leaving out one remark from each set would end every clash.
- **Leads.** A lead is never a record, and without it the rest of its conflict's remarks and records
  really do agree. No lead is missed among the clues that are compared. Choosing those, which are the
  conflict's, or the whole group's if its search gave up, is only tested.
- **Support.** The remarks and records that support a range keep the event within it, with no help from
  any other.
- **Words.** If a file is accepted, its passages are its lines of speech, unchanged, once and in order.
  Each passage has just the `@clue` tags of its own paragraph, and tells of the events that they date.
- **Reaching passages.** Every passage is in both orders, at each event that it tells of, and told order
  is the file's. An event's list of passages has all that tell of it, and no other. Going to the next or
  previous return, or to the next undated passage, skips none. Changing the order keeps the passage.

Checked on every call, and not proved: that a set which clashes has two or more different clues, that a
disputed date has a range, that passages and clues only name events that exist, and that no dates are
worked out from records that clash.

Only tested, against brute force or a plain version on small drawn interviews:
- That the searches finish when only a few sets clash, though one conflict can hold thousands. Giving up
  on every search would meet the proofs.
- That the order of telling doesn't change which events are too tangled, or which remarks are leads.
- Whether a date is labeled agreed, disputed, "any year (disputed)" or undated. The last two show no
  years, so it's only tested that they never hide a range.
- That each set in a conflict needs all of its clues, and that no fewer of its remarks clash, given the
  records, even where a search gives up.
- How many years a set misses by, and that sets which share a remark are shown as one conflict.
- That a range's support has nothing needless, allows all of the range, and is just records if they're
  enough.
- That no record is needless among those that overrule a remark, and that a set of records which is said
  to clash does, with none needless.
- That a settled remark changes no more than a deleted one would, even where a search gives up.
- Sorting into lived order, and the chart's bars and ticks at any scale.

Only tested, on examples and some drawn input:
- What a tag means, including `@about`, `@aside`, `@record`, `@interviewed` and quotes, and which files
  are refused. That includes refusing a line that hides a tag in speech, or speech in a tag, and that a
  quote is in whole words.
- The keys and all that's drawn, including that the words, years, leads and settled remarks on the
  screen are the story's, that a long passage, conflict, source or reason can be read whole, going
  down or up, and that your place within a passage is kept.
- That sharing only a record doesn't join two conflicts, and that a tangle doesn't cost an event the one
  year that records give it.
- That a search which can't finish stops in time. After `stet build`, slow/tangles.py tries more shapes.
