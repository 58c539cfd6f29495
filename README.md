# Told Order, Lived Order

People rarely tell their lives in order. This terminal program is for those who transcribe and read oral
histories. You tag an interview with its events, and with clues to their dates, such as "two winters after
we moved". The program narrows each event to a range of years, and shows the transcript beside a chart of
the time told about. It never writes to your file.

## A first interview
Save this as `ida.txt`, with no indentation:

```
@title Ida Marsh
@event move The move to Alder
@event barn The barn fire

IDA: The barn burned two winters after we moved.
@clue barn two winters after move "two winters after we moved"

IDA: We came to Alder in fifty-three.
@clue move in 1953 "in fifty-three"
```

Build the program, and open the file:

```
stet build
tmp/main ida.txt
```

The top of the screen shows the transcript on the left, and a bar for each event's years on the right:

```
 Ida Marsh                                                         no conflicts
╭ In the order told ───────────────────╮╭ The time told about ─────────────────╮
│▌ ¶1 The barn fire, 1954–1955         ││       1953       1954       1955     │
│▌ IDA: The barn burned two winters    ││     ────┬──────────┬──────────┬───── │
│▌ after we moved.                     ││•¶1      ·     ■■ The barn fire ■■■■■ │
│                                      ││ ¶2  ■■■■■■■■■■ The move to Alder     │
│  ¶2 The move to Alder, 1953          ││                                      │
│  IDA: We came to Alder in            ││                                      │
│  fifty-three.                        ││                                      │
```

Ida never gave the fire a year, but her two remarks put it in 1954 or 1955.
1. Press `w` to ask why. Both remarks appear, under "Support for 1954–1955".
2. Press Esc to go back, and then `o`. The heading becomes "In the order lived", and ¶2 comes before ¶1.
3. Press `q` to quit.

With no file, `tmp/main` opens a longer interview, src/sample.txt, in which some memories conflict.

## What you can rely on
It's proved that the years which are worked out are just those that the clues allow, that memories which
are said to conflict really do, and that no passage is changed or left out. What each tag means, what's
drawn on the screen and how long it all takes are only tested. [The last
section](#whats-proved-and-whats-tested) has the details.

## Tagging an interview
The file is UTF-8 text. A line that begins with `@` is a *tag*, and any other is speech. The speech between
two blank lines is a *passage*. Its line breaks are kept, so it wraps best if it's on one line.

- `@title TITLE` names the interview.
- `@event NAME Title` declares an event, anywhere in the file.
- `@about NAME…` says which events a passage tells of.
- `@clue NAME WHEN` dates an event from what the speaker said, and is called a *remark*. Its passage then
  tells of that event. It may end with a quote from the passage, which is underlined on the screen.
- `@aside REASON`, on the line directly after a `@clue`, sets that remark aside, so that it dates nothing.
- `@record NAME WHEN "Source"` dates an event from a document, and is called a *record*. It can stand
  anywhere, and belongs to no passage.
- `@interviewed YEAR` says when the interview was held, in four digits. It can stand anywhere, once.
- `@note …` is for the transcriber, and isn't shown.

| WHEN | The years that it allows |
|-|-|
| `in 1952`, `in 1950-1953`, `in 1950s` | Just those |
| `before 1950`, `after 1950` | Up to 1949, or from 1951 |
| `before wedding`, `after wedding` | Any on that side, including the wedding's own |
| `same year as flood` | The flood's |
| `3 years after flood`, `2-4 years before flood` | Exactly that far away |
| `at least 3 years after flood`, `at most 3 years after flood` | 3 or more later, or 0 to 3 |
| `two winters after move`, or any other season | 1 or 2 later, since the month isn't known |
| `at age 14`, `at age 14-16` | 14 or 15, or 14 to 17, after the event named `birth` |

A count is a number of up to four digits, or a word from `one` to `twelve`. A decade that ends in `00s`
is refused, since it could mean a century: write `1800-1809` or `1800-1899`.

A file with a mistaken tag isn't opened, since a skipped clue would change the dates. The program lists
each mistake with its line. These mistakes are easy to make:
- `@about` and `@clue` have to touch their passage, with no blank line between.
- A quote needs straight quotation marks (`"`), as a source does.
- A quote has to be in whole words, so "in sixty" isn't in "in sixty-eight".
- A quote needs the passage's own spacing. A line break counts as one space, but two spaces, a tab, a
  no-break space or a space before the line break won't match one.
- A tag has to start its line and have it to itself. It can't be indented, or separated from other text by
  only a carriage return or a word processor's line break.
- Speech can't hold a tag's name with its `@`, in capitals or not, before a space or the end of the line.
  `We married. @Note` is refused, but `Ask @notebook` and `ida@record.example` are speech. To begin a line
  of speech with a word such as `@notebook`, put a space before it.

## Reading an interview
*Told order* is the file's. *Lived order* sorts the passages by the dates of their events. An event is
*undated* if the clues rule out no year for it, and so is a passage that tells of no event.

| Key | What it does |
|-|-|
| ↓ ↑, or `j` `k` | Moves down or up by a step, as the mouse wheel does over the text |
| Page Down and Page Up, or Space and `b` | Moves down or up by a page |
| Home and End, or `g` `G` | Goes to the first or last passage, or entry in a list |
| `o` | Switches between told order and lived order, and keeps your place |
| `n` `p` | Goes to the next or previous *return*, which is another passage that tells of this event |
| `u` | Goes to the next passage that has no years |
| `w` | Shows this date's *support*, which is the remarks and records that it follows from |
| `c` | Shows the memories that conflict. There, `n` and `p` go to the other conflicts. |
| `s` | Lists any remarks that no longer count. There, `w` explains the selected entry's event. |
| `e` | Lists every event |
| Enter, Esc | Reads the selected remark or event in its place, or goes back |
| `?`, `q` | Explains the keys and the chart, or quits |

You can also click on a passage, or on a row of the chart, to select it. A few things may surprise you:
- `G` shows the start of a last passage that's taller than the window, or of `?` in a short window. Press
  Space for the rest.
- A click on a passage also goes to its start, even if you were partway through it.
- Resizing the window can lose your place in a long passage.
- In lived order, an undated event comes after the dated ones, even if it's said to be before one of them.

## When memories conflict
Clues *clash* if their years don't add up, or if they'd put an event before itself. Sets of clues that
clash are shown together, as one *conflict*, if they share a remark. The top row counts the conflicts.

The program chooses no side. A *reading* is one way to believe as much as possible: it keeps all the
records, and then keeps remarks until no more will fit. An event gets every year that some reading allows,
as in "1947 or 1949 (disputed)", and `w` shows the support for each side. If one side rules out a year, but
between them they allow every one, the event says "any year (disputed)". It has no bar, and `u` reaches it.

A *lead* is a remark that would end its conflict if it alone were left out. If some of a conflict's remarks
are leads, but not all, `c` marks them, and says "The rest agree without one remark in ¶3". That tells you
where to look, and doesn't make the remark wrong.

## Settling a conflict
Don't delete a clue, which hides the memory. Cite a document, or set the remark aside and say why:

```
@record flood in 1949 "County Gazette, 4 May 1949"

IDA: June of fifty-two, we were married.
@clue wedding in 1952
@aside She corrected this later
```

Every reading keeps all the records, so a record is never disputed, and never a lead. If the records can't
all be right, the file is refused, with the lines of one set that clash. If records alone are enough for a
range, they're its only support.

A remark that can't be right given the records alone is *overruled*. Remarks that each fit the records,
but not together, are still a conflict, which lists those records after its remarks.

A record can also *clear* a remark, which takes it out of a conflict. Remarks that clash aren't a conflict
if fewer of them already clash, given the records. So a remark that every reading keeps is in no conflict,
and doesn't make a date disputed.

A remark that's overruled or set aside is *settled*. It counts toward no date, support, conflict, lead or
lived order. Its passage still tells of its event, with the quote underlined.
- The top row counts the settled remarks, and their passages' headings say "overruled" or "set aside".
- `s` lists them in told order, each with its reason, or with records that are enough to overrule it.
- `w` ends with "Not counted", which has those that name the event, or any event that its support names.

## The year of the interview
Every event has happened by the end of the interview's year. With `@interviewed 1985`, the sample's
"1978 onward" becomes 1978–1985, and `w` ends its support with "Interviewed in 1985".

An event that could be in any year up to the interview's is still undated: it has no bar, and `u` reaches
it. One that's three years before such an event is "up to 1982".

The year counts as a record, so all that this page says of records goes for it too. It overrules a remark
that puts an event later, and a file is refused if its records do. So a plan for after the interview can't
be given its real date. It can even get an earlier one, if another event is counted from it.

## When an event is "too tangled to date"
Events that clues tie together form a *group*. When it opens a file, the program searches each group for
its conflicts and its years. The screen is blank until that's done, which is usually at once.

Clues that clash in very many ways make the search enormous, so it gives up after a fixed amount of work.
That has taken up to 14 seconds for one group, and a slower computer takes longer to give the same dates.
The events that it hasn't finished say "too tangled to date" in place of a guess, unless records alone put
them in one year. If it may have missed conflicts, the top row says "too tangled to finish".

It doesn't take a large interview, or many mistakes:
- One wrong remark among eight events can do it, if their other clues are each told three times. So can one
  among 30 events that have about three clues each.
- A few wrong remarks among exact dates can do it, and so can some 16 disputed gaps that are counted one
  from another.
- Adding `@interviewed` can do it, since that gives the clues more ways to clash.
- Remarks that a record clears can still do it. Only settled remarks are left out of the search.

To get the dates back, settle the remark that's wrong:
1. Select a tangled event, and press `c` to see the remarks that are involved. Look at any leads first.
2. Put `@aside` and a reason after the wrong remark, or add a `@record` that overrules it.
3. Open the file again, and repeat this if events are still tangled.

Where conflicts may have been missed, a remark is only a lead if all of its group's other clues agree
without it. If there's none, `c` says "Leaving out one remark isn't enough."

A chain of 4,000 or more events can be too tangled even with no conflict, and checking remarks against a
chain of that many records takes extra time.

## What's proved, and what's tested
`stet prove --thorough` checks the proofs, and `stet test --thorough --scripts` runs the tests. The proofs
cover interviews of any size. They don't cover what a tag means or what's drawn, and they don't show that
the program always finishes, or never crashes.

These rules are proved:
- **Years.** Unless it's too tangled to date, an event has just the years that some reading allows,
  whichever memory was told first, last or more often. No event is ever given a year that the records rule
  out, or one after the interview.
- **Settling.** A remark stops counting just if it's set aside, or clashes with the records alone, and
  just those are listed as settled. One that's set aside isn't also overruled. The records that are cited
  against a remark are enough to overrule it.
- **Conflicts.** Each set in a conflict really does clash, and all of its clues are listed there. Unless
  the top row says "too tangled to finish", a remark is in a conflict just if some reading leaves it out,
  and leaving out one remark from each set would end every clash.
- **Leads.** A lead is never a record, and without it the rest of its conflict's remarks and records
  really do agree. No lead is missed among the clues that are compared. Choosing those, which are the
  conflict's, or the whole group's if its search gave up, is only tested.
- **Support.** The remarks and records that support a range keep the event within it, with no help from
  any other.
- **Words.** If a file is accepted, its passages are its lines of speech, unchanged, once and in order.
  Each passage has just the `@clue` tags that touch it, and tells of the events that they date. Splitting
  a tag into its name and the rest is only tested.
- **Reaching passages.** Every passage is in both orders, at each event that it tells of, and told order
  is the file's. An event's list of passages has all that tell of it, and no other. Going to the next or
  previous return, or to the next passage with no years, skips none. Changing the order keeps the passage.

Four rules aren't proved, but are checked on every call as the program runs. A set that clashes has two or
more different clues, a disputed date has a range, passages and clues only name events that exist, and no
dates are worked out from records that clash.

These are only tested, by comparing with slow, plain answers on small random interviews:
- The searches finish when only a few sets clash, though one conflict can hold thousands. Giving up on
  every search would meet the proofs.
- The order of telling doesn't change which events are too tangled, or which remarks are leads.
- A date is rightly labeled as disputed, "any year (disputed)" or undated. The last two show no years, so
  it's only tested that they never hide a range.
- Each set in a conflict needs all of its clues, and no fewer of its remarks clash, given the records, even
  where a search gives up.
- A set misses by as many years as `c` says, and sets that share a remark are shown as one conflict.
- A range's support has nothing needless, allows all of the range, and is just records if they're enough.
- No record is needless among those that overrule a remark. A set of records that's said to clash does,
  with none needless.
- A settled remark changes no more than a deleted one would, even where a search gives up.
- Lived order is sorted rightly, and the chart's bars and ticks are right at any scale.

These are only tested, on examples and some random input:
- Tags and quotes mean what this page says, and the right files are refused. That includes a line that
  hides a tag in speech, or speech in a tag.
- The keys do what this page says, and the screen shows the words, years, leads and settled remarks that
  were worked out.
- A long passage, conflict, source or reason can be read whole, going down or up. Your place within a
  passage is kept when you change the order or look at another screen.
- Sharing only a record doesn't join two conflicts, and a tangle doesn't cost an event the one year that
  records give it.
- A search that can't finish stops in time. After `stet build`, slow/tangles.py times more interviews.
