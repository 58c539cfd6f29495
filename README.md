# Told Order, Lived Order

People rarely tell their lives in order. This terminal program reads a tagged interview, narrows each
event to a range of years, and shows the transcript beside a chart of the telling against the time
told about. It never writes to the file.

    stet build               # writes tmp/main
    tmp/main                 # opens the built-in sample
    tmp/main src/sample.txt  # opens a file

| Key | What it does |
|-|-|
| ↓ ↑ or `j` `k`, Space `b`, `g` `G` | Moves by a step, by a page, or to either end. The mouse works too. |
| `o` | Switches between told order and lived order, and keeps your place |
| `n` `p` | Goes to the next or previous return to this episode |
| `u` | Goes to the next undated passage |
| `w` | Shows the remarks that support this date |
| `c` | Shows the memories that conflict. There, `n` and `p` go to the other conflicts. |
| `e` | Lists every event |
| Enter, Esc | Reads the selected remark or event in its place, or goes back |
| `?`, `q` | Explains the keys and the chart, or quits |

## Tagging an interview
The file is UTF-8 text, with a blank line between passages. A line that begins with `@` is a tag, and
any other is speech. Line breaks are kept, so a paragraph wraps best if it's on one line.

    @title Ida Marsh
    @event move The move to Alder
    @event barn The barn fire

    IDA: The barn burned two winters after we moved.
    @clue barn two winters after move "two winters after we moved"

    IDA: We came in fifty-three, and that barn was the reason.
    @clue move in 1953
    @about barn

This dates the fire to 1954–1955.

- `@event NAME Title` declares an event, anywhere in the file.
- `@about NAME…` says which events a passage tells of.
- `@clue NAME WHEN` dates an event, and also counts as telling of it. It may end with a quote from the
  passage, which is then underlined.
- `@note …` is for the transcriber, and isn't shown.

| WHEN | The years that it allows |
|-|-|
| `in 1952`, `in 1950-1953`, `in 1950s` | Just those |
| `before 1950`, `after 1950` | Up to 1949, or from 1951 |
| `before wedding`, `after wedding` | Any on that side, including the wedding's own |
| `same year as flood` | The flood's |
| `3 years after flood`, `2-4 years before flood` | Exactly that far away |
| `at least 3 years after flood`, `at most 3 years after flood` | 3 or more later, or 0 to 3 |
| `two winters after move`, or any other season | 1 or 2 later, since the month isn't known |
| `at age 14`, `at age 14-16` | 14 or 15, or 14 to 17, after the event named `birth` |

A count is a number of up to four digits, or a word from `one` to `twelve`.

## When memories conflict
No side is chosen. An event gets every year that's allowed by some way of keeping clues until no more
will fit, as in "1947 or 1949 (disputed)", and `w` shows the support for each.

That search can be enormous. If events that are tied together have more than a hundred or so different
sets of clues that can't all be right, which a few wrong dates in a densely cross-dated interview can
cause, it may stop after a few seconds. Those events then say "too tangled to date" in place of a
guess, and the top row says if there may be conflicts that it didn't reach.

## What's proved, and what's tested
Proved:
- Given clues that agree, the ranges that narrowing returns have every year that the clues allow, and
  no other. That it always returns is only tested.
- Splitting the file's lines into passages keeps every line of speech unchanged, once and in order.
- Every passage, dated or not, is in both the told order and the lived order.

Only tested:
- That every conflict is found, and that disputed years are exact and don't depend on the order or
  number of remarks. Both are compared with brute force on small random interviews.
- That the remarks shown for a date are enough to give it.
- Reading tags, sorting into lived order, the keys, and all that's drawn, including that the words on
  the screen are the file's and that a long passage can be read to its end.
