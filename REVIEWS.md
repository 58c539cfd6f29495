# Reviews

## 2027-01-08, at ab18f4e
One bug: some files take minutes to open. I saw no wrong year, changed word or panic.

Tried, by typing into the built program on a terminal:
- About 2,400 drawn interviews of up to 5 events, 8 remarks and 4 records, with and without
  `@interviewed`, against a brute-force model of my own. The screens matched it on years, labels,
  support, conflicts, leads, overruled remarks, refused records and which event comes first. No support
  or overruling cited anything needless.
- About 100 drawn interviews of 30 to 150 events with a few slips, and long chains, for time.
- Odd years and quotes, CRLF, a byte order mark, wide and control characters, text that resembles a tag,
  an empty file, bad UTF-8, and the sample twice in one file.
- 300 random keys at each of eight sizes from 1 by 1 up, and a passage that's taller than the screen.

### Bug: the search can take minutes, with nothing on the screen
This writes 200 events, two a year. Each has its year, and is counted from the one before. Halfway
through, the years slip by one.

    n = 200
    for i in range(n):
        print(f"@event e{i}\nSaid.\n@clue e{i} in {1900 + i // 2 + (i >= n // 2)}")
        if i: print(f"@clue e{i} {'same year as' if i % 2 else '1 year after'} e{i - 1}")
        print()

It should open in about ten seconds, with "too tangled to date" for what's unfinished. The events are
one group, and README.md says that a group's search "stops after five or ten seconds".

The program drew nothing for **78 s**, and then showed "1 conflict", with 195 events too tangled. With
`n = 100` it took 26 s, and with `n = 60`, 1 s. Two more inputs, each one group with one slip:
- 400 events, each `1 year after` the one before, with `e0 in 1000`, `e1 in 1001` and so on to
  `e149 in 1149`, and then `e399 in 1404`. It took **188 s**, and never gave up. The same with 1,000 or
  2,000 events hadn't opened when I stopped it at 100 s.
- The eight events of the first item below, with each clue but the slip told six times: 23 s and 860 MB.

These are times for `stet build`, with up to three runs at once on four cores.

### For the owner to decide
README.md or NOTES.md allows each of these, but they could hurt a user.
1. **Retelling can cost a small interview its dates.** Take `e0 in 1930`, seven more events that are each
   `3 years after` the one before, and the slip `e7 in 1955`. With the agreeing clues told once or twice,
   all eight events are dated. Told three times, six are too tangled.
2. **A few slips often leave no dates at all.** I drew 24 interviews of 40 to 100 events, with exact
   years, exact gaps between nearby events, and three to six slips. In 22, every event was too tangled.
3. **Remarks that a record clears still tangle the search.** Take 30 events a year apart, each counted
   from the three before it, `e0 in 1950`, and the record `e29 in 1979`, which all agree. Add
   `e30 3 years after e29` and `e30 in 1983`. Only those two are in doubt, but every event except e29 is
   too tangled.
4. **Adding `@interviewed` can take dates away.** Take 20 events, each `after` the two before it, with
   `e0 in 1980` and `e19 7 years after e18`. All are dated. With `@interviewed 1985`, 17 are too tangled.
5. **A plan can be dated in the past,** where the two open questions in NOTES.md meet. With
   `@interviewed 1985`, `trip in 1990` and `home 2 years after trip`, the first remark is overruled, and
   the trip is "up to 1983", with a bar.
6. **A tag at the end of a line of speech is taken for speech, with no warning.** The line
   `We married. @clue a in 1950` is shown whole as the speaker's words, and dates nothing. So is an
   indented `@Clue a in 1950`.

## 2027-01-08, at 9743ce3
Four small bugs, in quotes and in moving around. None changes a year or a word, and I saw no panic. The
review above looked at the dates, so this one looked at the rest. Its bug is still open.

Tried, by typing into the built program in tmux:
- 300 drawn interviews of 4 to 12 events, each built from a known life, with ranges, decades, ages,
  seasons, "at least" and "at most". The screens matched a model of my own on years, lived order, the
  chart's rows and arrows, and where each of 25 random keys or clicks led. These had no conflicts.
- By hand: how far conflicts miss by, which one `c` opens, and quotes that overlap or end inside a word.
- Scrolling, clicking and resizing in long passages. Persian, Hindi, Thai, Korean and combining marks.
  Escape codes in a title and a source.
- A file through a link or a pipe, one cut short, one replaced while open, UTF-16, a folder and odd
  file names. Ctrl-Z and `fg`, a paste, and closing the terminal.
- The time for a key. It was 0.01 s with 10,000 passages, under 0.4 s in a tangle's conflict, and 0.7 s
  with 600 quotes in one passage.

### Bug 1: a quote can be part of a word, and then the wrong words are underlined

    @event a
    We came in sixty-eight, but Tom came in sixty.
    @clue a in 1960 "came in sixty"

The last three words should be underlined. NOTES.md says that a quote has to be in its passage word for
word, so "at six" isn't in "at sixteen". The program underlined the start of "came in sixty-eight", so
the words that it marks as support for 1960 say 1968. The sample's own years are spoken this way.

These should be refused for the same reason, and each was accepted:

| The passage | The quote |
|-|-|
| `We came in sixty-eight.` | `"in sixty"` |
| `I can't say.` | `"I can"` |
| `It was 1,500.` | `"500"` |
| `résumé`, with its accents as combining marks | `"sume"` |

### Bug 2: at an event that's too tangled, `c` can open a conflict that has nothing to do with it
Give each of these clues a passage: `a in 1950` and `a in 1951`; then, three times over, `e0 in 1930` and
`e1 3 years after e0` and so on to e7; then `e7 in 1955`. End with a passage that has only `@about e4`.
Press `G`, where it says "e4, too tangled to date", and then `c`.

It should open conflict 2, which is what tangles e4. README.md says of a tangle, "Press `c` to see the
remarks that are involved", and NOTES.md says that `c` opens a conflict that's behind the selected passage
or event. The program opened conflict 1, about `a`. From the same place, `w` and then `c` opens conflict 2.

### Bug 3: `G` doesn't go to the end of a long last passage, and from there it goes back
At 80 by 24, open the one passage that this writes:

    print(" ".join(f"w{i}" for i in range(600)))

`G` should show w599, since README.md says that it moves to the end. The program stayed at w0 to w135.
After paging down to w599, `G` jumped back to w0. Nor does it reach the end of `?` at 80 by 18.

### Bug 4: resizing the window loses your place in a long passage
In the same file, press Space twice, so that w241 to w359 are shown, and then resize the window.

The text should still begin at about w241, since README.md says that your place within a passage is kept.
At 60 columns it began at w340, about 100 words further on. At 160 columns it went back to w0. Going back
to 80 columns, with no key between, restored the place.

### For the owner to decide
1. **Scrolling up skips most of a long passage.** Put a short passage on each side of the one above, and
   press `G`. Two notches of the wheel go up to the first passage, and never show w136 to w506.
2. **A click on the long passage that you're reading goes back to its start,** even if the click was only
   meant to focus the window.
3. **`c` goes by the passage, and not by the selected event.** Take `a in 1950` and `b in 1960` in ¶1,
   `a in 1951` in ¶2 and `b in 1961` in ¶3. In lived order, at ¶1's "b, 1960–1961 (disputed)", `c` opens
   the conflict about `a`.
4. **Lived order can put an event after one that it's said to be before.** With `wedding after 1950` and
   `birth before wedding`, the birth is undated, so it comes last. NOTES.md allows that.
5. **A space that can't be seen refuses a true quote.** If a line ends with `We came in` and a space, and
   the next is `sixty.`, the file is refused because the passage doesn't say "in sixty".
