# Reviews

## 2027-01-08, at ab18f4e
One bug: some files take minutes to open. I saw no wrong year, changed word or panic.

Tried, by typing into the built program on a terminal:
- About 2,400 drawn interviews of up to 5 events, 8 remarks and 4 records, with and without
  `@interviewed`, against a brute-force model of my own. The screens matched it on years, labels,
  support, conflicts, leads, overruled remarks, refused records and which event comes first. No support
  or overruling cited anything needless.
- About 100 drawn interviews of 30 to 150 events with a few slips, and long chains, for time.
- Odd years and quotes, CRLF, a byte order mark, wide and control characters, text that resembles a tag,
  an empty file, bad UTF-8, and the sample twice in one file.
- 300 random keys at each of eight sizes from 1 by 1 up, and a passage that's taller than the screen.

### Bug: the search can take minutes, with nothing on the screen
This writes 200 events, two a year. Each has its year, and is counted from the one before. Halfway
through, the years slip by one.

    n = 200
    for i in range(n):
        print(f"@event e{i}\nSaid.\n@clue e{i} in {1900 + i // 2 + (i >= n // 2)}")
        if i: print(f"@clue e{i} {'same year as' if i % 2 else '1 year after'} e{i - 1}")
        print()

It should open in about ten seconds, with "too tangled to date" for what's unfinished. The events are
one group, and README.md says that a group's search "stops after five or ten seconds".

The program drew nothing for **78 s**, and then showed "1 conflict", with 195 events too tangled. With
`n = 100` it took 26 s, and with `n = 60`, 1 s. Two more inputs, each one group with one slip:
- 400 events, each `1 year after` the one before, with `e0 in 1000`, `e1 in 1001` and so on to
  `e149 in 1149`, and then `e399 in 1404`. It took **188 s**, and never gave up. The same with 1,000 or
  2,000 events hadn't opened when I stopped it at 100 s.
- The eight events of the first item below, with each clue but the slip told six times: 23 s and 860 MB.

These are times for `stet build`, with up to three runs at once on four cores.

### For the owner to decide
README.md or NOTES.md allows each of these, but they could hurt a user.
1. **Retelling can cost a small interview its dates.** Take `e0 in 1930`, seven more events that are each
   `3 years after` the one before, and the slip `e7 in 1955`. With the agreeing clues told once or twice,
   all eight events are dated. Told three times, six are too tangled.
2. **A few slips often leave no dates at all.** I drew 24 interviews of 40 to 100 events, with exact
   years, exact gaps between nearby events, and three to six slips. In 22, every event was too tangled.
3. **Remarks that a record clears still tangle the search.** Take 30 events a year apart, each counted
   from the three before it, `e0 in 1950`, and the record `e29 in 1979`, which all agree. Add
   `e30 3 years after e29` and `e30 in 1983`. Only those two are in doubt, but every event except e29 is
   too tangled.
4. **Adding `@interviewed` can take dates away.** Take 20 events, each `after` the two before it, with
   `e0 in 1980` and `e19 7 years after e18`. All are dated. With `@interviewed 1985`, 17 are too tangled.
5. **A plan can be dated in the past,** where the two open questions in NOTES.md meet. With
   `@interviewed 1985`, `trip in 1990` and `home 2 years after trip`, the first remark is overruled, and
   the trip is "up to 1983", with a bar.
6. **A tag at the end of a line of speech is taken for speech, with no warning.** The line
   `We married. @clue a in 1950` is shown whole as the speaker's words, and dates nothing. So is an
   indented `@Clue a in 1950`.
