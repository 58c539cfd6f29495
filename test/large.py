#!/usr/bin/env python3
"""Runs the built program on a very long interview, and on ones with too many conflicts to finish."""
from player import play

ages = [f"e{event} {event % 80} years after e0" for event in range(1, 2000)]
play("long.txt", 2000, ["e0 in 1900", "e0 in 1902"] + ages * 5, [
    ("", "1900 or 1902 (disputed)"),
    ("G", "That is all."),
    ("kw", "Support for 1981"),
    ("c", "they miss by 2 years"),
    ("e", "Told in 5 passages"),
    ("\ro", "In the order lived"),
    ("u", "That is all."),
])

thicket = [f"e{a} {a - b} years after e{b}" for a in range(30) for b in range(a)]
play("thicket.txt", 31, ["e0 in 1900", "e29 in 1920"] + thicket + ["e30 in 1975"], [
    ("", "too tangled to finish"),
    ("G", "e30, 1975"),
    ("c", "they miss by 9 years"),
])

# One slip contradicts the other clues in too many ways to list.
steps = [f"e{a} {gap} years after e{a - gap}" for a in range(30) for gap in (1, 2, 3) if gap <= a]
agreeing = ["e0 in 1950", "e1 in 1951"] + steps
play("slip.txt", 30, agreeing + ["e29 in 1989"], [
    ("", "too tangled to finish"),
    ("c", "The rest agree without one remark in ¶87."),
])

settled = [("", "no conflicts · 1 settled"), ("eG", "e29, 1979")]
play("aside.txt", 30, agreeing + ["e29 in 1989\n@aside A slip"], settled)
play("overruled.txt", 30, agreeing + ["e29 in 1989"], settled, records=["e29 in 1979"])
play("slips.txt", 30, agreeing + ["e29 in 1989", "e5 in 1900"], [
    ("", "too tangled to finish"),
    ("c", "Leaving out one remark isn't enough."),
])

# The same slip is at the end of a long chain, and every link of that is a lead.
tail = [f"e{a + 1} 1 year after e{a}" for a in range(29, 1999)]
play("tail.txt", 2000, agreeing + tail + ["e1999 in 3959"], [
    ("", "too tangled to finish"),
    ("c", "The rest agree without one remark in 1971 passages."),
])

# Each event has a conflict of its own, in which only one side rules out a year.
either = [f"e{a} {side} e0" for a in range(1, 2000) for side in ("before", "after")]
play("either.txt", 2000, ["e0 after 1950"] + either, [
    ("", "any year (disputed)"),
    ("uw", "Support for 1951 onward"),
])

doubts = [f"e{a + 1} {gap} years after e{a}" for a in range(19) for gap in (2, 4)]
play("doubts.txt", 20, ["e0 in 1900"] + doubts, [("", "19 conflicts"), ("jw", "Support for 1904")])

# The two ends of each date come by different chains, which are as long as the interview allows.
links = [f"e{a + 1} at {side} 1 year after e{a}" for a in range(999) for side in ("least", "most")]
play("ladder.txt", 1000, ["e0 in 1000"] + links, [("", "no conflicts"), ("Gkw", "Support for 1999")])

# Records that agree in countless ways overrule a remark without a search.
play("archive.txt", 30, ["e29 in 1989"], settled, records=["e0 in 1950"] + thicket)

# Each event has a wrong remark, which takes the whole chain of records up to there to overrule.
deeds = ["e0 in 1000"] + [f"e{a + 1} 1 year after e{a}" for a in range(1999)]
guesses = [f"e{a} in {1000 + a + slip}" for a in range(2000) for slip in (0, 0, 0, 0, 5)]
play("deeds.txt", 2000, guesses, records=deeds, steps=[
    ("", "no conflicts · 2000 settled"),
    ("sG", "Record e1999 1 year after e1998"),
    ("w", "Support for 2999"),
    ("G", "e1999 in 3004 overruled"),
])

# The interview's year ends every range in a long chain.
play("open.txt", 2000, ["e0 after 1000"] + deeds[1:], year=4000, steps=[
    ("", "e0, 1001–2001"),
    ("Gkw", "Support for 3000–4000"),
    ("G", "Interviewed in 4000"),
])
play("either_until.txt", 2000, ["e0 after 1950"] + either, year=1985, steps=[
    ("", "any year (disputed)"),
    ("uw", "Support for 1951–1985"),
])

# It overrules each remark, through all of the records from there to the last event.
late = [f"e{a} in {1001 + a}" for a in range(2000)]
play("late.txt", 2000, late, records=deeds[1:], year=2999, steps=[
    ("", "no conflicts · 2000 settled"),
    ("sG", "Interviewed in 2999"),
])

# A record clears the first remark, in a tangle too.
play("cleared.txt", 30, agreeing + ["e29 in 1989"], records=["e0 in 1950"], year=1995, steps=[
    ("", "too tangled to finish"),
    ("w", "¶1 e0 in 1950 │"),
    ("c", "The rest agree without one remark in ¶87."),
])
