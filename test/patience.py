#!/usr/bin/env python3
"""Checks that the built program stops searching in time, on interviews that would take minutes."""
import random

from player import in_a_row, in_time, play


def shuffled_events(count, seed):
    """Real names don't sort in the order that clues lead from one to the next."""
    return random.Random(seed).sample([f"e{event}" for event in range(count)], count)


events = shuffled_events(500, 1)
chain = [f"{events[0]} in 1000"] + in_a_row(events, "2 years") + in_a_row(events[:17], "4 years")
with in_time():
    play("chain.txt", 500, chain, [("", "16 conflicts"), ("jw", "Support for 1004")])


def drawn_tangle(seed):
    """A long row of events, with a few slips along it, or dated at both ends and a year out."""
    rng = random.Random(seed)
    events = shuffled_events(rng.randrange(800, 1200), seed)
    clues = [f"{events[0]} in 1000"] + in_a_row(events, "1 year")
    if seed % 2:
        clues += rng.sample(in_a_row(events, "3 years"), 20) + in_a_row(events, "at most 9 years")
    else:
        clues.append(f"{events[-1]} in {1000 + len(events)}")
    return len(events), clues


# Whichever part of the search an interview makes slow, it has to stop in time and show something.
for seed in range(2):
    with in_time():
        play(f"drawn{seed}.txt", *drawn_tangle(seed), [("", "In the order told")])
