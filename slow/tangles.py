#!/usr/bin/env python3
"""Draws groups of events that strain each part of the search, and checks that each opens in time.

This takes a few minutes. Run it after `stet build`, whenever a search or its costs have changed.
"""
import os
import pathlib
import random
import sys
import tempfile

project = pathlib.Path(__file__).resolve().parent.parent
os.environ.setdefault("PROGRAM", str(project / "tmp/main"))
sys.path.insert(0, str(project / "test"))
from player import in_a_row, in_time, play


def long_conflicts(events, rng):
    dated = [f"{event} in {1000 + at}" for at, event in enumerate(events[:rng.choice([1, 9, 99])])]
    return in_a_row(events) + dated + [f"{events[-1]} in {1004 + len(events)}"]


def slipped_halfway(events, rng):
    slip = rng.randrange(len(events) // 3, 2 * len(events) // 3)
    dated = [f"{event} in {1000 + at + (at >= slip)}" for at, event in enumerate(events)]
    return in_a_row(events) + dated


def retold(events, rng):
    times = int(rng.randrange(100_000, 2_000_000) ** (1 / len(events)))
    return ([f"{events[0]} in 1000"] + in_a_row(events)) * times + [f"{events[-1]} in 1100"]


def many_guesses(events, rng):
    guesses = [f"{events[0]} in {1000 + 2 * at}" for at in range(rng.randrange(200, 2000))]
    return guesses + in_a_row(events)


def many_sides(events, rng):
    gaps = [f"{events[at + 1]} {1 + 2 ** (at + 1)} years after {events[at]}" for at in range(13)]
    return [f"{events[0]} in 1000"] + in_a_row(events) + gaps[:rng.randrange(11, 14)]


def long_supports(events, rng):
    gaps = in_a_row(events, "at least 1 year") + in_a_row(events, "at most 1 year")
    return gaps + [f"{events[0]} in {1000 + 2 * at}" for at in range(rng.randrange(10, 30))]


SHAPES = [
    (long_conflicts, range(200, 2000)),
    (slipped_halfway, range(100, 250)),
    (retold, range(8, 17)),
    (many_guesses, range(1, 100)),
    (many_sides, range(14, 300)),
    (long_supports, range(1000, 2000)),
]

late = []
with tempfile.TemporaryDirectory() as folder:
    os.chdir(folder)
    for shape, counts in SHAPES:
        for seed in range(4):
            name = f"{shape.__name__}{seed}.txt"
            rng = random.Random(name)
            events = [f"e{event}" for event in range(rng.choice(counts))]
            if seed % 2:
                rng.shuffle(events)
            year = 9999 if seed >= 2 else None
            try:
                with in_time():
                    play(name, len(events), shape(events, rng), [("", "conflict")], year=year)
            except AssertionError as problem:
                late.append(f"{name}: {problem}")
assert not late, "\n".join(late)
