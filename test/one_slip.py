#!/usr/bin/env python3
"""Opens interviews in which one slip makes many conflicts, or long ones, and checks every date."""
from player import in_time, list_events


def check(name, clues, years, may_give_up):
    with in_time():
        dates = list_events(name, len(years), clues, "1 conflict")
    for date, expected in zip(dates, years):
        is_exact = date == f"{expected} (disputed)".replace(" ", "")
        assert is_exact or (may_give_up and date == "tootangledtodate"), (name, date, expected)


def two_a_year(count):
    clues = []
    for event in range(count):
        clues.append(f"e{event} in {1900 + event // 2 + (event >= count // 2)}")
        if event:
            clues.append(f"e{event} {'same year as' if event % 2 else '1 year after'} e{event - 1}")
    return clues, [f"{1900 + event // 2}–{1901 + event // 2}" for event in range(count)]


def long_row(count, dated):
    clues = [f"e{event} 1 year after e{event - 1}" for event in range(1, count)]
    clues += [f"e{event} in {1000 + event}" for event in range(dated)]
    clues.append(f"e{count - 1} in {1004 + count}")
    return clues, [f"{1000 + event} or {1005 + event}" for event in range(count)]


def retold(times):
    clues = ["e0 in 1930"] + [f"e{event + 1} 3 years after e{event}" for event in range(7)]
    years = [f"{1930 + 3 * event} or {1934 + 3 * event}" for event in range(8)]
    return clues * times + ["e7 in 1955"], years


check("sixty.txt", *two_a_year(60), may_give_up=False)
check("hundred.txt", *long_row(100, 40), may_give_up=False)
check("twice.txt", *retold(2), may_give_up=False)
check("two_hundred.txt", *two_a_year(200), may_give_up=True)
check("four_hundred.txt", *long_row(400, 150), may_give_up=True)
check("six_times.txt", *retold(6), may_give_up=True)
