#!/usr/bin/env python3
"""Runs the built program on a very long interview, and on ones with too many conflicts to finish."""
import fcntl
import os
import pty
import random
import re
import select
import struct
import subprocess
import termios
import time

ESCAPE = re.compile(rb"\x1b\[[0-9;?<>]*[a-zA-Z]")


def wait_for(terminal, text):
    """Ignores spaces, since the program may move the cursor over them."""
    output = b""
    while text.encode().replace(b" ", b"") not in ESCAPE.sub(b"", output).replace(b" ", b""):
        assert select.select([terminal], [], [], 60)[0], f"it didn't show {text}: {output[-3000:]}"
        output += os.read(terminal, 1 << 16)


def play(name, event_count, clues, steps):
    with open(name, "w") as file:
        file.writelines(f"@event e{event}\n" for event in range(event_count))
        file.writelines(f"\n{'And so it went on. ' * 12}\n@clue {clue}\n" for clue in clues)
        file.write("\nThat is all.\n")

    terminal, device = pty.openpty()
    fcntl.ioctl(device, termios.TIOCSWINSZ, struct.pack("HHHH", 30, 120, 0, 0))
    started = time.monotonic()
    child = subprocess.Popen([os.environ["PROGRAM"], name], stdin=device, stdout=device)
    try:
        for keys, text in steps:
            if keys:
                os.write(terminal, keys.encode() + b"\x0c")  # Ctrl-L redraws the whole screen.
            wait_for(terminal, text)
        os.write(terminal, b"q")
        while child.poll() is None and select.select([terminal], [], [], 0.2)[0]:
            os.read(terminal, 1 << 16)
        assert child.wait(30) == 0
    finally:
        child.kill()
    print(f"{name}: {time.monotonic() - started:.1f} s")


ages = [f"e{event} {event % 80} years after e0" for event in range(1, 2000)]
play("long.txt", 2000, ["e0 in 1900", "e0 in 1902"] + ages * 5, [
    ("", "1900 or 1902 (disputed)"),
    ("G", "That is all."),
    ("kw", "Support for 1981"),
    ("c", "they miss by 2 years"),
    ("e", "Told in 5 passages"),
    ("\ro", "In the order lived"),
    ("u", "That is all."),
])

thicket = [f"e{a} {a - b} years after e{b}" for a in range(30) for b in range(a)]
play("thicket.txt", 31, ["e0 in 1900", "e29 in 1920"] + thicket + ["e30 in 1975"], [
    ("", "too tangled to finish"),
    ("G", "e30, 1975"),
    ("c", "they miss by 9 years"),
])

doubts = [f"e{a + 1} {gap} years after e{a}" for a in range(19) for gap in (2, 4)]
play("doubts.txt", 20, ["e0 in 1900"] + doubts, [("", "19 conflicts"), ("jw", "Support for 1904")])

# The two ends of each date come by different chains, which are as long as the interview allows.
links = [f"e{a + 1} at {side} 1 year after e{a}" for a in range(999) for side in ("least", "most")]
play("ladder.txt", 1000, ["e0 in 1000"] + links, [("", "no conflicts"), ("Gkw", "Support for 1999")])


def shuffled_events(count, seed):
    """Real names don't sort in the order that clues lead from one to the next."""
    return random.Random(seed).sample([f"e{event}" for event in range(count)], count)


def in_a_row(events, gap):
    return [f"{later} {gap} after {earlier}" for earlier, later in zip(events, events[1:])]


events = shuffled_events(500, 1)
chain = [f"{events[0]} in 1000"] + in_a_row(events, "2 years") + in_a_row(events[:17], "4 years")
play("chain.txt", 500, chain, [("", "16 conflicts"), ("jw", "Support for 1004")])


def drawn_tangle(seed):
    """A long row of events, with a few slips along it, or dated at both ends and a year out."""
    rng = random.Random(seed)
    events = shuffled_events(rng.randrange(800, 1200), seed)
    clues = [f"{events[0]} in 1000"] + in_a_row(events, "1 year")
    if seed % 2:
        clues += rng.sample(in_a_row(events, "3 years"), 20) + in_a_row(events, "at most 9 years")
    else:
        clues.append(f"{events[-1]} in {1000 + len(events)}")
    return len(events), clues


# Whichever part of the search an interview makes slow, it has to stop in time and show something.
for seed in range(2):
    play(f"drawn{seed}.txt", *drawn_tangle(seed), [("", "In the order told")])
