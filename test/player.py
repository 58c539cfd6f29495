"""Writes an interview, and types into the built program on a terminal of its own."""
import contextlib
import fcntl
import os
import pty
import re
import select
import struct
import subprocess
import termios
import time

ESCAPE = re.compile(rb"\x1b\[[0-9;?<>]*[a-zA-Z]")


def wait_for(terminal, text):
    """Returns what was drawn. Ignores spaces, since the program may move the cursor over them."""
    output = b""
    while text.encode().replace(b" ", b"") not in ESCAPE.sub(b"", output).replace(b" ", b""):
        assert select.select([terminal], [], [], 60)[0], f"it didn't show {text}: {output[-3000:]}"
        output += os.read(terminal, 1 << 16)
    return ESCAPE.sub(b"", output).decode(errors="replace").replace(" ", "")


def in_a_row(events, gap="1 year"):
    """Returns clues that count each event from the one before."""
    return [f"{later} {gap} after {earlier}" for earlier, later in zip(events, events[1:])]


def write(name, event_count, clues, records, year):
    with open(name, "w") as file:
        file.writelines(f"@event e{event}\n" for event in range(event_count))
        file.writelines(f'@record {record} "Parish register"\n' for record in records)
        file.writelines(f"\n{'And so it went on. ' * 12}\n@clue {clue}\n" for clue in clues)
        file.write("\nThat is all.\n")
        if year:
            file.write(f"@interviewed {year}\n")


@contextlib.contextmanager
def running(name, rows):
    terminal, device = pty.openpty()
    fcntl.ioctl(device, termios.TIOCSWINSZ, struct.pack("HHHH", rows, 120, 0, 0))
    started = time.monotonic()
    child = subprocess.Popen([os.environ["PROGRAM"], name], stdin=device, stdout=device)
    try:
        yield terminal
        os.write(terminal, b"q")
        while child.poll() is None and select.select([terminal], [], [], 0.2)[0]:
            os.read(terminal, 1 << 16)
        assert child.wait(30) == 0
    finally:
        child.kill()
        child.wait()
    print(f"{name}: {time.monotonic() - started:.1f} s")


def play(name, event_count, clues, steps, records=(), year=None):
    write(name, event_count, clues, records, year)
    with running(name, rows=30) as terminal:
        for keys, text in steps:
            if keys:
                os.write(terminal, keys.encode() + b"\x0c")  # Ctrl-L redraws the whole screen.
            wait_for(terminal, text)


def list_events(name, event_count, clues, tally, year=None):
    """Returns each event's date, without its spaces, once the top row has shown `tally`."""
    write(name, event_count, clues, (), year)
    with running(name, rows=2 * event_count + 10) as terminal:
        wait_for(terminal, tally)
        os.write(terminal, b"e\x0c")
        shown = wait_for(terminal, "back").rpartition("Events,aslived")[2]
    dates = dict(re.findall(r"e(\d+),(.*?)(?:Told|Nopassage)", shown))
    return [dates[str(event)] for event in range(event_count)]


@contextlib.contextmanager
def in_time():
    """Allows a search 20 seconds, for a slow machine, and counts only processor time."""
    before = os.times()
    yield
    after = os.times()
    seconds = after.children_user - before.children_user
    seconds += after.children_system - before.children_system
    assert seconds < 20, f"it took {seconds:.0f} s"
