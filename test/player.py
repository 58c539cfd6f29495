"""Writes an interview, and types into the built program on a terminal of its own."""
import fcntl
import os
import pty
import re
import select
import struct
import subprocess
import termios
import time

ESCAPE = re.compile(rb"\x1b\[[0-9;?<>]*[a-zA-Z]")


def wait_for(terminal, text):
    """Ignores spaces, since the program may move the cursor over them."""
    output = b""
    while text.encode().replace(b" ", b"") not in ESCAPE.sub(b"", output).replace(b" ", b""):
        assert select.select([terminal], [], [], 60)[0], f"it didn't show {text}: {output[-3000:]}"
        output += os.read(terminal, 1 << 16)


def play(name, event_count, clues, steps, records=(), year=None):
    with open(name, "w") as file:
        file.writelines(f"@event e{event}\n" for event in range(event_count))
        file.writelines(f'@record {record} "Parish register"\n' for record in records)
        file.writelines(f"\n{'And so it went on. ' * 12}\n@clue {clue}\n" for clue in clues)
        file.write("\nThat is all.\n")
        if year:
            file.write(f"@interviewed {year}\n")

    terminal, device = pty.openpty()
    fcntl.ioctl(device, termios.TIOCSWINSZ, struct.pack("HHHH", 30, 120, 0, 0))
    started = time.monotonic()
    child = subprocess.Popen([os.environ["PROGRAM"], name], stdin=device, stdout=device)
    try:
        for keys, text in steps:
            if keys:
                os.write(terminal, keys.encode() + b"\x0c")  # Ctrl-L redraws the whole screen.
            wait_for(terminal, text)
        os.write(terminal, b"q")
        while child.poll() is None and select.select([terminal], [], [], 0.2)[0]:
            os.read(terminal, 1 << 16)
        assert child.wait(30) == 0
    finally:
        child.kill()
    print(f"{name}: {time.monotonic() - started:.1f} s")
