#!/usr/bin/env python3
"""Takes a study of 1,000 speakers and 60 forms through each page of the built program, $PROGRAM."""
import fcntl
import json
import os
import pty
import random
import select
import struct
import subprocess
import termios
import time

SPEAKERS, FORMS = 1000, 60
rng = random.Random(1)
ladder = [f"form {rank}" for rank in range(FORMS)]


def counts():
    step = rng.randrange(FORMS + 1)
    return {
        form: {"uses": 20 * ((rank < step) != (rng.random() < 0.02)), "chances": 20}
        for rank, form in enumerate(ladder)
        if rng.random() > 0.1
    }


before = {f"S{number}": counts() for number in range(SPEAKERS)}
with open("large.json", "w") as file:
    speakers = [{"code": code, "counts": entered} for code, entered in before.items()]
    json.dump({"forms": rng.sample(ladder, FORMS), "speakers": speakers}, file)

keyboard, terminal = pty.openpty()
fcntl.ioctl(terminal, termios.TIOCSWINSZ, struct.pack("4H", 40, 120, 0, 0))
program = subprocess.Popen([os.environ["PROGRAM"], "large.json"], stdin=terminal, stdout=terminal)
os.close(terminal)


def press(keys, expected):
    start, output = time.monotonic(), b""
    os.write(keyboard, keys.encode())
    while expected.encode() not in output:
        left = start + 60 - time.monotonic()
        assert left > 0 and select.select([keyboard], [], [], left)[0], f"no {expected!r}"
        output += os.read(keyboard, 65536)
    print(f"{keys!r}: {time.monotonic() - start:.2f} s")


try:
    press("", "speakers")
    press("r", "went")
    press("\t", "Shuffled")
    press("\t", "predicts")
    press("j\r3/4\r", "It's")
    os.write(keyboard, b"uq")
    try:
        while os.read(keyboard, 65536):
            pass
    except OSError:
        pass  # On Linux, this is how a read says that the program has closed the terminal.
    assert program.wait() == 0
finally:
    program.kill()

with open("large.json") as file:
    saved = json.load(file)
assert {speaker["code"]: speaker["counts"] for speaker in saved["speakers"]} == before
assert saved["forms"] == ladder, saved["forms"]
