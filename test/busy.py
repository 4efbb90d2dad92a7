#!/usr/bin/env python3
"""Keeps the program busy just after a change, which has to be saved all the same."""
import os
import random
import signal
import time

import studies
from running import Program

for key, ending in [("\t", None), ("r", None), ("\t", signal.SIGTERM), ("r", signal.SIGTERM)]:
    studies.write_noise("study.json")
    with Program("study.json", 80, 24) as program:
        program.press("", "speakers")
        program.type("3/7\r", 0.1)
        program.type(key, 1)
        program.stop(ending)
    assert studies.first_cell("study.json") == studies.ENTERED, (key, ending)

# Each kind of change, and how to tell it in the file, however that's arranged.
changes = [
    ("3/7\r", lambda study: any(speaker["counts"]["form0"] == studies.ENTERED for speaker in study["speakers"])),
    ("\x1b[3~", lambda study: any("form0" not in speaker["counts"] for speaker in study["speakers"])),
    ("n\r", lambda study: len(study["speakers"]) == 201),
    ("Dy", lambda study: len(study["forms"]) == 999),
    ("F!\r", lambda study: "form0!" in study["forms"]),
    ("t\x156 10 90\r", lambda study: study["cutoffs"]["min_chances"] == 6),
    (">", lambda study: study["forms"][0] == "form1"),
]

# Each page and each search, and keys that are quick alone but slow when they're typed ahead.
slow_keys = ["r", "\t", "\t\t", "\to", "\tr", "\t\tr", "?r", "\t\t\x1b" * 100, "n\x1b\r\r" * 300]

# Nothing is saved at the end of a program that's killed. Two seconds allow for a slow disk.
studies.write_noise("noise.json")
rng = random.Random(1)
for number, keys in enumerate(slow_keys):
    change, is_in = changes[number % len(changes)]
    with open("study.json", "wb") as file:
        file.write(studies.contents("noise.json"))
    size = os.path.getsize("study.json")
    with Program("study.json", 80, 24) as program:
        program.press("", "speakers")
        deadline = time.monotonic() + 2
        program.type(change, rng.choice([0, 0.1]))
        program.type(keys)
        while os.path.getsize("study.json") == size:
            assert time.monotonic() < deadline, f"{change!r} isn't saved after {keys[:10]!r}"
            program.type("", 0.02)
    assert is_in(studies.read("study.json")), (change, keys)
