#!/usr/bin/env python3
"""Keeps the program busy just after a change, which has to be saved all the same."""
import concurrent.futures
import os
import random
import signal
import time

import studies
from running import DELETE, ERASE_LINE, ESCAPE, Program

# Each kind of change, and how to tell it in the file, however that's arranged.
CHANGES = [
    ("3/7\r", lambda study: any(speaker["counts"]["form0"] == studies.ENTERED for speaker in study["speakers"])),
    (DELETE, lambda study: any("form0" not in speaker["counts"] for speaker in study["speakers"])),
    ("n\r", lambda study: len(study["speakers"]) == 201),
    ("Dy", lambda study: len(study["forms"]) == 999),
    ("F!\r", lambda study: "form0!" in study["forms"]),
    (f"t{ERASE_LINE}6 10 90\r", lambda study: study["cutoffs"]["min_chances"] == 6),
    (">", lambda study: study["forms"][0] == "form1"),
]

# Each page and each search, and keys that are quick alone but slow when they're typed ahead.
SLOW_KEYS = ["r", "\t", "\t\t", "\to", "\tr", "\t\tr", "?r", f"\t\t{ESCAPE}" * 100, f"n{ESCAPE}\r\r" * 300]


def check_endings():
    """Closes the terminal, or sends a signal, while the program is busy."""
    for key, ending in [("\t", None), ("r", None), ("\t", signal.SIGTERM), ("r", signal.SIGTERM)]:
        studies.write_noise("ended.json")
        with Program("ended.json", 80, 24) as program:
            program.press("", "speakers")
            program.type("3/7\r", 0.1)
            program.type(key, 1)
            program.stop(ending)
        assert studies.first_cell("ended.json") == studies.ENTERED, (key, ending)


def check_each_change():
    """Nothing is saved at the end of a program that's killed. Two seconds allow for a slow disk."""
    studies.write_noise("noise.json")
    rng = random.Random(1)
    for number, keys in enumerate(SLOW_KEYS):
        change, is_in = CHANGES[number % len(CHANGES)]
        with open("killed.json", "wb") as file:
            file.write(studies.contents("noise.json"))
        size = os.path.getsize("killed.json")
        with Program("killed.json", 80, 24) as program:
            program.press("", "speakers")
            deadline = time.monotonic() + 2
            program.type(change, rng.choice([0, 0.1]))
            program.type(keys)
            while os.path.getsize("killed.json") == size:
                assert time.monotonic() < deadline, f"{change!r} isn't saved after {keys[:10]!r}"
                program.type("", 0.02)
        assert is_in(studies.read("killed.json")), (change, keys)


def check_new_order():
    """Closes the terminal a second after r on the Shuffles page, at 200 speakers by 1,000 forms."""
    rng = random.Random(1)
    ladder = [f"form{rank}" for rank in range(1000)]
    steps = [rng.randrange(1001) for _ in range(200)]
    rows = [{form: 10 * ((rank < step) != (rng.random() < 0.02)) for rank, form in enumerate(ladder)} for step in steps]
    studies.write("ordered.json", rng.sample(ladder, 1000), rows)

    with Program("ordered.json", 120, 24) as program:
        program.press("", "speakers")
        program.press("\t", "deals")
        notice = program.press("r", "went", 600).partition("Exceptions went from ")[2]
        program.type("", 1)
        program.stop()

    exceptions = int(notice.split()[2].rstrip("."))
    with Program("ordered.json", 120, 24) as program:
        shown = program.press("", "speakers")
        assert f" {exceptions:,} exceptions in" in shown, (notice, shown[:150])


# The search for a new order takes as long as the other two checks, so it runs beside them.
if __name__ == "__main__":
    with concurrent.futures.ProcessPoolExecutor(1) as pool:
        new_order = pool.submit(check_new_order)
        check_endings()
        check_each_change()
        new_order.result()
