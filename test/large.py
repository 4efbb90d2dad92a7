#!/usr/bin/env python3
"""Takes a study of 1,000 speakers and 60 forms through each page of the built program, $PROGRAM."""
import random

import studies
from running import Program

SPEAKERS, FORMS = 1000, 60
rng = random.Random(1)
ladder = [f"form {rank}" for rank in range(FORMS)]


def row():
    step = rng.randrange(FORMS + 1)
    return {form: 20 * ((rank < step) != (rng.random() < 0.02)) for rank, form in enumerate(ladder) if rng.random() > 0.1}


rows = [row() for _ in range(SPEAKERS)]
studies.write("large.json", rng.sample(ladder, FORMS), rows, chances=20)
before = studies.counts_by_speaker("large.json")

with Program("large.json", 120, 40) as program:
    program.press("", "speakers")
    program.press("r", "went")
    program.press("\t", "Shuffled")
    program.press("o", "times…")
    program.press("\t", "predicts")
    program.press("j\r3/4\r", "It's")
    program.quit("uq")

assert studies.counts_by_speaker("large.json") == before
assert studies.read("large.json")["forms"] == ladder
