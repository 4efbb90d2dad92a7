#!/usr/bin/env python3
"""Takes a study of 1,000 speakers and 60 forms through each page of the built program, $PROGRAM."""
import json
import random

from running import Program

SPEAKERS, FORMS = 1000, 60
rng = random.Random(1)
ladder = [f"form {rank}" for rank in range(FORMS)]


def counts():
    step = rng.randrange(FORMS + 1)
    return {
        form: {"uses": 20 * ((rank < step) != (rng.random() < 0.02)), "chances": 20}
        for rank, form in enumerate(ladder)
        if rng.random() > 0.1
    }


before = {f"S{number}": counts() for number in range(SPEAKERS)}
with open("large.json", "w") as file:
    speakers = [{"code": code, "counts": entered} for code, entered in before.items()]
    json.dump({"forms": rng.sample(ladder, FORMS), "speakers": speakers}, file)

with Program("large.json", 120, 40) as program:
    program.press("", "speakers")
    program.press("r", "went")
    program.press("\t", "Shuffled")
    program.press("o", "times…")
    program.press("\t", "predicts")
    program.press("j\r3/4\r", "It's")
    program.quit("uq")

with open("large.json") as file:
    saved = json.load(file)
assert {speaker["code"]: speaker["counts"] for speaker in saved["speakers"]} == before
assert saved["forms"] == ladder, saved["forms"]
