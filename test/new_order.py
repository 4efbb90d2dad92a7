#!/usr/bin/env python3
"""Closes the terminal a second after r on the Shuffles page, at 200 speakers by 1,000 forms."""
import random

import studies
from running import Program

rng = random.Random(1)
ladder = [f"form{rank}" for rank in range(1000)]
steps = [rng.randrange(1001) for _ in range(200)]
rows = [{form: 10 * ((rank < step) != (rng.random() < 0.02)) for rank, form in enumerate(ladder)} for step in steps]
studies.write("study.json", rng.sample(ladder, 1000), rows)

with Program("study.json", 120, 24) as program:
    program.press("", "speakers")
    program.press("\t", "deals")
    notice = program.press("r", "went", 600).partition("Exceptions went from ")[2]
    program.type("", 1)
    program.stop()

exceptions = int(notice.split()[2].rstrip("."))
with Program("study.json", 120, 24) as program:
    shown = program.press("", "speakers")
    assert f" {exceptions:,} exceptions in" in shown, (notice, shown[:150])
