#!/usr/bin/env python3
"""Leaves each page by each key, in studies of several shapes. Each key has five seconds."""
import random

import studies
from running import CTRL_C, ESCAPE, Program

# A word that's only drawn when each page opens, in the order in which Tab goes through them.
PAGES = ["Exc.", "deals", "Checked", "rename"]
rng = random.Random(1)


def write_wide(name):
    forms = [f"form{number}" for number in range(8000)]
    studies.write(name, forms, [{form: rng.choice([0, 5, 10]) for form in forms[::2]} for _ in range(20)])


def stay_on(program, page):
    program.press("\t" * page, PAGES[page], 5)
    program.type("", rng.choice([0, 0.1, 0.4]))


for write_study in [studies.write_noise, write_wide, lambda name: studies.write_sparse(name, 10_000)]:
    write_study("study.json")
    before = studies.contents("study.json")
    for page in [1, 2, 3]:
        for ending, exit_code in [("q", 0), (CTRL_C, 130)]:
            with Program("study.json", 80, 24) as program:
                program.press("", PAGES[0])
                for key, next_page in [(ESCAPE, 0), ("\t", (page + 1) % 4), ("?", 3)]:
                    if exit_code == 0 and next_page != page:
                        stay_on(program, page)
                        program.press(key, PAGES[next_page], 5)
                        if next_page != 0:
                            program.press(ESCAPE, PAGES[0], 5)
                stay_on(program, page)
                assert program.leave(ending, 5) == exit_code

    # This pause lets a long shuffle get under way, which the Questions page then has to stop.
    with Program("study.json", 80, 24) as program:
        program.press("", PAGES[0])
        program.type("\t", 1)
        program.press("\t", PAGES[2], 5)
        assert program.leave("q", 5) == 0
    assert studies.contents("study.json") == before
