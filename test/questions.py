#!/usr/bin/env python3
"""Waits for a very large study's list of questions, and answers one. Each key has five seconds."""
import re

import studies
from running import END, ESCAPE, REDRAW, Program


def open_questions(program):
    program.press("\t\t", "Checked", 5)


def listed(program):
    shown = program.press(REDRAW, "predicts", 5).rpartition("Its lead")[2].partition("─")[0]
    return [" ".join(row) for row in re.findall(r"(S\d+ form\d+) 5 chances ([a-z]+(?: -?\d+)?)", shown)]


# Before the change, the first question is about S1 and form55.
studies.write_sparse("large.json", 1000)
with Program("large.json", 80, 16) as program:
    program.press("", "speakers")
    open_questions(program)
    program.press(ESCAPE, "Exc.", 5)
    program.type("j" + "l" * 55 + "5/5\r")
    open_questions(program)
    program.press("", "predicts", 180)
    first = listed(program)
    program.press(END, "nothing", 5)

    # These are what the program gave when it made the whole list in one go.
    assert first == ["S0 form780 absent -12", "S2 form780 variable -12", "S4 form780 absent -12", "S5 form780 variable -12"]
    assert listed(program) == [f"S{number} form999 nothing" for number in [945, 972, 977, 999]]

    # An answer starts the list again, and meanwhile Enter answers nothing.
    program.press("\r0/5\r", "Checked", 5)
    program.quit("\r1/5\rq")
saved = studies.read("large.json")
assert sum(len(speaker["counts"]) for speaker in saved["speakers"]) == 20_002
assert saved["speakers"][999]["counts"]["form999"] == {"uses": 0, "chances": 5}
