#!/usr/bin/env python3
"""Presses o while a study of 200 speakers and 25 forms is being shuffled."""
import os

import studies
from running import REDRAW, Program

studies.write_noise("switching.json", 25)


def study_file():
    return studies.contents("switching.json"), os.stat("switching.json").st_mtime_ns


# Only what differs from the last frame is sent, so a whole page takes a redraw.
def page(program):
    return program.press(REDRAW, "Who Says It", 2).rpartition("Who Says It")[2]


def finished_page(program):
    program.press("", "better:")
    return page(program)


before = study_file()
with Program("switching.json", 80, 24) as program:
    program.press("", "speakers")
    program.press("\t", "times…")
    for kind in ["by speaker", "by form", "by speaker"]:
        program.press("o", "deals", 2)
        program.press("", "times…", 2)
        shown = page(program)
        assert kind in shown and "times…" in shown, shown
    interrupted = finished_page(program)
    program.quit()

# The last run ended by speaker, and this one starts by form all the same.
with Program("switching.json", 80, 24) as program:
    program.press("", "speakers")
    program.press("\t", "times…")
    assert "by form" in finished_page(program)
    program.press("o", "times…", 2)
    assert finished_page(program) == interrupted and "by speaker" in interrupted
    program.quit()

assert study_file() == before
