#!/usr/bin/env python3
"""Asks for spreadsheets that are links, which the built program's limits have to judge."""
import os

import studies
from running import ESCAPE, REDRAW, Program

for target, link in [("t.csv", "l.csv"), ("t.txt", "m.csv")]:
    with open(target, "w") as file:
        file.write("speaker,form,uses,chances\nS1,a,0,5\nS2,b,3,7\n")
    os.symlink(target, link)

studies.write("study.json", ["a"], [{"a": 10}])
with Program("study.json", 80, 24) as program:
    program.press("", "speaker")
    program.press("il.csv\r", "skipped", 5)
    assert "12 chances in 2 cells" in program.press(REDRAW, "skipped", 5)
    program.press(ESCAPE, "quit", 5)
    assert "Can't read the file: access is denied." in program.press("im.csv\r", "denied", 5)
    program.quit(f"{ESCAPE}q")
