#!/usr/bin/env python3
"""Ends the program during a long calculation, just after a change."""
import signal

import studies
from running import Program

for key, ending in [("\t", None), ("r", None), ("\t", signal.SIGTERM), ("r", signal.SIGTERM)]:
    studies.write_noise("study.json")
    with Program("study.json", 80, 24) as program:
        program.press("", "speakers")
        program.type("3/7\r", 0.1)
        program.type(key, 1)
        program.stop(ending)
    assert studies.first_cell("study.json") == studies.ENTERED, (key, ending)
