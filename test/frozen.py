#!/usr/bin/env python3
"""Sends a signal while “Not saved” is up, and the program is stuck."""
import concurrent.futures
import os
import signal
import tempfile
import time

import studies
from running import CTRL_Z, Program

EXAMPLE = os.path.join(os.path.dirname(os.path.abspath(__file__)), "..", "examples", "city.json")


def copy_example(name):
    with open(name, "wb") as file:
        file.write(studies.contents(EXAMPLE))


def freeze(program):
    """Nothing reads the output, so the terminal soon takes no more."""
    for _ in range(100):
        program.type("v")
        time.sleep(0.05)


def freeze_and_quit(program):
    freeze(program)
    program.type("q")
    time.sleep(1)


def freeze_and_suspend(program):
    freeze(program)
    program.type(CTRL_Z)
    time.sleep(1)


def search(program):
    program.type("r", 1)


def check(write_study, get_stuck, ending):
    os.chdir(tempfile.mkdtemp(dir=FOLDER))
    write_study("study.json")
    with Program("study.json", 80, 24) as program:
        program.press("", "speakers")
        with open("study.json", "a") as file:
            file.write("\n")
        theirs = studies.contents("study.json")
        program.press("3/7\r", "saved:")
        get_stuck(program)
        program.stop(ending)
    assert sorted(os.listdir()) == ["study.json", "unsaved-1.json"], (get_stuck, ending, os.listdir())
    assert studies.first_cell("unsaved-1.json") == studies.ENTERED, (get_stuck, ending)
    assert studies.contents("study.json") == theirs


FOLDER = os.getcwd()
cases = [
    (copy_example, freeze, signal.SIGTERM),
    (copy_example, freeze, signal.SIGHUP),
    (copy_example, freeze_and_quit, signal.SIGTERM),
    (copy_example, freeze_and_suspend, signal.SIGHUP),
    (studies.write_noise, search, signal.SIGTERM),
]

# Each case mostly waits, so they run side by side.
if __name__ == "__main__":
    with concurrent.futures.ProcessPoolExecutor(len(cases)) as pool:
        list(pool.map(check, *zip(*cases)))
