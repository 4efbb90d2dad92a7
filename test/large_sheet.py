#!/usr/bin/env python3
"""Takes spreadsheets of 200,000 rows through i and e. Each step has two seconds."""
import collections
import csv
import os
import random
import re

import studies
from running import ESCAPE, PAGE_DOWN, REDRAW, Program

rng = random.Random(1)


def write_rows(rows):
    with open("tokens.csv", "w", newline="") as file:
        csv.writer(file).writerows([("speaker", "form", "used")] + rows)


def write_tokens(speakers, forms, tokens_per_cell):
    rows = [
        (f"S{speaker}", f"form{form}", rng.randrange(2))
        for speaker in range(speakers)
        for form in range(forms)
        for _ in range(tokens_per_cell)
    ]
    assert len(rows) == 200_000
    rng.shuffle(rows)
    write_rows(rows)
    return rows


def first_seen(rows, column):
    return list(dict.fromkeys(row[column] for row in rows))


def check_saved(study, rows):
    expected = collections.defaultdict(dict)
    for speaker, form, used in rows:
        count = expected[speaker].setdefault(form, {"uses": 0, "chances": 0})
        count["uses"] += used
        count["chances"] += 1
    saved = studies.read(study)
    assert saved["forms"] == first_seen(rows, 1)
    assert [(speaker["code"], speaker["counts"]) for speaker in saved["speakers"]] == list(expected.items())


rows = write_tokens(200, 25, 40)
with Program("study.json", 80, 24) as program:
    program.press("", "speakers")
    program.press("itokens.csv\r", "skipped", 2)
    shown = program.press(REDRAW, "Esc changes nothing", 2)
    assert "200,000 chances in 5,000 cells" in shown

    # Without a redraw, only the characters that differ from the last page would be sent.
    for _ in range(15):
        shown += program.press(PAGE_DOWN + REDRAW, "Esc changes nothing", 2)
    assert set(re.findall(r"\b(?:S|form)\d+", shown)) >= set(first_seen(rows, 0) + first_seen(rows, 1))
    open("tokens.csv", "w").close()
    program.press("a", "Added", 2)
    program.press("e", "Wrote", 2)
    program.quit()

check_saved("study.json", rows)
with open("table-1.csv", encoding="utf-8-sig", newline="") as file:
    assert [len(line) for line in csv.reader(file)] == [28] * 201

# Each row has a cell of its own, in a table that's as high or as wide as a file may make it.
for speakers, forms in [(10_000, 20), (200, 1000)]:
    rows = write_tokens(speakers, forms, 1)
    with Program(f"{forms}.json", 80, 24) as program:
        program.press("", "speakers")
        for key, report in [("a", "Added"), ("a", "Added"), ("r", "Replaced")]:
            program.press("itokens.csv\r", "skipped", 2)
            program.press(key, report, 2)
        program.press("e", "Wrote", 2)
        program.quit()
    check_saved(f"{forms}.json", rows)

for speakers, forms, limit in [(200_000, 1, "10,000 speakers"), (1, 200_000, "1,000 forms")]:
    write_tokens(speakers, forms, 1)
    with Program("refused.json", 80, 24) as program:
        program.press("", "speakers")
        assert limit in program.press("itokens.csv\r", "Refused", 2)
        program.quit(f"{ESCAPE}q")
    assert not os.path.exists("refused.json")

# This table is at both limits at once.
rows = [(f"S{number // 20}", f"form{number % 1000}", 1) for number in range(200_000)]
write_rows(rows)
with Program("largest.json", 80, 24) as program:
    program.press("", "speakers")
    program.press("itokens.csv\r", "skipped", 2)
    program.press("a", "Added", 2)
    program.press("e", "Wrote", 2)
    program.quit()
check_saved("largest.json", rows)
