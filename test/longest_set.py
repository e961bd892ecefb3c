#!/usr/bin/env python3
"""Gives the built program, PROGRAM, the longest set, and checks its figures and its note list.

B cuts A's note at the start of every bar but the first, so only A's last note is heard whole.
At the end, a shift and a shorter note are ticked and taken together.
"""
import csv
import json
import os

from terminals import open_piece, read_for, running, wait_for

BARS = 62_500
BAR_MS = 2000


def loop(name, row, length, priority):
    note = {"pitch": 60, "length": length, "priority": priority}
    return {"name": name, "rows": [note if at == row else None for at in range(16)]}


def expected_notes():
    for bar in range(BARS):
        start = bar * BAR_MS
        yield ("B", start, start + 125, "whole")
        if bar < BARS - 1:
            yield ("A", start + 1500, start + 2000, "cut")
        else:
            yield ("A", start + 1500, start + 2500, "whole")


def is_list_complete(terminal):
    os.write(terminal, b"\x0c")  # Ctrl-L draws the whole screen again.
    screen = read_for(terminal, 0.3)
    return b"Suggestions, with" in screen and b"Shorten A" in screen and b"(tried" not in screen


program = open_piece("set", {"voices": 1, "loops": [loop("A", 12, 8, 1), loop("B", 0, 1, 2)]})
with running(program, 0) as (_, terminal):
    wait_for(terminal, "in each cycle")
    os.write(terminal, b"m34:43:20\r")
    wait_for(terminal, "Checked the set: 62,500 bars (34:43:20).")
    wait_for(terminal, "62,499 notes are cut in the set, losing 249,996 steps.")
    os.write(terminal, b"w")
    wait_for(terminal, "Saved 125,000 notes")
    os.write(terminal, b"s")
    wait_for(terminal, "Shorten A row 13 C4, 8 → 4")
    assert any(is_list_complete(terminal) for _ in range(200)), "the list never became complete"
    os.write(terminal, b"x\x1b[B\x1b[Bx\r")
    wait_for(terminal, "Took 2 suggestions. Press u to undo them.")
    wait_for(terminal, "No note is cut in the set.")
    os.write(terminal, b"q")
    read_for(terminal, 10)

with open("set/table.json") as file:
    table = json.load(file)
    assert table["set_bars"] == BARS
    assert table["loops"] == [loop("A", 8, 4, 1), loop("B", 0, 1, 2)], table["loops"]

with open("set/notes.csv", newline="") as file:
    for row, expected in zip(csv.DictReader(file), expected_notes(), strict=True):
        listed = (row["loop"], int(row["start_ms"]), int(row["end_ms"]), row["outcome"])
        assert listed == expected, row
