#!/usr/bin/env python3
"""Runs the built program, PROGRAM, on a cycle that's too long to check.

It compares the note list for all million steps with a synthesizer of its own, and then closes the
terminal just after an edit.
"""
import csv
import os

from terminals import first_saved_pitch, open_piece, wait_for

SPAN = 1_000_000
VOICES = 6
TEMPO = 133  # A step isn't a whole number of milliseconds, so any drift would show.
LONGEST_NOTE = 14

loops = [
    {
        "name": f"L{size}",
        "rows": [
            {"pitch": 40 + row, "length": 1 + (row + size) % LONGEST_NOTE, "priority": 1 + row % 3}
            if row % 9 == 0
            else None
            for row in range(size)
        ],
    }
    for size in [16, 17, 19, 23, 29]
]


def expected_notes():
    """Returns the start, the stop and the loop of each note that starts in the span."""
    notes, sounding = [], []
    for step in range(SPAN + LONGEST_NOTE):
        sounding = [held for held in sounding if held[2][1] > step]
        for loop in loops:
            if note := loop["rows"][step % len(loop["rows"])]:
                notes.append([step, step + note["length"], loop["name"]])
                sounding.append((note["priority"], len(notes), notes[-1]))
        sounding.sort()
        while len(sounding) > VOICES:
            sounding.pop(0)[2][1] = step
    return [note for note in notes if note[0] < SPAN]


def milliseconds(step):
    return round(step * 60_000 / (TEMPO * 4))


pid, terminal = open_piece("set", {"tempo": TEMPO, "voices": VOICES, "loops": loops})
try:
    wait_for(terminal, "Checked only the first 1,000,000 steps")
    os.write(terminal, b"w")
    wait_for(terminal, "in notes.csv.")
    os.write(terminal, b"5")
    wait_for(terminal, "E5")
finally:
    os.close(terminal)
    os.waitpid(pid, 0)

assert first_saved_pitch("set") == 76, "the last edit was lost"

cuts, free_from = 0, {str(voice + 1): 0 for voice in range(VOICES)}
with open("set/notes.csv", newline="") as file:
    for row, (start, stop, name) in zip(csv.DictReader(file), expected_notes(), strict=True):
        listed = (int(row["start_ms"]), int(row["end_ms"]), row["loop"])
        assert listed == (milliseconds(start), milliseconds(stop), name), row
        cuts += row["outcome"] != "whole"
        if stop > start:
            assert free_from[row["voice"]] <= start, row
            free_from[row["voice"]] = stop

assert cuts > 1000, f"only {cuts} cuts were tried"
