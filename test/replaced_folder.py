#!/usr/bin/env python3
"""Replaces the folder of a large piece under the built program, PROGRAM, with real locks."""
import json
import os
import shutil

from terminals import open_piece, read_for, running, start, wait_for

table = {"loops": [{"name": "a", "rows": [{"pitch": 60, "length": 1, "priority": 5}] * 65_000}]}


def quit_program(terminal):
    os.write(terminal, b"q")
    return read_for(terminal, 30)


def restore(folder):
    os.rename(folder, f"{folder}-old")
    shutil.copytree(f"{folder}-old", folder)


def saved_tempo(folder):
    with open(f"{folder}/table.json") as file:
        return json.load(file)["tempo"]


# The second copy opens the new folder first. It ends last, and puts back a table that was deleted.
with running(open_piece("opened", table), 1) as (_, first):
    wait_for(first, "120 bpm")
    restore("opened")
    with running(start("opened"), 0) as (_, second):
        wait_for(second, "120 bpm")
        os.remove("opened/table.json")
        os.write(first, b"tw")
        wait_for(first, "The note list wasn't saved: the piece is open somewhere else")
        wait_for(first, "Not saved: the piece is open somewhere else")
        assert b'"tempo": 119' in quit_program(first)
        assert os.listdir("opened") == []
        quit_program(second)
assert os.listdir("opened") == ["table.json"] and saved_tempo("opened") == 120

# The first copy saves to the new folder first.
with running(open_piece("saved", table), 0) as (_, first):
    wait_for(first, "120 bpm")
    restore("saved")
    os.write(first, b"tw")
    wait_for(first, "Saved 65,000 notes")
    with running(start("saved"), 1) as (_, second):
        assert b"already open somewhere else" in read_for(second, 30)
    quit_program(first)
assert saved_tempo("saved") == 119
