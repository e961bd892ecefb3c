#!/usr/bin/env python3
"""Stops the built program, PROGRAM, while a long note list is being saved, or is waiting to be.

The simulator can't show this, since computing takes no time there. The whole list would have 16
million notes, and take far longer than the program is given to stop.
"""
import os
import signal
import time

from terminals import first_saved_pitch, open_piece, read_for, running, wait_for

note = {"pitch": 60, "length": 4, "priority": 5}
loops = [{"name": f"L{size}", "rows": [note] * size} for size in range(5, 21)]


def wait_for_list(folder, terminal):
    deadline = time.monotonic() + 60
    while not any("notes.csv" in name for name in os.listdir(folder)):
        assert time.monotonic() < deadline, "the list wasn't begun"
        read_for(terminal, 0.05)
    assert first_saved_pitch(folder) == 62, "the edit has to wait for the list"


def begin_list(folder, terminal):
    wait_for(terminal, "Checked only the first")
    os.write(terminal, b"dw")
    wait_for_list(folder, terminal)


def ask_during_check(_folder, terminal):
    wait_for(terminal, "Checking")
    os.write(terminal, b"dw")
    wait_for(terminal, "Saving the note list")


def quit_before_list(folder, terminal):
    wait_for(terminal, "Checked only the first")
    os.write(terminal, b"dwq")
    wait_for_list(folder, terminal)


def check_stop(prepare, voices, stop_signal):
    folder = prepare.__name__
    program = open_piece(folder, {"voices": voices, "loops": loops})
    with running(program, -stop_signal) as (pid, terminal):
        prepare(folder, terminal)
        os.kill(pid, stop_signal)
        output = read_for(terminal, 30)

    assert first_saved_pitch(folder) == 62, "the last edit was lost"
    assert b"grace period" not in output, "it didn't stop in time"
    assert os.listdir(folder) == ["table.json"], "part of the list was left behind"


# With one voice, the check after the edit ends before the autosave is due. With 64 it's slow.
check_stop(begin_list, 1, signal.SIGTERM)
check_stop(ask_during_check, 64, signal.SIGHUP)
check_stop(quit_before_list, 1, signal.SIGINT)
