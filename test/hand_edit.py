#!/usr/bin/env python3
"""Changes a large table.json by hand, and signals the built program, PROGRAM, as it saves."""
import json
import os
import signal
import time

from terminals import open_piece, read_for, running, wait_for

table = {"loops": [{"name": "a", "rows": [{"pitch": 60, "length": 1, "priority": 5}] * 65_000}]}
mine = b"{ half done \xff" * 1_000_000


def check_stop(folder, is_due):
    with running(open_piece(folder, table), -signal.SIGTERM) as (pid, terminal):
        wait_for(terminal, "120 bpm")
        with open(f"{folder}/table.json", "wb") as file:
            file.write(mine)
        os.write(terminal, b"T")
        wait_for(terminal, "121 bpm")
        deadline = time.monotonic() + 60
        while not is_due(os.listdir(folder)):
            assert time.monotonic() < deadline, "nothing was kept"
        os.kill(pid, signal.SIGTERM)
        output = read_for(terminal, 30)

    assert sorted(os.listdir(folder)) == ["table-kept-1.json", "table.json"]
    assert b"sixvoices: table.json was changed outside" in output
    with open(f"{folder}/table-kept-1.json", "rb") as file:
        assert file.read() == mine
    with open(f"{folder}/table.json") as file:
        assert json.load(file) == {**table, "tempo": 121, "voices": 6}


check_stop("before_keeping", lambda _: True)
check_stop("while_keeping", lambda names: len(names) > 1)
check_stop("after_keeping", lambda names: "table-kept-1.json" in names)
