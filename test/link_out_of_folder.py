#!/usr/bin/env python3
"""Starts the built program, PROGRAM, on a table.json that's a link out of its folder.

The simulator can't show this, since it's the runtime that keeps the program inside the folder.
"""
import json
import os
import subprocess

with open("outside.json", "w") as file:
    json.dump({"loops": [{"name": "a", "rows": [None]}]}, file)
os.mkdir("set")
os.symlink("../outside.json", "set/table.json")

ended = subprocess.run([os.environ["PROGRAM"], "set"], input=b"", capture_output=True, timeout=60)
assert ended.returncode == 1 and b"can't read table.json" in ended.stderr, ended
assert os.listdir("set") == ["table.json"] and os.path.islink("set/table.json")
