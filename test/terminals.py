"""Runs the built program, PROGRAM, on a terminal of its own, for the scripts in this folder."""
import contextlib
import fcntl
import json
import os
import pty
import select
import signal
import struct
import termios
import time


def open_piece(folder, table):
    """Opens a new piece that has this table. Returns the program's process id and its terminal."""
    os.mkdir(folder)
    with open(f"{folder}/table.json", "w") as file:
        json.dump(table, file)
    return start(folder)


def start(folder):
    """Starts the program on this folder. Returns its process id and its terminal."""
    pid, terminal = pty.fork()
    if pid == 0:
        fcntl.ioctl(0, termios.TIOCSWINSZ, struct.pack("HHHH", 24, 100, 0, 0))
        os.execve(os.environ["PROGRAM"], ["sixvoices", folder], {"TERM": "xterm-256color"})
    return pid, terminal


@contextlib.contextmanager
def running(program, exit_code):
    """Gives a started program's process id and terminal, and afterwards checks how it ended.

    It's killed if it's still running by then. An exit by a signal is that signal's number, negated.
    """
    pid, terminal = program
    try:
        yield program
    finally:
        os.kill(pid, signal.SIGKILL)
        status = os.waitpid(pid, 0)[1]
        os.close(terminal)
    assert os.waitstatus_to_exitcode(status) == exit_code, status


def wait_for(terminal, text):
    output, deadline = b"", time.monotonic() + 60
    while text.encode() not in output:
        assert time.monotonic() < deadline, f"it didn't show {text}, but {output[-2000:]}"
        if select.select([terminal], [], [], 0.5)[0]:
            output += os.read(terminal, 65536)
        else:
            os.write(terminal, b"\x0c")  # Ctrl-L draws whole lines, and not just what changed.


def read_for(terminal, seconds):
    """Returns what the program writes in that time, or until it ends."""
    output, deadline = b"", time.monotonic() + seconds
    while time.monotonic() < deadline:
        if select.select([terminal], [], [], 0.01)[0]:
            try:
                output += os.read(terminal, 65536)
            except OSError:
                break
    return output


def first_saved_pitch(folder):
    with open(f"{folder}/table.json") as file:
        return json.load(file)["loops"][0]["rows"][0]["pitch"]
