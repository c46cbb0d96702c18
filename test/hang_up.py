#!/usr/bin/env python3
"""Closes a real terminal under the built program, whose plan another program has replaced.

The plan is outside the working folder, which the limits in package.stet have to allow for.
"""
import fcntl
import json
import os
import pty
import signal
import struct
import termios
import time
from pathlib import Path

PROGRAM = os.environ["PROGRAM"]
THEIRS = "another program's text"


def wait_until(is_done, terminal):
    deadline = time.monotonic() + 30
    while not is_done():
        assert time.monotonic() < deadline, "the program didn't get that far"
        try:
            seen.extend(os.read(terminal, 1 << 16))
        except BlockingIOError:
            time.sleep(0.01)


plan = Path("plans/plan.json").absolute()
plan.parent.mkdir()
os.mkdir("elsewhere")
os.chdir("elsewhere")
os.symlink("../missing", f"{plan}.unsaved-1")

child, terminal = pty.fork()
if child == 0:
    fcntl.ioctl(0, termios.TIOCSWINSZ, struct.pack("4H", 24, 80, 0, 0))
    signal.signal(signal.SIGHUP, signal.SIG_DFL)
    os.execve(PROGRAM, [PROGRAM, plan], {"TERM": "xterm"})

seen = bytearray()
os.set_blocking(terminal, False)
wait_until(lambda: b"Press" in seen, terminal)
os.write(terminal, b"aBleeding\r")
wait_until(plan.exists, terminal)
plan.write_text(THEIRS)
os.close(terminal)

assert os.waitstatus_to_exitcode(os.waitpid(child, 0)[1]) == -signal.SIGHUP
assert plan.read_text() == THEIRS and not os.path.exists(f"{plan}.unsaved-1")
kept = json.loads(Path(f"{plan}.unsaved-2").read_text())
assert [question["name"] for question in kept["questions"]] == ["Bleeding"]
