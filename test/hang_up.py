#!/usr/bin/env python3
"""Stops the built program on a real terminal, after another program has replaced its plan.

The plan is outside the working folder, which the limits in package.stet have to allow for.
"""
import fcntl
import json
import os
import pty
import signal
import struct
import termios
import time
from pathlib import Path

PROGRAM = os.environ["PROGRAM"]
THEIRS = "another program's text"
SIGNALS = [signal.SIGHUP, signal.SIGINT, signal.SIGQUIT, signal.SIGTERM]

# It's large enough for a signal to come in the middle of a save.
PLAN = json.dumps({
    "starting_allowance": "0.05",
    "questions": [{"name": "Survival", "depth": 0, "parts": 1}] * 2000,
    "sets": [{"name": "Hopeful", "p_values": ["3e-400"] * 2000}] * 10,
})


class Run:
    """A run that has added a question and saved it, in a file that has since been replaced."""

    def __init__(self, name):
        self.plan = Path(f"../{name}.json").absolute()
        self.plan.write_text(PLAN)
        os.symlink("elsewhere/missing", f"{self.plan}.unsaved-1")
        self.child, self.terminal = pty.fork()
        if self.child == 0:
            fcntl.ioctl(0, termios.TIOCSWINSZ, struct.pack("4H", 24, 80, 0, 0))
            for each in SIGNALS:
                signal.signal(each, signal.SIG_DFL)
            os.execve(PROGRAM, [PROGRAM, self.plan], {"TERM": "xterm"})

        self.seen = b""
        os.set_blocking(self.terminal, False)
        self.wait_until(lambda: b"Conclusions" in self.seen)
        os.write(self.terminal, b"aBleeding\r")
        self.wait_until(lambda: "Bleeding" in self.plan.read_text())
        self.plan.write_text(THEIRS)

    def wait_until(self, is_done):
        deadline = time.monotonic() + 30
        while not is_done():
            assert time.monotonic() < deadline, "the program didn't get that far"
            try:
                self.seen += os.read(self.terminal, 1 << 16)
            except BlockingIOError:
                time.sleep(0.01)

    def quit(self, key):
        """Returns as the last save begins."""
        os.write(self.terminal, key)
        time.sleep(0.01)

    def check_end(self):
        """Checks that the work was kept, and returns the exit code."""
        code = os.waitstatus_to_exitcode(os.waitpid(self.child, 0)[1])
        assert self.plan.read_text() == THEIRS and not os.path.exists("missing")
        kept = json.loads(Path(f"{self.plan}.unsaved-2").read_text())
        assert len(kept["questions"]) == 2001 and kept["questions"][1]["name"] == "Bleeding"
        return code


os.mkdir("elsewhere")
os.chdir("elsewhere")

run = Run("closed")
os.close(run.terminal)
assert run.check_end() == -signal.SIGHUP

for key in [b"q", b"\x03"]:
    for sent in SIGNALS:
        run = Run(f"{key.hex()}-{sent.name}")
        run.quit(key)
        os.kill(run.child, sent)
        run.check_end()
        os.close(run.terminal)

run = Run("quit-and-closed")
run.quit(b"q")
os.close(run.terminal)
run.check_end()
