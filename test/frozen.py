#!/usr/bin/env python3
"""Ends the built program by a signal while its terminal takes no output, and its plan is unsaved."""
import fcntl
import json
import os
import pty
import signal
import struct
import termios
import time
from pathlib import Path

PROGRAM = os.environ["PROGRAM"]
HEART = (Path(__file__).parent.parent / "examples" / "heart.json").read_text()
THEIRS = HEART + "\n"


class Run:
    """A run that has added a question to a plan that another program changed, and warned of it."""

    def __init__(self, name):
        os.mkdir(name)
        self.plan = Path(name, "p.json")
        self.plan.write_text(HEART)
        self.child, self.terminal = pty.fork()
        if self.child == 0:
            fcntl.ioctl(0, termios.TIOCSWINSZ, struct.pack("4H", 50, 160, 0, 0))
            for each in [signal.SIGHUP, signal.SIGTERM]:
                signal.signal(each, signal.SIG_DFL)
            os.write(1, f"{os.ttyname(0)}\n".encode())
            os.execve(PROGRAM, [PROGRAM, self.plan], {"TERM": "xterm"})

        self.seen = b""
        os.set_blocking(self.terminal, False)
        self.wait_for(b"Conclusions")
        self.plan.write_text(THEIRS)
        os.write(self.terminal, b"aBleeding\r")
        self.wait_for(b".unsaved")

    def wait_for(self, text):
        deadline = time.monotonic() + 30
        while text not in self.seen:
            assert time.monotonic() < deadline, f"it didn't show {text}"
            try:
                self.seen += os.read(self.terminal, 1 << 16)
            except BlockingIOError:
                time.sleep(0.01)

    def fill(self):
        for _ in range(20):
            os.write(self.terminal, b"?")
            time.sleep(0.03)

    def suspend_output(self):
        its_end = os.open(self.seen.split()[0], os.O_RDWR | os.O_NOCTTY)
        termios.tcflow(its_end, termios.TCOOFF)
        os.close(its_end)

    def check_end(self, sent):
        assert os.waitstatus_to_exitcode(os.waitpid(self.child, 0)[1]) == -sent, self.plan
        assert self.plan.read_text() == THEIRS, self.plan
        assert sorted(os.listdir(self.plan.parent)) == ["p.json", "p.json.unsaved-1"], self.plan
        kept = json.loads(Path(f"{self.plan}.unsaved-1").read_text())
        assert kept["questions"][6]["name"] == "Bleeding", self.plan


# Each takes some seconds to give up on its terminal, so they all wait together.
runs = []
for freeze in [Run.fill, Run.suspend_output]:
    for name, keys, signals in [
        ("term", b"", [signal.SIGTERM]),
        ("hup", b"", [signal.SIGHUP]),
        ("term-and-cont", b"", [signal.SIGTERM, signal.SIGCONT]),
        ("quit-first", b"q", [signal.SIGTERM]),
        ("ctrl-z-first", b"\x1a", [signal.SIGTERM]),
    ]:
        run = Run(f"{freeze.__name__}-{name}")
        freeze(run)
        os.write(run.terminal, keys)
        time.sleep(0.1)
        for sent in signals:
            os.kill(run.child, sent)
        runs.append((run, signals[0]))

for run, sent in runs:
    run.check_end(sent)
