"""Runs the built program on a terminal of its own, for the scripts in this folder."""
import fcntl
import json
import os
import pty
import re
import select
import signal
import struct
import subprocess
import termios
import time
from pathlib import Path

PROGRAM = os.environ["PROGRAM"]
SIGNALS = [signal.SIGHUP, signal.SIGINT, signal.SIGQUIT, signal.SIGTERM]
PATIENCE = 30  # seconds


def start_as_a_shell_would():
    """Takes control of the terminal, and heeds the signals that this script may be ignoring."""
    fcntl.ioctl(0, termios.TIOCSCTTY, 0)
    for each in SIGNALS:
        signal.signal(each, signal.SIG_DFL)


class Run:
    """Writes `text` to the file `plan`, and opens that."""

    def __init__(self, plan, text, columns, rows):
        self.plan = Path(plan)
        self.plan.write_text(text)
        self.terminal, its_end = pty.openpty()
        self.terminal_name = os.ttyname(its_end)
        fcntl.ioctl(its_end, termios.TIOCSWINSZ, struct.pack("4H", rows, columns, 0, 0))
        self.child = subprocess.Popen(
            [PROGRAM, self.plan],
            stdin=its_end,
            stdout=its_end,
            stderr=its_end,
            env={"TERM": "xterm"},
            start_new_session=True,
            preexec_fn=start_as_a_shell_would,
        )
        os.close(its_end)

    def press(self, keys):
        os.write(self.terminal, keys.encode())

    def wait_until(self, is_done, goal):
        """Reads the program's output until `is_done` is true of what has come since this call."""
        deadline, seen = time.monotonic() + PATIENCE, b""
        while not is_done(seen):
            failure = f"{self.plan} never got to {goal}, but drew {seen[-2000:]}"
            assert time.monotonic() < deadline, failure
            if select.select([self.terminal], [], [], 0.01)[0]:
                try:
                    seen += os.read(self.terminal, 1 << 16)
                except OSError as error:  # The program has ended.
                    raise AssertionError(failure) from error

    def wait_for(self, pattern):
        self.wait_until(lambda seen: re.search(pattern.encode(), seen), pattern)

    def close_terminal(self):
        os.close(self.terminal)

    def exit_code(self):
        """Waits for the run to end. A signal that ended it gives a negative code."""
        return self.child.wait(PATIENCE)

    def kept_questions(self, number):
        """Returns the names of the questions in the plan's .unsaved file with this number."""
        kept = json.loads(Path(f"{self.plan}.unsaved-{number}").read_text())
        return [question["name"] for question in kept["questions"]]
