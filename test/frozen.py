#!/usr/bin/env python3
"""Ends the built program by a signal while its terminal takes no output, and its plan is unsaved."""
import os
import signal
import termios
import time
from pathlib import Path

from on_terminal import Run

HEART = (Path(__file__).parent.parent / "examples" / "heart.json").read_text()
THEIRS = HEART + "\n"


def start_unsaved(folder):
    """Returns a run that has added a question to a plan that another program changed, and warned."""
    os.mkdir(folder)
    run = Run(f"{folder}/p.json", HEART, columns=160, rows=50)
    run.wait_for("Conclusions")
    run.plan.write_text(THEIRS)
    run.press("aBleeding\r")
    run.wait_for(r"\.unsaved")
    return run


def fill(run):
    for _ in range(20):
        run.press("?")
        time.sleep(0.03)


def suspend_output(run):
    its_end = os.open(run.terminal_name, os.O_RDWR | os.O_NOCTTY)
    termios.tcflow(its_end, termios.TCOOFF)
    os.close(its_end)


# Each takes some seconds to give up on its terminal, so they all wait together.
runs = []
for freeze in [fill, suspend_output]:
    for name, keys, signals in [
        ("term", "", [signal.SIGTERM]),
        ("hup", "", [signal.SIGHUP]),
        ("term-and-cont", "", [signal.SIGTERM, signal.SIGCONT]),
        ("quit-first", "q", [signal.SIGTERM]),
        ("ctrl-z-first", "\x1a", [signal.SIGTERM]),
    ]:
        run = start_unsaved(f"{freeze.__name__}-{name}")
        freeze(run)
        run.press(keys)
        time.sleep(0.1)
        for sent in signals:
            run.child.send_signal(sent)
        runs.append((run, signals[0]))

for run, sent in runs:
    assert run.exit_code() == -sent, run.plan
    assert run.plan.read_text() == THEIRS, run.plan
    assert sorted(os.listdir(run.plan.parent)) == ["p.json", "p.json.unsaved-1"], run.plan
    assert run.kept_questions(1)[6] == "Bleeding", run.plan
