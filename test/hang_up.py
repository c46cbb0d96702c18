#!/usr/bin/env python3
"""Stops the built program on a real terminal, after another program has replaced its plan.

The plan is outside the working folder, which the limits in package.stet have to allow for.
"""
import json
import os
import signal
import time
from pathlib import Path

from on_terminal import SIGNALS, Run

THEIRS = "another program's text"

# It's large enough for a signal to come in the middle of a save.
PLAN = json.dumps({
    "starting_allowance": "0.05",
    "questions": [{"name": "Survival", "depth": 0, "parts": 1}] * 2000,
    "sets": [{"name": "Hopeful", "p_values": ["3e-400"] * 2000}] * 10,
})


def start_replaced(name):
    """Returns a run that has added a question and saved it, in a file that's since been replaced."""
    plan = Path(f"../{name}.json").absolute()
    os.symlink("elsewhere/missing", f"{plan}.unsaved-1")
    run = Run(plan, PLAN, columns=80, rows=24)
    run.wait_for("Conclusions")
    run.press("aBleeding\r")
    run.wait_until(lambda _: "Bleeding" in plan.read_text(), "its first save")
    plan.write_text(THEIRS)
    return run


def begin_last_save(run, key):
    run.press(key)
    time.sleep(0.01)


def check_end(run):
    """Checks that the work was kept, and returns the exit code."""
    code = run.exit_code()
    assert run.plan.read_text() == THEIRS and not os.path.exists("missing")
    kept = run.kept_questions(2)
    assert len(kept) == 2001 and kept[1] == "Bleeding"
    return code


os.mkdir("elsewhere")
os.chdir("elsewhere")

run = start_replaced("closed")
run.close_terminal()
assert check_end(run) == -signal.SIGHUP

for key in ["q", "\x03"]:
    for sent in SIGNALS:
        run = start_replaced(f"{ord(key):02x}-{sent.name}")
        begin_last_save(run, key)
        run.child.send_signal(sent)
        check_end(run)
        run.close_terminal()

run = start_replaced("quit-and-closed")
begin_last_save(run, "q")
run.close_terminal()
check_end(run)
