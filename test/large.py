#!/usr/bin/env python3
"""Runs large plans through the built program, and checks it against Python's own fractions."""
import fcntl
import json
import os
import pty
import random
import re
import select
import struct
import subprocess
import termios
import time
from collections import Counter
from fractions import Fraction

PROGRAM = os.environ["PROGRAM"]
COUNT = 2000
SETS = 20


def make_plan(start, next_depth):
    questions, depth = [], 0
    for at in range(COUNT):
        questions.append({"name": f"Endpoint {at}", "depth": depth, "parts": random.randint(1, 9)})
        depth = next_depth(at, depth)

    def p_value():
        return f"{random.randint(1, 99)}e-{random.choice([3, 6, 12, 50, 400, 400, 400])}"

    sets = [{"name": f"Set {n}", "p_values": [p_value() for _ in questions]} for n in range(SETS)]
    return {"starting_allowance": start, "questions": questions, "sets": sets}


def share_out(plan):
    """Returns each question's parent and allowance. The top level's parent is -1."""
    parents, path, totals = [], [-1], Counter()
    for at, question in enumerate(plan["questions"]):
        del path[question["depth"] + 1:]
        parents.append(path[-1])
        totals[path[-1]] += question["parts"]
        path.append(at)

    allowances = {-1: Fraction(plan["starting_allowance"])}
    for at, (parent, question) in enumerate(zip(parents, plan["questions"])):
        allowances[at] = allowances[parent] * question["parts"] / totals[parent]
    return parents, [allowances[at] for at in range(len(parents))]


def pass_count(plan):
    passed = {-1}
    for at, (parent, allowance) in enumerate(zip(*share_out(plan))):
        if parent in passed and Fraction(plan["sets"][0]["p_values"][at]) <= allowance:
            passed.add(at)
    return len(passed) - 1


def check_procedure(plan):
    text = subprocess.check_output([PROGRAM, "plan.json", "--print"], text=True)
    steps = re.findall(r'^\d+\. (?:If Q(\d+) passes, test|Test) Q\d+, ".*", at (\S+)', text, re.M)
    parents = [int(gate or 0) - 1 for gate, _ in steps]
    allowances = [Fraction(threshold) for _, threshold in steps]
    assert (parents, allowances) == share_out(plan)

    # If every question that has children passes, exactly the starting amount is still in play.
    gates = set(parents)
    in_play = sum(held for at, held in enumerate(allowances) if at not in gates)
    assert in_play == Fraction(plan["starting_allowance"])


def values_in(plan):
    """Returns all that a plan says, however its numbers are written."""
    sets = [(each["name"], [Fraction(p) for p in each["p_values"]]) for each in plan["sets"]]
    return Fraction(plan["starting_allowance"]), plan["questions"], sets


def check_file(plan):
    with open("plan.json") as file:
        assert values_in(json.load(file)) == values_in(plan)


def wait_for(terminal, pattern):
    seen = b""
    while not re.search(pattern.encode(), seen):
        assert select.select([terminal], [], [], 30)[0], f"it didn't show {pattern}"
        seen += os.read(terminal, 1 << 16)


def check_screen(plan):
    """Checks the verdicts, and gives the first question another part."""
    terminal, its_end = pty.openpty()
    fcntl.ioctl(its_end, termios.TIOCSWINSZ, struct.pack("4H", 40, 120, 0, 0))
    child = subprocess.Popen(
        [PROGRAM, "plan.json"], stdin=its_end, stdout=its_end, env={"TERM": "xterm"}
    )
    try:
        wait_for(terminal, rf"Conclusions.* set 1 of {SETS} [^ ]* +(\x1b\[[0-9;]*m)* {pass_count(plan)} ")
        os.write(terminal, b"+\x1b[Fkkp")
        wait_for(terminal, "write to a file")
        os.write(terminal, b"q")
        wait_for(terminal, r"\x1b\[\?1049l")  # It has left the full screen.
        assert child.wait(30) == 0
    finally:
        child.kill()
    plan["questions"][0]["parts"] += 1


random.seed(1)
SHAPES = {
    "flat": ("0.05", lambda at, depth: 0),
    "bushy": ("1/40", lambda at, depth: max(depth + random.choice([1, 1, 0, -1, -2]), 0)),
    "deep": ("1/30", lambda at, depth: depth + at % 2),
}
for shape, (start, next_depth) in SHAPES.items():
    started = time.monotonic()
    plan = make_plan(start, next_depth)
    with open("plan.json", "w") as file:
        json.dump(plan, file)
    check_screen(plan)
    check_file(plan)
    check_procedure(plan)
    print(f"{shape}: {pass_count(plan)} passed, in {time.monotonic() - started:.1f} s")
