#!/usr/bin/env python3
"""Runs large plans through the built program, and checks it against Python's own fractions."""
import json
import math
import random
import re
import subprocess
import sys
import time
from collections import Counter, defaultdict
from contextlib import contextmanager
from fractions import Fraction

from on_terminal import PROGRAM, Run

COUNT = 2000
SETS = 20
sys.setrecursionlimit(2 * COUNT)


def make_plan(start, next_depth):
    questions, depth = [], 0
    for at in range(COUNT):
        questions.append({"name": f"Endpoint {at}", "depth": depth, "parts": random.randint(1, 9)})
        depth = next_depth(at, depth)

    def p_value():
        return f"{random.randint(1, 99)}e-{random.choice([3, 6, 12, 50, 400, 400, 400])}"

    sets = [{"name": f"Set {n}", "p_values": [p_value() for _ in questions]} for n in range(SETS)]
    return {"starting_allowance": start, "questions": questions, "sets": sets}


def with_rules(plan):
    """Gives most families next or share, and the first set p-values near their allowances."""
    plan["top_level_rule"] = "share"
    parents, allowances = parents_and_allowances(plan)
    for at, question in enumerate(plan["questions"]):
        if random.random() < 0.9:
            question["children_rule"] = random.choice(["next", "share"])
        most = 101 if at in parents else 500
        plan["sets"][0]["p_values"][at] = str(allowances[at] * random.randint(1, most) / 100)
    return plan


def parents_and_allowances(plan):
    """Returns each question's parent and allowance. The top level's parent is -1."""
    parents, path, totals = [], [-1], Counter()
    for at, question in enumerate(plan["questions"]):
        del path[question["depth"] + 1:]
        parents.append(path[-1])
        totals[path[-1]] += question["parts"]
        path.append(at)

    allowances = {-1: Fraction(plan["starting_allowance"])}
    for at, (parent, question) in enumerate(zip(parents, plan["questions"])):
        allowances[at] = allowances[parent] * question["parts"] / totals[parent]
    return parents, [allowances[at] for at in range(len(parents))]


def pass_count(plan):
    """Tests the first set one question at a time, until none can pass."""
    questions, children, passed = plan["questions"], defaultdict(list), set()
    for at, parent in enumerate(parents_and_allowances(plan)[0]):
        children[parent].append(at)

    def test_family(parent, rule, source):
        """Returns whether all of the family is finished."""
        whole = sum(questions[at]["parts"] for at in children[parent])
        if rule == "share":
            whole -= sum(questions[at]["parts"] for at in children[parent] if at in finished)
        handed = 0
        for at in children[parent]:
            parts = handed + questions[at]["parts"]
            if at not in finished:
                held = source * parts / whole
                if Fraction(plan["sets"][0]["p_values"][at]) <= held:
                    passed.add(at)
                    if test_family(at, questions[at].get("children_rule"), held):
                        finished.add(at)
            handed = parts if rule == "next" and at in finished else 0
        return finished.issuperset(children[parent])

    finished, count = set(), -1
    while count < len(passed):
        count = len(passed)
        test_family(-1, plan.get("top_level_rule"), Fraction(plan["starting_allowance"]))
    return count


def check_procedure(plan):
    text = subprocess.check_output([PROGRAM, "plan.json", "--print"], text=True)
    steps = re.findall(r'^\d+\. (?:If Q(\d+) passes, test|Test) Q\d+, ".*", at (\S+)', text, re.M)
    parents = [int(gate or 0) - 1 for gate, _ in steps]
    allowances = [Fraction(threshold) for _, threshold in steps]
    assert (parents, allowances) == parents_and_allowances(plan)

    # If every question that has children passes, exactly the starting amount is still in play.
    gates = set(parents)
    in_play = sum(held for at, held in enumerate(allowances) if at not in gates)
    assert in_play == Fraction(plan["starting_allowance"])


def values_in(plan):
    """Returns all that a plan says, however its numbers are written."""
    sets = [(each["name"], [Fraction(p) for p in each["p_values"]]) for each in plan["sets"]]
    return Fraction(plan["starting_allowance"]), plan.get("top_level_rule"), plan["questions"], sets


def check_file(plan):
    with open("plan.json") as file:
        assert values_in(json.load(file)) == values_in(plan)


@contextmanager
def on_screen(plan):
    """Opens the plan on a terminal, and quits afterward."""
    run = Run("plan.json", json.dumps(plan), columns=120, rows=40)
    try:
        yield run
        run.press("q")
        run.wait_for(r"\x1b\[\?1049l")  # It has left the full screen.
        assert run.exit_code() == 0
    finally:
        run.child.kill()


def check_screen(plan):
    """Checks the verdicts, and gives the first question another part."""
    with on_screen(plan) as run:
        run.wait_for(rf"Conclusions.* set 1 of {SETS} [^ ]* +(\x1b\[[0-9;]*m)* {pass_count(plan)} ")
        run.press("+\x1b[Fkkp")
        run.wait_for("write to a file")
    plan["questions"][0]["parts"] += 1


def check_typed_allowance(plan):
    """Types a figure in the deepest family of two or more, once a far too fine one is refused."""
    parents, allowances = parents_and_allowances(plan)
    questions, sizes = plan["questions"], Counter(parents)
    _, parent = max((each["depth"], at) for each, at in zip(questions, parents) if sizes[at] > 1)
    family = [at for at in range(COUNT) if parents[at] == parent]
    chosen, last = family[-2:]
    figure = allowances[chosen] * Fraction(3, 7)
    with on_screen(plan) as run:
        run.wait_for("Conclusions")
        run.press("\x1b[F" + "k" * (COUNT - 1 - chosen) + "=1e-9999\r")
        run.wait_for("more.*parts")
        run.press(f"\x15{figure}\rp")
        run.wait_for("write to a file")

    allowances[last] += allowances[chosen] - figure
    allowances[chosen] = figure
    ratios = [allowances[at] / figure for at in family]
    scale = math.lcm(*(ratio.denominator for ratio in ratios))
    for at, ratio in zip(family, ratios):
        questions[at]["parts"] = int(ratio * scale)


def check_many_rounds():
    """Each round passes one of 500 siblings, and an edit still shows within a second."""
    p_values = [f"1/{20 * (501 - k)}" for k in range(1, 501)]
    plan = {
        "starting_allowance": "0.05",
        "top_level_rule": "share",
        "questions": [{"name": "Endpoint", "depth": 0, "parts": 1}] * 500,
        "sets": [{"name": f"Set {n}", "p_values": p_values} for n in range(1, 6)],
    }
    with on_screen(plan) as run:
        run.wait_for("(500 of 500.*){5}")
        started = time.monotonic()
        run.press("1/9999\r")
        run.wait_for("Set 1 loses Q1, Q2")
        assert time.monotonic() - started < 1

        # Only what changes is drawn, so turn the page and come back to read the whole line.
        run.press("p")
        run.wait_for("write to a file")
        run.press("p")
        run.wait_for("Conclusions.* 0 of 500(.* 500 of 500){4}")


def check_busy_escape():
    """An Esc cancels though it waits, with the keys after it, for a slow edit to finish."""
    p_values = [f"1/{20 * (COUNT - at)}" for at in range(COUNT)]
    plan = {
        "starting_allowance": "0.05",
        "top_level_rule": "share",
        "questions": [{"name": "Endpoint", "depth": 0, "parts": 1} for _ in range(COUNT)],
        "sets": [{"name": f"Set {n}", "p_values": list(p_values)} for n in range(10)],
    }
    with on_screen(plan) as run:
        run.wait_for("Conclusions")
        for key in "+=\x1b0.03\rp":
            run.press(key)
            time.sleep(0.25)
        run.wait_for("write to a file")

    plan["questions"][0]["parts"] = 2
    plan["sets"][0]["p_values"][0] = "0.03"
    check_file(plan)


random.seed(1)
SHAPES = {
    "flat": ("0.05", lambda at, depth: 0),
    "bushy": ("1/40", lambda at, depth: max(depth + random.choice([1, 1, 0, -1, -2]), 0)),
    "deep": ("1/30", lambda at, depth: depth + at % 2),
}
for shape, (start, next_depth) in SHAPES.items():
    for rules in ["keep", "mixed rules"]:
        started = time.monotonic()
        plan = make_plan(start, next_depth)
        if rules != "keep":
            plan = with_rules(plan)
        check_screen(plan)
        check_file(plan)
        check_typed_allowance(plan)
        check_file(plan)
        check_procedure(plan)
        print(f"{shape}, {rules}: {pass_count(plan)} passed, in {time.monotonic() - started:.1f} s")

check_many_rounds()
check_busy_escape()
