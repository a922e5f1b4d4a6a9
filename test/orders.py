#!/usr/bin/env python3
"""Checks that the built program, $PROGRAM, is quick whatever order the options are listed in."""
import itertools
import json
import os
import subprocess
import time

PROGRAM = os.environ["PROGRAM"]
ORDERS = list(itertools.permutations(["none", "mild", "strong"]))
PRESENT = ["mild", "strong"]


def question(id, options=("no", "yes"), asked_if=None):
    return {"id": id, "text": "?", "options": options, "asked_if": asked_if or {}}


def about(topics, order, asked_if=None):
    """A question for each topic, and its follow-up."""
    return [
        each
        for t in topics
        for each in [question(t, order, asked_if), question(f"{t}_often", asked_if={t: PRESENT})]
    ]


def run(form, answers, goals=None):
    """Runs reach if there are goals, and otherwise rate. Returns the exit code and the lines."""
    files = {"form.json": json.dumps(form), "answers.txt": "".join(f"{id} = {to}\n" for id, to in answers.items())}
    if goals:
        files["goals.json"] = json.dumps(goals)
    for name, text in files.items():
        with open(name, "w") as file:
            file.write(text)
    done = subprocess.run([PROGRAM, "reach" if goals else "rate", *files], stdout=-1, text=True, timeout=10)
    return done.returncode, done.stdout.splitlines()


def plan_around_a_wide_contradiction(order):
    topics = [f"t{n}" for n in range(24)]
    rows = [
        {"when": {t: ["strong"], f"{t}_often": [often]}, "band": band}
        for t in topics
        for often, band in [("no", "16"), ("yes", "18")]
    ]
    ban = {"when": {"adult": ["yes"], **{t: ["none", "mild"] for t in topics}}, "why": "Nothing is strong."}
    form = {
        "questions": [question("adult")] + about(topics, order),
        "contradictions": [ban],
        "regions": [{"name": "North", "bands": ["3", "16", "18"], "rows": rows}],
    }
    plan = ["Change adult from yes to no", "Change t0 from strong to mild"]
    plan += [f"Avoid {t} = strong and {t}_often = {often}" for t in topics[1:] for often in ["no", "yes"]]
    answers = {"adult": "yes", "t0": "strong", "t0_often": "yes"}
    assert run(form, answers, {"at_most": {"North": "3"}}) == (3, plan + ["Then North: 3"])


def rate_with_rows_for_pairs(order):
    topics = [f"t{n}" for n in range(40)]
    rows = [{"when": {t: ["strong"], f"{t}_often": ["yes"]}, "band": "12"} for t in topics]
    rows += [{"when": {a: PRESENT, b: PRESENT}, "band": "12"} for a, b in itertools.combinations(topics, 2)]
    form = {
        "questions": [question("game")] + about(topics, order, {"game": ["yes"]}),
        "regions": [{"name": f"R{r}", "bands": ["3", "12"], "rows": rows} for r in range(5)],
    }
    answers = {"game": "yes", **{t: "none" for t in topics}, "t38": "mild", "t39": "mild"}
    reason = ["  Kept out of 3 by:", "    t38 = mild and t39 = mild"]
    assert run(form, answers) == (0, [line for r in range(5) for line in [f"R{r}: 12 (final)", *reason]])


for job in [plan_around_a_wide_contradiction, rate_with_rows_for_pairs]:
    for order in ORDERS:
        start = time.time()
        job(order)
        print(f"{job.__name__} with {', '.join(order)} took {time.time() - start:.2f} s")
