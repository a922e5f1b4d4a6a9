#!/usr/bin/env python3
"""Checks that the built program, $PROGRAM, is quick whatever order the options are listed in."""
import itertools
import random

from program import question, run, timed

ORDERS = list(itertools.permutations(["none", "mild", "strong"]))
PRESENT = ["mild", "strong"]


def about(topics, order, asked_if=None):
    """A question for each topic, and its follow-up."""
    return [
        each
        for t in topics
        for each in [question(t, order, asked_if), question(f"{t}_often", asked_if={t: PRESENT})]
    ]


def plan_around_a_wide_contradiction(order):
    topics = [f"t{n}" for n in range(24)]
    rows = [
        {"when": {t: ["strong"], f"{t}_often": [often]}, "band": band}
        for t in topics
        for often, band in [("no", "16"), ("yes", "18")]
    ]
    ban = {"when": {"adult": ["yes"], **{t: ["none", "mild"] for t in topics}}, "why": "Nothing is strong."}
    form = {
        "questions": [question("adult")] + about(topics, order),
        "contradictions": [ban],
        "regions": [{"name": "North", "bands": ["3", "16", "18"], "rows": rows}],
    }
    plan = ["Change adult from yes to no", "Change t0 from strong to mild"]
    plan += [f"Avoid {t} = strong and {t}_often = {often}" for t in topics[1:] for often in ["no", "yes"]]
    answers = {"adult": "yes", "t0": "strong", "t0_often": "yes"}
    assert run("reach", form, answers, {"at_most": {"North": "3"}}) == (3, plan + ["Then North: 3"])


def rate_with_rows_for_pairs(order):
    topics = [f"t{n}" for n in range(40)]
    rows = [{"when": {t: ["strong"], f"{t}_often": ["yes"]}, "band": "12"} for t in topics]
    rows += [{"when": {a: PRESENT, b: PRESENT}, "band": "12"} for a, b in itertools.combinations(topics, 2)]
    form = {
        "questions": [question("game")] + about(topics, order, {"game": ["yes"]}),
        "regions": [{"name": f"R{r}", "bands": ["3", "12"], "rows": rows} for r in range(5)],
    }
    answers = {"game": "yes", **{t: "none" for t in topics}, "t38": "mild", "t39": "mild"}
    reason = ["  Kept out of 3 by:", "    t38 = mild and t39 = mild"]
    assert run("rate", form, answers) == (0, [line for r in range(5) for line in [f"R{r}: 12 (final)", *reason]])


def drawn_outcome(seed, order):
    """Draws a questionnaire and answers, and returns what rate and reach say that no order may change."""
    rng = random.Random(seed)
    has_parent, has_summary, has_wide_ban, has_pairs, has_rare_rows, has_bans_on_rows = (
        rng.random() < 0.5 for _ in range(6)
    )
    topics = [f"t{n}" for n in range(rng.randrange(24, 41))]
    questions = [question(id, rng.sample(["no", "yes"], 2)) for id in ["game", "adult", "any"]]
    questions += about(topics, order, {"game": ["yes"]} if has_parent else None)
    rows, bans = [{t: ["strong"], f"{t}_often": ["yes"]} for t in topics], []
    if has_rare_rows:
        rows += [{t: ["strong"], f"{t}_often": ["no"]} for t in topics]
    if has_bans_on_rows:
        bans += [{"any": ["no"], **when} for when in rows]
    if has_pairs:
        rows += [{a: PRESENT, b: PRESENT} for a, b in itertools.combinations(topics, 2)]
    if has_summary:
        bans += [{"any": ["no"], t: PRESENT} for t in topics] + [{"any": ["yes"], **{t: ["none"] for t in topics}}]
    if has_wide_ban:
        bans += [{"adult": ["yes"], **{t: ["none", "mild"] for t in topics}}]
    form = {
        "questions": questions,
        "contradictions": [{"when": when, "why": "No."} for when in bans],
        "regions": [{"name": "R", "bands": ["3", "12"], "rows": [{"when": when, "band": "12"} for when in rows]}],
    }
    answers = rng.choice([
        {},
        {"game": "yes", "adult": "yes", "any": rng.choice(["no", "yes"])},
        {"game": "yes", "adult": "yes", "t0": "strong", "t0_often": "yes"},
        {"game": "yes", **{t: "none" for t in topics}, **{t: rng.choice(PRESENT) for t in rng.sample(topics, 2)}},
    ])
    code, report = run("rate", form, answers)
    _, plan = run("reach", form, answers, {"at_most": {"R": "3"}})
    assert code in [0, 1, 3] and plan
    losses = sum(line.startswith(("Change", "Withdraw")) for line in plan if line != "Change nothing")
    return code, [line for line in report if not line.startswith("Next question")], losses


for job in [plan_around_a_wide_contradiction, rate_with_rows_for_pairs]:
    for order in ORDERS:
        with timed(f"{job.__name__} with {', '.join(order)}"):
            job(order)

with timed("every order of the drawn questionnaires"):
    for seed in range(60):
        outcomes = [drawn_outcome(seed, order) for order in ORDERS]
        assert all(outcome == outcomes[0] for outcome in outcomes), (seed, outcomes)
