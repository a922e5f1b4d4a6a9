#!/usr/bin/env python3
"""Checks that the built program, $PROGRAM, copes with two awkward shapes of questionnaire: a deep
chain of follow-ups, and many wide rows that overlap."""
import itertools

from program import question, run, timed

BANDS = ["3", "7", "12", "16", "18"]
DEPTH = 300


def chain():
    """Each question is a follow-up of the one before."""
    return [question(f"q{n}", asked_if={f"q{n - 1}": ["yes"]} if n else None) for n in range(DEPTH)]


def name_the_contradictions_along_a_chain():
    """Every pair of answers is tried for a contradiction, and each search has a long way to go."""
    form = {"questions": chain(), "regions": [{"name": "R", "bands": BANDS, "rows": []}]}
    code, lines = run("rate", form, {f"q{n}": "yes" if n else "no" for n in range(DEPTH)}, timeout=None)
    assert code == 1
    assert lines[1::2] == [f"  q0 = no and q{n} = yes" for n in range(1, DEPTH)]


def skip_the_head_of_a_chain():
    """The whole chain waits for q0, and y makes no difference. Nothing ties them, so it takes no search."""
    rows = [{"when": {f"q{n}": ["yes"]}, "notice": f"Notice {n % 10}"} for n in range(DEPTH)]
    rows.append({"when": {"x": ["yes"], "y": ["no", "yes"]}, "band": "7"})
    form = {
        "questions": chain() + [question("x"), question("y")],
        "regions": [{"name": "R", "bands": BANDS, "rows": rows}],
    }
    code, lines = run("ask", form, typed="skip\n" * 3)
    assert code == 3
    assert [line for line in lines if line.startswith("# Skipped")] == ["# Skipped: q0", "# Skipped: x"]


def break_the_ties_among_overlapping_rows():
    """Each of six topics needs any two of its ten answers changed, so there are 45^6 cheapest plans."""
    rows = [
        {"when": {f"q{n}": ["yes"] for n in nine}, "band": "18"}
        for first in range(0, 60, 10)
        for nine in itertools.combinations(range(first, first + 10), 9)
    ]
    ids, names = [f"q{n}" for n in range(201)], [f"Region {r}" for r in range(10)]
    form = {
        "questions": [question(id) for id in ids],
        "regions": [{"name": name, "bands": BANDS, "rows": rows} for name in names],
    }
    code, lines = run("reach", form, {id: "yes" for id in ids}, {"at_most": {name: "3" for name in names}})
    assert code == 0 and lines[:-1] == [f"Change q{n} from yes to no" for n in range(60) if n % 10 >= 8]


for job in [name_the_contradictions_along_a_chain, skip_the_head_of_a_chain, break_the_ties_among_overlapping_rows]:
    with timed(job.__name__):
        job()
