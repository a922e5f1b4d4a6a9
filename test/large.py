#!/usr/bin/env python3
"""Runs ask, rate, reach and check of the built program, $PROGRAM, on a questionnaire that's larger
than a real store's, and compares what they print with a direct reading of its tables.

usage: large.py [TOPICS]
"""
import copy
import random
import re
import subprocess
import sys

from program import command_line, question, run, timed

TOPICS = int(sys.argv[1]) if len(sys.argv) > 1 else 40
REGIONS = [f"Region {r}" for r in range(10)]
BANDS = ["3", "7", "12", "16", "18"]


# The questionnaire, and apps that answer it

def make_questions():
    questions = [question("audience", ["children", "teens", "anyone"])]
    for t in range(TOPICS):
        present = {f"topic{t}": ["yes"]}
        questions += [
            question(f"topic{t}", ["yes", "no"]),
            question(f"intensity{t}", ["mild", "moderate", "strong"], present),
            question(f"frequency{t}", ["rarely", "often"], present),
            question(f"context{t}", ["realistic", "cartoon", "educational"], present),
            question(f"detail{t}", ["yes", "no"], {f"intensity{t}": ["strong"]}),
        ]
    return questions


def make_rows(rng):
    rows = []
    for t in range(TOPICS):
        for level, intensity in enumerate(["mild", "moderate", "strong"]):
            for extra, frequency in enumerate(["rarely", "often"]):
                when = {f"intensity{t}": [intensity], f"frequency{t}": [frequency]}
                if rng.random() < 0.5:
                    when[f"context{t}"] = rng.sample(["realistic", "cartoon", "educational"], 2)
                rows.append({"when": when, "band": BANDS[level + extra + rng.randrange(2)]})
        other = (t + rng.randrange(1, TOPICS)) % TOPICS
        rows += [
            {"when": {f"intensity{t}": ["moderate", "strong"]}, "notice": f"Notice {t}"},
            {"when": {f"detail{t}": ["yes"]}, "band": "18"},
            {"when": {f"topic{t}": ["yes"], f"frequency{other}": ["often"]}, "band": "16"},
            {"when": {f"topic{t}": ["yes"], "audience": ["children"]}, "band": rng.choice(BANDS[1:3])},
        ]
    return rows


def make_form(rng):
    return {
        "questions": make_questions(),
        "contradictions": [
            {"when": {f"context{t}": ["educational"], f"topic{t + 1}": ["no"]}, "why": f"Rule {t}."}
            for t in range(TOPICS - 1)
        ],
        "regions": [{"name": name, "bands": BANDS, "rows": make_rows(rng)} for name in REGIONS],
    }


def make_app(rng, form, share_of_topics):
    app = {}
    for each in form["questions"]:
        if each["id"].startswith("topic"):
            app[each["id"]] = "yes" if rng.random() < share_of_topics else "no"
        elif holds(each["asked_if"], app):
            app[each["id"]] = rng.choice(each["options"])
    for ban in form["contradictions"]:
        if holds(ban["when"], app):
            app[next(id for id in ban["when"] if id.startswith("context"))] = "cartoon"
    return app


# A direct reading of the tables

def holds(condition, app):
    return all(app.get(id) in options for id, options in condition.items())


def expected_lines(form, app):
    lines = []
    for region in form["regions"]:
        rows = [row for row in region["rows"] if holds(row["when"], app)]
        band = max([row.get("band", "3") for row in rows], key=int, default="3")
        notices = sorted({row["notice"] for row in rows if "notice" in row})
        lines.append(f"{region['name']}: {band} (final)")
        lines += ["  Notices: " + ", ".join(notices)] if notices else []
    return lines


def gets(band, form, app):
    rows = [row for region in form["regions"] for row in region["rows"]]
    return all(int(row.get("band", "3")) <= int(band) for row in rows if holds(row["when"], app))


# ask

def converse(form, reply):
    """Types reply(id) at each prompt, and returns the exit code, the ids asked and the other lines."""
    child = subprocess.Popen(command_line("ask", form), stdin=subprocess.PIPE, stdout=subprocess.PIPE, text=True)
    asked, lines = [], []
    for line in child.stdout:
        if prompt := re.match(r"\? \((\w+) = ", line):
            assert prompt[1] not in asked
            asked.append(prompt[1])
            print(reply(prompt[1]), file=child.stdin, flush=True)
        else:
            lines.append(line.rstrip("\n"))
    return child.wait(), asked, lines


def interview(form, app):
    code, _, lines = converse(form, lambda id: app[id])
    assert code == 0
    assert [line for line in lines if line.startswith(("Region", "  Notices"))] == expected_lines(form, app), lines


def interview_skipping(form, app, prefixes):
    code, asked, lines = converse(form, lambda id: "skip" if id.startswith(prefixes) else app[id])
    skipped = [id for id in app if id in asked and id.startswith(prefixes)]
    assert [line for line in lines if line.startswith("# Skipped")] == [f"# Skipped: {id}" for id in skipped]
    assert code == 3 and not lines[-1].startswith("Next question")
    # Each topic's intensity has a notice of its own, so only a skip can leave that undecided.
    assert all(f"topic{t}" in skipped or f"intensity{t}" in skipped for t in range(TOPICS))


# rate

def rate(form, answers):
    """There's no time limit, since the reasons are slow with many more topics."""
    return run("rate", form, answers, timeout=None)


def rate_every_answer(form, app):
    code, lines = rate(form, app)
    assert code == 0
    assert [line for line in lines if not line.startswith(("    ", "  Kept"))] == expected_lines(form, app)


def deny_every_topic(form, app):
    code, lines = rate(form, {id: "no" if id.startswith("topic") else option for id, option in app.items()})
    assert code == 1
    assert all(any(line.startswith(f"  topic{t} = no and intensity{t} = ") for line in lines) for t in range(TOPICS))


# reach

def reach(form, answers, band, keep=()):
    """Aims for the band in every region."""
    return run("reach", form, answers, {"at_most": {name: band for name in REGIONS}, "keep": list(keep)})


def following(plan, app):
    changed = dict(app)
    for line in plan:
        if change := re.fullmatch(r"Change (\w+) from (\w+) to (\w+)", line):
            assert changed[change[1]] == change[2]
            changed[change[1]] = change[3]
        else:
            del changed[re.fullmatch(r"Withdraw (\w+), which won't apply", line)[1]]
    return changed


def follow_a_plan(form, app, band):
    code, plan = reach(form, app, band)
    changed = following(plan[:-1], app)
    assert code == 0 and gets(band, form, changed), plan
    code, report = rate(form, changed)
    assert code == 0
    assert plan[-1] == "Then " + ", ".join(re.findall(r"(Region .*) \(final\)", "\n".join(report)))


def keep_every_answer(form, app):
    code, [line] = reach(form, app, "12", keep=app)
    assert code == 4 and line.startswith("Out of reach while keeping ")


def list_what_to_avoid(form):
    code, lines = reach(form, {}, "3")
    assert code == 3 and lines[0] == "Change nothing" and len(set(lines)) == len(lines)
    assert lines[-1] == "Then " + ", ".join(f"{name}: 3" for name in REGIONS)


# check

def check_with_and_without_slips(form):
    code, _ = run("check", form)
    assert code == 0

    # In a copy, each row about a topic's detail also asks for that topic to be absent.
    spoiled, slips = copy.deepcopy(form), []
    for region in spoiled["regions"]:
        conditions = [row["when"] for row in region["rows"]]
        for t in range(TOPICS):
            place = conditions.index({f"detail{t}": ["yes"]})
            conditions[place][f"topic{t}"] = ["no"]
            slips.append(f"{region['name']}, row {place + 1} can never hold: topic{t} = no and detail{t} = yes")
    assert run("check", spoiled) == (1, slips + [f"Not OK: {len(slips):,} rows can never hold"])


def main():
    rng = random.Random(1)
    form = make_form(rng)
    apps = {share: make_app(rng, form, share) for share in [0, 0.1, 1]}
    with_every_topic = apps[1]

    for share, app in apps.items():
        with timed(f"an interview with {share:.0%} of the topics"):
            interview(form, app)
    for prefixes in [("topic", "audience"), ("intensity",), ("intensity", "frequency", "context")]:
        with timed(f"an interview that skips {', '.join(prefixes)}"):
            interview_skipping(form, with_every_topic, prefixes)

    with timed("rating every answer"):
        rate_every_answer(form, with_every_topic)
    with timed("naming the contradictions"):
        deny_every_topic(form, with_every_topic)

    aims = [(0.1, "3"), (0.2, "7"), (0.3, "12"), (1, "16"), (1, "12")]
    too_old = {(share, band): make_app(rng, form, share) for share, band in aims}
    for (share, band), app in too_old.items():
        with timed(f"following a plan for {band} with {share:.0%} of the topics"):
            follow_a_plan(form, app, band)
    with timed("keeping every answer"):
        keep_every_answer(form, too_old[1, "12"])
    with timed("listing what to avoid"):
        list_what_to_avoid(form)

    with timed("checking the rows twice"):
        check_with_and_without_slips(form)


main()
