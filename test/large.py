#!/usr/bin/env python3
"""Holds whole interviews through the built program, $PROGRAM, on a questionnaire that's larger than
a real store's, and compares each outcome with a direct reading of the tables.

usage: large.py [TOPICS]
"""
import json
import os
import random
import re
import subprocess
import sys
import time

PROGRAM = os.environ["PROGRAM"]
TOPICS = int(sys.argv[1]) if len(sys.argv) > 1 else 40
REGIONS = 10
BANDS = ["3", "7", "12", "16", "18"]
rng = random.Random(1)


def make_questions():
    questions = [{"id": "audience", "text": "?", "options": ["children", "teens", "anyone"]}]
    for t in range(TOPICS):
        present = {f"topic{t}": ["yes"]}
        for name, options, asked_if in [
            ("topic", ["yes", "no"], {}),
            ("intensity", ["mild", "moderate", "strong"], present),
            ("frequency", ["rarely", "often"], present),
            ("context", ["realistic", "cartoon", "educational"], present),
            ("detail", ["yes", "no"], {f"intensity{t}": ["strong"]}),
        ]:
            questions.append({"id": f"{name}{t}", "text": "?", "options": options, "asked_if": asked_if})
    return questions


def make_rows():
    rows = []
    for t in range(TOPICS):
        for level, intensity in enumerate(["mild", "moderate", "strong"]):
            for extra, frequency in enumerate(["rarely", "often"]):
                when = {f"intensity{t}": [intensity], f"frequency{t}": [frequency]}
                if rng.random() < 0.5:
                    when[f"context{t}"] = rng.sample(["realistic", "cartoon", "educational"], 2)
                rows.append({"when": when, "band": BANDS[level + extra + rng.randrange(2)]})
        other = (t + rng.randrange(1, TOPICS)) % TOPICS
        rows += [
            {"when": {f"intensity{t}": ["moderate", "strong"]}, "notice": f"Notice {t}"},
            {"when": {f"detail{t}": ["yes"]}, "band": "18"},
            {"when": {f"topic{t}": ["yes"], f"frequency{other}": ["often"]}, "band": "16"},
            {"when": {f"topic{t}": ["yes"], "audience": ["children"]}, "band": rng.choice(BANDS[1:3])},
        ]
    return rows


def holds(condition, app):
    return all(app.get(question) in options for question, options in condition.items())


def make_app(share_of_topics):
    app = {}
    for question in form["questions"]:
        if question["id"].startswith("topic"):
            app[question["id"]] = "yes" if rng.random() < share_of_topics else "no"
        elif holds(question.get("asked_if", {}), app):
            app[question["id"]] = rng.choice(question["options"])
    for ban in form["contradictions"]:
        if holds(ban["when"], app):
            app[next(id for id in ban["when"] if id.startswith("context"))] = "cartoon"
    return app


def expected_lines(app):
    lines = []
    for region in form["regions"]:
        rows = [row for row in region["rows"] if holds(row["when"], app)]
        band = max([row.get("band", "3") for row in rows], key=int, default="3")
        notices = sorted({row["notice"] for row in rows if "notice" in row})
        lines.append(f"{region['name']}: {band} (final)")
        lines += ["  Notices: " + ", ".join(notices)] if notices else []
    return lines


def converse(reply):
    """Types reply(question) at each prompt, and returns the exit code, the questions and the other lines."""
    child = subprocess.Popen([PROGRAM, "ask", "form.json"], stdin=-1, stdout=-1, text=True)
    asked, lines = [], []
    for line in child.stdout:
        if question := re.match(r"\? \((\w+) = ", line):
            assert question[1] not in asked
            asked.append(question[1])
            print(reply(question[1]), file=child.stdin, flush=True)
        else:
            lines.append(line.rstrip("\n"))
    return child.wait(), asked, lines


def interview(app):
    code, asked, lines = converse(lambda question: app[question])
    assert code == 0
    assert [line for line in lines if line.startswith(("Region", "  Notices"))] == expected_lines(app), lines
    return len(asked)


def interview_skipping(app, prefixes):
    code, asked, lines = converse(lambda question: "skip" if question.startswith(prefixes) else app[question])
    skipped = [question for question in app if question in asked and question.startswith(prefixes)]
    assert [line for line in lines if line.startswith("# Skipped")] == [f"# Skipped: {id}" for id in skipped]
    assert code == 3 and not lines[-1].startswith("Next question")
    # Each topic's intensity has a notice of its own, so only a skip can leave that undecided.
    assert all(f"topic{t}" in skipped or f"intensity{t}" in skipped for t in range(TOPICS))
    return len(skipped), len(asked)


def write_answers(app):
    with open("answers.txt", "w") as file:
        file.writelines(f"{question} = {option}\n" for question, option in app.items())


def rate(app):
    write_answers(app)
    return subprocess.run([PROGRAM, "rate", "form.json", "answers.txt"], stdout=-1, text=True)


def reach(app, band, keep=()):
    """Aims for the band in every region, and returns the exit code and the lines."""
    write_answers(app)
    with open("goals.json", "w") as file:
        json.dump({"at_most": {f"Region {r}": band for r in range(REGIONS)}, "keep": list(keep)}, file)
    done = subprocess.run([PROGRAM, "reach", "form.json", "answers.txt", "goals.json"], stdout=-1, text=True, timeout=10)
    return done.returncode, done.stdout.splitlines()


def gets(band, app):
    rows = [row for region in form["regions"] for row in region["rows"]]
    return all(int(row.get("band", "3")) <= int(band) for row in rows if holds(row["when"], app))


def following(plan, app):
    changed = dict(app)
    for line in plan:
        if change := re.fullmatch(r"Change (\w+) from (\w+) to (\w+)", line):
            assert changed[change[1]] == change[2]
            changed[change[1]] = change[3]
        else:
            del changed[re.fullmatch(r"Withdraw (\w+), which won't apply", line)[1]]
    return changed


def check(questionnaire):
    with open("checked.json", "w") as file:
        json.dump(questionnaire, file)
    return subprocess.run([PROGRAM, "check", "checked.json"], stdout=-1, text=True, timeout=10)


form = {
    "questions": make_questions(),
    "contradictions": [
        {"when": {f"context{t}": ["educational"], f"topic{t + 1}": ["no"]}, "why": f"Rule {t}."}
        for t in range(TOPICS - 1)
    ],
    "regions": [{"name": f"Region {r}", "bands": BANDS, "rows": make_rows()} for r in range(REGIONS)],
}
with open("form.json", "w") as file:
    json.dump(form, file)

for share in [0, 0.1, 1]:
    app, start = make_app(share), time.time()
    asked = interview(app)
    print(f"asked {asked} of {len(app)} questions in {time.time() - start:.2f} s")

for prefixes in [("topic", "audience"), ("intensity",), ("intensity", "frequency", "context")]:
    start = time.time()
    skipped, asked = interview_skipping(app, prefixes)
    print(f"skipped {skipped} of {asked} questions in {time.time() - start:.2f} s")

start = time.time()
everything = rate(app)
assert everything.returncode == 0
assert [line for line in everything.stdout.splitlines() if not line.startswith(("    ", "  Kept"))] == expected_lines(app)
print(f"rated {len(app)} answers in {time.time() - start:.2f} s")

start = time.time()
denial = rate({question: "no" if question.startswith("topic") else option for question, option in app.items()})
assert denial.returncode == 1
assert all(f"  topic{t} = no and intensity{t} = " in denial.stdout for t in range(TOPICS))
print(f"named the contradictions in {time.time() - start:.2f} s")

for share, band in [(0.1, "3"), (0.2, "7"), (0.3, "12"), (1, "16"), (1, "12")]:
    app, start = make_app(share), time.time()
    code, lines = reach(app, band)
    changed = following(lines[:-1], app)
    assert code == 0 and gets(band, changed), lines
    print(f"planned {len(lines) - 1} changes in {time.time() - start:.2f} s")
    rated = rate(changed)
    assert rated.returncode == 0
    assert lines[-1] == "Then " + ", ".join(re.findall(r"(Region .*) \(final\)", rated.stdout))

start = time.time()
code, [line] = reach(app, "12", keep=app)
assert code == 4 and line.startswith("Out of reach while keeping ")
code, lines = reach({}, "3")
assert code == 3 and lines[0] == "Change nothing" and len(set(lines)) == len(lines)
assert lines[-1] == "Then " + ", ".join(f"Region {r}: 3" for r in range(REGIONS))
print(f"kept every answer, and then listed {len(lines) - 2} things to avoid, in {time.time() - start:.2f} s")

start = time.time()
assert check(form).returncode == 0
slips = []
for region in form["regions"]:
    for t in range(TOPICS):
        region["rows"][10 * t + 7]["when"][f"topic{t}"] = ["no"]
        slips.append(f"{region['name']}, row {10 * t + 8} can never hold: topic{t} = no and detail{t} = yes")
checked = check(form)
assert checked.returncode == 1
assert checked.stdout.splitlines() == slips + [f"Not OK: {len(slips):,} rows can never hold"]
print(f"checked the rows twice in {time.time() - start:.2f} s")
