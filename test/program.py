"""Helps the scripts here to run the built program, $PROGRAM, on files in the working folder."""
import json
import os
import subprocess
import time
from contextlib import contextmanager
from pathlib import Path

PROGRAM = os.environ["PROGRAM"]


def question(id, options=("no", "yes"), asked_if=None):
    return {"id": id, "text": "?", "options": options, "asked_if": asked_if or {}}


def command_line(command, form, answers=None, goals=None):
    """Writes the files that the command reads, and returns the line that runs it."""
    files = {"form.json": json.dumps(form)}
    if answers is not None:
        files["answers.txt"] = "".join(f"{id} = {option}\n" for id, option in answers.items())
    if goals is not None:
        files["goals.json"] = json.dumps(goals)
    for name, text in files.items():
        Path(name).write_text(text)
    return [PROGRAM, command, *files]


def run(command, form, answers=None, goals=None, typed="", timeout=10):
    """Returns the exit code and the lines that are printed. It fails after `timeout` seconds."""
    line = command_line(command, form, answers, goals)
    done = subprocess.run(line, input=typed, stdout=subprocess.PIPE, text=True, timeout=timeout)
    return done.returncode, done.stdout.splitlines()


@contextmanager
def timed(job):
    start = time.time()
    yield
    print(f"{job} took {time.time() - start:.2f} s")
