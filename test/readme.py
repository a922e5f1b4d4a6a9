#!/usr/bin/env python3
"""Checks that the commands in README.md print what it shows, with the built program, $PROGRAM."""
import re
import subprocess
from pathlib import Path

project = Path(__file__).resolve().parent.parent
readme = (project / "README.md").read_text()


def blocks(language):
    return re.findall(rf"^```{language}\n(.*?)^```$", readme, re.MULTILINE | re.DOTALL)


assert blocks("json") == [(project / "sample" / "small.json").read_text()]

examples = re.findall(r"^\$ (.*)\n((?:(?!\$ ).*\n)*)", "".join(blocks("console")), re.MULTILINE)
assert examples
for command, shown in examples:
    line = command.replace("tmp/main", '"$PROGRAM"')
    done = subprocess.run(line, shell=True, cwd=project, stdout=subprocess.PIPE, text=True, timeout=10)
    assert (done.returncode, done.stdout) == (0, shown), (command, done.stdout)
