#!/usr/bin/env python3
"""Runs each `$` line of README.md with the built program, and expects what's shown below it."""
import re
import shutil
import subprocess
import textwrap
from pathlib import Path

TOP = Path(__file__).resolve().parent.parent


def without_dates(text):
    return re.sub(r"\d{4}-\d\d-\d\d", "DATE", text).strip()


shutil.copytree(TOP / "example", "example")
steps = re.findall(r"(?m)^    \$ (.*)\n((?:\n|    (?!\$ ).*\n)*)", (TOP / "README.md").read_text())
for command, shown in steps:
    line = command.replace("out/reqlink", '"$PROGRAM"')
    run = subprocess.run(line, shell=True, capture_output=True, text=True)
    assert not run.stderr, f"{command}\n{run.stderr}"
    assert without_dates(run.stdout) == without_dates(textwrap.dedent(shown)), run.stdout

for name in "status", "approve", "record", "matrix":
    assert any(f"demo {name}" in command for command, _ in steps), f"{name} isn't shown"
