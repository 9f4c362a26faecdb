"""Runs the built program, $PROGRAM, for the scripts beside this file."""
import os
import subprocess
from pathlib import Path

PROJECT = Path("project")


def reqlink(*arguments):
    """Returns what a command prints for the project, which mustn't include an error."""
    run = subprocess.run([os.environ["PROGRAM"], PROJECT, *arguments], capture_output=True)
    assert not run.stderr, run.stderr
    return run.stdout.decode()
