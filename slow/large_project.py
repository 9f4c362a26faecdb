#!/usr/bin/env python3
"""Measures README.md's large project with the built program, $PROGRAM. Run `stet build` first.

The project is the start of Python's own library, with two tagged functions for each requirement.
"""
import ast
import json
import os
import random
import statistics
import subprocess
import tempfile
import time
from pathlib import Path

LINES, REQUIREMENTS = 240_000, 502
LIBRARY = Path(os.__file__).parent
LEFT_OUT = {"site-packages", "test", "tests", "idlelib", "lib2to3", "encodings", "pydoc_data"}
PROGRAM = os.environ.get("PROGRAM", Path(__file__).parent.parent / "tmp/main")


def write_project(project, ids):
    sources, functions = {}, []
    for path in sorted(each.relative_to(LIBRARY) for each in LIBRARY.rglob("*.py")):
        if LEFT_OUT.isdisjoint(path.parts) and sum(map(len, sources.values())) < LINES:
            text = (LIBRARY / path).read_text("utf-8")
            sources[path] = text.split("\n")
            nodes = ast.walk(ast.parse(text))
            functions += [(path, node.lineno) for node in nodes if type(node) is ast.FunctionDef]
    for id, (path, line) in zip(ids * 2, random.Random(1).sample(functions, len(ids) * 2)):
        sources[path][line - 1] = f"# @req {id}\n{sources[path][line - 1]}"
    for path, lines in sources.items():
        (project / path).parent.mkdir(parents=True, exist_ok=True)
        (project / path).write_text("\n".join(lines), "utf-8")
    (project / "requirements.md").write_text("".join(f"## {id}: A function\n" for id in ids))
    print(f"{sum(map(len, sources.values())):,} lines, {len(ids)} requirements")


def measure(project, command, exit_code):
    start = time.monotonic()
    child = subprocess.Popen([PROGRAM, project, *command], stdout=subprocess.DEVNULL)
    _, status, usage = os.wait4(child.pid, 0)
    assert os.waitstatus_to_exitcode(status) == exit_code
    print(f"{command[0]}: {time.monotonic() - start:.0f} s, {usage.ru_maxrss // 1000:,} MB")


def main():
    ids = [f"R-{number}" for number in range(REQUIREMENTS)]
    with tempfile.TemporaryDirectory() as folder:
        project = Path(folder)
        write_project(project, ids)
        measure(project, ["approve", *ids, "--by", "Ann"], exit_code=0)
        measure(project, ["status"], exit_code=1)  # No test is tagged.
        measure(project, ["show", ids[0]], exit_code=0)
        measure(project, ["matrix"], exit_code=0)
        saved = (project / "reviews.json").read_bytes()

    print(f"reviews.json: {len(saved) // 10**6:,} MB")
    reviews = json.loads(saved)["reviews"].values()
    helpers = [review["snapshot"]["code"]["helpers"].values() for review in reviews]
    sizes = [sum(logic.count("\n") + 1 for logic in each) for each in helpers]
    tenths = statistics.quantiles(sizes, n=10)
    print(f"helper lines: median {tenths[4]:,.0f}, 90% under {tenths[8]:,.0f}, most {max(sizes):,}")


if __name__ == "__main__":
    main()
