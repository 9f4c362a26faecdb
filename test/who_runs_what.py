#!/usr/bin/env python3
"""Asks Python itself which test each case runs, and compares the built program, $PROGRAM.

It draws suites whose modules import, inherit, override and rename one another's tests, and tags
every class and function. Each must have just the tests that Python finds in it, and recording some
of the cases must give a result to just the tests that they run.
"""
import json
import os
import random
import re
import shutil
import subprocess
import sys
import types
from pathlib import Path

PROJECTS, SUITES, ROUNDS = 15, 8, 4
PROJECT = Path("project")
FUNCTIONS = ["test_a", "test_b", "test_c"]
CLASSES = ["TestA", "TestB", "TestC", "TestD"]
OUTCOMES = {"passed": "", "skipped": "<skipped/>", "failed": "<failure/>"}  # From best to worst.
draw = random.Random(1)


def drawn_class(name, others):
    bases = draw.sample(CLASSES + [f"{other}.{draw.choice(CLASSES)}" for other in others], 3)
    lines = [f"class {name}({', '.join(bases[: draw.randrange(4)])}):  # @req R-1", "    pass"]
    for member in draw.sample(FUNCTIONS, draw.randrange(3)):
        borrowed = f"{draw.choice(CLASSES)}.{draw.choice(FUNCTIONS)}"
        method = f"def {member}(self): pass  # @req R-1"
        assignment = f"{member} = {draw.choice([None, borrowed])}"
        lines.append("    " + (method if draw.random() < 0.8 else assignment))
    return "\n".join(lines)


def drawn_module(name, others):
    """Keeps the statements that Python accepts. No name is defined twice, as that's one site."""
    module = sys.modules[name] = types.ModuleType(name)
    statements = [f"import {other}" for other in others]
    exec("\n".join(statements), vars(module))
    undefined = set(FUNCTIONS + CLASSES)
    for _ in range(14):
        target, source = draw.choices(draw.choice([FUNCTIONS, CLASSES, CLASSES]), k=2)
        other = draw.choice(others or ["missing"])
        is_definition = target in undefined and draw.random() < 0.75
        if not is_definition:
            imports = [f"from {other} import {each}" for each in ("*", f"{source} as {target}")]
            assignments = [f"{target} = {each}" for each in (source, f"{other}.{source}")]
            statement = draw.choice(imports + assignments)
        elif target in CLASSES:
            statement = drawn_class(target, others)
        else:
            statement = f"def {target}(): pass  # @req R-1"
        try:
            exec(statement, vars(module))
        except (ImportError, NameError, AttributeError, TypeError):
            continue
        statements.append(statement)
        if is_definition:
            undefined.remove(target)
            yield getattr(module, target)
    (PROJECT / f"{name}.py").write_text("\n".join(statements) + "\n")


def name_of(thing):
    return f"{thing.__module__}.py::{thing.__qualname__}"


def tests_in(class_):
    return [name for name in FUNCTIONS if getattr(class_, name, None)]


def cases_in(module):
    """Yields each case's classname and name, and the tests that it counts for."""
    for name in FUNCTIONS:
        if function := getattr(module, name, None):
            yield module.__name__, name, {name_of(function)}
    for class_name in CLASSES:
        class_ = getattr(module, class_name, object)
        for name in tests_in(class_):
            function = getattr(class_, name)
            holders = [each for each in class_.__mro__ if getattr(each, name, None) is function]
            tests = {name_of(function), *(f"{name_of(each)}.{name}" for each in holders)}
            yield f"{module.__name__}.{class_name}", name, tests


def reqlink(*arguments):
    run = subprocess.run([os.environ["PROGRAM"], PROJECT, *arguments], capture_output=True)
    assert not run.stderr, run.stderr
    return run.stdout.decode()


def check_run(cases):
    expected, lines = {}, []
    for classname, name, tests in cases:
        outcome = draw.choice(list(OUTCOMES))
        start = f'<testcase classname="{classname}" name="{name}">'
        lines.append(f"{start}{OUTCOMES[outcome]}</testcase>")
        for test in tests:
            expected[test] = max(outcome, expected.get(test, outcome), key=list(OUTCOMES).index)
    (PROJECT / "run.xml").write_text(f"<testsuite>{''.join(lines)}</testsuite>")
    (PROJECT / "runs.json").unlink(missing_ok=True)
    reqlink("record", "run.xml")
    results = json.loads((PROJECT / "runs.json").read_text())["results"]["R-1"]
    found = {test: result["outcome"] for test, result in results.items()}
    assert found == expected, sorted(found.items() ^ expected.items())[:5]


def check_project():
    PROJECT.mkdir()
    (PROJECT / "requirements.md").write_text("## R-1: Everything\n")
    tests, cases = set(), []
    for suite in range(SUITES):
        names = [f"test_{suite}_{number}" for number in range(4)]
        for number, name in enumerate(names):
            for each in drawn_module(name, names[:number]):
                members = [f".{test}" for test in tests_in(each)] if type(each) is type else [""]
                tests |= {name_of(each) + member for member in members}
            own = list(cases_in(sys.modules[name]))
            cases += [*own, ("", name, set().union(*(counted for _, _, counted in own)))]

    for _ in range(ROUNDS):
        check_run(draw.sample(cases, len(cases) // 6))
    listed = set(re.findall(r"^  (\S+::\S+): ", reqlink("show", "R-1"), re.MULTILINE))
    assert listed == tests, sorted(listed ^ tests)[:5]
    shutil.rmtree(PROJECT)


if __name__ == "__main__":
    for _ in range(PROJECTS):
        check_project()
