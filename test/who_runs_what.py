#!/usr/bin/env python3
"""Asks Python itself which test each case runs, and compares the built program, $PROGRAM.

It draws suites whose modules import, inherit, override, wrap and redefine one another's tests.
Every class and function has a requirement of its own, and all of them share R-0. Each must have
just the tests that Python finds in it, and recording some of the cases must give a result to just
the tests that they run.

Some suites also have `if`s, whose conditions the program can't know. There it may be in doubt, but
must never lose a test or a failure, nor pass a test that didn't run.

Its arguments are the number of suites without `if`s, the number with them, and the runs of each.
slow/more_suites.sh gives larger ones.
"""
import csv
import random
import shutil
import sys
import textwrap
import types

from program import PROJECT, reqlink

EXACT_SUITES, SUITES_WITH_IFS, RUNS = map(int, sys.argv[1:] or [60, 60, 2])
SUITES_PER_PROJECT = 10
FUNCTIONS = ["test_a", "test_b", "test_c"]
CLASSES = ["TestA", "TestB", "TestC", "_TestD"]
ELEMENTS = {"passed": "", "skipped": "<skipped/>", "failed": "<failure/>"}
STUBS = ["stub", "lambda self=None: 0"]  # They run in a test's place, and are no test.
STATES = ["passed", "missing", "skipped", "failed"]  # From best to worst.
draw = random.Random(1)


class TestCase:
    """Has a class collected, whatever its name."""


class Drawing:
    """A project, whose functions and classes are known by their numbers."""

    def __init__(self, has_ifs):
        self.has_ifs = has_ifs
        self.names = [None]
        self.written = {}  # The functions in each definition, which may be itself.
        self.classes = []  # Python adds each class that it makes.

    def add(self, name):
        self.names.append(name)
        self.written[len(self.names) - 1] = []
        return len(self.names) - 1

    def function(self, name, holder, class_number=None):
        number = self.add(holder + name)
        for each in filter(None, [number, class_number]):
            self.written[each].append(number)
        return f"def {name}(self=None): return {number}  # @req R-0, R-{number}"

    def member(self, name, holder, class_number):
        if draw.random() < 0.8:
            return self.function(name, holder, class_number)
        borrowed = f"{draw.choice(CLASSES)}.{draw.choice(FUNCTIONS)}"
        return f"{name} = {draw.choice([None, borrowed, *STUBS])}"

    def class_(self, name, holder, others):
        shown = holder + name
        number = self.add(shown)
        bases = draw.sample(CLASSES + [f"{other}.{draw.choice(CLASSES)}" for other in others], 3)
        body = [f"number = {number}"]
        for member in draw.choices(FUNCTIONS, k=draw.randrange(4)):
            statement = self.member(member, shown + ".", number)
            if self.has_ifs and draw.random() < 0.3:
                other = draw.choice(["pass", None]) or self.member(member, shown + ".", number)
                statement = if_else(statement, other)
            body.append(statement)
        if draw.random() < 0.2:
            body.append(draw.choice(["del IT", "IT: object"]).replace("IT", draw.choice(FUNCTIONS)))
        forms = ["IT", "IT", "IT", "wrap(IT)", "wrap(it=IT)"]
        if self.has_ifs:
            forms += ["*[IT]", f"*([IT] if {draw.random() < 0.5} else [])"]
        bases = [draw.choice(forms).replace("IT", base) for base in bases[: draw.randrange(4)]]
        listed = ", ".join([*bases, "TestCase"])
        first = f"class {name}({listed}):  # @req R-0, R-{number}"
        return f"@made\n{first}\n{indented(*body)}"

    def change_below(self, module):
        """Changes a test of a class that's last among those of its name, and still has it."""
        name = draw.choice(CLASSES)
        last = [at for at in self.written if self.names[at] == f"{module.__name__}.py::{name}"][-1:]
        if last != [getattr(getattr(module, name, None), "number", None)]:
            return "pass"
        target, other = (f"{it}.{draw.choice(FUNCTIONS)}" for it in (name, draw.choice(CLASSES)))
        values = ["None", f"wrap({target})", other, *STUBS]
        changes = [f"{target}.slow = True", f"del {target}", *(f"{target} = {it}" for it in values)]
        return draw.choice(changes)

    def statement(self, target, holder, others):
        if draw.random() < 0.6:
            if target in CLASSES:
                return self.class_(target, holder, others)
            return self.function(target, holder)
        source = draw.choice(CLASSES if target in CLASSES else FUNCTIONS)
        other = draw.choice(others or ["missing"])
        imports = [f"from {other} import {each}" for each in ("*", f"{source} as {target}")]
        assignments = [f"{target} = {each}" for each in (source, f"{other}.{source}")]
        stubs = [f"{target} = {draw.choice(STUBS)}"] if target in FUNCTIONS else []
        return draw.choice(imports + assignments + stubs)

    def module(self, name, others):
        """Keeps the statements that Python accepts."""
        module = sys.modules[name] = types.ModuleType(name)
        module.TestCase, module.wrap = TestCase, lambda it: it
        module.made = lambda class_: self.classes.append(class_) or class_
        statements = [*(f"import {other}" for other in others), "def stub(self=None): return 0"]
        exec("\n".join(statements), vars(module))
        for _ in range(18):
            start, holder = len(self.names), f"{name}.py::"
            target = draw.choice(draw.choice([FUNCTIONS, CLASSES, CLASSES]))
            if draw.random() < 0.3:
                statement = self.change_below(module)
            else:
                statement = self.statement(target, holder, others)
            if self.has_ifs and draw.random() < 0.2:
                other = draw.choice(["pass", None]) or self.statement(target, holder, others)
                statement = if_else(statement, other)
            try:
                exec(statement, vars(module))
                statements.append(statement)
            except (ImportError, NameError, AttributeError, TypeError):
                for number in range(start, len(self.names)):
                    del self.written[number]
        if draw.random() < 0.3:
            bound = [each for each in FUNCTIONS + CLASSES if hasattr(module, each)]
            statements.append(f"__all__ = {[each for each in bound if draw.random() < 0.5]}")
            exec(statements[-1], vars(module))
        (PROJECT / f"{name}.py").write_text("\n".join(statements) + "\n")
        return module

    def rows(self):
        """Maps each requirement and name in the matrix to its tests, as cases_in gives them."""
        tests = [(at, self.names[each], each) for at, own in self.written.items() for each in own]
        for class_ in self.classes:
            for name, function in tests_in(class_):
                shown = f"{self.names[class_.number]}.{name}"
                is_own = function in self.written[class_.number] and self.names[function] == shown
                if function and not is_own:
                    tests.append((class_.number, shown, (class_.number, name)))
        rows = {}
        for number, name, test in tests:
            for id in "R-0", f"R-{number}":
                rows.setdefault((id, name), []).append(test)
        return rows


def indented(*statements):
    return textwrap.indent("\n".join(statements), "    ")


def if_else(one, other):
    return f"if {draw.random() < 0.5}:\n{indented(one)}\nelse:\n{indented(other)}"


def tests_in(holder):
    """Returns each test's name, and the number of the function that Python runs for it."""
    return [(name, function()) for name in FUNCTIONS if (function := getattr(holder, name, None))]


def cases_in(module):
    """Yields each case's classname and name, and the functions and classes' tests that it runs."""
    for name, function in tests_in(module):
        yield module.__name__, name, {function}
    for class_name in CLASSES:
        class_ = getattr(module, class_name, object)
        for name, function in tests_in(class_):
            holders = [each for each in class_.__mro__ if (name, function) in tests_in(each)]
            tests = {function, *((each.number, name) for each in holders)}
            yield f"{module.__name__}.{class_name}", name, tests


def worst(states):
    return max(states, key=STATES.index)


def check_run(drawing, cases):
    outcomes, lines = {}, []
    for classname, name, tests in cases:
        outcome = draw.choice(["passed", *ELEMENTS])
        start = f'<testcase classname="{classname}" name="{name}">'
        lines.append(f"{start}{ELEMENTS[outcome]}</testcase>")
        for test in tests:
            outcomes[test] = worst([outcome, outcomes.get(test, outcome)])
    (PROJECT / "run.xml").write_text(f"<testsuite>{''.join(lines)}</testsuite>")
    (PROJECT / "runs.json").unlink(missing_ok=True)
    reqlink("record", "run.xml")

    rows = [row for row in csv.DictReader(reqlink("matrix").splitlines()) if row["Kind"] == "test"]
    found = {(row["ID"], row["Evidence"]): row["Run"] for row in rows}
    expected = {
        row: worst(outcomes.get(test, "missing") for test in tests)
        for row, tests in drawing.rows().items()
    }
    if not drawing.has_ifs:
        assert found == expected, sorted(found.items() ^ expected.items())[:5]
    for row, state in (dict.fromkeys(found, "missing") | expected).items():
        is_safe = found.get(row) in ([state] if state == "failed" else [state, *STATES[1:]])
        assert is_safe, f"{row} is {found.get(row)}, but Python says {state}"


def check_project(has_ifs):
    PROJECT.mkdir()
    drawing, cases = Drawing(has_ifs), []
    for suite in range(SUITES_PER_PROJECT):
        names = [f"test_{suite}_{number}" for number in range(4)]
        for number, name in enumerate(names):
            own = list(cases_in(drawing.module(name, names[:number])))
            cases += own
            if not has_ifs:  # A case for a whole file doesn't say which of its tests there were.
                cases.append(("", name, set().union(*(tests for _, _, tests in own))))

    ids = [f"R-{number}" for number in [0, *drawing.written]]
    (PROJECT / "requirements.md").write_text("".join(f"## {id}: A test\n" for id in ids))
    for _ in range(RUNS):
        check_run(drawing, draw.sample(cases, len(cases) // 6))
    shutil.rmtree(PROJECT)


if __name__ == "__main__":
    for drawn in range(0, max(EXACT_SUITES, SUITES_WITH_IFS), SUITES_PER_PROJECT):
        if drawn < EXACT_SUITES:
            check_project(has_ifs=False)
        if drawn < SUITES_WITH_IFS:
            check_project(has_ifs=True)
