#!/usr/bin/env python3
"""Tests the built program, $PROGRAM, against what Python really does.

It draws small modules, edits each one and runs it before and after. Whenever that changes what the
tagged function returns, its review has to reopen. The modules use only what a review covers.
"""
import importlib
import os
import random
import re
import sys
from pathlib import Path

from program import PROJECT, reqlink

CASES_PER_SHAPE = 150
LIBRARY = {"__init__.py": "", "site.py": "A = 20\nB = 30\n", "child.py": "A = 40\nB = 50\n"}

# Each shape has the lines that a module starts with, those that are drawn, and what may be read.
SHAPES = {
    "variables": (
        ["A = 1", "B = 2", "T = [3]", "def twice(): return A * 2"],
        [
            "A = 4", "A += 5", "A = B = A + 6", "B = A * 7", "B = twice()", "B = sum(T)",
            "B = [A for _ in T][0]", "T = [A]", "T.append(B)", "T[0] = A", "if A > 1: B = 8",
            "for A in T: pass", "class K: N_ = A", "def d(n=A): return n", "from .child import A",
        ],
        ["A", "B", "T", "K.N_", "d()"],
    ),
    "stars": (
        [],
        [
            "from .site import *", "from math import *", "from .child import A", "A = 1", "A += 2",
            "B = A * 3", "if 4: from .site import *", "from .child import *",
        ],
        ["A", "B"],
    ),
    "libraries": (
        ["import math as m"],
        ["import math as m", "import cmath as m", "import string as m", "A = m.__name__"],
        ["A"],
    ),
    "members": (
        ["A = 1", "class K:"],
        [" A = 2", " A += 3", " N_ = A", " N_ = A * 4", " M_ = N_", " if A > 1: M_ = 5"],
        ["K.N_", "K.M_", "K().N_"],
    ),
    "enums": (
        ["import enum", "from enum import auto", "class K(enum.IntEnum):"],
        [" L_ = auto()", " M_ = enum.auto()", " N_ = auto()", " O_ = 9"],
        ["int(K.L_)", "K.M_.value"],
    ),
    "bases": (
        ["class P: N_ = 1", "class Q: N_ = 2", "class R(Q): pass"],
        [
            "class S(P, Q): pass", "class S(R, P): pass", "V = P if 1 < 9 else R", "V = Q",
            "class K(S): pass", "class K(V): pass", "class K(P, R): pass",
        ],
        ["K.N_", "S.N_"],
    ),
}

# These shapes have each way for a further statement to set a name, or to change what it holds.
SHAPES |= {
    "bindings": (
        ["import contextlib", "A = 1", "T = [2]"],
        [
            "def h(n=(A := 3)): pass", "h = lambda n=(A := 4): n", "class H((A := 5) and object): pass",
            "@((A := 6) and staticmethod)\ndef h(): pass", "[A := n for n in [7]]", "A, *T = 8, 9",
            "with contextlib.nullcontext(10) as A: pass", "match 11:\n case A: pass",
            "class H: T[0] = 12", "class H:\n class I: T.append(13)", "while A < 14: A += 1",
        ],
        ["A", "T"],
    ),
    "rebound": (
        ["class P: N_ = 1", "class K:\n N_ = 2\n def __init__(self): self.m = 3", "def A(): return 4"],
        ["K = P", "K = K()", "if 5 < 9: K = P", "K.N_ = 6", "A = A()", "A = 7"],
        ["K.N_", "K.m", "A + 0"],
    ),
    "registered": (
        ["import functools", "@functools.singledispatch\ndef d(n): return 1"],
        [
            "@d.register\ndef _(n: int): return 2", "@d.register(int)\ndef whole(n): return 3",
            "d.register(int, lambda n: 4)", "@d.register(str)\n@d.register(int)\ndef any(n): return 5",
        ],
        ["d(0)"],
    ),
    "passed": (
        ["A = 1", "T = [2]", "def add(n, to): to.append(n)"],
        [
            "add(3, T)", "add(to=T, n=4)", "list.append(T, 5)", "add(A, T)", "A = 6", "B = sum(T)",
            "for n in [7]: add(n, T)", "if A < 8: add(A, T)", "try: add(9, T)\nfinally: pass",
            "T = T[1:]", "class H: add(10, T)", "class H:\n class I: add(11, T)",
            "class K:\n N_ = []\n add(12, N_)", "class H:\n M_ = 13\n add(M_, T)",
            "class H:\n M_ = 14\n T[0] = M_",
        ],
        ["T", "B", "K.N_"],
    ),
}

READERS = [
    "def f(): return VALUE  # @req ID",
    "def g(): return VALUE\ndef f(): return g()  # @req ID",
]


def edited(lines, start, rng):
    """Swaps two of the drawn lines or a class's bases, or changes a number."""
    lines = list(lines)
    one, other = rng.sample(range(start, len(lines)), 2)
    if rng.random() < 0.7:
        lines[one], lines[other] = lines[other], lines[one]
    elif re.search(r"class \w\(\w, \w\)", lines[one]):
        lines[one] = re.sub(r"(\w), (\w)", r"\2, \1", lines[one])
    else:
        lines[one] = re.sub(r"\d+", "99", lines[one], count=1)
    return lines


def numbered(source, number):
    """Gives members such as N_ names of their own, so that no other case can reopen this review."""
    return re.sub(r"(?<=[A-Z])_", str(number), source).replace("ID", f"R-{number}")


def result_of(source):
    scope = {"__package__": "library", "__name__": "library.a"}
    try:
        exec(source, scope)
        return repr(scope["f"]())
    except (NameError, TypeError, AttributeError, IndexError):
        return None


def draw_case(shape, number, rng):
    """Returns a module before and after an edit that changes its result."""
    start, pool, values = shape
    while True:
        lines = start + rng.choices(pool, k=rng.randint(2, 5))
        value = rng.choice(values)
        # A function that only a helper names isn't covered.
        reader = (READERS[0] if value[0] == "d" else rng.choice(READERS)).replace("VALUE", value)
        versions = lines, edited(lines, len(start), rng)
        sources = [numbered("\n".join([*each, reader]), number) for each in versions]
        before, after = map(result_of, sources)
        if before and after and before != after:
            if reader.startswith("def f") or not differs_only_inside_twice(versions, sources):
                return sources


def differs_only_inside_twice(versions, sources):
    """A helper's constant doesn't bring the function that makes it, but it does keep its place."""
    before, after = ([line == "B = twice()" for line in lines] for lines in versions)
    results = {result_of(source.replace("return A * 2", "return 2")) for source in sources}
    return before == after and len(results) == 1


def write(folder, files):
    Path(folder).mkdir(parents=True, exist_ok=True)
    for name, text in files.items():
        Path(folder, name).write_text(text)


def main():
    write("library", LIBRARY)
    sys.path.insert(0, os.getcwd())
    importlib.import_module("library")

    rng = random.Random(1)
    names = [name for name in SHAPES for _ in range(CASES_PER_SHAPE)]
    cases = [draw_case(SHAPES[name], number, rng) for number, name in enumerate(names)]
    ids = [f"R-{number}" for number in range(len(cases))]
    write(PROJECT, LIBRARY | {"requirements.md": "".join(f"## {id}: A value\n" for id in ids)})
    write(PROJECT, {f"m{number}.py": before for number, (before, _) in enumerate(cases)})
    reqlink("approve", *ids, "--by", "Ann")
    assert re.findall(r"(?m)^(R-\d+) +- +current +current ", reqlink("status")) == ids

    write(PROJECT, {f"m{number}.py": after for number, (_, after) in enumerate(cases)})
    outdated = set(re.findall(r"(?m)^(R-\d+) +- +current +outdated ", reqlink("status")))
    missed = {}
    for id, name, case in zip(ids, names, cases):
        if id not in outdated:
            missed.setdefault(name, []).append(case)
    for name, found in missed.items():
        before, after = min(found, key=lambda case: len(case[0]))
        print(f"{len(found)} reviews of {name} stayed closed, as when\n{before}\nbecame\n{after}\n")
    sys.exit(1 if missed else 0)


main()
