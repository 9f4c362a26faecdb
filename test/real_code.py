#!/usr/bin/env python3
"""Tries the built program, $PROGRAM, on real code: some packages of Python's own library.

Every function gets a requirement, and all are approved. Reformatting all the code must then reopen
no review, and changing each function that has a number in it must reopen that function's review.
Each review must also have the constants that Python's compiler says its functions read.
"""
import ast
import dis
import functools
import io
import json
import os
import re
import subprocess
import tokenize
import types
from pathlib import Path

LIBRARY = Path(os.__file__).parent
PACKAGES = ["json", "logging", "http", "tomllib"]
PROJECT = Path("project")


def reqlink(*arguments):
    run = subprocess.run([os.environ["PROGRAM"], PROJECT, *arguments], capture_output=True)
    assert not run.stderr, run.stderr
    return run.stdout.decode()


def write(sources):
    for name, source in sources.items():
        (PROJECT / name).parent.mkdir(parents=True, exist_ok=True)
        (PROJECT / name).write_bytes(source.encode())


def functions_in(source):
    return [node for node in ast.walk(ast.parse(source)) if isinstance(node, ast.FunctionDef)]


def reformatted(source):
    """Indents with tabs, spaces out every token, and breaks each line at its brackets."""
    pieces, depth, at_start = [], 0, True
    for token in tokenize.generate_tokens(io.StringIO(source).readline):
        if token.type in (tokenize.INDENT, tokenize.DEDENT):
            depth += 1 if token.type == tokenize.INDENT else -1
        elif token.type in (tokenize.NEWLINE, tokenize.NL):
            pieces.append("\r\n")
            at_start = True
        else:
            pieces += ["\t" * depth if at_start else "  ", token.string]
            if token.string in ("(", "[", "{"):
                pieces.append("  # Wrapped.\r\n")
            at_start = False
    return "".join(pieces)


def first_number(function):
    """Finds an integer whose place is known, which rules out those in f-strings."""
    pending = list(function.body)
    while pending:
        node = pending.pop()
        if isinstance(node, ast.Constant) and type(node.value) is int:
            return node
        if not isinstance(node, ast.JoinedStr):
            pending += ast.iter_child_nodes(node)
    return None


def with_changed_numbers(source, changed_ids):
    lines = source.encode().split(b"\n")
    numbers = {}
    for function in functions_in(source):
        if number := first_number(function):
            numbers[number.lineno - 1] = number
            changed_ids.add(lines[function.lineno - 1].split()[-1].decode())
    for at, number in numbers.items():
        before, after = lines[at][: number.col_offset], lines[at][number.end_col_offset :]
        lines[at] = before + b"%d" % (number.value + 1) + after
    return b"\n".join(lines).decode()


def with_tags(source, ids):
    lines = source.split("\n")
    for function in functions_in(source):
        ids.append(f"R-{len(ids)}")
        lines[function.lineno - 1] += f"  # @req {ids[-1]}"
    return "\n".join(lines)


@functools.cache
def globals_read_by(logic):
    pending, names = [compile(logic, "copy", "exec")], set()
    while pending:
        code = pending.pop()
        names |= {op.argval for op in dis.get_instructions(code) if op.opname == "LOAD_GLOBAL"}
        pending += [each for each in code.co_consts if isinstance(each, types.CodeType)]
    return names


def check_constants_are_covered(sources):
    constants = {
        f"{file}::{target.id}"
        for file, source in sources.items()
        for statement in ast.parse(source).body
        if isinstance(statement, ast.Assign)
        for target in statement.targets
        if isinstance(target, ast.Name)
    }
    for id, review in json.loads((PROJECT / "reviews.json").read_bytes())["reviews"].items():
        evidence = review["snapshot"]["code"]
        copies = evidence["tagged"] | evidence["helpers"]
        for site, logic in copies.items():
            named = {f"{site.partition('::')[0]}::{name}" for name in globals_read_by(logic)}
            missed = (named & constants) - copies.keys()
            assert not missed, f"{id} covers {site}, but not {missed}"


def main():
    ids = []
    sources = {
        path.relative_to(LIBRARY): with_tags(path.read_text("utf-8"), ids)
        for package in PACKAGES
        for path in sorted((LIBRARY / package).glob("*.py"))
    }
    write(sources | {"requirements.md": "".join(f"## {id}: A function\n" for id in ids)})
    reqlink("approve", *ids, "--by", "Ann")
    approved = reqlink("status")
    assert re.findall(r"(?m)^(R-\d+) +- +current +current ", approved) == ids
    check_constants_are_covered(sources)

    write({name: reformatted(source) for name, source in sources.items()})
    assert reqlink("status") == approved, "reformatting changed the report"

    changed_ids = set()
    write({name: with_changed_numbers(source, changed_ids) for name, source in sources.items()})
    outdated = set(re.findall(r"(?m)^(R-\d+) +- +current +outdated ", reqlink("status")))
    assert len(changed_ids) > 100
    assert changed_ids <= outdated, f"these weren't reopened: {changed_ids - outdated}"


main()
