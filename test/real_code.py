#!/usr/bin/env python3
"""Tries the built program, $PROGRAM, on real code: some packages of Python's own library.

Every function gets a requirement, and all are approved. Reformatting all the code must then reopen
no review, and changing each function that has a number in it must reopen that function's review.
Each review must also have the constants that Python's compiler says its functions read, in any
file, and must reopen when a function that it calls or a constant that it reads changes.

To try other packages, give their names as arguments.
"""
import ast
import dis
import functools
import io
import json
import re
import sys
import tokenize
import types

from live_names import ASSIGNMENTS, LIBRARY, Library, definitions_in
from program import PROJECT, reqlink

PACKAGES = sys.argv[1:] or ["json", "logging", "http", "tomllib"]
ROUNDS = 4


def write(sources):
    for name, source in sources.items():
        (PROJECT / name).parent.mkdir(parents=True, exist_ok=True)
        (PROJECT / name).write_bytes(source.encode())


def functions_in(source):
    return [node for node in ast.walk(ast.parse(source)) if isinstance(node, ast.FunctionDef)]


def reformatted(source):
    """Indents with tabs, spaces out every token, and breaks each line at its brackets."""
    pieces, depth, at_start = [], 0, True
    for token in tokenize.generate_tokens(io.StringIO(source).readline):
        if token.type in (tokenize.INDENT, tokenize.DEDENT):
            depth += 1 if token.type == tokenize.INDENT else -1
        elif token.type in (tokenize.NEWLINE, tokenize.NL):
            pieces.append("\r\n")
            at_start = True
        else:
            pieces += ["\t" * depth if at_start else "  ", token.string]
            if token.string in ("(", "[", "{"):
                pieces.append("  # Wrapped.\r\n")
            at_start = False
    return "".join(pieces)


def first_number(function):
    """Finds an integer whose place is known, which rules out those in f-strings."""
    pending = list(function.body)
    while pending:
        node = pending.pop()
        if isinstance(node, ast.Constant) and type(node.value) is int:
            return node
        if not isinstance(node, ast.JoinedStr):
            pending += ast.iter_child_nodes(node)
    return None


def with_changed_numbers(source, changed_ids):
    lines = source.encode().split(b"\n")
    numbers = {}
    for function in functions_in(source):
        if number := first_number(function):
            numbers[number.lineno - 1] = number
            changed_ids.add(lines[function.lineno - 1].split()[-1].decode())
    for at, number in numbers.items():
        before, after = lines[at][: number.col_offset], lines[at][number.end_col_offset :]
        lines[at] = before + b"%d" % (number.value + 1) + after
    return b"\n".join(lines).decode()


def with_tags(source, ids):
    lines = source.split("\n")
    for function in functions_in(source):
        ids.append(f"R-{len(ids)}")
        lines[function.lineno - 1] += f"  # @req {ids[-1]}"
    return "\n".join(lines)


@functools.cache
def globals_read_by(logic):
    pending, names = [compile(logic, "copy", "exec")], set()
    while pending:
        code = pending.pop()
        names |= {op.argval for op in dis.get_instructions(code) if op.opname == "LOAD_GLOBAL"}
        pending += [each for each in code.co_consts if isinstance(each, types.CodeType)]
    return names


def saved_evidence():
    reviews = json.loads((PROJECT / "reviews.json").read_bytes())["reviews"]
    return {id: review["snapshot"]["code"] for id, review in reviews.items()}


def check_constants_are_covered(sources, saved):
    constants = {
        f"{file}::{target.id}"
        for file, source in sources.items()
        for statement in ast.parse(source).body
        if isinstance(statement, ast.Assign)
        for target in statement.targets
        if isinstance(target, ast.Name)
    }
    for id, evidence in saved.items():
        copies = evidence["tagged"] | evidence["helpers"]
        for site, logic in copies.items():
            named = {f"{site.partition('::')[0]}::{name}" for name in globals_read_by(logic)}
            missed = (named & constants) - copies.keys()
            assert not missed, f"{id} covers {site}, but not {missed}"


def with_classes(site):
    """Returns a definition and the classes around it, whose copies have it too."""
    file, _, name = site.partition("::")
    parts = name.split(".")
    return {f"{file}::{'.'.join(parts[: end + 1])}" for end in range(len(parts))}


def is_in_another_file(site, other):
    return site.partition("::")[0] != other.partition("::")[0]


def check_constants_in_any_file(library, saved):
    constants = {}
    for site in library.nodes:
        for holder in with_classes(site):
            named = filter(library.is_constant, library.named_by(site))
            constants.setdefault(holder, set()).update(named)

    tried = set()
    for id, evidence in saved.items():
        copies = evidence["tagged"].keys() | evidence["helpers"].keys()
        for site in copies:
            for constant in constants.get(site, []):
                assert with_classes(constant) & copies, f"{id} covers {site}, but not {constant}"
                tried.add((site, constant))
    assert sum(is_in_another_file(*pair) for pair in tried) > 30


def with_changed_definitions(file, source, sites):
    tree = ast.parse(source)
    for site, node in definitions_in(tree, f"{file}::"):
        if site in sites and isinstance(node, ASSIGNMENTS):
            node.value = ast.UnaryOp(ast.Not(), node.value)
        elif site in sites:
            node.body.append(ast.Raise())
    return ast.unparse(tree)


def changes_in_queue():
    entries = re.findall(r"(?m)^  \d+\. (R-\d+): .*\n((?:     .*\n)+)", reqlink("status"))
    return {id: set(re.findall(r"changed: code (?:helper )?(.*)", text)) for id, text in entries}


def check_users_reopen(library, sources, saved):
    """Changes a share of the definitions at a time, so that most of their users stay the same."""
    tried = set()
    for share in range(ROUNDS):
        changed, ids = set(sorted(library.nodes)[share::ROUNDS]), []
        for file, source in sources.items():
            write({file: with_tags(with_changed_definitions(file, source, changed), ids)})
        queue = changes_in_queue()
        for id, evidence in saved.items():
            [user] = evidence["tagged"]
            for site in library.named_by(user) & changed:
                # It has to give this reason, or some other change could hide a miss.
                assert with_classes(site) & queue.get(id, set()), f"{site} didn't reopen {user}"
                if user not in changed and not library.is_constant(site):
                    tried.add((user, site))
    assert len(tried) > 400 and sum(is_in_another_file(*pair) for pair in tried) > 30


def main():
    ids = []
    sources = {
        path.relative_to(LIBRARY): with_tags(path.read_text("utf-8"), ids)
        for package in PACKAGES
        for path in sorted((LIBRARY / package).glob("*.py"))
        if not re.search("__main__|win32|windows", path.name)  # These can't be imported.
    }
    write(sources | {"requirements.md": "".join(f"## {id}: A function\n" for id in ids)})
    reqlink("approve", *ids, "--by", "Ann")
    approved = reqlink("status")
    assert re.findall(r"(?m)^(R-\d+) +- +current +current ", approved) == ids
    library, saved = Library(sources), saved_evidence()
    check_constants_are_covered(sources, saved)
    check_constants_in_any_file(library, saved)
    check_users_reopen(library, sources, saved)

    write({name: reformatted(source) for name, source in sources.items()})
    assert reqlink("status") == approved, "reformatting changed the report"

    changed_ids = set()
    write({name: with_changed_numbers(source, changed_ids) for name, source in sources.items()})
    outdated = set(re.findall(r"(?m)^(R-\d+) +- +current +outdated ", reqlink("status")))
    assert len(changed_ids) > 100
    assert changed_ids <= outdated, f"these weren't reopened: {changed_ids - outdated}"


main()
