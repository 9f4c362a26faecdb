"""Finds the comments that may have tags, and the definition that each belongs to."""
import ast
import collections
import io
import re
import tokenize
from typing import NamedTuple

from stet import Comment, Owner

from .nodes import DEFINITIONS, FUNCTIONS, nodes_in_scope

FIRST_LINE = re.compile(r"[#\s]*((async\s+)?def\s+\w+\s*[(\[]|class\s+\w+\s*[:(\[])")
INNER_COMMENT = re.compile(r"(?<=\s)#")


class Span(NamedTuple):
    """Where a function or a class is, including its decorators."""

    owner: Owner
    lines: range
    body_column: int
    def_line: int | None  # A class has none.


def spans_in(scope, prefix, counts):
    """Yields each class before what's in it."""
    for statement in scope.body:
        for node in nodes_in_scope(statement):
            if isinstance(node, DEFINITIONS):
                first = min(part.lineno for part in [node, *node.decorator_list])
                lines = range(first, node.end_lineno + 1)
                def_line = node.lineno if isinstance(node, FUNCTIONS) else None
                name = prefix + node.name
                yield Span(Owner(name, counts[name]), lines, node.body[0].col_offset, def_line)
                counts[name] += 1
            if isinstance(node, ast.ClassDef):
                yield from spans_in(node, f"{prefix}{node.name}.", counts)


def comments_in(text, tree):
    spans_at = {}
    for span in spans_in(tree, "", collections.Counter()):
        for line in span.lines:
            spans_at.setdefault(line, []).append(span)

    for token, before, after, first_lines in comment_tokens(text):
        line, column = token.start
        following = spans_at.get(after, [])
        # A comment below a body's last statement still belongs to it, if it's indented as far.
        ended = [
            span
            for span in spans_at.get(before, [])
            if span not in following and column >= span.body_column
        ]
        span = (ended or following or [None])[-1]
        size = len(token.string)
        if span and is_comment_line(token) and not is_in_function(span, line, before, first_lines):
            size = live_size(token, first_lines)
        parts = (token.string[:size], span and span.owner), (token.string[size:], None)
        yield from (Comment(line, part, owner) for part, owner in parts if "@" in part)


def is_in_function(span, line, before, first_lines):
    """Whether a comment that belongs to a span is inside a function, and not just near one."""
    if span.def_line is None:
        return False
    if before is None or span.def_line < line < span.lines.stop:
        return True
    # Below its last statement, a commented-out definition ends it just as a live one would.
    columns = [column for at, column in first_lines if at <= line]
    return line > span.def_line and all(column >= span.body_column for column in columns)


def live_size(comment, first_lines):
    """Returns how much of a comment line comes before any part that's left from dead code."""
    if first_lines and first_lines[-1] > comment.start:
        return 0
    inner = INNER_COMMENT.search(comment.string)
    return inner.start() if inner else len(comment.string)


def is_comment_line(token):
    return not token.line[: token.start[1]].strip()


def comment_tokens(text):
    """Yields each comment that has an @, with the lines where the statements around it end.

    For a comment in or beside a statement, the line before is None, and the line after is that
    statement's. So rewrapping a statement can't give its comment to another definition.

    Each also comes with the line and column of any commented-out first line of a definition that
    no code separates it from.
    """
    layout = (tokenize.NL, tokenize.INDENT, tokenize.DEDENT)
    waiting, before = [], 0  # A comment waits for the end of the statement after it.
    tagged, first_lines = [], []  # Those since the last code.
    for token in tokenize.generate_tokens(io.StringIO(text + "\n").readline):
        if token.type == tokenize.COMMENT:
            if "@" in token.string:
                tagged.append(token)
            if is_comment_line(token) and FIRST_LINE.match(token.string):
                first_lines.append(token.start)
        elif token.type not in layout:
            if tagged:  # Only now are the first lines below them known too.
                near = tuple(first_lines)
                waiting += [(each, before, near) for each in tagged]
                tagged = []
            if token.type in (tokenize.NEWLINE, tokenize.ENDMARKER):
                yield from ((each, line, token.start[0], near) for each, line, near in waiting)
                waiting, before = [], token.start[0]
            else:
                before, first_lines = None, []


def possible_comments(source):
    """Finds what may be comments without parsing, so that even a broken file's tags are checked."""
    for number, line in enumerate(source.splitlines(), 1):
        _, mark, rest = line.partition(b"#")
        if b"@" in rest:
            yield Comment(number, (mark + rest).decode(errors="replace"), None)
