"""Answers the port in python.stet. The work of `outline` is done in the package outliner."""
import ast
import importlib.util
import sys
import warnings
from xml.parsers import expat

from stet import Case, Element, Malformed, Outline

from outliner.comments import comments_in, possible_comments
from outliner.definitions import definitions_in
from outliner.logic import remove_formatting, sort_imports
from outliner.nodes import UNREADABLE

TOO_DEEP = (RecursionError, MemoryError)  # The parser raises MemoryError when its stack is full.

# The parser warns of things such as unknown escapes, which are no concern of a review's.
warnings.simplefilter("ignore")

# Each elif is a level of the tree, and the usual limit is reached after a few hundred.
sys.setrecursionlimit(5000)

# A copy has each number in decimal, however long it is.
sys.set_int_max_str_digits(0)


def outline(source):
    try:
        text = importlib.util.decode_source(source)
        tree = ast.parse(text)
        comments = list(comments_in(text, tree)) if any(possible_comments(source)) else []
        remove_formatting(tree)
        sort_imports(tree)
        return Outline(comments, list(definitions_in(tree)), None)
    except (*UNREADABLE, *TOO_DEEP) as error:
        return Outline(list(possible_comments(source)), [], describe(error))


def describe(error):
    if isinstance(error, SyntaxError):
        return f"line {error.lineno}: {error.msg}" if error.lineno else error.msg
    if isinstance(error, TOO_DEEP):
        return "the code is nested too deeply"
    return str(error)


def test_cases(report):
    cases, open_elements = [], [[]]  # Each open element has a list of its children so far.

    def start(name, attributes):
        children = []
        open_elements[-1].append(Element(name, attributes.get("type", "")))
        open_elements.append(children)
        if name == "testcase":
            cases.append((attributes.get("classname", ""), attributes.get("name", ""), children))

    parser = expat.ParserCreate()
    parser.StartElementHandler = start
    parser.EndElementHandler = lambda _: open_elements.pop()
    try:
        parser.Parse(report, True)
    except (expat.ExpatError, LookupError, ValueError) as error:  # The last two are for encodings.
        raise Malformed(str(error)) from error
    return [Case(*case) for case in cases]
