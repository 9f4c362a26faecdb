"""Answers questions about the writes of a whole module, where their order may matter."""
import ast
import bisect
import functools
import itertools

from stet import Definition, Kind, Origin, Pytest, Reference

from .logic import logic_of
from .nodes import DEFINITIONS, IMPORTS, assigned_values, import_of, nodes_in_scope
from .paths import path_to
from .references import references_in
from .writes import always_replaces, path_assigned_by


class Module:
    """Describes a module's definitions, with as much of their order as matters."""

    def __init__(self, bindings):
        self.bindings = {name: without_repeats(each) for name, each in bindings.items()}
        self.places = {name: places_of(each) for name, each in self.bindings.items()}
        self.class_around = dict(nodes_in_classes(bindings))
        # Every name in a block has the same statement, so each of these is worked out once.
        self.text_of = functools.cache(logic_of)
        self.references_in = functools.cache(lambda node, *options: references_in([node], *options))
        self.assigned_values = functools.cache(assigned_values)
        self.reads_of = functools.cache(lambda statement: set(self.find_reads(statement)))
        self.nodes_in = functools.cache(lambda statement: list(nodes_in_scope(statement)))
        self.names_inside = functools.cache(names_inside)

    def own_nodes(self, name):
        """Yields the nodes that define a name, but none from the definitions beside them."""
        for statement, node in self.bindings[name]:
            yield from ast.walk(node) if isinstance(node, DEFINITIONS) else self.nodes_in(statement)

    def values_in(self, bindings):
        """Yields each expression that's assigned to the name."""
        for statement, binder in bindings:
            if isinstance(binder, ast.Name) and binder in self.assigned_values(statement):
                yield self.assigned_values(statement)[binder]

    def members_read_for(self, name):
        """Where a class's body changes a name of the module's, it may read its own members."""
        for statement, binder in self.bindings[name] if "." not in name else []:
            if class_ := self.class_around.get(binder):
                for each in self.references_in(statement, True, False):
                    is_bare = each.origin == Origin.class_body and each.attributes[0] != name
                    if is_bare and f"{class_}.{each.attributes[0]}" in self.bindings:
                        yield reference_to(*class_.split("."), *each.attributes)

    def assigned_through(self, name):
        """Yields a reference to each imported thing that's assigned to through this name."""
        own, sources = name.rpartition(".")[2], []
        bindings = self.bindings[name] + self.bindings.get("*", [])
        for statement, binder in sorted(bindings, key=lambda binding: place_of(binding[1])):
            if always_replaces(own, statement, binder):
                sources = []
            if isinstance(binder, IMPORTS):
                start = [own] if binder.names[0].name == "*" else []
                sources.append((Origin.imported(import_of(binder)), start))
            elif (path := path_assigned_by(binder)) and path[0] == own:
                yield from (Reference(origin, (*start, *path[1:])) for origin, start in sources)

    def precedences(self):
        """Yields a definition for each name that an `import *` further down may replace."""
        stars = self.bindings.get("*", [])
        for name, bindings in self.bindings.items() if stars else []:
            if name.isidentifier() and place_of(bindings[0][1]) < self.places["*"][-1]:
                in_order = sorted(bindings + stars, key=lambda binding: place_of(binding[1]))
                yield Definition(
                    f"{name} or *",
                    Kind.precedence,
                    is_constant=False,
                    logic=self.logic_of(name, in_order),
                    references=[],
                    bases=[],
                    makers=[],
                    imports=[],
                    assigned=[],
                    pytest=Pytest(False, [], False, [], []),
                    bindings=[],
                    bodies=[],
                    exports=None,
                )

    def logic_of(self, name, bindings):
        """A repeated import under an `if` adds nothing, so that its imports can be rearranged."""
        texts = []
        for statement, binder in dict(bindings).items():
            text = "\n".join([*self.notes_on(name, statement), self.text_of(statement)])
            is_conditional_import = isinstance(statement, ast.If) and isinstance(binder, IMPORTS)
            if not (is_conditional_import and texts[-1:] == [text]):
                texts.append(text)
        return "\n".join(texts)

    def notes_on(self, name, statement):
        """Says which value a statement gets, of each name that's set both above it and below."""
        prefix = name[: name.rfind(".") + 1]
        own = {name, name.partition(".")[0]}  # Their copies have their statements in order.
        notes = set()
        for read, place in self.reads_of(statement):
            above = below = 0
            for source in {read, prefix + read, "*"} & self.places.keys():
                count = bisect.bisect(self.places[source], place)
                above += count
                below += 0 if source in own else len(self.places[source]) - count
            if above and below:
                notes.add(f"# Later statements that may change {read}: {below}")
        return sorted(notes)

    def find_reads(self, statement):
        """Yields each name that's read as a statement runs, even by what it calls, and where."""
        for node in nodes_run_by(statement):
            match node:
                case ast.Name(id=name, ctx=ast.Load()) | ast.AugAssign(target=ast.Name(id=name)):
                    yield name, place_of(node)
                case ast.Call(func=callee) if path := path_to(callee, []):
                    for _, binder in self.bindings.get(path[0], []):
                        yield from ((name, place_of(node)) for name in self.names_inside(binder))


def reference_to(outermost, *attributes):
    return Reference(Origin.top_level(outermost), attributes)


def nodes_in_classes(bindings):
    """Yields each node that runs in a class's body, with the name of that class."""
    for name, found in bindings.items():
        for _, binder in found:
            for statement in binder.body if isinstance(binder, ast.ClassDef) else []:
                yield from ((node, name) for node in nodes_in_scope(statement))


def without_repeats(bindings):
    """Both `import a.b` and `import a.c` just bind a, so the second adds nothing."""
    pairs = itertools.pairwise(bindings)
    return bindings[:1] + [each for last, each in pairs if not is_same_import(last[0], each[0])]


def is_same_import(one, other):
    return type(one) is type(other) is ast.Import and ast.dump(one) == ast.dump(other)


def places_of(bindings):
    """Returns where each statement first sets or changes a name. `del x` gives it no value."""
    binders = dict(reversed(bindings)).values()
    kept = [it for it in binders if type(it) is not ast.Name or type(it.ctx) is not ast.Del]
    return sorted(map(place_of, kept))


def place_of(node):
    return node.lineno, node.col_offset


def names_inside(binder):
    nodes = ast.walk(binder) if isinstance(binder, DEFINITIONS) else []
    return {node.id for node in nodes if isinstance(node, ast.Name)}


def nodes_run_by(statement):
    """Like ast.walk, but leaves out annotations and the bodies of functions."""
    pending = [statement]
    while pending:
        node = pending.pop()
        yield node
        match node:
            case ast.FunctionDef() | ast.AsyncFunctionDef():
                pending += [*node.decorator_list, node.args]
            case ast.Lambda():
                pending.append(node.args)
            case ast.AnnAssign():
                pending += filter(None, [node.target, node.value])
            case ast.arg():
                pass
            case _:
                pending += ast.iter_child_nodes(node)
