"""Answers questions about the writes of a whole module, where their order may matter."""
import ast
import bisect
import functools
import itertools

from stet import Origin, Reference

from .logic import logic_of
from .nodes import DEFINITIONS, IMPORTS, assigned_values, import_of, nodes_in_scope
from .paths import container_path
from .references import references_in
from .writes import always_replaces, path_assigned_by


class Module:
    """Describes a module's definitions, with as much of their order as matters."""

    def __init__(self, writes):
        self.writes = {name: without_repeats(own) for name, own in writes.items()}
        self.positions = {name: positions_of(own) for name, own in self.writes.items()}
        self.class_around = dict(nodes_in_classes(writes))
        # Every name in a block has the same statement, so each of these is worked out once.
        self.logic_of = functools.cache(logic_of)
        self.references_in = functools.cache(lambda node, **how: references_in([node], **how))
        self.assigned_values = functools.cache(assigned_values)
        self.names_read_by = functools.cache(lambda node: set(self.find_names_read_by(node)))
        self.nodes_in = functools.cache(lambda statement: list(nodes_in_scope(statement)))
        self.names_inside = functools.cache(names_inside)

    def own_nodes(self, name):
        """Yields the nodes that define a name, but none from the definitions beside them."""
        for statement, node in self.writes[name]:
            yield from ast.walk(node) if isinstance(node, DEFINITIONS) else self.nodes_in(statement)

    def values_in(self, writes):
        """Yields each expression that's assigned to the name."""
        for statement, node in writes:
            if isinstance(node, ast.Name) and node in self.assigned_values(statement):
                yield self.assigned_values(statement)[node]

    def members_read_for(self, name):
        """Where a class's body changes a name of the module's, it may read its own members."""
        for write in self.writes[name] if "." not in name else []:
            if class_ := self.class_around.get(write.node):
                for each in self.references_in(write.statement, in_class=True, reads_only=False):
                    is_bare = each.origin == Origin.class_body and each.attributes[0] != name
                    if is_bare and f"{class_}.{each.attributes[0]}" in self.writes:
                        yield reference_to(*class_.split("."), *each.attributes)

    def assigned_through(self, name):
        """Yields a reference to each imported thing that's assigned to through this name."""
        own, sources = name.rpartition(".")[2], []
        for write in in_order(self.writes[name] + self.writes.get("*", [])):
            if always_replaces(own, write):
                sources = []
            if isinstance(write.node, IMPORTS):
                start = [own] if write.node.names[0].name == "*" else []
                sources.append((Origin.imported(import_of(write.node)), start))
            elif (path := path_assigned_by(write.node)) and path[0] == own:
                yield from (Reference(origin, (*start, *path[1:])) for origin, start in sources)

    def precedences(self):
        """Yields each name that an `import *` further down may replace, with a copy of both."""
        stars = self.writes.get("*", [])
        for name, own in self.writes.items() if stars else []:
            if name.isidentifier() and position_of(own[0].node) < self.positions["*"][-1]:
                yield name, self.copy_of(name, in_order(own + stars))

    def copy_of(self, name, writes):
        """A repeated import under an `if` adds nothing, so that its imports can be rearranged."""
        texts = []
        for statement, node in dict(writes).items():
            text = "\n".join([*self.notes_on(name, statement), self.logic_of(statement)])
            is_conditional_import = isinstance(statement, ast.If) and isinstance(node, IMPORTS)
            if not (is_conditional_import and texts[-1:] == [text]):
                texts.append(text)
        return "\n".join(texts)

    def notes_on(self, name, statement):
        """Says which value a statement gets, of each name that's set both above it and below."""
        prefix = name[: name.rfind(".") + 1]
        own = {name, name.partition(".")[0]}  # Their copies have their statements in order.
        notes = set()
        for read, position in self.names_read_by(statement):
            above = below = 0
            for source in {read, prefix + read, "*"} & self.positions.keys():
                count = bisect.bisect(self.positions[source], position)
                above += count
                below += 0 if source in own else len(self.positions[source]) - count
            if above and below:
                notes.add(f"# Later statements that may change {read}: {below}")
        return sorted(notes)

    def find_names_read_by(self, statement):
        """Yields each name that's read as a statement runs, even by what it calls, and where."""
        for node in nodes_run_by(statement):
            match node:
                case ast.Name(id=name, ctx=ast.Load()) | ast.AugAssign(target=ast.Name(id=name)):
                    yield name, position_of(node)
                case ast.Call(func=callee) if path := container_path(callee):
                    for write in self.writes.get(path[0], []):
                        inside = self.names_inside(write.node)
                        yield from ((name, position_of(node)) for name in inside)


def reference_to(outermost, *attributes):
    return Reference(Origin.top_level(outermost), attributes)


def nodes_in_classes(writes):
    """Yields each node that runs in a class's body, with the name of that class."""
    for name, own in writes.items():
        for write in own:
            for statement in write.node.body if isinstance(write.node, ast.ClassDef) else []:
                yield from ((node, name) for node in nodes_in_scope(statement))


def without_repeats(writes):
    """Both `import a.b` and `import a.c` just bind a, so the second adds nothing."""
    pairs = itertools.pairwise(writes)
    later = [each for last, each in pairs if not is_same_import(last.statement, each.statement)]
    return writes[:1] + later


def is_same_import(one, other):
    return type(one) is type(other) is ast.Import and ast.dump(one) == ast.dump(other)


def in_order(writes):
    return sorted(writes, key=lambda write: position_of(write.node))


def positions_of(writes):
    """Returns where each statement first sets or changes a name. `del x` gives it no value."""
    first_nodes = dict(reversed(writes)).values()
    kept = [it for it in first_nodes if type(it) is not ast.Name or type(it.ctx) is not ast.Del]
    return sorted(map(position_of, kept))


def position_of(node):
    return node.lineno, node.col_offset


def names_inside(definition):
    nodes = ast.walk(definition) if isinstance(definition, DEFINITIONS) else []
    return {node.id for node in nodes if isinstance(node, ast.Name)}


def nodes_run_by(statement):
    """Like ast.walk, but leaves out annotations and the bodies of functions."""
    pending = [statement]
    while pending:
        node = pending.pop()
        yield node
        match node:
            case ast.FunctionDef() | ast.AsyncFunctionDef():
                pending += [*node.decorator_list, node.args]
            case ast.Lambda():
                pending.append(node.args)
            case ast.AnnAssign():
                pending += filter(None, [node.target, node.value])
            case ast.arg():
                pass
            case _:
                pending += ast.iter_child_nodes(node)
