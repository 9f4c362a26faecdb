"""Lists what gives each name its values, from which a run works out what Python would find."""
import ast
import collections
import itertools
from typing import NamedTuple

from stet import Binding, Body, Read, Value

from .nodes import (
    DEFINITIONS, IMPORTS, assigned_values, import_of, names_bound_by, nodes_in_scope, unpacked,
)
from .paths import exact_path, item_paths, wrapped_paths


class Block(NamedTuple):
    """Statements that run one after another, such as a class's body or a branch of an `if`."""

    prefix: str  # Such as "Pump." in a class.
    scope_start: int
    start: int


class Flow:
    """Lists what binds each dotted name in a module, in order, and what that's sure to replace."""

    def __init__(self, tree):
        self.bindings = collections.defaultdict(list)
        self.bodies = collections.defaultdict(list)
        self.places = itertools.count(1)
        self.add_block(tree.body, Block("", 0, 0))

    def add_block(self, statements, block):
        """Returns the names that the statements are sure to bind."""
        names = set()
        for statement in statements:
            add = self.add_if if isinstance(statement, ast.If) else self.add_statement
            names.update(add(statement, block))
        return names

    def add_if(self, statement, block):
        self.add_statement(statement.test, block)
        start = next(self.places)
        in_body = self.add_block(statement.body, block._replace(start=start))
        in_else = self.add_block(statement.orelse, block._replace(start=next(self.places)))
        in_both = (in_body & in_else) - {"*"}
        for name in in_both:
            place = next(self.places)
            self.bindings[name].append(Binding(Value.nothing, place, block.start, start))
        return in_both

    def add_statement(self, statement, block):
        """What's inside a `try`, a `with` or a loop may not run, and so replaces nothing."""
        names, assigned = set(), assigned_values(statement)
        targets, declared = set(targets_of(statement)), set()
        for node in nodes_in_scope(statement):
            if isinstance(node, ast.AnnAssign) and not node.value:
                declared.add(node.target)
            for name, binder in self.bound_by(node, block) if node not in declared else []:
                values = self.values_of(name, binder, assigned.get(binder), block)
                place, is_sure = next(self.places), node is statement or node in targets
                start = block.start if is_sure else place
                self.bindings[name] += [Binding(value, place, start, place) for value in values]
                names.update([name] if is_sure else [])
        return names

    def bound_by(self, node, block):
        """A class's member may also be bound from outside, as by `Pump.check = other`."""
        yield from ((block.prefix + name, binder) for name, binder in names_bound_by(node))
        if isinstance(node, ast.Attribute) and not isinstance(node.ctx, ast.Load):
            if path := exact_path(node):
                yield ".".join([self.full_name(path[0], block), *path[1:]]), node

    def values_of(self, name, binder, assigned, block):
        if isinstance(binder, DEFINITIONS):
            return [self.add_body(name, binder, block)]
        if isinstance(binder, IMPORTS):
            return [Value.imported(import_of(binder))]
        if isinstance(getattr(binder, "ctx", None), ast.Del):
            return [Value.deleted]
        return self.choices_in(assigned, exact_path(binder), block)

    def choices_in(self, expression, own, block):
        """Returns each value that an expression may give to the name whose path is `own`."""
        match expression:
            case ast.Constant():
                return [Value.nothing]
            case ast.IfExp(body=one, orelse=other):
                return self.choices_in(one, own, block) + self.choices_in(other, own, block)
            case ast.Tuple() | ast.List():
                return [Value.listed(self.reads_of(item_paths(expression), block))]
            case ast.Starred(value=items):  # There may be none.
                reads = self.reads_of(item_paths(items), block)
                return [*(Value.assigned([each]) for each in reads), Value.assigned([])]

        # What's made from a name's last value in any way is taken to wrap that.
        paths = list(wrapped_paths(expression))
        if own and expression and any(exact_path(node) == own for node in ast.walk(expression)):
            paths.append(own)
        return [Value.assigned(self.reads_of(paths, block))]

    def add_body(self, name, node, block):
        is_class = isinstance(node, ast.ClassDef)
        bases = node.bases if is_class else []
        parents = [self.choices_in(base, [], block) for base in bases]
        start = next(self.places)
        self.bodies[name].append(Body(start, is_class, parents))
        if is_class:
            self.add_block(node.body, Block(name + ".", start, start))
        return Value.defined(len(self.bodies[name]) - 1)

    def reads_of(self, paths, block):
        place = next(self.places)
        return [Read(self.full_name(first, block), rest, place) for first, *rest in paths]

    def full_name(self, name, block):
        """What a class's body reads is its own, if it has bound that already."""
        earlier = self.bindings[block.prefix + name]
        return block.prefix + name if earlier and earlier[-1].place > block.scope_start else name


def targets_of(statement):
    match statement:
        case ast.Assign(targets=targets) | ast.Delete(targets=targets):
            return unpacked(targets)
        case ast.AnnAssign(target=target, value=ast.expr()):
            return [target]
    return []
