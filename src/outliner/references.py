"""Finds the names that some code uses, and where each may come from."""
import ast
from typing import NamedTuple

from stet import Origin, Reference

from .nodes import (
    COMPREHENSIONS, FUNCTIONS, IMPORTS, UNREADABLE, import_of, is_stored, last_name, names_bound_by,
    nodes_in_scope,
)


class Scope(NamedTuple):
    locals: dict  # What each name of the surrounding functions may be, as a list of Origins.
    in_class: bool

    def origins(self, name):
        return self.locals.get(name) or [Origin.top_level(name)]

    def maybe_hiding(self, names):
        """For a lambda or a comprehension, whose names hide the outer ones in only part of it."""
        hidden = {name: [Origin.unknown, *self.origins(name)] for name in names}
        return Scope(self.locals | hidden, self.in_class)

    def inside(self, function):
        parameters = parameter_names(function)
        own = {name: [Origin.parameter(name)] for name in parameters}
        decorators = [getattr(decorator, "id", None) for decorator in function.decorator_list]
        if self.in_class and parameters and "staticmethod" not in decorators:
            # A class that's inside a function has no definition of its own.
            own[parameters[0]] = [Origin.unknown if self.locals else Origin.own_class]

        nodes = [node for statement in function.body for node in nodes_in_scope(statement)]
        for node in nodes:
            for name, binder in names_bound_by(node):
                is_import = isinstance(binder, IMPORTS)
                origin = Origin.imported(import_of(binder)) if is_import else Origin.unknown
                if origin not in own.setdefault(name, []):
                    own[name].append(origin)
        for node in nodes:
            if isinstance(node, ast.Global):
                for name in node.names:
                    imports = [origin for origin in own.get(name, []) if origin != Origin.unknown]
                    own[name] = [Origin.top_level(name), *imports]
            elif isinstance(node, ast.Nonlocal):
                own |= {name: self.origins(name) + own.get(name, []) for name in node.names}
        return Scope(self.locals | own, in_class=False)


def parameter_names(function):
    args = function.args
    parameters = [*args.posonlyargs, *args.args, args.vararg, *args.kwonlyargs, args.kwarg]
    return [parameter.arg for parameter in parameters if parameter]


def references_in(nodes, *, in_class, reads_only=False):
    """With `in_class`, the nodes are in a class's body. `reads_only` leaves out what they set."""
    found = {}
    pending = [(node, Scope({}, in_class)) for node in nodes]
    while pending:
        node, scope = pending.pop()
        attributes = ()
        while isinstance(node, ast.Attribute):
            node, attributes = node.value, (node.attr, *attributes)
        if not (reads_only and is_stored(node)):
            found |= dict.fromkeys(references_at(node, attributes, scope))
        pending += children_with_scopes(node, scope)
    return [each for each in found if each.attributes or each.origin != Origin.unknown]


def references_at(node, attributes, scope):
    match node:
        case ast.Name(id=name):
            yield from (Reference(origin, attributes) for origin in scope.origins(name))
            if scope.in_class:
                yield Reference(Origin.class_body, (name, *attributes))
        case ast.Import() | ast.ImportFrom() if scope.in_class:
            for _, single in names_bound_by(node):
                yield Reference(Origin.imported(import_of(single)), ())
        case ast.arg(arg=name):  # A fixture runs even if the test's body never uses it.
            yield Reference(Origin.parameter(name), ())
        case ast.Call(func=ast.Name(id="super")):
            yield Reference(Origin.base_class, attributes)
        case _ if attributes:
            yield Reference(Origin.unknown, attributes)


def children_with_scopes(node, scope):
    inner = scope
    if isinstance(node, FUNCTIONS):
        inner = scope.inside(node)
    elif isinstance(node, ast.ClassDef):
        inner = Scope(scope.locals, in_class=True)
    elif isinstance(node, ast.Lambda):
        scope = scope.maybe_hiding(parameter_names(node))
    elif isinstance(node, COMPREHENSIONS):
        targets = [part for each in node.generators for part in ast.walk(each.target)]
        scope = scope.maybe_hiding(part.id for part in targets if isinstance(part, ast.Name))

    # Only a definition's body is in its scope. Its decorators, defaults and bases are outside.
    for child in ast.iter_child_nodes(node):
        yield child, inner if isinstance(child, ast.stmt) else scope
    if annotation := getattr(node, "annotation", None) or getattr(node, "returns", None):
        yield from ((quoted, scope) for quoted in quoted_types_in(annotation))


def quoted_types_in(annotation):
    """Parses the strings that stand for types, such as the one in `list["Dose"]`."""
    match annotation:
        case ast.Constant(value=str(text)):
            try:
                parts = [ast.parse(text.strip(), mode="eval").body]
            except UNREADABLE:
                return  # An annotation may be prose.
            yield from parts
        case ast.Subscript(value=generic, slice=inner) if last_name(generic, {}) != "Literal":
            has_remarks = last_name(generic, {}) == "Annotated" and isinstance(inner, ast.Tuple)
            parts = inner.elts[:1] if has_remarks else [inner]
        case ast.Tuple() | ast.List() | ast.BinOp():
            parts = ast.iter_child_nodes(annotation)
        case _:
            return
    for part in parts:
        yield from quoted_types_in(part)
