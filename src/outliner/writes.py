"""Finds the statements that set or change each name, which make up its copy in a review."""
import ast
import copy
from typing import NamedTuple

from stet import Kind

from .nodes import (
    COMPREHENSIONS, FUNCTIONS, IMPORTS, callee_of, is_stored, last_name, names_bound_by,
    nodes_in_scope,
)
from .paths import container_path

MUTABLE_LITERALS = (ast.List, ast.Set, ast.Dict, *COMPREHENSIONS)
HEADER = ".<class>"
MEMBERS = ".<members>"


class Write(NamedTuple):
    """Something that sets or changes a name."""

    statement: ast.stmt  # What the name's copy has for it.
    node: ast.AST  # The part of the source that does so, such as a `def` or an assignment's target.


def writes_in(scope, prefix):
    """Maps each dotted name to its writes.

    An imported name gets just its own parts of a statement. Any other gets all of it but the
    imports. So either way, a definition under an `if` includes that condition.
    """
    writes = {}
    for statement in scope.body:
        parts = dict(parts_of(statement))
        imports = [part for part in parts if isinstance(part, IMPORTS)]
        imported = {name for part in imports for name, _ in names_bound_by(part)}
        rest = without_imports(statement)
        for part, node in ((part, node) for part in parts for node in nodes_in_scope(part)):
            changed = [(name, node) for name in names_changed_by(node, writes, prefix)]
            for name, writer in [*names_bound_by(node), *changed, *names_passed_by(node)]:
                copied = parts[part] if name in imported else rest
                writes.setdefault(prefix + name, []).append(Write(copied, writer))
            if isinstance(node, ast.ClassDef):
                for member, own in members_of(node, prefix).items():
                    placed = {it: in_place_of(part, parts[part], it) for it in statements_of(own)}
                    for name, (inner, writer) in with_outer_changes(member, own, writes):
                        writes.setdefault(name, []).append(Write(placed[inner], writer))
    return writes


def statements_of(writes):
    return list(dict.fromkeys(write.statement for write in writes))


def with_only_constants_passed(writes):
    """A call that's given a function, a class or an import doesn't count as changing it."""
    for name, own in writes.items():
        if others := [write for write in own if not is_passed(write.node)]:
            if is_constant(kind_of(name, others), others):
                # A statement that also sets the name keeps its position.
                copied = set(statements_of(others))
                yield name, [
                    each for each in own if not (is_passed(each.node) and each.statement in copied)
                ]
            else:
                yield name, others


def with_outer_changes(member, own, outer_writes):
    """Yields a member's writes, each under its name and any name of the module's that it changes.

    A class's body may do that by `RATES["a"] = 1`, or by `fill(RATES)` if it has no RATES itself.
    """
    bare_name, is_hidden = member.rpartition(".")[2], False
    for write in own:
        outer = []
        if is_passed(write.node) and bare_name in outer_writes and not is_hidden:
            outer = [bare_name]
        elif (path := path_changed_by(write.node)) and path[0] in outer_writes:
            outer = list(names_changed_by(write.node, outer_writes, ""))
        yield from ((name, write) for name in [member, *outer])
        is_hidden = is_hidden or always_replaces(bare_name, write)


def members_of(class_, prefix):
    header = copy.copy(class_)
    header.body = [ast.Pass()]
    name = prefix + class_.name
    members = {name + HEADER: [Write(header, header)]}
    variables = [each for each in class_.body if any(map(is_stored, nodes_in_scope(each)))]
    if has_auto(callees_in(variables)):
        numbered = copy.copy(class_)
        numbered.body = variables
        members[name + MEMBERS] = [Write(numbered, header)]
    return members | writes_in(class_, name + ".")


def in_place_of(part, alone, member):
    """Puts a member under the conditions that parts_of found above its class."""
    if alone is part:
        return member
    if alone.orelse:
        return ast.If(alone.test, alone.body, [in_place_of(part, alone.orelse[0], member)])
    return ast.If(alone.test, [in_place_of(part, alone.body[0], member)], [])


def parts_of(statement):
    """Splits an `if` into its conditions and statements, and an import into one for each name.

    Yields each part with a copy of the statement that has only that part and the conditions above
    it. A `try` stays whole, since the order of its imports can matter.
    """
    if isinstance(statement, ast.If):
        condition, nothing = statement.test, [ast.Pass()]
        yield condition, ast.If(condition, nothing, [])
        for inner in statement.body:
            for part, alone in parts_of(inner):
                yield part, ast.If(condition, [alone], [])
        for inner in statement.orelse:
            for part, alone in parts_of(inner):
                yield part, ast.If(condition, nothing, [alone])
    elif isinstance(statement, IMPORTS):
        yield from ((single, single) for _, single in names_bound_by(statement))
    else:
        yield statement, statement


def without_imports(statement):
    """Leaves out the imports that parts_of splits off. Returns None if that's all there is."""
    if not isinstance(statement, ast.If):
        return None if isinstance(statement, IMPORTS) else statement
    body = [kept for inner in statement.body if (kept := without_imports(inner))]
    orelse = [kept for inner in statement.orelse if (kept := without_imports(inner))]
    if body or orelse or any(is_stored(node) for node in ast.walk(statement.test)):
        return ast.If(statement.test, body or [ast.Pass()], orelse)
    return None


def names_changed_by(node, writes, prefix):
    """Yields what a node changes, apart from the names that it binds."""
    if path := path_changed_by(node):
        # This is the x of a change to `x.a`, and x.a too if x is a class.
        name, *attributes = path
        yield name
        while attributes and prefix + name + HEADER in writes:
            name += "." + attributes.pop(0)
            yield name
    elif isinstance(node, ast.Name) and is_stored(node) and prefix + node.id + HEADER in writes:
        yield node.id + HEADER  # `Pump = wrap(Pump)` does what a decorator would.
    elif isinstance(node, FUNCTIONS):
        for name in registered_with(node):
            if any(isinstance(write.node, FUNCTIONS) for write in writes.get(prefix + name, [])):
                yield name


def names_passed_by(node):
    """Yields each bare name that's an argument in a statement such as `register(LIMITS, 2)`."""
    match node:
        case ast.Expr(value=ast.Call(args=args, keywords=keywords)):
            arguments = args + [keyword.value for keyword in keywords if keyword.arg]
            yield from ((each.id, each) for each in arguments if isinstance(each, ast.Name))


def is_passed(node):
    """Only names_passed_by gives a write whose node reads its name."""
    return isinstance(node, ast.Name) and isinstance(node.ctx, ast.Load)


def registered_with(function):
    """Yields the f of each `@f.register`, which adds a body to a `singledispatch` function."""
    for decorator in function.decorator_list:
        match callee_of(decorator):
            case ast.Attribute(value=ast.Name(id=name), attr="register"):
                yield name


def path_changed_by(node):
    """Returns ["x", "a"] for `x.a = 1`, `x.a[0].b = 1` or the statement `x.a.update(...)`."""
    match node:
        case (
            (ast.Attribute(ctx=ast.Store() | ast.Del()) as target)
            | ast.Subscript(value=target, ctx=ast.Store() | ast.Del())
            | ast.Expr(value=ast.Call(func=ast.Attribute(value=target)))
        ):
            return container_path(target)
        case ast.AugAssign(target=ast.Name(id=name)) if isinstance(node.value, MUTABLE_LITERALS):
            return [name]  # `x += [1]` changes the list itself.
    return []


def path_assigned_by(node):
    """Like path_changed_by, but leaves out calls."""
    return [] if isinstance(node, ast.Expr) else path_changed_by(node)


def always_replaces(name, write):
    """Whether a name is sure to lose what it held, unlike in `T = T or {}` or under an `if`."""
    match write.statement:
        case ast.Assign(value=value) | ast.AnnAssign(value=ast.expr() as value):
            reads = {node.id for node in ast.walk(value) if isinstance(node, ast.Name)}
            return isinstance(write.node, ast.Name) and name not in reads
    return any(bound == name for bound, _ in names_bound_by(write.statement))


def kind_of(name, writes):
    if name.endswith((HEADER, MEMBERS)):
        return Kind.header
    for types, kind in (ast.ClassDef, Kind.class_), (FUNCTIONS, Kind.function):
        if any(isinstance(write.node, types) for write in writes):
            return kind
    # In a class, an import makes a variable, which refers to what was imported.
    is_import = "." not in name and all(isinstance(write.node, IMPORTS) for write in writes)
    return Kind.imported if is_import else Kind.variable


def is_constant(kind, writes):
    assignments = [whole for whole, node in writes if type(node) is ast.Name and is_stored(node)]
    if kind == Kind.function:  # One that only has a fallback, as under `except`, is no constant.
        return any(isinstance(each, (ast.Assign, ast.AnnAssign)) for each in assignments)
    if kind == Kind.class_:
        return bool(assignments)
    return kind == Kind.variable and not is_called_module(writes)


def is_called_module(writes):
    return {type(write.node) for write in writes} == {ast.Import, ast.Expr}


def callees_in(expressions):
    nodes = (node for expression in expressions for node in ast.walk(expression))
    return [node.func for node in nodes if isinstance(node, ast.Call)]


def has_auto(callees):
    return any(last_name(callee, {}) == "auto" for callee in callees)
