"""Finds the statements that set or change each name, which make up its copy in a review."""
import ast
import copy

from stet import Kind

from .nodes import (
    COMPREHENSIONS, FUNCTIONS, IMPORTS, callee_of, is_stored, last_name, names_bound_by,
    nodes_in_scope,
)
from .paths import path_to

MUTABLE_LITERALS = (ast.List, ast.Set, ast.Dict, *COMPREHENSIONS)
HEADER = ".<class>"
MEMBERS = ".<members>"


def bindings_in(scope, prefix):
    """Maps each dotted name to the statements that bind it, each with the node in it that does so.

    An imported name gets just its own parts of a statement. Any other gets all of it but the
    imports. So either way, a definition under an `if` includes that condition.
    """
    bindings = {}
    for statement in scope.body:
        parts = dict(parts_of(statement))
        imports = [part for part in parts if isinstance(part, IMPORTS)]
        imported = {name for part in imports for name, _ in names_bound_by(part)}
        rest = without_imports(statement)
        for part, node in ((part, node) for part in parts for node in nodes_in_scope(part)):
            changed = [(name, node) for name in names_changed_by(node, bindings, prefix)]
            for name, binder in [*names_bound_by(node), *changed, *names_passed_by(node)]:
                copied = parts[part] if name in imported else rest
                bindings.setdefault(prefix + name, []).append((copied, binder))
            if isinstance(node, ast.ClassDef):
                for name, members in members_of(node, prefix).items():
                    placed = {each: in_place_of(part, parts[part], each) for each, _ in members}
                    for each, member, binder in with_outer_changes(name, members, bindings):
                        bindings.setdefault(each, []).append((placed[member], binder))
    return bindings


def with_only_constants_passed(bindings):
    """A call that's given a function, a class or an import doesn't count as changing it."""
    for name, found in bindings.items():
        if others := [(statement, node) for statement, node in found if not is_passed(node)]:
            kind = kind_of(name, [node for _, node in others])
            if is_constant(kind, others):
                copied = dict(others)  # A statement that also sets the name keeps its place.
                yield name, [it for it in found if not (is_passed(it[1]) and it[0] in copied)]
            else:
                yield name, others


def with_outer_changes(name, members, bindings):
    """Yields a member's bindings, each under its name and any name of the module's that it changes.

    A class's body may do that by `RATES["a"] = 1`, or by `fill(RATES)` if it has no RATES itself.
    """
    own, is_hidden = name.rpartition(".")[2], False
    for member, binder in members:
        outer = []
        if is_passed(binder) and own in bindings and not is_hidden:
            outer = [own]
        elif (path := path_changed_by(binder)) and path[0] in bindings:
            outer = list(names_changed_by(binder, bindings, ""))
        yield from ((each, member, binder) for each in [name, *outer])
        is_hidden = is_hidden or always_replaces(own, member, binder)


def members_of(class_, prefix):
    header = copy.copy(class_)
    header.body = [ast.Pass()]
    name = prefix + class_.name
    members = {name + HEADER: [(header, header)]}
    variables = [each for each in class_.body if any(map(is_stored, nodes_in_scope(each)))]
    if has_auto(callees_in(variables)):
        numbered = copy.copy(class_)
        numbered.body = variables
        members[name + MEMBERS] = [(numbered, header)]
    return members | bindings_in(class_, name + ".")


def in_place_of(part, alone, member):
    """Puts a member under the conditions that parts_of found above its class."""
    if alone is part:
        return member
    if alone.orelse:
        return ast.If(alone.test, alone.body, [in_place_of(part, alone.orelse[0], member)])
    return ast.If(alone.test, [in_place_of(part, alone.body[0], member)], [])


def parts_of(statement):
    """Splits an `if` into its conditions and statements, and an import into one for each name.

    Yields each part with a copy of the statement that has only that part and the conditions above
    it. A `try` stays whole, since the order of its imports can matter.
    """
    if isinstance(statement, ast.If):
        condition, nothing = statement.test, [ast.Pass()]
        yield condition, ast.If(condition, nothing, [])
        for inner in statement.body:
            for part, alone in parts_of(inner):
                yield part, ast.If(condition, [alone], [])
        for inner in statement.orelse:
            for part, alone in parts_of(inner):
                yield part, ast.If(condition, nothing, [alone])
    elif isinstance(statement, IMPORTS):
        yield from ((single, single) for _, single in names_bound_by(statement))
    else:
        yield statement, statement


def without_imports(statement):
    """Leaves out the imports that parts_of splits off. Returns None if that's all there is."""
    if not isinstance(statement, ast.If):
        return None if isinstance(statement, IMPORTS) else statement
    body = [kept for inner in statement.body if (kept := without_imports(inner))]
    orelse = [kept for inner in statement.orelse if (kept := without_imports(inner))]
    if body or orelse or any(is_stored(node) for node in ast.walk(statement.test)):
        return ast.If(statement.test, body or [ast.Pass()], orelse)
    return None


def names_changed_by(node, bindings, prefix):
    """Yields what a node changes, apart from the names that it binds."""
    if path := path_changed_by(node):
        # This is the x of a change to `x.a`, and x.a too if x is a class.
        name, *attributes = path
        yield name
        while attributes and prefix + name + HEADER in bindings:
            name += "." + attributes.pop(0)
            yield name
    elif isinstance(node, ast.Name) and is_stored(node) and prefix + node.id + HEADER in bindings:
        yield node.id + HEADER  # `Pump = wrap(Pump)` does what a decorator would.
    elif isinstance(node, FUNCTIONS):
        for name in registered_with(node):
            if any(isinstance(binder, FUNCTIONS) for _, binder in bindings.get(prefix + name, [])):
                yield name


def names_passed_by(node):
    """Yields each bare name that's an argument in a statement such as `register(LIMITS, 2)`."""
    match node:
        case ast.Expr(value=ast.Call(args=args, keywords=keywords)):
            arguments = args + [keyword.value for keyword in keywords if keyword.arg]
            yield from ((each.id, each) for each in arguments if isinstance(each, ast.Name))


def is_passed(binder):
    """Only names_passed_by gives a binder that reads its name."""
    return isinstance(binder, ast.Name) and isinstance(binder.ctx, ast.Load)


def registered_with(function):
    """Yields the f of each `@f.register`, which adds a body to a `singledispatch` function."""
    for decorator in function.decorator_list:
        match callee_of(decorator):
            case ast.Attribute(value=ast.Name(id=name), attr="register"):
                yield name


def path_changed_by(node):
    """Returns ["x", "a"] for `x.a = 1`, `x.a[0].b = 1` or the statement `x.a.update(...)`."""
    match node:
        case (
            (ast.Attribute(ctx=ast.Store() | ast.Del()) as target)
            | ast.Subscript(value=target, ctx=ast.Store() | ast.Del())
            | ast.Expr(value=ast.Call(func=ast.Attribute(value=target)))
        ):
            return path_to(target, [])
        case ast.AugAssign(target=ast.Name(id=name)) if isinstance(node.value, MUTABLE_LITERALS):
            return [name]  # `x += [1]` changes the list itself.
    return []


def path_assigned_by(node):
    """Like path_changed_by, but leaves out calls."""
    return [] if isinstance(node, ast.Expr) else path_changed_by(node)


def always_replaces(name, statement, binder):
    """Whether a name is sure to lose what it held, unlike in `T = T or {}` or under an `if`."""
    match statement:
        case ast.Assign(value=value) | ast.AnnAssign(value=ast.expr() as value):
            reads = {node.id for node in ast.walk(value) if isinstance(node, ast.Name)}
            return isinstance(binder, ast.Name) and name not in reads
    return any(bound == name for bound, _ in names_bound_by(statement))


def kind_of(name, nodes):
    if name.endswith((HEADER, MEMBERS)):
        return Kind.header
    for types, kind in (ast.ClassDef, Kind.class_), (FUNCTIONS, Kind.function):
        if any(isinstance(node, types) for node in nodes):
            return kind
    # In a class, an import makes a variable, which refers to what was imported.
    is_import = "." not in name and all(isinstance(node, IMPORTS) for node in nodes)
    return Kind.imported if is_import else Kind.variable


def is_constant(kind, bindings):
    assignments = [each for each, node in bindings if type(node) is ast.Name and is_stored(node)]
    if kind == Kind.function:  # One that only has a fallback, as under `except`, is no constant.
        return any(isinstance(each, (ast.Assign, ast.AnnAssign)) for each in assignments)
    if kind == Kind.class_:
        return bool(assignments)
    return kind == Kind.variable and not is_called_module(node for _, node in bindings)


def is_called_module(nodes):
    return {type(node) for node in nodes} == {ast.Import, ast.Expr}


def callees_in(expressions):
    nodes = (node for expression in expressions for node in ast.walk(expression))
    return [node.func for node in nodes if isinstance(node, ast.Call)]


def has_auto(callees):
    return any(last_name(callee, {}) == "auto" for callee in callees)
