"""Reads a path, which is a name and the attributes after it, such as ["a", "b"] for `a.b`."""
import ast


def dotted_path(node):
    """Returns ["a", "b"] for `a.b`, and nothing for any other kind of expression."""
    match node:
        case ast.Name(id=name):
            return [name]
        case ast.Attribute(value=whole, attr=name) if path := dotted_path(whole):
            return [*path, name]
    return []


def path_to(target, attributes):
    match target:
        case ast.Name(id=name):
            return [name, *attributes]
        case ast.Attribute(value=whole, attr=name):
            return path_to(whole, [name, *attributes])
        # A method such as setdefault may return a part of its object.
        case ast.Subscript(value=whole) | ast.Call(func=ast.Attribute(value=whole)):
            return path_to(whole, [])
    return []


def paths_in(expression):
    """Yields ["a", "b"] for `a.b`, `a.b[T]`, `wrap(a.b)` or `a.b if c else None`."""
    match expression:
        case ast.Name(id=name):
            yield [name]
        case ast.Attribute(value=whole, attr=name):
            yield from ([*path, name] for path in paths_in(whole))
        case ast.Subscript(value=generic):
            yield from paths_in(generic)
        case ast.Call(args=args, keywords=keywords):
            arguments = args + [keyword.value for keyword in keywords]
            yield from (path for each in arguments for path in paths_in(each))
        case ast.IfExp(body=one, orelse=other):
            yield from (*paths_in(one), *paths_in(other))
        case ast.Starred(value=items):
            yield from items_in(items)


def items_in(expression):
    """Like paths_in, but for what's in a list. One that's only named gets the attribute "*"."""
    match expression:
        case ast.Tuple(elts=items) | ast.List(elts=items):
            return [path for each in items for path in paths_in(each)]
        case ast.IfExp(body=one, orelse=other) | ast.BinOp(left=one, right=other):
            return items_in(one) + items_in(other)
    return [[*path, "*"] for path in paths_in(expression)]
