"""Reads a path, which is a name and the attributes after it, such as ["a", "b"] for `a.b`.

The three ways to read one agree on `a.b`, and differ on what's built around it:

                   exact_path   container_path   wrapped_paths
    a.b[0].c       nothing      a.b              a.b.c
    a.b.get(x)     nothing      a.b              x
    wrap(a.b, x)   nothing      nothing          a.b and x
"""
import ast


def exact_path(node):
    """Returns the path that an expression is, or nothing if it has more than names and dots."""
    match node:
        case ast.Name(id=name):
            return [name]
        case ast.Attribute(value=whole, attr=name) if path := exact_path(whole):
            return [*path, name]
    return []


def container_path(target, attributes=()):
    """Returns the path of what changes if an expression's value does, which is it or holds it."""
    match target:
        case ast.Name(id=name):
            return [name, *attributes]
        case ast.Attribute(value=whole, attr=name):
            return container_path(whole, [name, *attributes])
        # A method such as setdefault may return a part of its object.
        case ast.Subscript(value=whole) | ast.Call(func=ast.Attribute(value=whole)):
            return container_path(whole)
    return []


def wrapped_paths(expression):
    """Yields the path of each test or class that an expression may stand for."""
    match expression:
        case ast.Name(id=name):
            yield [name]
        case ast.Attribute(value=whole, attr=name):
            yield from ([*path, name] for path in wrapped_paths(whole))
        case ast.Subscript(value=generic):
            yield from wrapped_paths(generic)
        case ast.Call(args=args, keywords=keywords):
            arguments = args + [keyword.value for keyword in keywords]
            yield from (path for each in arguments for path in wrapped_paths(each))
        case ast.IfExp(body=one, orelse=other):
            yield from (*wrapped_paths(one), *wrapped_paths(other))
        case ast.Starred(value=items):
            yield from item_paths(items)


def item_paths(expression):
    """Like wrapped_paths, but for a list's items. A list that's only named gets a "*" after it."""
    match expression:
        case ast.Tuple(elts=items) | ast.List(elts=items):
            return [path for each in items for path in wrapped_paths(each)]
        case ast.IfExp(body=one, orelse=other) | ast.BinOp(left=one, right=other):
            return item_paths(one) + item_paths(other)
    return [[*path, "*"] for path in wrapped_paths(expression)]
