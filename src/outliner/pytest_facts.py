"""Reads what a definition tells pytest about fixtures and plugins."""
import ast

from stet import Kind, Pytest

from .nodes import FUNCTIONS, callee_of, is_stored, last_name, nodes_in_scope, strings_among


def pytest_facts(module, name, kind, logic, aliases):
    writes, declared, requested = module.writes[name], [], []
    if aliases or "fixture" in logic:  # Searching all the other definitions would be slow.
        for call in (node for node in module.own_nodes(name) if isinstance(node, ast.Call)):
            callee = last_name(call.func, aliases)
            if callee in ("usefixtures", "getfixturevalue"):
                requested += strings_among(ast.walk(call))
            elif "fixture" in callee and kind != Kind.class_:
                declared += strings_among(arg.value for arg in call.keywords if arg.arg == "name")

    listed = strings_among(module.own_nodes(name)) if name == "pytest_plugins" else []
    plugins = [path.split(".") for text in listed for path in text.split(",")]
    may_be_unnamed = not declared and may_be_fixture(kind, writes, module.own_nodes(name))
    return Pytest(is_fixture(writes, aliases), declared, may_be_unnamed, requested, plugins)


def is_fixture(writes, aliases):
    functions = [write.node for write in writes if isinstance(write.node, FUNCTIONS)]
    decorators = [callee_of(each) for function in functions for each in function.decorator_list]
    return any(last_name(each, aliases) == "fixture" for each in decorators)


def may_be_fixture(kind, writes, nodes):
    if kind == Kind.variable:
        return any(isinstance(node, ast.Name) and not is_stored(node) for node in nodes)
    return kind == Kind.function and any(
        not isinstance(write.node, FUNCTIONS) or write.node.decorator_list for write in writes
    )


def fixture_aliases(tree):
    """Yields pairs such as ("given", "fixture"), for `from pytest import fixture as given`."""
    for node in nodes_in_scope(tree):
        match node:
            case (
                ast.alias(asname=str(alias), name=name)
                | ast.Assign(targets=[ast.Name(id=alias)], value=ast.Attribute(attr=name))
            ) if "fixture" in name:
                yield alias, name
