"""Puts together the definition of each name."""
import ast
import itertools

from stet import Definition, Kind

from .flow import Flow
from .module import Module, reference_to
from .nodes import IMPORTS, import_of, strings_among
from .pytest_facts import fixture_aliases, pytest_facts
from .references import references_in
from .writes import (
    MEMBERS, callees_in, has_auto, is_constant, kind_of, statements_of, with_only_constants_passed,
    writes_in,
)


def definitions_in(tree):
    """Yields the definitions of a module, and of the classes in it."""
    aliases = dict(fixture_aliases(tree))
    module = Module(dict(with_only_constants_passed(writes_in(tree, ""))))
    flow = Flow(tree)
    for name, writes in module.writes.items():
        statements = statements_of(writes)
        nodes = [write.node for write in writes]
        logic = module.copy_of(name, writes)
        bases = [base for node in nodes for base in bases_of(node)]
        callees = callees_in([*bases, *module.values_in(writes)])
        kind = kind_of(name, writes)
        # An import doesn't depend on a flag that's set beside it in a `try`.
        reads_only = kind == Kind.imported or name.endswith(MEMBERS)
        found = (
            module.references_in(each, in_class="." in name, reads_only=reads_only)
            for each in statements
        )
        implied = [*numbering_class(name, callees), *module.members_read_for(name)]
        references = dict.fromkeys(itertools.chain(*found, implied))
        yield Definition(
            name,
            kind,
            logic,
            is_constant=is_constant(kind, writes),
            references=list(references),
            bases=references_in(bases, in_class=False),
            makers=references_in(callees, in_class=False),
            imports=[import_of(node) for node in nodes if isinstance(node, IMPORTS)],
            assigned=list(dict.fromkeys(module.assigned_through(name))),
            pytest=pytest_facts(module, name, kind, logic, aliases),
            bindings=flow.bindings[name],
            bodies=flow.bodies[name],
            exports=exports_in(statements) if name == "__all__" else None,
        )
    for name, logic in module.precedences():
        yield Definition(f"{name} or *", Kind.precedence, logic)


def exports_in(statements):
    match statements:
        case [ast.Assign(value=value) | ast.AnnAssign(value=value)]:
            if isinstance(value, (ast.List, ast.Tuple)):
                names = strings_among(value.elts)
                return names if len(names) == len(value.elts) else None
    return None


def bases_of(node):
    """A metaclass counts as a base, since a class gets members from it too."""
    if not isinstance(node, ast.ClassDef):
        return []
    return node.bases + [keyword.value for keyword in node.keywords if keyword.arg == "metaclass"]


def numbering_class(name, callees):
    """An enum's `auto()` is made from the members above it, and so refers to the whole class."""
    if "." in name and has_auto(callees):
        yield reference_to(*name.split(".")[:-1])
