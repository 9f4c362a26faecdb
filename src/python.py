"""The Python side of python.stet. The source is only parsed, and never run."""
import ast
import bisect
import copy
import functools
import importlib.util
import itertools
import sys
import warnings
from xml.parsers import expat

from stet import Case, Definition, Element, Kind, Malformed, Origin, Outline, Pytest, Reference

from outliner.comments import comments_in, possible_comments
from outliner.flow import Flow
from outliner.logic import logic_of, remove_formatting, sort_imports
from outliner.nodes import (
    COMPREHENSIONS, DEFINITIONS, FUNCTIONS, IMPORTS, UNREADABLE, assigned_values, callee_of,
    import_of, is_stored, last_name, names_bound_by, nodes_in_scope, strings_among,
)
from outliner.paths import path_to
from outliner.pytest_facts import fixture_aliases, pytest_facts
from outliner.references import references_in

MUTABLE_LITERALS = (ast.List, ast.Set, ast.Dict, *COMPREHENSIONS)
HEADER = ".<class>"
MEMBERS = ".<members>"

TOO_DEEP = (RecursionError, MemoryError)  # The parser raises MemoryError when its stack is full.

# The parser warns of things such as unknown escapes, which are no concern of a review's.
warnings.simplefilter("ignore")

# Each elif is a level of the tree, and the usual limit is reached after a few hundred.
sys.setrecursionlimit(5000)

# A copy has each number in decimal, however long it is.
sys.set_int_max_str_digits(0)


def outline(source):
    try:
        text = importlib.util.decode_source(source)
        tree = ast.parse(text)
        comments = list(comments_in(text, tree)) if any(possible_comments(source)) else []
        remove_formatting(tree)
        sort_imports(tree)
        return Outline(comments, list(definitions_in(tree)), None)
    except (*UNREADABLE, *TOO_DEEP) as error:
        return Outline(list(possible_comments(source)), [], describe(error))


def describe(error):
    if isinstance(error, SyntaxError):
        return f"line {error.lineno}: {error.msg}" if error.lineno else error.msg
    if isinstance(error, TOO_DEEP):
        return "the code is nested too deeply"
    return str(error)


# Definitions


def definitions_in(tree):
    """Yields the definitions of a module, and of the classes in it."""
    aliases = dict(fixture_aliases(tree))
    module = Module(dict(with_only_constants_passed(bindings_in(tree, ""))))
    flow = Flow(tree)
    for name, bindings in module.bindings.items():
        statements = dict.fromkeys(statement for statement, _ in bindings)
        nodes = [node for _, node in bindings]
        logic = module.logic_of(name, bindings)
        bases = [base for node in nodes for base in bases_of(node)]
        callees = callees_in([*bases, *module.values_in(bindings)])
        kind = kind_of(name, nodes)
        # An import doesn't depend on a flag that's set beside it in a `try`.
        reads_only = kind == Kind.imported or name.endswith(MEMBERS)
        found = (module.references_in(each, "." in name, reads_only) for each in statements)
        implied = [*numbering_class(name, callees), *module.members_read_for(name)]
        references = dict.fromkeys(itertools.chain(*found, implied))
        yield Definition(
            name,
            kind,
            is_constant=is_constant(kind, bindings),
            logic=logic,
            references=list(references),
            bases=references_in(bases, in_class=False),
            makers=references_in(callees, in_class=False),
            imports=[import_of(node) for node in nodes if isinstance(node, IMPORTS)],
            assigned=list(dict.fromkeys(module.assigned_through(name))),
            pytest=pytest_facts(module, name, kind, logic, aliases),
            bindings=flow.bindings[name],
            bodies=flow.bodies[name],
            exports=exports_in(list(statements)) if name == "__all__" else None,
        )
    yield from module.precedences()


def exports_in(statements):
    match statements:
        case [ast.Assign(value=value) | ast.AnnAssign(value=value)]:
            if isinstance(value, (ast.List, ast.Tuple)):
                names = strings_among(value.elts)
                return names if len(names) == len(value.elts) else None
    return None


def bases_of(node):
    """A metaclass counts as a base, since a class gets members from it too."""
    if not isinstance(node, ast.ClassDef):
        return []
    return node.bases + [keyword.value for keyword in node.keywords if keyword.arg == "metaclass"]


def callees_in(expressions):
    nodes = (node for expression in expressions for node in ast.walk(expression))
    return [node.func for node in nodes if isinstance(node, ast.Call)]


def numbering_class(name, callees):
    """An enum's `auto()` is made from the members above it, and so refers to the whole class."""
    if "." in name and has_auto(callees):
        yield reference_to(*name.split(".")[:-1])


def has_auto(callees):
    return any(last_name(callee, {}) == "auto" for callee in callees)


def reference_to(outermost, *attributes):
    return Reference(Origin.top_level(outermost), attributes)


def kind_of(name, nodes):
    if name.endswith((HEADER, MEMBERS)):
        return Kind.header
    for types, kind in (ast.ClassDef, Kind.class_), (FUNCTIONS, Kind.function):
        if any(isinstance(node, types) for node in nodes):
            return kind
    # In a class, an import makes a variable, which refers to what was imported.
    is_import = "." not in name and all(isinstance(node, IMPORTS) for node in nodes)
    return Kind.imported if is_import else Kind.variable


def is_constant(kind, bindings):
    assignments = [each for each, node in bindings if type(node) is ast.Name and is_stored(node)]
    if kind == Kind.function:  # One that only has a fallback, as under `except`, is no constant.
        return any(isinstance(each, (ast.Assign, ast.AnnAssign)) for each in assignments)
    if kind == Kind.class_:
        return bool(assignments)
    return kind == Kind.variable and not is_called_module(node for _, node in bindings)


def is_called_module(nodes):
    return {type(node) for node in nodes} == {ast.Import, ast.Expr}


def bindings_in(scope, prefix):
    """Maps each dotted name to the statements that bind it, each with the node in it that does so.

    An imported name gets just its own parts of a statement. Any other gets all of it but the
    imports. So either way, a definition under an `if` includes that condition.
    """
    bindings = {}
    for statement in scope.body:
        parts = dict(parts_of(statement))
        imports = [part for part in parts if isinstance(part, IMPORTS)]
        imported = {name for part in imports for name, _ in names_bound_by(part)}
        rest = without_imports(statement)
        for part, node in ((part, node) for part in parts for node in nodes_in_scope(part)):
            changed = [(name, node) for name in names_changed_by(node, bindings, prefix)]
            for name, binder in [*names_bound_by(node), *changed, *names_passed_by(node)]:
                copied = parts[part] if name in imported else rest
                bindings.setdefault(prefix + name, []).append((copied, binder))
            if isinstance(node, ast.ClassDef):
                for name, members in members_of(node, prefix).items():
                    placed = {each: in_place_of(part, parts[part], each) for each, _ in members}
                    for each, member, binder in with_outer_changes(name, members, bindings):
                        bindings.setdefault(each, []).append((placed[member], binder))
    return bindings


def with_only_constants_passed(bindings):
    """A call that's given a function, a class or an import doesn't count as changing it."""
    for name, found in bindings.items():
        if others := [(statement, node) for statement, node in found if not is_passed(node)]:
            kind = kind_of(name, [node for _, node in others])
            if is_constant(kind, others):
                copied = dict(others)  # A statement that also sets the name keeps its place.
                yield name, [it for it in found if not (is_passed(it[1]) and it[0] in copied)]
            else:
                yield name, others


def with_outer_changes(name, members, bindings):
    """Yields a member's bindings, each under its name and any name of the module's that it changes.

    A class's body may do that by `RATES["a"] = 1`, or by `fill(RATES)` if it has no RATES itself.
    """
    own, is_hidden = name.rpartition(".")[2], False
    for member, binder in members:
        outer = []
        if is_passed(binder) and own in bindings and not is_hidden:
            outer = [own]
        elif (path := path_changed_by(binder)) and path[0] in bindings:
            outer = list(names_changed_by(binder, bindings, ""))
        yield from ((each, member, binder) for each in [name, *outer])
        is_hidden = is_hidden or always_replaces(own, member, binder)


def members_of(class_, prefix):
    header = copy.copy(class_)
    header.body = [ast.Pass()]
    name = prefix + class_.name
    members = {name + HEADER: [(header, header)]}
    variables = [each for each in class_.body if any(map(is_stored, nodes_in_scope(each)))]
    if has_auto(callees_in(variables)):
        numbered = copy.copy(class_)
        numbered.body = variables
        members[name + MEMBERS] = [(numbered, header)]
    return members | bindings_in(class_, name + ".")


def in_place_of(part, alone, member):
    """Puts a member under the conditions that parts_of found above its class."""
    if alone is part:
        return member
    if alone.orelse:
        return ast.If(alone.test, alone.body, [in_place_of(part, alone.orelse[0], member)])
    return ast.If(alone.test, [in_place_of(part, alone.body[0], member)], [])


def parts_of(statement):
    """Splits an `if` into its conditions and statements, and an import into one for each name.

    Yields each part with a copy of the statement that has only that part and the conditions above
    it. A `try` stays whole, since the order of its imports can matter.
    """
    if isinstance(statement, ast.If):
        condition, nothing = statement.test, [ast.Pass()]
        yield condition, ast.If(condition, nothing, [])
        for inner in statement.body:
            for part, alone in parts_of(inner):
                yield part, ast.If(condition, [alone], [])
        for inner in statement.orelse:
            for part, alone in parts_of(inner):
                yield part, ast.If(condition, nothing, [alone])
    elif isinstance(statement, IMPORTS):
        yield from ((single, single) for _, single in names_bound_by(statement))
    else:
        yield statement, statement


def without_imports(statement):
    """Leaves out the imports that parts_of splits off. Returns None if that's all there is."""
    if not isinstance(statement, ast.If):
        return None if isinstance(statement, IMPORTS) else statement
    body = [kept for inner in statement.body if (kept := without_imports(inner))]
    orelse = [kept for inner in statement.orelse if (kept := without_imports(inner))]
    if body or orelse or any(is_stored(node) for node in ast.walk(statement.test)):
        return ast.If(statement.test, body or [ast.Pass()], orelse)
    return None


def names_changed_by(node, bindings, prefix):
    """Yields what a node changes, apart from the names that it binds."""
    if path := path_changed_by(node):
        # This is the x of a change to `x.a`, and x.a too if x is a class.
        name, *attributes = path
        yield name
        while attributes and prefix + name + HEADER in bindings:
            name += "." + attributes.pop(0)
            yield name
    elif isinstance(node, ast.Name) and is_stored(node) and prefix + node.id + HEADER in bindings:
        yield node.id + HEADER  # `Pump = wrap(Pump)` does what a decorator would.
    elif isinstance(node, FUNCTIONS):
        for name in registered_with(node):
            if any(isinstance(binder, FUNCTIONS) for _, binder in bindings.get(prefix + name, [])):
                yield name


def names_passed_by(node):
    """Yields each bare name that's an argument in a statement such as `register(LIMITS, 2)`."""
    match node:
        case ast.Expr(value=ast.Call(args=args, keywords=keywords)):
            arguments = args + [keyword.value for keyword in keywords if keyword.arg]
            yield from ((each.id, each) for each in arguments if isinstance(each, ast.Name))


def is_passed(binder):
    """Only names_passed_by gives a binder that reads its name."""
    return isinstance(binder, ast.Name) and isinstance(binder.ctx, ast.Load)


def registered_with(function):
    """Yields the f of each `@f.register`, which adds a body to a `singledispatch` function."""
    for decorator in function.decorator_list:
        match callee_of(decorator):
            case ast.Attribute(value=ast.Name(id=name), attr="register"):
                yield name


def path_changed_by(node):
    """Returns ["x", "a"] for `x.a = 1`, `x.a[0].b = 1` or the statement `x.a.update(...)`."""
    match node:
        case (
            (ast.Attribute(ctx=ast.Store() | ast.Del()) as target)
            | ast.Subscript(value=target, ctx=ast.Store() | ast.Del())
            | ast.Expr(value=ast.Call(func=ast.Attribute(value=target)))
        ):
            return path_to(target, [])
        case ast.AugAssign(target=ast.Name(id=name)) if isinstance(node.value, MUTABLE_LITERALS):
            return [name]  # `x += [1]` changes the list itself.
    return []


def path_assigned_by(node):
    """Like path_changed_by, but leaves out calls."""
    return [] if isinstance(node, ast.Expr) else path_changed_by(node)


# Modules


class Module:
    """Describes a module's definitions, with as much of their order as matters."""

    def __init__(self, bindings):
        self.bindings = {name: without_repeats(each) for name, each in bindings.items()}
        self.places = {name: places_of(each) for name, each in self.bindings.items()}
        self.class_around = dict(nodes_in_classes(bindings))
        # Every name in a block has the same statement, so each of these is worked out once.
        self.text_of = functools.cache(logic_of)
        self.references_in = functools.cache(lambda node, *options: references_in([node], *options))
        self.assigned_values = functools.cache(assigned_values)
        self.reads_of = functools.cache(lambda statement: set(self.find_reads(statement)))
        self.nodes_in = functools.cache(lambda statement: list(nodes_in_scope(statement)))
        self.names_inside = functools.cache(names_inside)

    def own_nodes(self, name):
        """Yields the nodes that define a name, but none from the definitions beside them."""
        for statement, node in self.bindings[name]:
            yield from ast.walk(node) if isinstance(node, DEFINITIONS) else self.nodes_in(statement)

    def values_in(self, bindings):
        """Yields each expression that's assigned to the name."""
        for statement, binder in bindings:
            if isinstance(binder, ast.Name) and binder in self.assigned_values(statement):
                yield self.assigned_values(statement)[binder]

    def members_read_for(self, name):
        """Where a class's body changes a name of the module's, it may read its own members."""
        for statement, binder in self.bindings[name] if "." not in name else []:
            if class_ := self.class_around.get(binder):
                for each in self.references_in(statement, True, False):
                    is_bare = each.origin == Origin.class_body and each.attributes[0] != name
                    if is_bare and f"{class_}.{each.attributes[0]}" in self.bindings:
                        yield reference_to(*class_.split("."), *each.attributes)

    def assigned_through(self, name):
        """Yields a reference to each imported thing that's assigned to through this name."""
        own, sources = name.rpartition(".")[2], []
        bindings = self.bindings[name] + self.bindings.get("*", [])
        for statement, binder in sorted(bindings, key=lambda binding: place_of(binding[1])):
            if always_replaces(own, statement, binder):
                sources = []
            if isinstance(binder, IMPORTS):
                start = [own] if binder.names[0].name == "*" else []
                sources.append((Origin.imported(import_of(binder)), start))
            elif (path := path_assigned_by(binder)) and path[0] == own:
                yield from (Reference(origin, (*start, *path[1:])) for origin, start in sources)

    def precedences(self):
        """Yields a definition for each name that an `import *` further down may replace."""
        stars = self.bindings.get("*", [])
        for name, bindings in self.bindings.items() if stars else []:
            if name.isidentifier() and place_of(bindings[0][1]) < self.places["*"][-1]:
                in_order = sorted(bindings + stars, key=lambda binding: place_of(binding[1]))
                yield Definition(
                    f"{name} or *",
                    Kind.precedence,
                    is_constant=False,
                    logic=self.logic_of(name, in_order),
                    references=[],
                    bases=[],
                    makers=[],
                    imports=[],
                    assigned=[],
                    pytest=Pytest(False, [], False, [], []),
                    bindings=[],
                    bodies=[],
                    exports=None,
                )

    def logic_of(self, name, bindings):
        """A repeated import under an `if` adds nothing, so that its imports can be rearranged."""
        texts = []
        for statement, binder in dict(bindings).items():
            text = "\n".join([*self.notes_on(name, statement), self.text_of(statement)])
            is_conditional_import = isinstance(statement, ast.If) and isinstance(binder, IMPORTS)
            if not (is_conditional_import and texts[-1:] == [text]):
                texts.append(text)
        return "\n".join(texts)

    def notes_on(self, name, statement):
        """Says which value a statement gets, of each name that's set both above it and below."""
        prefix = name[: name.rfind(".") + 1]
        own = {name, name.partition(".")[0]}  # Their copies have their statements in order.
        notes = set()
        for read, place in self.reads_of(statement):
            above = below = 0
            for source in {read, prefix + read, "*"} & self.places.keys():
                count = bisect.bisect(self.places[source], place)
                above += count
                below += 0 if source in own else len(self.places[source]) - count
            if above and below:
                notes.add(f"# Later statements that may change {read}: {below}")
        return sorted(notes)

    def find_reads(self, statement):
        """Yields each name that's read as a statement runs, even by what it calls, and where."""
        for node in nodes_run_by(statement):
            match node:
                case ast.Name(id=name, ctx=ast.Load()) | ast.AugAssign(target=ast.Name(id=name)):
                    yield name, place_of(node)
                case ast.Call(func=callee) if path := path_to(callee, []):
                    for _, binder in self.bindings.get(path[0], []):
                        yield from ((name, place_of(node)) for name in self.names_inside(binder))


def nodes_in_classes(bindings):
    """Yields each node that runs in a class's body, with the name of that class."""
    for name, found in bindings.items():
        for _, binder in found:
            for statement in binder.body if isinstance(binder, ast.ClassDef) else []:
                yield from ((node, name) for node in nodes_in_scope(statement))


def always_replaces(name, statement, binder):
    """Whether a name is sure to lose what it held, unlike in `T = T or {}` or under an `if`."""
    match statement:
        case ast.Assign(value=value) | ast.AnnAssign(value=ast.expr() as value):
            reads = {node.id for node in ast.walk(value) if isinstance(node, ast.Name)}
            return isinstance(binder, ast.Name) and name not in reads
    return any(bound == name for bound, _ in names_bound_by(statement))


def without_repeats(bindings):
    """Both `import a.b` and `import a.c` just bind a, so the second adds nothing."""
    pairs = itertools.pairwise(bindings)
    return bindings[:1] + [each for last, each in pairs if not is_same_import(last[0], each[0])]


def is_same_import(one, other):
    return type(one) is type(other) is ast.Import and ast.dump(one) == ast.dump(other)


def places_of(bindings):
    """Returns where each statement first sets or changes a name. `del x` gives it no value."""
    binders = dict(reversed(bindings)).values()
    kept = [it for it in binders if type(it) is not ast.Name or type(it.ctx) is not ast.Del]
    return sorted(map(place_of, kept))


def place_of(node):
    return node.lineno, node.col_offset


def names_inside(binder):
    nodes = ast.walk(binder) if isinstance(binder, DEFINITIONS) else []
    return {node.id for node in nodes if isinstance(node, ast.Name)}


def nodes_run_by(statement):
    """Like ast.walk, but leaves out annotations and the bodies of functions."""
    pending = [statement]
    while pending:
        node = pending.pop()
        yield node
        match node:
            case ast.FunctionDef() | ast.AsyncFunctionDef():
                pending += [*node.decorator_list, node.args]
            case ast.Lambda():
                pending.append(node.args)
            case ast.AnnAssign():
                pending += filter(None, [node.target, node.value])
            case ast.arg():
                pass
            case _:
                pending += ast.iter_child_nodes(node)


# Test reports


def test_cases(report):
    cases, open_elements = [], [[]]  # Each open element has a list of its children so far.

    def start(name, attributes):
        children = []
        open_elements[-1].append(Element(name, attributes.get("type", "")))
        open_elements.append(children)
        if name == "testcase":
            cases.append((attributes.get("classname", ""), attributes.get("name", ""), children))

    parser = expat.ParserCreate()
    parser.StartElementHandler = start
    parser.EndElementHandler = lambda _: open_elements.pop()
    try:
        parser.Parse(report, True)
    except (expat.ExpatError, LookupError, ValueError) as error:  # The last two are for encodings.
        raise Malformed(str(error)) from error
    return [Case(*case) for case in cases]
