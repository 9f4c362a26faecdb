"""Works out what each definition names in some packages of Python's library, for real_code.py.

It shares no method with the program. It reads bytecode, and imports the packages so that Python
itself says what each name holds, and which class a member comes from.
"""
import ast
import dis
import functools
import importlib
import importlib.util
import os
import sys
import types
from pathlib import Path

LIBRARY = Path(os.__file__).parent
ASSIGNMENTS = (ast.Assign, ast.AnnAssign)


def definitions_in(scope, prefix):
    """Yields the site and the node of each function, class and assignment."""
    for node in ast.iter_child_nodes(scope):
        match node:
            case ast.FunctionDef() | ast.AsyncFunctionDef():
                yield prefix + node.name, node
            case ast.ClassDef():
                yield prefix + node.name, node
                yield from definitions_in(node, f"{prefix}{node.name}.")
            case (
                ast.Assign(targets=[ast.Name(id=name), *_])
                | ast.AnnAssign(target=ast.Name(id=name), value=ast.expr())
            ):
                yield prefix + name, node
            case ast.stmt() | ast.ExceptHandler():
                yield from definitions_in(node, prefix)


def chains_in(code, receiver):
    """Yields each global that's read, or the receiver as "self", with the attributes after it."""
    chain = []
    for op in dis.get_instructions(code):
        if chain and op.opname in ("LOAD_ATTR", "LOAD_METHOD"):
            chain.append(op.argval)
        elif op.opname != "EXTENDED_ARG" and not (chain == ["super"] and "CALL" in op.opname):
            if chain:
                yield chain
            is_receiver = op.opname in ("LOAD_FAST", "LOAD_DEREF") and op.argval == receiver
            is_global = op.opname in ("LOAD_GLOBAL", "LOAD_NAME")
            chain = ["self"] if is_receiver else [op.argval] if is_global else []
    for inner in code.co_consts:
        if isinstance(inner, types.CodeType):
            yield from chains_in(inner, receiver)


def file_of(module):
    return str(getattr(module, "__file__", "")).removeprefix(f"{LIBRARY}/")


def member_site(class_, name):
    return f"{file_of(sys.modules.get(class_.__module__))}::{class_.__qualname__}.{name}"


def heirs_of(class_):
    return [class_, *(each for child in type.__subclasses__(class_) for each in heirs_of(child))]


@functools.cache
def imports_in(module):
    """Maps each name of a `from` import to the module that it's from, and its name there."""
    found = {}
    for node in ast.parse(Path(module.__file__).read_bytes()).body:
        if isinstance(node, ast.ImportFrom):
            path = "." * node.level + (node.module or "")
            source = sys.modules[importlib.util.resolve_name(path, module.__package__)]
            for alias in node.names:
                names = getattr(source, "__all__", []) if alias.name == "*" else [alias.name]
                found |= {alias.asname or name: (source, name) for name in names}
    return found


class Library:
    def __init__(self, files):
        self.modules, self.nodes, self.callables = {}, {}, set()
        for file in map(str, files):
            name = file.removesuffix(".py").removesuffix("/__init__").replace("/", ".")
            self.modules[file] = importlib.import_module(name)
            for site, node in definitions_in(ast.parse((LIBRARY / file).read_bytes()), f"{file}::"):
                if not isinstance(node, ast.ClassDef):
                    self.nodes[site] = node
                if not isinstance(node, ASSIGNMENTS):
                    self.callables.add(site)

    def is_constant(self, site):
        """A function or a class is still one if its name is also assigned to."""
        return site not in self.callables

    @functools.cache
    def named_by(self, site):
        file, _, name = site.partition("::")
        module, node = self.modules[file], self.nodes[site]
        owner = module
        for part in name.split(".")[:-1]:
            owner = getattr(owner, part, None)
        heirs = heirs_of(owner) if isinstance(owner, type) else []

        found = set()
        code = compile(ast.Module([node], []), file, "exec")
        for first, *rest in chains_in(code, receiver_of(node) if heirs else None):
            if first in ("self", "super"):
                for heir in heirs:
                    start = heir.__mro__.index(owner) + 1 if first == "super" else 0
                    found.update(self.in_classes(heir.__mro__[start:], rest))
            else:
                found.update(self.follow(module, [first, *rest]))
        return found & self.nodes.keys()

    def follow(self, value, names):
        """Yields each definition on the way from a module or a class through these attributes."""
        if isinstance(value, type):
            yield from self.in_classes(value.__mro__, names)
        elif names and isinstance(value, types.ModuleType) and file_of(value) in self.modules:
            name, *rest = names
            yield f"{file_of(value)}::{name}"
            source, original = imports_in(value).get(name, (value, name))
            if source is not value:
                yield from self.follow(source, [original])
            yield from self.follow(vars(value).get(name), rest)

    def in_classes(self, classes, names):
        for class_ in classes if names else []:
            if (site := member_site(class_, names[0])) in self.nodes or names[0] in vars(class_):
                yield site
                yield from self.follow(vars(class_).get(names[0]), names[1:])
                return


def receiver_of(node):
    match node:
        case ast.FunctionDef(args=args) | ast.AsyncFunctionDef(args=args):
            parameters = args.posonlyargs + args.args
            if parameters and "staticmethod" not in map(ast.unparse, node.decorator_list):
                return parameters[0].arg
    return None
