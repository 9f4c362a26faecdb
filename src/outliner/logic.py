"""Writes a statement in a form that doesn't depend on its layout."""
import ast
import itertools

from .nodes import FUNCTIONS, IMPORTS, names_bound_by, unpacked

BLOCKS = ("body", "orelse", "finalbody")


def remove_formatting(tree):
    """Removes the few traces of layout that a syntax tree keeps, and that formatters change."""
    for node in ast.walk(tree):
        if isinstance(node, ast.Constant):
            node.kind = None  # The u of u"text".
        elif isinstance(node, ast.Delete):
            node.targets = list(unpacked(node.targets))  # The brackets of del (a, b).
        elif not isinstance(node, ast.expr):
            for field in BLOCKS:
                if block := getattr(node, field, None):
                    block[:] = [each for each in block if not is_docstring(each)] or [ast.Pass()]


def is_docstring(statement):
    match statement:
        case ast.Expr(value=ast.Constant(value=str())):
            return True
    return False


def sort_imports(node, is_under_try=False):
    """Gives each run of imports one arrangement. Under a `try`, their order can matter."""
    if isinstance(node, (ast.Try, ast.TryStar, *FUNCTIONS)):
        is_under_try = not isinstance(node, FUNCTIONS)
    for field in () if is_under_try else BLOCKS:
        if block := getattr(node, field, None):
            runs = itertools.groupby(block, key=lambda statement: isinstance(statement, IMPORTS))
            runs = [arranged(list(run)) if is_import else list(run) for is_import, run in runs]
            block[:] = itertools.chain(*runs)
    for child in ast.iter_child_nodes(node):
        if not isinstance(child, ast.expr):
            sort_imports(child, is_under_try)


def arranged(imports):
    """Sorts and joins imports, unless two of them may give one name different meanings."""
    meanings = {(name, ast.dump(one)) for each in imports for name, one in names_bound_by(each)}
    names = {name for name, _ in meanings}
    if "*" in names or len(names) < len(meanings):
        return imports

    by_source = {}
    for each in imports:
        source = (each.level, each.module or "") if isinstance(each, ast.ImportFrom) else ()
        by_source.setdefault(source, set()).update((one.name, one.asname) for one in each.names)

    statements = []
    for source, pairs in sorted(by_source.items()):
        aliases = [ast.alias(*pair) for pair in sorted(pairs, key=lambda it: (it[0], it[1] or ""))]
        if source:
            statements.append(ast.ImportFrom(source[1] or None, aliases, source[0]))
        else:
            statements += [ast.Import([alias]) for alias in aliases]
    return [ast.copy_location(statement, imports[0]) for statement in statements]


def logic_of(statement):
    """Returns text that no other syntax tree has: readable code if that parses back, or a dump."""
    exact = ast.dump(statement)
    try:
        code = ast.unparse(statement)
        if [ast.dump(each) for each in ast.parse(code).body] == [exact]:
            return code
    except (SyntaxError, ValueError):
        pass  # There are f-strings that unparse can't write.
    return exact
