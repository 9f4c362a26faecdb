"""Small questions about a syntax tree, which the other modules share."""
import ast
import tokenize

from stet import Import

FUNCTIONS = (ast.FunctionDef, ast.AsyncFunctionDef)
DEFINITIONS = (*FUNCTIONS, ast.ClassDef)
IMPORTS = (ast.Import, ast.ImportFrom)
COMPREHENSIONS = (ast.ListComp, ast.SetComp, ast.DictComp, ast.GeneratorExp)

UNREADABLE = (SyntaxError, ValueError, LookupError, tokenize.TokenError)  # What parsing raises.


def nodes_in_scope(statement):
    """Like ast.walk, but leaves out the parts that bind names in a scope of their own."""
    pending = [statement]
    while pending:
        node = pending.pop()
        yield node
        if isinstance(node, ast.comprehension):
            pending += [node.iter, *node.ifs]
        elif isinstance(node, (*DEFINITIONS, ast.Lambda)):
            pending += bound_around(node)
        else:
            pending += reversed(list(ast.iter_child_nodes(node)))


def bound_around(definition):
    """Yields the target of each `:=` in the decorators, defaults or bases, which run outside it."""
    for child in ast.iter_child_nodes(definition):
        if child is not definition.body and not isinstance(child, ast.stmt):
            yield from (it.target for it in nodes_in_scope(child) if type(it) is ast.NamedExpr)


def names_bound_by(node):
    """Yields each name with its node. An import is split up, so that its names are independent."""
    match node:
        case ast.FunctionDef() | ast.AsyncFunctionDef() | ast.ClassDef():
            yield node.name, node
        case ast.Name(ctx=ast.Store() | ast.Del()):
            yield node.id, node
        case ast.MatchAs(name=str(name)) | ast.MatchStar(name=str(name)):
            yield name, node
        case ast.MatchMapping(rest=str(name)):
            yield name, node
        case ast.ImportFrom():
            for alias in node.names:
                single = ast.ImportFrom(node.module, [alias], node.level)
                yield alias.asname or alias.name, ast.copy_location(single, node)
        case ast.Import():
            for alias in node.names:
                module = alias.name if alias.asname else alias.name.partition(".")[0]
                single = ast.Import([ast.alias(module, alias.asname)])
                yield alias.asname or module, ast.copy_location(single, node)


def assigned_values(statement):
    """Maps each node of the assignments in a statement to the expression that's assigned."""
    nodes = nodes_in_scope(statement)
    assignments = [each for each in nodes if isinstance(each, (ast.Assign, ast.AnnAssign))]
    return {part: each.value for each in assignments if each.value for part in ast.walk(each)}


def unpacked(targets):
    for target in targets:
        if isinstance(target, (ast.Tuple, ast.List)) and target.elts:
            yield from unpacked(target.elts)
        else:
            yield target


def is_stored(node):
    return isinstance(getattr(node, "ctx", None), ast.Store)


def import_of(node):
    [alias] = node.names
    if isinstance(node, ast.Import):
        return Import(0, tuple(alias.name.split(".")), None)
    path = tuple(node.module.split(".")) if node.module else ()
    return Import(node.level, path, None if alias.name == "*" else alias.name)


def callee_of(decorator):
    return decorator.func if isinstance(decorator, ast.Call) else decorator


def last_name(node, aliases):
    match node:
        case ast.Name(id=name) | ast.Attribute(attr=name):
            return aliases.get(name, name)
    return ""


def strings_among(nodes):
    values = [node.value for node in nodes if isinstance(node, ast.Constant)]
    # Half of a surrogate pair can't be passed on as it is.
    return [each.encode(errors="backslashreplace").decode() for each in values if type(each) is str]
