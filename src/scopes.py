"""Finds which names a piece of the script binds, and which it takes from the scopes around it."""
import ast

DEFS = (ast.FunctionDef, ast.AsyncFunctionDef)
FUNCTIONS = (*DEFS, ast.Lambda)
DEFINITIONS = (*FUNCTIONS, ast.ClassDef)


def body_of(definition):
    return definition.body if isinstance(definition.body, list) else [definition.body]


def same_scope(roots):
    """Yields the roots and all that's in them, apart from the bodies of the definitions."""
    waiting = list(roots)
    while waiting:
        node = waiting.pop()
        yield node
        skipped = body_of(node) if isinstance(node, DEFINITIONS) else []
        waiting.extend(child for child in ast.iter_child_nodes(node) if child not in skipped)


def declared(nodes, kind):
    return {name for node in nodes if isinstance(node, kind) for name in node.names}


def bound_names(nodes):
    """The names that the nodes bind, apart from a comprehension's own."""
    targets = {each for node in nodes if isinstance(node, ast.comprehension) for each in ast.walk(node.target)}
    names = set()
    for node in nodes:
        match node:
            case ast.Name(name, ast.Store() | ast.Del()) if node not in targets:
                names.add(name)
            case ast.alias(name, alias):
                names.add(alias or name.partition(".")[0])
            case ast.FunctionDef(name) | ast.AsyncFunctionDef(name) | ast.ClassDef(name):
                names.add(name)
            case ast.ExceptHandler(name=str(name)):
                names.add(name)
    return names


def local_names(function):
    nodes = list(same_scope(body_of(function)))
    parameters = {each.arg for each in ast.iter_child_nodes(function.args) if isinstance(each, ast.arg)}
    return (parameters | bound_names(nodes)) - declared(nodes, (ast.Global, ast.Nonlocal))


def free_names(roots):
    """The names that the roots, or the definitions in them, may read from the roots' scope."""
    names = set()
    for node in same_scope(roots):
        if isinstance(node, ast.Name):
            names.add(node.id)
        elif isinstance(node, DEFINITIONS):
            names |= free_names(body_of(node)) - (local_names(node) if isinstance(node, FUNCTIONS) else set())
    return names
