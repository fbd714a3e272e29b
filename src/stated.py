"""Reads the two sides of a fact with ast. Neither is ever run."""
import ast
import builtins

from scopes import free_names
from stet import Outcome

UNREADABLE = (SyntaxError, ValueError, TypeError, RecursionError, MemoryError)


def tree_of(text):
    tree = ast.parse(text.strip(), mode="eval").body
    for each in ast.walk(tree):
        if isinstance(each, ast.Constant):
            each.kind = None  # u"a" is "a".
    return tree


def is_plain(value):
    if isinstance(value, dict):
        return all(map(is_plain, value.items()))
    if isinstance(value, (list, tuple)):
        return all(map(is_plain, value))
    return value is None or isinstance(value, (int, float, str, bytes))


def is_literal(node):
    try:
        return is_plain(ast.literal_eval(node))
    except UNREADABLE:
        return False


def expression(text):
    try:
        return ast.unparse(tree_of(text))
    except UNREADABLE:
        return None


def outcome(text):
    match text.split():
        case ["works"]:
            return Outcome.works
        case ["raises", name]:
            kind = vars(builtins).get(name)
            is_error = isinstance(kind, type) and issubclass(kind, BaseException)
            return Outcome.raises([each.__name__ for each in kind.__mro__[:-1]]) if is_error else None
        case [word] if word.lower() in ("true", "false"):
            return Outcome.gives(word.lower().title())
    try:
        tree = tree_of(text)
        return Outcome.gives(ast.unparse(tree)) if is_literal(tree) else None
    except UNREADABLE:
        return None


def is_same(written, stated):
    """Whether they're the same code, wherever it is."""
    if type(written) is not type(stated):
        return False
    if isinstance(written, list):
        return len(written) == len(stated) and all(map(is_same, written, stated))
    if not isinstance(written, ast.AST):
        return written == stated
    return all(is_same(getattr(written, field, None), getattr(stated, field, None))
               for field in written._fields if field not in ("ctx", "kind"))


def reads(node, keys):
    match node:
        case ast.Name(name, ast.Load()):
            yield name, keys
        case ast.Attribute(owner, key) | ast.Subscript(owner, ast.Constant(str(key))):
            yield from reads(owner, [key.encode(errors="replace").decode(), *keys])
        case ast.Call(ast.Attribute(owner), arguments, keywords):
            for each in [owner, *arguments, *keywords]:
                yield from reads(each, [])
        case _:
            for each in ast.iter_child_nodes(node):
                yield from reads(each, [])


def accesses(tree):
    """The variables that an expression takes from the script, each with the keys that it reads from them."""
    own = {each.id for node in ast.walk(tree) if isinstance(node, ast.comprehension)
           for each in ast.walk(node.target) if isinstance(each, ast.Name)}
    outer = free_names([tree]) - own
    return [(name, keys) for name, keys in reads(tree, []) if name in outer]
