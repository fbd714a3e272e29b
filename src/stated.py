"""Reads the two sides of a fact with ast. Neither is ever run."""
import ast
import builtins

from scopes import free_names
from stet import Outcome

UNREADABLE = (SyntaxError, ValueError, TypeError, RecursionError, MemoryError)


def tree_of(text):
    tree = ast.parse(text.strip(), mode="eval").body
    for each in ast.walk(tree):
        if isinstance(each, ast.Constant):
            each.kind = None  # u"a" is "a".
    return tree


def is_plain(value):
    if isinstance(value, dict):
        return all(map(is_plain, value.items()))
    if isinstance(value, (list, tuple)):
        return all(map(is_plain, value))
    return value is None or isinstance(value, (int, float, str, bytes))


def is_literal(node):
    try:
        return is_plain(ast.literal_eval(node))
    except UNREADABLE:
        return False


def expression(text):
    try:
        return ast.unparse(tree_of(text))
    except UNREADABLE:
        return None


def outcome(text):
    match text.split():
        case ["works"]:
            return Outcome.works
        case ["raises", name]:
            kind = vars(builtins).get(name)
            is_error = isinstance(kind, type) and issubclass(kind, BaseException)
            return Outcome.raises([each.__name__ for each in kind.__mro__[:-1]]) if is_error else None
        case [word] if word.lower() in ("true", "false"):
            return Outcome.gives(word.lower().title())
    try:
        tree = tree_of(text)
        return Outcome.gives(ast.unparse(tree)) if is_literal(tree) else None
    except UNREADABLE:
        return None


def is_form_of(written, stated, values):
    """Whether they're the same code, but for arguments that are stated by their values.

    Those go in `values`, with the ways in which Python may show each. It's None where there can't be any.
    """
    if type(written) is not type(stated):
        return False
    if isinstance(written, list):
        return len(written) == len(stated) and all(is_form_of(*pair, values) for pair in zip(written, stated))
    if not isinstance(written, ast.AST):
        return written == stated
    if isinstance(written, ast.Call) and values is not None:
        return is_form_of(written.func, stated.func, values) and has_arguments(written, stated, values)

    # In these, one call in the script is many in the run.
    inner = None if isinstance(written, ast.Lambda) or hasattr(written, "generators") else values
    return all(is_form_of(getattr(written, field, None), getattr(stated, field, None), inner)
               for field in written._fields if field not in ("ctx", "kind"))


def has_arguments(written, stated, values):
    def is_argument(argument, other):
        if not is_literal(other) or is_literal(argument) or isinstance(argument, ast.Starred):
            return is_form_of(argument, other, values)
        values[argument] = [repr(ast.literal_eval(other))]
        return True

    arguments, others = written.args, stated.args
    if arguments and isinstance(arguments[-1], ast.Starred) and all(map(is_literal, rest := others[len(arguments) - 1:])):
        values[arguments[-1].value] = [repr(kind(map(ast.literal_eval, rest))) for kind in (list, tuple)]
        arguments, others = arguments[:-1], others[:len(arguments) - 1]
    return (len(arguments) == len(others) and all(map(is_argument, arguments, others))
            and [each.arg for each in written.keywords] == [each.arg for each in stated.keywords]
            and all(is_argument(each.value, other.value) for each, other in zip(written.keywords, stated.keywords)))


def key_paths(node, keys):
    """Yields each name that it reads, with the attributes and keys that are then read from that."""
    match node:
        case ast.Name(name, ast.Load()):
            yield name, keys
        case ast.Attribute(owner, key) | ast.Subscript(owner, ast.Constant(str(key))):
            yield from key_paths(owner, [key.encode(errors="replace").decode(), *keys])
        case ast.Call(ast.Attribute(owner), arguments, keywords):
            for each in [owner, *arguments, *keywords]:
                yield from key_paths(each, [])
        case _:
            for each in ast.iter_child_nodes(node):
                yield from key_paths(each, [])


def accesses(tree):
    """The variables that an expression takes from the script, each with the keys that it reads from them."""
    own = {each.id for node in ast.walk(tree) if isinstance(node, ast.comprehension)
           for each in ast.walk(node.target) if isinstance(each, ast.Name)}
    outer = free_names([tree]) - own
    return [(name, keys) for name, keys in key_paths(tree, []) if name in outer]
