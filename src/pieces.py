"""Picks out the pieces of a syntax tree that several of the passes go by."""
import ast


def last_name(node):
    """Such as "dataclass" for `dataclasses.dataclass(frozen=True)`."""
    return ast.unparse(node.func if isinstance(node, ast.Call) else node).rpartition(".")[2]


def texts(nodes):
    return {ast.unparse(each) for each in nodes}


def loads(nodes):
    """The names and items among the nodes that are read. It doesn't look inside them."""
    return [each for each in nodes if isinstance(each, (ast.Name, ast.Subscript)) and isinstance(each.ctx, ast.Load)]


def texts_loaded(node):
    """Such as {"row['size']", "row"}, for all that's read anywhere in the node."""
    return texts(loads(ast.walk(node)))


def stores_in(node):
    return [each for each in ast.walk(node) if isinstance(each, (ast.Name, ast.Subscript)) and isinstance(each.ctx, ast.Store)]


def assignments(nodes):
    """Yields each target with its statement."""
    for node in nodes:
        if isinstance(node, (ast.Assign, ast.AugAssign, ast.AnnAssign, ast.NamedExpr)) and node.value:
            for target in node.targets if isinstance(node, ast.Assign) else [node.target]:
                yield from ((each, node) for each in stores_in(target))
