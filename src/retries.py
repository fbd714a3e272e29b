"""Tells the assignments that keep something from those that only check a reply.

A loop that comes back to a question having kept nothing has rejected the reply. One that has kept
something, such as a running total, is asking for the next of several.
"""
import ast
import builtins

from scopes import DEFINITIONS, body_of, same_scope
from stet import Purpose


def reads(nodes):
    return [each for each in nodes if isinstance(each, (ast.Name, ast.Subscript)) and isinstance(each.ctx, ast.Load)]


def texts(nodes):
    return {ast.unparse(each) for each in nodes}


def assignments(nodes):
    """Yields each target with its statement."""
    for node in nodes:
        if isinstance(node, (ast.Assign, ast.AugAssign, ast.AnnAssign, ast.NamedExpr)) and node.value:
            for target in node.targets if isinstance(node, ast.Assign) else [node.target]:
                for each in ast.walk(target):
                    if isinstance(each, (ast.Name, ast.Subscript)) and isinstance(each.ctx, ast.Store):
                        yield each, node


def builds_on(target, statement):
    """Whether the new value comes from the old one. Quoting it in a prompt doesn't count."""
    if isinstance(statement, ast.AugAssign):
        return True
    used = texts(reads(ast.walk(statement.value)))
    return ast.unparse(target) in used and ("input" not in used or isinstance(statement.value, ast.BinOp))


def counts_by_one(statement):
    match statement:
        case ast.AugAssign(_, ast.Add() | ast.Sub(), ast.Constant(1)):
            return True
        case ast.Assign(_, ast.BinOp(ast.Name(), ast.Add() | ast.Sub(), ast.Constant(1))):
            return True
    return False


def may_ask(nodes):
    callees = [each.func for each in nodes if isinstance(each, ast.Call) and not isinstance(each.func, ast.Attribute)]
    return any(name == "input" or not hasattr(builtins, name) for name in texts(callees))


def leaves_early(loop):
    inside = set(same_scope(loop.body))
    in_inner_loops = {each for node in inside if isinstance(node, (ast.For, ast.While)) for each in same_scope(node.body)}
    return any(isinstance(each, ast.Return) or isinstance(each, ast.Break) and each not in in_inner_loops for each in inside)


def may_count_tries(loop):
    """As in `for attempt in range(3)`, with a way out for a good reply and a word about a bad one."""
    is_counted = isinstance(loop.iter, ast.Call) and ast.unparse(loop.iter.func) == "range"
    return is_counted and leaves_early(loop) and bool(loop.orelse or "print" in texts(reads(same_scope(loop.body))))


def purposes_in_loop(loop, scope):
    test = list(ast.walk(loop.test)) if isinstance(loop, ast.While) else []
    inside = test + list(same_scope(loop.body))
    if not may_ask(inside):
        return

    read_inside, read_outside = texts(reads(inside)), texts(reads(set(scope) - set(inside)))
    stores = list(assignments(inside))
    assigned = {each.id for each in inside + [*ast.walk(getattr(loop, "target", ast.Pass()))]
                if isinstance(each, ast.Name) and isinstance(each.ctx, ast.Store)}
    set_afresh = texts(target for target, statement in stores if not builds_on(target, statement))
    reply_can_end_it = leaves_early(loop) or set_afresh & texts(reads(test))
    may_retry = isinstance(loop, ast.While) or may_count_tries(loop)
    for target, statement in stores:
        text = ast.unparse(target)
        read_earlier = texts(each for each in reads(inside) if each.lineno < statement.lineno or each in test)
        if isinstance(target, ast.Subscript) and assigned & texts(reads(ast.walk(target))):
            yield target, Purpose.keeps
        elif text not in set_afresh:
            counts_tries = counts_by_one(statement) and reply_can_end_it and text not in read_outside
            yield target, Purpose.checks if counts_tries else Purpose.keeps
        elif may_retry and text in read_earlier and not builds_on(target, statement):
            yield target, Purpose.replaces
        else:
            yield target, Purpose.checks if text in read_inside else Purpose.keeps


def purposes(tree):
    """The purpose of each target that's in a loop which may ask. The innermost such loop decides."""
    found = {}
    for owner in [tree, *(each for each in ast.walk(tree) if isinstance(each, DEFINITIONS))]:
        scope = list(same_scope(body_of(owner)))
        for loop in scope:
            if isinstance(loop, (ast.For, ast.While)):
                found.update(purposes_in_loop(loop, scope))
    return found


def refinements(tree):
    """The targets whose new value comes from their old one."""
    return {target for target, statement in assignments(ast.walk(tree)) if builds_on(target, statement)}
