"""Tells the assignments that keep something from those that only check a reply.

A loop that comes back to a question having kept nothing has rejected the reply. One that has kept
something, such as a running total, is asking for the next of several.
"""
import ast
import builtins
import itertools

import flow
from pieces import assignments, loads, texts, texts_loaded
from scopes import DEFINITIONS, body_of, same_scope
from stet import Purpose


def builds_on(target, statement):
    """Whether the new value comes from the old one. Quoting it in a prompt doesn't count."""
    if isinstance(statement, ast.AugAssign):
        return True
    used = texts_loaded(statement.value)
    return ast.unparse(target) in used and ("input" not in used or isinstance(statement.value, ast.BinOp))


def counts_by_one(statement):
    match statement:
        case ast.AugAssign(_, ast.Add() | ast.Sub(), ast.Constant(1)):
            return True
        case ast.Assign(_, ast.BinOp(ast.Name(), ast.Add() | ast.Sub(), ast.Constant(1))):
            return True
    return False


def goes_both_ways(counter, stores):
    steps = [statement for target, statement in stores if ast.unparse(target) == counter and counts_by_one(statement)]
    return len({type(each.op if isinstance(each, ast.AugAssign) else each.value.op) for each in steps}) > 1


def asking_calls(nodes):
    """The calls of input(), or failing that, of anything that might call it."""
    calls = [each for each in nodes if isinstance(each, ast.Call) and not isinstance(each.func, ast.Attribute)]
    return ([each for each in calls if ast.unparse(each.func) == "input"]
            or [each for each in calls if not hasattr(builtins, ast.unparse(each.func))])


def may_ask(nodes):
    return bool(asking_calls(nodes))


def early_exits(loop):
    inside = set(same_scope(loop.body))
    in_inner_loops = {each for node in inside if isinstance(node, (ast.For, ast.While)) for each in same_scope(node.body)}
    return [each for each in inside if isinstance(each, ast.Return) or isinstance(each, ast.Break) and each not in in_inner_loops]


def plain_prefix(statements):
    """The statements before the first that has a block or asks."""
    def is_plain(statement):
        return isinstance(statement, (ast.Expr, ast.Assign)) and "input" not in texts_loaded(statement)

    return list(itertools.takewhile(is_plain, statements))


def titles_and_partings(loop):
    """What opens every round, and what leads straight out of the loop. Neither is a complaint."""
    exits = early_exits(loop)
    blocks = [block for node in same_scope(loop.body) for _, block in ast.iter_fields(node) if isinstance(block, list)]
    partings = [each for block in blocks if block and block[-1] in exits for each in plain_prefix(reversed(block[:-1]))]
    return set(same_scope(plain_prefix(loop.body) + partings))


def may_count_tries(loop, counters):
    """As in `for attempt in range(3)`, with a way out for a good reply and a word about a bad one."""
    if not (isinstance(loop.iter, ast.Call) and ast.unparse(loop.iter.func) == "range" and early_exits(loop)):
        return False

    inside = set(same_scope(loop.body))
    if counters.picks_prompt(ast.unparse(loop.target), inside):
        return False

    # An inner loop that asks has tries of its own, and what it prints is about those.
    inner_loops = [set(same_scope([each])) for each in inside if isinstance(each, ast.While)]
    in_inner_tries = set().union(*filter(may_ask, inner_loops))
    complains = "print" in texts(loads(inside - in_inner_tries - titles_and_partings(loop)))
    return complains or bool(loop.orelse and not in_inner_tries)


def blocks_around(node, parents):
    while node in parents:
        yield from (block for _, block in ast.iter_fields(parents[node]) if isinstance(block, list) and node in block)
        node = parents[node]


def flattened(block):
    """The statements that a block gets to without any condition."""
    for statement in block:
        yield statement
        if isinstance(statement, (ast.Try, ast.With)):
            yield from flattened(statement.body)


def start(node):
    return node.lineno, node.col_offset


def end(node):
    return node.end_lineno, node.end_col_offset


def moves_on(item, assigned):
    """Whether it may be another item in each round, as `sizes[n]` and `sizes[len(sizes)]` are."""
    return assigned & texts_loaded(item) or ast.unparse(item.value) in texts_loaded(item.slice)


def tracks_extreme(target, statement, nodes):
    """As in `if size > largest: largest = size`, where the old value decides the new one."""
    def compares(test):
        orderings = [each for each in ast.walk(test)
                     if isinstance(each, ast.Compare) and isinstance(each.ops[0], (ast.Lt, ast.LtE, ast.Gt, ast.GtE))]
        return any({ast.unparse(target), ast.unparse(statement.value)} == texts([each.left, *each.comparators])
                   for each in orderings)

    return any(isinstance(each, ast.If) and statement in each.body and compares(each.test) for each in nodes)


def set_on_the_way_out(loop, test, inside):
    """The targets that are set between the question and each way out, so that a bad reply leaves nothing in them."""
    questions, stores = asking_calls(inside), list(assignments(inside))
    tested = texts(loads(test))
    flags = [statement for target, statement in stores if ast.unparse(target) in tested and not counts_by_one(statement)]
    if any(each in test for each in questions):
        return set()

    parents = {child: node for node in [loop, *inside] for child in ast.iter_child_nodes(node)}
    asked_at = min(map(start, questions))

    def set_before(way_out):
        passed = {statement for block in blocks_around(way_out, parents) for statement in flattened(block)}
        return texts(target for target, statement in stores if statement in passed and asked_at < end(statement)
                     and (way_out in flags or start(statement) < start(way_out)))

    ways_out = [set_before(each) for each in early_exits(loop) + flags]
    return set.intersection(*ways_out) if ways_out else set()


def statements_before_loops(nodes):
    blocks = [block for node in nodes for _, block in ast.iter_fields(node) if isinstance(block, list)]
    return {each: block[:at] for block in blocks for at, each in enumerate(block) if isinstance(each, (ast.For, ast.While))}


def is_counted_by_reply(counter, test, outside):
    """As in `while done < drives`, where an earlier question gave the number of rounds."""
    replies = texts(target for target, statement in assignments(outside) if may_ask(ast.walk(statement.value)))
    comparisons = [texts_loaded(each) for each in test if isinstance(each, (ast.Compare, ast.Name))]
    return any(counter in names and names & replies for names in comparisons)


def asking_at_end(statements):
    """Those that may ask, of the assignments that the statements end with."""
    last = list(itertools.takewhile(lambda each: isinstance(each, ast.Assign), reversed(statements)))
    return [each for each in reversed(last) if may_ask(ast.walk(each))]


def asked_again(loop, before):
    """The statements that end the loop, if they ask for variables that were asked for just before it."""
    again, first = (texts(target for target, _ in assignments(asking_at_end(each))) for each in (loop.body, before))
    return asking_at_end(loop.body) if again <= first else []


def purposes_in_loop(loop, scope, before, counters):
    """`before` are the statements that lead up to the loop. The last may hold the reply that it starts by testing."""
    first_tries = list(assignments(before[-1:]))
    test = list(ast.walk(loop.test)) if isinstance(loop, ast.While) else []
    inside = test + list(same_scope(loop.body))
    if not may_ask(inside):
        return

    outside = set(scope) - set(inside)
    read_inside, read_outside = texts(loads(inside)), texts(loads(outside))
    stores = list(assignments(inside))
    assigned = {each.id for each in inside + [*ast.walk(getattr(loop, "target", ast.Pass()))]
                if isinstance(each, ast.Name) and isinstance(each.ctx, ast.Store)}
    set_afresh = texts(target for target, statement in stores
                       if not builds_on(target, statement) and not tracks_extreme(target, statement, inside))
    working = read_inside | set_on_the_way_out(loop, test, inside) | {"_"}
    working |= texts(target for target, _ in assignments(asked_again(loop, before)))
    reply_can_end_it = early_exits(loop) or set_afresh & texts(loads(test))
    may_retry = isinstance(loop, ast.While) or may_count_tries(loop, counters)
    for target, statement in stores:
        text = ast.unparse(target)
        read_earlier = texts(each for each in loads(inside) if each.lineno < statement.lineno or each in test)
        # After `grade = raw.upper()`, to test grade is to test raw.
        read_earlier |= texts(each for tested, first in first_tries if ast.unparse(tested) in read_earlier
                              for each in loads(ast.walk(first.value)))
        if isinstance(target, ast.Subscript) and moves_on(target, assigned):
            yield target, Purpose.keeps
        elif text not in set_afresh:
            counts_tries = (counts_by_one(statement) and reply_can_end_it and text not in read_outside
                            and not is_counted_by_reply(text, test, outside))
            if counts_tries and counters.picks_prompt(text, inside):
                yield target, Purpose.steps if goes_both_ways(text, stores) else Purpose.keeps
            else:
                yield target, Purpose.checks if counts_tries else Purpose.keeps
        elif may_retry and text in read_earlier and not builds_on(target, statement):
            yield target, Purpose.replaces
            yield from ((first, Purpose.checks) for first, _ in first_tries if ast.unparse(first) == text)
        else:  # The expression around a `:=` reads its value.
            yield target, Purpose.checks if text in working or isinstance(statement, ast.NamedExpr) else Purpose.keeps


def purposes(tree, counters):
    """The purpose of each target that's in a loop which may ask. The innermost such loop decides."""
    found = {}
    for owner in [tree, *(each for each in ast.walk(tree) if isinstance(each, DEFINITIONS))]:
        scope = list(same_scope(body_of(owner)))
        before = statements_before_loops([owner, *scope])
        for loop in scope:
            if isinstance(loop, (ast.For, ast.While)):
                found.update(purposes_in_loop(loop, scope, before[loop], counters))
    return found


def primings(tree, purposes, helpers):
    """Finds the loops whose only questions replace replies that they've tested.

    The statement that starts on those replies, before the loop or in it, gives the loop and whether it's in it.
    """
    found = {}
    for loop, before in statements_before_loops(ast.walk(tree)).items():
        again = asked_again(loop, before)
        others = [each for each in [getattr(loop, "test", ast.Pass()), *loop.body] if each not in again]
        replaces = any(purposes.get(target) == Purpose.replaces for target, _ in assignments(again))
        if replaces and "input" not in helpers.expand(set().union(*map(flow.depends_on, others))):
            found |= {asking_at_end(before)[0]: (loop, False), again[0]: (loop, True)}
    return found


def refinements(tree):
    """The targets whose new value comes from their old one."""
    return {target for target, statement in assignments(ast.walk(tree)) if builds_on(target, statement)}


def last_calls(block, is_last):
    """The values of the statements after which the function does nothing, if that's so of the block when `is_last`."""
    for statement, after in zip(block, [*block[1:], None]):
        ends = isinstance(after, ast.Return) and not after.value if after else is_last
        if isinstance(statement, ast.Return) or isinstance(statement, ast.Expr) and ends:
            yield statement.value
        elif isinstance(statement, (ast.If, ast.Try)) and not getattr(statement, "finalbody", None):
            for inner in [statement.body, statement.orelse, *(each.body for each in getattr(statement, "handlers", []))]:
                yield from last_calls(inner, ends)


def restarts(function):
    """Whether it calls itself, and has no more use for its variables when it does."""
    if not isinstance(function, ast.FunctionDef):
        return False
    calls = {each for each in same_scope(function.body)
             if isinstance(each, ast.Call) and isinstance(each.func, ast.Name) and each.func.id == function.name}
    last = set(last_calls(function.body, True))
    last |= {side for each in last if isinstance(each, ast.IfExp) for side in (each.body, each.orelse)}
    return bool(calls) and calls <= last
