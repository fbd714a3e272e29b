"""The order in which one scope's statements and tests can run, as a graph."""
import ast
from typing import NamedTuple

from definitions import arguments
from pieces import stores_in
from scopes import DEFS, FUNCTIONS, body_of, free_names, local_names

EXITS = {"exit", "quit", "sys.exit", "SystemExit"}


def is_exit(node):
    """Whether it's a call that ends the script, other than as an evident failure."""
    if not (isinstance(node, ast.Call) and ast.unparse(node.func) in EXITS):
        return False
    return not (node.args and isinstance(node.args[0], ast.Constant) and node.args[0].value)


def depends_on(node):
    """The names and items that its outcome can depend on. A prompt is left out, and so is the owner of `row['size']`."""
    match node:
        case ast.Name(name, ast.Load()):
            return {name}
        case ast.Call(ast.Name("input")):
            return {"input"}
        case ast.Subscript(ast.Name(), ast.Constant(), context):
            return {ast.unparse(node)} if isinstance(context, ast.Load) else set()
    return set().union(*map(depends_on, ast.iter_child_nodes(node)))


class Helpers:
    """What the script's functions read, by their names."""

    def __init__(self, definitions):
        self.reads = {name: free_names(functions) | {"$exit" for each in functions for inner in ast.walk(each) if is_exit(inner)}
                      for name, functions in definitions.by_name(*DEFS).items()}

    def expand(self, names):
        found, waiting = set(), list(names)
        while waiting:
            if (name := waiting.pop()) not in found:
                found.add(name)
                waiting.extend(self.reads.get(name, ()))
        return found


class Context(NamedTuple):
    """Where a statement is."""
    loops: tuple
    on_break: object = None
    on_raise: tuple = ()  # the handlers around it
    on_error: tuple = ()  # those of them that an error is taken to reach, which are inside its loop
    guards: tuple = ()  # the tests of the `if`s around it
    later: tuple = ()  # the statements after it in its own branch of those


class Step:
    """A statement with no block, a test, or a point that others lead to."""

    def __init__(self, node, reads, context, nexts):
        self.node, self.reads, self.context, self.nexts = node, reads, context, list(nexts)
        self.stores = {ast.unparse(each): each for each in stores_in(node)} if node else {}
        self.asks = "input" in reads
        self.on_error = []

    def uses(self, variable):
        return variable in self.reads or variable.partition("[")[0] in self.reads


class Graph:
    """A function that calls itself is a loop too, whose head is its start."""

    def __init__(self, owner, helpers):
        self.owner, self.helpers, self.steps = owner, helpers, []
        self.end = self.add(Context(()))
        context = Context((owner,))
        self.heads = {owner: self.add(context)}
        self.heads[owner].nexts = [self.block(context, body_of(owner), self.add(context, nexts=[self.end]))]

    def outlives(self, variable):
        """Whether other code can read it once this scope has ended."""
        return isinstance(self.owner, FUNCTIONS) and variable not in local_names(self.owner)

    def add(self, context, node=None, nexts=()):
        self.steps.append(Step(node, self.helpers.expand(depends_on(node)) if node else set(), context, nexts))
        return self.steps[-1]

    def block(self, context, statements, after):
        for at, statement in reversed(list(enumerate(statements))):
            later = statements[at + 1:]
            after = self.statement(context._replace(later=(*later, *context.later)), statement, after)
            # Of several assignments in a row, a failure isn't taken to skip the later ones.
            if not (later and isinstance(statement, ast.Assign) and isinstance(later[0], ast.Assign)):
                after.on_error = list(context.on_error)
        return after

    def test(self, context, node, then, otherwise):
        match node:
            case ast.Constant(value):
                return self.add(context, nexts=[then if value else otherwise])
            case ast.UnaryOp(ast.Not(), operand):
                return self.test(context, operand, otherwise, then)
            case ast.BoolOp(op, values) if len(set(map(frozenset, map(depends_on, values)))) > 1:
                rest = self.test(context, values[-1], then, otherwise)
                for each in reversed(values[:-1]):
                    rest = self.test(context, each, *((rest, otherwise) if isinstance(op, ast.And) else (then, rest)))
                return rest
        return self.add(context, node, [self.add(context, nexts=[each]) for each in (then, otherwise)])

    def loop(self, outer, node, after):
        ran_out = self.block(outer, node.orelse, after)
        context = outer._replace(loops=(*outer.loops, node), on_break=after, on_error=(), later=())
        head = self.heads[node] = self.add(context)
        body = self.block(context, node.body, head)
        if isinstance(node, ast.While):
            head.nexts = [self.test(context, node.test, body, ran_out)]
        else:
            head.nexts = [self.add(context, node.target, [body]), ran_out]
        return self.add(outer, node.iter if isinstance(node, ast.For) else None, [head])

    def attempt(self, context, node, after):
        after = self.block(context, node.finalbody, after)
        handlers = tuple(self.block(context, each.body, after) for each in node.handlers)
        inside = context._replace(on_raise=context.on_raise + handlers, on_error=handlers, later=(*node.orelse, *context.later))
        return self.add(context, nexts=[self.block(inside, node.body, self.block(context, node.orelse, after))])

    def simple(self, context, node, after):
        step = self.add(context, node, [after])
        calls = [each for each in ast.walk(node) if isinstance(each, ast.Call)]
        if own := [each for each in calls if ast.unparse(each.func) == getattr(self.owner, "name", None)]:
            # It's called by its bare name, so no `self` is skipped. Only a parameter that can be given
            # both ways is taken for a variable of the loop.
            names = [each.arg for each in self.owner.args.args]
            given = {name: value for name, value in arguments(own[0], names) if name in names}
            step.reads = set().union(*map(depends_on, given.values()))
            step.asks, step.nexts = "input" in step.reads, [self.heads[self.owner]]
            step.stores = {name: value for name, value in given.items() if ast.unparse(value) != name}
        elif any(map(is_exit, calls)):
            step.nexts = [self.end]
        elif "$exit" in step.reads:
            step.nexts.append(self.add(context, nexts=[self.end]))
        return step

    def statement(self, context, node, after):
        match node:
            case ast.If(test, body, orelse):
                branch = context._replace(guards=(*context.guards, test), later=())
                return self.test(context, test, self.block(branch, body, after), self.block(branch, orelse, after))
            case ast.While() | ast.For():
                return self.loop(context, node, after)
            case ast.Try():
                return self.attempt(context, node, after)
            case ast.With(items, body):
                return self.add(context, ast.Tuple(items), [self.block(context, body, after)])
            case ast.Break():
                return self.add(context, nexts=[context.on_break])
            case ast.Continue():
                return self.add(context, nexts=[self.heads[context.loops[-1]]])
            case ast.Return():
                return self.simple(context, node, self.end)
            case ast.Raise() if not any(map(is_exit, ast.walk(node))):
                return self.add(context, node, context.on_raise)
            case ast.FunctionDef() | ast.AsyncFunctionDef() | ast.ClassDef():
                return self.add(context, nexts=[after])
        return self.simple(context, node, after)


def reached(starts, goes_on):
    """The steps that these lead to, including themselves. `goes_on` lists where a step leads."""
    found, waiting = set(), list(starts)
    while waiting:
        if (step := waiting.pop()) not in found:
            found.add(step)
            waiting.extend(goes_on(step))
    return found
