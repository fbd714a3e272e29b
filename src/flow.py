"""The order in which one scope's statements and tests can run, as a graph."""
import ast

from scopes import FUNCTIONS, body_of, free_names

EXITS = {"exit", "quit", "sys.exit", "SystemExit"}


def is_exit(node):
    """Whether it's a call that ends the script, other than as an evident failure."""
    if not (isinstance(node, ast.Call) and ast.unparse(node.func) in EXITS):
        return False
    return not (node.args and isinstance(node.args[0], ast.Constant) and node.args[0].value)


def reads_in(node):
    """The names and items that it reads. A prompt decides nothing, so it's left out."""
    match node:
        case ast.Name(name, ast.Load()):
            return {name}
        case ast.Call(ast.Name("input")):
            return {"input"}
        case ast.Subscript(ast.Name(), ast.Constant(), context):
            return {ast.unparse(node)} if isinstance(context, ast.Load) else set()
    return set().union(*map(reads_in, ast.iter_child_nodes(node)))


def stores_in(node):
    return [each for each in ast.walk(node) if isinstance(each, (ast.Name, ast.Subscript)) and isinstance(each.ctx, ast.Store)]


class Helpers:
    """What the script's functions read, by their names."""

    def __init__(self, tree):
        functions = [each for each in ast.walk(tree) if isinstance(each, FUNCTIONS) and hasattr(each, "name")]
        self.reads = {each.name: set() for each in functions}
        for each in functions:
            self.reads[each.name] |= free_names([each]) | {"$exit" for inner in ast.walk(each) if is_exit(inner)}

    def expand(self, names):
        found, waiting = set(), list(names)
        while waiting:
            if (name := waiting.pop()) not in found:
                found.add(name)
                waiting.extend(self.reads.get(name, ()))
        return found


class Step:
    """A statement with no block, a test, or a point that others lead to."""

    def __init__(self, node, reads, loops, nexts):
        self.node, self.reads, self.loops, self.nexts = node, reads, loops, list(nexts)
        self.stores = {ast.unparse(each): each for each in stores_in(node)} if node else {}
        self.asks = "input" in reads
        self.on_error = []  # the handlers that it may go to

    def uses(self, variable):
        return variable in self.reads or variable.partition("[")[0] in self.reads


class Graph:
    """A function that calls itself is a loop too, whose head is its start."""

    def __init__(self, owner, helpers):
        self.owner, self.helpers = owner, helpers
        self.steps, self.loops = [], ()
        self.end = self.add()
        self.loops = (owner,)
        self.heads = {owner: self.add()}
        self.on_break = None
        self.on_raise = self.on_error = []
        self.heads[owner].nexts = [self.block(body_of(owner), self.add(nexts=[self.end]))]

    def add(self, node=None, nexts=()):
        self.steps.append(Step(node, self.helpers.expand(reads_in(node)) if node else set(), self.loops, nexts))
        return self.steps[-1]

    def block(self, statements, after):
        for at, statement in reversed(list(enumerate(statements))):
            after = self.statement(statement, after)
            # Of several assignments in a row, a failure isn't taken to skip the later ones.
            if not (isinstance(statement, ast.Assign) and statements[at + 1:] and isinstance(statements[at + 1], ast.Assign)):
                after.on_error = self.on_error
        return after

    def test(self, node, then, otherwise):
        match node:
            case ast.Constant(value):
                return then if value else otherwise
            case ast.UnaryOp(ast.Not(), operand):
                return self.test(operand, otherwise, then)
            case ast.BoolOp(op, values) if len(set(map(frozenset, map(reads_in, values)))) > 1:
                rest = self.test(values[-1], then, otherwise)
                for each in reversed(values[:-1]):
                    rest = self.test(each, *((rest, otherwise) if isinstance(op, ast.And) else (then, rest)))
                return rest
        return self.add(node, [self.add(nexts=[each]) for each in (then, otherwise)])

    def loop(self, node, after):
        ran_out = self.block(node.orelse, after)
        outer = self.loops, self.on_break, self.on_error
        self.loops, self.on_break, self.on_error = (*self.loops, node), after, []
        head = self.heads[node] = self.add()
        body = self.block(node.body, head)
        if isinstance(node, ast.While):
            head.nexts = [self.test(node.test, body, ran_out)]
        else:
            head.nexts = [self.add(node.target, [body]), ran_out]
        self.loops, self.on_break, self.on_error = outer
        return self.add(node.iter if isinstance(node, ast.For) else None, [head])

    def attempt(self, node, after):
        after = self.block(node.finalbody, after)
        handlers = [self.block(each.body, after) for each in node.handlers]
        accepted, outer = self.block(node.orelse, after), (self.on_raise, self.on_error)
        self.on_raise, self.on_error = self.on_raise + handlers, handlers
        body = self.block(node.body, accepted)
        self.on_raise, self.on_error = outer
        return self.add(nexts=[body])

    def simple(self, node, after):
        step = self.add(node, [after])
        calls = [each for each in ast.walk(node) if isinstance(each, ast.Call)]
        if own := [each for each in calls if ast.unparse(each.func) == getattr(self.owner, "name", None)]:
            names = [each.arg for each in self.owner.args.args]
            arguments = dict(zip(names, own[0].args)) | {each.arg: each.value for each in own[0].keywords if each.arg in names}
            step.reads = set().union(*map(reads_in, arguments.values()))
            step.asks, step.nexts = "input" in step.reads, [self.heads[self.owner]]
            step.stores = {name: value for name, value in arguments.items() if ast.unparse(value) != name}
        elif any(map(is_exit, calls)):
            step.nexts = [self.end]
        elif "$exit" in step.reads:
            step.nexts.append(self.add(nexts=[self.end]))
        return step

    def statement(self, node, after):
        match node:
            case ast.If(test, body, orelse):
                return self.test(test, self.block(body, after), self.block(orelse, after))
            case ast.While() | ast.For():
                return self.loop(node, after)
            case ast.Try():
                return self.attempt(node, after)
            case ast.With(items, body):
                return self.add(ast.Tuple(items), [self.block(body, after)])
            case ast.Break():
                return self.add(nexts=[self.on_break])
            case ast.Continue():
                return self.add(nexts=[self.heads[self.loops[-1]]])
            case ast.Return():
                return self.simple(node, self.end)
            case ast.Raise() if not any(map(is_exit, ast.walk(node))):
                return self.add(node, self.on_raise)
            case ast.FunctionDef() | ast.ClassDef():
                return self.add(nexts=[after])
        return self.simple(node, after)


def reached(starts, goes_on):
    """The steps that these lead to, including themselves. `goes_on` lists where a step leads."""
    found, waiting = set(), list(starts)
    while waiting:
        if (step := waiting.pop()) not in found:
            found.add(step)
            waiting.extend(goes_on(step))
    return found
