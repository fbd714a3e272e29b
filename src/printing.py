"""Finds the calls whose results are only printed, by following each result to wherever the script uses it."""
import ast
import collections
import functools
from typing import NamedTuple

import flow
from definitions import arguments, positional_names
from pieces import last_name
from scopes import DEFINITIONS, FUNCTIONS, local_names
from stet import Use

PRINTERS = {"input", "print", "stderr.write", "stdout.write", "sys.stderr.write", "sys.stdout.write", *flow.EXITS}
ADDERS = {"add", "append", "extend", "insert"}
MAX_STORES = 100  # Past this many for one variable, it would take too long to tell them apart.


class Variable(NamedTuple):
    """What one assignment puts in it, or with no `store`, any."""
    name: str
    owner: ast.AST
    store: ast.AST = None


def parameter_for(argument, call, function):
    """Any that can't be told is taken to be the function's *args or **options.

    Only `self` or `cls` is taken for a method's owner, so that what a static method prints is found too.
    """
    names = positional_names(function)
    has_owner = isinstance(call.func, ast.Attribute) and names[:1] in (["self"], ["cls"])
    value, spare = (argument.value, function.args.kwarg) if isinstance(argument, ast.keyword) else (argument, function.args.vararg)
    name = next((name for name, each in arguments(call, names[has_owner:]) if each is value), None)
    return name if name in names + [each.arg for each in function.args.kwonlyargs] else spare and spare.arg


class Uses:
    """A use is "printed", "tested", "returned" or "other". Functions and methods go by their names alone."""

    def __init__(self, tree, definitions, helpers):
        self.tree, self.helpers, self.functions = tree, helpers, definitions.by_name(ast.FunctionDef, ast.Lambda)
        self.parents, self.owners = {}, {tree: tree}
        self.reads, self.stores = collections.defaultdict(list), collections.defaultdict(list)
        self.parameters, self.locals = {}, {tree: set()}
        self.next_uses, self.reads_of, self.steps_in = map(functools.cache, (self.next_uses, self.reads_of, self.steps_in))
        for node in ast.walk(tree):
            for child in ast.iter_child_nodes(node):
                self.parents[child], self.owners[child] = node, node if isinstance(node, DEFINITIONS) else self.owners[node]
            if isinstance(node, DEFINITIONS):
                self.locals[node] = local_names(node) if isinstance(node, FUNCTIONS) else set()
            match node:
                case ast.Name(name, ast.Load()):
                    self.reads[name].append(node)
                case ast.Name(name, ast.Store()):
                    self.stores[name].append(node)
                case ast.AugAssign(ast.Name(name) as target):
                    self.reads[name].append(target)

    def of(self, call):
        uses = self.follow([call]) if call in self.parents else set()  # A dataclass's own calls aren't in the script.
        if "other" in uses or not uses & {"printed", "returned"}:
            return Use.other
        return Use.returned if "returned" in uses else Use.shapes_print if "tested" in uses else Use.printed

    def follow(self, starts):
        uses, seen, waiting = set(), set(starts), list(starts)
        while waiting and "other" not in uses:
            for each in self.next_uses(waiting.pop()):
                if isinstance(each, str):
                    uses.add(each)
                elif each not in seen:
                    seen.add(each)
                    waiting.append(each)
        return uses

    def next_uses(self, node):
        """The uses that the value has here, and the expressions that it goes on to."""
        if isinstance(node, Variable):
            return self.reads_after(*node) if node.store else self.reads_of(node.name, node.owner)
        match parent := self.parents[node]:
            case ast.Call(function) if node is not function:
                return self.as_argument(node, parent)
            case ast.Attribute(_, name) if name in ADDERS:
                return []
            case ast.If(test) | ast.IfExp(test) | ast.While(test) | ast.Assert(test) if node is test:
                return ["tested"]
            case ast.For(target, items) | ast.comprehension(target, items):
                return ["tested", *(self.stored_in([target]) if node is items else [])]
            case ast.Raise() | ast.Assert():  # It's an error's message.
                return ["printed"]
            case ast.Return() | ast.Lambda():
                return ["returned"]
            case ast.Assign(targets):
                return self.stored_in(targets)
            case ast.AnnAssign(target) | ast.AugAssign(target):
                return self.stored_in([target])
            case ast.NamedExpr(target):
                return [parent, *self.stored_in([target])]
            case ast.expr() | ast.keyword() if not isinstance(parent, (ast.Yield, ast.YieldFrom)):
                return [parent]
        return ["other"]

    def callees(self, call):
        return self.functions.get(last_name(call), [])

    def as_argument(self, argument, call):
        if functions := self.callees(call):
            uses = set().union(*(self.of_parameter(each, parameter_for(argument, call, each)) for each in functions))
            return [call if each == "returned" else each for each in uses]
        match call.func:
            case ast.Attribute(ast.Name(collection), name) if name in ADDERS:
                return [Variable(collection, self.owners[call])]
        return ["printed" if ast.unparse(call.func) in PRINTERS else call]

    def of_parameter(self, function, name):
        if (function, name) not in self.parameters:
            self.parameters[function, name] = set()  # for a function that calls itself
            self.parameters[function, name] = self.follow([Variable(name, function)]) if name else {"other"}
        return self.parameters[function, name]

    def home(self, name, owner):
        while owner is not self.tree and name not in self.locals[owner]:
            owner = self.owners[owner]
        return owner

    def reads_of(self, name, owner):
        home = self.home(name, owner)
        return [each for each in self.reads[name] if self.home(name, self.owners[each]) is home]

    def stored_in(self, targets):
        stores = [each for target in targets for each in ast.walk(target) if isinstance(getattr(each, "ctx", None), ast.Store)]
        if any(isinstance(each, (ast.Attribute, ast.Subscript)) or isinstance(self.owners[each], ast.ClassDef) for each in stores):
            return ["other"]
        return [Variable(each.id, self.owners[each], each if 1 < len(self.stores[each.id]) <= MAX_STORES else None)
                for each in stores if isinstance(each, ast.Name)]

    def steps_in(self, owner):
        """The step that each of its nodes is in."""
        return {each: step for step in flow.Graph(owner, self.helpers).steps if step.node for each in ast.walk(step.node)}

    def reads_after(self, name, owner, store):
        """The reads that may find this value. One variable often holds several things in turn."""
        reads, steps = self.reads_of(name, owner), self.steps_in(owner)
        if not (first := steps.get(store)):
            return reads
        later = flow.reached(first.nexts + first.on_error, lambda step: [] if name in step.stores else step.nexts + step.on_error)
        return [each for each in reads if (step := steps.get(each, first)) is first or step in later]
