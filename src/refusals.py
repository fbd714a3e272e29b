"""Finds the code that may fail on what it's given, or swallow an error, for when that code isn't walked through."""
import ast
import builtins

from flow import EXITS
from pieces import last_name
from scopes import DEFS, FUNCTIONS, bound_names, same_scope

CONVERSIONS = {"Decimal", "float", "fromisoformat", "index", "int", "strptime"}
CONSTRUCTORS = {"__call__", "__init__", "__new__", "__post_init__"}
CATCH_BAD_VALUES = {"BaseException", "Exception", "KeyError", "LookupError", "ValueError"}


def caught(handler):
    classes = handler.type or ast.Name("BaseException")
    return {last_name(each) for each in getattr(classes, "elts", [classes])}


def unhandled(node):
    """All that's in the node, apart from what a handler deals with, and the handlers for a failing disk."""
    yield node
    is_handled = isinstance(node, ast.Try) and any(caught(each) & CATCH_BAD_VALUES for each in node.handlers)
    for child in ast.iter_child_nodes(node):
        is_for_disk = isinstance(child, ast.ExceptHandler) and caught(child) <= {"IOError", "OSError"}
        if not (is_handled and child in node.body or is_for_disk):
            yield from unhandled(child)


def names_in(node):
    return {each.id for each in ast.walk(node) if isinstance(each, ast.Name)}


def pauses(nodes):
    return [each for each in same_scope(nodes) if isinstance(each, (ast.Yield, ast.YieldFrom))]


def may_return_true(nodes):
    returned = [each.value for each in same_scope(nodes) if isinstance(each, ast.Return) and each.value]
    return any(not isinstance(each, ast.Constant) or each.value for each in returned)


def error_name(name):
    """Any name but one of Python's own may stand for any error."""
    return getattr(builtins, name, BaseException).__name__


class Refusals:
    """Functions, classes and methods go by their names alone."""

    def __init__(self, tree, definitions):
        self.tables = bound_names(list(same_scope(tree.body)))
        self.parsers = {ast.unparse(target) for each in ast.walk(tree) if isinstance(each, ast.Assign)
                        and last_name(each.value).endswith("Parser") for target in each.targets}
        self.classes = {name: classes[-1] for name, classes in definitions.by_name(ast.ClassDef).items()}
        defined = definitions.of_kind(*DEFS, ast.ClassDef)
        self.variables = {each.id for each in same_scope(tree.body) if isinstance(each, ast.Name) and isinstance(each.ctx, ast.Store)}
        self.has_suppress = any(isinstance(each, ast.Call) and last_name(each) == "suppress" for each in ast.walk(tree))
        self.swallowers = set()
        while more := {each.name for each in defined if each.name not in self.swallowers and self.catches(each)}:
            self.swallowers |= more
        self.names = set()
        while more := {each.name for each in defined if each.name not in self.names and "__call__" in self.checks(each)}:
            self.names |= more

    def is_refusal(self, node):
        match node:
            case ast.Assert():
                return True
            case ast.Raise(error) if error:
                return last_name(error) not in ("NotImplementedError", "StopIteration", "SystemExit")
            case ast.Call(function, [first, *_]) if ast.unparse(function) in EXITS:
                return not isinstance(first, ast.Constant) or bool(first.value)
            case ast.Call(ast.Attribute(owner, "error")) if ast.unparse(owner) in self.parsers or "parser" in ast.unparse(owner):
                return True
            case ast.Call(_, [first, *_]) if last_name(node) in CONVERSIONS:
                return not isinstance(first, ast.Constant)
            case ast.Subscript(ast.Name(table), key, ast.Load()):
                return table in self.tables and not isinstance(key, (ast.Constant, ast.Slice))
            case ast.Call(ast.Name(name)) | ast.Attribute(_, name):
                return name in self.names
        return False

    def refuses(self, node):
        return any(map(self.is_refusal, unhandled(node)))

    def refuses_after_pause(self, node):
        """Whether a generator goes on from its `yield` to check something that the body of a `with` can reach."""
        for pause in pauses(node.body) if isinstance(node, ast.FunctionDef) else []:
            shared = names_in(pause) | {each.arg for each in node.args.args} | self.variables
            in_handlers = {inner for each in ast.walk(node) if isinstance(each, ast.ExceptHandler) for inner in ast.walk(each)}
            later = [each for each in unhandled(node) if getattr(each, "lineno", 0) > pause.lineno and each not in in_handlers]
            checked = [each.test for each in later if isinstance(each, ast.If) and self.refuses(each)]
            if any(names_in(each) & shared for each in checked + list(filter(self.is_refusal, later))):
                return True
        return False

    def checks(self, node):
        """The methods by which a definition may refuse something. Calling it is "__call__"."""
        if not isinstance(node, ast.ClassDef):
            return {name for name, holds in [("__call__", self.refuses), ("__exit__", self.refuses_after_pause)] if holds(node)}

        found = {each.name for each in node.body if isinstance(each, FUNCTIONS) and self.refuses(each)}
        for base in map(last_name, node.bases):
            if base in self.classes and self.classes[base].lineno < node.lineno:
                found |= self.checks(self.classes[base])
            elif base.endswith(("Enum", "Flag")):
                found |= {"__call__", "__getitem__"}
            elif base.endswith("Parser"):
                found |= {"error", "exit"}
        return found | {"__call__"} if found & CONSTRUCTORS else found

    def lets_through(self, handler):
        """Whether the script still fails, as it would have without the handler."""
        match handler.body[-1]:
            case ast.Raise(None):
                is_failure = True
            case ast.Expr(ast.Call(function) as call):
                is_failure = ast.unparse(function) in EXITS and self.is_refusal(call)
            case _:
                is_failure = False
        return is_failure and not any(isinstance(each, ast.Return) for each in same_scope(handler.body))

    def catches(self, node):
        """The errors that a definition may swallow or replace, as a context manager."""
        if isinstance(node, ast.ClassDef):
            swallows = any(getattr(each, "name", "") == "__exit__" and may_return_true(each.body) for each in node.body)
            return {"BaseException"} if swallows or set(map(last_name, node.bases)) & {"suppress", *self.swallowers} else set()

        found = set()
        for each in same_scope(node.body) if isinstance(node, ast.FunctionDef) else []:
            if isinstance(each, ast.Try) and pauses(each.body):
                found |= {name for handler in each.handlers if not self.lets_through(handler) for name in caught(handler)}
                if any(isinstance(inner, (ast.Return, ast.Break)) for inner in same_scope(each.finalbody)):
                    found.add("BaseException")
            elif isinstance(each, ast.With) and pauses(each.body):
                if any(last_name(item.context_expr) in {"suppress", *self.swallowers} for item in each.items):
                    found.add("BaseException")
        return set(map(error_name, found))

    def stacks_handler(self, manager):
        return last_name(manager) == "ExitStack" and (self.has_suppress or bool(self.swallowers))
