"""Finds the code that may fail on what it's given, for when that code isn't walked through."""
import ast

from classes import last_name
from flow import EXITS
from scopes import FUNCTIONS, bound_names, same_scope

CONVERSIONS = {"Decimal", "float", "fromisoformat", "index", "int", "strptime"}
CONSTRUCTORS = {"__call__", "__init__", "__new__", "__post_init__"}
CATCH_BAD_VALUES = {"BaseException", "Exception", "KeyError", "LookupError", "ValueError"}


def caught(handler):
    classes = handler.type or ast.Name("BaseException")
    return {last_name(each) for each in getattr(classes, "elts", [classes])}


def unhandled(node):
    """All that's in the node, apart from what a handler deals with, and the handlers for a failing disk."""
    yield node
    is_handled = isinstance(node, ast.Try) and any(caught(each) & CATCH_BAD_VALUES for each in node.handlers)
    for child in ast.iter_child_nodes(node):
        is_for_disk = isinstance(child, ast.ExceptHandler) and caught(child) <= {"IOError", "OSError"}
        if not (is_handled and child in node.body or is_for_disk):
            yield from unhandled(child)


class Refusals:
    """Functions, classes and methods go by their names alone."""

    def __init__(self, tree):
        self.tables = bound_names(list(same_scope(tree.body)))
        self.parsers = {ast.unparse(target) for each in ast.walk(tree) if isinstance(each, ast.Assign)
                        and last_name(each.value).endswith("Parser") for target in each.targets}
        self.classes = {each.name: each for each in ast.walk(tree) if isinstance(each, ast.ClassDef)}
        definitions = [each for each in ast.walk(tree) if isinstance(each, (*FUNCTIONS, ast.ClassDef)) and hasattr(each, "name")]
        self.names = set()
        while more := {each.name for each in definitions if each.name not in self.names and "__call__" in self.checks(each)}:
            self.names |= more

    def is_refusal(self, node):
        match node:
            case ast.Assert():
                return True
            case ast.Raise(error) if error:
                return last_name(error) not in ("NotImplementedError", "StopIteration", "SystemExit")
            case ast.Call(function, [first, *_]) if ast.unparse(function) in EXITS:
                return not isinstance(first, ast.Constant) or bool(first.value)
            case ast.Call(ast.Attribute(owner, "error")) if ast.unparse(owner) in self.parsers or "parser" in ast.unparse(owner):
                return True
            case ast.Call(_, [first, *_]) if last_name(node) in CONVERSIONS:
                return not isinstance(first, ast.Constant)
            case ast.Subscript(ast.Name(table), key, ast.Load()):
                return table in self.tables and not isinstance(key, (ast.Constant, ast.Slice))
            case ast.Call(ast.Name(name)) | ast.Attribute(_, name):
                return name in self.names
        return False

    def refuses(self, node):
        return any(map(self.is_refusal, unhandled(node)))

    def checks(self, node):
        """The methods by which a definition may refuse something. Calling it is "__call__"."""
        if not isinstance(node, ast.ClassDef):
            return {"__call__"} if self.refuses(node) else set()

        found = {each.name for each in node.body if isinstance(each, FUNCTIONS) and self.refuses(each)}
        for base in map(last_name, node.bases):
            if base in self.classes and self.classes[base].lineno < node.lineno:
                found |= self.checks(self.classes[base])
            elif base.endswith(("Enum", "Flag")):
                found |= {"__call__", "__getitem__"}
            elif base.endswith("Parser"):
                found |= {"error", "exit"}
        return found | {"__call__"} if found & CONSTRUCTORS else found
