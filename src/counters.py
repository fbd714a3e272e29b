"""Finds the counters that pick the item which a prompt names, as in `input(f"Wipe {drives[i]}? ")`. They don't count tries."""
import ast

from definitions import arguments, positional_names
from pieces import assignments, last_name, texts, texts_loaded
from scopes import local_names, same_scope
from stated import is_literal


def written_lists(tree):
    """The variables that only ever hold what's written in the script, such as a prompt for each try."""
    nodes = list(ast.walk(tree))
    literals = {target for target, statement in assignments(nodes) if isinstance(statement, ast.Assign) and is_literal(statement.value)}
    others = {each.id for each in nodes if isinstance(each, ast.Name) and isinstance(each.ctx, ast.Store) and each not in literals}
    others |= texts(each.value for each in nodes if isinstance(each, ast.Attribute) and each.attr in ("append", "extend", "insert", "update"))
    others |= texts(each.value for each in nodes if isinstance(each, ast.Subscript) and isinstance(each.ctx, ast.Store))
    return texts(literals) - others


class Counters:
    """Functions go by their names alone."""

    def __init__(self, tree, definitions):
        self.written, self.functions, self.calls = written_lists(tree), definitions.by_name(ast.FunctionDef), {}

    def picks_prompt(self, counter, nodes):
        return "prompt" in self.follow(nodes, {counter}, set())

    def follow(self, nodes, counts, items):
        """Whether a picked item gets into a "prompt", or is "returned". The sets have the variables that hold each."""
        size = None
        while size != (size := len(counts) + len(items)):
            for target, statement in assignments(nodes):
                if self.has_item(statement.value, counts, items):
                    items.add(ast.unparse(target))
                elif counts & texts_loaded(statement.value):
                    counts.add(ast.unparse(target))

        found = set()
        for node in nodes:
            match node:
                case ast.Call(ast.Name("input"), [prompt]) if self.has_item(prompt, counts, items):
                    found.add("prompt")
                case ast.Call():
                    found |= self.follow_call(node, counts, items) - {"returned"}
                case ast.Return(value) if value and self.has_item(value, counts, items):
                    found.add("returned")
        return found

    def has_item(self, expression, counts, items):
        def is_item(node):
            match node:
                case ast.Subscript(owner, key) if counts & texts_loaded(key):
                    return not (is_literal(owner) or ast.unparse(owner) in self.written)
                case ast.Call():
                    return "returned" in self.follow_call(node, counts, items)
            return isinstance(node, (ast.Name, ast.Subscript)) and ast.unparse(node) in items

        return any(map(is_item, ast.walk(expression)))

    def follow_call(self, call, counts, items):
        found = set()
        for function in self.functions.get(last_name(call), []):
            given = given_to(function, call)
            inner_counts = counts - local_names(function) | {name for name, value in given.items() if counts & texts_loaded(value)}
            inner_items = items - local_names(function) | {name for name, value in given.items() if self.has_item(value, counts, items)}
            if (key := (function, frozenset(inner_counts), frozenset(inner_items))) not in self.calls:
                self.calls[key] = set()  # for a function that calls itself
                self.calls[key] = self.follow(list(same_scope(function.body)), inner_counts, inner_items)
            found |= self.calls[key]
        return found

    def steps_in_calls(self):
        """The arguments by which a function that calls itself moves such a counter on."""
        found = set()
        for function in (each for named in self.functions.values() for each in named):
            inside = list(same_scope(function.body))
            for call in (each for each in inside if isinstance(each, ast.Call) and ast.unparse(each.func) == function.name):
                found |= {value for name, value in given_to(function, call).items()
                          if isinstance(value, ast.BinOp) and self.picks_prompt(name, inside)}
        return found


def given_to(function, call):
    """Whatever is called as an attribute is taken for a method, whose first parameter is its owner."""
    return dict(arguments(call, positional_names(function)[isinstance(call.func, ast.Attribute):]))
