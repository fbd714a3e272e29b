"""Finds the script's functions and classes by their names alone, and matches a call's arguments to parameters."""
import ast


class Definitions:
    """Methods and inner functions are among them, so one name may have several."""

    def __init__(self, tree):
        self.named = []
        for node in ast.walk(tree):
            match node:
                case ast.Assign([ast.Name(name)], ast.Lambda() as function):
                    self.named.append((name, function))
                case ast.FunctionDef(name) | ast.AsyncFunctionDef(name) | ast.ClassDef(name):
                    self.named.append((name, node))

    def of_kind(self, *kinds):
        return [node for _, node in self.named if isinstance(node, kinds)]

    def by_name(self, *kinds):
        """Each pass names the kinds that it follows. A lambda goes by the variable that it's assigned to."""
        found = {}
        for name, node in self.named:
            if isinstance(node, kinds):
                found.setdefault(name, []).append(node)
        return found


def positional_names(function):
    return [each.arg for each in function.args.posonlyargs + function.args.args]


def arguments(call, positional):
    """Pairs each argument with its keyword, or with the name at its position, as far as those names go.

    Which names the positions have is up to the caller, since a function that's found by its name may be a method.
    """
    return [*zip(positional, call.args), *((each.arg, each.value) for each in call.keywords)]
