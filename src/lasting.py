"""Finds the assignments whose values last beyond their own round of a loop that asks."""
import ast
from typing import NamedTuple

import flow
from flow import reached
from retries import builds_on
from scopes import FUNCTIONS


class Lasting(NamedTuple):
    variable: str
    inner_loop: ast.AST  # a loop inside that one, to which it means nothing, or None


class Rounds:
    """The ways round one loop."""

    def __init__(self, graph, loop):
        self.loop, self.heads, self.head = loop, graph.heads, graph.heads[loop]
        self.inside = {step for step in graph.steps if loop in step.loops}
        self.assigned = {variable for step in self.inside for variable in step.stores}
        self.openings = {step for step in reached([self.head], lambda step: [] if step.asks else self.nexts(step)) if step.asks}

        # What decides whether a round leaves, by a jump or by setting something that does.
        self.outcomes = {step for step in self.inside - {self.head} if set(step.nexts) - self.inside}
        self.sides, count = {}, 0
        while self.openings and count < len(self.outcomes):
            count = len(self.outcomes)
            self.sides = {step: sides for step in self.inside if (sides := self.better_sides(step)) is not None}
            self.outcomes |= {step for step in self.inside if any(map(self.is_deciding, step.stores))}

    def nexts(self, step):
        return [each for each in step.nexts + step.on_error if each in self.inside]

    def better_sides(self, test):
        """The sides that have all the other's outcomes and more. It's None if the test makes no difference."""
        if len(test.nexts) != 2 or not test.node:
            return None
        first, second = (reached([side], lambda step: [] if step in self.openings else self.nexts(step)) & self.outcomes
                         for side in test.nexts)
        return None if first == second else test.nexts[:1] * (first > second) + test.nexts[1:] * (second > first)

    def deciders(self, variable):
        return [step for step in [*self.sides, *self.outcomes] if step.uses(variable) and (step in self.sides or step.stores)]

    def is_deciding(self, variable):
        return bool(self.deciders(variable))

    def carried(self, store, variable, nexts):
        """The steps that can see the stored value, from a later round's first question on."""
        def goes_on(step):
            return [] if variable in step.stores else nexts(step)

        if self.head not in reached(nexts(store), goes_on):
            return set()
        openings = reached([self.head], goes_on) & self.openings
        return reached([each for each in openings if variable not in each.stores], goes_on)

    def is_flag(self, store, variable):
        """Whether the value can decide that a later round leaves."""
        def decides(test):
            # A value that has failed a test on its own would only fail it again.
            is_alone = test in self.sides and not test.asks and not any(map(test.uses, self.assigned - {variable}))
            return test in self.carried(store, variable, lambda step: [
                each for each in self.nexts(step) if not (is_alone and step is test) or each in self.sides[test]])

        return any(map(decides, self.deciders(variable)))

    def lasting(self, store, variable):
        inner = store.loops[store.loops.index(self.loop) + 1:]
        goes_round = inner and self.heads[inner[0]] in reached(store.nexts, lambda step: step.nexts if inner[0] in step.loops else [])
        return Lasting(variable, inner[0] if goes_round else None)


def is_afresh(step, target, loop):
    """Whether it's neither a count nor a constant that every round sets."""
    match step.node:
        case ast.Assign(value=ast.Constant()) if step.node in loop.body:
            return False
        case ast.Assign() | ast.AugAssign() if hasattr(target, "ctx") and isinstance(target.ctx, ast.Store):
            return not builds_on(target, step.node)
    return not isinstance(target, ast.BinOp)


def flags(tree):
    """The targets, and the arguments of functions that call themselves, that set flags. The innermost loop decides."""
    found, helpers = {}, flow.Helpers(tree)
    for owner in [tree, *(each for each in ast.walk(tree) if isinstance(each, FUNCTIONS) and hasattr(each, "name"))]:
        graph = flow.Graph(owner, helpers)
        for loop, head in graph.heads.items():
            if not any(head in step.nexts for step in graph.steps if loop in step.loops):
                continue
            rounds = Rounds(graph, loop)
            found |= {target: rounds.lasting(step, variable) for step in rounds.inside for variable, target in step.stores.items()
                      if is_afresh(step, target, loop) and rounds.is_flag(step, variable)}
    return found
