"""Finds the assignments whose values last beyond their own round of a loop that asks."""
import ast
from typing import NamedTuple

import flow
from flow import reached
from retries import builds_on, early_exits
from scopes import DEFS, same_scope


class Lasting(NamedTuple):
    variable: str
    inner_loop: ast.AST  # a loop inside that one, to which it means nothing, or None


def makes_owner(step, item):
    """Whether the step gives a new dict or list to the variable that an item such as `drive['size']` is in."""
    match step.node:
        case ast.Assign(value=ast.Dict() | ast.List() | ast.Call(ast.Name("dict" | "list"))):
            return item.partition("[")[0] in step.stores
    return False


class Rounds:
    """The ways round one loop."""

    def __init__(self, graph, loop):
        self.graph, self.loop, self.head = graph, loop, graph.heads[loop]
        self.inside = {step for step in graph.steps if loop in step.context.loops}
        self.assigned = {variable for step in self.inside for variable in step.stores}
        self.openings = {step for step in reached([self.head], lambda step: [] if step.asks else self.nexts(step)) if step.asks}
        self.replies = set()
        while more := {variable for step in self.inside if self.is_from_reply(step) for variable in step.stores} - self.replies:
            self.replies |= more

        # What decides whether a round leaves, by a jump or by setting something that does.
        self.outcomes = {step for step in self.inside - {self.head} if set(step.nexts) - self.inside}
        self.sides, count = {}, 0
        while self.openings and count < len(self.outcomes):
            count = len(self.outcomes)
            self.sides = {step: sides for step in self.inside if (sides := self.better_sides(step)) is not None}
            self.outcomes |= {step for step in self.inside if any(map(self.is_deciding, step.stores))}

    def nexts(self, step):
        return [each for each in step.nexts + step.on_error if each in self.inside]

    def better_sides(self, test):
        """The sides that have all the other's outcomes and more. It's None if the test makes no difference."""
        if len(test.nexts) != 2 or not test.node:
            return None
        first, second = (reached([side], lambda step: [] if step in self.openings else self.nexts(step)) & self.outcomes
                         for side in test.nexts)
        return None if first == second else test.nexts[:1] * (first > second) + test.nexts[1:] * (second > first)

    def deciders(self, variable):
        return [step for step in [*self.sides, *self.outcomes] if step.uses(variable) and (step in self.sides or step.stores)]

    def is_deciding(self, variable):
        return bool(self.deciders(variable))

    def carried(self, store, variable, nexts):
        """The steps that can see the stored value, from a later round's first question on."""
        def goes_on(step):
            return [] if variable in step.stores or makes_owner(step, variable) else nexts(step)

        if self.head not in reached(nexts(store), goes_on):
            return set()
        openings = reached([self.head], goes_on) & self.openings
        return reached([each for each in openings if variable not in each.stores], goes_on)

    def is_flag(self, store, variable):
        """Whether the value can decide that a later round leaves."""
        def decides(test):
            # A value that has failed a test on its own would only fail it again.
            is_alone = test in self.sides and not test.asks and not any(map(test.uses, self.assigned - {variable}))
            return test in self.carried(store, variable, lambda step: [
                each for each in self.nexts(step) if not (is_alone and step is test) or each in self.sides[test]])

        return any(map(decides, self.deciders(variable)))

    def is_from_reply(self, step):
        return step.asks or any(map(step.uses, self.replies))

    def is_yet_to_be_checked(self, store, variable):
        """Whether the rest of the round can still find the reply, or one that came with it, to be bad."""
        guards = {name for test in store.context.guards for name in flow.depends_on(test)}
        rest = reached(store.nexts, lambda step: [] if step is self.head else self.nexts(step))
        if any(len(step.nexts) == 2 and any(map(step.uses, self.replies - guards - {variable})) for step in rest):
            return True

        # Or a way out follows in its own block, so that it's only accepted by leaving.
        later = set(same_scope(store.context.later))
        tested = flow.depends_on(self.loop.test) if isinstance(self.loop, ast.While) else set()
        return bool(later & set(early_exits(self.loop))) or any(step.node in later and tested & step.stores.keys() for step in rest)

    def holds_reply(self, store, variable):
        """Whether the value is from a reply, and is left for a later round, or the code after the loop, to use."""
        if not self.is_from_reply(store):
            return False
        seen = self.carried(store, variable, lambda step: step.nexts + step.on_error)
        is_used = any(step.uses(variable) for step in seen) or self.graph.end in seen and self.graph.outlives(variable)
        return is_used and not self.is_yet_to_be_checked(store, variable)

    def lasting(self, store, variable):
        inner = store.context.loops[store.context.loops.index(self.loop) + 1:]
        goes_round = inner and self.graph.heads[inner[0]] in reached(store.nexts, lambda step: step.nexts if inner[0] in step.context.loops else [])
        return Lasting(variable, inner[0] if goes_round else None)


def is_afresh(step, target, loop):
    """Whether it's neither a count nor a constant that every round sets."""
    match step.node:
        case ast.Assign(value=ast.Constant()) if step.node in loop.body:
            return False
        case ast.Assign() | ast.AugAssign() if hasattr(target, "ctx") and isinstance(target.ctx, ast.Store):
            return not builds_on(target, step.node)
    return not isinstance(target, ast.BinOp)


def find(tree, definitions, helpers):
    """Returns the targets that set flags, and those that hold replies. The innermost loop decides.

    An argument of a function that calls itself counts as a target.
    """
    flags, held = {}, {}
    for owner in [tree, *definitions.of_kind(*DEFS)]:
        graph = flow.Graph(owner, helpers)
        for loop, head in graph.heads.items():
            if not any(head in step.nexts for step in graph.steps if loop in step.context.loops):
                continue
            rounds = Rounds(graph, loop)
            for step in rounds.inside if rounds.openings else []:
                for variable, target in step.stores.items():
                    if is_afresh(step, target, loop) and rounds.is_flag(step, variable):
                        flags[target] = rounds.lasting(step, variable)
                    if rounds.holds_reply(step, variable):
                        held[target] = rounds.lasting(step, variable)
    return flags, held
