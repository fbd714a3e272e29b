#!/usr/bin/env python3
"""Puts a call in each part of each kind of statement. A plan has to make those calls as often as Python, and in its order."""
import itertools
import re

import comparing

PRELUDE = """\
import dataclasses
class Box:
    n = 6
    items = [1]
    def __enter__(self): return self
    def __exit__(self, *error): pass
    def f(self, *args, **options): return self
def note(at, value):
    calls.append(at)
    return value
box, row, calls = Box(), {'n': 6, 'box': Box()}, []
box.inner = Box()
"""

# Each <part> goes through note(). | is between the lines.
TARGETS = ["<box>.n", "<box>.inner.n", "<row>[<'n'>]", "<row>[<'box'>].n", "<box>.items[<0>]", "<box>.f(<1>).n"]
STORES = ["@ = <1>", "@ += <1>", "@ *= <2>", "@: int = <1>", "@ = <box>.m = <1>", "@, <box>.m = <1>, <2>", "for @ in <[1, 2]>: pass"]
OTHERS = [
    "<box>.items += <[2]>", "<[1, 2]>[<0>:<1>] = <[3]>", "del <row>[<'n'>]", "<0> < <1> < <2> < <1> < <3>", "<0> or <1> and <2>",
    "<1> if <0> else <2>", "<box>.f(<1>, *<[2]>, a=<3>, **<dict(b=4)>)", "f'{<1>:{<2>}}'", "[<1>, *<[2]>, {<3>: <4>}]",
    "{<x>: <1> for x in <[1, 2]> if <x>}", "any(<x> for x in <[0, 1, 2]>)", "(x := <1>) + <x>", "assert <1>, <2>",
    "with <box> as <box>.m, <box>: pass", "def f(a=<1>, *, b=<2>): pass|f(); f()", "class A(<Box>): n = <1>|A(); A()",
    "try: <1> / <0>|except ZeroDivisionError: <2>|finally: <3>",
    "@dataclasses.dataclass|class A: n: int = <1>|A(); A()",
    "@dataclasses.dataclass|class A: n: int = dataclasses.field(default=<1>, init=False)|A(); A()",
    "@dataclasses.dataclass|class A: n: int = <1>|@dataclasses.dataclass|class B(A): m: int = <2>|B(); B()",
]

# The first reply picks the case, and the second is only asked for if the calls are Python's.
script, cases = PRELUDE + "case = int(input('case'))\n", [store.replace("@", target) for store in STORES for target in TARGETS] + OTHERS
for at, case in enumerate(cases):
    numbers, variables = itertools.count(), {"__name__": "__main__"}
    code = re.sub(r"<(\S[^<>]*)>", lambda part: f"note({next(numbers)}, {part[1]})", case).replace("|", "\n    ")
    exec(f"{PRELUDE}if True:\n    {code}", variables)
    script += f"if case == {at}:\n    {code}\n    agrees = calls == {variables['calls']}\n"

comparing.expect_agreement(script, cases)
