#!/usr/bin/env python3
"""Goes through each kind of collection while changing it in each way, and compares the plans with Python."""
import comparing

LIST_CHANGES = ["pass", "c.append('7')", "c.append('x')", "c.pop()", "c.pop(0)", "c[-1] = '7'", "c.clear()"]
EARLIER_CHANGES = ["c[0] = '7'", "c[1] = ''", "c.insert(0, '')", "c.reverse()", "c.remove(item)"]
DICT_CHANGES = ["pass", "c['7'] = '7'", "c['3'] = '7'", "del c['1']", "del c['3']", "c.clear()"]
KINDS = [
    ("['1', '2', '3']", ["c", "c[:]", "enumerate(c)", "zip(c, 'abcd')", "map(int, c)"], LIST_CHANGES),
    ("['1', '2', 'x']", ["map(int, c)", "enumerate(map(int, c))"], LIST_CHANGES),
    ("dict(zip('123', '456'))", ["c", "list(c)", "c.keys()", "c.values()", "c.items()", "enumerate(c.items())"], DICT_CHANGES),
    ("['', '1', '2', '3']", ["filter(None, c)", "filter(str.isdigit, c)"], LIST_CHANGES + EARLIER_CHANGES),
    ("['1', '2', '3']", ["reversed(c)"], ["pass", "c.append('7')", "c.pop()", "c.remove(item)", "c[-1] = '7'"]),
    ("dict(zip('123', '456'))", ["reversed(c)", "reversed(c.items())"], DICT_CHANGES),
]

# For these the plan may stop instead, unless nothing changes.
HARD_KINDS = [
    ("['', '1', '2', '3']", ["reversed(c)", "zip(reversed(c), c)", "enumerate(filter(None, c))", "filter(None, reversed(c))"],
     LIST_CHANGES + EARLIER_CHANGES[:-1]),
    ("dict(zip('123', '456'))", ["reversed(c.values())"], ["pass", "c['1'] = '7'"]),
]

CASE = """\
    c, seen = {start}, []
    try:
        for item in {items}:
            seen.append(item)
            if len(seen) == {round}: {change}
    except ValueError: seen.append('bad item')
    except RuntimeError: seen.append('changed size')
"""


def cases_of(kinds):
    return [CASE.format(start=start, items=items, change=change, round=round)
            for start, iterables, changes in kinds for items in iterables for change in changes for round in (1, 3)]


cases = cases_of(KINDS) + cases_of(HARD_KINDS)
may_stop = {case for case in cases_of(HARD_KINDS) if ": pass" not in case} - set(cases_of(KINDS))

# The first reply picks the case, and the second is only asked for if the loop goes as it did under Python.
script = "case = int(input('case'))\n"
for at, case in enumerate(cases):
    variables = {}
    exec("if True:\n" + case, variables)
    script += f"if case == {at}:\n{case}    agrees = seen == {variables['seen']}\n"

comparing.expect_agreement(script, cases, may_stop)
