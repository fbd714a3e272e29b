#!/usr/bin/env python3
"""Lets two replies shape a list of parts in each way, and really runs the script on each machine's replies.

Every answer names its own column, so the run shows which part each column has answered for.
"""
import itertools
import re
from pathlib import Path

import harness

NAMES = ["lid", "fan", "pen", "dock"]

# Each makes `parts` from LID and the like, and the replies a and b. | is between the lines.
SHAPES = [
    "parts = [LID, FAN, PEN]|if a: parts.remove(LID)|if b: parts.remove(FAN)",
    "parts = [LID]|if a: parts.append(FAN)|if b: parts.insert(0, PEN)",
    "parts = [LID]|if a: parts += [FAN]|if b: parts.extend((PEN, DOCK))",
    "parts = [LID, FAN, PEN]|if a: parts.reverse()|if b: del parts[0]",
    "parts = [LID, FAN, PEN]|parts.pop(a + b)",
    "parts = [LID, FAN, PEN]|parts.insert(0, parts.pop(a + b))",
    "parts = [LID, FAN, PEN]|if a: parts.pop()|if b: parts[0], parts[1] = parts[1], parts[0]",
    "parts = [LID, FAN, PEN][a:2 + b]",
    "parts = [LID, FAN] if a else [FAN, PEN]|if b: parts = parts + [DOCK]",
    "parts = (LID, FAN) if a else (FAN, PEN)",
    "parts = (LID,)|if a: parts += (FAN,)|if b: parts += (PEN,)",
    "parts = [LID if a else FAN, PEN]",
    "parts = [[LID, FAN], [PEN], [FAN, DOCK, LID]][a + b]",
    "parts = {0: (LID, FAN), 1: (PEN, LID)}.get(a + b, [DOCK])",
    "parts = {0: {'parts': [LID]}, 1: {'parts': [FAN, LID]}}[a]['parts']|if b: parts.append(PEN)",
    "parts = [p for p, has in [(LID, a), (FAN, b), (PEN, 1)] if has]",
    "parts = [LID, FAN] if a else [FAN, PEN]|parts = [p for p in parts if b or p != FAN]",
    "parts = None|if a: parts = [LID, FAN]|parts = parts or [PEN]",
    "parts = []|for n in range(a + b + 1): parts.append([PEN, FAN, LID][n])",
    "parts = [LID]|for n in range(a + b): parts = parts + [[PEN, FAN][n]]",
    "def add(to, p): to.append(p)|parts, other = [LID], [LID]|add(parts if a else other, FAN)|if b: add(parts, PEN)",
    "laptop = {'parts': [LID]}|if a: laptop['old'] = True|if b: laptop['parts'].insert(0, FAN)|parts = laptop['parts']",
    "every = {'l': LID, 'f': FAN, 'p': PEN}|if a: del every['l']|if b: every['d'] = DOCK|parts = every.values()",
]
TEXT_SHAPES = [
    "parts = {LID, FAN}|if a: parts.add(PEN)|if b: parts -= {FAN}|parts = sorted(parts)",
    "parts = {LID: 1, FAN: 2}|if a: parts.pop(LID)|if b: parts.update({PEN: 3})",
    "parts = ['lid fan', 'pen lid'][a].split()|parts.sort(reverse=b)",
]

# How an item is written, and a loop that gets its name.
KINDS = [
    ("'<>'", "for name in parts:"),
    ("'<>'", "for n, name in enumerate(reversed(list(parts)), 1):"),
    ("'<>'", "for n, name in zip(range(9), map(str.lower, parts)):"),
    ("('<>', 5)", "for name, cost in parts:"),
    ("{'name': '<>'}", "for part in parts:\n    name = part['name']"),
]
ROUND = """
    if input(f'Is the {name} ok? ') != 'y':
        input(f'Describe the {name}: ')
"""

columns = [column.format(name) for name in NAMES for column in ("is_the_{}_ok", "describe_the_{}")]
rows = [[f"m{a}{b}", str(a), str(b), *columns] for a, b in itertools.product([0, 1], repeat=2)]

for shape, (item, loop) in [*itertools.product(SHAPES, KINDS), *itertools.product(TEXT_SHAPES, KINDS[:1])]:
    script = "".join(f"{name.upper()} = {item.replace('<>', name)}\n" for name in NAMES)
    script += "a, b = int(input('a')), int(input('b'))\n" + shape.replace("|", "\n") + "\n" + loop + ROUND
    report = harness.plan(script, [["machine", "a", "b", *columns], *rows])
    assert report.returncode == 0, f"{script}\n{report.stdout}{report.stderr}"
    assert not re.search(r"\? \w+_\d", Path("out/questions.txt").read_text()), f"{script}\nhas two sets of columns for a part"
    for machine, a, b, *_ in rows:
        replies = []

        def ask(prompt):
            replies.append({"a": a, "b": b}.get(prompt) or "_".join(re.findall(r"\w+", prompt.lower())))
            return replies[-1]

        exec(script, {"input": ask})
        assert Path(f"out/{machine}.replies").read_text().splitlines() == replies, (script, machine)
