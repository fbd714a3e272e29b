#!/usr/bin/env python3
"""Makes a test for each part in each way, lets replies pick among them in each way, and really runs the script.

The columns have to be those of the same script with each test written out. Every answer names its own column,
so the run shows which part each column has answered for.
"""
import itertools
import re
from pathlib import Path

import harness

NAMES = ["lid", "fan", "pen"]
ASK = "input(f'Is the {part} ok? ') and input('Why? ')"
FACTORY = f"def make(part): return lambda: {ASK}|"
WRITTEN_OUT = "".join(f"def {name}(): return {ASK.replace('{part}', name)}|" for name in NAMES)

# Each makes the functions lid, fan and pen. | is between the lines.
MAKERS = [
    FACTORY + "lid, fan, pen = make('lid'), make('fan'), make('pen')",
    FACTORY + "lid, fan, pen = {name: make(name) for name in NAMES}.values()",
    FACTORY + "def wrap(name): return make(name.lower())|lid, fan, pen = [wrap(name.upper()) for name in NAMES]",
    f"lid, fan, pen = [lambda part=part: {ASK} for part in NAMES]",
    f"made = []|for name in NAMES:|  def test(part=name): return {ASK}|  made.append(test)|lid, fan, pen = made",
    f"def make(part):|  runs = 0|  def test():|    nonlocal runs|    runs += 1|    return {ASK}|  return test|lid, fan, pen = [make(name) for name in NAMES]",
    "def logged(f): return lambda: f()|" + WRITTEN_OUT + "lid, fan, pen = logged(lid), logged(fan), logged(pen)",
]

# Each runs some of them, by the replies a and b.
PICKERS = [
    "{0: lid, 1: fan, 2: pen}[a + b]()",
    "test = lid if a else fan|if b: test = pen|test()",
    "def run(test): test()|run([lid, fan, pen][a + b])",
    "tests = [lid, fan, pen]|if a: tests = tests[1:]|if b: tests.reverse()|for test in tests: test()",
    "tests = {'l': lid, 'f': fan, 'p': pen}|if a: del tests['l']|if b: tests.pop('f')|for key, test in tests.items(): test()",
    "tests = [(1, lid), (2, fan), (3, pen)]|tests.pop(a + b)|for number, test in tests: test()",
    "tests = []|for n in range(a + b + 1): tests.append([pen, fan, lid][n])|for test in tests: test()",
]

# Here the replies decide which tests are made at all.
SHAPED = [
    "for test in [make(name) for name in NAMES if a or name != 'lid']: test()",
    "if a: NAMES.remove('lid')|for test in [make(name) for name in NAMES]: test()",
    "for _ in range(b):|  names = NAMES[a:]|  for test in [make(name) for name in names]: test()",
    "if a: NAMES.reverse()|tests = {name: make(name) for name in NAMES}|tests[NAMES[b]]()",
]

# The tool can't tell these apart, so it may stop.
HARD = ["def twice(part): return lambda: make(part)|[twice('lid'), twice('fan')][a]()()"]


def check(code, may_stop=False):
    """Returns the tree's columns, and each machine's replies."""
    script = f"NAMES = {NAMES}\na, b = int(input('a')), int(input('b'))\n" + code.replace("|", "\n") + "\n"
    columns = re.findall(r"\? ([\w#]+)  ", harness.tree(script).stdout)[2:]
    names = list(dict.fromkeys(column.partition("#")[0] for column in columns))
    rows = [[f"m{a}{b}", str(a), str(b), *names] for a, b in itertools.product([0, 1], repeat=2)]
    report, plans = harness.plan(script, [["machine", "a", "b", *names], *rows]).stdout, []
    for machine, *_ in rows:
        if may_stop and f"{machine}: stopped" in report:
            continue
        assert f"{machine}: ready" in report, f"{script}\n{report}"
        replies, prompts = Path(f"out/{machine}.replies").read_text().splitlines(), []
        exec(script, {"input": lambda prompt: (prompts.append(prompt), replies[len(prompts) - 1])[1]})
        asked = ["_".join(re.findall(r"\w+", prompt.lower())) for prompt in prompts[2:]]
        assert asked == [re.sub(r"_\d+$", "", reply) for reply in replies[2:]], f"{script}\n{machine} gives {replies} to {prompts}"
        plans.append(replies)
    return columns, plans


for picker in PICKERS:
    expected = check(WRITTEN_OUT + picker)
    for maker in MAKERS:
        assert (found := check(f"{maker}|{picker}")) == expected, f"{maker}\n{picker}\n{found}\n{expected}"
for code in SHAPED + HARD:
    check(FACTORY + code, may_stop=code in HARD)
