#!/usr/bin/env python3
"""Generates scripts that look outside themselves, states true facts about each machine, and really runs them.

A reply file has to have just what the script asks for on that machine, however the script passes on or
changes what the facts are about. To search for longer, pass the first seed and the number of scripts.
"""
import collections
import copy
import io
import itertools
import random
import re
import sys
import types
from pathlib import Path

import harness

MACHINES = 16
OPTIONS = ["--silent", "probe"]
PRELUDE = """\
import probe, sys
args, config, disks = probe.options(), probe.load(), probe.disks()
r, flag, mine, row, alias = input('q0'), False, [], dict(), []
def have(path): return probe.exists(path)
def put(thing, value): thing.quick = value
def is_quick():
    if args.quick: return True
    return False
def read(name):
    with probe.open(name) as f: return f.read()
"""

TESTS = [
    "args.quick", "not args.quick", "is_quick()", "args.level > 1", "config['mode'] == 'x'", "config.get('mode') == r",
    "'x' in config['parts']", "len(disks) > 1", "'x' in disks", "alias", "'y' in alias", "have('x')", "have('y')", "have(r)",
    "probe.exists(r)", "len(probe.argv) > 1", "probe.argv[-1] == 'x'", "read('x') == 'x'", "read(r) == 'y'", "flag",
    "r == 'x'", "mine", "row.get('a')", "(<test> and <test>)", "(<test> or <test>)", "probe.secret()",
]
STATEMENTS = ["r = input(<prompt>)"] * 14 + [
    "flag = <test>", "args.quick = r == 'x'", "put(args, not flag)", "args.level += 1", "args.other = r", "config['mode'] = r",
    "config['other'] = r", "config.update(mode='y')", "config['parts'].append(r)", "alias = disks", "alias = config['parts']",
    "alias = probe.argv", "alias = list(disks)", "alias.append(r)", "alias.clear()", "disks.append(r)", "disks = disks[1:]",
    "probe.argv.append(r)", "mine = [each for each in disks if each == r]", "row['a'] = <test>", "args = probe.flipped()",
    "if <test>: sys.exit(0)", "if not probe.exists(r): sys.exit(1)",
]
BLOCKS = [
    "if <test>:", "if <test>:", "if <test>:|else:", "if <test>:|else:", "for each in disks[:2]:", "for each in tuple(config['parts']):",
    "for each in range(probe.secret()):", "try:\n    probe.open('x')|except OSError:", "try:\n    read('y')|except FileNotFoundError:",
]


def generate(chance):
    numbers = itertools.count(1)

    def fill(templates):
        return re.sub(r"<(\w+)>", lambda part: fill(TESTS) if part[1] == "test" else f"'q{next(numbers)}'", chance.choice(templates))

    def block(depth, size):
        lines = []
        for _ in range(size):
            if depth == 0 or chance.random() < 0.55:
                lines.append(fill(STATEMENTS))
                continue
            for heading in fill(BLOCKS).split("|"):
                lines += [*heading.split("\n"), *("    " + line for line in block(depth - 1, chance.randint(1, 2)))]
        return lines

    return PRELUDE + "\n".join(block(2, 7)) + "\n"


class OutOfReplies(BaseException):
    pass


class Machine:
    def __init__(self, chance):
        def some():
            return chance.sample("xy", chance.randint(0, 2))

        self.quick, self.level, self.secret = chance.random() < 0.5, chance.randint(1, 2), chance.randint(0, 2)
        self.config, self.disks, self.argv = {"mode": chance.choice("xy"), "parts": some()}, some(), ["s.py", *some()]
        self.files = {name: chance.choice("xy") for name in some()}
        self.stated, self.failed_opens = {}, []
        self.answers = collections.defaultdict(lambda: chance.choice("xy"))

    def facts(self, script):
        """Those about a variable are only true if the script never gives it another value."""
        values = {"probe.load()": self.config, "probe.disks()": self.disks, "probe.argv": self.argv, "config": self.config,
                  "config['mode']": self.config["mode"], "config.get('mode')": self.config["mode"],
                  "config['parts']": self.config["parts"], "len(probe.argv)": len(self.argv), "probe.argv[-1]": self.argv[-1]}
        if "flipped" not in script:
            values |= {"args.quick": self.quick, "is_quick()": self.quick, "not args.quick": not self.quick, "args.level": self.level}
        if "disks = " not in script.removeprefix(PRELUDE):
            values |= {"disks": self.disks, "len(disks)": len(self.disks), "'x' in disks": "x" in self.disks}
        facts = {expression: repr(value) for expression, value in values.items()}
        for name in "xy":
            facts[f"probe.exists({name!r})"] = facts[f"have({name!r})"] = repr(name in self.files)
            facts[f"probe.open({name!r})"] = "works" if name in self.files else "raises FileNotFoundError"
            facts[f"read({name!r})"] = repr(self.files[name]) if name in self.files else "raises FileNotFoundError"
        return facts

    def run(self, script, replies):
        """The prompts, as far as the first that has no reply, and whether the script ended well."""
        prompts = []

        def ask(prompt):
            prompts.append(prompt)
            if len(prompts) > len(replies):
                raise OutOfReplies
            return replies[len(prompts) - 1]

        def open_file(name):
            if name not in self.files:
                self.failed_opens.append(name)
                raise FileNotFoundError
            return io.StringIO(self.files[name])

        sys.modules["probe"] = types.SimpleNamespace(
            options=lambda: types.SimpleNamespace(quick=self.quick, level=self.level),
            flipped=lambda: types.SimpleNamespace(quick=not self.quick, level=0),
            load=lambda: copy.deepcopy(self.config), disks=self.disks.copy, argv=self.argv.copy(),
            exists=self.files.__contains__, open=open_file, secret=lambda: self.secret)
        try:
            exec(script, {"input": ask})
        except SystemExit as error:
            return prompts, "fails" if error.code else "ends"
        except FileNotFoundError:
            return prompts, "can't open"
        except IndexError:
            return prompts, "has no argv"
        except OutOfReplies:
            return prompts, "asks"
        return prompts, "ends"


def check_machine(script, machine, route):
    status = route.split()[1].rstrip(":")
    steps = re.findall(r'^  (\S+) \("(\w+)", line \d+\): "(\w)"$', route, re.M)
    assert all(machine.answers[column] == reply for column, _, reply in steps), "a reply isn't the table's"
    prompts, ending = machine.run(script, [reply for _, _, reply in steps])
    planned = [prompt for _, prompt, _ in steps]
    unstated = [name for name in machine.failed_opens if f"probe.open({name!r})" not in machine.stated]
    if unstated or ending == "has no argv":
        # What's unstated is assumed not to fail, as long as that would only end the questions sooner.
        assert status not in ("ready", "stopped") or prompts[:len(planned)] == planned[:len(prompts)], (unstated, prompts)
        assert status != "ready" or ending != "asks", (unstated, prompts)
    elif status == "rejected" and "asks again" not in route:
        # Answers that fail are rejected even if something unstated might have ended the script just before.
        may_end_first = "sys.exit(0)" in script
        assert prompts == planned and (ending in ("fails", "can't open") or ending == "ends" and may_end_first), (prompts, ending)
    elif status == "ready" and ending == "can't open":  # An unstated condition that isn't a check of a reply has led there.
        assert prompts == planned and "raises" in route, prompts
    else:
        assert prompts[:len(planned)] == planned, prompts
        assert status == "stopped" or ending == ("ends" if status == "ready" else "asks"), ending
    return status


def check_script(seed):
    chance = random.Random(seed)
    script, machines = generate(chance), [Machine(chance) for _ in range(MACHINES)]
    tree = harness.tree(script, *OPTIONS).stdout
    columns = sorted({re.sub(r"(#1)+$", "", "#".join([name, *rounds])) for name, marks in re.findall(r"\? (\w+)((?:#N)*)", tree)
                      for rounds in itertools.product("123", repeat=marks.count("N"))})
    expressions = list(machines[0].facts(script))
    rows = [["machine", *columns, *(f"fact: {each}" for each in expressions)]]
    for at, machine in enumerate(machines):
        share = chance.choice([0.5, 0.8, 1])
        machine.stated = {each: value for each, value in machine.facts(script).items() if chance.random() < share}
        rows.append([f"m{at}", *(machine.answers[each] for each in columns), *(machine.stated.get(each, "") for each in expressions)])

    harness.plan(script, rows, *OPTIONS)
    assert Path("out/questions.txt").read_text() == tree
    for machine, route in zip(machines, re.split(r"\n(?=m)", Path("out/routes.txt").read_text()), strict=True):
        try:
            yield check_machine(script, machine, route)
        except AssertionError:
            print(f"seed {seed}\n{script}\n{machine.answers.items()}\n{machine.stated}\n{route}")
            raise


first, count = map(int, sys.argv[1:] or [0, 60])
statuses = collections.Counter(status for seed in range(first, first + count) for status in check_script(seed))
print(dict(statuses))
assert statuses["ready"] > count * MACHINES / 4 and statuses["stopped"] and statuses["rejected"], "too few of some kind"
