#!/usr/bin/env python3
"""Plans batches for generated scripts, and then really runs each script on the planned replies.

The scripts call `probe` for things that the source can't tell, and each is run several times with
different results from it. To search for longer, pass the first seed and the number of scripts.
"""
import collections
import csv
import itertools
import json
import os
import random
import re
import subprocess
import sys
import types
from pathlib import Path

MACHINES = 12
RUNS = 6
REPLIES = ["y", "y", "n", "n", "0", "1", "2", "2", " Y ", "é", ""]

PRELUDE = """\
import sys, probe
a, b, n, items, other, table = 'y', '1', 0, [], ['y'], {'y': 1}
class Stop(Exception): pass
def confirm(prompt):
    while True:
        reply = input(prompt).strip().lower()
        if reply in ('y', 'n', '0', '1', '2'): return reply == 'y'
        print('bad')
"""


class Generator:
    def __init__(self, seed):
        self.random = random.Random(seed)
        self.numbers = itertools.count(1)
        self.has_probes = seed % 2 == 1
        self.functions = []

    def pick(self, plain, probing=()):
        """Fills in a random template. Each of its <parts> names a method."""
        use_probe = self.has_probes and probing and self.random.random() < 0.15
        template = self.random.choice(probing if use_probe else plain)
        return re.sub(r"<(\w+)>", lambda part: getattr(self, part[1])(), template)

    def prompt(self):
        return f"'q{next(self.numbers)}: '"

    def variable(self):
        return self.pick(["a", "b"])

    def text(self):
        return self.pick(
            ["a", "b", "'y'", "'1'", "input(<prompt>)", "input(<prompt>)", "<text>.strip().lower()", "str(n)",
             "(<text> or <text>)", "(<text> if <test> else <text>)", "f'{a}{n:d}'[:1]", "''.join(items[-1:])"],
            ["probe.text()"])

    def test(self):
        return self.pick(
            ["<text> == 'y'", "<text> != '1'", "<text> in other", "<text> in table", "confirm(<prompt>)", "items",
             "n > 1", "0 < len(items) <= n", "not (<test>)", "(<test> and <test>)", "(<test> or <test>)",
             "<text>.isdigit()", "any(<text> == each for each in 'y1')", "items is other", "table.get(a) == 1"],
            ["probe.text() == 'y'"])

    def simple(self, in_loop, in_function):
        choices = ["<variable> = <text>"] * 4 + [
            "input(<prompt>)", "confirm(<prompt>)", "n += 1", "n = len(items)", "items.append(<text>)", "a, b = b, <text>",
            "other = items", "items = list(other)", "items += [<text>]", "table[<text>] = n", "print(a)",
            "items = [<text> for _ in 'ab' if <test>]", "n = int(<text>) % 3", "if <test>: raise Stop()",
            "if <test> and <test>: sys.exit(n % 2)"]
        choices += [f"<variable> = {name}(<text>) or ''" for name in self.functions] * 2
        if len(self.functions) > 1:
            choices.append("(%s if <test> else %s)(a)" % tuple(self.functions[:2]))
        choices += ["if <test>: break", "if <test>: continue"] * 2 * in_loop
        choices += ["if <test>: return <text>"] * 3 * in_function
        return self.pick(choices, ["probe.may_fail()", "probe.may_fail()", "probe.change(items)"])

    def block(self, depth, in_loop=False, in_function=False):
        lines = []
        for _ in range(self.random.randint(1, 3) if depth < 3 else 5):
            if depth == 0 or self.random.random() < 0.55:
                lines.append(self.simple(in_loop, in_function))
                continue
            headings = self.pick([
                "if <test>:", "if <test>:|else:", "if <test>:|elif <test>:|else:", "for each in 'ab':",
                "for each in range(n % 3):", "for each in items[:2]:|else:", "for each in range(2):|else:",
                "while input(<prompt>) == 'y':", "while confirm(<prompt>):|else:", "try:|except ValueError:",
                "try:|except (Stop, OSError):|except ValueError:|else:", "try:|except Exception:|finally:", "try:|finally:"])
            for heading in headings.split("|"):
                is_loop = heading.startswith(("for", "while"))
                lines += [heading, *indented(self.block(depth - 1, in_loop or is_loop, in_function))]
        return lines

    def script(self):
        lines = []
        for name in ["f", "g"][:self.random.randint(0, 2)]:
            body = ["global b, n, items, other", *self.block(2, in_function=True)]
            if self.random.random() < 0.2:
                body.insert(self.random.choice([1, len(body)]), self.pick([f"if input(<prompt>) == 'y': {name}(a)"]))
            lines += [f"def {name}(a):", *indented(body)]
            self.functions.append(name)
        return PRELUDE + "\n".join(lines + self.block(3)) + "\n"


def indented(lines):
    return ["    " + line for line in lines]


class OutOfReplies(BaseException):
    pass


Run = collections.namedtuple("Run", "prompts ending had_failure")


def really_run(code, replies, seed):
    chance, prompts, probed, failures = random.Random(seed), [], [], []

    def ask(prompt):
        prompts.append(prompt)
        if len(prompts) > len(replies):
            raise OutOfReplies
        return replies[len(prompts) - 1]

    def may_fail():
        if seed > 0 and chance.random() < 0.3:
            failures.append(chance.choice([OSError, ValueError]))
            raise failures[-1]

    def text():
        probed.append(chance.choice("yn1"))
        return probed[-1]

    def to_int(digits):
        if probed and not digits.isdigit():  # This may be down to the probe too.
            failures.append(ValueError)
        return int(digits)

    sys.modules["probe"] = types.SimpleNamespace(text=text, may_fail=may_fail, change=lambda items: items.append(text()))
    try:
        exec(code, {"input": ask, "int": to_int, "print": lambda *_: None})
        ending = "ends"
    except SystemExit as error:
        ending = "fails" if error.code else "exits"
    except (Exception, OutOfReplies):
        ending = "fails"
    return Run(prompts[:len(replies) + 1], "asks" if len(prompts) > len(replies) else ending, bool(failures))


def planner(*arguments):
    result = subprocess.run([os.environ["PROGRAM"], "--silent", "probe", *arguments], capture_output=True, text=True)
    assert result.returncode in (0, 1) and not result.stderr, result.stderr
    return result.stdout


def write_table(chance):
    columns = set()
    for name, numbers in re.findall(r"^ *\? (\w+)((?:#N)*) ", planner("tree", "script.py"), re.M):
        for rounds in itertools.product("123", repeat=min(numbers.count("N"), 2)):
            columns.add(re.sub(r"(#1)+$", "", "#".join([name, *rounds])))
    table = {f"m{at}": {column: chance.choice(REPLIES) for column in sorted(columns) if chance.random() < 0.99}
             for at in range(MACHINES)}
    with open("answers.csv", "w", newline="", encoding="utf-8") as file:
        writer = csv.DictWriter(file, ["machine", *sorted(columns)])
        writer.writeheader()
        for machine, answers in table.items():
            writer.writerow({"machine": machine} | {column: reply or "<enter>" for column, reply in answers.items()})
    return table


def check_machine(code, has_probes, answers, route):
    summary, *steps = route.splitlines()
    machine, status = re.match(r"(\w+): (\w+)", summary).groups()
    steps = [re.fullmatch(r'  (\S+) \((".*"), line \d+\): (".*")', step).groups() for step in steps]
    columns, prompts, replies = [step[0] for step in steps], *([json.loads(step[at]) for step in steps] for at in (1, 2))

    assert len(set(columns)) == len(columns), "a column is used twice"
    assert replies == [answers[column] for column in columns], "a reply isn't the table's"
    assert all(re.split("[_#]", column)[0] + ": " == prompt for column, prompt in zip(columns, prompts))
    files = {path.suffix: path.read_text(encoding="utf-8") for path in Path("out").glob(machine + ".*")}
    suffixes = {"ready": [".replies"], "stopped": [".partial"]}.get(status, [])
    assert files == {suffix: "".join(reply + "\n" for reply in replies) for suffix in suffixes}, files
    assert has_probes or status != "stopped", "nothing is unknowable"

    for seed in range(RUNS if has_probes else 1):
        run = really_run(code, replies, seed)
        if run.had_failure:  # That may end the script early, but mustn't change the order of a file.
            assert not files or run.prompts[:len(prompts)] == prompts[:len(run.prompts)], run
            assert status != "ready" or run.ending != "asks", run
            continue

        assert run.prompts[:len(prompts)] == prompts, run
        if status == "ready":
            assert run.ending in ("ends", "exits") or has_probes and run.ending == "fails", run
        elif status == "missing":
            assert run.ending == "asks" and json.dumps(run.prompts[-1]) in summary, run
        elif "asks again" in summary:
            assert run.ending == "asks" and run.prompts[-1] == run.prompts[-2], run
        elif status == "rejected":
            # Answers that fail are rejected even if a probe might have ended the script just before.
            assert run.ending == "fails" or has_probes and run.ending == "exits", run
    return status


def check_script(seed):
    generator = Generator(seed)
    script = generator.script()
    Path("script.py").write_text(script, encoding="utf-8")
    route = ""
    try:
        table = write_table(generator.random)
        planner("plan", "script.py", "answers.csv", "out")
        routes = re.split(r"\n(?=m)", Path("out/routes.txt").read_text(encoding="utf-8"))
        for answers, route in zip(table.values(), routes, strict=True):
            yield check_machine(compile(script, "script.py", "exec"), generator.has_probes, answers, route)
    except AssertionError:
        print(f"seed {seed}\n{script}\n{route}")
        raise


first, count = map(int, sys.argv[1:] or [0, 60])
statuses = collections.Counter(status for seed in range(first, first + count) for status in check_script(seed))
print(dict(statuses))
assert all(statuses[status] > count / 10 for status in ["ready", "stopped", "missing", "rejected"]), "too few of some kind"
