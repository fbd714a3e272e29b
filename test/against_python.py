#!/usr/bin/env python3
"""Plans batches for generated scripts, and then really runs each script on the planned replies.

The scripts call `probe` for things that the source can't tell, and each is run several times with
different results from it. To search for longer, pass the first seed and the number of scripts.
"""
import collections
import itertools
import json
import random
import re
import sys
import types
from pathlib import Path
from unittest import mock

import harness

MACHINES = 12
SHARING_MACHINES = 4  # more, which leave most of their answers to the shared columns
RUNS = 6
OPTIONS = ["--silent", "probe"]
REPLIES = ["y", "y", "n", "n", "0", "1", "2", "2", " Y ", "é", ""]
GOOD = ("y", "n", "0", "1", "2")

PRELUDE = f"""\
import os, subprocess, sys, probe
GOOD, row, log, total, parts = {GOOD}, dict(), [], 0, ['lid: ', 'fan: ']
a, b, n, items, other, table = 'y', '1', 0, [], ['y'], {{'y': 1}}
class Stop(Exception): pass
def confirm(prompt):
    while True:
        reply = input(prompt).strip().lower()
        if reply in ('y', 'n', '0', '1', '2'): return reply == 'y'
        print('bad')
"""

# Ways to ask until the reply is among GOOD, with | between the lines. Their prompts start with r.
RETRY_LOOPS = [
    "while True:|    <idle>|    r = input(ASK)|    <work>|    if r in GOOD: break|    <idle>",
    "while True:|    <idle>|    if (r := input(ASK)) not in GOOD:|        <idle>|        continue|    break",
    "while (r := input(ASK)) not in GOOD:|    <idle>",
    "r = None|while r not in GOOD:|    <idle>|    r = input(ASK)|    <work>",
    "r = input(ASK)|while r not in GOOD:|    <idle>|    r = input(AGAIN)",
    "row['r'] = input(ASK)|while row['r'] not in GOOD:|    <idle>|    row['r'] = input(AGAIN)|r = row['r']",
    "raw = input(ASK)|r = raw[:9]|while r not in GOOD:|    raw = input(AGAIN)|    r = raw[:9]",
    "ok = False|while not ok:|    <idle>|    raw = input(ASK)|    if raw in GOOD:|        r = raw|        ok = True|    else: <idle>",
    "while True:|    <idle>|    try:|        r = input(ASK)|        <work>|        at = GOOD.index(r)|        break|    except ValueError: <idle>",
    "for attempt in range(3):|    <idle>|    r = input(ASK)|    if r in GOOD: break|    print('bad')|else: sys.exit(1)",
    "tries# = 0|while tries# < 3:|    r = input(ASK)|    if r in GOOD: break|    <idle>|    tries# += 1",
    "def ask#(prompt):|    <idle>|    r = input(prompt)|    if r in GOOD: return r|    <idle>|    return ask#(AGAIN)|r = ask#(ASK)",
    "def get#(): return ask#()|def ask#():|    r = input(ASK)|    if r in GOOD: return r|    <idle>|    return get#()|r = get#()",
    "while True:|    <idle>|    r = input(ASK)|    input(ALSO)|    <work>|    if r in GOOD: break|    print('.')",
    "for attempt in range(3):|    r = input(ASK)|    input(ALSO)|    if r in GOOD: break|    print('.')|else: sys.exit(1)",
    "def ask#():|    r = input(ASK)|    input(ALSO)|    if r in GOOD: return r|    print('.')|    return ask#()|r = ask#()",
]

# Ways to go round for as long as the reply is y, with something to show for it. Their prompts start with g.
GATHERING_LOOPS = [
    "while (r := input(ASK)) == 'y':|    <keep>|    <idle>",
    "while True:|    <keep>|    <idle>|    r = input(ASK)|    if r != 'y': break",
    "r = 'y'|while r == 'y':|    r = input(ASK)|    <keep>",
    "def ask#():|    log.append(0)|    r = input(ASK)|    return ask#() if r == 'y' else r|r = ask#()",
    "def get#(): return ask#()|def ask#():|    log.append(0)|    r = input(ASK)|    return get#() if r == 'y' else r|r = get#()",
]


class Generator:
    def __init__(self, seed):
        self.random = random.Random(seed)
        self.numbers = itertools.count(1)
        self.has_probes = seed % 2 == 1
        self.functions = []

    def pick(self, plain, probing=()):
        """Fills in a random template. Each of its <parts> names a method."""
        use_probe = self.has_probes and probing and self.random.random() < 0.15
        template = self.random.choice(probing if use_probe else plain)
        return re.sub(r"<(\w+)>", lambda part: getattr(self, part[1])(), template)

    def prompt(self):
        varying = ["f'q# {a}: '", "f'q# ({n}): '", "'q# %s: ' % b", "('q# yes: ' if a == 'y' else 'q# no: ')"]
        sharing_a_name = ["'same: '", "'same (#): '", "'same (#): '", "'same 2: '", "f'same {n}: '"]
        return self.pick(["'q#: '"] * 12 + varying + sharing_a_name).replace("#", str(next(self.numbers)))

    def idle(self):
        clearing = ["subprocess.call('clear')"] * self.has_probes
        return self.pick(["pass", "pass", "print('.')", "_ = os.system('clear')", *clearing])

    def work(self):
        return self.pick(["pass", "r = r[:9]", "shown = r.upper()", "size = len(r); size += 1"])

    def keep(self):
        return self.pick(["log.append(n)", "total += 2", "row[len(row)] = 0", "os.system('scan')",
                          *["subprocess.call('scan')"] * self.has_probes])

    def asking_loop(self):
        kind, loops = self.random.choice([("r", RETRY_LOOPS)] * 3 + [("g", GATHERING_LOOPS)])
        number = next(self.numbers)
        again = self.random.choice(["", "again "])
        loop = self.pick(loops).replace("#", str(number)).replace("ASK", f"'{kind}{number}: '")
        loop = loop.replace("ALSO", f"'also {number}: '")
        return [*loop.replace("AGAIN", f"'{kind}{number}: {again}'").split("|"), f"{self.variable()} = r"]

    def variable(self):
        return self.pick(["a", "b"])

    def text(self):
        return self.pick(
            ["a", "b", "'y'", "'1'", "input(<prompt>)", "input(<prompt>)", "<text>.strip().lower()", "str(n)",
             "(<text> or <text>)", "(<text> if <test> else <text>)", "f'{a}{n:d}'[:1]", "''.join(items[-1:])"],
            ["probe.text()"])

    def test(self):
        return self.pick(
            ["<text> == 'y'", "<text> != '1'", "<text> in other", "<text> in table", "confirm(<prompt>)", "items",
             "n > 1", "0 < len(items) <= n", "not (<test>)", "(<test> and <test>)", "(<test> or <test>)",
             "<text>.isdigit()", "any(<text> == each for each in 'y1')", "items is other", "table.get(a) == 1"],
            ["probe.text() == 'y'"])

    def simple(self, in_loop, in_function):
        choices = ["<variable> = <text>"] * 4 + [
            "input(<prompt>)", "confirm(<prompt>)", "n += 1", "n = len(items)", "items.append(<text>)", "a, b = b, <text>",
            "other = items", "items = list(other)", "items += [<text>]", "table[<text>] = n", "print(a)",
            "items = [<text> for _ in 'ab' if <test>]", "n = int(<text>) % 3", "if <test>: raise Stop()",
            "if <test> and <test>: sys.exit(n % 2)", "if <test> and len(parts) < 3: parts.insert(1, <prompt>)",
            "if <test>: parts.reverse()", "if <test>: del parts[:1]", "items += [input(part) for part in parts]"]
        choices += [f"<variable> = {name}(<text>) or ''" for name in self.functions] * 2
        if len(self.functions) > 1:
            choices.append("(%s if <test> else %s)(a)" % tuple(self.functions[:2]))
        choices += ["if <test>: break", "if <test>: continue"] * 2 * in_loop
        choices += ["if <test>: return <text>"] * 3 * in_function
        return self.pick(choices, ["probe.may_fail()", "probe.may_fail()", "probe.change(items)"])

    def block(self, depth, in_loop=False, in_function=False):
        lines = []
        for _ in range(self.random.randint(1, 3) if depth < 3 else 5):
            if self.random.random() < 0.12:
                lines += self.asking_loop()
                continue
            if depth == 0 or self.random.random() < 0.55:
                lines.append(self.simple(in_loop, in_function))
                continue
            headings = self.pick([
                "if <test>:", "if <test>:|else:", "if <test>:|elif <test>:|else:", "for each in 'ab':",
                "for each in range(n % 3):", "for each in items[:2]:|else:", "for each in range(2):|else:", "for part in parts:",
                "while input(<prompt>) == 'y':", "while confirm(<prompt>):|else:", "try:|except ValueError:",
                "try:|except (Stop, OSError):|except ValueError:|else:", "try:|except Exception:|finally:", "try:|finally:"])
            for heading in headings.split("|"):
                is_loop = heading.startswith(("for", "while"))
                first = [self.pick(["<variable> = input(part)", "confirm('ok ' + part)"])] if "parts" in heading else []
                lines += [heading, *indented(first + self.block(depth - 1, in_loop or is_loop, in_function))]
        return lines

    def script(self):
        lines = []
        for name in ["f", "g"][:self.random.randint(0, 2)]:
            body = ["global b, n, items, other, total", *self.block(2, in_function=True)]
            if self.random.random() < 0.2:
                body.insert(self.random.choice([1, len(body)]), self.pick([f"if input(<prompt>) == 'y': {name}(a)"]))
            # A call may go by way of other functions, which a call of itself then goes through too.
            chain = [name, *(f"{name}{at}" for at in range(self.random.choice([0, 0, 1, 2])))]
            lines += [f"def {caller}(a): return {called}(a)" for caller, called in itertools.pairwise(chain)]
            lines += [f"def {chain[-1]}(a):", *indented(body)]
            self.functions.append(name)
        return PRELUDE + "\n".join(lines + self.block(3)) + "\n"


def indented(lines):
    return ["    " + line for line in lines]


class OutOfReplies(BaseException):
    pass


Run = collections.namedtuple("Run", "prompts sites ending had_failure refused printed kept")
Site = collections.namedtuple("Site", "line position")
Shown = collections.namedtuple("Shown", "numbers wording line")


def site_of(frame):
    """The line of the call of input(), and the position of the call that the script made, which may be of confirm()."""
    caller = frame.f_back if frame.f_code.co_name == "confirm" else frame
    return Site(frame.f_lineno, next(itertools.islice(caller.f_code.co_positions(), caller.f_lasti // 2, None)))


def fits(wording, prompt):
    return re.fullmatch(".*".join(map(re.escape, wording.split("…"))), prompt) is not None


def agree(wordings, prompts):
    """As far as both go."""
    return all(map(fits, wordings, prompts))


def really_run(code, replies, seed):
    chance, prompts, sites, probed, failures = random.Random(seed), [], [], [], []
    refused = set()  # the positions of the replies that the script wouldn't have
    printed = set()  # the positions of those that it printed something after
    kept = []  # what it had gathered at each question

    def ask(prompt):
        prompts.append(prompt)
        sites.append(site_of(sys._getframe(1)))
        kept.append(eval("len(log), total", sys._getframe(1).f_globals))
        if len(prompts) > len(replies):
            raise OutOfReplies
        reply = replies[len(prompts) - 1]
        if prompt.startswith("r") and reply not in GOOD:
            refused.add(len(prompts) - 1)
        if prompt.startswith("also") and len(prompts) - 2 in refused:  # It only says so after this one.
            refused.remove(len(prompts) - 2)
            refused.add(len(prompts) - 1)
        return reply

    def show(text):
        printed.add(len(prompts) - 1)
        if text == "bad":
            refused.add(len(prompts) - 1)

    def may_fail():
        if seed > 0 and chance.random() < 0.3:
            failures.append(chance.choice([OSError, ValueError]))
            raise failures[-1]

    def text():
        probed.append(chance.choice("yn1"))
        return probed[-1]

    def to_int(digits):
        if probed and not digits.isdigit():  # This may be down to the probe too.
            failures.append(ValueError)
        return int(digits)

    sys.modules["probe"] = types.SimpleNamespace(text=text, may_fail=may_fail, change=lambda items: items.append(text()))
    try:
        with mock.patch("os.system", len), mock.patch("subprocess.call", len):
            exec(code, {"input": ask, "int": to_int, "print": show})
        ending = "ends"
    except SystemExit as error:
        ending = "fails" if error.code else "exits"
    except (Exception, OutOfReplies):
        ending = "fails"
    return Run(prompts[:len(replies) + 1], sites[:len(replies) + 1], "asks" if len(prompts) > len(replies) else ending,
               bool(failures), refused, printed, kept[:len(replies) + 1])


def read_tree(script):
    """The tree's questions, by name."""
    drawn = harness.tree(script, *OPTIONS)
    assert not drawn.stderr, drawn.stderr
    lines = re.findall(r'^ *\? (\w+)((?:#N)*)  (".*")  \(line (\d+)\)$', drawn.stdout, re.M)
    return {name: Shown(numbers.count("N"), json.loads(wording), int(line)) for name, numbers, wording, line in lines}


def is_in_tree(column, tree):
    name, *rounds = column.split("#")
    return name in tree and len(rounds) <= tree[name].numbers


def heading_for(column, tree, chance):
    """The column's name, or its prompt if that's no other question's prompt or name."""
    name, mark, rounds = column.partition("#")
    prompt = tree[name].wording.strip()
    is_its_own = [each.wording.strip() for each in tree.values()].count(prompt) == 1 and prompt not in tree
    return prompt + mark + rounds if is_its_own and is_in_tree(column, tree) and chance.random() < 0.5 else column


def shared_heading(column, tree):
    """The heading of the shared column that stands for this one, if several questions have its prompt."""
    name, mark, rounds = column.partition("#")
    prompt = tree[name].wording
    is_shared = re.search(r"\w", prompt) and [each.wording for each in tree.values()].count(prompt) > 1
    return prompt.strip() + mark + rounds if is_shared and is_in_tree(column, tree) else None


def make_table(tree, chance):
    """Each question also gets a column for a round that the tree doesn't show. Returns the answers, the rows and the warnings."""
    columns = {name + "#1" * shown.numbers + "#2" for name, shown in tree.items()}
    for name, shown in tree.items():
        for rounds in itertools.product("123", repeat=min(shown.numbers, 2)):
            columns.add(re.sub(r"(#1)+$", "", "#".join([name, *rounds])))
    table = {f"m{at}": {column: chance.choice(REPLIES) for column in sorted(columns) if chance.random() < 0.99}
             for at in range(MACHINES)}
    headings = {column: heading_for(column, tree, chance) for column in sorted(columns)}
    shared = {column: heading for column in sorted(columns) if (heading := shared_heading(column, tree))}
    for at in range(MACHINES, MACHINES + SHARING_MACHINES):
        table[f"m{at}"] = {column: chance.choice(REPLIES) for column in sorted(columns) if column not in shared or chance.random() < 0.4}
    for heading in sorted(set(shared.values())):
        headings[heading] = heading
        for answers in table.values():
            if chance.random() < 0.9:
                answers[heading] = chance.choice(REPLIES)
    rows = [["machine", *headings.values()]]
    for machine, answers in table.items():
        rows.append([machine, *((answers[column] or "<enter>") if column in answers else "" for column in headings)])
    return table, rows, "".join(f"prompt-planner: warning: the column {column} isn't a question of the script's\n"
                                for column in sorted(columns) if not is_in_tree(column, tree))


def check_machine(code, has_probes, tree, positions, answers, route):
    """`positions` has the call in the script that each name has answered so far, for any machine."""
    summary, *steps = route.splitlines()
    machine, status = re.match(r"(\w+): (\w+)", summary).groups()
    steps = [re.fullmatch(r'  (\S+) \((".*"), line \d+\): (".*")', step).groups() for step in steps]
    columns, prompts, replies = [step[0] for step in steps], *([json.loads(step[at]) for step in steps] for at in (1, 2))

    def cell_for(column):
        return column if column in answers else shared_heading(column, tree)

    cells = [cell_for(column) for column in columns]
    assert len(set(columns)) == len(set(cells)) == len(columns), "a column is used twice"
    assert replies == [answers.get(cell) for cell in cells], "a reply isn't the table's"
    assert all(re.split("[_#]", column)[0] + ": " == prompt
               for column, prompt in zip(columns, prompts) if re.fullmatch(r"[qrg]\d+: ", prompt) and not column.startswith("line_"))
    missing = re.findall(r"no answer for (\S+)", summary)
    assert all(is_in_tree(column, tree) for column in columns + missing), "the tree doesn't show a column"
    assert not any(column in answers for column in missing), "an answer isn't missing"
    assert all(cell not in answers or cell in cells for cell in map(cell_for, missing)), "a shared answer isn't missing"
    files = {path.suffix: path.read_text(encoding="utf-8") for path in Path("out").glob(machine + ".*")}
    suffixes = {"ready": [".replies"], "stopped": [".partial"]}.get(status, [])
    assert files == {suffix: "".join(reply + "\n" for reply in replies) for suffix in suffixes}, files
    assert has_probes or status != "stopped", "nothing is unknowable"

    for seed in range(RUNS if has_probes else 1):
        run = really_run(code, replies, seed)
        if run.had_failure:  # That may end the script early, but mustn't change the order of a file.
            assert not files or agree(prompts, run.prompts), run
            assert status != "ready" or run.ending != "asks", run
            continue

        assert len(run.prompts) >= len(prompts) and agree(prompts, run.prompts), run
        assert has_probes or run.prompts[:len(prompts)] == prompts, run
        for column, prompt, site in zip(columns, run.prompts, run.sites):
            name = column.partition("#")[0]
            assert fits(tree[name].wording, prompt) and tree[name].line == site.line, f"{column} answers another question"
            assert positions.setdefault(name, site.position) == site.position, f"{column} answers two questions"
        assert run.refused <= {len(replies) - 1}, "the plan goes on past a reply that the script refused"
        assert not run.refused or "asks again" in summary, "a reply that the script refused isn't rejected"
        if status == "ready":
            assert run.ending in ("ends", "exits") or has_probes and run.ending == "fails", run
        elif status == "missing":
            assert run.ending == "asks" and fits(json.loads(re.search(r'\((".*"), line', summary)[1]), run.prompts[-1]), run
        elif "asks again" in summary:
            assert run.ending == "asks", run
            earlier, later = run.prompts[-2:]
            varies = "…" in tree[columns[-1].partition("#")[0]].wording
            is_same = later in (earlier, earlier + "again ") or varies and run.sites[-1] == run.sites[-2]
            moments = list(zip(run.sites, run.kept))
            starts_over = moments[-1] in moments[:-2] and len(replies) - 1 in run.printed
            assert is_same or starts_over, run
            assert run.refused or not is_same or not prompts[-1].startswith(("r", "g")), "a good reply is rejected"
        elif status == "rejected":
            # Answers that fail are rejected even if a probe might have ended the script just before.
            assert run.ending == "fails" or has_probes and run.ending == "exits", run
    return [status, "shared"] if cells != columns else [status]


def check_script(seed):
    generator = Generator(seed)
    script = generator.script()
    route = ""
    try:
        tree, positions = read_tree(script), {}
        table, rows, warnings = make_table(tree, generator.random)
        report = harness.plan(script, rows, *OPTIONS)
        assert report.stderr == warnings, report.stderr
        routes = re.split(r"\n(?=m)", Path("out/routes.txt").read_text(encoding="utf-8"))
        for answers, route in zip(table.values(), routes, strict=True):
            yield from check_machine(compile(script, "script.py", "exec"), generator.has_probes, tree, positions, answers, route)
    except AssertionError:
        print(f"seed {seed}\n{script}\n{route}")
        raise


first, count = map(int, sys.argv[1:] or [0, 30])
statuses = collections.Counter(status for seed in range(first, first + count) for status in check_script(seed))
print(dict(statuses))
assert all(statuses[status] > count / 10 for status in ["ready", "stopped", "missing", "rejected", "shared"]), "too few of some kind"
