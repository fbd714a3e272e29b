#!/usr/bin/env python3
"""Splits a lost reply in each way, takes each part of it, and really runs the script on each answer.

An answer that makes the script fail must never get a file. If the script works for every answer, they all have to be
ready, apart from where the list has been changed or the separator isn't known.
"""
import concurrent.futures

import harness

PRELUDE = """\
import copy, heapq, os, re
use, r = input('use'), input('a')
laptop = copy.deepcopy({'ram': ''})
laptop['ram'] = r
text = laptop['ram']
"""
ANSWERS = ["8.5", "8", ".", "8 GB", "x", ""]

# Each of these sets `parts`. | is between the lines.
SPLITS = [
    "parts = text.split('.')", "parts = text.rsplit('.', 1)", "parts = text.split(sep=' ', maxsplit=1)",
    "parts = text.split(maxsplit=0, sep='.')", "parts = f'{text}'.strip().split(' GB')", "parts = text.encode().split(b'.')",
    "parts = os.path.basename(r).split(f'-{os.getpid()}')", "parts = str.split(text, '.')", "parts = re.split('[. ]', text)",
    "parts = re.compile('[.]').split(text)", "parts = text.split('.' if os.getpid() else ',')",
    "parts = text.split('.' if r == '8.5' else ',')", "def cut(whole, at): return whole.split(at)|parts = cut(text, '.')",
    "for _, each in (pairs := zip('a', [r])): parts = each.split('.')",
    "parts = text.split()", "parts = text.split(None, 1)", "parts = text.rsplit(maxsplit=1)", "parts = text.split(sep=None)",
    "parts = str.split(text)", "parts = text.splitlines()", "parts = re.findall('[0-9]', text)", "parts = re.match('[0-9]', text)",
    "parts = text.split(None if os.getpid() else '.')", "parts = text.split(os.getenv('NO_SUCH_SEPARATOR'))",
]
TAKES = [
    "parts[0]", "parts[-1]", "parts[1]", "parts[-2]", "parts[0 if r == '8' else -1]", "int(parts[0])", "float(parts[-1])",
    "{'8': 1}[parts[0]]", "parts[0].split()[0]", "parts[0][0]", "parts[-1][:1]", "first, last = parts",
    "print(parts, ', '.join(map(str, parts)))|parts[0], parts[-1]", "for _ in os.listdir(): parts[0]",
]

# These come between `parts = text.split('.')` and taking a part.
KEEPS = [
    "parts.reverse()", "parts.append('x')", "parts.count('')", "for at, each in enumerate(parts): each.strip()", "other = text.split('.')|other.pop()",
    "def cut(): return text.split('.')|cut().pop()|parts = cut()", "for _ in os.listdir():|  other = text.split('.')|  other[0], other.pop()",
]
CHANGES = [
    "parts.pop()", "parts.pop(0)", "del parts[0]", "parts[:1] = []", "other = parts|other.pop()", "[parts][0].pop()",
    "for _, each in enumerate({0: parts, os.getpid(): []}.values()): each[:1] = []",
    "def drop(items): items.pop()|drop(parts)", "heapq.heappop(parts)", "laptop['parts'] = parts|laptop['parts'].pop()",
    "(parts if os.getpid() else ['x']).pop()", "if os.getpid(): parts.pop()", "drop = parts.pop|drop()",
    "list(parts.pop() for _ in 'a')", "next(parts.pop() for _ in 'a')", "while parts and not parts[-1:][0]: parts.pop()",
    "other = parts|other *= len(r)",
    "def cut(): return text.split('.')|parts = cut()|other = parts if os.getpid() else cut()|other.pop()",
    "def cut(): return text.split('.')|parts = cut()|for _ in os.listdir()[:2]:|  parts = cut()|  parts.pop()",
]
OTHERS = [
    "for _ in os.listdir()[:2]:|  parts[0]|  parts[:1] = []", "text.split(r)[0]", "'a.b'.split(text)[0]", "text.split(text)[-1]",
    "re.split(text + '+', 'a')[0]", "laptop['tag'] = r or None|laptop['tag'].split('.')[0]",
]

# The way to the parts, the uses that have to be ready if they always work, and those that only have to be caught.
CASES = [
    *[(split, TAKES, []) for split in SPLITS],
    *[(f"{SPLITS[0]}|{keep}", TAKES[:2], TAKES[2:]) for keep in KEEPS],
    *[(f"{SPLITS[0]}|{change}", [], TAKES[:2]) for change in CHANGES],
    (SPLITS[0], [], OTHERS),
    ("parts = text.split(os.sep)", TAKES[:2], []),
    ("for _, each in (pairs := zip('a', [r])): parts = each.split(os.sep)", TAKES[:2], TAKES[2:]),
]


def works(script, replies):
    try:
        exec(script, {"input": lambda _: replies.pop(0), "print": lambda *_: None})
    except Exception:
        return False
    return True


def compare(number, way, shown, others):
    """The first reply picks the use, so that one run of the tool covers them all."""
    uses = shown + others
    branches = [f"{'el' * (at > 0)}if use == '{at}':|  " + use.replace("|", "|  ") for at, use in enumerate(uses)]
    script = PRELUDE + "|".join([way, *branches, ""]).replace("|", "\n")
    rows = [[f"m{at}-{place}", at, answer or "<enter>"] for at in range(len(uses)) for place, answer in enumerate(ANSWERS)]
    report = harness.plan(script, [["machine", "use", "a"], *rows], folder=f"batch{number}")
    assert not report.stderr, f"{way}\n{report.stderr}"

    code, lines, found = compile(script, "script", "exec"), iter(report.stdout.splitlines()), []
    for at, use in enumerate(uses):
        good = [works(code, [str(at), answer]) for answer in ANSWERS]
        for answer, is_good, line in zip(ANSWERS, good, lines):
            is_right = line.endswith("ready: 2 replies") == is_good or is_good and not (all(good) and use in shown)
            found.append((all(good), None if is_right else f"{way}  ->  {use}\n  {answer!r}: {line}"))
    return found


with concurrent.futures.ThreadPoolExecutor(4) as pool:
    results = [each for found in pool.map(compare, range(len(CASES)), *zip(*CASES)) for each in found]

wrong = [message for _, message in results if message]
assert not wrong, "\n".join([*wrong, f"{len(wrong)} of {len(results)} differ"])
assert sum(always_works for always_works, _ in results) > len(results) / 5, "too few of the scripts work"
