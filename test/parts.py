#!/usr/bin/env python3
"""Splits a lost reply in each way, takes each part of it, and really runs the script on each answer.

An answer that makes the script fail must never get a file. If the script works for every answer, they all have to be
ready, apart from where the list has been changed or the separator isn't known.
"""
import comparing

PRELUDE = """\
import copy, heapq, os, re
use, r = input('use'), input('a')
laptop = copy.deepcopy({'ram': ''})
laptop['ram'] = r
text = laptop['ram']
"""
ANSWERS = ["8.5", "8", ".", "8 GB", "x", ""]

# Each of these sets `parts`. | is between the lines.
SPLITS = [
    "parts = text.split('.')", "parts = text.rsplit('.', 1)", "parts = text.split(sep=' ', maxsplit=1)",
    "parts = text.split(maxsplit=0, sep='.')", "parts = f'{text}'.strip().split(' GB')", "parts = text.encode().split(b'.')",
    "parts = os.path.basename(r).split(f'-{os.getpid()}')", "parts = str.split(text, '.')", "parts = re.split('[. ]', text)",
    "parts = re.compile('[.]').split(text)", "parts = text.split('.' if os.getpid() else ',')",
    "parts = text.split('.' if r == '8.5' else ',')", "def cut(whole, at): return whole.split(at)|parts = cut(text, '.')",
    "for _, each in (pairs := zip('a', [r])): parts = each.split('.')",
    "parts = text.split()", "parts = text.split(None, 1)", "parts = text.rsplit(maxsplit=1)", "parts = text.split(sep=None)",
    "parts = str.split(text)", "parts = text.splitlines()", "parts = re.findall('[0-9]', text)", "parts = re.match('[0-9]', text)",
    "parts = text.split(None if os.getpid() else '.')", "parts = text.split(os.getenv('NO_SUCH_SEPARATOR'))",
]
TAKES = [
    "parts[0]", "parts[-1]", "parts[1]", "parts[-2]", "parts[0 if r == '8' else -1]", "int(parts[0])", "float(parts[-1])",
    "{'8': 1}[parts[0]]", "parts[0].split()[0]", "parts[0][0]", "parts[-1][:1]", "first, last = parts",
    "print(parts, ', '.join(map(str, parts)))|parts[0], parts[-1]", "for _ in os.listdir(): parts[0]",
]

# These come between `parts = text.split('.')` and taking a part.
KEEPS = [
    "parts.reverse()", "parts.append('x')", "parts.count('')", "for at, each in enumerate(parts): each.strip()", "other = text.split('.')|other.pop()",
    "def cut(): return text.split('.')|cut().pop()|parts = cut()", "for _ in os.listdir():|  other = text.split('.')|  other[0], other.pop()",
]
CHANGES = [
    "parts.pop()", "parts.pop(0)", "del parts[0]", "parts[:1] = []", "other = parts|other.pop()", "[parts][0].pop()",
    "for _, each in enumerate({0: parts, os.getpid(): []}.values()): each[:1] = []",
    "def drop(items): items.pop()|drop(parts)", "heapq.heappop(parts)", "laptop['parts'] = parts|laptop['parts'].pop()",
    "(parts if os.getpid() else ['x']).pop()", "if os.getpid(): parts.pop()", "drop = parts.pop|drop()",
    "list(parts.pop() for _ in 'a')", "next(parts.pop() for _ in 'a')", "while parts and not parts[-1:][0]: parts.pop()",
    "other = parts|other *= len(r)",
    "def cut(): return text.split('.')|parts = cut()|other = parts if os.getpid() else cut()|other.pop()",
    "def cut(): return text.split('.')|parts = cut()|for _ in os.listdir()[:2]:|  parts = cut()|  parts.pop()",
]
OTHERS = [
    "for _ in os.listdir()[:2]:|  parts[0]|  parts[:1] = []", "text.split(r)[0]", "'a.b'.split(text)[0]", "text.split(text)[-1]",
    "re.split(text + '+', 'a')[0]", "laptop['tag'] = r or None|laptop['tag'].split('.')[0]",
]

# The way to the parts, the uses that have to be ready if they always work, and those that only have to be caught.
CASES = [
    *[(split, TAKES, []) for split in SPLITS],
    *[(f"{SPLITS[0]}|{keep}", TAKES[:2], TAKES[2:]) for keep in KEEPS],
    *[(f"{SPLITS[0]}|{change}", [], TAKES[:2]) for change in CHANGES],
    (SPLITS[0], [], OTHERS),
    ("parts = text.split(os.sep)", TAKES[:2], []),
    ("for _, each in (pairs := zip('a', [r])): parts = each.split(os.sep)", TAKES[:2], TAKES[2:]),
]

# The uses are chained, since some of them change the list.
trials = comparing.try_uses(PRELUDE, CASES, ANSWERS, is_chained=True)

# A plan has lost the reply, so it can only be ready for a use that works whatever the answer is.
comparing.expect_right(trials, must_be_ready=lambda trial: trial.is_shown and trial.always_works)
assert sum(trial.always_works for trial in trials) > len(trials) / 5, "too few of the scripts work"
