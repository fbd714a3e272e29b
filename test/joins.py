#!/usr/bin/env python3
"""Puts each kind of value on each side of / and /=, and really runs the script on each answer.

An answer that makes the script fail must never get a file. If the source shows that the left side is a path or that
the right is a text, an answer on which the script works has to be ready.
"""
from pathlib import Path

import comparing

PRELUDE = """\
import argparse, base64, copy, dataclasses, datetime, decimal, fractions, glob, hashlib, json, os, pathlib, re, time, types, uuid
from pathlib import Path
from urllib.parse import quote
use, r = input('use'), input('a')
laptop = copy.deepcopy({'serial': '', 'cells': 1})
laptop['serial'], laptop['cells'] = r, int(r)
today = datetime.date.today()
"""
ANSWERS = ["8", "0"]

# Each of these sets `left`. | is between the lines.
PATHS = [
    "left = Path('reports')", "left = pathlib.PurePosixPath('reports', r)", "left = Path.home() / 'graded' / str(today)",
    "left = Path.cwd().parent.joinpath('reports')", "left = Path(__file__).resolve().parents[1]",
    "left = Path(os.getenv('OUT', '.')).expanduser()", "left = 'reports' / Path(r)", "left = copy.copy(Path('reports'))",
    "left = Path('a') if os.getpid() else Path.home()", "left = None|if os.getpid(): left = Path('reports')",
    "left = {'8': Path('a'), '0': Path('b')}[r]", "left = {'nt': Path('a')}.get(os.name, Path('b'))",
    "left = Path('a')|while os.path.exists(left): left /= 'new'", "for left in sorted(Path('.').glob('*.csv')): pass",
    "left = max(Path('.').iterdir())", "laptop['folder'] = Path.home()|left = laptop['folder']",
    "parser = argparse.ArgumentParser()|parser.add_argument('-o', '--out-dir', type=Path, default='a')|left = parser.parse_args([]).out_dir",
    "parser = argparse.ArgumentParser()|parser.add_argument('-o', dest='to', type=Path, default='a')|left = parser.parse_args([]).to",
    "left = copy.deepcopy({'out': Path('reports')})['out']",
    "class Job:|  def __init__(self): self.folder = Path('reports')|left = Job().folder",
]
HIDDEN_PATHS = [
    "left = argparse.Namespace(**{'out': Path('reports')}).out / argparse.Namespace(shelf='a').shelf",
    "left = next(each for each in [Path('reports')])", "left = copy.deepcopy([Path(r)])[0]",
    "parser = argparse.ArgumentParser()|parser.add_argument('-o', default=Path(), **{})|left = parser.parse_args([], argparse.Namespace(**{})).o",
    "left = types.SimpleNamespace(out=Path('reports')).__dict__.pop('out', None)",
    "job = copy.deepcopy({'out': None})|job.update(out=Path('reports'))|left = job['out']",
    "class Job:|  def __init__(self): self.out = None|  def start(self): self.out = Path()|job = copy.deepcopy(Job())|job.start()|left = job.out",
]
NUMBERS = [
    "left = 48", "left = decimal.Decimal('4.8')", "left = len(os.listdir())", "left = 48 if os.getpid() else 4.8",
    "left = time.time() - 1", "left = time.time() / 60", "left = laptop['cells']", "left = datetime.timedelta(days=1)",
    "left = os.path.getsize('answers.csv') * 8", "left = os.stat('answers.csv').st_size",
]
HIDDEN_NUMBERS = [
    "left = json.loads('48')", "left = os.getpid() + os.getpid()",
    "parser = argparse.ArgumentParser()|parser.add_argument('--wh', type=int, default=48)|left = parser.parse_args([]).wh",
]

# Each of these sets `right`, to something that a plan has lost track of.
TEXTS = [
    "right = f'{r}-{today}.txt'", "right = f\"{len(glob.glob('*'))}-{int(r)}\"", "right = f\"{laptop['cells']}\"",
    "right = r + time.strftime('-%H%M')", "right = laptop['serial'] + '.txt'", "right = '%s-%s' % (r, today)",
    "right = '{}-{}'.format(laptop['cells'], today)", "right = '-'.join([r, str(today)])", "right = str(laptop['cells']).zfill(4)",
    "right = laptop['serial'].strip().upper()", "right = laptop['serial'].replace(' ', '_')", "right = f'{r}-{today}'[:8]",
    "right = quote(r)", "right = os.path.basename(r)", "right = re.sub('[^0-9]', '', laptop['serial'])",
    "right = hashlib.sha1(laptop['serial'].encode()).hexdigest()", "right = uuid.uuid5(uuid.NAMESPACE_OID, r).hex",
    "right = base64.b32encode(laptop['serial'].encode()).decode()", "right = Path(r).stem",
    "right = (today + datetime.timedelta(days=int(r))).isoformat()", "right = quote(r) if os.getpid() else f'{r}-{today}'",
    "right = laptop['serial'].strip() or 'none'", "right = ''|for part in os.listdir(): right += r",
    "def named(serial): return f'{serial}-{today}'|right = named(r)", "for right in laptop['serial'].split(): pass",
]
INNER_PATHS = ["right = Path(r)", "right = Path('new') / f'{r}-{today}'"]
HIDDEN_TEXTS = [
    "right = laptop['serial']", "laptop['name'] = f'{int(r)}.txt'|right = laptop['name']", "right = types.SimpleNamespace(a=r).a",
    "@dataclasses.dataclass|class L: serial: str; ram: int|right = dataclasses.asdict(L(r, int(r)))['serial']",
    "right = copy.deepcopy(['x.txt', int(r)])[0]", "right = json.loads(json.dumps([r]))[0]",
    "laptop['tag'] = None|laptop['tag'] = r|right = laptop['tag']",
]
DIVISORS = [
    "right = laptop['cells']", "right = copy.deepcopy({'n': int(r)})['n']", "right = types.SimpleNamespace(n=float(r)).n",
    "right = copy.copy(int(r))", "right = int(laptop['serial'])",
]
HIDDEN_DIVISORS = ["right = fractions.Fraction(r)", "right = json.loads(r)", "right = laptop['cells'] * laptop['cells']"]

# Only some answers make these a text.
SOMETIMES_TEXTS = [
    "laptop['tag'] = r.strip('0') or None|right = laptop['tag']", "laptop['tag'] = int(r) or 'none'|right = laptop['tag']",
]

# Each comes after `report` has been joined from a lost reply. The first ones fail for "0".
CHECKS = [
    "int(report.stem.strip('0'))", "{'8': 1}[report.name]", "str(report).split('8')[1]",
    "int((report / 'notes.txt').parent.name.strip('0'))", "int(report.with_suffix('.txt').stem.strip('0'))",
    "int(report.as_posix().split('/').pop().strip('0'))",
]
USES = ["print(report, report.name)", "1 / (report.parent / '..').resolve().parent.stat().st_nlink", "int(report.exists())"]

# These were never lost, so what's done with the path's name stops nothing.
FOLLOWED = ["left /= r", "{'.txt': 1}[(left / f'{r}.txt').suffix]", "todo = [report := left / r / f'{today}.txt']|todo.remove(report)"]


def both_ways(rights):
    return [f"{right}|{use}" for right in rights for use in ["print(left / right)", "left /= right"]]


def after_join(uses):
    return [f"{join}|{use}" for use in uses for join in ["report = left / laptop['serial']", "report = left|report /= quote(r)"]]


# The left sides, the uses that have to be ready if they work, and those that only have to be caught if they fail.
CASES = [
    (PATHS, both_ways(TEXTS + INNER_PATHS + HIDDEN_TEXTS + SOMETIMES_TEXTS), both_ways(DIVISORS)),
    (HIDDEN_PATHS, both_ways(TEXTS + INNER_PATHS), []),
    (["left = 'reports'"], both_ways(INNER_PATHS), both_ways(TEXTS + HIDDEN_TEXTS[:1])),
    (NUMBERS, [], both_ways(TEXTS + HIDDEN_TEXTS[:1] + DIVISORS + HIDDEN_DIVISORS[:2])),
    (HIDDEN_NUMBERS, [], both_ways(HIDDEN_TEXTS[:1] + DIVISORS + HIDDEN_DIVISORS)),
    (PATHS[:1], after_join(USES) + FOLLOWED, after_join(CHECKS)),
]

Path("answers.csv").write_text("machine\n")  # Some of the left sides look for this file.
trials = comparing.try_uses(PRELUDE, [(left, shown, others) for lefts, shown, others in CASES for left in lefts], ANSWERS)
comparing.expect_right(trials, must_be_ready=lambda trial: trial.is_shown)
assert sum(trial.works for trial in trials) > len(trials) / 2, "too few of the scripts work"
