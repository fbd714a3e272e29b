#!/usr/bin/env python3
"""Takes a reply by each way to each kind of check, and really runs the script on a good and a bad answer.

An answer that makes the script fail must never get a file. Where the way is followed, the plan has to name the
same error and line as Python, and the good answer has to be ready. With no check, both have to be ready.
"""
import concurrent.futures

import comparing
import harness

PRELUDE = """\
import argparse, collections, configparser, copy, dataclasses, decimal, enum, heapq, json, logging, operator, os, random, re
import shlex, sys, types, typing
SIZES = {'8': 1}
def number(text): return int(text)
class Meter:
    def read(self, text): return float(text)
"""

# Each passes if `text` is "8", and fails if it's "x".
CHECKS = [
    "int(text)", "float(text.strip())", "decimal.Decimal(f'{text}.5')", "SIZES[text]", "['8'].index(text)", "number(text)",
    "Meter().read(text)", "assert text.isdigit()", "if text == 'x': sys.exit('bad')", "sum(map(int, [text]))",
    "before, after = text.split('8')", "text.split('8')[1]", "re.match('[0-9]', text).group()",
    "try: int(text)|except ValueError: sys.exit(1)",
]

# None of these can fail on the reply. The last ones convert something else.
USES = [
    "print(text, f'{text:>9}'.upper(), len(text))|json.dump({'size': text}, open(os.devnull, 'w'))|log = [text]",
    "try: int(text)|except ValueError: print('?')",
    "number(os.path.getsize(os.devnull))|int(os.path.exists(text))|int(len(text) + random.random())",
]

# Each takes the reply r to `text`. | is between the lines.
FOLLOWED = [
    "ds = [('b', r), ('a', '1')]|ds.sort(key=lambda d: d[0])|text = ds[1][1]",
    "def name(d): return d['name'].lower()|text = sorted([dict(name='B', size=r), dict(name='a')], key=name, reverse=True)[0]['size']",
    "text = sorted({'b': r, 'a': '1'}.items(), key=operator.itemgetter(0))[-1][1]",
    "sizes = {'b': r, 'a': '1'}|text = sizes[sorted(sizes, key=lambda name: sizes[name] == '1')[0]]",
    "sizes = {'b': r, 'a': '1'}|text = sizes[max(sizes, key=sizes.get)]",
    "ds = [(1, r), (1, '1')]|ds.sort(key=lambda d: d[0], reverse=True)|text = ds[0][1]",
    "ds = [('b', r), ('a', '1')]|min(ds, key=lambda d: d[0])|text = max(ds, key=lambda d: d[0])[1]",
    "@dataclasses.dataclass|class D: name: str; size: str|ds = [D('b', r), D('a', '1')]|ds.sort(key=operator.attrgetter('name'))|text = ds[1].size",
    "@dataclasses.dataclass(order=True)|class D: name: str; size: str|text = sorted([D('b', r), D('c', '1'), D('a', '1')])[1].size",
    "class D:|  def __init__(self, n, size): self.n, self.size = n, size|  def __lt__(self, d): return self.n < d.n|text = min([D(2, '1'), D(1, r)]).size",
    "D = collections.namedtuple('D', 'name size')|text = D('a', r).size",
    "D = collections.namedtuple('D', ['name', 'size'], defaults=['1'])|_, text = sorted([D('b')._replace(size=r), D(name='a')])[1]",
    "D = collections.namedtuple('D', 'name size')|text = D._make(['a', r])._asdict()['size']",
    "D = collections.namedtuple('D', 'name size')|text = sorted([D('b', r), D('a', '')], key=operator.attrgetter('name'))[1][1]",
    "class D(typing.NamedTuple):|  size: str|  name: str = 'a'|text = D(r).size",
    "class D(typing.NamedTuple):|  size: str|  @property|  def short(self): return self.size[:1]|text = D(r).short",
    "class D(collections.namedtuple('D', 'size')):|  def short(self): return self.size[:1]|text = D(r).short()",
    "D = typing.NamedTuple('D', [('size', str)])|text = D(size=r)[0]",
    "d = collections.defaultdict(str)|d['ram'] = r|text = d['ram'] + d['more']",
    "d = collections.defaultdict(list, {'old': []})|d['ram'].append(r)|text = d.copy()['ram'][0]",
    "d = collections.defaultdict(lambda: collections.defaultdict(lambda: '1'))|d[1]['ram'] = r|text = d[1]['ram'] * int(d[2]['n'])",
    "d = {'ram': r}|logging.getLogger().info(d)|text = d['ram']",
    "text = shlex.split(r)[0]",
]

# Both answers may stop the plan here, if there's a check.
LOST = [
    "d = copy.deepcopy({'ram': '1'})|d['ram'] = r|text = d['ram']",
    "text = copy.deepcopy({'ram': r}).get('ram')",
    "d = dict.fromkeys(['ram'], '')|d.update(ram=r)|text = d['ram']",
    "d = json.loads('{}')|d.setdefault('laptop', {})['ram'] = r|text = d['laptop']['ram']",
    "d = json.loads('{}')|d['ram'] = r|for text in d.values(): pass",
    "text = json.loads(json.dumps([r]))[0]",
    "text = types.SimpleNamespace(ram=r).ram",
    "d = argparse.Namespace()|d.ram = r|text = d.ram",
    "d = configparser.ConfigParser()|d['a'] = {'ram': r}|text = d.get('a', 'ram')",
    "os.environ['RAM'] = r|text = os.environ['RAM']",
    "pairs = zip(['a'], [r])|for name, text in pairs: pass",
    "ds = collections.deque()|ds.append(r)|text = ds.popleft()",
    "ds = []|heapq.heappush(ds, r)|text = ds[0]",
    "ds = [r]|random.shuffle(ds)|text = ds[0]",
    "ds = list(filter(lambda d: d, [r]))|text = ds[0]",
    "text = next(each for each in [r])",
    "text = {**SIZES, 'ram': r}['ram']",
    "text = os.path.basename(r)",
    "import csv|text = next(csv.reader([r]))[0]",
    "class D(dict):|  def put(self, size): self.size = size|d = D()|d.put(r)|text = d.size",
    "d = {'ram': r}|if os.getpid(): d['ssd'] = 1|text = d['ram']",
    "for text in {r}: pass",
    "ds = [(os.getpid(), r), (0, '1')]|ds.sort(key=lambda d: d[0])|text = ds[1][1]",
]


def script_of(way):
    return PRELUDE + comparing.with_uses(f"use, r = input('use'), input('a')|{way}", CHECKS + USES)


def plan(number, way):
    rows = [[f"{name}{at}", at, reply] for at in range(len(CHECKS + USES)) for name, reply in [("good", "8"), ("bad", "x")]]
    report = harness.plan(script_of(way), [["machine", "use", "a"], *rows], folder=f"batch{number}")
    return dict(line.split(": ", 1) for line in harness.summaries(report))


with concurrent.futures.ThreadPoolExecutor(4) as pool:
    reports = list(pool.map(plan, range(len(FOLLOWED + LOST)), FOLLOWED + LOST))

wrong = []
for way, report in zip(FOLLOWED + LOST, reports):
    for at, use in enumerate(CHECKS + USES):
        script = script_of(way).replace("input('use')", f"'{at}'")
        assert not comparing.failure(script, "8") and bool(comparing.failure(script, "x")) == (use in CHECKS), (way, use)
        good, bad, ready = report[f"good{at}"], report[f"bad{at}"], "ready: 2 replies"
        may_stop = way in LOST and use in CHECKS
        expected = f'rejected: after "x" for a, {comparing.failure(script, "x")}' if use in CHECKS else ready
        if not all(found == right or may_stop and found.startswith("stopped") for found, right in [(good, ready), (bad, expected)]):
            wrong.append(f"{way}  ->  {use}\n  good: {good}\n  bad: {bad}")
assert not wrong, "\n".join([*wrong, f"{len(wrong)} of {len(reports) * len(CHECKS + USES)} differ"])
