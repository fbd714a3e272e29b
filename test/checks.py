#!/usr/bin/env python3
"""Puts each kind of check in each kind of place, and really runs the script on a good and a bad answer.

An answer that makes the script fail must never get a file. Where the place is followed, the plan has to
name the same error and line as Python, and the good answer has to be ready.
"""
from pathlib import Path

import comparing
import harness

PRELUDE = """\
import abc, argparse, contextlib, dataclasses, enum, functools, json, os, sys
parser, SIZES = argparse.ArgumentParser(), {'8': 1}
def plain(text):
    if text != '8': raise ValueError('bad')
"""

# Each passes if `text` is "8", and fails if it's "x".
CHECKS = [
    "int(text)", "SIZES[text]", "assert text.isdigit()", "if text == 'x': sys.exit('bad')", "plain(text)",
    "if text == 'x': parser.error('bad')",
]

# The reply is r, and | is between the lines.
FOLLOWED = [
    "class A:|  def __init__(self, text):|    CHECK|A(r)",
    "class A:|  def f(self, text):|    CHECK|a = A()|a.f(text=r)",
    "class A:|  def __init__(self, r): self.r = r|  def f(self):|    text = self.r|    CHECK|A(r).f()",
    "class A:|  r = '8'|  def f(self):|    text = self.r|    CHECK|a = A()|a.f()|a.r = r|a.f()",
    "class A:|  @staticmethod|  def f(text):|    CHECK|A.f(r)",
    "class A:|  def __init__(self, text):|    CHECK|  @classmethod|  def of(cls, r): return cls(r)|A.of(r)",
    "class A:|  @property|  def r(self): return 1|  @r.setter|  def r(self, text):|    CHECK|A().r = r",
    "class A:|  @property|  def f(self):|    text = r|    CHECK|A().f",
    "class A(abc.ABC):|  def __init__(self, text):|    CHECK|class B(A):|  def __init__(self): super().__init__(r)|B()",
    "class A(object):|  def f(self): self.g(r)|  def g(self, text): pass|class B(A):|  def g(self, text):|    CHECK|B().f()",
    "class A:|  def f(self, text):|    CHECK|class B: pass|class C(B, A):|  def f(self): A.f(self, r)|C().f()",
    "@dataclasses.dataclass|class A:|  r: str|  log: list = dataclasses.field(default_factory=list)|  def __post_init__(self):|    text = self.r|    CHECK|A(r)",
    "class A:|  def __call__(self, text):|    CHECK|A()(r)",
    "class A:|  def __setitem__(self, key, text):|    CHECK|A()['ram'] = r",
    "class A:|  def __str__(self):|    text = r|    CHECK|    return ''|print(A())",
    "class A:|  def __format__(self, spec):|    text = r|    CHECK|    return ''|f'{A():>9}'",
    "class A:|  def __str__(self): return ''|  def __repr__(self):|    text = r|    CHECK|    return ''|f'{A()!r}'",
    "class A:|  def __and__(self, text):|    CHECK|A() & r",
    "class A:|  def f(self, text):|    CHECK|for g in [A().f]: g(r)",
    "class A:|  def f(self, text):|    CHECK|getattr(A(), 'f')(r)",
    "class A:|  def f(self, text):|    CHECK|a = A()|json.dumps(a.__dict__); sys.getsizeof(a)|a.f(r)",
    "class A:|  def __init__(self):|    self.r = r|    try: self.log = open('log')|    except OSError: self.log = None|  def f(self):|    text = self.r|    CHECK|A().f()",
    "class A:|  def __init__(self, text):|    CHECK|  def save(self):|    try: print(vars(self), file=open('log', 'w'))|    except OSError as e: raise RuntimeError(e)|A(r).save()",
    "class E(enum.Enum):|  GOOD = '8'|E(r)",
    "class E(enum.Enum):|  N8 = enum.auto()|E['N' + r]",
    "class E(enum.Enum):|  N8 = 1|getattr(E, 'N' + r)",
    "class E(enum.Enum):|  N8 = 1|E.__members__['N' + r]",
    "@enum.unique|class E(enum.IntEnum):|  ONE = 1|  TWO = 2|if E(len(r * r.isdigit())) > 1: exit(1)",
    "class E(str, enum.Enum):|  GOOD = '8'|  BAD = 'x'|assert E(r) is E.GOOD and E(r) == '8' and E(r).name == 'GOOD'",
    "class E(enum.Flag):|  A = 8|  B = 16|E(int(r, 36) + 16)",
    "class E(enum.StrEnum):|  X = enum.auto()|if r in [each.value for each in E]: sys.exit('bad')",
    "E = enum.Enum('E', ['N8', 'N9'])|E['N' + r]",
    "class E(enum.Enum):|  GOOD = '8'|list(map(E, r.split()))",
    "class E(enum.Enum):|  GOOD = 'good'|  @classmethod|  def _missing_(cls, r): return cls.GOOD if r == '8' else None|E(r)",
    "class E(enum.Enum):|  GOOD = 1|  def f(self, text):|    CHECK|E.GOOD.f(r)",
    "class E(enum.Enum):|  GOOD = '8'|  def __str__(self): return self.name|  @classmethod|  def of(cls, r): return cls(r.strip())|print(E.of(r))",
    "class E(enum.Enum):|  GOOD = '8'|class A:|  def __init__(self, r): self.grade = E(r)|A(r)",
    "class A:|  def __init__(self, text, **more):|    CHECK|A(**{'text': r, 'ram': 1})",
    "def logged(f):|  @functools.wraps(f)|  def g(*a, **k): return f(*a, **k)|  return g|class A:|  @logged|  def f(self, text):|    CHECK|A().f(r)",
    "size, = (int(text) for text in [r])",
]

# The bad answer may stop the plan here, but the good one has to be ready, unless the check could exit.
TRIED = [
    "class A:|  def __init__(self, text):|    CHECK|  def show(self): print(self)|for a in map(A, [r]): a.show()",
    "def f(text):|    CHECK|    return 0|sorted([r], key=f)",
    "def f(text):|    CHECK|    return 0|[r].sort(key=f)",
    "def f(text):|    CHECK|list(filter(f, [r]))",
]

# Both may stop the plan here.
UNFOLLOWED = [
    "class A(dict):|  def __init__(self, text):|    CHECK|A(r)",
    "class A(dict):|  def f(self):|    text = self.r|    CHECK|a = A()|a.r = r|a.f()",
    "class A(dict):|  def f(self, text):|    CHECK|class B(A):|  def g(self, r): self.f(r)|for b in [B()]: b.g(r)",
    "class A(dict):|  def __setitem__(self, key, text):|    CHECK|A()['ram'] = r",
    "class A:|  def __setattr__(self, key, text):|    CHECK|A().ram = r",
    "class A:|  def __new__(cls, text):|    CHECK|A(r)",
    "class D:|  def __set__(self, owner, text):|    CHECK|class A:|  ram = D()|A().ram = r",
    "class A:|  def f(self, text):|    CHECK|  ram = property(None, f)|A().ram = r",
    "class A:|  def f(self, text):|    yield|    CHECK|list(A().f(r))",
    "class A:|  def __lt__(self, other):|    text = r|    CHECK|sorted([A(), A()])",
    "class A:|  def __radd__(self, text):|    CHECK|r + A()",
    "class A:|  def __eq__(self, text):|    CHECK|r in [A()]",
    "class A:|  def __gt__(self, text):|    CHECK|r < A()",
    "class A:|  def __iter__(self):|    text = r|    CHECK|    yield|for each in A(): pass",
    "class A:|  def __iter__(self):|    text = r|    CHECK|    return iter([])|list(A())",
    "class A:|  def __str__(self):|    text = r|    CHECK|    return ''|'%s' % A()",
    "class A:|  def __str__(self):|    text = r|    CHECK|    return ''|'{}'.format(A())",
    "import ipaddress|class A:|  def __init__(self, r): self.address = ipaddress.ip_address('10.0.0.' + r)|A(r)",
    "import uuid|class A:|  def f(self): uuid.UUID(r * 32)|A().f()",
    "class A:|  def f(self): json.loads(r)|A().f()",
    "class A:|  def f(self, text):|    CHECK|functools.partial(A().f)(r)",
    "class A:|  def f(self, text):|    CHECK|A().f(*os.path.split(r)[1:])",
    "class A:|  def f(self, text):|    CHECK|getattr(A(), os.path.basename('f'))(r)",
    "class A:|  def f(self, text):|    CHECK|a = A()|next(a.f(each) for each in [r])",
    "def f(text):|    CHECK|import re|re.sub('.', lambda found: f(found[0]), r)",
    "class E(enum.Enum):|  GOOD = '8'|  def __init__(self, text): pass|E(r)",
    "@functools.lru_cache(None)|def f(text):|    CHECK|f(r)",
    "class E(enum.Enum):|  N8 = []|E['N' + r]",
    "class P(argparse.ArgumentParser): pass|if r == 'x': P().error('bad')",
]


def try_check(place, check):
    script = PRELUDE + "r = input('a')\n" + place.replace("|", "\n").replace("CHECK", check) + "\n"
    report = harness.plan(script, [["machine", "a"], ["good", "8"], ["bad", "x"]])
    assert not comparing.failure(script, "8") and comparing.failure(script, "x"), script
    assert report.returncode == 1 and not Path("out/bad.replies").exists(), f"{script}\n{report.stdout}{report.stderr}"
    return script, *harness.summaries(report)


for place in FOLLOWED + TRIED + UNFOLLOWED:
    for check in CHECKS if "CHECK" in place else [""]:
        script, good, bad = try_check(place, check)
        shown = f"{script}\n{good}\n{bad}"
        must_be_ready = place in FOLLOWED or place in TRIED and "exit" not in check
        assert good == "good: ready: 1 reply" or good.startswith("good: stopped") and not must_be_ready, shown
        assert bad == f'bad: rejected: after "x" for a, {comparing.failure(script, "x")}' or bad.startswith("bad: stopped") and place not in FOLLOWED, shown
