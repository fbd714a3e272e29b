#!/usr/bin/env python3
"""Leaves each kind of context manager in each way, and compares the plans with real runs under Python."""
import contextlib
import os

import comparing
import harness

PRELUDE = """\
import contextlib, sys
from contextlib import contextmanager
class Base:
  def __init__(self, *kinds): self.kinds, self.seen = kinds, None
  def __enter__(self): return self
class Quiet(Base):
  def __exit__(self, kind, error, trace): return kind is not None and issubclass(kind, self.kinds)
"""

# Each defines manager(), and | is between the lines. Every plan has to be just what Python does.
FOLLOWED = [
    "class manager(Base):|  def __exit__(self, *rest): print('done')",
    "class manager(Base):|  def __exit__(self, *rest): return True",
    "class manager(Base):|  def __exit__(self, kind, error, trace): return kind == ValueError",
    "class manager(Base):|  def __exit__(self, kind, error, trace):|    if kind in (KeyError, ValueError): return 1",
    "class manager(Base):|  def __exit__(self, kind, error, trace):|    if kind: sys.exit('bad')",
    "class manager(Base):|  def __exit__(self, kind, error, trace):|    if kind is ValueError: raise KeyError('other')",
    "class manager(Base):|  def __exit__(self, kind, error, trace): return isinstance(error, ValueError)",
    "class manager(Base):|  def __exit__(self, *rest): int(r)",
    "def manager(): return Quiet(LookupError, ValueError)",
    "def manager(): return Quiet(ValueError) if first == 'y' else open('log', 'w')",
    "@contextmanager|def manager():|  try: yield|  finally: print(int(contextlib.__name__ == ''))",
    "@contextmanager|def manager():|  try: yield|  except KeyboardInterrupt: print('bye')",
    "@contextmanager|def manager():|  try: yield|  except Exception:|    print('failed')|    raise",
]

# The plan may stop if the body fails.
UNFOLLOWED = [
    "class manager(Base):|  def __exit__(self, kind, error, trace): return 'literal' in str(error)",
    "class manager(dict, Base):|  def __exit__(self, kind, error, trace): return kind is ValueError",
    "class manager(contextlib.suppress):|  def __init__(self): super().__init__(ValueError)",
    "def manager(): return contextlib.suppress(ValueError)",
    "@contextmanager|def manager():|  try: yield|  except ValueError: print('skipped')",
    "@contextmanager|def manager(kinds=(ValueError,)):|  try: yield|  except kinds: pass",
    "@contextmanager|def manager():|  try: yield|  except ValueError as error: raise KeyError(error)",
    "@contextmanager|def manager():|  try: yield|  finally: return",
    "@contextmanager|def manager():|  with Quiet(ValueError): yield",
    "@contextmanager|def manager():|  with contextlib.suppress(KeyError): yield",
]

# Any plan may stop.
CHECKING = [
    "@contextmanager|def manager():|  yield|  int(r)",
    "class manager(dict, Base):|  def __exit__(self, *rest): int(r)",
]

BODY = "r = input('a')|  if r == 'bye': sys.exit()|  if r == 'key': dict()[r]"
USES = [
    f"with manager():|  {BODY}|  int(r)",
    f"with manager():|  {BODY}|  int(r)|  input('b')|input('c')",
    f"with open('log', 'w'), manager():|  {BODY}|int(r)",
    f"try:| with manager():|  {BODY}|  int(r)|except KeyError: print('caught')",
    f"def f():| global r| with manager():|  {BODY}|  return int(r)|if f() is None: input('b')",
    f"for _ in 'x':| with manager():|  {BODY}|  if int(r): break|else: input('b')",
]

STACKED = f"with contextlib.ExitStack() as stack:|  stack.enter_context(manager())|  {BODY}|  int(r)"
ANSWERS = ["8", "x", "key", "bye"]


def run(script, answer):
    """What a plan would say if it followed the script."""
    replies = []

    def ask(prompt):
        replies.append(answer if prompt == "a" else "y")
        return replies[-1]

    try:
        with open(os.devnull, "w") as null, contextlib.redirect_stdout(null):
            exec(compile(script, "script", "exec"), {"input": ask})
    except (Exception, SystemExit) as error:
        if getattr(error, "code", 1):
            return f'rejected: after "{replies[-1]}" for a, the script fails on line {comparing.failing_line(error)} ({type(error).__name__}'
    return f"ready: {len(replies)} repl"


rows = [["machine", "first", "a", "b", "c"], *([each, "y", each, "y", "y"] for each in ANSWERS)]
for manager in FOLLOWED + UNFOLLOWED + CHECKING:
    for use in USES + [STACKED] * (manager in UNFOLLOWED):
        script = f"{PRELUDE}first = input('first')|{manager}|{use}|".replace("|", "\n")
        report = harness.plan(script, rows)
        for answer, line in zip(ANSWERS, harness.summaries(report), strict=True):
            may_stop = manager in CHECKING or manager in UNFOLLOWED and answer != "8"
            wanted = run(script, answer)
            assert line.startswith(f"{answer}: {wanted}") or may_stop and line.startswith(f"{answer}: stopped"), f"{script}\n{line}\n{wanted}"
