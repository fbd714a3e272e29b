#!/usr/bin/env python3
"""Raises each kind of error under each kind of handler, and compares the plans with real runs under Python."""
from pathlib import Path

import harness

PRELUDE = """\
import decimal, os, re, select, socket, subprocess
from decimal import DecimalException
class Bad(ValueError): pass
class Skip(StopIteration): pass
class Quit(KeyboardInterrupt): pass
class Worn(UserWarning): pass
def unbound():
    print(late)
    late = 1
"""

ERRORS = [
    "int('x')", "[][0]", "1 / 0", "decimal.Decimal('x')", "decimal.Decimal(1) / 0", "re.compile('(')", "unbound()",
    "undefined", "raise OSError", "raise TimeoutError", "raise Bad('x')", "raise Skip", "raise Quit()", "raise Worn",
]

HANDLERS = [
    "ValueError", "LookupError", "ArithmeticError", "NameError", "UnboundLocalError", "IOError", "StopIteration",
    "KeyboardInterrupt", "Warning", "Exception", "Bad", "Skip", "Quit", "(Worn, re.error)", "DecimalException",
    "decimal.InvalidOperation", "decimal.DivisionByZero", "os.error", "select.error", "socket.error", "socket.timeout",
    "subprocess.CalledProcessError",
]

# The first reply picks the error, and each of the others says which handler caught it.
script = PRELUDE + "error = int(input('error'))\ndef fail():\n"
script += "".join(f"    if error == {at}: {error}\n" for at, error in enumerate(ERRORS))
for at, handler in enumerate(HANDLERS):
    script += f"try: fail()\nexcept {handler}: input('caught {at}')\nexcept BaseException: input('missed {at}')\n"

columns = [f"{outcome} {at}" for at in range(len(HANDLERS)) for outcome in ("caught", "missed")]
rows = [["error", *columns], *([str(at), *columns] for at in range(len(ERRORS)))]
report = harness.plan(script, rows)
assert report.returncode == 0, report.stdout

for at, error in enumerate(ERRORS):
    replies = []

    def ask(prompt):
        replies.append(str(at) if prompt == "error" else prompt)
        return replies[-1]

    exec(script, {"input": ask})
    planned = Path(f"out/{at}.replies").read_text().splitlines()
    assert planned == replies, (error, [each for each in planned if each not in replies])
