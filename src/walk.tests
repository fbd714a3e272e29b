import ./syntax { Parser }
import ./trial { planned }

// The prompts and the unfollowable code that a walk meets. A ! marks what's unknowable.
fn met(source: Str) -> List<Text> { describe(map(Parser.parse(source, [], [])), "") }

fn describe(entries: [Entry], mark: Str) -> List<Text> {
  entries.flat_map(entry => match entry {
    :question(asking) => ["{mark}{asking.wording}"]
    :unfollowable(source) => ["lost: {source.text}"]
    :fork(fork) if fork.doubt.origin is not none => describe(entry.children(), "!")
    else => describe(entry.children(), mark)
  })
}

expect met("if input('a') == 'y': input('b')\nelse: input('c')\ninput('d')") == ["a", "b", "c", "d"]
expect met("DEBUG = False\nif DEBUG: input('a')\ninput('b')") == ["b"]
expect met("s = input('a').strip()\ninput(f'Is \{s} wiped?')") == ["a", "Is … wiped?"]
expect met("import os\nif os.name == 'nt': input('a')") == ["!a"]
expect met("import os\nif os.name == 'nt' and False: input('a')") == []
expect met("import sys\nsys.exit()\ninput('a')") == []
expect met("ask = input\nask('a')") == ["a"]

test "other ways to read a reply aren't missed" {
  expect met("import sys\nsys.stdin.readline()") == ["lost: sys.stdin"]
  expect met("list(map(input, 'ab'))") == ["lost: map(input, 'ab')"]
  expect met("import sys\ngetattr(sys, 'stdin').readline()") == ["lost: getattr(sys, 'stdin')"]
  expect met("import getpass as g\nclass A:\n  def f(self): g.getpass()\nA()") == ["lost: A()"]
  expect met("open(0).read()") == ["lost: open(0)"]
}

test "a read isn't missed, however it's named and wherever it is" {
  (imports, read) = each(
    ("import sys", "sys.stdin.read()"),
    ("import sys as s", "s.stdin.read()"),
    ("from sys import stdin as s", "s.read()"),
    ("import sys", "getattr(sys, 'stdin').read()"),
    ("import getpass", "getpass.getpass()"),
    ("import getpass as g", "g.getpass()"),
    ("import os as o", "o.read(0, 9)"),
    ("import fileinput as f", "f.input()"),
    ("pass", "open(0).read()"),
    ("import io", "io.open(0).read()"),
    ("import pathlib", "pathlib.Path('/dev/stdin').read_text()"),
  )

  place = each(
    "<>",
    "def f2(): <>\nf2()",
    "class A:\n  def f(self): <>\nA().f()",
    "def g2(): yield <>\nlist(g2())",
  )
  script = "{imports}\ninput('a')\n{place.replace("<>", read)}\ninput('b')"
  expect planned(script, "a=1 b=2").starts_with("1, unfollowable ")
}

expect planned("import sys\ngetattr(sys, 'frozen', False)\ninput('a')", "a=1") == "1."

test "a list that the library may have changed is unknown" {
  expect met("import random\np = ['a', 'b']\nrandom.shuffle(p)\ninput(p[0])") == ["…"]
  expect met("import json\np = ['a', 'b']\njson.dumps(p)\ninput(p[0])") == ["a"]
  expect met("p = ['a']\nadd = p.insert\nadd(0, 'b')\ninput(p[0])") == ["…"]
}

const branching = """
  import sys
  if input('Powers on? ').strip().lower() in ('y', 'yes'):
      if 0 <= int(input('Battery: ')) < 50: input('Swap it? ')
  elif input('Scrap? ') == 'y': sys.exit(0)
  if input('Grade: ') not in ['A', 'B']: sys.exit('Bad grade')
  """

test "a machine gets the replies on its own route, in the script's order" {
  expect planned(branching, "grade=A swap_it=n battery=49 powers_on=YES") == "YES 49 n A."
  expect planned(branching, "grade=A swap_it=n battery=50 powers_on=y") == "y 50 A."
  expect planned(branching, "grade=A powers_on=n scrap=y") == "n y."
}

test "a missing or rejected answer is refused" {
  expect planned(branching, "powers_on=y grade=A") == "y, missing battery"
  expect planned(branching, "powers_on=y battery=full grade=A") == "y full, fails with ValueError"
  expect planned(branching, "powers_on=n scrap=n grade=Z") == "n n Z, fails with SystemExit"
  expect planned(branching, "powers_on=n{each("\n", "\r")}y") == ", line break in powers_on"
}

test "the plan stops at a question that depends on something unknowable" {
  start = "import os, sys\nreply = input('a')\n"
  rest = each(
    "if os.cpu_count() > 2: input('b')",
    "os.cpu_count() > 2 or input('b')",
    "if os.cpu_count() > 2: sys.exit()\ninput('b')",
    "if os.cpu_count() > 2: reply = ''\nif reply: input('b')",
  )

  expect planned(start + rest, "a=1 b=2") == "1, unknowable os.cpu_count()"
}

test "nothing is guessed about a value that's unknowable in a roundabout way" {
  start = "import os, sys, threading\nreply = input('a')\np = []\n"
  rest = each(
    "t = (1, 2) if os.cpu_count() else (1, 3)\nif t[1] == 2: input('b')",
    "if os.cpu_count(): len = str\nif len(p): input('b')",
    "if os.cpu_count(): x = 1\ntry: x\nexcept NameError: input('b')",
    "dict(a=p).get(os.getcwd(), []).append(1)\nif p: input('b')",
    "class Bad(Exception):\n  def __init__(self): p.append(1)\ntry: raise Bad()\nexcept Bad: pass\nif p: input('b')",
    "\{os.getcwd(): p}[os.getcwd()].append(1)\nif p: input('b')",
    "row = dict(n=map(int, '12'))\nsum(row['n'])\nif not list(row['n']): input('b')",
    "max(p, os.listdir()).append(1)\nif p: input('b')",
    "sorted(os.listdir(), key=lambda name: p.append(name))\nif p: input('b')",
    "def f(*names): p.append(1)\nf(*os.listdir())\nif not p: input('b')",
    "def f():\n  if os.cpu_count(): f()\n  p.append(1)\nf()\nif len(p) == 1: input('b')",
    "threading.Timer(1, sys.exit)\ninput('b')",
    "try: raise os.error\nexcept OSError: input('b')",
    "for i in range(10_001): reply = i\nif reply: input('b')",
  )

  expect planned(start + rest, "a=1 b=2").starts_with("1, unknowable ")
}

// Ways to put <> away in `kept`, and to get it back.
const hiding_places: List<(Text, Text)> = [
  ("<>", "kept"),
  ("[<>]", "kept[0]"),
  ("(<>, key)", "kept[0]"),
  ("\{'a': <>}", "kept['a']"),
  ("\{key: <>}", "kept[key]"),
  ("dict([(key, <>)])", "kept[key]"),
  ("dict(os.environ, a=<>)", "kept['a']"),
  ("[]; kept.append(<>)", "kept[0]"),
  ("dict(); kept['a'] = <>", "kept['a']"),
  ("dict(); kept[key] = <>", "kept[key]"),
  ("dict(); kept.setdefault(key, <>)", "kept[key]"),
  ("[<>] * len(key)", "kept[0]"),
  ("os.listdir() + [<>]", "kept[-1]"),
  ("(lambda x: lambda: x)(<>)", "kept()"),
]

test "a change isn't missed, wherever the value was kept" {
  (hide, find) = hiding_places[each(0..hiding_places.size)]
  (value, use) = each(
    ("p", "{find}.append(1)\nif p: input('b')"),
    ("map(int, '12')", "sum({find})\nif not list({find}): input('b')"),
  )

  script =
    "import os\ninput('a')\nkey, p = os.getcwd(), []\nkept = {hide.replace("<>", value)}\n{use}"
  plan = planned(script, "a=1 b=2")
  expect plan == "1 2." or plan.starts_with("1, unknowable ")
}

test "an error's methods can't change anything unnoticed" {
  change = each("p.append(1)", "global p; p = [1]", "Bad.note()")
  class = "class Bad(Exception):\n  def __init__(self): {change}\n  def note(): p.append(1)\n"
  script = "p = []\n{class}input('a')\ntry: raise Bad()\nexcept Bad: pass\nif p: input('b')"
  expect planned(script, "a=1 b=2").starts_with("1, unknowable ")
}

test "an error's methods that keep to themselves don't stop the plan" {
  class = "class Bad(Exception):\n  def __init__(self, why): super(Bad, self).__init__(str(why))\n"
  script =
    class + "try:\n  open('log')\n  if input('a') == 'x': raise Bad(1)\nexcept Bad: input('b')"
  expect planned(script, "a=x b=2") == "x 2."
}

test "an error's methods don't matter until it's raised" {
  script = "import sys\nclass Bad(Exception):\n  def report(self): sys.exit(1)\n"
  expect planned(script + "if input('a') == 'x': raise Bad()\ninput('b')", "a=1 b=2") == "1 2."
}

test "something unknowable that no question depends on doesn't stop the plan" {
  start = "import os, sys\nreply = input('a')\n"
  rest = each(
    "if os.cpu_count() > 2: print('fast')\ninput('b')",
    "if reply == '9' and os.cpu_count() > 2: input('c')\ninput('b')",
    "input(f'b [\{os.getcwd()}]')",
    "input('b')\nif os.cpu_count() > 2: sys.exit(1)",
    "row = \{'at': os.getcwd(), 'a': reply}\nif row['a'] == '1': input('b')",
  )

  expect planned(start + rest, "a=1 b=2") == "1 2."
}

expect planned("input('a')\neval('1')\ninput('b')", "a=1 b=2") == "1, unfollowable eval"
expect planned("raw_input('a')", "a=1") == ", fails with NameError"
expect planned("x = 1\ndel x\ninput('a')", "a=1") == "1."
expect planned("while not float(input('a')) > 0: pass", "a=nan") == "nan, asked again"

test "an OrderedDict is followed as a dict" {
  script = "from collections import OrderedDict as D\nfor p in D([('b', 1), ('a', 2)]): input(p)"
  expect planned(script, "a=1 b=2") == "2 1."
}

test "formatting an unknown value neither fails nor tells anything" {
  start = "import os, string\nname = string.capwords(input('a'))\nat = os.stat('.')\n"
  script = start + "try: print('\{0.st_size}'.format(at))\nexcept AttributeError: input('b')"
  expect planned(script, "a=1 b=2").starts_with("1, unknowable ")
  expect planned(start + "print('\{0.st_size}'.format(at))\ninput('b')", "a=1 b=2") == "1 2."
}

test "an OrderedDict's own methods don't make the script fail" {
  start = "from collections import OrderedDict\nd = OrderedDict(a=1, b=2)\n"
  expect planned(start + "d.move_to_end('a')\ninput('c')", "c=3") == "3."
}

test "whatever is done to an OrderedDict, its order is right or unknowable" {
  (change, replies) = each(
    ("d.move_to_end('a')", "2 1."),
    ("d.move_to_end('b', last=False)", "2 1."),
    ("d.popitem()", "1."),
    ("d.popitem(False)", "2."),
    ("d.popitem(last=False)", "2."),
    ("d.pop('a')", "2."),
    ("d = d.copy()", "1 2."),
    ("d.update(a=3)", "1 2."),
    ("d.setdefault('a')", "1 2."),
    ("d = d.fromkeys('ba')", "2 1."),
    ("d.clear()", "."),
  )

  start = "from collections import OrderedDict\nd = OrderedDict(a=1, b=2)\n"
  plan = planned("{start}{change}\nfor k in d: input(k)", "a=1 b=2")
  expect plan == replies or plan.starts_with(", unknowable ")
}

test "bytes are worked out as text is" {
  condition = each(
    "b'SSD' in r.encode()",
    "r.encode().split(b'-')[1].decode('ascii') == 'SSD'",
    "str(b'\\xa3', 'cp1252') + r == '£a-SSD'",
    "re.search(rb'-(S+)', r.encode('utf-16').decode('utf-16').encode())",
  )

  script = "import re\nr = input('a')\nif {condition}: input('b')"
  expect planned(script, "a=a-SSD b=2") == "a-SSD 2."
  expect planned(script, "a=a-HDD b=2") == "a-HDD."
}
