import ./trial { planned, tree_of }

const helpers = """
  def confirm(what, yes='y', *, hint=' [y/n] '):
      return input(what + hint) == yes
  def check(part):
      if not confirm(f'Is the \{part} damaged?'): return
      input('Describe it: ')
  def main():
      check('screen')
      check(part='lid')
  if __name__ == '__main__': main()
  """

test "each call of a helper is a question of its own" {
  expect tree_of(helpers) == """
    ? is_the_screen_damaged  "Is the screen damaged? [y/n] "  (line 2)
    if confirm(f'Is the \{part} damaged?'):  (line 4, with part = 'screen')
      ? describe_it  "Describe it: "  (line 5)
    ? is_the_lid_damaged  "Is the lid damaged? [y/n] "  (line 2)
    if confirm(f'Is the \{part} damaged?'):  (line 4, with part = 'lid')
      ? describe_it_2  "Describe it: "  (line 5)
    """
  answers = "is_the_screen_damaged=n is_the_lid_damaged=y describe_it=none describe_it_2=bent"
  expect planned(helpers, answers) == "n y bent."
}

test "a reply can pick the function that's called" {
  script = """
    def ssd(): input('Wear: ')
    def hdd(): input('Noise: ')
    dict(s=ssd, h=hdd)[input('Kind: ')]()
    """
  expect planned(script, "kind=h wear=1 noise=2") == "h 2."
  expect planned(script, "kind=x") == "x, fails with KeyError"
}

test "variables are found in the right scope" {
  script = """
    x = 'global'
    def outer():
        x = 'outer'
        def inner():
            nonlocal x
            x += '!'
        def other():
            global x
            x = 'changed'
        inner(); other()
        return lambda: x
    if outer()() == 'outer!' and x == 'changed': input('a')
    """
  expect planned(script, "a=1") == "1."
}

test "a function that calls itself takes the next column each time" {
  script = """
    drives = []
    def add():
        drives.append(input('Size: '))
        if input('More? ') == 'y': add()
    def factorial(n): return 1 if n < 2 else n * factorial(n - 1)
    add()
    if factorial(len(drives)) == 2: input('Pair? ')
    """
  expect planned(script, "size=1 more=y size#2=2 more#2=n pair=y") == "1 y 2 n y."
  expect planned(script, "size=1 more=y") == "1 y, missing size#2"
}

test "a function that starts the script again takes the next column each time" {
  script = """
    grades = []
    def main(): grade()
    def grade():
        grades.append(input('Grade: '))
        if input('More? ') == 'y': main()
    main()
    """
  expect planned(script, "grade=A more=y grade#2=B more#2=n") == "A y B n."
}

test "a question that only a later call reaches is on the map" {
  script = "def f(p):\n  if p == 'b': input('c')\n  if input(p) == 'y': f('b')\nf('a')"
  expect planned(script, "a=y c#2=1 a#2=n") == "y 1 n."
}

test "a return that's unknowable stops the plan only inside its function" {
  script = "import os\ndef f():\n  if os.cpu_count(): return\n  "
  expect planned(script + "print()\nf()\ninput('a')", "a=1") == "1."
  expect planned(script + "input('a')\nf()", "a=1") == ", unknowable os.cpu_count()"
}

test "a function that isn't walked through can't ask or change anything unnoticed" {
  asks = "import atexit\ndef f(): g()\ndef g(): input('a')\n"
  expect planned(asks + "atexit.register(f)", "a=1") == ", unfollowable atexit.register(f)"
  expect planned("class A:\n  def f(self): input('a')\nA().f()", "a=1") == ", unfollowable A()"
  expect planned("def f(): yield input('a')\nf()", "a=1") == ", unfollowable f()"

  changes = "class A(dict):\n  def f(self):\n    global n\n    n = 1\n    p.clear()\na = A()\n"
  expect planned(changes + "n = 0\na.f()\nif n: input('a')", "a=1") == ", unknowable n"
  expect planned(changes + "p = [1]\na.f()\nif p: input('a')", "a=1") == ", unknowable p"
  expect planned(changes + "a.f()\ninput('a')", "a=1") == "1."
}

test "a method that only Python or a library calls can't change anything unnoticed" {
  use = each("list(A())", "for x in A(): pass", "import csv; csv.writer(A())")
  class = "p = []\nclass A:\n  def __iter__(self): yield p.append(1)\n  def write(self, text): p.append(1)\n"
  expect planned("{class}{use}\nif p: input('a')", "a=1")
    == ", unknowable {if use.starts_with("for") { "for x in A()" } else { use.trim_prefix("import csv; ") }}"
}

expect planned("def f(*a): input(*a)\nf('a')", "a=1") == "1."

test "a call that doesn't fit its function fails" {
  arguments = each("", "1, 2", "b=1", "1, a=1")
  expect planned("def f(a): pass\nf({arguments})", "") == ", fails with TypeError"
}

test "a method that only stores, prints or saves what it's given stops nothing" {
  body = each(
    "self.notes = notes",
    "self.all.append(notes); self.by_part['lid'].append(notes); self.by_part[notes].append(1)",
    "print(self, notes, int(time.time()), os.environ['USER'])",
    "with open('log', 'a') as f: json.dump(dict(self.__dict__, notes=notes), f)",
    "try: open('log', 'a').write(notes)\n    except OSError: sys.exit('No log')",
    "if not os.path.isdir('logs'): os.mkdir('logs')\n    pickle.dump(self, open(notes, 'wb'))",
  )

  start = "import collections, json, os, pickle, sys, time\nGRADES = ['A']\nclass Laptop:\n  def __init__(self):\n    self.all, self.by_part = [], collections.defaultdict(list)\n"
  methods = "  def grade(self, g):\n    if g not in GRADES: sys.exit(1)\n  def note(self, notes):\n    {body}\n"
  script =
    "{start}{methods}l = Laptop()\nl.note(input('a'))\nl.grade(input('b'))\nl.note(input('c'))"
  expect planned(script, "a=1 b=A c=3") == "1 A 3."
  expect planned(script, "a=1 b=Z c=3") == "1 Z, fails with SystemExit"
}

test "a loop asks again after a method's check, as after a function's" {
  class = "class Laptop:\n  def set_ram(self, text): self.ram = int(text)\nl = Laptop()\n"
  script = class
    + "while True:\n  try:\n    l.set_ram(input('a'))\n    break\n  except ValueError: print('Bad')\nif l.ram > 8: input('b')"
  expect planned(script, "a=16 b=2") == "16 2."
  expect planned(script, "a=x a#2=8") == "x, asked again"
}

test "a loop can make an instance in each round" {
  class = "class Drive:\n  def __init__(self, size): self.size, self.log = size, []\n  def check(self): int(self.size)\n"
  script = class
    + "ds = []\nwhile (r := input('a')) != 'end': ds.append(Drive(r))\nfor d in ds: d.check()\ninput('b')"
  expect planned(script, "a=1 a#2=2 a#3=end b=3") == "1 2 end 3."
  expect planned(script, "a=1 a#2=x a#3=end b=3") == "1 x end, fails with ValueError"
  expect not tree_of(script).contains("can't follow")
}

test "the plan stops if a method's check depends on something that isn't followed" {
  (body, use) = each(
    ("if text not in open('known').read(): raise ValueError", "l.f(r)"),
    ("if os.path.exists(text): return\n    sys.exit(1)", "l.f(r)"),
    ("try: uuid.UUID(text)\n    except ValueError: sys.exit(1)", "l.f(r)"),
    ("assert os.path.exists(text)", "try: l.f(r)\nexcept AssertionError: sys.exit(1)"),
    ("return os.path.exists(text)", "if not l.f(r): sys.exit(1)"),
    ("self.price = json.load(open('prices'))[text]", "l.f(r)"),
    ("self.ram = int(os.path.basename(text))", "l.f(r)"),
  )

  start = "import json, os, sys, uuid\nclass Laptop:\n  def f(self, text):\n    {body}\nl, r = Laptop(), input('a')\n"
  expect planned(start + use + each("", "\ninput('b')"), "a=1 b=2").starts_with("1, un")
}

test "instances and their lists can be the items that replies pick among" {
  script = each(
    "class Part:\n  def __init__(self, name): self.name = name\nps = [Part('lid'), Part('fan')]\nif input('a') == 'n': del ps[0]\nfor p in ps: input(p.name)",
    "class Laptop:\n  def __init__(self): self.parts = ['lid', 'fan']\n  def strip(self): self.parts.remove('lid')\nl = Laptop()\nif input('a') == 'n': l.strip()\nfor p in l.parts: input(p)",
    "class Laptop: parts = ['lid', 'fan']\nclass Tower: parts = ['fan']\nm = Tower() if input('a') == 'n' else Laptop()\nfor p in m.parts: input(p)",
  )

  expect planned(script, "a=y lid=L fan=F") == "y L F."
  expect planned(script, "a=n lid=L fan=F") == "n F."
}

test "an enum is followed into conditions, retries and loops" {
  start = "from enum import Enum\nclass Part(Enum):\n  LID = 'lid'\n  FAN = 'fan'\n"
  retry = "while True:\n  try: p = Part(input('a'))\n  except ValueError: print('Bad')\n  else: break\nif p is Part.LID: input('b')"
  expect planned(start + retry, "a=lid b=2") == "lid 2."
  expect planned(start + retry, "a=fan b=2") == "fan."
  expect planned(start + retry, "a=pen a#2=lid b=2") == "pen, asked again"

  items = "ps = list(Part)\nif input('a') == 'n': ps.remove(Part.LID)\nfor p in ps: input(p.value)"
  expect planned(start + items, "a=n lid=L fan=F") == "n F."
}

test "the plan stops if an enum's lookup depends on something that isn't followed" {
  lookup = each("E(os.path.basename(r))", "E[r + os.getcwd()]")
  script = "import enum, os\nclass E(enum.Enum): A = 'a'\nE(os.name)\nr = input('a')\n{lookup}"
  expect planned(script, "a=1") == "1, unfollowable {lookup}"
}

test "a check in a class that isn't followed stops the plan" {
  script = "class Laptop(dict):\n  def set_ram(self, text): self['ram'] = int(text)\nLaptop().set_ram(input('a'))"
  expect planned(script, "a=x") == "x, unfollowable Laptop().set_ram(input('a'))"
}

test "code that isn't followed stops nothing, unless it may refuse a reply" {
  code = each(
    "class A(dict):\n  def note(self, text): self['notes'] = text\n  def set_ram(self, text): int(text)\nA().note(r)",
    "class A(dict):\n  def __init__(self):\n    if not os.name: raise OSError\nos.getcwd(A(), r)",
    "def sizes():\n  for line in open('sizes'): yield int(line)\nprint(*sizes())",
    "def size(text):\n  try: yield int(text)\n  except ValueError: yield 0\nprint(*size(r))",
    "print(sorted(os.listdir(), key=lambda name: int(name)))",
  )

  expect planned("import os\nr = input('a')\n{code}\ninput('b')", "a=x b=2") == "x 2."
}

test "an unknowable check of a reply in plain code stops the plan after the last question" {
  (check, origin) = each(
    ("if not os.path.exists(r): sys.exit(1)", "os.path.exists(r)"),
    ("assert os.path.exists(r.strip())", "os.path.exists(r.strip())"),
    ("if os.path.exists(r): sys.exit(0)\nsys.exit(1)", "os.path.exists(r)"),
    ("def f():\n  if os.path.exists(r): return\n  raise ValueError\nf()", "os.path.exists(r)"),
    ("def f():\n  if os.path.exists(r): return True\nif not f(): sys.exit(1)", "os.path.exists(r)"),
    ("def f():\n  if not os.path.exists(r): return 1\nsys.exit(f())", "os.path.exists(r)"),
    ("try: assert os.path.exists(r)\nexcept AssertionError: sys.exit(1)", "os.path.exists(r)"),
    ("if os.system('ping ' + r): sys.exit(1)", "os.system('ping ' + r)"),
    ("if r not in os.listdir(): sys.exit(1)", "os.listdir()"),
    ("if not os.getcwd().endswith(r): sys.exit(1)", "os.getcwd().endswith(r)"),
    ("for line in open('f'):\n  if line == r: break\nelse: sys.exit(1)", "open('f')"),
    ("for name in os.listdir(r): break\nelse: sys.exit(1)", "os.listdir(r)"),
    ("if r == 'x' and os.getuid(): sys.exit(1)", "os.getuid()"),
    ("if os.getuid() and r == 'x': sys.exit(1)", "os.getuid()"),
    ("if r == 'x':\n  if os.getuid(): sys.exit(1)", "os.getuid()"),
    ("if os.getuid():\n  if r == 'x': sys.exit(1)", "os.getuid()"),
    ("if os.getuid(): int(r)", "os.getuid()"),
    ("print(os.environ[r])", "os.environ[r]"),
    ("try: os.environ[r]\nexcept KeyError: sys.exit(1)", "os.environ[r]"),
  )

  expect planned("import os, sys\nr = input('a')\n{check}", "a=x") == "x, unfollowable {origin}"
}

test "in plain code, what isn't a check of a reply stops nothing after the last question" {
  code = each(
    "if os.getuid(): sys.exit(1)",
    "if os.path.exists(r): print('found')\nif os.getuid(): sys.exit(1)",
    "if not os.path.exists(r): sys.exit(0)",
    "if r == 'y' and os.getuid(): sys.exit(1)",
    "def save():\n  if os.getuid(): sys.exit(1)\nif r == 'x': save()",
    "uuid.UUID(r); int(os.path.getsize(r))",
    "try: open(r)\nexcept OSError: sys.exit(1)",
    "try: os.environ[r]\nexcept KeyError: print('unset')",
    "print(os.environ['USER'])",
    "sys.exit(os.system(r))",
  )

  expect planned("import os, sys, uuid\nr = input('a')\n{code}", "a=x") == "x."
}

test "an answer that fails is rejected, though an unknowable check comes before it" {
  script = "import os\nr = input('a')\nif not os.path.exists(r): exit({each(0, 1)})\nint(r)"
  expect planned(script, "a=x") == "x, fails with ValueError"
}

test "+= on an attribute takes one item off a list" {
  script =
    "class Part: faults = 0\ntodo = [Part(), Part()]\ntodo.pop().faults += 1\nif todo: input('a')"
  expect planned(script, "a=1") == "1."
}

test "a reply that's only stored doesn't make a check of what's beside it" {
  (make, store, limit) = each(
    ("json.load(open('f'))", "d['owner'] = r", "d['limit'].strip()"),
    ("json.load(open('f'))", "d['owners'].append(r)", "len(d) * 1.5"),
    ("copy.deepcopy(dict(owner=r, limit='5'))", "print(d)", "d.get('limit')"),
    ("types.SimpleNamespace(owner=r, limit='5')", "d.notes = r", "d.limit"),
    ("[r, os.getcwd()]", "if r == 'y': d.reverse()", "d[1]"),
    ("open(r).read()", "print(os.path.split(r)[1])", "re.search('[0-9]', d).group()"),
    ("json.load(open('f'))", "d[r] = r", "d['limit']"),
    ("json.load(open('f'))", "print(r)", "d.get(r, 0)"),
  )

  script = "import copy, json, os, re, types\nr = input('a')\nd = {make}\n{store}\nint({limit})"
  expect planned(script, "a=x") == "x."
}

test "a check that a plan has lost the reply for can be stated, or tried on each value" {
  start = "import copy, os\nr = input('a')\n"
  lost = start + "int(copy.copy(r))\ninput('b')"
  expect planned(lost, "a=1 b=2") == "1, unfollowable int(copy.copy(r))"
  expect planned(lost, "a=1 b=2", ["int(copy.copy(r)) => works"]) == "1 2."

  listed = start + each("n = r if os.getuid() else '0'\nint(n)", "for n in \{r, '0'}: int(n)")
  expect planned(listed, "a=1") == "1."
  expect planned(listed, "a=x") == "x, unfollowable int(n)"
}

test "a reply that's lost track of may be a divisor, or a key once it's a number" {
  check = each("9 / d[0]", "'ab'[d[0]]")
  script = "import random\nd = [int(input('a'))]\nrandom.shuffle(d)\nfloat(d[0])\n{check}"
  expect planned(script, "a=0") == "0, unfollowable {check}"
}

test "a named tuple or a defaultdict hides no question, and renames no column" {
  start = "import collections as c\nP = c.namedtuple('P', 'name run')\n"
  asks = each("P('lid', lambda: input('a')).run()", "c.defaultdict(lambda: input('a'))[0]")
  expect planned(start + asks, "a=1").starts_with(", unfollowable ")

  parts = start + "for p in [P('lid', 1), P('fan', 2)]: input(f'Is the \{p.name} ok')"
  expect planned(parts, "is_the_ok=y is_the_ok_2=n") == "y n."
}

test "a round that drops a named tuple is asking again" {
  script = "import collections\nD, ds = collections.namedtuple('D', 'a b'), []\nwhile not ds:\n  d = D(input('a'), input('b'))\n  if d.a.isdigit(): ds.append(d)\n  else: print('Bad')"
  expect planned(script, "a=1 b=2") == "1 2."
  expect planned(script, "a=x b=2 a#2=1 b#2=2") == "x 2, asked again"
}

test "a check in the method of a copied instance stops the plan" {
  class = "import copy\nclass L:\n  def __init__(self, r): self.r = r\n  def size(self): int(self.r)\n  def show(self): print(self.r)\n"
  start = class + "l = copy.deepcopy(L(input('a')))\n"
  expect planned(start + "l.size()", "a=x") == "x, unfollowable l.size()"
  expect planned(start + "l.show()", "a=x") == "x."
}
