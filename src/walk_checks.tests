import ./trial { planned }

test "an unknowable check of a reply in plain code stops the plan after the last question" {
  (check, origin) = each(
    ("if not os.path.exists(r): sys.exit(1)", "os.path.exists(r)"),
    ("assert os.path.exists(r.strip())", "os.path.exists(r.strip())"),
    ("if os.path.exists(r): sys.exit(0)\nsys.exit(1)", "os.path.exists(r)"),
    ("def f():\n  if os.path.exists(r): return\n  raise ValueError\nf()", "os.path.exists(r)"),
    ("def f():\n  if os.path.exists(r): return True\nif not f(): sys.exit(1)", "os.path.exists(r)"),
    ("def f():\n  if not os.path.exists(r): return 1\nsys.exit(f())", "os.path.exists(r)"),
    ("try: assert os.path.exists(r)\nexcept AssertionError: sys.exit(1)", "os.path.exists(r)"),
    ("if os.system('ping ' + r): sys.exit(1)", "os.system('ping ' + r)"),
    ("if r not in os.listdir(): sys.exit(1)", "os.listdir()"),
    ("if not os.getcwd().endswith(r): sys.exit(1)", "os.getcwd().endswith(r)"),
    ("for line in open('f'):\n  if line == r: break\nelse: sys.exit(1)", "open('f')"),
    ("for name in os.listdir(r): break\nelse: sys.exit(1)", "os.listdir(r)"),
    ("if r == 'x' and os.getuid(): sys.exit(1)", "os.getuid()"),
    ("if os.getuid() and r == 'x': sys.exit(1)", "os.getuid()"),
    ("if r == 'x':\n  if os.getuid(): sys.exit(1)", "os.getuid()"),
    ("if os.getuid():\n  if r == 'x': sys.exit(1)", "os.getuid()"),
    ("if os.getuid(): int(r)", "os.getuid()"),
    ("print(os.environ[r])", "os.environ[r]"),
    ("try: os.environ[r]\nexcept KeyError: sys.exit(1)", "os.environ[r]"),
  )

  expect planned("import os, sys\nr = input('a')\n{check}", "a=x") == "x, unfollowable {origin}"
}

test "in plain code, what isn't a check of a reply stops nothing after the last question" {
  code = each(
    "if os.getuid(): sys.exit(1)",
    "if os.path.exists(r): print('found')\nif os.getuid(): sys.exit(1)",
    "if not os.path.exists(r): sys.exit(0)",
    "if r == 'y' and os.getuid(): sys.exit(1)",
    "def save():\n  if os.getuid(): sys.exit(1)\nif r == 'x': save()",
    "uuid.UUID(r); int(os.path.getsize(r))",
    "try: open(r)\nexcept OSError: sys.exit(1)",
    "try: os.environ[r]\nexcept KeyError: print('unset')",
    "print(os.environ['USER'])",
    "sys.exit(os.system(r))",
  )

  expect planned("import os, sys, uuid\nr = input('a')\n{code}", "a=x") == "x."
}

test "an answer that fails is rejected, though an unknowable check comes before it" {
  script = "import os\nr = input('a')\nif not os.path.exists(r): exit({each(0, 1)})\nint(r)"
  expect planned(script, "a=x") == "x, fails with ValueError"
}

test "the plan stops if a method's check depends on something that isn't followed" {
  (body, use) = each(
    ("if text not in open('known').read(): raise ValueError", "l.f(r)"),
    ("if os.path.exists(text): return\n    sys.exit(1)", "l.f(r)"),
    ("try: uuid.UUID(text)\n    except ValueError: sys.exit(1)", "l.f(r)"),
    ("assert os.path.exists(text)", "try: l.f(r)\nexcept AssertionError: sys.exit(1)"),
    ("return os.path.exists(text)", "if not l.f(r): sys.exit(1)"),
    ("self.price = json.load(open('prices'))[text]", "l.f(r)"),
    ("self.ram = int(os.path.basename(text))", "l.f(r)"),
  )

  start = "import json, os, sys, uuid\nclass Laptop:\n  def f(self, text):\n    {body}\nl, r = Laptop(), input('a')\n"
  expect planned(start + use + each("", "\ninput('b')"), "a=1 b=2").starts_with("1, un")
}

test "a reply that's only stored doesn't make a check of what's beside it" {
  (make, store, limit) = each(
    ("json.load(open('f'))", "d['owner'] = r", "d['limit'].strip()"),
    ("json.load(open('f'))", "d['owners'].append(r)", "len(d) * 1.5"),
    ("copy.deepcopy(dict(owner=r, limit='5'))", "print(d)", "d.get('limit')"),
    ("types.SimpleNamespace(owner=r, limit='5')", "d.notes = r", "d.limit"),
    ("[r, os.getcwd()]", "if r == 'y': d.reverse()", "d[1]"),
    ("open(r).read()", "print(os.path.split(r)[1])", "re.search('[0-9]', d).group()"),
    ("json.load(open('f'))", "d[r] = r", "d['limit']"),
    ("json.load(open('f'))", "print(r)", "d.get(r, 0)"),
  )

  script = "import copy, json, os, re, types\nr = input('a')\nd = {make}\n{store}\nint({limit})"
  expect planned(script, "a=x") == "x."
}

test "a check that a plan has lost the reply for can be stated, or tried on each value" {
  start = "import copy, os\nr = input('a')\n"
  lost = start + "int(copy.copy(r))\ninput('b')"
  expect planned(lost, "a=1 b=2") == "1, unfollowable int(copy.copy(r))"
  expect planned(lost, "a=1 b=2", ["int(copy.copy(r)) => works"]) == "1 2."

  listed = start + each("n = r if os.getuid() else '0'\nint(n)", "for n in \{r, '0'}: int(n)")
  expect planned(listed, "a=1") == "1."
  expect planned(listed, "a=x") == "x, unfollowable int(n)"
}

test "a reply that's lost track of may be a divisor, or a key once it's a number" {
  check = each("9 / d[0]", "'ab'[d[0]]")
  script = "import random\nd = [int(input('a'))]\nrandom.shuffle(d)\nfloat(d[0])\n{check}"
  expect planned(script, "a=0") == "0, unfollowable {check}"
}
