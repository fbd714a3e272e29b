import ./trial { planned, tree_of }

test "a method that only stores, prints or saves what it's given stops nothing" {
  body = each(
    "self.notes = notes",
    "self.all.append(notes); self.by_part['lid'].append(notes); self.by_part[notes].append(1)",
    "print(self, notes, int(time.time()), os.environ['USER'])",
    "with open('log', 'a') as f: json.dump(dict(self.__dict__, notes=notes), f)",
    "try: open('log', 'a').write(notes)\n    except OSError: sys.exit('No log')",
    "if not os.path.isdir('logs'): os.mkdir('logs')\n    pickle.dump(self, open(notes, 'wb'))",
  )

  start = "import collections, json, os, pickle, sys, time\nGRADES = ['A']\nclass Laptop:\n  def __init__(self):\n    self.all, self.by_part = [], collections.defaultdict(list)\n"
  methods = "  def grade(self, g):\n    if g not in GRADES: sys.exit(1)\n  def note(self, notes):\n    {body}\n"
  script =
    "{start}{methods}l = Laptop()\nl.note(input('a'))\nl.grade(input('b'))\nl.note(input('c'))"
  expect planned(script, "a=1 b=A c=3") == "1 A 3."
  expect planned(script, "a=1 b=Z c=3") == "1 Z, fails with SystemExit"
}

test "a loop asks again after a method's check, as after a function's" {
  class = "class Laptop:\n  def set_ram(self, text): self.ram = int(text)\nl = Laptop()\n"
  script = class
    + "while True:\n  try:\n    l.set_ram(input('a'))\n    break\n  except ValueError: print('Bad')\nif l.ram > 8: input('b')"
  expect planned(script, "a=16 b=2") == "16 2."
  expect planned(script, "a=x a#2=8") == "x, asked again"
}

test "a loop can make an instance in each round" {
  class = "class Drive:\n  def __init__(self, size): self.size, self.log = size, []\n  def check(self): int(self.size)\n"
  script = class
    + "ds = []\nwhile (r := input('a')) != 'end': ds.append(Drive(r))\nfor d in ds: d.check()\ninput('b')"
  expect planned(script, "a=1 a#2=2 a#3=end b=3") == "1 2 end 3."
  expect planned(script, "a=1 a#2=x a#3=end b=3") == "1 x end, fails with ValueError"
  expect not tree_of(script).contains("can't follow")
}

test "instances and their lists can be the items that replies pick among" {
  script = each(
    "class Part:\n  def __init__(self, name): self.name = name\nps = [Part('lid'), Part('fan')]\nif input('a') == 'n': del ps[0]\nfor p in ps: input(p.name)",
    "class Laptop:\n  def __init__(self): self.parts = ['lid', 'fan']\n  def strip(self): self.parts.remove('lid')\nl = Laptop()\nif input('a') == 'n': l.strip()\nfor p in l.parts: input(p)",
    "class Laptop: parts = ['lid', 'fan']\nclass Tower: parts = ['fan']\nm = Tower() if input('a') == 'n' else Laptop()\nfor p in m.parts: input(p)",
  )

  expect planned(script, "a=y lid=L fan=F") == "y L F."
  expect planned(script, "a=n lid=L fan=F") == "n F."
}

test "+= on an attribute takes one item off a list" {
  script =
    "class Part: faults = 0\ntodo = [Part(), Part()]\ntodo.pop().faults += 1\nif todo: input('a')"
  expect planned(script, "a=1") == "1."
}
