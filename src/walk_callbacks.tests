import ./trial { planned }

test "a method that only Python or a library calls can't change anything unnoticed" {
  use = each("list(A())", "for x in A(): pass", "import csv; csv.writer(A())")
  class = "p = []\nclass A:\n  def __iter__(self): yield p.append(1)\n  def write(self, text): p.append(1)\n"
  expect planned("{class}{use}\nif p: input('a')", "a=1")
    == ", unknowable {if use.starts_with("for") { "for x in A()" } else { use.trim_prefix("import csv; ") }}"
}

test "a check in a class that isn't followed stops the plan" {
  script = "class Laptop(dict):\n  def set_ram(self, text): self['ram'] = int(text)\nLaptop().set_ram(input('a'))"
  expect planned(script, "a=x") == "x, unfollowable Laptop().set_ram(input('a'))"
}

test "a check in the method of a copied instance stops the plan" {
  class = "import copy\nclass L:\n  def __init__(self, r): self.r = r\n  def size(self): int(self.r)\n  def show(self): print(self.r)\n"
  start = class + "l = copy.deepcopy(L(input('a')))\n"
  expect planned(start + "l.size()", "a=x") == "x, unfollowable l.size()"
  expect planned(start + "l.show()", "a=x") == "x."
}

test "code that isn't followed stops nothing, unless it may refuse a reply" {
  code = each(
    "class A(dict):\n  def note(self, text): self['notes'] = text\n  def set_ram(self, text): int(text)\nA().note(r)",
    "class A(dict):\n  def __init__(self):\n    if not os.name: raise OSError\nos.getcwd(A(), r)",
    "def sizes():\n  for line in open('sizes'): yield int(line)\nprint(*sizes())",
    "def size(text):\n  try: yield int(text)\n  except ValueError: yield 0\nprint(*size(r))",
    "print(sorted(os.listdir(), key=lambda name: int(name)))",
  )

  expect planned("import os\nr = input('a')\n{code}\ninput('b')", "a=x b=2") == "x 2."
}
