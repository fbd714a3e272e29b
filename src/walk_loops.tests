import ./trial { planned, tree_of }

test "a loop over a fixed list has a question for each item" {
  script = """
    for number, part in enumerate(['screen', 'lid'], 1):
        if input(f'\{number}. \{part} ok? ') == 'y': continue
        input('Why? ')
    """
  expect tree_of(script) == """
    ? 1_screen_ok  "1. screen ok? "  (line 2)
    if input(f'\{number}. \{part} ok? ') != 'y':  (line 2, with number = 1, part = 'screen')
      ? why  "Why? "  (line 3)
    ? 2_lid_ok  "2. lid ok? "  (line 2)
    if input(f'\{number}. \{part} ok? ') != 'y':  (line 2, with number = 2, part = 'lid')
      ? why_2  "Why? "  (line 3)
    """
  expect planned(script, "1_screen_ok=y 2_lid_ok=n why=no why_2=bent") == "y n bent."
}

test "a loop whose rounds depend on a reply numbers its columns" {
  script = """
    total = 0
    for i in range(int(input('Drives: '))):
        total += int(input(f'Size of drive \{i + 1}: '))
    if total > 500: input('Resell? ')
    """
  expect tree_of(script) == """
    ? drives  "Drives: "  (line 2)
    for i in range(int(input('Drives: '))):  (line 2)
      ? size_of_drive#N  "Size of drive …: "  (line 3)
    if total > 500:  (line 4)
      ? resell  "Resell? "  (line 4)
    """
  answers = "size_of_drive=250 size_of_drive#2=251 resell=y"
  expect planned(script, "drives=0 {answers}") == "0."
  expect planned(script, "drives=2 {answers}") == "2 250 251 y."
  expect planned(script, "drives=3 {answers}") == "3 250 251, missing size_of_drive#3"
}

test "a column's number is its round, even if earlier rounds skipped the question" {
  script = """
    found = []
    while input('Another drive? ') == 'y':
        for _ in range(int(input('Faults: '))): found.append(input('Fault: '))
    """
  answers = "another_drive=y faults=0 fault=x another_drive#2=y faults#2=2 fault#2=a fault#2#2=b"
  expect planned(script, "{answers} another_drive#3=n") == "y 0 y 2 a b n."
}

test "a loop's else is for when it runs out" {
  script = "for p in 'ab':\n  if input(p) == 'n': break\nelse: input('c')"
  expect planned(script, "a=y b=y c=1") == "y y 1."
  expect planned(script, "a=n b=y c=1") == "n."
}

test "a list that grows during its loop is gone through to its new end" {
  script = "ps = ['a']\nfor p in ps:\n  if input('q') == 'y': ps.append('b')"
  expect planned(script, "q=y q#2=n") == "y n."
}

test "a loop that's unknowable stops the plan only if a question depends on it" {
  count = "import os\nn = m = k = 0\nfor f in os.listdir():\n  k = m; m = n; n += 1\n"
  expect planned(count + "input('a')", "a=1") == "1."
  expect planned(count + "if k: input('a')", "a=1") == ", unknowable os.listdir()"
  expect planned(count + "  input('a')", "a=1") == ", unknowable os.listdir()"

  wait = "import os\nwhile True:\n  input('a')\n  if os.listdir(): break"
  expect planned(wait, "a=1 a#2=2") == "1, unknowable os.listdir()"
  expect planned("for p in \{'a', 'b'}: input(p)", "a=1 b=2").starts_with(", unknowable")
}

test "a loop settles when a variable may be any of several functions" {
  script = "import os\nf = abs\nfor p in os.listdir():\n  f = [int, str, len][p]\ninput('a')"
  expect planned(script, "a=1") == "1."
}

test "a long loop is skipped over, and an endless one is refused" {
  expect planned("n = 0\nfor i in range(10 ** 9): n += i\ninput('a')", "a=1") == "1."
  expect planned("input('a')\nwhile True: pass", "a=1") == "1, never ends"
}

test "a comprehension asks in order, and leaves other variables alone" {
  script = """
    p = 'kept'
    found = \{p: input(p) for p in ['a', 'b', 'c'] if p != 'b'}
    if p == 'kept' and sum(int(n) for n in found.values()) == 4: input('d')
    """
  expect planned(script, "a=1 b=2 c=3 d=4") == "1 3 4."
}

test "any and all stop asking once they're settled" {
  script = "if all(input(p + q) == 'y' for p in 'ab' for q in 'cd'): input('e')"
  expect planned(script, "ac=y ad=n bc=y bd=y e=1") == "y n."
  expect planned(script, "ac=y ad=y bc=y bd=y e=1") == "y y y y 1."
  expect planned(script.replace("all", "any"), "ac=n ad=n bc=y bd=y e=1") == "n n y 1."
}

test "a generator that's read later can't be followed if it asks" {
  expect planned("g = (input(p) for p in 'ab')", "a=1 b=2").starts_with(", unfollowable")
}

expect planned("[input(p) for _, p in enumerate('ab')]", "a=1 b=2") == "1 2."

expect planned("e = enumerate('ab')\nlist(e)\nif list(e): input('a')", "a=1")
  == ", unknowable list(e)"

test "a loop fails where Python's would" {
  shrinks = "d = dict(a=1, b=2, c=3)\nfor k in d.keys():\n  if input('ok') == 'n': del d[k]"
  expect planned(shrinks, "ok=n ok#2=y ok#3=y") == "n, fails with RuntimeError"

  lazy =
    "try:\n  for n in map(int, input('a').split(',')): input('b')\nexcept ValueError: input('c')"
  expect planned(lazy, "a=1,x b=2 c=3") == "1,x 2 3."
}

// How many items of lists and dicts have been copied to Python so far. That's what takes the time.
fn items_sent() -> Int {
  Python.compute.calls.sum(call => call.args.objects.values().sum(object => match object {
    :list(items) | :set(items) | :dict(_, items) | :defaults(_, _, items) => items.size
    :unknown(_) => 0
  }))
}

test "a loop doesn't copy a whole list or dict to Python for each of its items" {
  body = each(
    "found.append(k)",
    "table[k] = 0",
    "table[k + '!'] = 0",
    "table[k]",
    "keys[int(k)]",
    "k in table",
    "len(keys)",
    "table.get(k)",
    "if table[k] == reply: pass",
  )

  start = "keys = list(map(str, range(200)))\ntable, found = dict(zip(keys, keys)), []\nreply = input('a')\n"
  expect planned("{start}for k in keys:\n  {body}", "a=1") == "1."
  expect items_sent() < 200 * 30
}

test "the tree shows each item's columns, named as if the list were fixed" {
  script = """
    parts = ['lid', 'fan', 'pen']
    if input('Make: ') == 'hp': parts.remove('lid')
    else: parts.remove('fan')
    for part in parts:
        if input(f'Is the \{part} ok? ') != 'y': input('Why? ')
    """
  expect tree_of(script) == """
    ? make  "Make: "  (line 2)
    for part in parts:  (line 4)
      if it has 'lid':
        ? is_the_lid_ok  "Is the lid ok? "  (line 5)
        if input(f'Is the \{part} ok? ') != 'y':  (line 5, with part = 'lid')
          ? why  "Why? "  (line 5)
      if it has 'fan':
        ? is_the_fan_ok  "Is the fan ok? "  (line 5)
        if input(f'Is the \{part} ok? ') != 'y':  (line 5, with part = 'fan')
          ? why_2  "Why? "  (line 5)
      if it has 'pen':
        ? is_the_pen_ok  "Is the pen ok? "  (line 5)
        if input(f'Is the \{part} ok? ') != 'y':  (line 5, with part = 'pen')
          ? why_3  "Why? "  (line 5)
    """
  answers = "is_the_lid_ok=L is_the_fan_ok=F is_the_pen_ok=P why=l why_2=f why_3=p"
  expect planned(script, "make=hp {answers}") == "hp F f P p."
  expect planned(script, "make=hp is_the_ok=y is_the_ok#2=y") == "hp, missing is_the_fan_ok"
}

test "an item that comes twice has two columns" {
  twice = "ps = ['lid', 'ssd', 'ssd']\nif input('a') == 'n': del ps[0]\nfor p in ps: input(p)"
  expect planned(twice, "a=n lid=L ssd=1 ssd_2=2") == "n 1 2."

  picked = "ps = []\nwhile (c := input('c')) != 'q': ps.append('lid' if c == '1' else 'ssd')\nfor p in ps: input(p)"
  expect planned(picked, "c=2 c#2=1 c#3=2 c#4=q lid=L ssd=1 ssd#2=2") == "2 1 2 q 1 L 2."
  expect tree_of(picked).contains("? ssd#N  ")
}

test "a question that depends on the order of the items is there for each of them" {
  script = "ps = ['a', 'b']\nif input('r') == 'y': ps.reverse()\nseen = False\nfor p in ps:\n  if seen: input(p)\n  seen = True"
  expect planned(script, "r=y a=A b=B") == "y A."
  expect planned(script, "r=n a=A b=B") == "n B."
}

test "a reply can decide which functions a loop calls" {
  script = "def f(): input('a')\ndef g(): input('b')\nfs = [f, g]\nif input('r') == 'y': fs.remove(f)\nfor h in fs: h()"
  expect planned(script, "r=n a=A b=B") == "n A B."
}

test "items go by round if one is typed in, or if the list changes during its loop" {
  (before, during) = each(
    ("ps.append(r)", "pass"),
    ("ps[1:] += r.split()", "pass"),
    ("(ps if r else []).append(r)", "pass"),
    ("ps = ps + ['y'] * len(r)", "pass"),
    ("pass", "if p == 'b': ps.append('c')"),
    ("ps.append('c')", "if p == 'c': ps.remove(p)"),
  )

  script = "ps, r = ['a', 'b'], input('r')\nif r == 'y': del ps[0]\n{before}\nfor p in ps:\n  input(f'Cost \{p}')\n  {during}"
  expect planned(script, "r=y cost=1 cost#2=2 cost_b=B cost_c=C") == "y 1 2."
}

test "a loop settles though each round makes a new list, or turns one round" {
  change = each(
    "ps = ps[1:] + ['pen']",
    "d['x'].reverse(); d['x'] = d['x'][1:]",
    "ps = ['fan']; ps.append(ps[0])",
  )
  script = "ps = ['lid', 'fan']\nd = dict(x=ps)\nwhile input('a') == 'y':\n  ps.append('ssd')\n  {change}\nfor p in ps: input(p)"
  expect not tree_of(script).contains("can't follow")
  expect planned(script, "a=n lid=L fan=F") == "n L F."
}

test "an item that takes another's place doesn't get its reply" {
  answers = "fan=n lid=L hinge=H"
  backward = "ps = ['lid', 'fan']\nfor p in reversed(ps):\n  if input(p) == 'n': ps[0] = 'hinge'"
  expect planned(backward, answers) == "n, unknowable for p in reversed(ps)"
  expect planned(backward, "fan=y lid=L") == "y L."

  filtered = "ps = ['', 'fan', 'lid']\nfor p in filter(None, ps):\n  if input(f'Is \{p} ok') == 'n': ps[0] = 'hinge'"
  expect planned(filtered, "is_ok=n is_ok#2=L is_ok#3=x") == "n L."
}
