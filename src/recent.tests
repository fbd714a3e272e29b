import ./trial { planned, tree_of }

// Ways to ask for a grade until it's A or B. Each is followed by one more question.
const retry_loops: List<Text> = [
  "while True:\n  g = input('Grade')\n  if g in 'AB': break\n  print('Bad')",
  "g = input('Grade')\nwhile g not in 'AB':\n  g = input(f'\{g} is bad. Again')",
  "g = input('Grade')\ng = g.upper()\nwhile True:\n  if g in 'AB': break\n  g = input('Again')",
  "r = dict()\nr['g'] = input('Grade')\nwhile r['g'] not in 'AB': r['g'] = input('Again')",
  "r = input('Grade')\ng = r.upper()\nwhile g not in 'AB':\n  r = input('Again')\n  g = r.upper()",
  "def f():\n  global g\n  g = input('Grade')\n  while g not in 'AB': g = input('Again')\nf()",
  "g = None\nwhile g not in ['A', 'B']: g = input('Grade')",
  "ok = False\nwhile not ok:\n  g = input('Grade')\n  g = g.strip()\n  ok = g in 'AB'",
  "while input('Grade') not in 'AB': pass",
  "while (g := input('Grade')) not in 'AB': print(g)",
  "while (g := input('Grade')) not in ('A', 'B'): print('Try again')",
  "while True:\n  if (g := input('Grade')) in 'AB': break",
  "while True:\n  r = input('Grade')\n  g = r.lower()\n  if r in 'AB': break\nprint(g)",
  "while True:\n  try:\n    g = input('Grade')\n    low = g.lower()\n    n = int(g, 16)\n  except ValueError: continue\n  break",
  "ok = False\nwhile not ok:\n  r = input('Grade')\n  if r in 'AB':\n    ok = True\n    g = r",
  "import os\nwhile input('Grade') not in 'AB': _ = os.system('clear')",
  "for attempt in range(3):\n  if input('Grade') in 'AB': break\nelse: exit(1)",
  "n = 0\nwhile n < 3:\n  if input('Grade') in 'AB': break\n  n += 1",
  "def ask():\n  g = input('Grade')\n  return g if g in 'AB' else ask()\nask()",
  "r = dict()\nwhile True:\n  r['g'] = input('Grade')\n  if r['g'] in 'AB': break",
  "import os, time\nwhile input('Grade') not in 'AB': time.sleep(1); os.system('clear')",
  "import subprocess\nwhile True:\n  subprocess.call('clear')\n  if input('Grade') in 'AB': break",
  "from subprocess import run\nwhile input('Grade') not in 'AB': run(['clear'], check=True)",
  "import os, subprocess as s\nwhile input('Grade') not in 'AB': s.call('cls' if os.name == 'nt' else 'clear')",
  "while not all(c in 'AB' for c in [c for c in input('Grade')]): pass",
  "def ask(p):\n  g = input(p)\n  return g if g in 'AB' else ask('Again')\nask('Grade')",
  "g = input('Grade')\nfor n in range(3):\n  if g in 'AB': break\n  print('Bad')\n  g = input(f'Try \{n}')",
  "def ok(g):\n  n = 0\n  for c in g: n += ord(c)\n  return n < 67\nwhile not ok(input('Grade')): pass",
]

test "a reply that makes the script ask again is rejected, even with another to follow" {
  script = retry_loops[each(0..retry_loops.size)] + "\ninput('Notes')"
  expect planned(script, "grade=B notes=x") == "B x."
  expect planned(script, "grade=Z grade#2=A again=A notes=x") == "Z, asked again"
  expect tree_of(script).contains("? grade  ")
  expect tree_of(script).contains("until a reply is accepted")
    or tree_of(script).contains("ask again")
}

// Ways to ask for parts until the reply is "end".
const gathering_loops: List<Text> = [
  "ps = []\nwhile True:\n  p = input('Part')\n  if p == 'end': break\n  ps.append(p)",
  "t = ''\nwhile (p := input('Part')) != 'end': t = t + p",
  "n = 0\nwhile True:\n  if input('Part') == 'end': break\n  n += 1\nprint(n)",
  "f = open('log', 'w')\nwhile (p := input('Part')) != 'end': f.write(p)",
  "f = open('log', 'w')\nwhile (p := input('Part')) != 'end': print(p, file=f)",
  "import os\nwhile (p := input('Part')) != 'end': os.system('test-part ' + p)",
  "n = 0\nwhile (p := input('Part')) != 'end':\n  if p == 'fan': n += 2",
  "def add(p):\n  global t\n  t += p\nt = ''\nwhile (p := input('Part')) != 'end': add(p)",
  "while (p := input('Part')) != 'end': last = p",
  "p = ''\nwhile p != 'end':\n  p = input('Part')\n  if p == 'lid': has_lid = True",
  "ps = dict()\nwhile (p := input('Part')) != 'end': ps[len(ps)] = p",
  "most = 0\nwhile (p := input('Part')) != 'end':\n  if len(p) > most:\n    most = len(p)",

  // These do their keeping before the question.
  "p = ''\nwhile p != 'end':\n  last = p\n  p = input('Part')",
  "ps, p = [], ''\nwhile p != 'end':\n  ps.append(p)\n  p = input('Part')",
  "n = 0\nwhile True:\n  n += 1\n  if input('Part') == 'end': break\nprint(n)",
  "import subprocess\nwhile True:\n  subprocess.call('scan')\n  if input('Part') == 'end': break",
  "def f():\n  open('log')\n  if input('Part') != 'end': f()\nf()",
  "def f(n):\n  if input(f'Part (\{n})') != 'end': f(n + 1)\nf(1)",
]

test "a loop that keeps its replies isn't rejecting them" {
  script = gathering_loops[each(0..gathering_loops.size)]
  expect planned(script, "part=lid part#2=lid part#3=end") == "lid lid end."
  expect tree_of(script).contains("? part#N  ")
  expect not tree_of(script).contains("accept") and not tree_of(script).contains("ask again")
}

test "running a program is something to show for a round, however it's started" {
  start = each("os.system(<>)", "subprocess.call(<>, shell=True)", "subprocess.run(<>, shell=True)")
  (command, only_clears) = each(
    ("'wipe'", false),
    ("'wipe ' + p", false),
    ("p", false),
    ("'clear; wipe'", false),
    ("'clear'", true),
    ("'cls || clear'", true),
    ("'cls' if os.name == 'nt' else 'clear'", true),
  )

  script =
    "import os, subprocess\nwhile (p := input('Part')) != 'end': " + start.replace("<>", command)
  expect planned(script, "part=lid part#2=end")
    == if only_clears { "lid, asked again" } else { "lid end." }
}

test "clearing the screen isn't work, however the script chooses the command" {
  is_windows = each(
    "os.name == 'nt'",
    "platform.system() == 'Windows'",
    "system().lower() in ('windows', 'nt')",
    "sys.platform.startswith('win')",
  )

  choose = each(
    "if <windows>: os.system('cls')\n  else: os.system(<other>)",
    "os.system('cls' if <windows> else <other>)",
    "command = <other>\n  if <windows>: command = 'cls'\n  os.system(command)",
    "subprocess.call(['cls'] if <windows> else [<other>], shell=True)",
    "subprocess.call(['cls' if <windows> else <other>], shell=True)",
  )

  (other, only_clears) = each(("'clear'", true), ("'wipe'", false))
  script = "import os, platform, subprocess, sys\nfrom platform import system\ndef clear():\n  "
    + choose.replace("<windows>", is_windows).replace("<other>", other)
    + "\nwhile (p := input('Part')) != 'end': clear()"
  expect planned(script, "part=lid part#2=end")
    == if only_clears { "lid, asked again" } else { "lid end." }
}

test "writing a file is something to show for a round, however it's written" {
  write = each("out.write(p)", "print(p, file=out)", "print(p, p, file=out, end='')")
  (out, is_screen) = each(("open('log', 'w')", false), ("sys.stdout", true), ("sys.stderr", true))
  script = "import sys\nout = {out}\nwhile (p := input('Part')) != 'end': {write}"
  expect planned(script, "part=lid part#2=end")
    == if is_screen { "lid, asked again" } else { "lid end." }
}

test "a loop that keeps each reply after its question can start from an earlier one" {
  script = "p = input('First')\nwhile p != 'end':\n  p = input('Next')\n  open(p)"
  expect planned(script, "first=lid next=fan next#2=end") == "lid fan end."
  expect tree_of(script).contains("? next#N  ")
}

test "what the tree shows as asking again is rejected, even if a reply changes the prompt" {
  (script, shown) = each(
    (
      "g = input('a')\nwhile True:\n  r = input(f'Grade (\{g})')\n  if r in 'AB': break\n  g = r",
      "accepted",
    ),
    (
      "g = input('a')\nfor n in range(3):\n  if input(f'Grade (\{g * n})') in 'AB': break\n  print()",
      "at most 3 times",
    ),
  )

  expect tree_of(script).contains("? grade  ") and tree_of(script).contains(shown)
  expect planned(script, "a=x grade=Z grade#2=A grade_2=A") == "x Z, asked again"
}

test "a loop can both gather and reject" {
  script = """
    parts = []
    while (part := input('Part')) != 'end':
        if part in ('lid', 'fan'): parts.append(part)
        else: print('No such part')
    """
  expect planned(script, "part=lid part#2=fan part#3=end") == "lid fan end."
  expect planned(script, "part=lid part#2=fin part#3=end") == "lid fin, asked again"
}

test "a loop that's counted by a reply isn't counting tries" {
  script = "for i in range(int(input('Drives'))):\n  if input('Wiped') != 'y': break"
  expect planned(script, "drives=2 wiped=y wiped#2=y") == "2 y y."
}

test "a short loop that can end early isn't counting tries unless it complains" {
  script = "for i in range(2):\n  if input('Wiped') != 'y': break"
  expect planned(script, "wiped=y wiped_2=y") == "y y."
}

test "a good reply isn't rejected for what's printed whatever the reply" {
  script = each(
    "for i in range(2):\n  print('Drive', i + 1)\n  if input('Wiped') != 'y': break",
    "for i in range(2):\n  if input('Wiped') != 'y':\n    print('Hold it')\n    break",
    "left = []\nwhile True:\n  print('Next drive')\n  r = input('Wiped')\n  if r == 'end': break\n  if r == 'n': left.append(r)",
  )

  expect planned(script, "wiped=y wiped_2=end wiped#2=end") == "y end."
}

test "a while loop that's counted by a reply isn't counting tries" {
  script =
    "n, i = int(input('Drives')), 0\nwhile i < n:\n  if input('Wiped') != 'y': break\n  i += 1"
  expect planned(script, "drives=2 wiped=y wiped#2=y") == "2 y y."
}

// Loops that ask about two drives. They may print at <top> of a round, and on the way <out>.
const drive_loops: List<Text> = [
  "for i in range(2):\n  <top>\n  if input('Wiped') != 'y':\n    <out>\n    break",
  "def f():\n  for i in range(2):\n    <top>\n    if input('Wiped') != 'y':\n      <out>\n      return\nf()",
  "for i in range(n):\n  <top>\n  if input('Wiped') != 'y':\n    <out>\n    break",
  "i = 0\nwhile i < n:\n  <top>\n  if input('Wiped') != 'y':\n    <out>\n    break\n  i += 1",
  "while n:\n  <top>\n  n = n - 1\n  if input('Wiped') != 'y':\n    <out>\n    break",
  "ok = True\nwhile ok and n > 0:\n  <top>\n  ok = input('Wiped') == 'y'\n  n -= 1\n<out>",
  "rs = []\nwhile (r := input('Wiped')) != 'end':\n  if r == 'n': rs.append(r)\n<out>",
  "rs = []\nwhile True:\n  <top>\n  r = input('Wiped')\n  if r == 'end':\n    <out>\n    break\n  if r == 'n': rs.append(r)",
]

test "what's printed before each question, or on the way out, isn't a complaint" {
  (top, out) = (each("pass", "print('Next')", "print()", "title()"), each("pass", "print('Done')"))
  start = "def title(): print('Drive')\nn = int(input('Drives'))\n"
  script =
    start + drive_loops[each(0..drive_loops.size)].replace("<top>", top).replace("<out>", out)
  expect planned(script, "drives=2 wiped=y wiped_2=end wiped#2=end") == "2 y end."
}

test "a complaint is still one in a loop that prints other things" {
  top = each("print('Next')", "print(sizes)")
  complaint = each("print('Next')", "print(e)", "print()")
  heading = each("while len(sizes) < 2:", "for attempt in range(3):")
  script = "sizes = []\n{heading}\n  {top}\n  try: sizes.append(int(input('Size')))\n  except ValueError as e: {complaint}"
  expect planned(script + "\n  else:\n    if len(sizes) == 1: break", "size=x size#2=1 size_2=1")
    == "x, asked again"
}

test "a loop isn't counting tries because a loop inside it complains" {
  inner = "while (r := input('Wiped')) not in 'yn': print('Bad')"
  script = "for i in range(2):\n  {inner}\n  if r == 'n': break{each("", "\nelse: pass")}"
  expect planned(script, "wiped=y wiped_2=y") == "y y."
  expect planned(script, "wiped=y wiped_2=x") == "y x, asked again"
}

test "a round that starts with the question that ended the last one isn't asking again" {
  script = "for i in range(2):\n  while input('a') == 'y':\n    if input('b') == 'y': exit()\n  for j in '': break\n  print()"
  expect planned(script, "a=n a_2=n") == "n n."
}

test "a retry loop isn't asking an earlier question again, though they share a variable" {
  script = each(
    "r = input('a')\nok = False\nwhile not ok:\n  r = input('b')\n  ok = r == 'n'",
    "r = dict(a='', b='')\nfor k in 'ab':\n  while not r[k]: r[k] = input(k)",
  )

  expect planned(script, "a=y b=n") == "y n."
}

test "using one variable for several questions isn't asking again" {
  script = each(
    "r = input('a')\nwhile r == 'y':\n  r = input('b')\n  if r == 'y': r = input('c')",
    "def f():\n  input('b')\n  return input('c')\nr = input('a')\nwhile r == 'y': r = f()",
    "r = input('a')\nfor p in 'bc':\n  if r == 'y': r = input(p)",
  )

  expect planned(script, "a=y b=y c=n") == "y y n."
}

test "the tree shows which replies are accepted" {
  script = """
    def confirm(prompt):
        while True:
            reply = input(prompt).lower()
            if reply in ('y', 'yes'): return True
            if reply in ('n', 'no'): return False
            print('Say y or n')
    confirm('Wiped? ')
    """
  expect tree_of(script) == """
    ? wiped  "Wiped? "  (line 3)
      until a reply is accepted:  (line 2)
        if reply in ('y', 'yes'):  (line 4)
          accept the reply
        else if reply in ('n', 'no'):  (line 5)
          accept the reply
    """
}

// Menus where 1 runs <mark>, and 2 only leaves if <marked>.
const menus: List<Text> = [
  "while True:\n  c = input('Choice')\n  if c == '1': <mark>\n  elif c == '2':\n    if <marked>: break\n    print('Not yet')\n  else: print('Bad')",
  "while True:\n  c = input('Choice')\n  if c == '2' and <marked>: exit()\n  if c == '1': <mark>\n  else: print('Bad')",
  "while True:\n  c = input('Choice')\n  if c == '1':\n    <mark>\n    continue\n  if c != '2' or not <marked>:\n    print('Bad')\n    continue\n  break",
  "done = False\nwhile not done:\n  c = input('Choice')\n  if c == '1': <mark>\n  elif c == '2' and <marked>: done = True\n  else: print('Bad')",
  "c = input('Choice')\nwhile not (<marked> and c == '2'):\n  if c == '1': <mark>\n  else: print('Bad')\n  c = input('Next')",
  "while True:\n  ready = <marked>\n  c = input('Choice')\n  if c == '1': <mark>\n  elif c == '2' and ready: break\n  else: print('Bad')",
  "def leave():\n  if <marked>: exit(0)\nwhile True:\n  c = input('Choice')\n  if c == '2': leave()\n  if c == '1': <mark>\n  else: print('Bad')",
  "while True:\n  try: c = int(input('Choice'))\n  except ValueError: c = 0\n  if c == 1: <mark>\n  elif c == 2 and <marked>: break\n  else: print('Bad')",
  "for n in range(5):\n  c = input('Choice')\n  if c == '1': <mark>\n  elif c == '2' and <marked>: break\n  else: print('Bad')",
  "while True:\n  while True:\n    c = input('Choice')\n    if c == '1':\n      <mark>\n      break\n    if c == '2' and <marked>: break\n    print('Bad')\n  if c == '2' and <marked>: break",
]

test "a round has kept something if it lets a later one leave" {
  (start, mark, marked) = each(
    ("w = False", "w = True", "w"),
    ("w = 'new'", "w = 'wiped'", "w == 'wiped'"),
    ("w = None", "w = c", "w is not None"),
    ("w = dict(wiped=False)", "w['wiped'] = True", "w['wiped']"),
    ("w = dict(wiped=False)", "w['wiped'] = True", "all(w.values())"),
    ("w = False\ndef is_wiped(): return w", "w = True", "is_wiped()"),
  )

  menu = menus[each(0..menus.size)].replace("<mark>", mark).replace("<marked>", marked)
  script = "{start}\n{menu}"
  expect planned(script, "choice=1 choice#2=2 choice_2=2 next=2") == "1 2."
  expect planned(script, "choice=2 choice#2=1 choice_2=1 next=1") == "2, asked again"
  expect planned(script, "choice=1 choice#2=9 choice_2=9 next=9") == "1 9, asked again"
}

test "a menu that calls itself can have a flag too" {
  mark = each("return menu(True)", "return menu(wiped=True)", "wiped = True")
  script = "def menu(wiped):\n  c = input('Choice')\n  if c == '1': {mark}\n  if c == '2' and wiped: return\n  menu(wiped)\nmenu(False)"
  expect planned(script, "choice=1 choice#2=2") == "1 2."
  expect planned(script, "choice=2 choice#2=1") == "2, asked again"
}

test "a menu may need several flags, and setting one to what it was keeps nothing" {
  script = "a = b = False\nwhile not (a and b):\n  c = input('Choice')\n  if c == '1': a = True\n  elif c == '2': b = True\n  else:\n    a = False\n    print('Bad')"
  expect planned(script, "choice=2 choice#2=1") == "2 1."
  expect planned(script, "choice=1 choice#2=2") == "1 2."
  expect planned(script, "choice=9 choice#2=1") == "9, asked again"
}

test "a variable that can't let a later round leave isn't something kept" {
  script = each(
    "bad = False\nwhile True:\n  if bad: print('Bad')\n  if input('Size') == '5': break\n  bad = True",
    "n = 0\nwhile n < 1 or n > 9:\n  r = input('Size')\n  if r.isdigit(): n = int(r)",
    "n = 0\nwhile not 0 < n < 9:\n  try: n = int(input('Size'))\n  except ValueError: pass",
    "ok = over = False\nwhile not ok and not over:\n  r = input('Size')\n  if r == '5': ok = True\n  if r == 'q': over = True",
    "ok = False\nwhile not ok:\n  ok = True\n  if input('Size') != '5': ok = False",
    "ok, n = False, 0\nwhile True:\n  if input('Size') == '5': ok = True\n  if ok: break\n  n += 1\n  if n > 2: break",
    "first = True\nwhile first or r != '5':\n  first = False\n  r = input('Size')",
    "warned = False\nwhile input('Size') != '5':\n  if warned: exit(1)\n  warned = True",
  )

  expect planned(script, "size=5") == "5."
  expect planned(script, "size=10 size#2=5") == "10, asked again"
  expect tree_of(script).contains("? size  ")
}

// Ways to <ask> for a size and a kind, and to <say> something and start over unless s is a number.
const long_retry_loops: List<Text> = [
  "while True:\n  <ask>\n  if s.isdigit(): break\n  <say>",
  "while True:\n  print('Drive')\n  <ask>\n  try: int(s)\n  except ValueError:\n    <say>\n    continue\n  break",
  "ok = False\nwhile not ok:\n  <ask>\n  if s.isdigit(): ok = True\n  else: <say>",
  "s = ''\nwhile not s.isdigit():\n  <ask>\n  if not s.isdigit(): <say>",
  "for n in range(3):\n  <ask>\n  if s.isdigit(): break\n  <say>\nelse: exit(1)",
  "n = 0\nwhile n < 3:\n  n += 1\n  print('Try', n)\n  <ask>\n  if s.isdigit(): break\n  <say>",
  "def f():\n  <ask>\n  if s.isdigit(): return s, k\n  <say>\n  return f()\ns, k = f()",
  "<ask>\nwhile not s.isdigit():\n  <say>\n  <ask>",
  "<ask>\nwhile True:\n  if s.isdigit(): break\n  <say>\n  <ask>",
]

const ways_to_ask: List<Text> = [
  "s = input('Size'); k = input('Kind')",
  "s, k = input('Size'), input('Kind')",
  "s, k = ask_both()",
  "s = text('Size'); k = text('Kind')",
]

const askers = """
  def ask_both(): return input('Size'), input('Kind')
  def text(prompt):
      while not (reply := input(prompt)): print('Say something')
      return reply
  def warn(): print('Bad')

  """

const two_rounds = "kind=ssd size#2=2 kind#2=hdd size_2=2 kind_2=hdd"

test "a round with several questions asks again wherever one with a single question would" {
  set_time_limit(120s)
  (ask, say) = (ways_to_ask[each(0..ways_to_ask.size)], each("print('Bad', s)", "warn()"))
  shape = long_retry_loops[each(0..long_retry_loops.size)].replace("<ask>", ask)
  script = askers + shape.replace("<say>", say) + "\nprint(s, k)"
  expect planned(script, "size=1 {two_rounds}") == "1 ssd."
  expect planned(script, "size=x {two_rounds}") == "x ssd, asked again"
  tree = tree_of(script)
  expect tree.contains("ask again") and not tree.contains("_2")

  // Where the loop's own test accepts the replies, the map can't tell that a silent round leaves.
  is_open = ["ok = False", "s = ''"].any(start => shape.starts_with(start))
  expect tree.contains(if is_open { "? size#N  " } else { "? size  " })

  // It has to print something after the last of them.
  expect planned(askers + shape.replace("<say>", "pass"), "size=x {two_rounds}") == "x ssd 2 hdd."
}

// Ways to <ask> about drives until the size is 0, and to <keep> those with a good size.
const long_gathering_loops: List<Text> = [
  "while True:\n  <ask>\n  if s == '0': break\n  if not s.isdigit():\n    print('Bad')\n    continue\n  <keep>\n  print('Next')",
  "while True:\n  <ask>\n  if s == '0': break\n  if s.isdigit(): <keep>\n  else: print('Bad')",
  "def add(s, k):\n  if s.isdigit(): <keep>\n  return s.isdigit()\nwhile True:\n  <ask>\n  if s == '0': break\n  if not add(s, k): print('Bad')",
  "<ask>\nwhile s != '0':\n  if s.isdigit(): <keep>\n  else: print('Bad')\n  <ask>",
  "def f():\n  <ask>\n  if s == '0': return\n  if s.isdigit(): <keep>\n  else: print('Bad')\n  f()\nf()",
  "for n in range(3):\n  <ask>\n  if s == '0': break\n  if s.isdigit(): <keep>\n  else: print('Bad')",
]

test "a loop with several questions can both gather and reject" {
  set_time_limit(120s)
  (ask, keep) = (ways_to_ask[each(0..ways_to_ask.size)], each("drives.append(k)", "open(s, k)"))
  shape = long_gathering_loops[each(0..long_gathering_loops.size)].replace("<ask>", ask)
  script =
    "{askers}drives = []\n{shape.replace("<keep>", keep)}\nfor s, k in drives: print(s, k)".replace(
      "append(k)",
      "append((s, k))",
    )
  later = "kind=a kind#2=b kind_2=b size#3=0 size_3=0 size_2#2=0 kind#3=c kind_3=c kind_2#2=c"
  expect planned(script, "size=1 size#2=2 size_2=2 {later}") == "1 a 2 b 0 c."
  expect planned(script, "size=x size#2=2 size_2=2 {later}") == "x a, asked again"
  expect planned(script, "size=1 size#2=x size_2=x {later}") == "1 a x b, asked again"
  expect tree_of(script).contains("ask again")
}

test "a round that keeps a reply goes on, though it prints something afterwards" {
  item = each(
    "name = input('Name')",
    "name = input('Name').title()",
    "text = input('Name')\n    if text: name = text",
    "while True:\n      name = input('Name')\n      if name: break\n      print('Bad')",
    "open('log', 'a').write(input('Name'))",
    "if input('Name'): done = True",
  )

  leave = each("elif", "if")
  script = "name = done = None\nwhile True:\n  c = input('Choice')\n  if c == '1':\n    {item}\n    print('Saved', name)\n  {leave} c == '2' and done != 0: break\nprint(name)"
  expect planned(script, "choice=1 name=Al choice#2=2") == "1 Al 2."
  if item.starts_with("while") {
    expect planned(script, "choice=1 name= name#1#2=Al choice#2=2") == "1 , asked again"
  }
}

test "a round goes on if it keeps something between its questions" {
  script = each(
    "more = grade()\nwhile more == 'y':\n  print('Next')\n  more = grade()",
    "while grade() == 'y': print('Next')",
  )

  start = "sizes = []\ndef grade():\n  sizes.append(input('Size'))\n  return input('More')\n"
  expect planned(start + script, "size=1 more=y size#2=2 size_2=2 more#2=n more_2=n") == "1 y 2 n."
}

test "a title isn't a complaint about the round before, even if it changes" {
  script = "n = 0\nwhile True:\n  n += 1\n  print('Drive', n)\n  input('Size')\n  print('Thanks')\n  if input('More') != 'y': break"
  expect planned(script, "size=1 more=y size#2=2 more#2=n") == "1 y 2 n."
  expect not tree_of(script).contains("ask again")
}

test "the tree shows where a round with several questions starts over" {
  script = """
    drives = []
    while True:
        size = input('Size: ')
        kind = input('Kind: ')
        if not size.isdigit():
            print('Size must be a number')
            continue
        drives.append((int(size), kind))
        if input('Another? ') != 'y': break
        print('Next drive')
    """
  expect tree_of(script) == """
    repeat:  (line 2)
      ? size#N  "Size: "  (line 3)
      ? kind#N  "Kind: "  (line 4)
      if not size.isdigit():  (line 5)
        ask again
      else:
        ? another#N  "Another? "  (line 9)
        if input('Another? ') != 'y':  (line 9)
          leave the loop
    """
}

test "the tree shows a loop with several questions that only asks again" {
  script =
    "while True:\n  s = input('Size')\n  input('Kind')\n  if s.isdigit(): break\n  print('Bad')"
  expect tree_of(script) == """
    until a reply is accepted:  (line 1)
      ? size  "Size"  (line 2)
      ? kind  "Kind"  (line 3)
      if s.isdigit():  (line 4)
        accept the reply
      else:
        ask again
    """
}

// Ways to <make> and <fill> a drive in each round, and to start over unless its <size> is a number.
const filling_loops: List<Text> = [
  "while True:\n  <make>\n  <fill>\n  if not <size>.isdigit():\n    print('Bad')\n    continue\n  drives.append(d)\n  if input('More') != 'y': break",
  "while True:\n  <make>\n  <fill>\n  if <size>.isdigit(): break\n  print('Bad')\nprint(d)",
  "def read():\n  <make>\n  <fill>\n  return d\nwhile True:\n  d = read()\n  if <size>.isdigit(): break\n  print('Bad')",
  "def fill(d):\n  <fill>\nfor n in range(3):\n  <make>\n  fill(d)\n  if <size>.isdigit(): break\n  print('Bad')",
  "def f():\n  <make>\n  <fill>\n  if <size>.isdigit(): return d\n  print('Bad')\n  return f()\nf()",
]

const fillings: List<(Text, Text, Text)> = [
  ("d = \{}", "d['size'] = input('Size'); d['kind'] = input('Kind')", "d['size']"),
  ("d = dict()", "d['size'] = text('Size'); d.update(kind=text('Kind'))", "d['size']"),
  ("d = []", "d.append(input('Size')); d += [input('Kind')]", "d[0]"),
  ("d = dict(all=[])", "d['all'].append(input('Size')); input('Kind')", "d['all'][0]"),
]

test "a round that fills in its own dict or list, and drops it, has kept nothing" {
  set_time_limit(120s)
  (make, fill, size) = fillings[each(0..fillings.size)]
  shape = filling_loops[each(0..filling_loops.size)]
  script = "{askers}drives = []\n"
    + shape.replace("<make>", make).replace("<fill>", fill).replace("<size>", size)
  expect planned(script, "size=1 more=n {two_rounds}").ends_with(".")
  expect planned(script, "size=x more=n {two_rounds}") == "x ssd, asked again"
  expect tree_of(script).contains("ask again")
}

test "a round with one question that fills in its own dict, and drops it, has kept nothing" {
  script = "while True:\n  d = \{}\n  d['size'] = input('Size')\n  if d['size'].isdigit(): break"
  expect planned(script, "size=x size#2=1") == "x, asked again"
  expect tree_of(script).contains("? size  ")
}

test "a dict or list that a round fills in is kept, unless it's dropped" {
  script = each(
    "ps = None\nwhile True:\n  if ps is None: ps = []\n  ps.append(input('Part'))\n  if ps[-1] == 'end': break\n  print('Next')",
    "all = []\nwhile True:\n  if not all: all.append([])\n  all[0].append(input('Part'))\n  if 'end' in all[0]: break",
    "all = []\nwhile True:\n  d = \{}\n  all.append(d)\n  d['p'] = input('Part')\n  if d['p'] == 'end': break",
    "for _ in 'a':\n  ps = []\n  while (p := input('Part')) != 'end': ps.append(p)",
    "for _ in 'a':\n  ps = []\n  p = input('Part')\n  ps.append(p)\n  while p != 'end':\n    p = input('Next')\n    ps.append(p)",
    "def f():\n  d = []\n  d.append(input('Part'))\n  return d if d == ['end'] else d + f()\nfor _ in 'a': f()",
    "def f(ps):\n  d = [ps]\n  d.append(input('Part'))\n  return d if d[1] == 'end' else f(d)\nf([])",
  )

  expect planned(script, "part=lid part#2=fan part#3=end next=fan next#2=end") == "lid fan end."
  expect not tree_of(script).contains("accept") and not tree_of(script).contains("ask again")
}

const dressing = """
  import datetime, difflib, functools, gettext, os, pathlib, shutil, string, sys, termcolor, textwrap
  from gettext import gettext as _
  wrapper, translate = textwrap.TextWrapper(), gettext.NullTranslations().gettext
  red = functools.partial(termcolor.colored, color='red')
  def bold(text): return termcolor.colored(text, attrs=['bold'])
  def warn(text): print('!', text)
  class Screen:
    def show(self, text): print(text)

  """

// Ways for a library to make something of the text `m`, and for that to be printed.
const dressed_prints: List<Text> = [
  "print(textwrap.fill(m))",
  "print(termcolor.colored(_(m), 'red').center(40), file=sys.stderr)",
  "sys.stdout.write(f'\{wrapper.fill(m)}!')",
  "print(translate('No: %s') % translate(m), red(m).upper())",
  "print(string.Template('$m').substitute(m=m), datetime.datetime.now().strftime('%H'))",
  "print(m.center(shutil.get_terminal_size().columns), pathlib.Path(m).name, os.path.basename(m))",
  "text = _(m)\n  text += '!'\n  print(text)",
  "text = _(m)\n  print(text)\n  text = m\n  text.isdigit()",
  "text = red(m) if os.name == 'posix' else m\n  print(text)",
  "print(bold(m))",
  "warn(text=_(m))",
  "Screen().show(_(m))",
  "print(*[bold(line) for line in [m]], ', '.join(textwrap.wrap(m)))",
  "for line in textwrap.wrap(m): print(line)",
  "near = difflib.get_close_matches(m, ['Bad'])\n  if near: print(f'\{near[0]}?')",
  "try: raise ValueError(_(m))\n  except ValueError as e: print(m, e)",
]

// In each, an x is refused and a 1 is accepted. say() prints titles as well as complaints.
const complaining_loops: List<Text> = [
  "while not input('Size').isdigit(): say('Bad')",
  "for n in range(3):\n  if input('Size').isdigit(): break\n  say('Bad')\nelse: exit(1)",
  "def ask():\n  if input('Size').isdigit(): return\n  say('Bad')\n  ask()\nask()",
  "ds = []\nwhile len(ds) < 2:\n  say('Drive')\n  s = input('Size')\n  if s.isdigit(): ds.append(s)\n  else: say('Bad')",
  "ds = []\nwhile len(ds) < 2:\n  s, k = input('Size'), input('Kind')\n  if s.isdigit(): ds.append(s + k)\n  else: say('Bad')",
  "ds = []\nwhile len(ds) < 2:\n  say('Drive')\n  s = input('Size')\n  if s == 'x': say('Bad')\n  elif s != '1': ds.append(s)",
]

test "a plan is the same however a library dresses up what's printed" {
  code = complaining_loops[each(0..complaining_loops.size)]
  dressed = "{dressing}def say(m):\n  {dressed_prints[each(0..dressed_prints.size)]}\n{code}"
  for size in ["x", "1"] {
    answers = "size={size} kind=k size#2=2 kind#2=k size#3=3 kind#3=k"
    plain = planned("def say(m): print(m)\n{code}", answers)
    expect plain.ends_with("asked again") == (size == "x")
    expect planned(dressed, answers) == plain
  }
}

test "a prompt is printed too, and one that a library makes may still change" {
  start = dressing + "n = 0\nwhile n < 2:\n  if input('Size' + "
  rest = ") == '1': break\n  print('Noted')\n  n += 1"
  expect planned("{start}bold(':'){rest}", "size=x size#2=1") == "x, asked again"
  expect planned("{start}bold(f'\{n}:'){rest}", "size=x size#2=1") == "x 1."
}

test "a round that does more than print is work, even if it prints what came of that" {
  work = each(
    "print(subprocess.check_output(['wipe', p]))",
    "print(os.popen(p).read())",
    "print(textwrap.fill(open(p).read()))",
    "print(shutil.copy(p, 'done'))",
    "print(pathlib.Path(p).unlink())",
    "print(file.truncate())",
    "print(termcolor.safe_load(file))",
    "print(log.info(p))",
    "print(todo.popleft())",
    "print(next(numbers))",
    "print(wipe(p))",
    "print(cached(p))",
    "print(_(p)); parts.append(p)",
    "termcolor.wipe(p); print('Done')",
    "done = termcolor.wipe(p)",
    "if termcolor.wipe(p): print('Done')",
    "bold(p); print(bold(p))",
    "text = _(p); print(text); termcolor.wipe(text)",
  )

  start = """
    import collections, itertools, logging, subprocess
    file, log, todo, numbers = open('f'), logging.getLogger(), collections.deque(), itertools.count()
    wipe, parts = functools.partial(subprocess.getoutput), []
    @functools.cache
    def cached(p): return subprocess.getoutput(p)
    while (p := input('Part')) != 'end':
    """
  expect planned("{dressing}{start}\n  {work}", "part=lid part#2=end") == "lid end."
}
