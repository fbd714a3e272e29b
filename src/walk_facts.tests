import ./trial { planned }

const imports = "import argparse, json, os, random, subprocess, sys\n"

// Plans a script whose questions are a, b and c.
fn given(options: [Text], source: Str) -> Text { planned(imports + source, "a=1 b=2 c=3", options) }

test "any expression whose value is unknowable can be stated" {
  (fact, condition) = each(
    ("os.getuid() => 0", "os.getuid() == 0"),
    ("os.getuid() == 0 => True", "os.getuid() == 0"),
    ("sys.platform => 'linux'", "sys.platform.startswith('lin')"),
    ("sys.argv => ['s.py', '-q']", "'-q' in sys.argv[1:]"),
    ("os.getuid() or os.getgid() => 5", "os.getuid() or os.getgid()"),
    ("os.getuid() or os.getgid() => 5", "(os.getuid() or os.getgid()) == 5"),
    ("subprocess.check_output('x') => b'SSD\\n'", "b'SSD' == subprocess.check_output('x').strip()"),
    ("json.load(open('f')) => \{'a': [(1, None)]}", "json.load(open('f'))['a'][0][1] is None"),
    ("next(n for n in os.listdir()) => 'a'", "next(n for n in os.listdir()) == 'a'"),
    ("[n for n in os.listdir() if n] => ['a']", "[n for n in os.listdir() if n]"),
    (
      "[os.path.exists(p) for p in 'xy'] => [False, True]",
      "any([os.path.exists(p) for p in 'xy'])",
    ),
    ("is_root() => True", "is_root()"),
    ("args.quick => True", "args.quick"),
    ("year => 2027", "year > 2000"),
  )

  script = """
    def is_root():
        if os.getuid(): return False
        return True
    args, year = argparse.ArgumentParser().parse_args(), int(os.environ['YEAR']) + 1
    if {condition}: input('a')
    else: input('b')
    """
  expect given([fact], script) == "1."
  expect given([], script).starts_with(", unknowable ")
}

test "a fact is ignored where the source, the replies or smaller facts tell the value" {
  (fact, script) = each(
    ("x => 0", "x = 1\nif x: input('a')"),
    ("input('a') => 'no'", "if input('a') == 'no': input('b')"),
    ("os.getuid() == 0 => False", "if os.getuid() == 0: input('a')"),
    ("string.digits => ''", "import string\nif string.digits: input('a')"),
    ("input => None", "input('a')"),
    ("f() => False", "def f():\n  os.mkdir('x')\n  return True\nif f(): input('a')"),
    (
      "row => \{'a': '9', 'b': 0}",
      "row = \{'a': input('a'), 'b': os.getgid()}\nif row['a'] == '9': input('b')",
    ),
  )

  expect given([fact, "os.getuid() => 0"], script) == "1."
}

test "the questions in a stated expression are still asked" {
  script = "if os.path.exists(input('a')): input('b')"
  expect given(["os.path.exists(input('a')) => True"], script) == "1 2."
}

test "the outside calls in a stated expression succeed, unless it handles their failure itself" {
  script = "def f(): return open('f').read()\ntry: f()\nexcept OSError: input('a')\ninput('b')"
  expect given(["f() => 'x'"], script) == "2."

  handled = "def f():\n  try: return open('f').read()\n  except OSError: return input('a')\nf()"
  expect given(["f() => 'x'"], handled) == ", unknowable open('f')"
}

test "no fact gets past code that might ask out of sight" {
  (fact, code) = each(
    ("sys.stdin.readline() => 'x'", "sys.stdin.readline()"),
    ("sys.stdin => None", "sys.stdin"),
    ("eval('1') => 1", "eval('1')"),
    ("os.system('read x') => 0", "os.system('read x')"),
    ("os.getenv('X') => 'read x'", "os.system(os.getenv('X'))"),
    ("list(g()) => []", "def g(): yield input('c')\nlist(g())"),
    ("f() => 1", "def f():\n  if os.getuid(): eval('1')\n  return os.getgid()\nf()"),
  )

  expect given([fact], "{code}\ninput('a')").starts_with(", unfollowable ")
}

test "a stated error goes to the handlers that Python would give it to" {
  (outcome, plan) = each(
    ("works", "3."),
    ("raises FileNotFoundError", "1 3."),
    ("raises IOError", "2 3."),
    ("raises ValueError", ", fails with ValueError"),
    ("raises SystemExit", ", fails with SystemExit"),
  )

  (call, body) = each(
    ("os.mkdir('x')", "os.mkdir('x')"),
    ("open('f')", "\n  with open('f') as f: pass"),
    ("save()", "save()"),
  )

  script = """
    def save(): os.mkdir('x')
    try: {body}
    except FileNotFoundError: input('a')
    except OSError: input('b')
    input('c')
    """
  expect given(["{call} => {outcome}"], script) == plan
}

test "that a call works says nothing of its value, or of whether it ends the script" {
  expect given(["os.getuid() => works"], "if os.getuid(): input('a')") == ", unknowable os.getuid()"

  script = "def f():\n  if os.getuid(): sys.exit(<>)\nf()\ninput('a')"
  expect given(["f() => works"], script.replace("<>", "1")) == "1."
  expect given(["f() => works"], script.replace("<>", "0")) == ", unknowable os.getuid()"
}

test "a question is only asked before a stated error if nothing can fail sooner" {
  (call, plan) = each(
    ("os.path.getsize(input('a'))", "1 2."),
    ("open('f').write(input('a'))", ", unknowable open('f').write(input('a'))"),
  )

  expect given(["{call} => raises OSError"], "try: {call}\nexcept OSError: input('b')") == plan
}

test "what the script certainly fails on, no fact says otherwise of" {
  outcome = each("1", "works", "raises OSError")
  expect given(["os.nice(int('x')) => {outcome}"], "os.nice(int('x'))") == ", fails with ValueError"
}

test "an error that the tree assumes away never gives one question another's column" {
  (call, error) = each(("os.system('x')", "OSError"), ("os.mkdir('x')", "KeyboardInterrupt"))
  (handler, plan) = each(
    ("pass", "1 2."),
    ("sys.exit(1)", ", fails with SystemExit"),
    ("input('c')", ", unfollowable input('c')"),
    ("del parts[0]", ", unfollowable {call}"),
  )

  script = "parts = ['a', 'b']\ntry: {call}\nexcept {error}: {handler}\nfor p in parts: input(p)"
  expect given(["{call} => raises {error}"], script) == plan
}

test "a fact holds again for the same values" {
  (fact, start, condition) = each(
    ("os.path.exists(p) => True", "p = 'x'", "os.path.exists(p)"),
    ("os.path.exists(p) => True", "p = os.getcwd()", "os.path.exists(p)"),
    ("subprocess.call(p) => 1", "p = ['x']", "subprocess.call(p)"),
    ("subprocess.call(p) => 1", "def f(p): return subprocess.call(p)", "f(['x'])"),
    ("p.quick => True", "def f(p): return p.quick\nq = os.stat('x')", "f(q)"),
    ("p => True", "p = False\nif os.getuid(): p = True", "p"),
    ("p => True", "p = False\nfor n in os.listdir(): p = True", "p"),
    ("l.p => True", "l.p = False\nif os.getuid(): l.p = True", "l.p"),
    ("l.p.quick => True", "l.p = os.stat('x')", "l.p.quick"),
    ("os.path.exists(row['p']) => True", "row['p'] = 'x'", "os.path.exists(row['p'])"),
    ("f() => 1", "log = []\ndef f():\n  log.append(1)\n  return os.getuid()", "f()"),
    ("[n for n in os.listdir()] => [1]", "", "[n for n in os.listdir()]"),
  )

  script = """
    class Laptop: pass
    l, row = Laptop(), dict()
    {start}
    if os.getgid(): print({condition})
    if {condition}: n = l.a = row['a'] = input('a')
    if {condition}: input('b')
    if {condition}: input('c')
    """
  expect given([fact], script) == "1 2 3."
}

test "with other values, a fact states nothing" {
  (fact, first, second) = each(
    ("os.path.exists(p)", "p = 'x'", "p = 'y'"),
    ("os.path.exists(p)", "p = 1", "p = True"),
    ("os.path.exists(p[0])", "p = ['x']", "p[0] = 'y'"),
    ("os.path.exists(p.pop())", "p = ['x', 'y']", "pass"),
    ("os.path.exists(l.p)", "l.p = 'x'", "l.p = 'y'"),
    ("p.read()", "p = read('x')", "p = read('y')"),
    ("p", "p = os.getuid()", "p += 1"),
    ("p", "p = os.getuid()", "if os.getgid(): p = 0"),
    ("p == 0", "p = os.getuid()", "for n in os.listdir(): p = p + 1"),
    ("have()", "p = 'x'", "p = 'y'"),
  )

  start = "class Laptop: pass\nl = Laptop()\ndef read(p): return open(p)\ndef have(): return os.path.exists(p)\n"
  script = "{start}{first}\nif {fact}: input('a')\n{second}\nif ({fact}) == 7 or {fact}: input('b')"
  plan = given(["{fact} => True"], script)
  expect if second == "p += 1" { plan == "1 2." } else { plan.starts_with("1, unknowable ") }
}

test "a fact states nothing if it's unknowable which values it was first used for" {
  script = "def have(p): return os.path.exists(p)\nif os.getuid(): have('x')\nelse: have('y')\n"
  expect given(["os.path.exists(p) => True"], script + "if have('{each("x", "y")}'): input('a')")
    == ", unknowable os.path.exists(p)"
}

test "one fact doesn't stand for every item of an unknowable loop" {
  script = "n = 0\nfor n in os.listdir():\n  if not os.path.isdir(<>): sys.exit()\ninput('a')"
  expect given(["os.path.isdir(n) => True"], script.replace("<>", "n")).starts_with(", unknowable ")
  expect given(["os.path.isdir('x') => True"], script.replace("<>", "'x'")) == "1."
}

test "a call may be stated with its arguments' values, and that form wins" {
  (written, valued) = each(
    ("os.path.exists(p)", "os.path.exists('y')"),
    ("os.path.exists(f'/dev/\{p}')", "os.path.exists('/dev/y')"),
    ("subprocess.call(['test', p], shell=p == 'y')", "subprocess.call(['test', 'y'], shell=True)"),
    ("subprocess.call(p, stdout=subprocess.PIPE)", "subprocess.call('y', stdout=subprocess.PIPE)"),
    ("os.access(*[p, 1])", "os.access('y', 1)"),
    ("open(p).read()", "open('y').read()"),
    ("os.path.getsize(p) > 0", "os.path.getsize('y') > 0"),
    ("have(p)", "have('y')"),
  )

  script = "def have(q): return os.path.exists(q)\nfor p, q in zip('yxy', 'abc'):\n  if {written}: input(q)"
  expect given(["{written} => False", "{valued} => True"], script) == "1 3."
  expect given(["{valued} => True"], script).starts_with("1, unknowable ")
}

test "an argument's value has to be known, and of the stated type" {
  script = "p = {each("True", "1.0", "'1'", "os.getuid()")}\nif os.nice(p): input('a')"
  expect given(["os.nice(1) => 1"], script) == ", unknowable os.nice(p)"
}

const outside = """
  args, config, disks = argparse.ArgumentParser().parse_args(), json.load(open('f')), os.listdir()
  def put(thing): thing.quick = r
  def is_quick():
      if args.quick: return 1
      return 0
  r = input('a')

  """

test "a fact states nothing once the script has changed the thing itself" {
  (expression, change) = each(
    ("args.quick", "args.quick = r"),
    ("args.quick", "put(args)"),
    ("args.quick", "other = [args]; setattr(other[0], 'quick', r)"),
    ("args.quick", "args.__dict__.update(quick=r)"),
    ("args.quick", "if os.getuid(): args.quick = r"),
    ("args.quick", "for name in os.listdir(): del args.quick"),
    ("not args.quick", "args.quick = r"),
    ("args.quick or args.fast", "args.quick = r"),
    ("args.quick.isdigit()", "args.quick = r"),
    ("getattr(args, 'quick', 0)", "args.quick = r"),
    ("is_quick()", "args.quick = r"),
    ("args.quick", "other = args if os.getuid() else config; other.quick = r"),
    ("len(disks)", "other = []\nif os.getuid(): other = disks\nother.clear()"),
    ("len(disks)", "[config, disks][os.getuid()].clear()"),
    ("len(disks)", "box = dict(a=disks); os.getcwd(box); box['a'].clear()"),
    ("config['a']", "config['a'] = r"),
    ("config.get('a')", "config.update(a=r)"),
    ("config.getboolean('a', 'b')", "config.set('a', 'b', r)"),
    ("'a' in config", "config.pop('a')"),
    ("config['a']['b']", "part = config['a']; part['b'] = r"),
    ("config[0]['b']", "for part in config: part['b'] = r"),
    ("len(disks)", "disks.append(r)"),
    ("disks[0]", "other = disks; other += [r]"),
    ("disks[0]", "random.shuffle(disks)"),
    ("os.environ.get('A')", "os.environ['A'] = r"),
    ("os.getenv('A')", "os.environ.update(A=r)"),
    ("len(sys.argv)", "sys.argv.pop()"),
    ("sys.argv[1]", "sys.argv = ['s.py', r]"),
    ("sys.platform", "sys.platform = r"),
  )

  first_use = each("", "if {expression}: pass\n")
  script = "{outside}{first_use}{change}\nif {expression}: input('b')"
  expect given(["{expression} => 1"], script).starts_with("1, unknowable ")
}

test "a change to something else leaves a fact as it was" {
  (expression, change) = each(
    (
      "args.quick",
      "args.fast = r; args.parts.append(r); disks.pop(); print(args); json.dumps(args)",
    ),
    ("config['a']", "config['b'] = r; config['c'].clear(); n = config['a']; n += 1"),
    ("os.environ.get('A')", "os.environ['B'] = r; os.remove('f'); sys.argv.pop()"),
    ("len(disks)", "names = sorted(disks); names.pop(); [name for name in disks]"),
    ("os.listdir()", "names = os.listdir(); names.clear()"),
  )

  script = "{outside}if {expression}: pass\n{change}\nif {expression}: input('b')"
  value = if expression == "os.listdir()" { "[1]" } else { "1" }
  expect given(["{expression} => {value}"], script) == "1 2."
}

test "a call is stated for what the script has set by the time that it's first used" {
  script = "{outside}args.path = r\nif os.path.exists(args.path): input('b')\n"
  fact = "os.path.exists(args.path) => True"
  expect given([fact], script) == "1 2."
  expect given([fact], script + "args.path = 'x'\nif os.path.exists(args.path): input('c')")
    .starts_with("1 2, unknowable ")
}

test "a stated list isn't used as it was, whichever way it's changed" {
  (expression, start) =
    each(("disks", "same = os.listdir(); disks = same"), ("sys.argv", "same = sys.argv"))
  change = each(
    "{expression}.append(2)",
    "same.append(2)",
    "kept.append(2)",
    "random.shuffle(kept); same.pop()",
  )
  read = each(expression, "same", "kept")
  script = "{start}\nkept = {expression}\n{change}\nif len({read}) == 1: input('a')\ninput('b')"
  plan = given(["{expression} => [1]"], script)
  expect plan == "2." or plan.starts_with(", unknowable ")
}

test "a fact isn't used in later rounds of an unknowable loop that changes the thing" {
  script = "{outside}name = name2 = os.getuid()\nwhile os.getgid():\n  if args.quick: sys.exit()\n  args.quick = r\ninput('b')"
  expect given(["args.quick => False", "os.getgid() => works"], script)
    .starts_with("1, unknowable ")
}

test "a reply in a list or dict that the plan has lost track of isn't overridden" {
  (expression, keep) = each(
    ("row['a']", "row = \{'a': r}"),
    ("row['a']", "row = dict(); row['a'] = r == '1'"),
    ("row[0]", "row = []; row.append(int(r))"),
    ("row", "row = r.split()"),
  )

  lose = each("os.getcwd(row)", "if os.getuid(): row.clear()")
  expect given(["{expression} => 0"], "r = input('a')\n{keep}\n{lose}\nif {expression}: input('b')")
    .starts_with("1, unknowable ")
}

test "a list or dict that the script builds from something unknowable can be stated" {
  (fact, build) = each(
    ("row => ['x']", "row = []\nfor name in os.listdir(): row.append(name)"),
    ("row => ['lid', 'fan']", "row = ['lid']\nif os.getuid(): row += ['fan']"),
    ("row['a'] => True", "row = \{'a': False, 'b': r}\nif os.getuid(): row['a'] = True"),
  )

  expect given([fact], "r = input('a')\n{build}\nif {fact.cut(' ').0}: input('b')") == "1 2."
}

test "an unknowable check of a reply stops the plan until its fact is stated" {
  (check, fact, good, bad) = each(
    ("if not os.path.exists(r): raise KeyError", "os.path.exists(r)", "True", "False"),
    ("json.load(open('f'))[r]", "json.load(open('f'))", "\{'1': 0}", "\{}"),
    ("json.load(open('f'))[r]", "json.load(open('f'))[r]", "works", "raises KeyError"),
    ("Table().check(r)", "Table().check(r)", "None", "raises KeyError"),
    ("assert os.getuid() < int(r)", "l.f(input('a'))", "works", "raises KeyError"),
  )

  owner = each(
    "class L:\n  def f(self, r):\n    <>\nl = L()",
    "def f(r):\n  <>\nclass L: pass\nl = L(); l.f = f",
  )
  start = "class Table(dict):\n  def check(self, r): int(r)\n"
  script = "{start}{owner.replace("<>", check)}\nl.f(input('a'))"
  expect given([], script).starts_with("1, unfollowable ")
  expect given(["{fact} => {good}"], script) == "1."
  expect given(["{fact} => {bad}"], script) == "1, fails with KeyError"
}

test "a method's check still stops the plan where its fact doesn't hold" {
  script =
    "class L:\n  def f(self, r): json.loads(r)\nL().f(input('a'))\nL().f(input('b'))\ninput('c')"
  expect given(["json.loads(r) => works"], script) == "1 2, unfollowable json.loads(r)"
}

test "a stated dict's own parts change with it, and no other fact brings the old ones back" {
  script = "config = json.load(open('f'))\nconfig['parts'].clear()\n<>\nif config['parts']: input('a')\ninput('b')"
  options = ["json.load(open('f'))", "config"].map(each => "{each} => \{'parts': [1]}")
  expect given(options, script.replace("<>", "")) == "2."
  expect given(options, script.replace("<>", "os.getcwd(config)")).starts_with(", unknowable ")
}

test "a fact may choose among the texts that the script sets, but not give another" {
  script = "name = input('a')\nif os.getuid(): name = 'root'\nif name != 'root': input('b')"
  expect given(["name => 'root'"], script) == "1."
  expect given(["name => '1'"], script) == "1 2."
  expect given(["name => '9'"], script) == "1, unknowable os.getuid()"
}

// Ways to step through `ds`, and to <ask> about item i until the reply is q.
const stepping_loops: List<Text> = [
  "i = 0\nwhile i < len(ds):\n  if <ask> == 'q': break\n  print('Noted')\n  i += 1",
  "i = -1\nwhile True:\n  i = i + 1\n  if i == len(ds) or <ask> == 'q': break\n  print('Noted')",
  "i, r = 0, ''\nwhile r != 'q' and i < len(ds):\n  r = <ask>\n  i += 1",
  "def main(ds):\n  global i\n  i = 0\n  while i < len(ds):\n    if <ask> == 'q': return\n    i += 1\nmain(ds)",
  "for i in range(len(ds)):\n  if <ask> == 'q': break\n  print('Noted')",
  "for i in range(3):\n  if <ask> == 'q': break\n  print('Noted')",
  "def step(i):\n  if i == len(ds) or <ask> == 'q': return\n  print('Noted')\n  step(i + 1)\nstep(0)",
]

test "a counter that picks the prompt's item isn't counting tries" {
  ask = each(
    "input(f'Wipe \{ds[i]}? ')",
    "input('Wipe %s? ' % ds[-1 - i][:3])",
    "[d := ds[i], input('Wipe ' + d.upper())][1]",
    "[at := i + 1, input(f'Wipe \{os.path.basename(ds[at - 1])}')][1]",
    "confirm(ds[i])",
    "confirm_at(n=i)",
    "input('Wipe ' + label(i))",
  )

  start = """
    import os
    ds = os.listdir()
    def confirm(d): return input(f'Wipe \{d}? ')
    def confirm_at(n): return confirm(ds[n])
    def label(n): return ds[n]
    """
  script = "{start}\n{stepping_loops[each(0..stepping_loops.size)].replace("<ask>", ask)}"
  fact = "os.listdir() => {each("['sda', 'sdb', 'sdc']", "['sda', 'sda', 'sda']")}"
  expect planned(script, "wipe=y wipe#2=n wipe#3=q wipe_2=n wipe_3=q", [fact]) == "y n q."
}

test "a loop that steps through stated items still rejects a bad reply" {
  code = each(
    "while i < len(ds):\n  if input(f'Wipe \{ds[i]}') in 'yn': i += 1\n  elif i > 5: break\n  else: print('Bad')",
    "while i < len(ds):\n  i += 1\n  r = input(f'Wipe \{ds[i - 1]}')\n  if r == 'q': break\n  if r not in 'yn': print('Bad'); i -= 1",
    "while n < 3:\n  if input(f'Wipe \{ds[i]}') in 'yn': break\n  n += 1",
    "while n < 2:\n  if input('Wipe') in 'yn': break\n  print(ds[n])\n  n += 1",
    "hints, r = ['', ' (y or n)'], 'x'\nwhile r not in 'yn' and n < 2:\n  r = input('Wipe' + hints[n])\n  if r == 'x': print('Bad')\n  n += 1",
  )

  script = "import os\nds, i, n = os.listdir(), 0, 0\n{code}"
  expect planned(script, "wipe=x wipe#2=y wipe#3=y", ["os.listdir() => ['sda', 'sdb']"])
    == "x, asked again"
}
