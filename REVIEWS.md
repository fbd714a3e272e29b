# Reviews

## 2027-01-09, at aa0afaf
I planned about 200 small scripts with the built tool, and ran Python on the reply files. They covered shared columns
(loose headings, rounds, nested loops, retries), loops that ask again, facts, checks of a reply and odd tables. I also
gave it about 3,000 files and functions from Python's own library and tests, to look for panics, and tried 5,000
machines, a cut table, links, a pipe, an input in the output folder and two runs at once.

**I found no bug in shared columns, facts or the handling of files.** The seven below are in following the script.
Each is from `tmp/main plan s.py a.csv out`, with the table shown under the script.

### 1. A bad answer gets a reply file, if it's checked after it has been stored or sorted
    drives = [(input("Name: "), input("Size: "))]
    drives.sort(key=lambda drive: drive[0])
    total = sum(int(size) for name, size in drives)
    input("Notes: ")

    machine,name,size,notes
    B,sda,5OO,ok

- **Right:** no reply file (NOTES.md, rule 8). B is rejected, as it is without the `sort`, or else stopped, since
  README.md says that an unknowable check of a reply stops the plan.
- **Did:** `B: ready: 3 replies`. On that file the script dies with ValueError, before `Notes:`.
- **The same** for `int(laptop["ram"])`, if `laptop` is from `copy.deepcopy`, `dict.fromkeys`, `defaultdict(str)` or
  `json.loads`, or has been passed to `logging.getLogger().info`. So it is for a field of a `namedtuple`, a
  `NamedTuple` or a `SimpleNamespace`, a `zip` that's kept in a variable, and `int(shlex.split(reply)[0])`.

### 2. An answer that isn't in the script's price list gets a reply file
    import csv
    prices = {row["model"]: row["price"] for row in csv.DictReader(open("prices.csv"))}
    price = prices[input("Model: ")]
    input("Notes: ")

    machine,model,notes
    B,T48O,ok

- **Right:** stopped. NOTES.md says so of "looking a reply up in a table from outside the script", and it does stop
  if the table is from `json.load`.
- **Did:** `B: ready: 2 replies`. With only T480 in prices.csv, the script dies with KeyError.
- **The same** if a `for` fills the dict, for `open("models").read().split().index(reply)`, and for these two, where
  the whole table is in the script:
  - `sum(PRICES[part] for part in set(input("Faults: ").split()))`, with `PRICES = {"lid": 5, "fan": 3}` and `lid fna`
  - `next(p for m, p in [("Dell", 90)] if m == make)`, with `Acer` for `make`

### 3. Combining two flags of a regular expression makes it panic
    import re
    if re.fullmatch(r"\d+ gb", input("RAM: "), re.I | re.X):
        input("Notes: ")

    machine,ram,notes
    A,8GB,ok

- **Right:** `A: ready: 2 replies`. README.md says that it works out regular expressions, and `re.I` alone works.
- **Did:** a Python traceback (KeyError), a panic and exit code 101, with no plan for any machine. `tree` does the
  same. So do `re.I | re.S` and `re.IGNORECASE | re.VERBOSE`.

### 4. A refused answer gets a reply file, if a library formats the complaint
    import textwrap
    drives = []
    while True:
        size = input("Size: ")
        if not size.isdigit():
            print(textwrap.fill("Size must be a number"))
            continue
        drives.append(size)
        if input("Another? ") != "y":
            break

    machine,size,another,size#2,another#2
    B,5OO,y,250,n

- **Right:** rejected, as it is without `textwrap.fill`. The round only tests the reply and prints. It logs nothing,
  keeps nothing and reaches nothing outside the script, so no limit in README.md or NOTES.md covers it.
- **Did:** `B: ready: 3 replies`, which are `5OO`, `250` and `n`. The script ends well with one drive of the two.
- **The same** with gettext's `_()`, `difflib.get_close_matches`, and `colored()` under `--silent termcolor`.

### 5. The script's own error class is worked out wrongly, and a reply goes to the wrong question
    class Fault(Exception):
        def __init__(self, part):
            super().__init__(f"bad {part}")
            self.part = part
    fault = Fault(input("Part: "))
    if str(fault) == "bad fan":
        input("Fan noise: ")
    input("Notes: ")

    machine,part,fan_noise,notes
    A,fan,loud,ok

- **Right:** `fan`, `loud` and `ok`, or else a stop (rules 1 and 4).
- **Did:** `A: ready: 2 replies`. The script takes `ok` for the fan's noise, and then dies at the end of its input.
- With `if fault.part == "fan":`, this good row is rejected, for an AttributeError that the script never has.
- If the error has a `fatal` attribute, and the script ends with `except Fault as e:` and `if e.fatal: raise`, an
  answer that makes it fail that way gets a reply file.

### 6. The script's rounding is ignored, and a reply goes to the wrong question
    from decimal import Decimal, getcontext, ROUND_HALF_UP
    getcontext().rounding = ROUND_HALF_UP
    if round(Decimal(input("Price: ")), 0) > 10:
        input("Manager: ")
    input("Notes: ")

    machine,price,manager,notes
    A,10.5,JK,ok

- **Right:** `10.5`, `JK` and `ok`, since the script rounds to 11, or else a stop (rules 1 and 4).
- **Did:** `A: ready: 2 replies`. The script takes `ok` for the manager, and then dies at the end of its input.
- **The same** with `quantize` and with `getcontext().prec`. Two rarer things also give a wrong file: comparing two
  `OrderedDict`s that differ only in order, and setting `string.digits`.

### 7. A short stress test in the script makes a batch take minutes
    input("RAM: ")
    total = 0
    for i in range(1000):
        for j in range(1000):
            total += i * j

    machine,ram
    M0,8          (and so on, to M99)

- **Right:** seconds. The loop asks nothing, no reply goes into it, and Python runs the whole script in 0.14 s. With
  one loop of 5,000,000 rounds in its place, 100 machines take under 3 s.
- **Did:** the right plans, in 6 minutes. With `print(f"\r{i}%", end="")` in 101 by 1,000 rounds, three machines take 84 s.

### For the owner to decide
README.md, NOTES.md or the ticket allows each of these. I tried them, and each could hurt a user.
- **A loop that asks again still loses a drive without a warning,** as in bug 4, if a bad round logs to a logger, shows
  the time or the terminal's width in its title, asks `isatty()` to choose a color, saves its complaint in
  `self.error`, pops the bad reply off its list, or starts over in silence after two questions. Should a plan that
  skips a filled cell, such as `another` there, get a warning?
- **A bad answer is "ready"** if the script prints a complaint and calls `sys.exit()`. So it is if a library call such
  as `uuid.UUID(reply)` fails on it. README.md only speaks of after the last question, but that's so before it too.
- **A fact outlasts the script's own change to a file.** With `os.path.exists('log') => False`, a script that tests
  that, writes `log` and tests it again gets a reply too many, and its notes are the answer to another question. So it
  goes after `os.chdir`. README.md rules such facts out, but also says that "the script's own changes are followed".
- **A shared column joins questions that only look alike.** One `Sure?` cell agrees to "This wipes the second drive."
  on one branch, and to "This scraps the laptop." on the other. So it is with `Answer:` or `>` under different printed
  questions, and with `f"{make} ok? "` and `f"{model} ok? "`.
- **A shared cell moves to a later question,** if a route asks its prompt twice and the first has its own cell filled.
  This goes with the open question in NOTES.md.
- **A program that reads its input before the first question,** such as `os.system("cat > /dev/null")`, takes all the
  replies of a machine that's "ready".
- **Good answers are rejected** by a loop that only prints "Noted" for each fault until a blank one, by a `range(2)`
  that prints "ok" for each drive, and by a script that reports "scrap" by its exit code. These do get a message.
