# Reviews

**Fixed:** bugs 1, 3, 4, 8 and 9. **Open:** bugs 2, 5, 6, 7 and 10 to 16, and the gaps for the owner. Of bug 2, only
the case with a `set` has changed, and now stops the plan. Of the gaps, a title that only prints the time or the terminal's
width no longer hides a refused reply, and a list of decorated functions has columns for each. The reviews are as they
were written.

## 2027-01-09, at aa0afaf
I planned about 200 small scripts with the built tool, and ran Python on the reply files. They covered shared columns
(loose headings, rounds, nested loops, retries), loops that ask again, facts, checks of a reply and odd tables. I also
gave it about 3,000 files and functions from Python's own library and tests, to look for panics, and tried 5,000
machines, a cut table, links, a pipe, an input in the output folder and two runs at once.

**I found no bug in shared columns, facts or the handling of files.** The seven below are in following the script.
Each is from `tmp/main plan s.py a.csv out`, with the table shown under the script.

### 1. A bad answer gets a reply file, if it's checked after it has been stored or sorted
    drives = [(input("Name: "), input("Size: "))]
    drives.sort(key=lambda drive: drive[0])
    total = sum(int(size) for name, size in drives)
    input("Notes: ")

    machine,name,size,notes
    B,sda,5OO,ok

- **Right:** no reply file (NOTES.md, rule 8). B is rejected, as it is without the `sort`, or else stopped, since
  README.md says that an unknowable check of a reply stops the plan.
- **Did:** `B: ready: 3 replies`. On that file the script dies with ValueError, before `Notes:`.
- **The same** for `int(laptop["ram"])`, if `laptop` is from `copy.deepcopy`, `dict.fromkeys`, `defaultdict(str)` or
  `json.loads`, or has been passed to `logging.getLogger().info`. So it is for a field of a `namedtuple`, a
  `NamedTuple` or a `SimpleNamespace`, a `zip` that's kept in a variable, and `int(shlex.split(reply)[0])`.

### 2. An answer that isn't in the script's price list gets a reply file
    import csv
    prices = {row["model"]: row["price"] for row in csv.DictReader(open("prices.csv"))}
    price = prices[input("Model: ")]
    input("Notes: ")

    machine,model,notes
    B,T48O,ok

- **Right:** stopped. NOTES.md says so of "looking a reply up in a table from outside the script", and it does stop
  if the table is from `json.load`.
- **Did:** `B: ready: 2 replies`. With only T480 in prices.csv, the script dies with KeyError.
- **The same** if a `for` fills the dict, for `open("models").read().split().index(reply)`, and for these two, where
  the whole table is in the script:
  - `sum(PRICES[part] for part in set(input("Faults: ").split()))`, with `PRICES = {"lid": 5, "fan": 3}` and `lid fna`
  - `next(p for m, p in [("Dell", 90)] if m == make)`, with `Acer` for `make`

### 3. Combining two flags of a regular expression makes it panic
    import re
    if re.fullmatch(r"\d+ gb", input("RAM: "), re.I | re.X):
        input("Notes: ")

    machine,ram,notes
    A,8GB,ok

- **Right:** `A: ready: 2 replies`. README.md says that it works out regular expressions, and `re.I` alone works.
- **Did:** a Python traceback (KeyError), a panic and exit code 101, with no plan for any machine. `tree` does the
  same. So do `re.I | re.S` and `re.IGNORECASE | re.VERBOSE`.

### 4. A refused answer gets a reply file, if a library formats the complaint
    import textwrap
    drives = []
    while True:
        size = input("Size: ")
        if not size.isdigit():
            print(textwrap.fill("Size must be a number"))
            continue
        drives.append(size)
        if input("Another? ") != "y":
            break

    machine,size,another,size#2,another#2
    B,5OO,y,250,n

- **Right:** rejected, as it is without `textwrap.fill`. The round only tests the reply and prints. It logs nothing,
  keeps nothing and reaches nothing outside the script, so no limit in README.md or NOTES.md covers it.
- **Did:** `B: ready: 3 replies`, which are `5OO`, `250` and `n`. The script ends well with one drive of the two.
- **The same** with gettext's `_()`, `difflib.get_close_matches`, and `colored()` under `--silent termcolor`.

### 5. The script's own error class is worked out wrongly, and a reply goes to the wrong question
    class Fault(Exception):
        def __init__(self, part):
            super().__init__(f"bad {part}")
            self.part = part
    fault = Fault(input("Part: "))
    if str(fault) == "bad fan":
        input("Fan noise: ")
    input("Notes: ")

    machine,part,fan_noise,notes
    A,fan,loud,ok

- **Right:** `fan`, `loud` and `ok`, or else a stop (rules 1 and 4).
- **Did:** `A: ready: 2 replies`. The script takes `ok` for the fan's noise, and then dies at the end of its input.
- With `if fault.part == "fan":`, this good row is rejected, for an AttributeError that the script never has.
- If the error has a `fatal` attribute, and the script ends with `except Fault as e:` and `if e.fatal: raise`, an
  answer that makes it fail that way gets a reply file.

### 6. The script's rounding is ignored, and a reply goes to the wrong question
    from decimal import Decimal, getcontext, ROUND_HALF_UP
    getcontext().rounding = ROUND_HALF_UP
    if round(Decimal(input("Price: ")), 0) > 10:
        input("Manager: ")
    input("Notes: ")

    machine,price,manager,notes
    A,10.5,JK,ok

- **Right:** `10.5`, `JK` and `ok`, since the script rounds to 11, or else a stop (rules 1 and 4).
- **Did:** `A: ready: 2 replies`. The script takes `ok` for the manager, and then dies at the end of its input.
- **The same** with `quantize` and with `getcontext().prec`. Two rarer things also give a wrong file: comparing two
  `OrderedDict`s that differ only in order, and setting `string.digits`.

### 7. A short stress test in the script makes a batch take minutes
    input("RAM: ")
    total = 0
    for i in range(1000):
        for j in range(1000):
            total += i * j

    machine,ram
    M0,8          (and so on, to M99)

- **Right:** seconds. The loop asks nothing, no reply goes into it, and Python runs the whole script in 0.14 s. With
  one loop of 5,000,000 rounds in its place, 100 machines take under 3 s.
- **Did:** the right plans, in 6 minutes. With `print(f"\r{i}%", end="")` in 101 by 1,000 rounds, three machines take 84 s.

### For the owner to decide
README.md, NOTES.md or the ticket allows each of these. I tried them, and each could hurt a user.
- **A loop that asks again still loses a drive without a warning,** as in bug 4, if a bad round logs to a logger, shows
  the time or the terminal's width in its title, asks `isatty()` to choose a color, saves its complaint in
  `self.error`, pops the bad reply off its list, or starts over in silence after two questions. Should a plan that
  skips a filled cell, such as `another` there, get a warning?
- **A bad answer is "ready"** if the script prints a complaint and calls `sys.exit()`. So it is if a library call such
  as `uuid.UUID(reply)` fails on it. README.md only speaks of after the last question, but that's so before it too.
- **A fact outlasts the script's own change to a file.** With `os.path.exists('log') => False`, a script that tests
  that, writes `log` and tests it again gets a reply too many, and its notes are the answer to another question. So it
  goes after `os.chdir`. README.md rules such facts out, but also says that "the script's own changes are followed".
- **A shared column joins questions that only look alike.** One `Sure?` cell agrees to "This wipes the second drive."
  on one branch, and to "This scraps the laptop." on the other. So it is with `Answer:` or `>` under different printed
  questions, and with `f"{make} ok? "` and `f"{model} ok? "`.
- **A shared cell moves to a later question,** if a route asks its prompt twice and the first has its own cell filled.
  This goes with the open question in NOTES.md.
- **A program that reads its input before the first question,** such as `os.system("cat > /dev/null")`, takes all the
  replies of a machine that's "ready".
- **Good answers are rejected** by a loop that only prints "Noted" for each fault until a blank one, by a `range(2)`
  that prints "ok" for each drive, and by a script that reports "scrap" by its exit code. These do get a message.

## 2027-01-09, at 1cf3041
The program is the same as in the review above, so I looked elsewhere. I planned about 170 small scripts with the built
tool, and compared the plans with real runs under Python. They covered functions that are made by other functions, the
order of evaluation, rarer features of classes, errors that are kept for later, arithmetic on an unknowable value, and
facts that are reached through a class. I also tried headings with symbols and separators in them, a module beside the
script, and a 1,000-row table that's written in the script.

**I found nine more bugs, and no panic.** Each is from `tmp/main plan s.py a.csv out`, with the table shown under the
script. Their numbers go on from those above.

### 8. The lid's answer is given to the question about the fan
    def make_test(part):
        return lambda: input(f"Is the {part} ok? ")
    TESTS = {"lid": make_test("lid"), "fan": make_test("fan")}
    TESTS[input("Test: ")]()

    machine,test,is_the_lid_ok
    A,fan,y

- **Right:** missing, since the row says nothing about the fan (NOTES.md, rules 2 and 7).
- **Did:** `A: ready: 2 replies`, with no warning, and the script is told that the fan is ok. The tree names both
  questions `is_the_lid_ok`. A column headed `Is the fan ok?` gets a warning that it's no question, and the lid's cell
  is still used.
- **The same** with an inner `def`, with `lambda p=p:` in a comprehension, and with a loop over a list of such tests
  from which a reply drops the first. If both run, the fan's column is `is_the_lid_ok#2`.

### 9. `+=` on an attribute asks its question twice, and the later replies go to the wrong questions
    class Bin:
        count = 0
    bins = {"resale": Bin(), "scrap": Bin()}
    bins[input("Bin: ")].count += 1
    input("Notes: ")

    machine,bin,bin_2,notes
    A,scrap,scrap,ok
    B,scrap,,ok

- **Right:** `scrap` and `ok` for both, since Python asks `Bin:` once (rule 1).
- **Did:** B is missing `bin_2`, which the script never asks. A, which fills that in, is `ready: 3 replies`. The script
  takes `scrap` for its notes, and ends well.
- **The same** without a question in it. `todo.pop().faults += 1` is taken to pop two items, so a later question about
  the one that's left is dropped from a reply file.

### 10. A fact is still used after the script has changed what it's about
    import os
    class Config:
        drive = "/dev/null"
    if os.path.exists(Config.drive):
        input("Wipe first? ")
    Config.drive = "/dev/absent"
    if os.path.exists(Config.drive):
        input("Wipe second? ")
    input("Notes: ")

    machine,wipe_first,wipe_second,notes
    A,y,y,ok

This has `--fact "os.path.exists(Config.drive) => True"`.
- **Right:** stopped after 1 reply, as it is if `drive` is a plain variable. README.md says that a fact "holds for the
  values that its variables have when the route first uses it".
- **Did:** `A: ready: 3 replies`. The script takes the second `y` for its notes, and ends well.
- **The same** for `os.path.exists(self.path)`, if `path` is the class's attribute. So it is for `c.has()` and
  `os.path.exists(c.path)`, if the method or the property reads a global that has changed. A plain function that reads
  that global does stop the plan.

### 11. A bad answer gets a reply file, if the script keeps the error and fails at the end
    import sys
    error = ""
    try:
        ram = int(input("RAM: "))
    except ValueError as e:
        error = f"bad RAM: {e}"
    input("Notes: ")
    if error:
        sys.exit(error)

    machine,ram,notes
    B,8G,ok

- **Right:** rejected, as it is without the `{e}`, or else stopped (rule 8).
- **Did:** `B: ready: 2 replies`. On that file the script exits with 1.
- **The same** with `error = e` and `if error is not None: raise error`, with `return None, str(e)`, and with a message
  from `time.strftime`. So it is if the script's own `sys.exit(1)` goes through `except SystemExit as e:` and
  `if e.code != 0: raise`, or if `main()` returns a caught error's `e.code`, which its class sets to 3.
- **The other way round,** a good row is rejected if `sys.exit(0)` goes through `except BaseException as e:` and `raise e`.

### 12. A bad answer gets a reply file, if it fails in arithmetic with something unknowable
    health = int(open("energy_full").read()) / int(input("Design capacity: "))
    input("Notes: ")

    machine,design_capacity,notes
    B,0,ok

- **Right:** rejected or stopped (rule 8). The division is the script's own, and fails whatever number the file has.
- **Did:** `B: ready: 2 replies`. The script dies with ZeroDivisionError, before `Notes:`.
- **The same** for `date.today().year - year` and `"{} {:d}".format(time.ctime(), year)`, where a bad reply has left
  `year` as None.

### 13. Several features of classes are worked out wrongly, where the plan should follow them or stop
    from functools import cached_property
    class Laptop:
        @cached_property
        def faults(self):
            return []
    laptop = Laptop()
    laptop.faults.append(input("Fault: "))
    if laptop.faults:
        input("Repair? ")
    input("Notes: ")

    machine,fault,repair,notes
    A,fan,y,ok

- **Right:** `fan`, `y` and `ok`, or else a stop (rules 1 and 4).
- **Did:** `A: ready: 2 replies`, with a warning that `repair` is no question. The script takes `ok` for the repair, and
  then dies at the end of its input.
- **These give a wrong reply file too,** when a question depends on them:
  - a private name, such as `__limit` or `self.__faults`, that a class and its base both have
  - a call in a class's body, such as `tests.append("fan")`
  - `None` given for a dataclass's field that has a `default_factory`
  - `isinstance(Bad("x"), Bad)`, for the script's own error class
  - a method named `write` that changes its argument, in a class that's based on `list`
- **These crash the script, on a row that's "ready":** setting a field of a frozen dataclass, a property with no setter
  or a name that `__slots__` lacks, and making an instance of an abstract class.
- **These have a good row rejected:** `hasattr` of a property that raises AttributeError, and reading an attribute that
  the script has set on an enum's member.

### 14. A heading with another unit answers the question, if the unit is a symbol
    input("Battery (Wh): ")

    machine,Battery (%)
    A,80

- **Right:** a warning and a missing answer, as with `Battery (percent)`. NOTES.md says that a heading may "not give
  other hints".
- **Did:** `A: ready: 1 reply`, with no warning, so 80% is recorded as 80 Wh.
- **The same** for `Price (€):` with the prompt `Price ($):`, and for `Screen (")` with `Screen (cm):`.

### 15. Three rarer things give a wrong plan
- **The script's own module has the name of one in Python's library.** With a profile.py beside the script, whose
  `owner()` asks a question, `import profile` and `profile.owner()` should stop the plan, as README.md says of any module
  from outside that library. The machine is "ready", with a reply too few.
- **A list is changed by a call that then fails.** In a `try`, `sizes.extend(map(int, input("Sizes: ").split()))` leaves
  500 in the list for `500 GB`. The plan takes it to be empty, and drops the question under `if sizes:` from a reply file.
- **A signal's handler sets a flag.** After `signal.alarm(1)`, `while not done: pass` ends in a second. The plan should
  stop, but a good row is rejected, as "the script never ends". With `if done:` after a sleep, a question is dropped from
  a reply file.

### 16. A 1,000-row table in the script makes a batch take minutes
    ROWS = [("M0", "make0", 0), ("M1", "make1", 1)]    (and so on, to M999)
    known = {model.lower() for model, make, price in ROWS}
    input("Model: ")

    machine,model
    L0,M0          (and so on, to L99)

- **Right:** seconds. That's 1,000 rounds, where bug 7 has a million, and Python runs the script in 0.12 s. With a dict
  from each model to its make in place of the set, 100 machines take under 20 s.
- **Did:** the right plans, in two and a half minutes.
- **The same** for a dict with numbers as its keys, at about 2.5 s a machine. With 1,000 dicts as the rows, and
  `[r for r in ROWS if r["model"] == m]` in a loop that asks again, `tree` alone takes 43 s.

### For the owner to decide
README.md or NOTES.md allows each of these, or doesn't say. I tried them, and each could hurt a user.
- **A number in a heading is the round, even if the prompt shows another.** For `input(f"Slot #{i}: ")` in a loop that
  counts down from a reply of 2, the column `Slot #1` answers `Slot #2:`, and the other way round, with no warning. If
  the loop counts from 0, each answer goes to the slot before its own, and only `Slot #0` gets a warning.
- **A heading can say something other than its prompt.** `Battery > 80%?` answers `Battery < 80%?`, as they only differ
  in punctuation. `Size (GB)` answers `Size (MB, not GB):`, and `Weight (lb)` answers `Weight:`. None gets a warning.
- **A bad answer is "ready" if the script exits with a message that a library made,** as in `sys.exit(_("bad RAM"))`,
  `sys.exit(textwrap.dedent(...))` and `sys.exit(__doc__)`. NOTES.md takes such a code for 0, but each of them is 1.
- **In a loop over states, a column depends on the number of steps so far.** `Screen ok?` is asked once, but as the
  second step it needs `screen_ok#2`, and a filled `screen_ok` is left unused. So it is in a loop over a list of
  decorated functions. These do get a message.
- **A function that calls itself with another fixed prompt hides that prompt.** If `ask("Boots? ")` goes on to
  `ask("Screen ok? ")`, the tree never shows the second, whose column is `boots#2`.
- **A prompt as a heading can make the table split at the wrong separator,** as in `machine;boots;Make, model, year,
  color:` over `A;y;Dell, E7, 2015, red`. The machine is then `A;y;Dell`, with its answers missing, and there's no option
  to name the separator.
