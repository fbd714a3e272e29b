# Prompt Answer Planner

A workshop grades laptops with an old Python script, whose questions depend on earlier answers. This tool lets such a
script run unattended. It reads the script without running it, and finds its questions, the conditions that lead to each
and the loops that ask again. You give it a table of answers with a row for each machine, and it writes each machine's
replies in the order in which the script would ask for them.

A machine with a missing or rejected answer gets no reply file. If a question depends on something that the source can't
tell, the machine's plan stops there. The tool can be wrong, so read [the limits](#limits) before you trust a batch.

Build it with `stet build`, which needs Python 3.11 or later and a C compiler. That writes tmp/main, and
a folder tmp/main.foreign that has to stay beside it.

## Planning a batch
Run these commands from the top of this project. First see what the script asks.
Each `?` line begins with the name of the question's column.

    tmp/main tree example/grade.py

Then fill in a CSV file like example/answers.csv, with a row for each machine, and plan the batch.

    tmp/main plan example/grade.py example/answers.csv tmp/batch

    LT0001: ready: 8 replies
    LT0002: ready: 2 replies
    LT0003: rejected: after "two" for how_many_drives, the script asks again on line 22
    LT0004: missing: no answer for is_the_keyboard_damaged ("Is the keyboard damaged? [y/n] ", line 13)
    LT0005: stopped after 6 replies: the question on line 42 depends on os.path.exists('/usr/bin/nwipe') (line 41)
    2 of 5 machines ready

Now the script can run unattended for a machine that's ready. This run ends with `Grade: B`.

    (cd tmp && python3 ../example/grade.py < batch/LT0001.replies)

The folder tmp/batch has these files.

| File | What it has |
|-|-|
| MACHINE.replies | One reply on each line, in UTF-8, for a machine that's ready |
| MACHINE.partial | The replies up to where a plan stopped. A person has to answer the rest |
| questions.txt | The question tree |
| routes.txt | Each machine's questions, with their columns and replies, and the facts that it used, with their lines |

The tool exits with 0 if every machine is ready, 1 if some aren't, and 2 if the command, the script, the
table or a fact is wrong, or a file can't be read or written.

## The table
- The first column names the machine. It's an answer too, if its heading is a question's name.
- A heading is a question's name or its prompt, such as `size_2` or `Size (inches):`. If the prompt has a
  part that varies, use the name.
- A blank cell is a missing answer, which only matters if the machine's route reaches that question.
  For an empty reply, write `<enter>`.
- A question that the tree shows as `size#N` can come up many times. Its columns are `size`, `size#2` and
  so on, by the round of its loop. In two loops, `size#2#3` is the third inner round of the second outer one.
- If a loop's possible items are all written in the script, and replies only decide which of them come or in
  what order, each has its own columns, such as `is_the_fan_ok`. The columns go by round if an item is typed
  in, if the list changes during its own loop, or if the loop is over positions, as in `range(len(parts))`.
- Functions that one piece of code makes, such as `make_test("lid")` and `make_test("fan")`, each have their own
  columns, as if they were written out.

## Shared columns
This script's tree has `notes`, `notes_2` and `notes_3`, one on each branch.

    if input("Boots? ") == "n":
        input("Notes: ")
    elif input("Make: ") == "Dell":
        input("Service tag: ")
        input("Notes: ")
    else:
        input("Notes: ")

A column that's headed with their prompt answers it on whichever branch a machine takes.

    machine,boots,make,service_tag,Notes:
    A,n,,,dead
    B,y,Dell,7XK,<enter>
    C,y,HP,,scuffed

- The heading may differ from the prompt in case, punctuation and hints, but the questions' prompts have to be the
  very same. A heading that's exactly a question's name, like `notes`, only answers that question.
- The questions' own columns can stand beside it. A filled cell there wins, even `<enter>`. If both cells are blank,
  the answer is missing. Messages and routes.txt give the question's own name, such as `notes_2`.
- `Size:#2` is for the second round, in those of its questions that can have one. Two shared columns for the same
  prompt and round are refused.
- **A shared cell gives one reply at most.** If a route has two of its questions, it answers the first whose own cell
  is blank. The other is missing unless its own cell is filled.

## Facts
LT0005 stopped because the source can't tell whether nwipe is installed. If you know, state it.

    tmp/main plan --fact "os.path.exists('/usr/bin/nwipe') => False" example/grade.py example/answers.csv tmp/batch

    ...
    LT0005: ready: 6 replies
    3 of 5 machines ready

`--fact` is for the whole batch, and can be repeated. To give each machine its own value, add a column headed
`fact: os.path.exists('/usr/bin/nwipe')`. A filled cell wins over the option, and a blank one states nothing.
With `True` there, LT0005 is missing its answer for `wipe_now`.

**Facts are trusted.** Nothing checks them, so a wrong one can give a wrong reply file. **They can't describe
something that changes during the run,** such as whether a drive has been plugged in yet, or a file's next line.

- **The expression** is any that's written in the script, whatever its spacing and quotes. It may be larger than
  the part that a stop names, or be made from it later, like `args.quick`.
- **The value** is a Python literal: a number, quoted text or bytes, True, False, None, or a list, tuple or dict of
  those. A lone `TRUE` or `false` will do, but a bare `no` is refused. `raises FileNotFoundError` says that it fails
  with that built-in error, and `works` only that it doesn't fail. Nothing stated is ever run.
- **It's only used where the value would be unknowable,** and then the outside calls in it succeed. It never
  overrides a reply or what the script sets. Questions inside it are still asked.
- **It holds for the values that its variables have when the route first uses it,** and not once the script has
  changed the thing itself, or something that may be it. To tell calls apart, state one with its arguments' values, as
  in `os.path.exists('sda')` for `os.path.exists(path)`. That form wins.
- **The tree and the columns are the same whatever is stated,** so a loop over a stated list goes by round. So does
  one whose counter picks the item that the prompt names, as in `input(f"Wipe {drives[i]}? ")`.
- A fact that can't be read, or one expression in two options or two columns, is refused. One that no route used
  gets a warning.

## What it can follow
It follows `input()` through conditions, loops, functions, comprehensions and exceptions, and works out
text, bytes, numbers, lists, dicts, sets and regular expressions with Python's own rules. It follows the script's
own classes, dataclasses, enums and context managers, and `parser.error(...)`. A plan also works out a sort by the
script's own key, named tuples, `defaultdict` and `shlex.split`, though the tree shows those as unknowable. A complaint
or a prompt may be wrapped, translated or coloured by a library.

Files, the clock, the command line, other programs, any other class that's based on a library's and most other library
calls, such as `dict.fromkeys`, are unknowable. Unless a fact is stated, they stop a plan where a question or a check of
a reply depends on them, even after the last question. So does a check in code that isn't followed, such as a generator,
and a check of a reply that has been through something unknowable, such as `int(laptop["ram"])` after a `deepcopy`.
Printing or saving a reply stops nothing, and nor does storing it, unless that takes a lookup by a reply in something
unknowable. Joining a name to a folder with `/` or `/=` stops nothing either, and nor does taking `[0]` or `[-1]` of a
text that's split at a given separator.

A plan also stops at code that might ask questions out of sight: `sys.stdin`, `getpass`, `eval`, `match`,
`import *`, starred unpacking, a class or generator that asks, or a module from outside Python's standard
library. No fact gets past those. If you know that such a module asks nothing, say so, as in `--silent psutil`.

## Limits
The tool can only go by the source, so look at the tree before you trust a batch. These limits are grouped by what you
would see, and the first group is the one that nothing tells you about.

### The reply file is wrong, and the script ends well
**A refused answer is followed by the next round's.** A loop that keeps something, reaches outside the script or changes
its prompt is taken to gather replies, even if it's really asking again. The tree then shows `size#N` or `size_2`, and a
bad `size` goes on to that next column. If you filled that in for the second drive, the first drive is lost, and there's
no warning about the cells that were skipped. This happens in these loops.
- The bad round writes to a file or a logger, or has a library do its printing, as `cprint` does.
- The round makes some other library call whose result isn't only printed. Testing a reply against
  `datetime.date.today().year` is one, so once you have stated the year, a refused year goes on to `year#2`. Asking
  `isatty()` to choose a color is another.
- The bad round saves its complaint, as in `self.error`, or pops the bad reply off a list. Or the script reads its count
  of tries after the loop.
- The round has several questions, and starts over in silence, or complains before its last question and then finishes
  the round. Such a round is only seen to ask again if it prints something after its last question, keeps nothing and
  does no other work. The tree shows "ask again" there, or "may ask again" if the rest of the round decides it.

**A heading answers a question that it wasn't meant for.**
- Symbols in a heading are ignored, so `Battery (%)` answers `Battery (Wh):`, `Price (€):` answers `Price ($):`, and
  `Battery > 80%?` answers `Battery < 80%?`. Also, `Weight (lb)` answers `Weight:`, and `Size (GB)` answers
  `Size (MB, not GB):`. None of these gets a warning.
- A number after `#` is the round, even if the prompt shows another. In a loop that counts down from a reply of 2, the
  column `Slot #1` answers `Slot #2:`. In one that counts from 0, each answer goes to the slot before its own, and only
  `Slot #0` gets a warning.
- A shared column joins questions that only look alike. One cell answers `Sure?` whatever was printed before it, and it
  answers both `f"{make} ok? "` and `f"{model} ok? "`.
- If a route asks a prompt twice and the first question's own cell is filled, the shared cell goes to the second.

**A bad answer is taken as accepted.** That's so if the script gives it a default, or complains and then exits with 0, as
a bare `sys.exit()` does.

**A fact is wrong, or is used after it has stopped being true.** The file may then have a reply too many, or be one
short.
- Nothing checks a fact. It outlasts the script's own change to a file and a call of `os.chdir`, and a library is assumed
  not to change what it's about, apart from a few such as `random.shuffle`.
- A fact about `os.path.exists(Config.drive)` or `self.path` is still used after the script has changed that attribute of
  the class. So is one about a method or a property that reads a global which has changed.

**Some of Python is worked out wrongly.** If a question depends on one of these, the file has a reply too many or too few.
With too many, the later replies go to the wrong questions and the script ends well. With too few, it dies at the end of
its input.
- An error class of the script's own isn't followed, so `str(error)` and `isinstance` can be wrong for it.
- A change to decimal's rounding or precision is ignored, and so is setting a library's constant such as `string.digits`.
  Two `OrderedDict`s that only differ in their order are taken to be equal.
- In a class, these go wrong: a `cached_property`, a private name such as `__limit` that its base has too, a call in its
  body such as `tests.append("fan")`, and `None` for a dataclass's field that has a `default_factory`. So does a method
  named `write` that changes its argument, in a class that's based on `list`.
- A call that changes a list and then fails, as `sizes.extend(map(int, words))` may, is taken to have changed nothing.
- A signal's handler is taken never to run, so a flag that it sets is missed.
- A module of your own that has the name of one in Python's library, such as profile.py, is taken to ask nothing.

### The machine is ready, and the script fails on its file
- **The answer isn't in a table that the script looks it up in.** That's missed if a loop or a comprehension fills the
  table from a file, for `index(reply)` on a file's words, and for `next(p for m, p in PRICES if m == make)`.
- **The script keeps an error and fails later,** as with `error = f"bad RAM: {e}"` and then `sys.exit(error)`. The same
  goes for a failure that depends on a caught error's attribute, such as `e.code` or `e.fatal`.
- **The script exits with a message that the tool can't work out,** as in `sys.exit(_("bad RAM"))` or
  `sys.exit(__doc__)`. That exit code is taken for 0.
- **A library call fails on the answer.** Outside a method, `uuid.UUID(reply)` is assumed to work, before the last
  question or after it, even if a handler exits when it fails.
- **The answer fails in arithmetic or formatting with something unknowable.** So a number from a file may be divided by a
  reply of 0, and `date.today().year - year` may be reached with a `year` that a bad reply has left as None.
- **The reply has been through something unknowable, and its check isn't one that's watched.** The tool watches a
  condition, a conversion, a lookup or a division by it, and taking a part of its `split` or match that may be missing.
  Any other use, such as `text[0]`, is assumed not to fail, and so is a check of what's read back from a file or a program.
- **A few checks of those kinds are missed too.** One is a check of a path's name, if the reply in it had been through
  nothing unknowable, as in `int((folder / reply).stem)`. Others are `split(os.sep)[1]` of a reply that has, a part of a
  variable that may be from either of two splits, and any check of a reply that went to a library as `reply.encode()`.
- **One side of a `/` is seen to be a path or a text, and the other is assumed to fit,** unless it's seen to be something
  else. So a library's number that's divided by a text can pass for a join, and so can a path that's joined to
  `serial.strip() or None`.
- **A class refuses something that the tool allows.** It misses the error from setting a frozen dataclass's field, a
  property with no setter or a name that `__slots__` lacks, and from making an instance of an abstract class.
- **Another program takes the replies before the first question.** A shell command that's written in the script stops
  the plan if it has `read` or `pause` as a command. Any other is assumed to read nothing, even `cat`, a command that's
  only made as the script runs, or a shell script that has a `read` in it.

### A good answer is rejected
- **The script reports a result by its exit code.** A failing exit is a rejection, as a crash is, so a machine that's
  reported as "scrap" that way gets no file.
- **A round only prints, and so is taken to ask again.** That's so for a loop that prints "Noted" for each fault until a
  blank one. A library call whose result is only printed is part of the printing, also if its module is declared silent,
  so `print(wiper.wipe(drive))` is too. The tool only knows real work by its name, such as `subprocess.run` or `save`.
- **A fixed range looks like a count of tries.** A `for` over `range(2)` that a reply can end, and that prints "ok" for
  each good drive or has an `else`, is shown as "until a reply is accepted".
- **A menu's item only prints,** or sets a flag that only decides what the menu prints. An item is accepted if it changes
  a flag that decides whether a later round can leave.
- **The tool sees a failure that the script doesn't have.** It does that for an attribute of the script's own error class,
  an attribute that's been set on an enum's member, `hasattr` of a property that raises AttributeError, and a
  `sys.exit(0)` that goes through `except BaseException as e:` and `raise e`.
- **The script waits for a signal's handler to set a flag,** and is taken never to end.

### A plan stops, though the answers are good
A stopped plan gets MACHINE.partial, and never a reply file. [What it can follow](#what-it-can-follow) has the usual
reasons, and these are the less obvious ones.
- **An early exit is unknowable.** After `if os.geteuid(): sys.exit()`, there's no telling whether the next question is
  asked, until you state `os.geteuid() => 0`.
- **Storing a reply takes a lookup by another.** With `db` from `json.load`, `db[serial] = {}` and then
  `db[serial]["ram"] = ram` stops the plan, since the tool can't see that the key is there.
- **The source shows neither side of a `/` to be a path or a text.** After a `deepcopy`,
  `settings.OUT / laptop["serial"]` may be a division by the reply. Write `Path(settings.OUT)` or
  `f"{laptop['serial']}"`, or state that the expression `works`.
- **A fact can't add a question to the tree.** So a stated error from `os.system`, which is assumed never to fail, stops
  the plan if its handler asks. An `import` isn't an expression, and can't be stated.

### An answer is missing, though you filled it in
- **Each call of a function has its own columns.** If both sides of an `if` go on to the same function, its questions get
  `_2`. Fourteen such steps in a row make 16,000 columns, for which one shared column can stand.
- **In a loop over states, a column goes by the number of steps so far.** If `Screen ok?` is only asked once, but as the
  second step, it needs `screen_ok#2`.
- **A function that calls itself with another fixed prompt hides that prompt.** If `ask("Boots? ")` goes on to
  `ask("Screen ok? ")`, the tree never shows the second, whose column is `boots#2`.
- **A prompt as a heading can make the table split at the wrong separator,** as in
  `machine;boots;Make, model, year, color:` over `A;y;Dell, E7, 2015, red`. No option names the separator, so head that
  column with the question's name.
- **A script that only ends on Ctrl-C or at the end of its input can't be planned,** since it always asks for more.

### A batch takes minutes
- **The script has long loops inside each other,** such as a stress test of 1,000 by 1,000 rounds. That takes seconds for
  each machine, even if the loops ask nothing.
- **The script builds a set, or a dict with numbers as its keys, from a table of about 1,000 rows.** That takes a second or
  more for each machine. Searching such a table in a loop that asks again can make even `tree` take most of a minute.

## What's proved, and what's tested
The proofs are about how an answer gets from its cell to a reply file. **That the file has the replies which the
script would ask for, in its order, is only tested.** The limits above give the known cases
where it doesn't.

These are proved for every input.
- A heading that's a question's name answers that question alone, or is refused.
- Any other heading that's exactly a question's prompt answers that question, is that prompt's shared column, or
  is refused.
- A column is only shared among questions that have the same prompt. Parts that vary count as the same.
- No two of the questions that it finds get the same name.
- A machine's answers are its row's cells, each under its own column and unchanged, apart from `<enter>`.
  A blank cell is no answer, and no filled cell under a question is dropped.
- Each reply is the machine's answer from the question's own column, or from the shared one if its own is blank.
  It has no line break.
- No cell gives two replies. That's checked at each question, as the plan is made.
- A machine's own fact wins over the batch's, and it has no facts but those.
- A plan's file is named after its machine, and its lines are exactly the plan's replies, in the plan's order.
- A plan with a missing or rejected answer gets no file, and only a complete plan gets a reply file.

The rest has no proofs.
- **Following the script is only tested.** That covers finding its questions and their prompts, drawing the tree, finding
  a machine's route and the columns for each question on it, and deciding whether a plan is complete, rejected or
  stopped. So it isn't proved that an answer on which the script fails gets no file, or that an item's column only answers
  for that item.
- **So is reading the table.** That covers splitting it into rows and cells, taking each machine's name and facts from its
  row, and matching a heading that has a round's number or only resembles a prompt. It also covers when to refuse a table,
  as for two machines with one name, or two columns for one question or shared prompt.
- **So is the use of facts.** Tests check that a plan uses only its own machine's, that they override nothing, and that
  true ones give the right replies.
- **So is the care of the folder.** Tests check that neither input is overwritten, and that an earlier run's files are
  removed. The removal is tested with crashes, power cuts and a failing disk.

test/against_python.py generates scripts, plans them, and compares each plan with real runs under Python. The
scripts have sixteen shapes of loop that asks again, and prompts that vary, share a name or come from a list
that replies change. It checks that each column answers the question that the tree gives it, that a shared
column only fills in for a blank cell, and that no plan goes past a reply that the script refused. Telling a
loop that asks again from one that gathers replies is still a rule of thumb, whose limits are above. For more
generated scripts, run slow/against_python.sh in an empty folder, with PROGRAM set to the built tool. The other
scripts make the same comparison for one thing each.

| In test/ | What it compares with real runs |
|-|-|
| checks.py | Checks in methods, enums and parsers: an answer that makes the script fail gets no file |
| closures.py | Functions that one piece of code makes: they have the columns and replies of written-out ones |
| facts.py | Generated scripts that pass on and change what true facts are about, with other facts for each machine |
| flags.py | Each mix of two flags of a regular expression |
| handlers.py | Errors and their handlers |
| items.py | Lists that replies shape: a column that's named after an item only answers for that item |
| joins.py | Each kind of value on each side of `/`: a join stops nothing, and a division that fails gets no file |
| loops.py | Loops over collections that change |
| managers.py | Context managers, and each way to leave one |
| order.py | Each kind of statement: the calls in it are made as often as Python makes them, and in that order |
| parts.py | Each part of each kind of split: one that's always there stops nothing, and a missing one gets no file |
| shell.py | Shell commands that may take the first reply |
| travels.py | Ways in which a reply gets to its check: a bad one gets no file, and one that isn't checked stops nothing |

They all start the tool by test/harness.py, and test/comparing.py has the comparisons that several of them share.

As it runs, the program is kept from changing anything outside the output folder and from starting any other program,
and its Python side is given no files and no network.
