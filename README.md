# Prompt Answer Planner

Reads an interactive Python 3 script, without running it, and finds its questions, the conditions that
lead to each and the loops that ask again. Given a table of answers, it writes each machine's replies in
the order in which the script would ask for them.

Build it with `stet build`, which needs Python 3.11 or later and a C compiler. That writes tmp/main, and
a folder tmp/main.foreign that has to stay beside it.

## Using it
First see what the script asks. Each `?` line begins with the name of the question's column.

    tmp/main tree example/grade.py

Then fill in a CSV file like example/answers.csv, with a row for each machine, and plan the batch.

    tmp/main plan example/grade.py example/answers.csv tmp/batch

    LT0001: ready: 8 replies
    LT0002: ready: 2 replies
    LT0003: rejected: after "two" for how_many_drives, the script asks again on line 22
    LT0004: missing: no answer for is_the_keyboard_damaged ("Is the keyboard damaged? [y/n] ", line 13)
    LT0005: stopped after 6 replies: the question on line 42 depends on os.path.exists('/usr/bin/nwipe') (line 41)
    2 of 5 machines ready

Now the script can run unattended.

    (cd tmp && python3 ../example/grade.py < batch/LT0001.replies)

| In the folder | What it has |
|-|-|
| MACHINE.replies | One reply on each line, in UTF-8, for a machine that's ready |
| MACHINE.partial | The replies up to where a plan stopped. A person has to answer the rest |
| questions.txt | The question tree |
| routes.txt | Each machine's questions, with their columns and replies, and the facts that it used, with their lines |

It exits with 0 if every machine is ready, 1 if some aren't, and 2 if the command, the script, the
table or a fact is wrong, or a file can't be read or written.

## The table
- The first column names the machine. It's an answer too, if its heading is a question's name.
- A heading is a question's name or its prompt, such as `size_2` or `Size (inches):`. If the prompt has a
  part that varies, use the name.
- A blank cell is a missing answer, which only matters if the machine's route reaches that question.
  For an empty reply, write `<enter>`.
- A question that the tree shows as `size#N` can come up many times. Its columns are `size`, `size#2` and
  so on, by the round of its loop. In two loops, `size#2#3` is the third inner round of the second outer one.
- If a loop's possible items are all written in the script, and replies only decide which of them come or in
  what order, each has its own columns, such as `is_the_fan_ok`. The columns go by round if an item is typed
  in, if the list changes during its own loop, or if the loop is over positions, as in `range(len(parts))`.
- Functions that one piece of code makes, such as `make_test("lid")` and `make_test("fan")`, each have their own
  columns, as if they were written out.

## Shared columns
This script's tree has `notes`, `notes_2` and `notes_3`, one on each branch.

    if input("Boots? ") == "n":
        input("Notes: ")
    elif input("Make: ") == "Dell":
        input("Service tag: ")
        input("Notes: ")
    else:
        input("Notes: ")

A column that's headed with their prompt answers it on whichever branch a machine takes.

    machine,boots,make,service_tag,Notes:
    A,n,,,dead
    B,y,Dell,7XK,<enter>
    C,y,HP,,scuffed

- The heading may differ from the prompt in case, punctuation and hints, but the questions' prompts have to be the
  very same. A heading that's exactly a question's name, like `notes`, only answers that question.
- The questions' own columns can stand beside it. A filled cell there wins, even `<enter>`. If both cells are blank,
  the answer is missing. Messages and routes.txt give the question's own name, such as `notes_2`.
- `Size:#2` is for the second round, in those of its questions that can have one. Two shared columns for the same
  prompt and round are refused.
- **A shared cell gives one reply at most.** If a route has two of its questions, it answers the first whose own cell
  is blank. The other is missing unless its own cell is filled.

## Facts
LT0005 stopped because the source can't tell whether nwipe is installed. If you know, state it.

    tmp/main plan --fact "os.path.exists('/usr/bin/nwipe') => False" example/grade.py example/answers.csv tmp/batch

    ...
    LT0005: ready: 6 replies
    3 of 5 machines ready

`--fact` is for the whole batch, and can be repeated. To give each machine its own value, add a column headed
`fact: os.path.exists('/usr/bin/nwipe')`. A filled cell wins over the option, and a blank one states nothing.
With `True` there, LT0005 is missing its answer for `wipe_now`.

**Facts are trusted.** Nothing checks them, so a wrong one can give a wrong reply file. **They can't describe
something that changes during the run,** such as whether a drive has been plugged in yet, or a file's next line.

- **The expression** is any that's written in the script, whatever its spacing and quotes. It may be larger than
  the part that a stop names, or be made from it later, like `args.quick`.
- **The value** is a Python literal: a number, quoted text or bytes, True, False, None, or a list, tuple or dict of
  those. A lone `TRUE` or `false` will do, but a bare `no` is refused. `raises FileNotFoundError` says that it fails
  with that built-in error, and `works` only that it doesn't fail. Nothing stated is ever run.
- **It's only used where the value would be unknowable,** and then the outside calls in it succeed. It never
  overrides a reply or what the script sets. Questions inside it are still asked.
- **It holds for the values that its variables have when the route first uses it,** and not once the script has
  changed the thing itself. To tell calls apart, state one with its arguments' values, as in
  `os.path.exists('sda')` for `os.path.exists(path)`. That form wins.
- **The tree and the columns are the same whatever is stated,** so a loop over a stated list goes by round. So does
  one whose counter picks the item that the prompt names, as in `input(f"Wipe {drives[i]}? ")`.
- A fact that can't be read, or one expression in two options or two columns, is refused. One that no route used
  gets a warning.

## What it can follow
It follows `input()` through conditions, loops, functions, comprehensions and exceptions, and works out
text, bytes, numbers, lists, dicts, sets and regular expressions with Python's own rules. It follows the script's
own classes, dataclasses, enums and context managers, and `parser.error(...)`. A plan also works out a sort by the
script's own key, named tuples, `defaultdict` and `shlex.split`, though the tree shows those as unknowable.

Files, the clock, the command line, other programs, any other class that's based on a library's and most other library
calls, such as `dict.fromkeys`, are unknowable. Unless a fact is stated, they stop a plan where a question or a check of
a reply depends on them, even after the last question. So does a check in code that isn't followed, such as a generator,
and a check of a reply that has been through something unknowable, such as `int(laptop["ram"])` after a `deepcopy`.
Only storing, printing or saving a reply stops nothing. Nor does joining a name to a folder with `/` or `/=`, or taking
`[0]` or `[-1]` of a text that's split at a given separator.

A plan also stops at code that might ask questions out of sight: `sys.stdin`, `getpass`, `eval`, `match`,
`import *`, starred unpacking, a class or generator that asks, or a module from outside Python's standard
library. No fact gets past those. If you know that such a module asks nothing, say so, as in `--silent psutil`.

## Limits
The tool can only go by the source, so look at the tree before you trust a batch.
- **A stopped plan** gets MACHINE.partial, and never a reply file.
- **A failing exit is a rejection,** as is a crash. So a script that reports "scrap" by its exit code gets no file.
  Exit code 0 isn't one, so a bad reply that ends the script with 0, or gets a default, is taken as accepted.
- **An unknowable early exit stops the plan.** After `if os.geteuid(): sys.exit()`, there's no telling whether the
  next question is asked, until you state `os.geteuid() => 0`.
- **Outside a method, a library call is assumed not to fail.** After the last question, `uuid.UUID(reply)` stops
  nothing, even if a handler exits when it fails.
- **A reply that's been through something unknowable is only watched for some checks:** a condition, a conversion, a
  lookup or a division by it, and taking a part of its `split` or match that may be missing. Any other use, such as
  `text[0]`, is assumed not to fail. So is a check of what's read back from a file or a program.
- **A `/` is only known for a join if the source shows that its left side is a path or its right side is text.** If it
  shows neither, as in `settings.OUT / laptop["serial"]` after a `deepcopy`, it may be a division by the reply, and the
  plan stops. Write `Path(settings.OUT)` or `f"{laptop['serial']}"`, or state that the expression `works`. If it shows
  one side, the other is assumed to fit, unless it's seen to be something else, such as a number or None.
- **A fact can't add a question to the tree.** So a stated error from `os.system`, which is assumed never to fail,
  stops the plan if its handler asks. An `import` isn't an expression, and can't be stated.
- **A library is assumed not to change what a fact is about,** apart from a few such as `random.shuffle`. The
  script's own changes are followed, and one that may be to the thing ends the fact too.
- **A loop that logs a bad reply to a file or a logger, or changes its prompt, is taken to gather replies.** So is
  one that reads its count of tries afterwards. The tree shows `#N` or `_2`, and a bad `size` goes on to `size#2`.
  If that's filled in for the next drive, the first drive is lost.
- **A library call whose result is only printed is part of the printing,** also if its module is declared silent. So a
  complaint or a prompt may be wrapped, translated or coloured. A call that runs a program, uses a file, logs or keeps
  something is still work, but the tool only knows those by their names, such as `subprocess.run` or `save`. So a round
  that only has `print(wiper.wipe(drive))` is taken to ask again. A library that does the printing itself, as `cprint`
  does, counts as work, like a logger.
- **A fixed range that looks like tries counts tries.** A `for` over `range(2)` that a reply can end, and that prints
  "ok" for each good drive or has an `else`, has its good answers rejected. The tree shows "until a reply is
  accepted".
- **Each call of a function has its own columns.** If both sides of an `if` go on to the same function, its
  questions get `_2`. Fourteen such steps in a row make 16,000 columns.
- **A round with several questions only asks again if it prints something after the last of them,** and keeps
  nothing and does no other work. The tree shows "ask again" there, or "may ask again" if the rest of the round
  decides it. A round that starts over in silence, or checks and complains before its last question and then
  finishes the round, goes on to the next columns.
- **Only `read` and `pause` are known to take a reply.** Before the first question, a shell command that's written
  in the script stops the plan if it has one of them as a command. Any other is assumed to read nothing, even
  `cat`, a command that's only made as the script runs, or a shell script that has a `read` in it.
- **A menu's round has kept something if it changes a flag that decides whether a later round can leave.** Choosing
  an item that only prints is rejected, and so is one that sets a flag which only decides what the menu prints.

## What's proved, and what's tested
The proofs are about how an answer gets from its cell to a reply file. **That the file has the replies which the
script would ask for, in its order, is only tested.** REVIEWS.md has scripts for which it doesn't.

Proved, for every input:
- A heading that's a question's name answers that question alone, or is refused.
- Any other heading that's exactly a question's prompt answers that question, is that prompt's shared column, or
  is refused.
- A column is only shared among questions that have the same prompt. Parts that vary count as the same.
- No two of the questions that it finds get the same name.
- A machine's answers are its row's cells, each under its own column and unchanged, apart from `<enter>`.
  A blank cell is no answer, and no filled cell under a question is dropped.
- Each reply is the machine's answer from the question's own column, or from the shared one if its own is blank.
  It has no line break.
- No cell gives two replies. That's checked at each question, as the plan is made.
- A machine's own fact wins over the batch's, and it has no facts but those.
- A plan's file is named after its machine, and its lines are exactly the plan's replies, in the plan's order.
- A plan with a missing or rejected answer gets no file, and only a complete plan gets a reply file.

Only tested:
- **Following the script:** finding its questions and their prompts, drawing the tree, finding a machine's route
  and the columns for each question on it, and deciding whether a plan is complete, rejected or stopped. So it
  isn't proved that an answer on which the script fails gets no file, or that an item's column only answers for
  that item.
- **Reading the table:** splitting it into rows and cells, taking each machine's name and facts from its row, and
  matching a heading that has a round's number or only resembles a prompt. So is when to refuse a table, as for two
  machines with one name, or two columns for one question or shared prompt.
- **Using facts:** that a plan uses only its own machine's, that they override nothing, and that true ones give the
  right replies.
- **The folder:** that neither input is overwritten, and that an earlier run's files are removed. The removal is
  tested with crashes, power cuts and a failing disk.

test/against_python.py generates scripts, plans them, and compares each plan with real runs under Python. The
scripts have sixteen shapes of loop that asks again, and prompts that vary, share a name or come from a list
that replies change. It checks that each column answers the question that the tree gives it, that a shared
column only fills in for a blank cell, and that no plan goes past a reply that the script refused. Telling a
loop that asks again from one that gathers replies is still a rule of thumb, whose limits are above. For more
generated scripts, run slow/against_python.sh in an empty folder, with PROGRAM set to the built tool. The other
scripts make the same comparison for one thing each.

| In test/ | What it compares with real runs |
|-|-|
| checks.py | Checks in methods, enums and parsers: an answer that makes the script fail gets no file |
| closures.py | Functions that one piece of code makes: they have the columns and replies of written-out ones |
| facts.py | Generated scripts that pass on and change what true facts are about, with other facts for each machine |
| flags.py | Each mix of two flags of a regular expression |
| handlers.py | Errors and their handlers |
| items.py | Lists that replies shape: a column that's named after an item only answers for that item |
| joins.py | Each kind of value on each side of `/`: a join stops nothing, and a division that fails gets no file |
| loops.py | Loops over collections that change |
| managers.py | Context managers, and each way to leave one |
| order.py | Each kind of statement: the calls in it are made as often as Python makes them, and in that order |
| parts.py | Each part of each kind of split: one that's always there stops nothing, and a missing one gets no file |
| shell.py | Shell commands that may take the first reply |
| travels.py | Ways in which a reply gets to its check: a bad one gets no file, and one that isn't checked stops nothing |

Enforced as it runs: the program can change nothing outside the output folder and can start no other
program, and its Python side is given no files and no network.
