# Notes

## Rules that must always hold
1. A reply file has exactly the replies that the script would ask for, in that order, provided that the stated facts
   are true.
2. Each reply is the machine's own answer from that question's column, unchanged, on one line. No cell gives two of a
   plan's replies, and a shared column never overrides a filled cell under a question's own name.
3. A machine with a missing or rejected answer has no reply file, not even one from an earlier run. Nor has one whose
   answer makes the script's own code fail.
4. Nothing is guessed: the plan stops at a question that depends on something that neither the source nor a stated fact
   tells. No fact gets past code that might ask out of sight.
5. The script is never run, nor is anything that's stated, and neither the script nor the table is ever changed.
6. A plan only uses columns that the tree shows, or a shared column that stands for them. Where the tree says that the
   script asks again, the reply is rejected.
7. A column that's named after an item only ever answers for that item.
8. A fact never overrides a reply, or anything that the script itself sets or works out. It never changes the tree or a
   column's name, and one machine's facts never reach another machine's plan.
9. Joining a path and a text stops no plan, even if there's a reply in either, if the source shows one of them.

## Other rules

### Names and columns
- A question's name is the words of its prompt, without hints in brackets or parts that vary. If that
  leaves nothing, it's the line printed before it that ends in `?` or `:`, if every way there prints the
  same one, or else `line_N`.
- Questions that would share a name get `_2`, `_3` and so on, in the tree's order. So editing the script
  can renumber them.
- In a loop with columns for each item, the tree has the items in the order in which they're written. The number
  from `enumerate` varies, so it's not in a name. An item that a loop can add again has `#N` for each time that it
  comes. A dict's items go by their keys. An item that's partly typed in makes the loop go by round, and so do more
  than 2,000 items, or 20,000 rounds of such loops in all.
- Functions from one piece of code are told apart by the calls and rounds that made them. If that's not enough, and
  their prompts differ, the plan stops at any prompt but the one that the column is named after.

### The table and the folder
- The table is UTF-8, separated by commas, semicolons, tabs or bars. Answers aren't trimmed. A column that
  matches no question, or a round that its question can't have, gets a warning and answers nothing.
- A heading may be the prompt itself, unless that's another question's name. Failing both, it may differ from
  a prompt in case and punctuation, or leave out its hints, but not give other hints.
- To share a column, prompts have to have the same spaces too. A question that's named after a printed line has that as
  its prompt.
- A shared column for a round that none of its questions can have is like any other column that answers nothing. So
  two of those each get a warning, unless their headings are the same (ignoring case).
- A heading that starts with `fact:`, in any case, is a fact's, unless it's a question's prompt. An option and a
  column each get their own warning if no route used them, but a column with no filled cell gets none.
- The whole table is refused, and the folder left as it was, if a heading could mean questions with different
  prompts, two shared columns are for the same prompt and round, two other columns or two machines have the same
  name (ignoring case), a row has the wrong number of cells, or a machine's name can't be a file's.
- Reply files of machines that aren't in the table are left in the folder, with a warning.

### Asking again
- A reply is rejected if the script comes straight back to the same question, having only tested the
  reply, printed, cleared the screen or counted the try. Calls of `logging`'s own functions, `time.sleep`
  and `platform.system` don't count as doing more. In a loop that also gathers replies, it has to have
  printed something that didn't lead up to the question too.
- A library's result is only printed if all that it goes into, through variables, lists and the script's functions, is
  a `print`, a prompt or an error's message. It may be tested or looped over on the way. Two such lines or prompts are
  the same if they were made from the same texts and numbers.
- A `for` over a fixed `range` counts tries if a reply can end it, and it has an `else` or prints something
  other than a title or a parting word. So does a `while`'s counter, unless its test compares it with a reply.
- A counter that picks the prompt's item from a list that's written in the script may still count tries, since the list
  may be a prompt for each try. There it's the prompts that decide.
- A function that only calls itself with another fixed prompt, or a loop that only replaces the reply that it
  tested, is asking again too.
- After several questions, what's printed at the top of every round isn't a complaint. A reply counts as kept if
  it's left in a variable for later rounds or the code after the loop, unless the round goes on to check it.
- A round that only fills in a dict, a list or an instance of its own making has kept nothing, if no variable leads
  to it when the question comes again. A function's call of itself only drops it if nothing comes after the call.
- A flag doesn't count as kept if all that it can decide is a failing exit.

### Failures and checks of a reply
- An answer with a line break is rejected. So are answers that leave the script running forever, and those that make it
  fail, even if something unknowable might have ended it first.
- An exit code that may be 0, for all that the source tells, is taken as 0, unless it's from an error's handler,
  or an unknowable check of a reply chooses between it and a failure.
- In plain code, an unknowable check of a reply is a condition that can lead to a failure, if a reply goes into it or
  decides whether it's tested. So is looking a reply up in a table from outside the script, unless a handler survives a
  missing key.
- A check of a reply that a plan has lost track of stops nothing if a handler survives the error, or if the value is one of
  a few that all pass.
- The source shows a path if it's from `pathlib`, another path, a join or an option with `type=Path`, also once it has been
  put under a key or an attribute. It shows a text if it's formatted, added to a text, or from a text's method or a
  well-known function such as `quote`. A text that's only read back from something unknowable isn't shown.
- If a reply was lost before it was joined to a path, a check of that path's name stops the plan.
- A split's `[0]` or `[-1]` is still a check if the separator may be empty or None, or if the list may have been changed
  since, other than by a method that keeps its items. A split by a regular expression is at a separator too. An item of
  a part, as in `[0][0]`, is a check.
- A method that only fails because a library call did, as in saving a file, isn't making a check.
- In the script's own code that isn't followed, a check is a `raise`, an `assert`, a failing exit, a conversion such
  as `int` or a lookup in a table. If a reply may reach one, the plan stops, whether the answer is good or bad. A
  function that's given to `map`, `filter`, `sorted`, `min` or `max` only stops it for an answer that may fail.
- A library call is assumed not to fail, unless the script would survive that and go on to ask other questions.
  `print`, `logging`, `time.sleep`, `platform.system` and `os.system` are assumed never to fail.
- A library's context manager is assumed to let errors through, unless it's `contextlib.suppress`. The script's own
  `__exit__` is followed. If a manager that isn't followed, such as a generator, may catch an error that the
  answers lead to, the plan stops.

### What is unknowable
- If a loop over `reversed()` changes the items that it has yet to reach, the rest of its items are unknowable. So
  they are if it changes a list under a `filter()` that's inside another iterator, other than by adding to its end.
- A plan sorts by the script's own key or `__lt__`, unless there are over 10,000 items, or over 100 before the first
  question.
- A set's order is unknowable. So is a value of over 100,000 items, and what a loop works out past 10,000
  rounds, or a script past 100,000 rounds and calls in all or 100 calls deep.

### Facts
- A fact's variables include those that its functions read and don't change. For `self.path` or `row["path"]`, only
  that part counts. Two unknowable values are only the same if one was copied from the other. A fact isn't used for
  a value that varies in an unknowable loop, nor after ways that may have first used it for different values.
- Setting an attribute or a key of something unknowable ends the facts that read it, even before their first use.
  An outside call on it, such as `os.path.exists(args.path)`, can still be stated for what it is by then.
- A list or dict that the script builds from something unknowable can be stated, but not a part of it that may be
  from a reply. If the script sets a variable to one of a few texts, a fact can only choose among them.
- `works` and `raises` also hold for a call whose value is known, if it may fail. `works` on a `with`'s manager
  covers entering it. If a question in an expression comes after a call that may be the one that `raises`, the plan stops.
- A stated error that the tree assumes away, such as one from `os.system`, stops the plan at any question that
  the tree doesn't show in that place.
- A value with known parts, such as `(reply, os.getcwd())`, only takes a fact that agrees with them.
- Any call in a stated expression may have values for some or all of its arguments. The form with the most wins.
