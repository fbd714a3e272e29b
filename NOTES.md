# Notes

## Open questions
- **Does a stopped plan get a reply file?** The spec says that the plan stops "there". The replies up to
  that point go in MACHINE.partial, so that nothing that looks for `*.replies` picks them up.
- **Is a check that can only end the script a reason to stop?** After `if os.geteuid(): sys.exit()`, whether
  any question is asked depends on something unknowable, so the plan stops. Going on would be harmless,
  but the spec makes no exception. A test of `sys.version_info` that picks `raw_input` stops it too.
- **Is a failing exit code a rejection?** It's taken as one, as is a crash, since `sys.exit("Bad grade")`
  is how many scripts refuse a reply. A script that reports "scrap" by its exit code gets no file for it.
  One that answers a bad reply by ending with code 0, or by using a default, is taken to have accepted it.
  So is one whose code may be 0 for all that the source tells, unless it's exiting from an error's handler.
- **Is it a rejection when a loop goes round and does something else too?** A loop that logs a bad reply to a
  file or a logger, changes its prompt, or reads its count of tries afterwards looks just like one that asks about
  the next drive. It's taken as gathering, so a
  table that fills in `size#2` gets a file with the refused reply in it. If the loop really is about drives, that
  column is filled in anyway, and the script silently loses a drive. The tree shows such a loop by `#N` or `_2`.
- **Is it always a rejection when a loop seems to do nothing?** A `for` over `range(2)` that prints "ok" for each
  good drive, or has an `else`, looks just like one that counts tries. So does a menu item that only prints
  or logs. Good answers are then rejected. The tree shows "until a reply is accepted".
- **Should a function have one set of columns?** Each call has its own, so if both sides of an `if` go on to the
  same function, its questions get `_2`. Fourteen such steps in a row make 16,000 columns.
- **Should a loop over positions have columns for each item?** In `for i in range(len(parts))` the loop's items are
  numbers, so its columns go by round, even if its prompt has `parts[i]` and replies have changed the list.

## Rules that must always hold
1. A reply file has exactly the replies that the script would ask for, in that order.
2. Each reply is the machine's own answer to that question, unchanged, on one line.
3. A machine with a missing or rejected answer has no reply file, not even one from an earlier run.
4. Nothing is guessed: the plan stops at a question that depends on something the source doesn't tell.
5. The script is never run, and neither it nor the table is ever changed.
6. A plan only uses columns that the tree shows. Where the tree says that the script asks again, the reply
   is rejected.
7. A column that's named after an item only ever answers for that item.

## Other rules
- A question's name is the words of its prompt, without hints in brackets or parts that vary. If that
  leaves nothing, it's the line printed before it that ends in `?` or `:`, if every way there prints the
  same one, or else `line_N`.
- In a loop with columns for each item, the tree has the items in the order in which they're written. The number
  from `enumerate` varies, so it's not in a name. An item that a loop can add again has `#N` for each time that it
  comes. A dict's items go by their keys. An item that's partly typed in makes the loop go by round, and so do more
  than 2,000 items, or 20,000 rounds of such loops in all.
- Questions that would share a name get `_2`, `_3` and so on, in the tree's order. So editing the script
  can renumber them.
- A reply is rejected if the script comes straight back to the same question, having only tested the
  reply, printed, cleared the screen or counted the try. Calls of `logging`'s own functions, `time.sleep`
  and `platform.system` don't count as doing more. In a loop that also gathers replies, it has to have
  printed something that didn't lead up to the question too.
- A `for` over a fixed `range` counts tries if a reply can end it, and it has an `else` or prints something
  other than a title or a parting word. So does a `while`'s counter, unless its test compares it with a reply.
- A function that only calls itself with another fixed prompt, or a loop that only replaces the reply that it
  tested, is asking again too.
- After several questions, what's printed at the top of every round isn't a complaint. A reply counts as kept if
  it's left in a variable for later rounds or the code after the loop, unless the round goes on to check it.
- A flag only counts as kept in a round that changes it, and not if all that it can decide is a failing exit.
- If a loop keeps anything, writes a file, makes another call that reaches outside the script or changes its
  prompt, going round isn't by itself a rejection. The tree shows `#N`, and the plan
  goes on to the next round's column.
- An answer with a line break is rejected, and so are answers that leave the script running forever.
- Answers that make the script fail are rejected, even if something unknowable might have ended it first.
- A library call is assumed not to fail, unless the script would survive that and go on to ask other questions.
  `print`, `logging`, `time.sleep`, `platform.system` and `os.system` are assumed never to fail.
- A library's context manager is assumed to let errors through, unless it's `contextlib.suppress`. The script's own
  `__exit__` is followed. If a manager that isn't followed, such as a generator, may catch an error that the
  answers lead to, the plan stops.
- A script that only ends on Ctrl-C or at the end of its input can't be planned, since it always asks for more.
- If a loop over `reversed()` changes the items that it has yet to reach, the rest of its items are unknowable. So
  they are if it changes a list under a `filter()` that's inside another iterator, other than by adding to its end.
- A set's order is unknowable. So is a value of over 100,000 items, and what a loop works out past 10,000
  rounds, or a script past 100,000 rounds and calls in all or 100 calls deep.
- A heading may be the prompt itself, unless that's another question's name. Failing both, it may differ from
  a prompt in case and punctuation, or leave out its hints, but not give other hints.
- The table is UTF-8, separated by commas, semicolons, tabs or bars. Answers aren't trimmed. A column that
  matches no question, or a round that its question can't have, gets a warning and answers nothing.
- The whole table is refused, and the folder left as it was, if a heading could mean two questions, two
  columns or two machines have the same name (ignoring case), a row has the wrong number of cells, or a
  machine's name can't be a file's.
- Reply files of machines that aren't in the table are left in the folder, with a warning.
