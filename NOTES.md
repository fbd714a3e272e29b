# Notes

## Open questions
- **Does a stopped plan get a reply file?** The spec says that the plan stops "there". The replies up to
  that point go in MACHINE.partial, so that nothing that looks for `*.replies` picks them up.
- **Is a check that can only end the script a reason to stop?** After `if os.geteuid(): sys.exit()`, whether
  any question is asked depends on something unknowable, so the plan stops. Going on would be harmless,
  but the spec makes no exception.
- **Is a failing exit code a rejection?** It's taken as one, as is a crash, since `sys.exit("Bad grade")`
  is how many scripts refuse a reply. A script that reports "scrap" by its exit code gets no file for it.

## Rules that must always hold
1. A reply file has exactly the replies that the script would ask for, in that order.
2. Each reply is the machine's own answer to that question, unchanged, on one line.
3. A machine with a missing or rejected answer has no reply file, not even one from an earlier run.
4. Nothing is guessed: the plan stops at a question that depends on something the source doesn't tell.
5. The script is never run, and neither it nor the table is ever changed.
