#!/bin/sh
# Runs the built program, $PROGRAM, on the example and on a large batch. It starts in an empty folder.
set -eu
example=$(cd "$(dirname "$0")/../example" && pwd)

code=0
"$PROGRAM" plan "$example/grade.py" "$example/answers.csv" out > report || code=$?
test "$code" = 1
test "$(cd out && echo *)" = "LT0001.replies LT0002.replies LT0005.partial questions.txt routes.txt"

# The script writes grades.csv, so it hasn't been run until now.
test ! -e grades.csv
for file in out/*.replies; do python3 "$example/grade.py" < "$file" > /dev/null; done
printf 'LT0001,B\r\nLT0002,scrap\r\n' | cmp - grades.csv

# Nor is anything run that a script only mentions.
cat > touch.py <<'PYTHON'
import os, pathlib
open("opened", "w")
os.system("touch ran")
pathlib.Path("touched").touch()
input("Grade: ")
PYTHON
printf 'machine,grade\nLT1,A\n' > one.csv
"$PROGRAM" plan touch.py one.csv one > report
test "$(cat one/LT1.replies)" = A
for name in opened ran touched; do test ! -e "$name"; done

# An input isn't changed through a link from the output folder.
mkdir linked
cp one.csv linked/routes.txt
ln -s linked/routes.txt link.csv
code=0
"$PROGRAM" plan touch.py link.csv linked 2> report || code=$?
test "$code" = 2
cmp one.csv link.csv

head -n 1 "$example/answers.csv" > large.csv
seq -f 'LT%04g,y,yes,cracked,n,2,y,y' 2000 >> large.csv
"$PROGRAM" plan "$example/grade.py" large.csv large > report
test "$(tail -n 1 report)" = "2,000 of 2,000 machines ready"
printf 'LT2000\ny\nyes\ncracked\nn\n2\ny\ny\n' | cmp - large/LT2000.replies

# With a fact for the batch, and one for each machine.
code=0
"$PROGRAM" plan --fact "os.path.exists('/usr/bin/nwipe') => False" "$example/grade.py" "$example/answers.csv" out > report || code=$?
test "$code" = 1
grep -qx 'LT0005: ready: 6 replies' report
echo "$(head -n 1 large.csv),wipe_now,fact: os.path.exists('/usr/bin/nwipe')" > facts.csv
seq -f 'LT%04g,y,n,,n,1,n,,y,TRUE' 1 2 2000 >> facts.csv
seq -f 'LT%04g,y,n,,n,1,n,,y,' 2 2 2000 >> facts.csv
"$PROGRAM" plan --fact "os.path.exists('/usr/bin/nwipe') => False" "$example/grade.py" facts.csv large > report
test "$(grep -c '^LT...[13579]: ready: 7 replies' report) $(grep -c '^LT...[02468]: ready: 6 replies' report)" = "1000 1000"

# Nothing that's stated is run.
code=0
"$PROGRAM" plan --fact "open('stated', 'w') => open('stated', 'w')" touch.py one.csv one 2> report || code=$?
test "$code" = 2
test ! -e stated

# One shared column may stand for a thousand questions, in a large batch.
python3 - > steps.py <<'PYTHON'
print("def step0(): input('Notes: ')")
for n in range(1, 11):
    print(f"def step{n}():\n    if input('Step {n}: ') == 'y': step{n - 1}()\n    else: step{n - 1}()")
print("step10()")
PYTHON
{ echo "machine,$(seq -s , -f 'Step %g:' 10),Notes:,notes_1024"; seq -f 'LT%g,y,n,y,n,y,n,y,n,y,n,shared,own' 1999; } > steps.csv
echo LT2000,n,n,n,n,n,n,n,n,n,n,shared,own >> steps.csv
timeout 60 "$PROGRAM" plan steps.py steps.csv steps > report
printf '%s\n' n y n y n y n y n y shared | cmp - steps/LT1999.replies
printf '%s\n' n n n n n n n n n n own | cmp - steps/LT2000.replies

# A script may have a long price list, and go through it for each machine.
python3 -c 'print("PRICES =", {f"model {n}": (n, "laptop") for n in range(500)})' > prices.py
cat >> prices.py <<'PYTHON'
names = [name.upper() for name in PRICES]
values = {name.upper(): PRICES[name][0] for name in PRICES}
model = input("Model: ")
for at in range(len(names)):
    if names[at] == model: value = values[model]
if value > 400: input("Grade: ")
PYTHON
{ echo machine,model,grade; seq -f 'LT%g,MODEL 450,A' 20; } > models.csv
timeout 60 "$PROGRAM" plan prices.py models.csv models > report
printf 'MODEL 450\nA\n' | cmp - models/LT20.replies
