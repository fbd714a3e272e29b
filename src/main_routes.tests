// Whole batches: how far a machine's route goes, and which way.
import server/scenarios { CommandResult, read_file, run_command, write_file }
import ./main { expect_report, with_tool }

test "each way of being refused or stopped is reported, and gets no reply file" with scenarios {
  (source, cell, report) = each(
    (
      "while (r := input('Grade: ')) not in 'AB': print('Try again')",
      "x",
      `rejected: after "x" for grade, the script asks again on line 1`,
    ),
    (
      "input('Grade: ')",
      "\"A\nB\"",
      `rejected: the answer for grade ("Grade: ", line 1) has a line break`,
    ),
    (
      "input('Grade: ')\nwhile True: pass",
      "A",
      `rejected: after "A" for grade, the script never ends`,
    ),
    ("input('Grade: ')\neval('1')", "A", "stopped after 1 reply: can't follow eval (line 2)"),
  )

  with_tool(() => {
    write_file("s.py", source)
    write_file("t.csv", "machine,grade,grade#2\nLT1,{cell},A")
    stdout = "LT1: {report}\n0 of 1 machine ready\n"
    stderr = "prompt-planner: warning: the column grade#2 isn't a question of the script's\n"
    expect run_command("plan s.py t.csv out") == CommandResult { exit_code: 1, stdout, stderr }
    expect read_file("out/LT1.replies") is none
  })
}

test "a shell command that takes the first reply stops the plan" with scenarios {
  source = """
    import os
    os.system("echo Ready to read the label")
    os.system("echo Plug in the charger; read x")
    input("Grade: ")
    input("Notes: ")
    """
  rows = """
    machine,grade,notes
    A,B,ok
    """
  report = """
    A: stopped after 0 replies: can't follow os.system('echo Plug in the charger; read x') (line 3)
    0 of 1 machine ready
    """
  expect_report(source, rows, report)
}

test "a question in the target of += is asked once" with scenarios {
  source = """
    class Bin:
        count = 0
    bins = \{"resale": Bin(), "scrap": Bin()}
    bins[input("Bin: ")].count += 1
    if bins["scrap"].count:
        input("Reason: ")
    input("Notes: ")
    """
  rows = """
    machine,bin,reason,notes
    A,scrap,dead,ok
    B,resale,,ok
    """
  report = """
    A: ready: 3 replies
    B: ready: 2 replies
    2 of 2 machines ready
    """
  expect_report(source, rows, report)
}

test "a regular expression's flags can be combined" with scenarios {
  source = """
    import re
    if re.fullmatch(r"\\d+ gb", input("RAM: "), re.I | re.X):
        input("Speed: ")
    if re.match(r"^ssd$", input("Kind: "), re.I | re.M):
        input("Wear: ")
    """
  rows = """
    machine,ram,speed,kind,wear
    A,8GB,2400,SSD,3
    B,8 GB,,hdd,
    C,8gb,,ssd,3
    """
  report = """
    A: ready: 4 replies
    B: ready: 2 replies
    C: missing: no answer for speed ("Speed: ", line 3)
    2 of 3 machines ready
    """
  expect_report(source, rows, report)
}

test "one batch may have each way for a route to end" with scenarios {
  source = """
    import sys
    for attempt in range(3):
        grade = input("Grade: ")
        if grade in ("A", "B", "S", "W"):
            break
        print("No such grade")
    else:
        sys.exit("Too many tries")
    if grade == "S":
        sys.exit(0)
    while grade == "W":
        pass
    if grade == "B":
        import repairs
    input("Notes: ")
    """
  rows = """
    machine,grade,notes
    M1,A,ok
    M2,Z,ok
    M3,S,
    M4,W,ok
    M5,B,ok
    """
  report = """
    M1: ready: 2 replies
    M2: rejected: after "Z" for grade, the script asks again on line 3
    M3: ready: 1 reply
    M4: rejected: after "W" for grade, the script never ends
    M5: stopped after 1 reply: can't follow import repairs (line 14)
    2 of 5 machines ready
    """
  expect_report(source, rows, report)
}
