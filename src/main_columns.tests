// Whole batches: which column answers which question.
import server/scenarios { CommandResult, read_file, run_command, write_file }
import ./main { expect_report, plan_with, with_tool }

test "a column that answers nothing gets a warning" with scenarios {
  with_tool(() => {
    write_file("typo.csv", "machine,grde\n")
    expect run_command("plan grade.py typo.csv out").stderr
      == "prompt-planner: warning: the column grde isn't a question of the script's\n"
  })
}

test "an answer only goes to the question that its heading names" with scenarios {
  with_tool(() => {
    write_file(
      "s.py",
      "if input('Boots? ') == 'y': input('Size (GB): ')\nelse: input('Size (inches): ')",
    )
    write_file("one.csv", "machine,Boots?,Size (inches):\nA,y,15")
    expect run_command("plan s.py one.csv out").stdout
      .starts_with("A: missing: no answer for size (")
    expect read_file("out/A.replies") is none

    write_file("both.csv", "machine,Boots?,Size (inches):,Size (GB):\nA,y,15,500\nB,n,15,500")
    expect run_command("plan s.py both.csv out").exit_code == 0
    expect read_file("out/A.replies") == "y\n500\n" and read_file("out/B.replies") == "n\n15\n"

    write_file("vague.csv", "machine,Boots?,Size\nA,y,15")
    stderr = "prompt-planner: vague.csv:1: the heading \"Size\" could mean size or size_2\n"
    expect run_command("plan s.py vague.csv out") == CommandResult { exit_code: 2, stderr }
  })
}

test "a missing round says which reply led to it" with scenarios {
  with_tool(() => {
    write_file("loop.py", "while input('More? ') == 'y': open('log')")
    write_file("loop.csv", "machine,more\nLT1,y")
    expect run_command("plan loop.py loop.csv out").stdout.starts_with(
      `LT1: missing: after "y" for more, the script goes round again, with no answer for more#2 (`
    )
  })
}

test "a part keeps its column when another is taken out of the list" with scenarios {
  source = """
    parts = ["lid", "fan", "keyboard"]
    if input("Has a lid? ") != "y":
        parts.remove("lid")
    for part in parts:
        if input(f"Is the \{part} ok? ") != "y":
            input(f"Describe the \{part} fault: ")
    """
  rows = """
    machine,has_a_lid,is_the_lid_ok,is_the_fan_ok,is_the_keyboard_ok,describe_the_fan_fault
    A,y,y,n,y,loud
    B,n,,n,y,loud
    C,n,y,y,n,loud
    """
  report = """
    A: ready: 5 replies
    B: ready: 4 replies
    C: missing: no answer for describe_the_keyboard_fault ("Describe the keyboard fault: ", line 6)
    2 of 3 machines ready
    """
  expect_report(source, rows, report)
}

test "parts that a reply picks have their own columns, and typed ones go by round" with scenarios {
  source = """
    PARTS = \{"dell": ["lid", "fan"], "hp": ["fan", "pen", "lid"]}
    for part in PARTS[input("Make: ")]:
        input(f"Is the \{part} ok? ")
    for fault in input("Faults: ").split():
        input(f"Cost of \{fault}: ")
    """
  rows = """
    machine,make,is_the_lid_ok,is_the_fan_ok,is_the_pen_ok,faults,cost_of,cost_of#2
    A,dell,y,n,,hinge port,5,9
    B,hp,y,n,y,<enter>,,
    C,dell,,,,<enter>,,
    D,hp,,,,<enter>,,
    E,hp,,y,y,<enter>,,
    """
  report = """
    A: ready: 6 replies
    B: ready: 5 replies
    C: missing: no answer for is_the_lid_ok ("Is the lid ok? ", line 3)
    D: missing: no answer for is_the_fan_ok ("Is the fan ok? ", line 3)
    E: missing: no answer for is_the_lid_ok ("Is the lid ok? ", line 3)
    2 of 5 machines ready
    """
  expect_report(source, rows, report)
}

test "each test that one function makes has its own column" with scenarios {
  source = """
    def make_test(part):
        return lambda: input(f"Is the \{part} ok? ")
    TESTS = \{"lid": make_test("lid"), "fan": make_test("fan")}
    TESTS[input("Test: ")]()
    """
  rows = """
    machine,test,is_the_lid_ok,is_the_fan_ok
    A,fan,y,
    B,lid,y,
    C,fan,,n
    """
  report = """
    A: missing: no answer for is_the_fan_ok ("Is the fan ok? ", line 2)
    B: ready: 2 replies
    C: ready: 2 replies
    2 of 3 machines ready
    """
  expect_report(source, rows, report)
}

test "a test that one function makes keeps its column when another is dropped" with scenarios {
  source = """
    def make_test(part):
        def test():
            return input(f"Is the \{part} ok? ")
        return test
    tests = [make_test("lid"), make_test("fan")]
    if input("Has a lid? ") == "n":
        tests = tests[1:]
    for test in tests:
        test()
    """
  rows = """
    machine,has_a_lid,is_the_lid_ok,is_the_fan_ok
    A,y,y,n
    B,n,y,
    C,n,,y
    D,y,,y
    """
  report = """
    A: ready: 3 replies
    B: missing: no answer for is_the_fan_ok ("Is the fan ok? ", line 3)
    C: ready: 2 replies
    D: missing: no answer for is_the_lid_ok ("Is the lid ok? ", line 3)
    2 of 4 machines ready
    """
  expect_report(source, rows, report)
}

const notes_script = """
  if input("Boots? ") == "n":
      input("Notes: ")
  elif input("Make: ") == "Dell":
      input("Service tag: ")
      input("Notes: ")
  else:
      input("Notes: ")
  """

test "a shared column answers its prompt on whichever branch the route takes" with scenarios {
  rows = """
    machine,boots,make,service_tag,{each("Notes:", "Notes", "NOTES (optional)", "Notes:#1")}
    A,n,,,dead
    B,y,Dell,7XK,<enter>
    C,y,HP,,scuffed
    D,y,HP,,
    """
  report = """
    A: ready: 2 replies
    B: ready: 4 replies
    C: ready: 3 replies
    D: missing: no answer for notes_3 ("Notes: ", line 7)
    3 of 4 machines ready
    """
  expect_report(notes_script, rows, report)
}

test "a question's own cell wins over a shared one" with scenarios {
  source = """
    def grade():
        while True:
            reply = input("Grade [A/B/C]: ")
            if reply in ("A", "B", "C"):
                return reply
            print("Please give A, B or C")

    if input("Kind: ") == "laptop":
        if grade() == "C":
            input("Why? ")
    else:
        grade()
    """
  rows = """
    machine,kind,GRADE,grade_2,why
    A,laptop,C,A,cracked
    B,desktop,X,B,
    C,desktop,X,,
    D,desktop,A,<enter>,
    E,laptop,,A,
    """
  report = """
    A: ready: 3 replies
    B: ready: 2 replies
    C: rejected: after "X" for grade_2, the script asks again on line 3
    D: rejected: after "" for grade_2, the script asks again on line 3
    E: missing: no answer for grade ("Grade [A/B/C]: ", line 3)
    2 of 5 machines ready
    """
  expect_report(source, rows, report)
}

test "a heading that's exactly a question's name isn't shared" with scenarios {
  report = """
    A: ready: 2 replies
    B: missing: no answer for notes_3 ("Notes: ", line 7)
    1 of 2 machines ready
    """
  expect_report(notes_script, "machine,boots,make,notes\nA,n,,dead\nB,y,HP,scuffed\n", report)
}

test "a shared column's round is for those of its questions that can have it" with scenarios {
  source = """
    if input("Kind: ") == "server":
        for bay in range(int(input("Bays: "))):
            size = int(input("Size: "))
    else:
        size = int(input("Size: "))
    """
  rows = """
    machine,kind,bays,Size:,Size:#2
    A,server,2,500,250
    B,laptop,,500,
    C,server,2,500,
    D,server,1,500,x
    """
  report = """
    A: ready: 4 replies
    B: ready: 2 replies
    C: missing: after "500" for size, the script goes round again, with no answer for size#2 ("Size: ", line 3)
    D: ready: 3 replies
    3 of 4 machines ready
    """
  expect_report(source, rows, report)
}

test "a shared column for a round that can't come up gets a warning" with scenarios {
  report = "A: missing: no answer for notes (\"Notes: \", line 2)\n0 of 1 machine ready"
  stderr = "prompt-planner: warning: the column Notes:#2 isn't a question of the script's\n"
  expect_report(notes_script, "machine,boots,Notes:#2\nA,n,dead\n", report, stderr: stderr)
}

test "a shared column may name the machines, and routes give each question's own name"
    with scenarios {
  source = """
    import os
    if os.path.exists("BAT0"):
        input("Serial: ")
        input("Battery health: ")
    else:
        input("Serial: ")
    """
  with_tool(() => {
    write_file("s.py", source)
    write_file(
      "a.csv",
      "Serial:,battery_health,fact: os.path.exists('BAT0')\nLT1,80,True\nLT2,,False\n",
    )
    stdout = "LT1: ready: 2 replies\nLT2: ready: 1 reply\n2 of 2 machines ready\n"
    expect plan_with([]) == CommandResult { exit_code: 0, stdout }
    expect read_file("out/LT1.replies") == "LT1\n80\n" and read_file("out/LT2.replies") == "LT2\n"
    expect (try read_file("out/routes.txt")).contains(`  serial_2 ("Serial: ", line 6): "LT2"`)
  })
}

test "different prompts can't share a column, and one prompt can't have two" with scenarios {
  (source, rows, problem) = each(
    (
      "if input('Part: ') == 'disk':\n    input('Size (GB): ')\nelse:\n    input('Size (inches): ')",
      "machine,part,Size\nA,disk,500\n",
      `the heading "Size" could mean size or size_2`,
    ),
    (
      notes_script,
      "machine,boots,Notes:,NOTES\nA,n,dead,dead\n",
      `the headings "Notes:" and "NOTES" mean the same questions`,
    ),
  )

  with_tool(() => {
    write_file("s.py", source)
    write_file("a.csv", rows)
    stderr = "prompt-planner: a.csv:1: {problem}\n"
    expect plan_with([]) == CommandResult { exit_code: 2, stderr }
  })
}

test "a shared cell only answers once, if a route asks its prompt twice" with scenarios {
  rows = """
    machine,Size:,size,size_2
    A,500,,
    B,500,,250
    C,250,500,
    """
  report = """
    A: missing: no answer for size_2 ("Size: ", line 1)
    B: ready: 2 replies
    C: ready: 2 replies
    2 of 3 machines ready
    """
  expect_report("for drive in range(2): input('Size: ')", rows, report)
}

test "a spreadsheet's table is read as it was saved, and a later batch leaves its files"
    with scenarios {
  source = """
    if input("Powers on? [y/n] ") == "y":
        input("Weight (kg): ")
    input("Notes: ")
    """
  rows: List<Text> = [
    "\u{feff}machine;POWERS ON;Weight (kg):;notes;Pallet;",
    "A;y;1,5;\"lid; hinge\";P1;",
    "B;n;;\"dead\r\nno charger\";P1;",
    "C; y;;<Enter>;P2;\r\n",
  ]
  report = """
    A: ready: 3 replies
    B: rejected: the answer for notes ("Notes: ", line 3) has a line break
    C: ready: 2 replies
    2 of 3 machines ready

    """
  with_tool(() => {
    write_file("s.py", source)
    write_file("a.csv", rows.join("\r\n"))
    stderr = "prompt-planner: warning: the column Pallet isn't a question of the script's\n"
    expect plan_with([]) == CommandResult { exit_code: 1, stdout: report, stderr }
    expect read_file("out/C.replies") == " y\n\n"

    write_file("b.csv", "machine,powers_on,notes\nC,n,dead\n")
    expect run_command("plan s.py b.csv out") == CommandResult {
      exit_code: 0,
      stdout: "C: ready: 2 replies\n1 of 1 machine ready\n",
      stderr: "prompt-planner: warning: the folder has 1 reply file from another batch, such as A.replies\n",
    }

    expect read_file("out/A.replies") == "y\n1,5\nlid; hinge\n"
  })
}

test "a question in two loops has a number for each" with scenarios {
  source = """
    faults = []
    for drive in range(int(input("Drives: "))):
        for number in range(int(input("Faults: "))):
            faults.append(input("Fault: "))
    print(faults)
    """
  rows = """
    machine,drives,faults,fault,faults#2,fault#2,fault#2#2
    A,2,0,,2,noisy,slow
    B,2,1,bent,2,noisy,
    C,1,2,bent,,noisy,
    D,0,,,,,
    """
  report = """
    A: ready: 5 replies
    B: missing: after "noisy" for fault#2, the script goes round again, with no answer for fault#2#2 ("Fault: ", line 4)
    C: missing: after "bent" for fault, the script goes round again, with no answer for fault#1#2 ("Fault: ", line 4)
    D: ready: 1 reply
    2 of 4 machines ready
    """
  expect_report(source, rows, report)
}
