// These tests run the real main on a simulated machine.
import server/scenarios { CommandResult, check_concurrent, read_file, run_command, write_file }

const script = """
  import os
  if input('Powers on? ') == 'y':
      if input('Grade: ') not in ('A', 'B'): exit('Bad grade')
  elif os.path.exists('/dev/sda'): input('Wipe it? ')
  input('Notes: ')
  """

const batch = """
  machine,notes,grade,powers_on
  LT1,<enter>,A,y
  LT2,dented,,y
  LT3,dented,Z,y
  LT4,dented,,n
  """

fn with_tool(scene: fn()) {
  files: List<(Str, [u8])> = [
    ("grade.py", script),
    ("batch.csv", batch),
    ("good.csv", "machine,notes,grade,powers_on\nLT2,ok,B,y\nLT4,ok,A,y"),
  ]

  scenarios.run(main, autostart: false, files: files, scene)
}

test "the tree is printed" with scenarios {
  with_tool(() => expect run_command("tree grade.py").stdout.starts_with("? powers_on  "))
}

test "a script that can't be read is reported" with scenarios {
  with_tool(() => {
    expect run_command("tree x.py")
      == CommandResult { exit_code: 2, stderr: "prompt-planner: x.py: no such file or folder\n" }
    write_file("bad.py", "x = 1\nx = = 2\n")
    expect run_command("tree bad.py")
      == CommandResult { exit_code: 2, stderr: "prompt-planner: bad.py:2: invalid syntax\n" }
  })
}

test "a batch gets its reply files, its tree and its routes" with scenarios {
  report = """
    LT1: ready: 3 replies
    LT2: missing: no answer for grade ("Grade: ", line 3)
    LT3: rejected: after "Z" for grade, the script fails on line 3 (SystemExit: Bad grade)
    LT4: stopped after 1 reply: the question on line 4 depends on os.path.exists('/dev/sda') (line 4)
    1 of 4 machines ready

    """
  with_tool(() => {
    expect run_command("plan grade.py batch.csv out")
      == CommandResult { exit_code: 1, stdout: report }
    expect read_file("out/LT1.replies") == "y\nA\n\n"
    expect read_file("out/LT4.partial") == "n\n"
    for name in ["LT1.partial", "LT2.replies", "LT2.partial", "LT3.replies", "LT4.replies"] {
      expect read_file("out/{name}") is none
    }

    expect read_file("out/questions.txt") == run_command("tree grade.py").stdout
    expect (try read_file("out/routes.txt")).contains(`  grade ("Grade: ", line 3): "A"`)
  })
}

test "a machine doesn't keep a file from an earlier run" with scenarios {
  with_tool(() => {
    expect run_command("plan grade.py good.csv out").exit_code == 0
    expect read_file("out/LT2.replies") == "y\nB\nok\n"
    expect run_command("plan grade.py batch.csv out").exit_code == 1
    expect read_file("out/LT2.replies") is none and read_file("out/LT4.replies") is none

    expect run_command("plan grade.py good.csv out").stderr
      == "prompt-planner: warning: the folder has 1 reply file from another batch, such as LT1.replies\n"
    expect read_file("out/LT4.partial") is none and read_file("out/LT1.replies") is not none
  })
}

test "whatever fails, old reply files are gone before a new one is there" with scenarios {
  with_tool(() => {
    expect run_command("plan grade.py good.csv out").exit_code == 0
    exit_code = simulate(() => run_command("plan grade.py batch.csv out").exit_code)

    new_file = read_file("out/LT1.replies")
    expect new_file is none or new_file == "y\nA\n\n"
    if exit_code == 1 { expect new_file is not none }
    if new_file is not none {
      expect ["LT2", "LT3", "LT4"].all(name => read_file("out/{name}.replies") is none)
    }

    expect exit_code != 0 and read_file("grade.py") == script and read_file("batch.csv") == batch
  })
}

test "neither input is overwritten, whichever output has its name" with scenarios {
  name = each("questions.txt", "routes.txt", "LT1.replies", "LT2.replies", "LT4.partial")
  (contents, command) = each((script, "plan {name} batch.csv ."), (batch, "plan grade.py {name} ."))
  with_tool(() => {
    write_file(name, contents)
    stderr = "prompt-planner: {name} would be overwritten by the output\n"
    expect run_command(command) == CommandResult { exit_code: 2, stderr }
    expect read_file(name) == contents
  })
}

test "a table that's refused leaves an earlier run's files" with scenarios {
  with_tool(() => {
    expect run_command("plan grade.py good.csv out").exit_code == 0
    write_file("twice.csv", "machine,grade,Grade:\nLT2,A,B\n")
    expect run_command("plan grade.py twice.csv out").exit_code == 2
    expect read_file("out/LT2.replies") == "y\nB\nok\n"
  })
}

test "two batches at once act as if one ran after the other" with scenarios {
  with_tool(() => check_concurrent("plan grade.py good.csv out", "plan grade.py batch.csv out"))
}

test "a column that answers nothing gets a warning" with scenarios {
  with_tool(() => {
    write_file("typo.csv", "machine,grde\n")
    expect run_command("plan grade.py typo.csv out").stderr
      == "prompt-planner: warning: the column grde isn't a question of the script's\n"
  })
}

test "an answer only goes to the question that its heading names" with scenarios {
  with_tool(() => {
    write_file(
      "s.py",
      "if input('Boots? ') == 'y': input('Size (GB): ')\nelse: input('Size (inches): ')",
    )
    write_file("one.csv", "machine,Boots?,Size (inches):\nA,y,15")
    expect run_command("plan s.py one.csv out").stdout
      .starts_with("A: missing: no answer for size (")
    expect read_file("out/A.replies") is none

    write_file("both.csv", "machine,Boots?,Size (inches):,Size (GB):\nA,y,15,500\nB,n,15,500")
    expect run_command("plan s.py both.csv out").exit_code == 0
    expect read_file("out/A.replies") == "y\n500\n" and read_file("out/B.replies") == "n\n15\n"

    write_file("vague.csv", "machine,Boots?,Size\nA,y,15")
    stderr = "prompt-planner: vague.csv:1: the heading \"Size\" could mean size or size_2\n"
    expect run_command("plan s.py vague.csv out") == CommandResult { exit_code: 2, stderr }
  })
}

test "a bad table, or an input among the outputs, changes nothing" with scenarios {
  with_tool(() => {
    write_file("routes.txt", batch)
    expect run_command("plan grade.py routes.txt .").exit_code == 2
    expect read_file("routes.txt") == batch and read_file("LT1.replies") is none

    write_file("twice.csv", "machine\nLT1\nLT1\n")
    expect run_command("plan grade.py twice.csv out").stderr
      == "prompt-planner: twice.csv:3: LT1 is in the table twice\n"
  })
}

test "each way of being refused or stopped is reported, and gets no reply file" with scenarios {
  (source, cell, report) = each(
    (
      "while (r := input('Grade: ')) not in 'AB': print('Try again')",
      "x",
      `rejected: after "x" for grade, the script asks again on line 1`,
    ),
    (
      "input('Grade: ')",
      "\"A\nB\"",
      `rejected: the answer for grade ("Grade: ", line 1) has a line break`,
    ),
    (
      "input('Grade: ')\nwhile True: pass",
      "A",
      `rejected: after "A" for grade, the script never ends`,
    ),
    ("input('Grade: ')\neval('1')", "A", "stopped after 1 reply: can't follow eval (line 2)"),
  )

  with_tool(() => {
    write_file("s.py", source)
    write_file("t.csv", "machine,grade,grade#2\nLT1,{cell},A")
    stdout = "LT1: {report}\n0 of 1 machine ready\n"
    stderr = "prompt-planner: warning: the column grade#2 isn't a question of the script's\n"
    expect run_command("plan s.py t.csv out") == CommandResult { exit_code: 1, stdout, stderr }
    expect read_file("out/LT1.replies") is none
  })
}

test "a missing round says which reply led to it" with scenarios {
  with_tool(() => {
    write_file("loop.py", "while input('More? ') == 'y': open('log')")
    write_file("loop.csv", "machine,more\nLT1,y")
    expect run_command("plan loop.py loop.csv out").stdout.starts_with(
      `LT1: missing: after "y" for more, the script goes round again, with no answer for more#2 (`
    )
  })
}

// Plans a batch. Just the machines that are ready must get a reply file.
fn expect_report(
  source: Str,
  rows: Str,
  report: Str,
  options: [Text] = [],
  stderr: Str = "",
  silent: Str? = none,
) {
  flags: Text = if silent is some(name) { "--silent {name} " } else { "" }
  all_ready = report.lines().all(line => not line.contains(":") or line.contains(": ready"))
  with_tool(() => {
    write_file("s.py", source)
    write_file("a.csv", rows)
    expect plan_with(options, flags)
      == CommandResult { exit_code: if all_ready { 0 } else { 1 }, stdout: "{report}\n", stderr }
    expect read_file("out/questions.txt") == run_command("tree {flags}s.py").stdout
    for line in report.lines() {
      (machine, some(status)) = line.cut(':') else continue
      expect (read_file("out/{machine}.replies") is not none) == status.starts_with(" ready")
    }
  })
}

test "choosing how to clear the screen doesn't hide a refused reply" with scenarios {
  source = """
    import os, platform
    def clear():
        if platform.system() == "Windows":
            os.system("cls")
        else:
            os.system("clear")
    drives = []
    while True:
        clear()
        size = input("Size (GB): ")
        if not size.isdigit():
            print("Size must be a number")
            continue
        drives.append(size)
        if input("Another drive? ") != "y":
            break
    print(drives)
    """
  rows = """
    machine,size,another_drive,size#2,another_drive#2
    A,500,y,250,n
    B,5OO,y,250,n
    """
  report = """
    A: ready: 4 replies
    B: rejected: after "5OO" for size, the script asks again on line 10
    1 of 2 machines ready
    """
  expect_report(source, rows, report)
}

test "a shell command that takes the first reply stops the plan" with scenarios {
  source = """
    import os
    os.system("echo Ready to read the label")
    os.system("echo Plug in the charger; read x")
    input("Grade: ")
    input("Notes: ")
    """
  rows = """
    machine,grade,notes
    A,B,ok
    """
  report = """
    A: stopped after 0 replies: can't follow os.system('echo Plug in the charger; read x') (line 3)
    0 of 1 machine ready
    """
  expect_report(source, rows, report)
}

test "a menu item that lets a later one leave isn't rejected" with scenarios {
  source = """
    wiped = False
    while True:
        choice = input("Choice: ")
        if choice == "1":
            wiped = True
            print("Marked as wiped")
        elif choice == "2":
            if wiped:
                break
            print("Wipe it first")
        else:
            print("No such choice")
    """
  rows = """
    machine,choice,choice#2,choice#3
    A,1,2,
    B,2,1,2
    C,1,9,2
    """
  report = """
    A: ready: 2 replies
    B: rejected: after "2" for choice, the script asks again on line 3
    C: rejected: after "9" for choice#2, the script asks again on line 3
    1 of 3 machines ready
    """
  expect_report(source, rows, report)
}

test "a round that asks several questions and starts over is rejected" with scenarios {
  source = """
    drives = []
    while True:
        size = input("Size (GB): ")
        kind = input("Kind: ")
        if not size.isdigit():
            print("Size must be a number")
            continue
        drives.append((int(size), kind))
        if input("Another drive? ") != "y":
            break
        print("Next drive")
    print(drives)
    """
  rows = """
    machine,size,kind,another_drive,size#2,kind#2,another_drive#2
    A,500,ssd,y,250,hdd,n
    B,5OO,ssd,y,250,hdd,n
    C,500,ssd,y,25O,hdd,n
    """
  report = """
    A: ready: 6 replies
    B: rejected: after "ssd" for kind, the script asks again on line 3
    C: rejected: after "hdd" for kind#2, the script asks again on line 3
    1 of 3 machines ready
    """
  expect_report(source, rows, report)
}

test "a part keeps its column when another is taken out of the list" with scenarios {
  source = """
    parts = ["lid", "fan", "keyboard"]
    if input("Has a lid? ") != "y":
        parts.remove("lid")
    for part in parts:
        if input(f"Is the \{part} ok? ") != "y":
            input(f"Describe the \{part} fault: ")
    """
  rows = """
    machine,has_a_lid,is_the_lid_ok,is_the_fan_ok,is_the_keyboard_ok,describe_the_fan_fault
    A,y,y,n,y,loud
    B,n,,n,y,loud
    C,n,y,y,n,loud
    """
  report = """
    A: ready: 5 replies
    B: ready: 4 replies
    C: missing: no answer for describe_the_keyboard_fault ("Describe the keyboard fault: ", line 6)
    2 of 3 machines ready
    """
  expect_report(source, rows, report)
}

test "parts that a reply picks have their own columns, and typed ones go by round" with scenarios {
  source = """
    PARTS = \{"dell": ["lid", "fan"], "hp": ["fan", "pen", "lid"]}
    for part in PARTS[input("Make: ")]:
        input(f"Is the \{part} ok? ")
    for fault in input("Faults: ").split():
        input(f"Cost of \{fault}: ")
    """
  rows = """
    machine,make,is_the_lid_ok,is_the_fan_ok,is_the_pen_ok,faults,cost_of,cost_of#2
    A,dell,y,n,,hinge port,5,9
    B,hp,y,n,y,<enter>,,
    C,dell,,,,<enter>,,
    D,hp,,,,<enter>,,
    E,hp,,y,y,<enter>,,
    """
  report = """
    A: ready: 6 replies
    B: ready: 5 replies
    C: missing: no answer for is_the_lid_ok ("Is the lid ok? ", line 3)
    D: missing: no answer for is_the_fan_ok ("Is the fan ok? ", line 3)
    E: missing: no answer for is_the_lid_ok ("Is the lid ok? ", line 3)
    2 of 5 machines ready
    """
  expect_report(source, rows, report)
}

test "a check in a constructor or a method rejects an answer" with scenarios {
  source = """
    class Laptop:
        def __init__(self, serial):
            if not serial.startswith("LT"):
                raise ValueError("bad serial")
            self.serial = serial
        def set_ram(self, text):
            self.ram = int(text)
        def show(self, notes):
            print(self.serial, self.ram, notes)
    laptop = Laptop(input("Serial: "))
    laptop.set_ram(input("RAM: "))
    laptop.show(input("Notes: "))
    """
  rows = """
    machine,serial,ram,notes
    A,LT1,8,ok
    B,LT2,eight,ok
    C,3,8,ok
    """
  report = """
    A: ready: 3 replies
    B: rejected: after "eight" for ram, the script fails on line 7 (ValueError: invalid literal for int() with base 10: 'eight')
    C: rejected: after "3" for serial, the script fails on line 4 (ValueError: bad serial)
    1 of 3 machines ready
    """
  expect_report(source, rows, report)
}

test "a lookup in an enum, or parser.error, rejects an answer" with scenarios {
  source = """
    import argparse
    from enum import Enum
    class Grade(Enum):
        GOOD = "A"
        FAIR = "B"
    parser = argparse.ArgumentParser()
    case = Grade(input("Case grade: "))
    screen = Grade[input("Screen grade: ")]
    if input("Wiped? ") not in ("y", "n"):
        parser.error("answer y or n")
    input("Notes: ")
    """
  rows = """
    machine,case_grade,screen_grade,wiped,notes
    A,A,FAIR,y,ok
    B,GOOD,FAIR,y,ok
    C,B,B,y,ok
    D,B,GOOD,maybe,ok
    """
  report = """
    A: ready: 4 replies
    B: rejected: after "GOOD" for case_grade, the script fails on line 7 (ValueError: 'GOOD' is not a valid Grade)
    C: rejected: after "B" for screen_grade, the script fails on line 8 (KeyError: 'B')
    D: rejected: after "maybe" for wiped, the script fails on line 10 (SystemExit: 2)
    1 of 4 machines ready
    """
  expect_report(source, rows, report)
}

test "a round that fills in a dict and drops it is rejected" with scenarios {
  source = """
    drives = []
    while True:
        drive = \{}
        drive["size"] = input("Size: ")
        drive["kind"] = input("Kind: ")
        if not drive["size"].isdigit():
            print("Size must be a number")
            continue
        drives.append(drive)
        if input("Another? ") != "y":
            break
    print(drives)
    """
  rows = """
    machine,size,kind,another,size#2,kind#2,another#2
    A,500,ssd,y,250,hdd,n
    B,5OO,ssd,y,250,hdd,n
    """
  report = """
    A: ready: 6 replies
    B: rejected: after "ssd" for kind, the script asks again on line 4
    1 of 2 machines ready
    """
  expect_report(source, rows, report)
}

// Runs `plan s.py a.csv out`, with an option for each of the facts.
fn plan_with(options: [Text], flags: Str = "") -> CommandResult {
  run_command("plan {flags}{options.map(option => "--fact \"{option}\" ").join("")}s.py a.csv out")
}

test "a mistake in a fact is refused, and leaves the folder as it was" with scenarios {
  (options, rows, message): (List<Text>, Text, Text) = each(
    (
      [],
      "machine,battery_health,notes,fact: os.path.exists('BAT0')\nA,80,ok,True\nB,80,ok,no\n",
      "a.csv:3: fact: os.path.exists('BAT0'): the value no isn't a Python literal, `works`, or `raises` and a built-in error",
    ),
    ([], "machine,fact: f(\nA,\n", "a.csv:1: fact: f(: its expression can't be read"),
    ([], "machine,fact: f(1),fact:f( 1 )\nA,,\n", "a.csv:1: two columns are named fact: f(1)"),
    (["f("], "machine\nA\n", "--fact f(: it can't be read as EXPRESSION => VALUE"),
    (["x => 1", "x=>1"], "machine\nA\n", "--fact x=>1: another option has the same expression"),
  )

  with_tool(() => {
    write_file(
      "s.py",
      "import os\nif os.path.exists('BAT0'): input('Battery health: ')\ninput('Notes: ')",
    )
    write_file("a.csv", "machine\nA\n")
    expect plan_with([]).exit_code == 1
    write_file("a.csv", rows)
    expect plan_with(options)
      == CommandResult { exit_code: 2, stderr: "prompt-planner: {message}\n" }
    expect read_file("out/A.partial") == ""
  })
}

test "facts are stated for the batch, or for one machine" with scenarios {
  source = """
    import argparse, datetime, os, sys
    parser = argparse.ArgumentParser()
    parser.add_argument("--quick", action="store_true")
    args = parser.parse_args()
    if os.geteuid() != 0:
        sys.exit("Run as root")
    year = int(input("Year made: "))
    if datetime.date.today().year - year > 8:
        input("Scrap it? ")
    if os.path.exists("BAT0"):
        input("Battery health: ")
    if not args.quick:
        input("Notes: ")
    """
  rows = """
    machine,year_made,scrap_it,battery_health,notes,fact: os.path.exists( 'BAT0' ),fact: args.quick,fact: os.geteuid()
    A,2015,y,80,ok,TRUE,,
    B,2019,,,,False,true,
    C,2020,,80,ok,,,
    D,2020,,80,ok,True,,1000
    E,2018,,80,ok,True,,
    """
  report = """
    A: ready: 4 replies
    B: ready: 1 reply
    C: stopped after 1 reply: the question on line 11 depends on os.path.exists('BAT0') (line 10)
    D: rejected: before its first question, the script fails on line 6 (SystemExit: Run as root)
    E: missing: no answer for scrap_it ("Scrap it? ", line 9)
    2 of 5 machines ready
    """
  options: List<Text> = [
    "os.geteuid() => 0",
    "datetime.date.today().year => 2027",
    "args.quick => False",
  ]
  expect_report(source, rows, report, options)
}

test "a loop over a stated list goes by round" with scenarios {
  source = """
    import os
    for disk in os.listdir("disks"):
        if input(f"Is \{disk} wiped? ") != "y":
            input("Why not? ")
    input("Notes: ")
    """
  rows = """
    machine,is_wiped,is_wiped#2,why_not#2,notes,fact: os.listdir('disks')
    A,y,n,locked,ok,"['sda', 'sdb']"
    B,,,,ok,[]
    C,y,,,ok,
    D,y,y,,ok,"['sda', 'sdb', 'sdc']"
    """
  report = """
    A: ready: 4 replies
    B: ready: 1 reply
    C: ready: 2 replies
    D: missing: after "y" for is_wiped#2, the script goes round again, with no answer for is_wiped#3 ("Is sdc wiped? ", line 3)
    3 of 4 machines ready
    """
  options: List<Text> = ["os.listdir('disks') => ['sda']"]
  expect_report(source, rows, report, options)
}

test "a fact overrides neither a reply nor the script" with scenarios {
  source = """
    import getpass, os, sys
    quick = "-q" in sys.argv
    if input("Boots? ") == "n":
        quick = True
    if not quick:
        input("Battery: ")
    drives = int(input("Drives: "))
    if drives > 0:
        input("Wiped? ")
    if os.environ.get("SIGN"):
        getpass.getpass("PIN: ")
    """
  rows = """
    machine,boots,battery,drives,wiped,fact: os.environ.get('SIGN')
    A,y,80,1,y,None
    B,n,80,0,y,None
    C,y,80,1,y,'yes'
    """
  report = """
    A: ready: 4 replies
    B: ready: 2 replies
    C: stopped after 4 replies: can't follow getpass.getpass('PIN: ') (line 11)
    2 of 3 machines ready
    """
  options: List<Text> = [
    "quick => False",
    "drives > 0 => False",
    "getpass.getpass('PIN: ') => '1234'",
  ]
  expect_report(
    source,
    rows,
    report,
    options,
    "prompt-planner: warning: no route used --fact drives > 0 => False\nprompt-planner: warning: no route used --fact getpass.getpass('PIN: ') => '1234'\n",
  )
}

test "an unknowable check of the last reply stops the plan until it's stated" with scenarios {
  source = """
    import os, sys
    photo = input("Photo: ")
    if not os.path.exists(photo):
        sys.exit("No such photo")
    """
  rows = """
    machine,photo,fact: os.path.exists(photo)
    A,a.jpg,
    B,b.jpg,True
    C,c.jpg,False
    """
  report = """
    A: stopped after 1 reply: can't follow os.path.exists(photo) (line 3)
    B: ready: 1 reply
    C: rejected: after "c.jpg" for photo, the script fails on line 4 (SystemExit: No such photo)
    1 of 3 machines ready
    """
  expect_report(source, rows, report)
}

test "a route lists the facts that it used, and one that none used gets a warning" with scenarios {
  with_tool(() => {
    write_file("s.py", "import os\nif os.getuid(): input('Grade: ')\nos.getgid(), os.getuid()")
    write_file(
      "a.csv",
      "machine,grade,fact: os.getuid(),fact: os.nice(),fact: x\nA,y,TRUE,1,\nB,y,0,,",
    )
    expect plan_with(["os.getuid() => 5", "os.getgid( ) => 0x10"]).stderr == """
      prompt-planner: warning: no route used --fact os.getuid() => 5
      prompt-planner: warning: no route used fact: os.nice()

      """
    expect read_file("out/routes.txt") == """
      A: ready: 1 reply
        grade ("Grade: ", line 2): "y"
        fact: os.getuid() => True (line 2)
        fact: os.getgid() => 16 (line 3)
        fact: os.getuid() => True (line 3)
      B: ready: 0 replies
        fact: os.getuid() => 0 (line 2)
        fact: os.getgid() => 16 (line 3)
        fact: os.getuid() => 0 (line 3)

      """
  })
}

test "a fact can say that a call works, or what it raises" with scenarios {
  source = """
    import subprocess
    try:
        serial = subprocess.check_output("get-serial").decode()
    except OSError:
        serial = input("Serial: ")
    if serial.startswith("C02"):
        input("Activation lock off? ")
    try:
        with open("tech.txt") as f:
            tech = f.read()
    except FileNotFoundError:
        tech = input("Initials: ")
    input("Notes: ")
    """
  rows = """
    machine,serial,activation_lock_off,initials,notes,fact: subprocess.check_output('get-serial').decode(),fact: open('tech.txt')
    A,,y,,ok,'C02X',works
    B,,,JK,ok,\"\"\"PF1\"\"\",raises FileNotFoundError
    C,C02Y,y,,ok,raises PermissionError,works
    D,C02Y,y,JK,ok,,works
    E,,,JK,ok,'PF1',
    """
  report = """
    A: ready: 2 replies
    B: ready: 2 replies
    C: ready: 3 replies
    D: stopped after 0 replies: the question on line 5 depends on subprocess.check_output('get-serial') (line 3)
    E: stopped after 0 replies: the question on line 12 depends on open('tech.txt') (line 9)
    3 of 5 machines ready
    """
  options: List<Text> = ["f.read() => 'AB'"]
  expect_report(source, rows, report, options)
}

test "a fact only holds for the first values of its variables, unless it has the values"
    with scenarios {
  source = """
    import os
    def have(path):
        return os.path.exists(path)
    if have("sda"):
        input("Disk wiped? ")
    if have("sda"):
        input("Disk size: ")
    if have("sr0"):
        input("Tray empty? ")
    input("Notes: ")
    """
  rows = """
    machine,disk_wiped,disk_size,tray_empty,notes,fact: os.path.exists(path),fact: os.path.exists('sda'),fact: os.path.exists('sr0')
    A,y,500,y,ok,True,,
    B,,,y,ok,,False,True
    C,y,500,,ok,True,,False
    D,y,500,y,ok,,,True
    """
  report = """
    A: stopped after 2 replies: the question on line 9 depends on os.path.exists(path) (line 3)
    B: ready: 2 replies
    C: ready: 3 replies
    D: stopped after 0 replies: the question on line 5 depends on os.path.exists(path) (line 3)
    2 of 4 machines ready
    """
  expect_report(source, rows, report)
}

const notes_script = """
  if input("Boots? ") == "n":
      input("Notes: ")
  elif input("Make: ") == "Dell":
      input("Service tag: ")
      input("Notes: ")
  else:
      input("Notes: ")
  """

test "a shared column answers its prompt on whichever branch the route takes" with scenarios {
  rows = """
    machine,boots,make,service_tag,{each("Notes:", "Notes", "NOTES (optional)", "Notes:#1")}
    A,n,,,dead
    B,y,Dell,7XK,<enter>
    C,y,HP,,scuffed
    D,y,HP,,
    """
  report = """
    A: ready: 2 replies
    B: ready: 4 replies
    C: ready: 3 replies
    D: missing: no answer for notes_3 ("Notes: ", line 7)
    3 of 4 machines ready
    """
  expect_report(notes_script, rows, report)
}

test "a question's own cell wins over a shared one" with scenarios {
  source = """
    def grade():
        while True:
            reply = input("Grade [A/B/C]: ")
            if reply in ("A", "B", "C"):
                return reply
            print("Please give A, B or C")

    if input("Kind: ") == "laptop":
        if grade() == "C":
            input("Why? ")
    else:
        grade()
    """
  rows = """
    machine,kind,GRADE,grade_2,why
    A,laptop,C,A,cracked
    B,desktop,X,B,
    C,desktop,X,,
    D,desktop,A,<enter>,
    E,laptop,,A,
    """
  report = """
    A: ready: 3 replies
    B: ready: 2 replies
    C: rejected: after "X" for grade_2, the script asks again on line 3
    D: rejected: after "" for grade_2, the script asks again on line 3
    E: missing: no answer for grade ("Grade [A/B/C]: ", line 3)
    2 of 5 machines ready
    """
  expect_report(source, rows, report)
}

test "a heading that's exactly a question's name isn't shared" with scenarios {
  report = """
    A: ready: 2 replies
    B: missing: no answer for notes_3 ("Notes: ", line 7)
    1 of 2 machines ready
    """
  expect_report(notes_script, "machine,boots,make,notes\nA,n,,dead\nB,y,HP,scuffed\n", report)
}

test "a shared column's round is for those of its questions that can have it" with scenarios {
  source = """
    if input("Kind: ") == "server":
        for bay in range(int(input("Bays: "))):
            size = int(input("Size: "))
    else:
        size = int(input("Size: "))
    """
  rows = """
    machine,kind,bays,Size:,Size:#2
    A,server,2,500,250
    B,laptop,,500,
    C,server,2,500,
    D,server,1,500,x
    """
  report = """
    A: ready: 4 replies
    B: ready: 2 replies
    C: missing: after "500" for size, the script goes round again, with no answer for size#2 ("Size: ", line 3)
    D: ready: 3 replies
    3 of 4 machines ready
    """
  expect_report(source, rows, report)
}

test "a shared column for a round that can't come up gets a warning" with scenarios {
  report = "A: missing: no answer for notes (\"Notes: \", line 2)\n0 of 1 machine ready"
  stderr = "prompt-planner: warning: the column Notes:#2 isn't a question of the script's\n"
  expect_report(notes_script, "machine,boots,Notes:#2\nA,n,dead\n", report, stderr: stderr)
}

test "a shared column may name the machines, and routes give each question's own name"
    with scenarios {
  source = """
    import os
    if os.path.exists("BAT0"):
        input("Serial: ")
        input("Battery health: ")
    else:
        input("Serial: ")
    """
  with_tool(() => {
    write_file("s.py", source)
    write_file(
      "a.csv",
      "Serial:,battery_health,fact: os.path.exists('BAT0')\nLT1,80,True\nLT2,,False\n",
    )
    stdout = "LT1: ready: 2 replies\nLT2: ready: 1 reply\n2 of 2 machines ready\n"
    expect plan_with([]) == CommandResult { exit_code: 0, stdout }
    expect read_file("out/LT1.replies") == "LT1\n80\n" and read_file("out/LT2.replies") == "LT2\n"
    expect (try read_file("out/routes.txt")).contains(`  serial_2 ("Serial: ", line 6): "LT2"`)
  })
}

test "different prompts can't share a column, and one prompt can't have two" with scenarios {
  (source, rows, problem) = each(
    (
      "if input('Part: ') == 'disk':\n    input('Size (GB): ')\nelse:\n    input('Size (inches): ')",
      "machine,part,Size\nA,disk,500\n",
      `the heading "Size" could mean size or size_2`,
    ),
    (
      notes_script,
      "machine,boots,Notes:,NOTES\nA,n,dead,dead\n",
      `the headings "Notes:" and "NOTES" mean the same questions`,
    ),
  )

  with_tool(() => {
    write_file("s.py", source)
    write_file("a.csv", rows)
    stderr = "prompt-planner: a.csv:1: {problem}\n"
    expect plan_with([]) == CommandResult { exit_code: 2, stderr }
  })
}

test "a shared cell only answers once, if a route asks its prompt twice" with scenarios {
  rows = """
    machine,Size:,size,size_2
    A,500,,
    B,500,,250
    C,250,500,
    """
  report = """
    A: missing: no answer for size_2 ("Size: ", line 1)
    B: ready: 2 replies
    C: ready: 2 replies
    2 of 3 machines ready
    """
  expect_report("for drive in range(2): input('Size: ')", rows, report)
}

test "a complaint that a library wraps and translates is still one" with scenarios {
  source = """
    import textwrap
    from gettext import gettext as _
    drives = []
    while True:
        size = input("Size: ")
        if not size.isdigit():
            print(textwrap.fill(_("Size must be a number")))
            continue
        drives.append(size)
        if input("Another? ") != "y":
            break
    print(drives)
    """
  rows = """
    machine,size,another,size#2,another#2
    A,500,y,250,n
    B,5OO,y,250,n
    C,500,y,25O,n
    """
  report = """
    A: ready: 4 replies
    B: rejected: after "5OO" for size, the script asks again on line 5
    C: rejected: after "25O" for size#2, the script asks again on line 5
    1 of 3 machines ready
    """
  expect_report(source, rows, report)
}

test "a complaint that a silent module colours is still one" with scenarios {
  source = """
    from termcolor import colored
    drives = []
    while True:
        size = input("Size: ")
        if not size.isdigit():
            complaint = colored(f"\{size} isn't a number", "red")
            print(complaint)
            continue
        drives.append(size)
        if input("Another? ") != "y":
            break
    print(drives)
    """
  rows = """
    machine,size,another,size#2,another#2
    A,500,y,250,n
    B,5OO,y,250,n
    C,500,y,25O,n
    """
  report = """
    A: ready: 4 replies
    B: rejected: after "5OO" for size, the script asks again on line 4
    C: rejected: after "25O" for size#2, the script asks again on line 4
    1 of 3 machines ready
    """
  expect_report(source, rows, report, silent: "termcolor")
}

test "each test that one function makes has its own column" with scenarios {
  source = """
    def make_test(part):
        return lambda: input(f"Is the \{part} ok? ")
    TESTS = \{"lid": make_test("lid"), "fan": make_test("fan")}
    TESTS[input("Test: ")]()
    """
  rows = """
    machine,test,is_the_lid_ok,is_the_fan_ok
    A,fan,y,
    B,lid,y,
    C,fan,,n
    """
  report = """
    A: missing: no answer for is_the_fan_ok ("Is the fan ok? ", line 2)
    B: ready: 2 replies
    C: ready: 2 replies
    2 of 3 machines ready
    """
  expect_report(source, rows, report)
}

test "a test that one function makes keeps its column when another is dropped" with scenarios {
  source = """
    def make_test(part):
        def test():
            return input(f"Is the \{part} ok? ")
        return test
    tests = [make_test("lid"), make_test("fan")]
    if input("Has a lid? ") == "n":
        tests = tests[1:]
    for test in tests:
        test()
    """
  rows = """
    machine,has_a_lid,is_the_lid_ok,is_the_fan_ok
    A,y,y,n
    B,n,y,
    C,n,,y
    D,y,,y
    """
  report = """
    A: ready: 3 replies
    B: missing: no answer for is_the_fan_ok ("Is the fan ok? ", line 3)
    C: ready: 2 replies
    D: missing: no answer for is_the_lid_ok ("Is the lid ok? ", line 3)
    2 of 4 machines ready
    """
  expect_report(source, rows, report)
}

test "a question in the target of += is asked once" with scenarios {
  source = """
    class Bin:
        count = 0
    bins = \{"resale": Bin(), "scrap": Bin()}
    bins[input("Bin: ")].count += 1
    if bins["scrap"].count:
        input("Reason: ")
    input("Notes: ")
    """
  rows = """
    machine,bin,reason,notes
    A,scrap,dead,ok
    B,resale,,ok
    """
  report = """
    A: ready: 3 replies
    B: ready: 2 replies
    2 of 2 machines ready
    """
  expect_report(source, rows, report)
}

test "a regular expression's flags can be combined" with scenarios {
  source = """
    import re
    if re.fullmatch(r"\\d+ gb", input("RAM: "), re.I | re.X):
        input("Speed: ")
    if re.match(r"^ssd$", input("Kind: "), re.I | re.M):
        input("Wear: ")
    """
  rows = """
    machine,ram,speed,kind,wear
    A,8GB,2400,SSD,3
    B,8 GB,,hdd,
    C,8gb,,ssd,3
    """
  report = """
    A: ready: 4 replies
    B: ready: 2 replies
    C: missing: no answer for speed ("Speed: ", line 3)
    2 of 3 machines ready
    """
  expect_report(source, rows, report)
}

test "a counter that picks the prompt's drive from a stated list goes by round" with scenarios {
  source = """
    import glob
    drives = glob.glob("/dev/sd?")
    i = 0
    while i < len(drives):
        if input(f"Wipe \{drives[i]}? ") == "q":
            break
        print("noted")
        i += 1
    input("Notes: ")
    """
  rows = """
    machine,wipe,wipe#2,notes
    A,y,n,ok
    B,q,,ok
    C,y,q,ok
    """
  report = """
    A: ready: 3 replies
    B: ready: 2 replies
    C: ready: 3 replies
    3 of 3 machines ready
    """
  expect_report(source, rows, report, ["glob.glob('/dev/sd?') => ['/dev/sda', '/dev/sdb']"])
}

test "a reply is still checked after a sort, a named tuple or a dict with defaults" with scenarios {
  source = """
    from collections import defaultdict, namedtuple
    Drive = namedtuple("Drive", "name size")
    drives = [Drive(input("Name: "), input("Size: "))]
    drives.sort(key=lambda drive: drive.name)
    total = sum(int(drive.size) for drive in drives)
    laptop = defaultdict(str)
    laptop["ram"] = input("RAM: ")
    ram = int(laptop["ram"])
    input("Notes: ")
    """
  rows = """
    machine,name,size,ram,notes
    A,sda,500,8,ok
    B,sda,5OO,8,ok
    C,sda,500,8G,ok
    """
  report = """
    A: ready: 4 replies
    B: rejected: after "5OO" for size, the script fails on line 5 (ValueError: invalid literal for int() with base 10: '5OO')
    C: rejected: after "8G" for ram, the script fails on line 8 (ValueError: invalid literal for int() with base 10: '8G')
    1 of 3 machines ready
    """
  expect_report(source, rows, report)
}

test "a report may be named after a reply and the day" with scenarios {
  source = """
    from datetime import date
    from pathlib import Path
    serial = input("Serial: ")
    ram = int(input("RAM: "))
    report = Path("reports") / f"\{serial}-\{date.today()}.txt"
    report.write_text(input("Notes: "))
    """
  rows = """
    machine,serial,ram,notes
    A,S1,8,ok
    B,S2,8G,ok
    C,S3,16,
    """
  report = """
    A: ready: 3 replies
    B: rejected: after "8G" for ram, the script fails on line 4 (ValueError: invalid literal for int() with base 10: '8G')
    C: missing: no answer for notes ("Notes: ", line 6)
    1 of 3 machines ready
    """
  expect_report(source, rows, report)
}

test "a name that has been through a library may be joined to a folder" with scenarios {
  source = """
    import dataclasses, json, time
    from pathlib import Path
    from urllib.parse import quote
    @dataclasses.dataclass
    class Laptop:
        serial: str
        make: str
        def save(self, folder):
            record = dataclasses.asdict(self)
            folder /= quote(self.make)
            (folder / record["serial"]).write_text(json.dumps(record))
            (folder / (self.serial + time.strftime("-%H%M.log"))).touch()
    Laptop(input("Serial: "), input("Make: ")).save(Path.home() / "graded")
    input("Notes: ")
    """
  rows = """
    machine,serial,make,notes
    A,S1,Dell,ok
    """
  report = """
    A: ready: 3 replies
    1 of 1 machine ready
    """
  expect_report(source, rows, report)
}

test "a fact can be stated of a report in a folder from the command line" with scenarios {
  source = """
    import argparse, glob, pathlib
    parser = argparse.ArgumentParser()
    parser.add_argument("--out", type=pathlib.Path, default="reports")
    args = parser.parse_args()
    serial = input("Serial: ")
    count = len(glob.glob("reports/*"))
    report = args.out / f"\{count}-\{serial}.txt"
    if report.exists():
        input("Overwrite? ")
    report.write_text(input("Notes: "))
    """
  rows = """
    machine,serial,overwrite,notes,fact: report.exists()
    A,S1,y,ok,True
    B,S2,,ok,False
    C,S3,y,ok,
    """
  report = """
    A: ready: 3 replies
    B: ready: 2 replies
    C: stopped after 1 reply: the question on line 9 depends on report.exists() (line 8)
    2 of 3 machines ready
    """
  expect_report(source, rows, report)
}

test "a division by a lost reply stops the plan, and a join before it doesn't" with scenarios {
  source = """
    import copy, time
    from pathlib import Path
    laptop = copy.deepcopy(\{"serial": "", "cells": 0})
    laptop["serial"] = input("Serial: ")
    report = Path("reports") / f"\{laptop['serial']}-\{time.strftime('%F')}.txt"
    laptop["cells"] = int(input("Cells: "))
    report.write_text(str(48 / laptop["cells"]))
    input("Notes: ")
    """
  rows = """
    machine,serial,cells,notes
    A,S1,0,ok
    """
  report = """
    A: stopped after 2 replies: can't follow 48 / laptop['cells'] (line 7)
    0 of 1 machine ready
    """
  expect_report(source, rows, report)
}

test "printing the first or last part of a split text stops nothing" with scenarios {
  source = """
    import datetime, os
    due = datetime.datetime.now() + datetime.timedelta(days=int(input("Warranty days: ")))
    print("Until", str(due).split(".")[0])
    print("Type", os.path.basename(input("Photo: ")).rsplit(".", 1)[-1])
    input("Notes: ")
    """
  rows = """
    machine,warranty_days,photo,notes
    A,90,lid.jpg,ok
    B,3 months,lid.jpg,ok
    """
  report = """
    A: ready: 3 replies
    B: rejected: after "3 months" for warranty_days, the script fails on line 2 (ValueError: invalid literal for int() with base 10: '3 months')
    1 of 2 machines ready
    """
  expect_report(source, rows, report)
}

test "any other part of a lost reply stops the plan, as does converting one" with scenarios {
  source = """
    import copy
    laptop = copy.deepcopy(\{"ram": ""})
    laptop["ram"] = input("RAM: ")
    show = input("Show: ")
    if show == "unit":
        print(laptop["ram"].split(" ")[1])
    elif show == "word":
        print(laptop["ram"].split()[0])
    elif show == "number":
        print(int(laptop["ram"].split(" ")[0]))
    else:
        print(laptop["ram"].split(" ")[0])
    input("Notes: ")
    """
  rows = """
    machine,ram,show,notes
    A,8GB,unit,ok
    B,<enter>,word,ok
    C,8GB,number,ok
    D,8GB,first,ok
    """
  report = """
    A: stopped after 2 replies: can't follow laptop['ram'].split(' ')[1] (line 6)
    B: stopped after 2 replies: can't follow laptop['ram'].split()[0] (line 8)
    C: stopped after 2 replies: can't follow int(laptop['ram'].split(' ')[0]) (line 10)
    D: ready: 3 replies
    1 of 4 machines ready
    """
  expect_report(source, rows, report)
}
