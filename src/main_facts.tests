// Whole batches, with facts.
import server/scenarios { CommandResult, read_file, write_file }
import ./main { expect_report, plan_with, with_tool }

test "facts are stated for the batch, or for one machine" with scenarios {
  source = """
    import argparse, datetime, os, sys
    parser = argparse.ArgumentParser()
    parser.add_argument("--quick", action="store_true")
    args = parser.parse_args()
    if os.geteuid() != 0:
        sys.exit("Run as root")
    year = int(input("Year made: "))
    if datetime.date.today().year - year > 8:
        input("Scrap it? ")
    if os.path.exists("BAT0"):
        input("Battery health: ")
    if not args.quick:
        input("Notes: ")
    """
  rows = """
    machine,year_made,scrap_it,battery_health,notes,fact: os.path.exists( 'BAT0' ),fact: args.quick,fact: os.geteuid()
    A,2015,y,80,ok,TRUE,,
    B,2019,,,,False,true,
    C,2020,,80,ok,,,
    D,2020,,80,ok,True,,1000
    E,2018,,80,ok,True,,
    """
  report = """
    A: ready: 4 replies
    B: ready: 1 reply
    C: stopped after 1 reply: the question on line 11 depends on os.path.exists('BAT0') (line 10)
    D: rejected: before its first question, the script fails on line 6 (SystemExit: Run as root)
    E: missing: no answer for scrap_it ("Scrap it? ", line 9)
    2 of 5 machines ready
    """
  options: List<Text> = [
    "os.geteuid() => 0",
    "datetime.date.today().year => 2027",
    "args.quick => False",
  ]
  expect_report(source, rows, report, options)
}

test "a mistake in a fact is refused, and leaves the folder as it was" with scenarios {
  (options, rows, message): (List<Text>, Text, Text) = each(
    (
      [],
      "machine,battery_health,notes,fact: os.path.exists('BAT0')\nA,80,ok,True\nB,80,ok,no\n",
      "a.csv:3: fact: os.path.exists('BAT0'): the value no isn't a Python literal, `works`, or `raises` and a built-in error",
    ),
    ([], "machine,fact: f(\nA,\n", "a.csv:1: fact: f(: its expression can't be read"),
    ([], "machine,fact: f(1),fact:f( 1 )\nA,,\n", "a.csv:1: two columns are named fact: f(1)"),
    (["f("], "machine\nA\n", "--fact f(: it can't be read as EXPRESSION => VALUE"),
    (["x => 1", "x=>1"], "machine\nA\n", "--fact x=>1: another option has the same expression"),
  )

  with_tool(() => {
    write_file(
      "s.py",
      "import os\nif os.path.exists('BAT0'): input('Battery health: ')\ninput('Notes: ')",
    )
    write_file("a.csv", "machine\nA\n")
    expect plan_with([]).exit_code == 1
    write_file("a.csv", rows)
    expect plan_with(options)
      == CommandResult { exit_code: 2, stderr: "prompt-planner: {message}\n" }
    expect read_file("out/A.partial") == ""
  })
}

test "a route lists the facts that it used, and one that none used gets a warning" with scenarios {
  with_tool(() => {
    write_file("s.py", "import os\nif os.getuid(): input('Grade: ')\nos.getgid(), os.getuid()")
    write_file(
      "a.csv",
      "machine,grade,fact: os.getuid(),fact: os.nice(),fact: x\nA,y,TRUE,1,\nB,y,0,,",
    )
    expect plan_with(["os.getuid() => 5", "os.getgid( ) => 0x10"]).stderr == """
      prompt-planner: warning: no route used --fact os.getuid() => 5
      prompt-planner: warning: no route used fact: os.nice()

      """
    expect read_file("out/routes.txt") == """
      A: ready: 1 reply
        grade ("Grade: ", line 2): "y"
        fact: os.getuid() => True (line 2)
        fact: os.getgid() => 16 (line 3)
        fact: os.getuid() => True (line 3)
      B: ready: 0 replies
        fact: os.getuid() => 0 (line 2)
        fact: os.getgid() => 16 (line 3)
        fact: os.getuid() => 0 (line 3)

      """
  })
}

test "a fact can say that a call works, or what it raises" with scenarios {
  source = """
    import subprocess
    try:
        serial = subprocess.check_output("get-serial").decode()
    except OSError:
        serial = input("Serial: ")
    if serial.startswith("C02"):
        input("Activation lock off? ")
    try:
        with open("tech.txt") as f:
            tech = f.read()
    except FileNotFoundError:
        tech = input("Initials: ")
    input("Notes: ")
    """
  rows = """
    machine,serial,activation_lock_off,initials,notes,fact: subprocess.check_output('get-serial').decode(),fact: open('tech.txt')
    A,,y,,ok,'C02X',works
    B,,,JK,ok,\"\"\"PF1\"\"\",raises FileNotFoundError
    C,C02Y,y,,ok,raises PermissionError,works
    D,C02Y,y,JK,ok,,works
    E,,,JK,ok,'PF1',
    """
  report = """
    A: ready: 2 replies
    B: ready: 2 replies
    C: ready: 3 replies
    D: stopped after 0 replies: the question on line 5 depends on subprocess.check_output('get-serial') (line 3)
    E: stopped after 0 replies: the question on line 12 depends on open('tech.txt') (line 9)
    3 of 5 machines ready
    """
  options: List<Text> = ["f.read() => 'AB'"]
  expect_report(source, rows, report, options)
}

test "a fact overrides neither a reply nor the script" with scenarios {
  source = """
    import getpass, os, sys
    quick = "-q" in sys.argv
    if input("Boots? ") == "n":
        quick = True
    if not quick:
        input("Battery: ")
    drives = int(input("Drives: "))
    if drives > 0:
        input("Wiped? ")
    if os.environ.get("SIGN"):
        getpass.getpass("PIN: ")
    """
  rows = """
    machine,boots,battery,drives,wiped,fact: os.environ.get('SIGN')
    A,y,80,1,y,None
    B,n,80,0,y,None
    C,y,80,1,y,'yes'
    """
  report = """
    A: ready: 4 replies
    B: ready: 2 replies
    C: stopped after 4 replies: can't follow getpass.getpass('PIN: ') (line 11)
    2 of 3 machines ready
    """
  options: List<Text> = [
    "quick => False",
    "drives > 0 => False",
    "getpass.getpass('PIN: ') => '1234'",
  ]
  expect_report(
    source,
    rows,
    report,
    options,
    "prompt-planner: warning: no route used --fact drives > 0 => False\nprompt-planner: warning: no route used --fact getpass.getpass('PIN: ') => '1234'\n",
  )
}

test "a fact only holds for the first values of its variables, unless it has the values"
    with scenarios {
  source = """
    import os
    def have(path):
        return os.path.exists(path)
    if have("sda"):
        input("Disk wiped? ")
    if have("sda"):
        input("Disk size: ")
    if have("sr0"):
        input("Tray empty? ")
    input("Notes: ")
    """
  rows = """
    machine,disk_wiped,disk_size,tray_empty,notes,fact: os.path.exists(path),fact: os.path.exists('sda'),fact: os.path.exists('sr0')
    A,y,500,y,ok,True,,
    B,,,y,ok,,False,True
    C,y,500,,ok,True,,False
    D,y,500,y,ok,,,True
    """
  report = """
    A: stopped after 2 replies: the question on line 9 depends on os.path.exists(path) (line 3)
    B: ready: 2 replies
    C: ready: 3 replies
    D: stopped after 0 replies: the question on line 5 depends on os.path.exists(path) (line 3)
    2 of 4 machines ready
    """
  expect_report(source, rows, report)
}

test "an unknowable check of the last reply stops the plan until it's stated" with scenarios {
  source = """
    import os, sys
    photo = input("Photo: ")
    if not os.path.exists(photo):
        sys.exit("No such photo")
    """
  rows = """
    machine,photo,fact: os.path.exists(photo)
    A,a.jpg,
    B,b.jpg,True
    C,c.jpg,False
    """
  report = """
    A: stopped after 1 reply: can't follow os.path.exists(photo) (line 3)
    B: ready: 1 reply
    C: rejected: after "c.jpg" for photo, the script fails on line 4 (SystemExit: No such photo)
    1 of 3 machines ready
    """
  expect_report(source, rows, report)
}

test "a fact can be stated of a report in a folder from the command line" with scenarios {
  source = """
    import argparse, glob, pathlib
    parser = argparse.ArgumentParser()
    parser.add_argument("--out", type=pathlib.Path, default="reports")
    args = parser.parse_args()
    serial = input("Serial: ")
    count = len(glob.glob("reports/*"))
    report = args.out / f"\{count}-\{serial}.txt"
    if report.exists():
        input("Overwrite? ")
    report.write_text(input("Notes: "))
    """
  rows = """
    machine,serial,overwrite,notes,fact: report.exists()
    A,S1,y,ok,True
    B,S2,,ok,False
    C,S3,y,ok,
    """
  report = """
    A: ready: 3 replies
    B: ready: 2 replies
    C: stopped after 1 reply: the question on line 9 depends on report.exists() (line 8)
    2 of 3 machines ready
    """
  expect_report(source, rows, report)
}

test "a loop over a stated list goes by round" with scenarios {
  source = """
    import os
    for disk in os.listdir("disks"):
        if input(f"Is \{disk} wiped? ") != "y":
            input("Why not? ")
    input("Notes: ")
    """
  rows = """
    machine,is_wiped,is_wiped#2,why_not#2,notes,fact: os.listdir('disks')
    A,y,n,locked,ok,"['sda', 'sdb']"
    B,,,,ok,[]
    C,y,,,ok,
    D,y,y,,ok,"['sda', 'sdb', 'sdc']"
    """
  report = """
    A: ready: 4 replies
    B: ready: 1 reply
    C: ready: 2 replies
    D: missing: after "y" for is_wiped#2, the script goes round again, with no answer for is_wiped#3 ("Is sdc wiped? ", line 3)
    3 of 4 machines ready
    """
  options: List<Text> = ["os.listdir('disks') => ['sda']"]
  expect_report(source, rows, report, options)
}

test "a counter that picks the prompt's drive from a stated list goes by round" with scenarios {
  source = """
    import glob
    drives = glob.glob("/dev/sd?")
    i = 0
    while i < len(drives):
        if input(f"Wipe \{drives[i]}? ") == "q":
            break
        print("noted")
        i += 1
    input("Notes: ")
    """
  rows = """
    machine,wipe,wipe#2,notes
    A,y,n,ok
    B,q,,ok
    C,y,q,ok
    """
  report = """
    A: ready: 3 replies
    B: ready: 2 replies
    C: ready: 3 replies
    3 of 3 machines ready
    """
  expect_report(source, rows, report, ["glob.glob('/dev/sd?') => ['/dev/sda', '/dev/sdb']"])
}
