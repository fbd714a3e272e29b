// Whole batches, for scripts that may fail on a reply.
import server/scenarios
import ./main { expect_report }

test "a check in a constructor or a method rejects an answer" with scenarios {
  source = """
    class Laptop:
        def __init__(self, serial):
            if not serial.startswith("LT"):
                raise ValueError("bad serial")
            self.serial = serial
        def set_ram(self, text):
            self.ram = int(text)
        def show(self, notes):
            print(self.serial, self.ram, notes)
    laptop = Laptop(input("Serial: "))
    laptop.set_ram(input("RAM: "))
    laptop.show(input("Notes: "))
    """
  rows = """
    machine,serial,ram,notes
    A,LT1,8,ok
    B,LT2,eight,ok
    C,3,8,ok
    """
  report = """
    A: ready: 3 replies
    B: rejected: after "eight" for ram, the script fails on line 7 (ValueError: invalid literal for int() with base 10: 'eight')
    C: rejected: after "3" for serial, the script fails on line 4 (ValueError: bad serial)
    1 of 3 machines ready
    """
  expect_report(source, rows, report)
}

test "a lookup in an enum, or parser.error, rejects an answer" with scenarios {
  source = """
    import argparse
    from enum import Enum
    class Grade(Enum):
        GOOD = "A"
        FAIR = "B"
    parser = argparse.ArgumentParser()
    case = Grade(input("Case grade: "))
    screen = Grade[input("Screen grade: ")]
    if input("Wiped? ") not in ("y", "n"):
        parser.error("answer y or n")
    input("Notes: ")
    """
  rows = """
    machine,case_grade,screen_grade,wiped,notes
    A,A,FAIR,y,ok
    B,GOOD,FAIR,y,ok
    C,B,B,y,ok
    D,B,GOOD,maybe,ok
    """
  report = """
    A: ready: 4 replies
    B: rejected: after "GOOD" for case_grade, the script fails on line 7 (ValueError: 'GOOD' is not a valid Grade)
    C: rejected: after "B" for screen_grade, the script fails on line 8 (KeyError: 'B')
    D: rejected: after "maybe" for wiped, the script fails on line 10 (SystemExit: 2)
    1 of 4 machines ready
    """
  expect_report(source, rows, report)
}

test "a reply is still checked after a sort, a named tuple or a dict with defaults" with scenarios {
  source = """
    from collections import defaultdict, namedtuple
    Drive = namedtuple("Drive", "name size")
    drives = [Drive(input("Name: "), input("Size: "))]
    drives.sort(key=lambda drive: drive.name)
    total = sum(int(drive.size) for drive in drives)
    laptop = defaultdict(str)
    laptop["ram"] = input("RAM: ")
    ram = int(laptop["ram"])
    input("Notes: ")
    """
  rows = """
    machine,name,size,ram,notes
    A,sda,500,8,ok
    B,sda,5OO,8,ok
    C,sda,500,8G,ok
    """
  report = """
    A: ready: 4 replies
    B: rejected: after "5OO" for size, the script fails on line 5 (ValueError: invalid literal for int() with base 10: '5OO')
    C: rejected: after "8G" for ram, the script fails on line 8 (ValueError: invalid literal for int() with base 10: '8G')
    1 of 3 machines ready
    """
  expect_report(source, rows, report)
}

test "a report may be named after a reply and the day" with scenarios {
  source = """
    from datetime import date
    from pathlib import Path
    serial = input("Serial: ")
    ram = int(input("RAM: "))
    report = Path("reports") / f"\{serial}-\{date.today()}.txt"
    report.write_text(input("Notes: "))
    """
  rows = """
    machine,serial,ram,notes
    A,S1,8,ok
    B,S2,8G,ok
    C,S3,16,
    """
  report = """
    A: ready: 3 replies
    B: rejected: after "8G" for ram, the script fails on line 4 (ValueError: invalid literal for int() with base 10: '8G')
    C: missing: no answer for notes ("Notes: ", line 6)
    1 of 3 machines ready
    """
  expect_report(source, rows, report)
}

test "a name that has been through a library may be joined to a folder" with scenarios {
  source = """
    import dataclasses, json, time
    from pathlib import Path
    from urllib.parse import quote
    @dataclasses.dataclass
    class Laptop:
        serial: str
        make: str
        def save(self, folder):
            record = dataclasses.asdict(self)
            folder /= quote(self.make)
            (folder / record["serial"]).write_text(json.dumps(record))
            (folder / (self.serial + time.strftime("-%H%M.log"))).touch()
    Laptop(input("Serial: "), input("Make: ")).save(Path.home() / "graded")
    input("Notes: ")
    """
  rows = """
    machine,serial,make,notes
    A,S1,Dell,ok
    """
  report = """
    A: ready: 3 replies
    1 of 1 machine ready
    """
  expect_report(source, rows, report)
}

test "a division by a lost reply stops the plan, and a join before it doesn't" with scenarios {
  source = """
    import copy, time
    from pathlib import Path
    laptop = copy.deepcopy(\{"serial": "", "cells": 0})
    laptop["serial"] = input("Serial: ")
    report = Path("reports") / f"\{laptop['serial']}-\{time.strftime('%F')}.txt"
    laptop["cells"] = int(input("Cells: "))
    report.write_text(str(48 / laptop["cells"]))
    input("Notes: ")
    """
  rows = """
    machine,serial,cells,notes
    A,S1,0,ok
    """
  report = """
    A: stopped after 2 replies: can't follow 48 / laptop['cells'] (line 7)
    0 of 1 machine ready
    """
  expect_report(source, rows, report)
}

test "printing the first or last part of a split text stops nothing" with scenarios {
  source = """
    import datetime, os
    due = datetime.datetime.now() + datetime.timedelta(days=int(input("Warranty days: ")))
    print("Until", str(due).split(".")[0])
    print("Type", os.path.basename(input("Photo: ")).rsplit(".", 1)[-1])
    input("Notes: ")
    """
  rows = """
    machine,warranty_days,photo,notes
    A,90,lid.jpg,ok
    B,3 months,lid.jpg,ok
    """
  report = """
    A: ready: 3 replies
    B: rejected: after "3 months" for warranty_days, the script fails on line 2 (ValueError: invalid literal for int() with base 10: '3 months')
    1 of 2 machines ready
    """
  expect_report(source, rows, report)
}

test "any other part of a lost reply stops the plan, as does converting one" with scenarios {
  source = """
    import copy
    laptop = copy.deepcopy(\{"ram": ""})
    laptop["ram"] = input("RAM: ")
    show = input("Show: ")
    if show == "unit":
        print(laptop["ram"].split(" ")[1])
    elif show == "word":
        print(laptop["ram"].split()[0])
    elif show == "number":
        print(int(laptop["ram"].split(" ")[0]))
    else:
        print(laptop["ram"].split(" ")[0])
    input("Notes: ")
    """
  rows = """
    machine,ram,show,notes
    A,8GB,unit,ok
    B,<enter>,word,ok
    C,8GB,number,ok
    D,8GB,first,ok
    """
  report = """
    A: stopped after 2 replies: can't follow laptop['ram'].split(' ')[1] (line 6)
    B: stopped after 2 replies: can't follow laptop['ram'].split()[0] (line 8)
    C: stopped after 2 replies: can't follow int(laptop['ram'].split(' ')[0]) (line 10)
    D: ready: 3 replies
    1 of 4 machines ready
    """
  expect_report(source, rows, report)
}
