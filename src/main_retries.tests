// Whole batches, for scripts with a loop that asks again.
import server/scenarios
import ./main { expect_report }

test "choosing how to clear the screen doesn't hide a refused reply" with scenarios {
  source = """
    import os, platform
    def clear():
        if platform.system() == "Windows":
            os.system("cls")
        else:
            os.system("clear")
    drives = []
    while True:
        clear()
        size = input("Size (GB): ")
        if not size.isdigit():
            print("Size must be a number")
            continue
        drives.append(size)
        if input("Another drive? ") != "y":
            break
    print(drives)
    """
  rows = """
    machine,size,another_drive,size#2,another_drive#2
    A,500,y,250,n
    B,5OO,y,250,n
    """
  report = """
    A: ready: 4 replies
    B: rejected: after "5OO" for size, the script asks again on line 10
    1 of 2 machines ready
    """
  expect_report(source, rows, report)
}

test "a complaint that a library wraps and translates is still one" with scenarios {
  source = """
    import textwrap
    from gettext import gettext as _
    drives = []
    while True:
        size = input("Size: ")
        if not size.isdigit():
            print(textwrap.fill(_("Size must be a number")))
            continue
        drives.append(size)
        if input("Another? ") != "y":
            break
    print(drives)
    """
  rows = """
    machine,size,another,size#2,another#2
    A,500,y,250,n
    B,5OO,y,250,n
    C,500,y,25O,n
    """
  report = """
    A: ready: 4 replies
    B: rejected: after "5OO" for size, the script asks again on line 5
    C: rejected: after "25O" for size#2, the script asks again on line 5
    1 of 3 machines ready
    """
  expect_report(source, rows, report)
}

test "a complaint that a silent module colours is still one" with scenarios {
  source = """
    from termcolor import colored
    drives = []
    while True:
        size = input("Size: ")
        if not size.isdigit():
            complaint = colored(f"\{size} isn't a number", "red")
            print(complaint)
            continue
        drives.append(size)
        if input("Another? ") != "y":
            break
    print(drives)
    """
  rows = """
    machine,size,another,size#2,another#2
    A,500,y,250,n
    B,5OO,y,250,n
    C,500,y,25O,n
    """
  report = """
    A: ready: 4 replies
    B: rejected: after "5OO" for size, the script asks again on line 4
    C: rejected: after "25O" for size#2, the script asks again on line 4
    1 of 3 machines ready
    """
  expect_report(source, rows, report, silent: "termcolor")
}

test "a menu item that lets a later one leave isn't rejected" with scenarios {
  source = """
    wiped = False
    while True:
        choice = input("Choice: ")
        if choice == "1":
            wiped = True
            print("Marked as wiped")
        elif choice == "2":
            if wiped:
                break
            print("Wipe it first")
        else:
            print("No such choice")
    """
  rows = """
    machine,choice,choice#2,choice#3
    A,1,2,
    B,2,1,2
    C,1,9,2
    """
  report = """
    A: ready: 2 replies
    B: rejected: after "2" for choice, the script asks again on line 3
    C: rejected: after "9" for choice#2, the script asks again on line 3
    1 of 3 machines ready
    """
  expect_report(source, rows, report)
}

test "a round that asks several questions and starts over is rejected" with scenarios {
  source = """
    drives = []
    while True:
        size = input("Size (GB): ")
        kind = input("Kind: ")
        if not size.isdigit():
            print("Size must be a number")
            continue
        drives.append((int(size), kind))
        if input("Another drive? ") != "y":
            break
        print("Next drive")
    print(drives)
    """
  rows = """
    machine,size,kind,another_drive,size#2,kind#2,another_drive#2
    A,500,ssd,y,250,hdd,n
    B,5OO,ssd,y,250,hdd,n
    C,500,ssd,y,25O,hdd,n
    """
  report = """
    A: ready: 6 replies
    B: rejected: after "ssd" for kind, the script asks again on line 3
    C: rejected: after "hdd" for kind#2, the script asks again on line 3
    1 of 3 machines ready
    """
  expect_report(source, rows, report)
}

test "a round that fills in a dict and drops it is rejected" with scenarios {
  source = """
    drives = []
    while True:
        drive = \{}
        drive["size"] = input("Size: ")
        drive["kind"] = input("Kind: ")
        if not drive["size"].isdigit():
            print("Size must be a number")
            continue
        drives.append(drive)
        if input("Another? ") != "y":
            break
    print(drives)
    """
  rows = """
    machine,size,kind,another,size#2,kind#2,another#2
    A,500,ssd,y,250,hdd,n
    B,5OO,ssd,y,250,hdd,n
    """
  report = """
    A: ready: 6 replies
    B: rejected: after "ssd" for kind, the script asks again on line 4
    1 of 2 machines ready
    """
  expect_report(source, rows, report)
}
