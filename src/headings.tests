import ./questions { Questions }
import ./syntax { Parser }
import ./walk

// The columns that a heading could mean, with a - for a round that can't come up.
fn meant(script: Str, heading: Str) -> Text {
  labels = Questions(walk.map(Parser.parse(script, [], []))).labels()
  meanings(heading.trim(), labels).map(each => each.column() else "-").join(" ")
}

const sizes = "input('Size (GB): ')\ninput('Size (inches): ')"

test "a prompt reaches its own question, though another has the same words" {
  expect meant(sizes, "Size (GB):") == "size"
  expect meant(sizes, " Size (inches): ") == "size_2"
  expect meant(sizes, "size [Inches]") == "size_2"
  expect meant(sizes, "Size") == "size size_2"
}

test "a prompt isn't taken for the number that tells two other questions apart" {
  script = "input('Size: ')\ninput('Size: ')\n"
  expect meant(script + "input('Size 2: ')", each("Size 2:", "size 2")) == "size_2_2"
  expect meant(script, "Size 2:") == ""
  expect meant(script, "Size:") == "size size_2"
  expect meant(script, "size") == "size"
  expect meant(script, each("size_2", "Size_2")) == "size_2"
}

test "a heading may leave out a hint, but not change it" {
  expect meant("input('Powers on? [y/n] ')", "Powers on") == "powers_on"
  expect meant("input('Notes: ')", "Notes (optional)") == "notes"
  expect meant("input('Size (GB): ')", "Size (inches):") == ""
  expect meant("input(f'Size (\{input()}): ')", "Size (inches):") == ""
}

test "a number at a heading's end is a round, unless it's in the prompt" {
  drives = "for _ in range(int(input())): input('Drive size (GB)')"
  expect meant(drives, " Drive size (GB)#2 ") == "drive_size#2"
  expect meant(drives, "drive_size#1") == "drive_size"
  expect meant(drives, each("drive_size#0", "drive_size#1#2")) == "-"
  expect meant("input('Drive #1')\ninput('Drive #2')", "Drive #2") == "drive_2"
  expect meant("input('Serial')", "Serial #") == "serial"
  expect meant("input('Grade')\ninput('Grade 2')", "grade#2") == "-"
}

test "a question with no words of its own goes by the line before it" {
  script = "print('Is it clean?')\ninput('> ')\ninput()"
  expect meant(script, "Is it clean?") == "is_it_clean"
  expect meant(script, "Line_3") == "line_3"
  expect meant(script, each("", "?")) == ""
}

test "a column's own name is a heading for it" (wording: Text, rounds: List<u8>) {
  label = Label { name: names.from_wording(wording), prompt: wording, numbers: rounds.size }
  heading = names.column(label.name, rounds.map(round => Int(round) + 1))
  expect key(heading, [label]) == Key.own(heading)
}

test "a line that only some ways print doesn't name the question after it" {
  otherwise = each("print('Color?')", "pass")
  script = "if input('Boots?') == 'y': print('Size?')\nelse: {otherwise}\ninput('> ')"
  expect meant(script, each("Size?", "Color?")) == ""
  expect meant(script, "line_3") == "line_3"
}

test "a complaint doesn't take the place of the line that names a question" {
  script = "print('Grade?')\nwhile input('> ') not in 'AB': print('Try again:')"
  expect meant(script, "Grade?") == "grade"
}

test "a question that's printed without a line break names its own reply" {
  script = "print('Battery:')\nprint('Is the screen cracked? ', end='')\ninput()"
  expect meant(script, "Is the screen cracked?") == "is_the_screen_cracked"
  expect meant(script, "Battery:") == ""
}

test "a question has the same name whether it's printed or is the prompt" {
  (wording, name) = each(
    ("'Is drive 2 wiped?'", "is_drive_2_wiped"),
    ("f'Is drive \{n} wiped?'", "is_drive_wiped"),
    ("'Is drive ' + n + ' wiped?'", "is_drive_wiped"),
  )

  asking = each(
    "input(<>)",
    "print(<>); input()",
    "print(<>, end=' '); input()",
    "print(<>, flush=True); input()",
    "print('-', <>); input()",
    "print(<>, file=sys.stderr); input()",
    "sys.stdout.write(<>); input()",
    "print(<>); print('Saved:', file=log); input()",
  )

  script = "import sys\nlog = open('log')\nn = input('n')\nprint('Drives:')\n"
    + asking.replace("<>", wording)
  expect meant(script, name) == name
  expect meant(script, "Drives:") == ""
}

test "a printed question is put together as print does it" {
  arguments = each("'Size', 2, '?'", "'Si', 'ze 2:', sep=''", "'Size 2', end=': '")
  expect meant("print({arguments})\ninput()", "Size 2") == "size_2"
}

fn key_in(script: Str, heading: Str) -> Key? {
  key(heading, Questions(walk.map(Parser.parse(script, [], []))).labels())
}

test "only the very same prompts share a column" {
  expect key_in("input('Notes: ')\ninput('Notes: ')", "NOTES") == Key.shared(Shared("Notes: ", []))
  other = each("notes: ", "Notes:", "Notes? ", "Notes (short): ")
  expect key_in("input('Notes: ')\ninput('Notes: ')\ninput('{other}')", "NOTES") fails Ambiguous {
    ..,
  }
}

test "a prompt is shared, though a third question has the same words" {
  script = "{sizes}\ninput('Size (GB): ')"
  expect key_in(script, each("Size (GB):", "size [gb]")) == Key.shared(Shared("Size (GB): ", []))
  expect key_in(script, "Size (inches):") == Key.own("size_2")
  expect key_in(script, "Size") fails Ambiguous { .. }
}

test "a name is only its own question's, even if it's the prompt that they share" {
  script = "input('notes')\ninput('notes')"
  expect key_in(script, "notes") == Key.own("notes")
  expect key_in(script, "Notes_2") == Key.own("notes_2")
  expect key_in(script, "Notes") == Key.shared(Shared("notes", []))
}

test "a number in a shared prompt isn't a round" {
  script = "input('Drive #2')\ninput('Drive #2')"
  expect key_in(script, "Drive #2") == Key.shared(Shared("Drive #2", []))
  expect key_in("{script}\ninput('Drive')", "Drive #2") fails Ambiguous { .. }
}

test "a heading whose number may or may not be a round isn't shared" {
  script = "for _ in range(int(input())): input('Size: ')"
  expect key_in(script, "Size (old#2") fails Ambiguous { .. }
}

test "questions share the line that names them, or a prompt with a part that varies" {
  printed = "print('Clean?')\ninput('> ')\nprint('Wiped?')\ninput('> ')\nprint('Clean?')\ninput()"
  expect key_in(printed, "Clean?") == Key.shared(Shared("Clean?", []))
  expect key_in(printed, ">") is none

  varying = "n = input()\ninput(f'Wipe \{n}? ')\ninput(f'Wipe \{n}? ')"
  expect key_in(varying, "Wipe?") == Key.shared(Shared("Wipe …? ", []))
}
