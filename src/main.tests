// These tests run the real main on a simulated machine, and are about the command and its folder.
// Those in main_*.tests do the same for one subject each, by the helpers here.
import server/scenarios { CommandResult, check_concurrent, read_file, run_command, write_file }

const script = """
  import os
  if input('Powers on? ') == 'y':
      if input('Grade: ') not in ('A', 'B'): exit('Bad grade')
  elif os.path.exists('/dev/sda'): input('Wipe it? ')
  input('Notes: ')
  """

const batch = """
  machine,notes,grade,powers_on
  LT1,<enter>,A,y
  LT2,dented,,y
  LT3,dented,Z,y
  LT4,dented,,n
  """

pub fn with_tool(scene: fn()) {
  files: List<(Str, [u8])> = [
    ("grade.py", script),
    ("batch.csv", batch),
    ("good.csv", "machine,notes,grade,powers_on\nLT2,ok,B,y\nLT4,ok,A,y"),
  ]

  scenarios.run(main, autostart: false, files: files, scene)
}

// Runs `plan s.py a.csv out`, with an option for each of the facts.
pub fn plan_with(options: [Text], flags: Str = "") -> CommandResult {
  run_command("plan {flags}{options.map(option => "--fact \"{option}\" ").join("")}s.py a.csv out")
}

// Plans a batch. Just the machines that are ready must get a reply file.
pub fn expect_report(
  source: Str,
  rows: Str,
  report: Str,
  options: [Text] = [],
  stderr: Str = "",
  silent: Str? = none,
) {
  flags: Text = if silent is some(name) { "--silent {name} " } else { "" }
  all_ready = report.lines().all(line => not line.contains(":") or line.contains(": ready"))
  with_tool(() => {
    write_file("s.py", source)
    write_file("a.csv", rows)
    expect plan_with(options, flags)
      == CommandResult { exit_code: if all_ready { 0 } else { 1 }, stdout: "{report}\n", stderr }
    expect read_file("out/questions.txt") == run_command("tree {flags}s.py").stdout
    for line in report.lines() {
      (machine, some(status)) = line.cut(':') else continue
      expect (read_file("out/{machine}.replies") is not none) == status.starts_with(" ready")
    }
  })
}

test "the tree is printed" with scenarios {
  with_tool(() => expect run_command("tree grade.py").stdout.starts_with("? powers_on  "))
}

test "a script that can't be read is reported" with scenarios {
  with_tool(() => {
    expect run_command("tree x.py")
      == CommandResult { exit_code: 2, stderr: "prompt-planner: x.py: no such file or folder\n" }
    write_file("bad.py", "x = 1\nx = = 2\n")
    expect run_command("tree bad.py")
      == CommandResult { exit_code: 2, stderr: "prompt-planner: bad.py:2: invalid syntax\n" }
  })
}

test "a batch gets its reply files, its tree and its routes" with scenarios {
  report = """
    LT1: ready: 3 replies
    LT2: missing: no answer for grade ("Grade: ", line 3)
    LT3: rejected: after "Z" for grade, the script fails on line 3 (SystemExit: Bad grade)
    LT4: stopped after 1 reply: the question on line 4 depends on os.path.exists('/dev/sda') (line 4)
    1 of 4 machines ready

    """
  with_tool(() => {
    expect run_command("plan grade.py batch.csv out")
      == CommandResult { exit_code: 1, stdout: report }
    expect read_file("out/LT1.replies") == "y\nA\n\n"
    expect read_file("out/LT4.partial") == "n\n"
    for name in ["LT1.partial", "LT2.replies", "LT2.partial", "LT3.replies", "LT4.replies"] {
      expect read_file("out/{name}") is none
    }

    expect read_file("out/questions.txt") == run_command("tree grade.py").stdout
    expect (try read_file("out/routes.txt")).contains(`  grade ("Grade: ", line 3): "A"`)
  })
}

test "a machine doesn't keep a file from an earlier run" with scenarios {
  with_tool(() => {
    expect run_command("plan grade.py good.csv out").exit_code == 0
    expect read_file("out/LT2.replies") == "y\nB\nok\n"
    expect run_command("plan grade.py batch.csv out").exit_code == 1
    expect read_file("out/LT2.replies") is none and read_file("out/LT4.replies") is none

    expect run_command("plan grade.py good.csv out").stderr
      == "prompt-planner: warning: the folder has 1 reply file from another batch, such as LT1.replies\n"
    expect read_file("out/LT4.partial") is none and read_file("out/LT1.replies") is not none
  })
}

test "whatever fails, old reply files are gone before a new one is there" with scenarios {
  with_tool(() => {
    expect run_command("plan grade.py good.csv out").exit_code == 0
    exit_code = simulate(() => run_command("plan grade.py batch.csv out").exit_code)

    new_file = read_file("out/LT1.replies")
    expect new_file is none or new_file == "y\nA\n\n"
    if exit_code == 1 { expect new_file is not none }
    if new_file is not none {
      expect ["LT2", "LT3", "LT4"].all(name => read_file("out/{name}.replies") is none)
    }

    expect exit_code != 0 and read_file("grade.py") == script and read_file("batch.csv") == batch
  })
}

test "two batches at once act as if one ran after the other" with scenarios {
  with_tool(() => check_concurrent("plan grade.py good.csv out", "plan grade.py batch.csv out"))
}

test "neither input is overwritten, whichever output has its name" with scenarios {
  name = each("questions.txt", "routes.txt", "LT1.replies", "LT2.replies", "LT4.partial")
  (contents, command) = each((script, "plan {name} batch.csv ."), (batch, "plan grade.py {name} ."))
  with_tool(() => {
    write_file(name, contents)
    stderr = "prompt-planner: {name} would be overwritten by the output\n"
    expect run_command(command) == CommandResult { exit_code: 2, stderr }
    expect read_file(name) == contents
  })
}

test "a table that's refused leaves an earlier run's files" with scenarios {
  with_tool(() => {
    expect run_command("plan grade.py good.csv out").exit_code == 0
    write_file("twice.csv", "machine,grade,Grade:\nLT2,A,B\n")
    expect run_command("plan grade.py twice.csv out").exit_code == 2
    expect read_file("out/LT2.replies") == "y\nB\nok\n"
  })
}

test "a bad table, or an input among the outputs, changes nothing" with scenarios {
  with_tool(() => {
    write_file("routes.txt", batch)
    expect run_command("plan grade.py routes.txt .").exit_code == 2
    expect read_file("routes.txt") == batch and read_file("LT1.replies") is none

    write_file("twice.csv", "machine\nLT1\nLT1\n")
    expect run_command("plan grade.py twice.csv out").stderr
      == "prompt-planner: twice.csv:3: LT1 is in the table twice\n"
  })
}

test "a script for Python 2 is refused at its line" with scenarios {
  with_tool(() => {
    write_file("s.py", "grade = raw_input(\"Grade: \")\nprint \"Grade\", grade\n")
    result = run_command("tree s.py")
    expect result.exit_code == 2 and result.stdout == "" and result.stderr.contains("s.py:2")
  })
}

test "two machines can't have names that only differ in case" with scenarios {
  with_tool(() => {
    write_file("s.py", "input(\"Grade: \")\n")
    write_file("a.csv", "machine,grade\nLT1,A\nlt1,B\n")
    stderr = "prompt-planner: a.csv:3: lt1 is in the table twice\n"
    expect plan_with([]) == CommandResult { exit_code: 2, stderr }
  })
}
