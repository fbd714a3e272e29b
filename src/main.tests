// These tests run the real main on a simulated machine.
import server/scenarios { CommandResult, run_command, write_file }

const script = """
  if input('Powers on? ') == 'y':
      if input('Grade: ') not in ('A', 'B'): exit('Bad grade')
  """

fn with_tool(scene: fn()) {
  scenarios.run(main, autostart: false, files: [("grade.py", script)], scene)
}

test "the tree is printed" with scenarios {
  with_tool(() => expect run_command("tree grade.py").stdout.starts_with("? powers_on  "))
}

test "a script that can't be read is reported" with scenarios {
  with_tool(() => {
    expect run_command("tree x.py")
      == CommandResult { exit_code: 2, stderr: "prompt-planner: x.py: no such file or folder\n" }
    write_file("bad.py", "x = 1\nx = = 2\n")
    expect run_command("tree bad.py")
      == CommandResult { exit_code: 2, stderr: "prompt-planner: bad.py:2: invalid syntax\n" }
  })
}
