import cli
import io
import system
import ./questions { Questions }
import ./syntax { Parser, Script }
import ./tree
import ./walk

// Works out the replies to an interactive Python script, without running it.
data Options {
  silent_modules: List<Text>,  // assume that this imported module asks no questions
  command: Command,
}

type Command =
  | tree(script: cli.File)  // print the script's questions, and the conditions that lead to them

Options is cli.Cli { silent_modules as "--silent MODULE", command as "COMMAND" }

type BadInput { path: Path, line: Int?, problem: Text }

fn read_script(path: Path, silent_modules: [Text]) -> Script {
  Parser.parse(io.read(path), silent_modules) catch syntax.BadScript(e) {
    fail BadInput { path, line: e.line, problem: e.problem }
  }
}

fn run(options: Options) -> u8 {
  :tree(file) = options.command
  entries = walk.map(read_script(file.path(), options.silent_modules))
  io.write_stdout(tree.draw(entries, Questions(entries)))
  0
}

fn main() -> u8 {
  options = cli.read<Options>("prompt-planner") catch e { return cli.report(e) }
  run(options) catch failure {
    message = match failure {
      BadInput(e) => "{e.path}{e.line.map(line => ":{line}") else ""}: {e.problem}"
      io.Error(e) => "{e.unquoted()}"
    }

    io.report(2, "prompt-planner: {system.unquoted_line(message)}")
  }
}
