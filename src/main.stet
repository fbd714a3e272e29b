import cli
import io
import system
import ./answers { Table }
import ./facts { BadFact, Facts }
import ./output { Output, WouldOverwrite }
import ./questions { Questions }
import ./report
import ./syntax { Parser, Script }
import ./tree
import ./walk

// Works out the replies to an interactive Python script, without running it.
data Options {
  silent_modules: List<Text>,  // assume that this imported module asks no questions
  facts: List<Text>,           // state "EXPRESSION => VALUE" for every machine
  command: Command,
}

type Command =
  | tree(script: cli.File)  // print the script's questions, and the conditions that lead to them
  | plan(script: cli.File, answers: cli.File, folder: cli.File)  // write each machine's replies

Options is cli.Cli {
  silent_modules as "--silent MODULE", facts as "--fact FACT", command as "COMMAND"
}

type BadInput { path: Path, line: Int?, problem: Text }

fn parse_script(path: Path, source: [u8], options: Options, expressions: [Text] = []) -> Script {
  Parser.parse(source, options.silent_modules, expressions) catch syntax.BadScript(e) {
    fail BadInput { path, line: e.line, problem: e.problem }
  }
}

fn read_table(path: Path, questions: Questions, batch: Facts) -> Table {
  answers.read_table(io.read_text(path), questions.labels(), batch) catch answers.BadTable(e) {
    fail BadInput { path, line: e.line, problem: e.problem }
  }
}

fn warn(message: Str) { io.print_error("prompt-planner: warning: {message}") }

fn print_tree(script: Script) -> u8 {
  entries = walk.map(script)
  io.write_stdout(tree.draw(entries, Questions(entries)))
  0
}

// `used` has the names of the options and the columns that some route used.
fn warn_of_unused_facts(stated: [Facts], used: Set<Text>) {
  for name in Set.of(stated.flat_map(each => each.map((_, fact) => fact.name))) {
    if not used.has(name) { warn("no route used {name}") }
  }
}

// Returns 1 if any machine is left without a reply file.
fn plan_batch(
  script: Script,
  questions: Questions,
  table: Table,
  batch: Facts,
  folder: Output,
) -> u8 {
  for column in table.columns[1..] {
    if column.key is not none or column.expression is not none or column.is_spare() { continue }
    warn("the column {column.heading} isn't a question of the script's")
  }

  others = folder.other_reply_files()
  if others.first() is some(name) {
    warn(
      "the folder has {others.size.with_noun("reply file", "reply files")} from another batch, such as {name}"
    )
  }

  var summaries = "", routes = "", ready = 0, used = Set<Text>()
  for machine in table.machines {
    plan = walk.plan(script, questions, machine)
    folder.save_plan(plan)
    if plan.ending is :complete { ready += 1 }
    used.extend(plan.facts.map(each => machine.facts[each.expression].name))
    summaries.add("{report.summary(plan)}\n")
    routes.add(report.route(plan))
  }

  // Printing comes last, so that a closed pipe can't cut the batch short.
  folder.save_routes(routes)
  warn_of_unused_facts([batch] + table.machines.map(machine => machine.facts), used)
  total = table.machines.size
  io.write_stdout(
    "{summaries}{ready.with_commas()} of {total.with_noun("machine", "machines")} ready\n"
  )
  if ready == total { 0 } else { 1 }
}

fn run(options: Options) -> u8 {
  batch = facts.read_options(options.facts)
  match options.command {
    :tree(script_file) =>
      print_tree(parse_script(script_file.path(), io.read(script_file.path()), options))
    :plan(script_file, table_file, folder) => {
      // The map is made without the facts, so that they can't change the tree or a column.
      source = io.read(script_file.path())
      var script = parse_script(script_file.path(), source, options)
      entries = walk.map(script)
      questions = Questions(entries)
      table = read_table(table_file.path(), questions, batch)
      expressions = Set.of(table.machines.flat_map(machine => machine.facts.keys())).keys()
      if not expressions.is_empty() {
        script = parse_script(script_file.path(), source, options, expressions)
      }

      inputs: List<Path> = [script_file.path(), table_file.path()]
      prepared = Output.prepare(folder.path(), table.machines, inputs)
      prepared.save_tree(tree.draw(entries, questions))
      plan_batch(script, questions, table, batch, prepared)
    }
  }
}

fn main() -> u8 {
  options = cli.read<Options>("prompt-planner") catch e { return cli.report(e) }
  run(options) catch failure {
    message = match failure {
      BadInput(e) => "{e.path}{e.line.map(line => ":{line}") else ""}: {e.problem}"
      BadFact(e) => "{e.name}: {e.problem}"
      WouldOverwrite(e) => "{e.input} would be overwritten by the output"
      io.Error(e) => "{e.unquoted()}"
    }

    io.report(2, "prompt-planner: {system.unquoted_line(message)}")
  }
}
