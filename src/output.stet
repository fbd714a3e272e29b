// The output folder. No other module changes a file.
import io
import ./answers { Machine }
import ./route { Answered, Plan }

const tree_file = "questions.txt"
const routes_file = "routes.txt"

fn reply_file(machine: Str) -> Text { "{machine}.replies" }
fn partial_file(machine: Str) -> Text { "{machine}.partial" }

// Adding a line to a text of whole lines adds just that one part, before the empty last one.
proof fn adds_a_line(text: [u8], line: [u8], lines: [[u8]]) {
  require text.parts('\n') == lines + [[]], not line.has('\n')
  require text.size == 0 or text[text.size - 1] == '\n'
  claim (text + line + ['\n']).parts('\n') == lines + [line] + [[]]

  if text.size > 0 {
    start = text[..text.size - 1]
    parts_join(start, '\n', [])
  }
}

fn reply_lines(replies: [Answered]) -> List<u8> {
  // Split into lines, the file is exactly the replies, in order. The last line is ended too.
  claim result.parts('\n') == replies.map(each => each.reply.bytes) + [[]]

  var lines = List<u8>()
  for at, each in replies {
    proof adds_a_line(lines, each.reply, replies[..at].map(earlier => earlier.reply.bytes))
    lines.extend(each.reply)
    lines.push('\n')
  }

  lines
}

pub data WouldOverwrite { input: Path }
pub type Output { folder: Path, lock: io.Lock }

// Removes what an earlier run wrote for these machines. That comes before anything is written, so
// that a run which is cut short leaves no mix of old and new.
pub fn Output.prepare(folder: Path, machines: [Machine], inputs: [Path]) -> Output {
  io.make_folders(folder)
  lock = io.lock("{folder}/")
  var names: List<Text> = [tree_file, routes_file]
  for machine in machines {
    names.extend([reply_file(machine.name), partial_file(machine.name)])
  }

  for name in names {
    for input in inputs {
      if io.is_same_file("{folder}/{name}", input) { fail WouldOverwrite { input } }
    }
  }

  for name in names { io.remove("{folder}/{name}", durable: false) }
  io.sync(folder)
  Output { folder, lock }
}

// Reply files that are left from other batches.
pub fn Output.other_reply_files(self) -> List<Text> {
  io.list_names(@folder).filter(name => name.ends_with(reply_file("")))
}

fn Output.save(self, name: Str, contents: [u8]) { io.save("{@folder}/{name}", contents) }

pub fn Output.save_tree(self, tree: Str) { @save(tree_file, tree) }
pub fn Output.save_routes(self, routes: Str) { @save(routes_file, routes) }

pub fn Output.save_plan(self, plan: Plan) {
  // Nothing is written for a machine with a missing or rejected answer, and any other gets a file.
  claim if plan.ending is :refused(_) { io.save never called }
  claim if succeeds and plan.ending is not :refused(_) { io.save returned _ }
  claim never uses files except [Output.save]

  // It's a reply file only if the plan reaches the end of the script, and it has just the replies.
  claim before Output.save(_, name, contents) {
    name.ends_with(".replies") == (plan.ending is :complete)
      and contents.parts('\n') == plan.replies.map(each => each.reply.bytes) + [[]]
  }

  // It's named after the machine whose answers it has.
  claim before Output.save(_, name, _) {
    name.bytes == plan.machine.name.bytes + ".replies".bytes
      or name.bytes == plan.machine.name.bytes + ".partial".bytes
  }

  match plan.ending {
    :complete => @save(reply_file(plan.machine.name), reply_lines(plan.replies))
    :stopped(_) => @save(partial_file(plan.machine.name), reply_lines(plan.replies))
    :refused(_) => {}
  }
}
