// Reads the table of answers, which has a row for each machine and a column for each question.
import csv
import unicode
import ./names

// A blank cell is a missing answer, so the empty reply needs a spelling of its own.
pub const enter = "<enter>"

// File systems allow 255 bytes, and a reply file's name has an ending too.
const max_machine_name_bytes = 240

pub data Machine {
  name: Text,
  answers: Map<Text, Text>,  // by column, without the blank cells
}

pub data Table { columns: List<Text>, machines: List<Machine> }
pub data BadTable { line: Int, problem: Text }

// The machine's name becomes the name of its file.
fn is_file_name(name: Str) -> Bool {
  1 <= name.size <= max_machine_name_bytes
    and not name.starts_with(".")
    and name.char_list().all(c => c is not '/' | '\\' and not c.is_unsafe_to_print())
}

fn next_row(edit reader: csv.Reader) -> Bool {
  reader.next() catch e {
    fail BadTable { line: e.line, problem: "{e.kind.message()}" }
  }
}

fn read_columns(edit reader: csv.Reader) -> List<Text> {
  if not next_row(edit reader) { fail BadTable { line: 1, problem: "there are no headings" } }

  columns = reader.row.map(heading => names.from_heading(heading))
  var seen = Set<Text>()
  for column in columns {
    if seen.has(column) and not column.is_empty() {
      fail BadTable { line: reader.line, problem: "two columns are named {column}" }
    }

    seen.add(column)
  }

  columns
}

// The first column is the machine's name. It's an answer too, if its heading names a question.
fn read_machine(columns: [Text], cells: [Text], line: Int) -> Machine {
  if cells.size != columns.size {
    fail BadTable { line, problem: "expected {columns.size} cells, but found {cells.size}" }
  }

  name = cells[0].trim()
  if not is_file_name(name) {
    fail BadTable { line, problem: "the machine's name, \"{name}\", can't be a file's name" }
  }

  var answers = Map<Text, Text>()
  for at, cell in cells {
    if cell.is_blank() { continue }
    answers[columns[at]] = if cell.trim().equals_no_case_ascii(enter) { "" } else { cell }
  }

  Machine { name, answers }
}

pub fn read_table(text: Str) -> Table {
  var reader = csv.reader(text, csv.guess_separator(text))
  columns = read_columns(edit reader)
  var machines = List<Machine>(), seen = Set<Text>()
  while next_row(edit reader) {
    if reader.row.all(cell => cell.is_blank()) { continue }
    machine = read_machine(columns, reader.row, reader.line)

    // Some file systems would give LT1 and lt1 the same file.
    key = unicode.name_key(machine.name)
    if seen.has(key) {
      fail BadTable { line: reader.line, problem: "{machine.name} is in the table twice" }
    }

    seen.add(key)
    machines.push(machine)
  }

  Table { columns, machines }
}
