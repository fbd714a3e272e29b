// Reads the table of answers, which has a row for each machine and a column for each question.
import csv
import unicode
import ./facts { BadFact, Facts }
import ./headings { Key, Label, Shared }
import ./names

// A blank cell is a missing answer, so the empty reply needs a spelling of its own.
pub const enter = "<enter>"

// File systems allow 255 bytes, and a reply file's name has an ending too.
const max_machine_name_bytes = 240

pub data Machine {
  name: Text,
  answers: Map<Key, Text>,  // by column, without the blank cells
  facts: Facts = Facts(),
}

// A column has no key if its heading isn't a question's. It may be a fact's, with an expression.
pub data Column { heading: Text, key: Key?, expression: Text? = none }

pub data Table { columns: List<Column>, machines: List<Machine> }
pub data BadTable { line: Int, problem: Text }

// The machine's name becomes the name of its file.
fn is_file_name(name: Str) -> Bool {
  1 <= name.size <= max_machine_name_bytes
    and not name.starts_with(".")
    and name.char_list().all(c => c is not '/' | '\\' and not c.is_unsafe_to_print())
}

fn next_row(edit reader: csv.Reader) -> Bool {
  reader.next() catch e {
    fail BadTable { line: e.line, problem: "{e.kind.message()}" }
  }
}

// A spreadsheet's export often has columns with no words in their headings.
pub fn Column.is_spare(self) -> Bool { @key is none and names.words(@heading).is_empty() }

fn read_column(heading: Str, labels: [Label], line: Int) -> Column {
  if heading.cut(':') is (word, some(rest))
      and word.trim().equals_no_case_ascii("fact")
      and not headings.is_prompt(heading, labels) {
    return Column { heading, key: none, expression: facts.read_expression(heading, rest) }
  }

  key = headings.key(heading, labels) catch e {
    choices = e.columns.join(" or ")
    fail BadTable { line, problem: "the heading \"{heading}\" could mean {choices}" }
  }

  Column { heading, key }
}

fn read_columns(edit reader: csv.Reader, labels: [Label]) -> List<Column> {
  if not next_row(edit reader) { fail BadTable { line: 1, problem: "there are no headings" } }

  columns = reader.row.map(heading => read_column(heading.trim(), labels, reader.line))
  var seen = Set<Text>(), shared_headings = Map<Shared, Text>()
  for column in columns {
    if column.is_spare() { continue }
    name: Text = match column.key {
      some(:own(own)) => own
      some(:shared(shared)) => {
        if shared_headings.get(shared) is some(earlier) {
          problem = "the headings \"{earlier}\" and \"{column.heading}\" mean the same questions"
          fail BadTable { line: reader.line, problem }
        }

        shared_headings[shared] = column.heading
        continue
      }
      none => column.expression.map(each => "fact: {each}") else unicode.lower(column.heading)
    }

    if seen.has(name) {
      fail BadTable { line: reader.line, problem: "two columns are named {name}" }
    }

    seen.add(name)
  }

  columns
}

// The first column is the machine's name. It's an answer too, if its heading names a question.
fn read_machine(columns: [Column], cells: [Text], line: Int) -> Machine {
  // Each answer is a cell of its own column, as it was written. A blank cell isn't an answer.
  claim if succeeds {
    every key, answer in result.answers {
      any at in 0..cells.size {
        columns[at].key == key
          and not cells[at].is_blank()
          and answer
            == if cells[at].trim().equals_no_case_ascii("<enter>") { "" } else { cells[at] }
      }
    }
  }

  // No answer is lost.
  claim if succeeds {
    every at in 0..cells.size {
      if columns[at].key is some(key) and not cells[at].is_blank() { result.answers.has(key) }
    }
  }

  if cells.size != columns.size {
    fail BadTable { line, problem: "expected {columns.size} cells, but found {cells.size}" }
  }

  name = cells[0].trim()
  if not is_file_name(name) {
    fail BadTable { line, problem: "the machine's name, \"{name}\", can't be a file's name" }
  }

  var answers = Map<Key, Text>()
  for at, cell in cells {
    if cell.is_blank() { continue }
    key = columns[at].key else continue
    answers[key] = if cell.trim().equals_no_case_ascii(enter) { "" } else { cell }
  }

  Machine { name, answers }
}

// A blank cell states nothing.
fn read_own_facts(columns: [Column], cells: [Text]) -> Facts {
  var own = Facts()
  for at, column in columns {
    expression = column.expression else continue
    if not cells[at].is_blank() { own[expression] = facts.read_fact(column.heading, cells[at]) }
  }

  own
}

fn read_rows(edit reader: csv.Reader, labels: [Label], batch: Facts) -> Table {
  columns = read_columns(edit reader, labels)
  var machines = List<Machine>(), seen = Set<Text>()
  while next_row(edit reader) {
    if reader.row.all(cell => cell.is_blank()) { continue }
    var machine = read_machine(columns, reader.row, reader.line)
    machine.facts = facts.for_machine(batch, read_own_facts(columns, reader.row))

    // Some file systems would give LT1 and lt1 the same file.
    key = unicode.name_key(machine.name)
    if seen.has(key) {
      fail BadTable { line: reader.line, problem: "{machine.name} is in the table twice" }
    }

    seen.add(key)
    machines.push(machine)
  }

  Table { columns, machines }
}

// `batch` has the facts that are stated for every machine.
pub fn read_table(text: Str, labels: [Label], batch: Facts = Facts()) -> Table {
  var reader = csv.reader(text, csv.guess_separator(text))
  read_rows(edit reader, labels, batch) catch BadFact(e) {
    fail BadTable { line: reader.line, problem: "{e.name}: {e.problem}" }
  }
}
