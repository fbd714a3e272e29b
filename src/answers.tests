fn table_of(text: Str) -> Table {
  questions: List<Text> = ["serial", "powers_on", "notes", "size", "grade"]
  read_table(text, questions.map(name => Label { name, prompt: name, numbers: 1 }))
}

test "cells are kept as written, and blank ones are missing" {
  table = table_of("Serial,Powers on? [y/n],notes,size#2\nLT1, y,<Enter>, \n,,,\n")
  expect table.columns.filter_map(column => column.key)
    == [:own("serial"), :own("powers_on"), :own("notes"), :own("size#2")]
  answers = Map<Key, Text>.of_pairs([
    (:own("serial"), "LT1"),
    (:own("powers_on"), " y"),
    (:own("notes"), ""),
  ])
  expect table.machines == [Machine { name: "LT1", answers }]
}

test "a spreadsheet's export is read" {
  table = table_of("\u{feff}machine;size;;\r\nLT1;1,5;;\r\n")
  expect table.machines[0].answers.get(Key.own("size")) == "1,5"
}

test "a name that can't be a file's is refused" {
  name = each("", "..", ".hidden", "a/b", "a\\b", "a\u{1b}b", "x".repeat(241))
  expect table_of("machine,grade\n{name},A\n") fails BadTable { line: 2, .. }
}

test "a table that could be read in two ways is refused" {
  expect table_of("") fails BadTable { line: 1, .. }
  expect table_of("machine,Grade?,grade#1\n") fails BadTable { line: 1, .. }
  expect table_of("machine,Owner,owner\n") fails BadTable { line: 1, .. }
  expect table_of("machine,grade\nLT1,A\nlt1,B\n") fails BadTable { line: 3, .. }
  expect table_of("machine,grade\nLT1,A,B\n") fails BadTable { line: 2, .. }
  expect table_of("machine,grade\nLT1,\"A\n") fails BadTable { line: 2, .. }
}

test "any text is read or refused" (text: Text) {
  table = table_of(text) catch _ { return }
  expect table.machines.all(machine => not machine.name.contains("/"))
}

test "a filled cell wins over the option, and a blank one states nothing" {
  batch = facts.read_options(["f('a') => 0"])
  table = read_table("machine,Fact: f( 'a' ),fact:f('A')\nLT1,1,2\nLT2, ,\n", [], batch)
  expect table.machines[0].facts.map((expression, fact) => (copy expression, fact.outcome))
    == [("f('a')", :gives("1")), ("f('A')", :gives("2"))]
  expect table.machines[1].facts == batch
}

test "a question's prompt isn't taken for a fact" {
  labels = [Label { name: "fact_or_fiction", prompt: "Fact: or fiction? ", numbers: 0 }]
  expect read_table("machine,Fact: or fiction?", labels).columns[1].key
    == Key.own("fact_or_fiction")
}

fn shared_table(text: Str) -> Table {
  read_table(text, [
    Label { name: "size", prompt: "Size: ", numbers: 0 },
    Label { name: "size_2", prompt: "Size: ", numbers: 2 },
  ])
}

test "a prompt has one shared column for each round, beside its questions' own" {
  table = shared_table("machine,size,SIZE,size_2#2,Size:#2,Size:#1#2,Size:#0,SIZE#1#1#2\n")
  expect table.columns[1..].map(column => column.key) == [
    Key.own("size"),
    Key.shared(Shared("Size: ", [])),
    Key.own("size_2#2"),
    Key.shared(Shared("Size: ", [2])),
    Key.shared(Shared("Size: ", [1, 2])),
    none,
    none,
  ]

  twice =
    each("Size:,Size:", "Size:,SIZE#1#1", "Size:#2,Size#2#1", "Size:#2,Size:#02", "Size:#0,SIZE:#0")
  expect shared_table("machine,{twice}\n") fails BadTable { line: 1, .. }
}
