test "a condition keeps its line and its text" {
  script = Parser.parse("\nif a=='y' : pass", [], [])
  source = Source { line: 2, text: "a == 'y'" }
  expect script.nodes.any(node => node is :branch(branch) and branch.source == source)
}

test "a script is read in the encoding that it declares" {
  script = Parser.parse(concat(["# coding: latin-1\n'", [0xa3], "'"]), [], [])
  expect script.nodes.has(:constant(:text("£")))
}

test "what Python 3 wouldn't run is refused" {
  expect Parser.parse("x = 1\nprint 'old'", [], []) fails BadScript { line: some(2), .. }
  expect Parser.parse("break", [], []) fails BadScript { line: some(1), .. }
  expect Parser.parse("x = 1\0", [], []) fails BadScript { .. }
}

fn can_follow(source: Str, silent_modules: [Text] = []) -> Bool {
  Parser.parse(source, silent_modules, []).nodes.all(node => node is not :unfollowable(_))
}

test "a module from outside the standard library can't be followed, unless it's said to be silent" {
  expect not can_follow("import psutil")
  expect can_follow("import psutil", ["psutil"])
  expect can_follow("import os.path")
}

test "a long chain of conditions is read, up to a point" {
  expect can_follow("if a: pass\n" + "elif a: pass\n".repeat(each(10, 100, 300)))
  expect can_follow("if a: pass\n" + "elif a: pass\n".repeat(5000)) fails BadScript { .. }
}

test "any bytes are read or refused" (source: List<u8>) {
  _ = Parser.parse(source, [], []) catch _ { return }
}
