fn outcome_of(value: Str) -> Outcome { read_options(["x => {value}"])["x"].outcome }

test "an expression is the same whatever its spacing and quotes" {
  spelling = each(`f('a', b=1)`, ` f ( "a" ,b = 1 ) `, `f(u'''a''', b=1,)`, `(f("a", b=1))`)
  expect read_options(["{spelling}=>1"]).keys() == ["f('a', b=1)"]
}

test "an arrow inside quotes doesn't split a fact" {
  expect read_options([`f("=>") => "a => b"`])["f('=>')"].outcome == :gives("'a => b'")
}

test "a value is a literal" {
  value = each("0", "-1.5", "'no'", `b'\xff'`, "None", "[1, ('a',)]", "\{'a': [True]}", "()")
  expect outcome_of(value) == :gives(value)
}

test "a lone True or False may be in any case" {
  expect outcome_of(each("TRUE", "true", " tRuE ")) == :gives("True")
  expect outcome_of(each("FALSE", "false")) == :gives("False")
}

test "a call works, or raises a built-in error" {
  expect outcome_of("works") == :works
  expect outcome_of("raises  IOError") == :raises(["OSError", "Exception", "BaseException"])
}

test "any other value is refused" {
  value = each(
    "no",
    "",
    "none",
    "[true]",
    "1 + 1",
    "007",
    "\{1}",
    "set()",
    "...",
    "\{[]: 1}",
    "f'a'",
    "'a",
    "open('f', 'w')",
    "raises",
    "raises print",
    "raises subprocess.CalledProcessError",
    "raises OSError()",
    "works 1",
    "[".repeat(1000),
  )

  expect outcome_of(value) fails BadFact { .. }
}

test "an option that isn't one expression and one value is refused" {
  option = each("x", "x = 1", "=> 1", "x y => 1", "x = 2 => 1", "import os => works", "x => 1 => 2")
  expect read_options([option]) fails BadFact { .. }
  expect read_options(["f('a') => 1", `f( "a" ) => 1`]) fails BadFact { .. }
}

test "any option is read or refused" (text: Text) {
  facts = read_options([each("{text} => 1", "x => {text}", "x => '{text}'")]) catch _ { return }
  expect facts.size == 1
}
