fn memory(variables: [(Text, Value)], objects: [Object] = []) -> Memory {
  var result = Memory { max_listed: 9 }
  result.scopes[module_scope] = Scope { parent: none, variables: Map.of_pairs(variables) }
  for at, object in objects { result.objects[at + 1] = Frozen.of(object) }
  result
}

fn Memory.get(self, name: Str) -> Value {
  @resolve(@scope(module_scope).variables.get(name) else panic("it's set"))
}

test "a join keeps what both ways agree on, and blames the condition for the rest" {
  origin = Source { line: 3, text: "os.name" }
  var joined = memory([("same", :text("a")), ("differs", :text("b"))])
  joined.join(memory([("same", :text("a")), ("differs", :text("c")), ("new", :nothing)]), origin)
  expect joined.get("same") == :text("a")
  expect joined.get("differs") == :unknown(Unknown {
    origin,
    is_failure: true,
    options: [:text("b"), :text("c")],
    kind: :text,
  })

  expect joined.scope(module_scope).maybe_unset.keys() == ["new"]
}

test "a list that a variable may or may not be is forgotten, with the lists inside it" {
  lists: List<Object> = [:list([:object(2)]), :list([]), :list([])]
  fixed: List<(Text, Value)> = [("inner", :object(2)), ("other", :object(3))]
  var joined = memory(fixed + [("maybe", :object(1))], lists)
  joined.join(memory(fixed + [("maybe", :nothing)], lists), none)
  expect joined.get("inner") is :unknown(_)
  expect joined.get("other") == :object(3)
}

test "an unknown value remembers the functions that it may hold" {
  var joined = memory([("checks", :object(1))], [:list([:object(1)])])
  joined.join(memory([("checks", :object(1))], [:list([:named("input")])]), none)
  expect joined.get("checks") == :unknown(Unknown { callables: [:named("input")] })
}
