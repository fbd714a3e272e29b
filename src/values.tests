fn compute(action: Action, operands: [Value], objects: [Object] = []) -> Computed {
  var by_id = Map<Int, Object>()
  for id, object in objects { by_id[id] = object }
  Python.compute(Operation { action, operands: copy operands }, by_id, objects.size)
}

fn gives(take value: Value) -> Computed { :known(value, Map()) }
fn unknown() -> Value { :unknown(Unknown {}) }

test "text and numbers behave as in Python" {
  expect compute(:method("upper"), [:text("straße")]) == gives(:text("STRASSE"))
  expect compute(:call, [:named("int"), :text(" 1_0 ")]) == gives(:integer("10"))
  expect compute(:operator("floordiv"), [:integer("-7"), :integer("2")]) == gives(:integer("-4"))
  expect compute(:call, [:named("int"), :text("ten")]) is :raised(raised)
    and raised.classes == ["ValueError", "Exception", "BaseException"]
}

test "a match is made again when it's used" {
  :known(found, _) =
    compute(:call, [:named("re.match"), :text("LT(.+)"), :text("LT42")]) else panic("it matches")
  expect compute(:method("group"), [found, :integer("1")]) == gives(:text("42"))
}

test "an unknown value can be stored, but not looked at" {
  expect compute(:method("append"), [:object(0), unknown()], [:list([])])
    == :known(:nothing, Map.of_pairs([(0, Object.list([unknown()]))]))
  expect compute(:operator("in"), [:text("a"), :object(0)], [:list([unknown()])]) == :unknown(none)
  expect compute(:operator("is"), [unknown(), :nothing]) == :unknown(none)
  expect compute(:call, [:named("isinstance"), unknown(), :named("str")]) == :unknown(none)
}

// Calls that look at their last argument, in each of the ways that Python's library has.
const lookers: List<Text> = [
  "abs", "all", "bool", "dict", "float", "format", "int", "len", "list", "max", "range", "repr",
  "round", "set", "sorted", "str", "sum", "str.lower", "math.floor", "re.compile", "re.escape",
  "string.capwords", "decimal.Decimal", "datetime.timedelta", "datetime.date.fromisoformat",
]

test "whatever looks at an unknown value gives an unknown result" {
  hidden = each(unknown(), :unknown(Unknown { wording: "Is … wiped?" }), :named("os.environ"))
  expect compute(:call, [:named(lookers[each(0..lookers.size)]), hidden]) is :unknown(_)
}

test "a template can't look into an unknown value" {
  field =
    each("", "!r", ":>4", "[0]", "[a]", ".year", ".value", ".wording", ".__name__", ".__class__")
  expect compute(:method("format"), [:text("\{0{field}}"), unknown()]) is :unknown(_)
}

test "a text with unknown parts keeps its wording" {
  wiped = Computed.unknown("Is … wiped?")
  expect compute(:operator("concat"), [:text("Is "), unknown(), :text(" wiped?")]) == wiped
  expect compute(:operator("mod"), [:text("Is %02d wiped?"), unknown()]) == wiped
  expect compute(:method("format"), [:text("Is \{:>3d} wiped?"), unknown()]) == wiped
}

test "a list inside another stays the same list" {
  expect compute(
    :operator("getitem"),
    [:object(0), :integer("0")],
    [:list([:object(1)]), :list([])],
  ) == gives(:object(1))
}

test "a set's order is unknown, but not its members" {
  parts: List<Object> = [:set([:text("b"), :text("a")])]
  expect compute(:operator("items"), [:object(0)], parts) == :unknown(none)
  expect compute(:method("join"), [:text(","), :object(0)], parts) == :unknown(none)
  expect compute(:call, [:named("min"), :object(0)], parts) == gives(:text("a"))
}

test "nothing that reaches outside is called" {
  name = each("open", "eval", "os.system", "datetime.datetime.now", "re.functools")
  expect compute(:call, [:named(name), :text("x")]) == :outside
  expect compute(:attribute("__class__"), [:text("x")]) == :unknown(none)
}

test "a huge result isn't computed" {
  huge = Value.integer("1000000000000")
  expect compute(:operator("pow"), [huge, huge]) == :unknown(none)
  expect compute(:operator("mul"), [:text("x"), huge]) == :unknown(none)
}
