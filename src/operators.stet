// What Python's operators do, by the names that values.py has for them.
import ./values { Kind, Value }

// Whether an operator can change its first operand.
pub fn changes_operand(name: Str) -> Bool {
  name is "setitem" | "overwrite" | "delitem" | "iadd" | "isub" | "imul" | "iand" | "ior" | "ixor"
}

// Whether an operator's result has the operands themselves in it.
pub fn holds_operands(name: Str) -> Bool { name is "dict" | "list" | "set" | "tuple" }

// Whether an operator's result is a new Bool or text, which shares nothing with its operands.
pub fn only_inspects(name: Str) -> Bool {
  name is "eq" | "ne" | "in" | "is" | "not_" | "truth" | "format" | "concat"
}

// The methods that Python may call, for an operator, of its operands or of what they hold.
pub fn implied_methods(operator: Str) -> List<Text> {
  match operator {
    "eq" | "ne" | "in" => ["__eq__", "__ne__", "__hash__"]
    "lt" | "le" | "gt" | "ge" => ["__lt__", "__le__", "__gt__", "__ge__"]
    "good_items" | "items" | "unpack" => ["__iter__", "__next__"]
    "format" | "mod" => ["__format__", "__repr__", "__str__"]
    else => ["__r{operator}__", "__r{operator.strip_prefix("i") else operator}__"]
  }
}

// Whether an operator gives a number or a Bool, whatever its operands are. "truediv" only does if
// it isn't a join.
pub fn gives_number(name: Str) -> Bool {
  name is "floordiv" | "neg" | "pow" | "sub" | "truediv" | "eq" | "ne" | "lt" | "le" | "gt" | "ge"
    | "in" | "is" | "not_" | "truth"
}

// Whether a / between these can only work as a join.
pub table joins(left: Kind, right: Kind) -> Bool {
  :path            | :unseen => true
  :path or :unseen | :text   => true
  :path or :unseen | :path   => true
  :text            | :path   => true
  _                | _       => false
}

pub fn kind_of_result(name: Str, operands: [Value]) -> Kind {
  kinds = operands.map(each => each.kind())
  match (name, kinds[..]) {
    ("concat" | "format", _) | ("imod" | "mod", [:text, _]) => :text
    ("add" | "iadd" | "imul" | "mul", _) if kinds.has(:text) => :text
    ("itruediv" | "truediv", [left, right]) if joins(left, right) => :path
    ("add" | "iadd" | "itruediv" | "truediv", _) => if kinds.has(:other) { :other } else { :unseen }
    ("imod" | "mod", [:other, _]) | ("imul" | "mul", [:other, :other]) => :other
    ("getitem", [kind, _]) if kind is :paths | :text | :texts => if operands[1] is :made(_) {
      kind
    } else {
      kind.item()
    }
    ("good_items" | "items" | "unpack", [kind, ..]) if kind is :paths | :texts => kind
    else => if gives_number(name) { :other } else { :unseen }
  }
}
