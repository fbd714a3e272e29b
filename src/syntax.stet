// The script, as syntax.py reads it with Python's ast. That boils Python down to the few kinds of
// node here, and statements and expressions are both nodes.
import ./values { Action, Source, Value }

// A position in the script's `nodes`. A tree of them would be too deep to come back from Python.
pub type NodeId = Size

pub data Variable {
  name: Text,
  hops: Int,         // how many scopes out it lives
  is_builtin: Bool,  // whether the name means something even if it's never assigned
}

pub data Assignment { target: Variable, value: NodeId }

pub data Application {
  site: Int,  // tells it from every other place in the script
  source: Source,
  action: Action,
  operands: List<NodeId>,
  keywords: List<Text>,  // as in an Operation
  is_spread: Bool,       // whether the second operand is a tuple of all the positional arguments
}

pub data Branch { source: Source, test: NodeId, then: NodeId, otherwise: NodeId }

pub type Node =
  | constant(Value)
  | variable(Variable, Source)
  | assign(Assignment)      // Its value is the one that's assigned.
  | sequence(List<NodeId>)  // Its value is the last node's.
  | apply(Application)
  | truth(NodeId, Source)
  | branch(Branch)
  | unfollowable(Source)  // something that might ask questions of its own

pub data Script { body: NodeId, nodes: List<Node> }
pub data BadScript { line: Int?, problem: Text }

pub port Parser {
  // `silent_modules` are modules from outside Python's standard library that ask no questions.
  parse(source: [u8], silent_modules: [Text]) readonly -> Script fails BadScript
}
