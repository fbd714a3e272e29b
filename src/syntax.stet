// The script, as syntax.py reads it with Python's ast. That boils Python down to the few kinds of
// node here, and statements and expressions are both nodes.
import ./values { Action, Source, Value }

// A position in the script's `nodes`. A tree of them would be too deep to come back from Python.
pub type NodeId = Size

pub data Variable {
  name: Text,
  hops: Int,         // how many scopes out it lives
  is_builtin: Bool,  // whether the name means something even if it's never assigned
}

// What an assignment means for a loop that asks a question.
pub type Purpose =
  | checks  // It's only working, or a count of the tries.
  | keeps  // It's something to show for the round.
  | steps  // It moves to another item, but may be undone. A plan can see if the prompt has changed.
  | replaces  // It's a new value for a variable that the loop has tested.

// A value that lasts into a later round of a loop that asks. If it's set in a loop inside that one,
// it may mean nothing to the inner loop's own rounds.
pub data Lasting { inner_loop: Int? }

pub data Assignment {
  source: Source,
  target: Variable,
  value: NodeId,
  purpose: Purpose = :checks,
  is_refinement: Bool = false,  // as in `reply = reply.strip()`
  flag: Lasting? = none,        // if the value can decide whether a later round leaves
  held: Lasting? = none,        // if it's from a reply, and a later round leaves it to be used
}

// What the script does with a call's result.
pub type Use =
  | printed       // It's only printed, or is a prompt.
  | shapes_print  // The same, but it's also tested or looped over.
  | returned      // It goes to the function's caller, and at most is printed on the way.
  | other

pub data Application {
  site: Int,  // tells it from every other place, and is greater for one that a round reaches later
  source: Source,
  action: Action,
  operands: List<NodeId>,
  keywords: List<Text>,  // as in an Operation, with "**" for a dict of them
  is_spread: Bool,       // whether the second operand is a tuple of all the positional arguments
  result_use: Use = :other,
}

pub data Branch {
  source: Source,
  opposite: Text,            // the condition's text, negated
  mentions: List<Variable>,  // the variables in the condition
  test: NodeId,
  then: NodeId,
  otherwise: NodeId,
}

// A `for` gives its variable each item in turn. A `while` has no items, and its test is in its
// body.
pub data Iteration { items: NodeId, variable: Text, may_count_tries: Bool }
pub data Loop { site: Int, source: Source, iteration: Iteration?, body: NodeId }

// The first of the statements that get the replies which a loop tests. They come just before the
// loop, and again at its end.
pub data Priming { loop_site: Int, is_again: Bool, statement: NodeId }

pub data Handler { source: Source, opposite: Text, classes: NodeId, body: NodeId }
pub data Attempt { body: NodeId, handlers: List<Handler>, otherwise: NodeId }

// What a function could do, for when it's called by code that isn't walked through. The variables
// are as seen from where it's defined.
pub data Effects {
  reads: List<Variable>,
  writes: List<Variable>,
  library_names: List<Text>,  // all that may be one, such as sys.stdin
  commands: List<Text>,       // the texts in each call that may start a program
  // the methods by which it may refuse what it's given, with __call__ for itself
  checks: List<Text>,
}

pub data Parameters {
  positional: List<Text>,
  keyword_only: List<Text>,
  rest: Text?,            // as in *args
  extra: Text?,           // as in **options
  defaulted: List<Text>,  // in the order of a Closure's defaults
}

pub data Function {
  name: Text,
  parameters: Parameters,
  body: NodeId?,  // none for what can't be walked through, such as a generator
  effects: Effects,
  makes_closures: Bool,
  is_method: Bool = false,
  restarts: Bool = false,  // whether it calls itself, and only as the last thing that it does
}

// What comes after a `with` has entered its manager.
pub data With {
  body: NodeId,
  leave: Application,       // the call of __exit__, whose only operand is the manager
  may_stack_handler: Bool,  // as an ExitStack may, if the script has a manager that swallows errors
}

pub type MemberKind = attribute | method | static | class_method | getter | setter
pub data Member { name: Text, kind: MemberKind, value: NodeId }

// If it has a library's class as a base, or may read a reply, the class is only its `opaque`
// definition.
pub data ClassDefinition {
  source: Source,
  opaque: NodeId,
  runs_code: Bool,  // whether defining it makes any call
  bases: List<NodeId>,
  members: List<Member>,
  annotated: List<Text>,  // the names that it gives types
}

// A variable, and the attributes or keys that are then read from it, as in `self.row["path"]`.
pub data Access { variable: Variable, keys: List<Text> }

// An argument that a fact states by its value, with the ways in which Python may show that.
pub data Argument { id: Int, shown: List<Text> }

// A way in which a fact states one of the script's expressions.
pub data Form { expression: Text, variables: List<Access>, arguments: List<Argument> }

pub data Stated { source: Source, node: NodeId, forms: List<Form> }

pub type Node =
  | constant(Value)
  | variable(Variable, Source)
  | assign(Assignment)      // Its value is the one that's assigned.
  | sequence(List<NodeId>)  // Its value is the last node's.
  | apply(Application)
  | truth(NodeId, Source)
  | branch(Branch)
  | repeat(Loop)
  | asks_for_loop(Priming)
  | breaks(Source)
  | continues(Source)
  | attempt(Attempt)
  | cleanup(body: NodeId, final: NodeId)
  | within(With)
  | raises(NodeId?, Source)  // With no node, it raises the exception that's being handled.
  | define(function: Size, defaults: List<NodeId>)
  | define_class(ClassDefinition)
  | returns(NodeId, Source)
  | stated(Stated)
  | argument(id: Int, NodeId)  // as in a Form
  | unfollowable(Source)       // something that might ask questions of its own

pub data Script {
  body: NodeId,
  nodes: List<Node>,
  functions: List<Function>,
  stored_attributes: List<Text>,
}

pub data BadScript { line: Int?, problem: Text }

// What a fact says of its expression. An error comes with the classes that it inherits from.
pub type Outcome = gives(literal: Text) | raises(classes: List<Text>) | works

pub port Parser {
  // `silent_modules` are modules from outside Python's standard library that ask no questions.
  // There's a Stated node wherever one of the facts' `expressions` is, which changes no site.
  parse(source: [u8], silent_modules: [Text], expressions: [Text]) readonly -> Script
    fails BadScript

  // These read the two sides of a fact. An expression comes back as Python would write it.
  expression(text: Str) readonly -> Text?
  outcome(text: Str) readonly -> Outcome?
}
