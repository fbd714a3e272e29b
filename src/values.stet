// The script's values, as far as its source and the replies tell them, and the port that works out
// what Python makes of them. values.py answers the port. It only ever sees data, and never the
// script's code.
import ./library

// A piece of the script, for messages.
pub data Source { line: Int, text: Text }

// A reply, or something that's made of one, inside a value. It may be under a key or an attribute.
pub data Held {
  key: Text? = none,
  is_number: Bool = false,
  is_joined: Bool = false,  // whether it was already lost when it was joined to a path
}

// What the source shows a value to be. One that's `other` is neither a path nor a text, as a number
// or None isn't.
pub type Kind = unseen | text | texts | path | paths | other

pub fn Kind.either(self, other: Kind) -> Kind {
  if self == other { self } else { :unseen }
}

pub table Kind.item(self) -> Kind {
  :text or :texts => :text
  :paths          => :path
  else            => :unseen
}

// The list that comes of splitting a text at a separator. It has a first and a last item, until
// it's changed. Once ways have met it may have no id, and is then any such list of that origin.
pub data Split { origin: Source?, id: Int? }

pub fn Split.may_be(self, other: Split) -> Bool {
  @origin == other.origin and (@id is none or other.id is none or @id == other.id)
}

// The operation that has just made an unknown value, where that bears on a check of it. This isn't
// its Kind, which is only what the source shows: `a / b` is arithmetic even if it may be a path,
// and time.time() gives a number by no arithmetic.
pub type Maker =
  | other

  // An operator, a comparison or a conversion that gives a number or a Bool. Its result holds
  // nothing that's put in something else of its origin.
  | arithmetic

  // In the map, it's a reply's parts, one of those or a match, which may have too few items.
  | cutting

  // In a plan, it's a split that's sure of a first and a last item.
  | separating(Split)

// What can still be said, of a value from this origin that either may have made.
fn Maker.either(self, other: Maker, origin: Source?) -> Maker {
  match (self, other) {
    _ if self == other => self
    (:cutting, _) | (_, :cutting) => :cutting
    (:separating(_), :separating(_)) => :separating(Split { origin, id: none })
    else => :other
  }
}

pub data Unknown {
  // Where it came from, outside the script. It's none if the replies alone decide the value, which
  // only happens while the script is being mapped.
  origin: Source? = none,

  // What's known of a text, such as "Is … wiped?".
  wording: Text? = none,

  // The texts and numbers that a library has made it from, if it's only printed. They tell one
  // such line or prompt from another.
  gist: List<Text> = [],

  // The functions, classes and instances that it may be, or may hold. They could ask questions.
  callables: List<Value> = [],

  // Whether it's one of several values which would all be failures as exit codes.
  is_failure: Bool = false,

  // The methods by which the script's own code may refuse something, if that code may be behind it.
  // One such as "except ValueError" is an error that it may catch, as a context manager.
  checks: List<Text> = [],

  // Whether a reply had a part in it too, though it has an origin.
  depends_on_reply: Bool = false,

  // The replies that it may be or hold. What a file or a program gives for a reply depends on it,
  // but holds none. A plan can't tell a reply from another text or number, so there this is for any
  // of them.
  held: List<Held> = [],
  kind: Kind = :unseen,
  maker: Maker = :other,

  // The values that it's one of, if they can be listed.
  options: List<Value> = [],

  // In a plan with facts, two values with the same id are known to be the same.
  id: Int? = none,
  may_be: List<Value> = [],  // what a change to it may be a change to, since ways have met
}

// This keeps a report that a loop adds to from growing without end.
const max_gist_size = 50

pub fn Unknown.add_gist(edit self, parts: [Text]) {
  for part in parts {
    if @gist.size < max_gist_size { @gist.push_unique(part) }
  }
}

// A call, or a round of a loop, on the way to somewhere in the script.
pub data Turn { site: Int, round: Int }

// It's none unless the two only differ in what they were made from.
pub fn Unknown.merged(self, other: Unknown) -> Unknown? {
  var both = Unknown { ..other, gist: @gist, held: @held, kind: @kind, maker: @maker }
  if both != self { return none }

  both.add_gist(other.gist)
  both.held = Set.of(@held + other.held).keys()
  both.kind = @kind.either(other.kind)
  both.maker = @maker.either(other.maker, @origin)
  both
}

pub data Closure {
  function: Size,
  scope: Int,
  defaults: List<Value>,
  bound: List<Value> = [],  // a method's `self`

  // This tells it from others of the same function, in the map and in a plan alike.
  made_at: List<Turn> = [],
}

pub data Instance {
  class: Int,
  fields: Int?,            // the id of a dict. It's none for any instance of the class.
  is_plain: Bool = false,  // whether it's true, and equal only to itself
}

pub type Value =
  | nothing
  | bool(Bool)
  | integer(Text)  // Numbers are kept as Python writes them, since only Python computes with them.
  | float(Text)
  | text(Text)
  | bytes(hex: Text)
  | tuple(List<Value>)
  | object(Int)  // the id of an Object, which several values may share
  | closure(Closure)
  | class(Int)  // one of the script's, by the id of the dict that has its attributes
  | instance(Instance)
  | named(Text)          // a built-in or an import, such as int or os.path.exists
  | made(Operation)      // a range, a match or the like, which Python makes again when it's needed
  | iterator(Operation)  // the same, for something that's used up as it's read
  | unknown(Unknown)

// Whether a script that exits with this code has certainly failed.
pub fn Value.is_failure(self) -> Bool {
  match self {
    :bool(holds) => holds
    :integer(digits) => digits != "0"
    :text(_) | :bytes(_) => true
    :named(name) => library.is_failure_code(name)
    :unknown(unknown) => unknown.is_failure or unknown.wording is not none
    else => false
  }
}

pub fn Value.kind(self) -> Kind {
  match self {
    :text(_) => :text
    :unknown(unknown) => unknown.kind
    :closure(_) | :instance(_) | :named(_) => :unseen
    :made(Operation { operands: [:made(_), ..], .. }) => :unseen  // An enum's member may be a text.
    else => :other
  }
}

// For handing a value to something that can't shorten it.
pub fn Value.without_split(take self) -> Value {
  if edit self is :unknown(unknown) and unknown.maker is :separating(_) { unknown.maker = :other }
  self
}

// Of a value that's one of these. A script is taken to test for None before it uses the value.
pub fn kind_among(choices: [Value]) -> Kind {
  kinds = choices.filter(each => each != :nothing).map(each => each.kind())
  var found = kinds.first() else :unseen
  for kind in kinds { found = found.either(kind) }
  found
}

// The values that this may be, if they can be listed. Numbers aren't, since a count has no end.
pub fn Value.options(self) -> List<Value>? {
  match self {
    :unknown(unknown) if not unknown.options.is_empty() => unknown.options
    :unknown(Unknown { wording: some(text), .. }) => [:unknown(Unknown { wording: text })]
    :unknown(_) | :bool(_) | :integer(_) | :float(_) => none
    else => [self]
  }
}

// The values that can change.
pub type Object =
  | list(List<Value>)
  | set(List<Value>)
  | dict(keys: List<Value>, items: List<Value>)
  | unknown(Unknown)

  // A defaultdict, on its way to Python or back. A walk keeps it as a dict.
  | defaults(factory: Value, keys: List<Value>, items: List<Value>)

// The first operand is the function for a call, and the receiver for a method or an attribute.
pub type Action = operator(Text) | call | method(Text) | attribute(Text)

// `keywords` names the last operands.
pub data Operation { action: Action, operands: List<Value>, keywords: List<Text> = [] }

// The operands that no keyword names, beginning with the function or the receiver.
pub fn Operation.positional(self) -> [Value] { @operands[..@operands.size - @keywords.size] }

// The rest, in the order of `keywords`.
pub fn Operation.keyword_values(self) -> [Value] { @operands[@operands.size - @keywords.size..] }

pub fn Operation.keyword(self, name: Str) -> Value? {
  @keyword_values()[try @keywords.find_where(keyword => keyword == name)]
}

pub data Raised {
  // the exception's class, and then those that it inherits from, if it's known
  classes: List<Text>,
  message: Text,
  is_clean_exit: Bool,  // as with sys.exit(0)
}

pub type Computed =
  | known(Value, objects: Map<Int, Object>)  // with the objects that it made or changed
  | raised(Raised)
  | exits(code: Value, message: Text)  // with a code that Python can't look at
  | unknown(wording: Text?)
  | outside  // a call of something that may look beyond its arguments

pub port Python {
  // `objects` has all that the operands lead to. New ones are numbered from `next_id`.
  compute(operation: Operation, objects: Map<Int, Object>, next_id: Int) readonly -> Computed
}
