// What a library's functions and attributes give.
part of library

// Whether only a plan works out this function. To the map it's unknowable, so no column's name
// comes from it.
pub fn is_left_to_plan(name: Str) -> Bool {
  name is "collections.defaultdict" | "collections.namedtuple" | "operator.attrgetter"
    | "operator.itemgetter" | "shlex.split" | "typing.NamedTuple"
}

// Whether a function turns a text into something else, and fails if it can't.
pub fn converts(name: Str) -> Bool {
  name is "datetime.date.fromisoformat" | "datetime.datetime.strptime" | "decimal.Decimal" | "float"
      | "int" | "ast.literal_eval" | "bytes.fromhex" | "datetime.datetime.fromisoformat"
      | "fractions.Fraction" | "json.loads" | "time.strptime" | "uuid.UUID"
    or name.starts_with("ipaddress.")
}

// Whether a function of this last name gives a number or a Bool. The later ones are the module
// operator's, apart from `sub`, which is far likelier to be re's.
pub fn gives_number(name: Str) -> Bool {
  name is "abs" | "bool" | "Decimal" | "float" | "int" | "len" | "round" | "sum" | "eq" | "floordiv"
    | "ge" | "gt" | "le" | "lt" | "ne" | "neg" | "not_" | "pow" | "truediv" | "truth"
}

const path_classes: List<Text> = [
  "pathlib.Path", "pathlib.PosixPath", "pathlib.PurePath", "pathlib.PurePosixPath",
  "pathlib.PureWindowsPath", "pathlib.WindowsPath",
]

pub fn kind_of_call(function: Str, arguments: [Value]) -> Kind {
  first = arguments.first()?.kind() else :unseen
  match function {
    "copy.copy" | "copy.deepcopy" => first
    "list" | "sorted" | "tuple" if first is :paths | :texts => first
    "max" | "min" | "next" if arguments.size == 1 => first.item()
    "re.split" => :texts
    else => kind_by_name(function)
  }
}

fn kind_by_name(function: Str) -> Kind {
  (owner, last) = function.cut_last('.')
  if owner == "operator" { return :unseen }
  if path_classes.has(if last is some("cwd" | "home") { owner } else { function }) { return :path }

  is_text = function is "chr" | "hex" | "json.dumps" | "os.fspath" | "re.escape" | "repr" | "str"
      | "string.capwords" | "textwrap.shorten" | "unicodedata.normalize"
    or owner == "os.path"
      and last is some("abspath" | "basename" | "dirname" | "expanduser" | "normpath" | "relpath")
    or last is some("quote" | "quote_plus" | "unquote")
    or method(last else function).gives is :text
  if is_text { return :text }

  is_number = gives_number(last else function)
    or owner is "math" | "statistics"
    or function is "os.cpu_count" | "os.path.getsize" | "random.randint" | "random.random"
      | "time.time"
  if is_number { :other } else { :unseen }
}

pub fn kind_of_attribute(name: Str, owner: Kind) -> Kind {
  match (name, owner) {
    ("parent", :path) => :path
    ("parents", :path) => :paths
    ("name" | "stem" | "suffix", :path) | ("hex", _) => :text
    ("days" | "free" | "seconds" | "st_size" | "total" | "used", _) => :other
    else => :unseen
  }
}

// Whether a function or a method of this name gives parts of a text, which may be too few.
pub fn splits(name: Str) -> Bool {
  splits_text(name) or name is "findall" | "fullmatch" | "match" | "search"
}

pub fn is_separator(name: Str) -> Bool {
  name is "os.extsep" | "os.linesep" | "os.path.sep" | "os.pathsep" | "os.sep"
}

// Whether a function or a method of this name may copy an instance, along with its methods.
pub fn copies(name: Str) -> Bool { name is "copy" | "deepcopy" | "replace" }

// Whether a library's function or class of this name has its arguments' keys in its result, and its
// keywords as more of them.
pub fn keeps_keys(name: Str) -> Bool {
  name is "ChainMap" | "Namespace" | "SimpleNamespace" | "copy" | "deepcopy" | "defaultdict"
}

// Whether its result has the same kind of value under each key as its arguments have. `asdict`
// does, though a reply in its result is taken to be under any key.
pub fn keeps_kinds(name: Str) -> Bool { keeps_keys(name) or name == "asdict" }

// Whether the code that made a dict, such as `defaultdict(list)`, gave it a value for any key.
pub fn has_every_key(code: Str) -> Bool {
  code.contains("defaultdict(") or code.contains("Counter(")
}

// Whether a function of this name gives a context manager that may catch any error.
pub fn swallows_errors(name: Str) -> Bool { name == "suppress" }
