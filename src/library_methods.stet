// What a method does, going by its name, since what it's called on isn't known.
part of library

// How far a method's name says that it does nothing outside the script.
type Trust =
  | always   // It's a text's, so a call of it is never work, and changes none of its arguments.
  | on_data  // It's a text's even on what a file or a program gave, so it doesn't use that again.
  | unsure

type Method { trust: Trust, gives: Kind }

// The methods of texts and paths, and any other that gives a text. Each name goes in one row.
fn method(name: Str) -> Method {
  match name {
    "casefold" | "lower" | "strip" | "upper" => Method { trust: :always, gives: :text }
    "endswith" | "startswith" => Method { trust: :always, gives: :unseen }
    "capitalize" | "center" | "format" | "join" | "ljust" | "lstrip" | "rjust" | "rstrip" | "title"
      | "zfill" => Method { trust: :on_data, gives: :text }
    "rsplit" | "split" | "splitlines" => Method { trust: :on_data, gives: :texts }
    "decode" | "encode" | "partition" => Method { trust: :on_data, gives: :unseen }
    "as_posix" | "format_map" | "hexdigest" | "isoformat" | "removeprefix" | "removesuffix"
      | "strftime" | "sub" | "translate" => Method { trust: :unsure, gives: :text }
    "absolute" | "expanduser" | "joinpath" | "relative_to" | "resolve" | "with_name" | "with_stem"
      | "with_suffix" => Method { trust: :unsure, gives: :path }
    else => Method { trust: :unsure, gives: :unseen }
  }
}

pub fn is_harmless_method(name: Str) -> Bool { method(name).trust is :always }

// Whether it's a text's or a table's.
pub fn is_for_data(name: Str) -> Bool {
  method(name).trust is not :unsure or reads_receiver(name) or changes_receiver(name)
}

// Whether it gives a text's parts.
pub fn splits_text(name: Str) -> Bool { method(name).gives is :texts }

// Whether a path's method gives something that still has the path's names in it.
pub fn keeps_path(name: Str) -> Bool { method(name).gives is :path or name == "as_posix" }

// A few names say what they give only along with their owner or their arguments.
pub fn kind_of_method(name: Str, owner: Kind, arguments: [Value]) -> Kind {
  match (name, arguments) {
    ("glob" | "iterdir" | "rglob", _) if owner is :path => :paths
    ("replace", [old, _, ..]) if old.kind() is :text => :text
    ("decode", [] | [:text("ascii" | "utf-8"), ..]) => :text
    else => method(name).gives
  }
}

// Whether a list's, set's or dict's method or operator of this name can change it.
pub fn changes_receiver(name: Str) -> Bool {
  name is "add" | "append" | "clear" | "discard" | "extend" | "insert" | "move_to_end" | "pop"
      | "popitem" | "remove" | "reverse" | "setdefault" | "sort" | "update"
    or name.ends_with("_update")
}

// The same, for the library's own collections and a ConfigParser.
pub fn changes_own_kind(name: Str) -> Bool {
  name is "__delitem__" | "__setattr__" | "__setitem__" | "appendleft" | "popleft" | "read_dict"
    | "remove_option" | "remove_section" | "rotate" | "set"
}

// Whether a collection's method of this name gives some of what it holds.
pub fn reads_receiver(name: Str) -> Bool {
  name is "copy" | "items" | "keys" | "pop" | "popitem" | "setdefault" | "values"
    or name.starts_with("get")
    or name.starts_with("has_")
}

// Whether a list's method of this name leaves it with all of its items.
pub fn keeps_items(name: Str) -> Bool {
  name is "append" | "copy" | "count" | "extend" | "index" | "insert" | "reverse" | "sort"
}

// Whether a method of a queue or a file in memory keeps what it's given.
pub fn takes_in(name: Str) -> Bool { name is "put" | "write" }

// Whether a library may call a method of this name on what it's given, other than to look at it.
pub fn may_call_method(name: Str) -> Bool {
  name is "__call__" | "__enter__" | "__exit__" | "__getitem__" | "__iter__" | "__next__"
    | "__setitem__" | "close" | "flush" | "read" | "readline" | "run" | "write"
}
