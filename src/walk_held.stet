// Follows the replies themselves through what isn't known, so that walk_checks.stet can tell when
// one gets to a check.
part of walk

fn unkeyed(held: [Held]) -> List<Held> {
  Set.of(held.map(each => Held { ..each, key: none })).keys()
}

fn under(key: Text?, held: [Held]) -> List<Held> {
  held.map(each => Held { ..each, key: each.key else key })
}

// The last name of the operator, the function or the method.
fn name_of(operation: Operation) -> Str {
  match (operation.action, operation.operands[..]) {
    (:operator(name) | :method(name), _) => name
    (:call, [:named(name), ..]) => name.cut_last('.').1 else name
    else => ""
  }
}

fn is_number(value: Value) -> Bool {
  value is :integer(_) | :float(_) | :unknown(Unknown { maker: :arithmetic, .. })
}

fn gives_number(operation: Operation) -> Bool {
  match operation.action {
    :operator("add" | "iadd") => operation.operands.any(each => is_number(each))
    :operator("imul" | "mod" | "mul") => operation.operands.all(each => is_number(each))
    :operator(name) => library.gives_number(name) and not is_join(operation)
    :call => name_of(operation) != "sub" and library.gives_number(name_of(operation))
    :attribute(_) | :method(_) => false
  }
}

// What a part of `owner` holds, if it's read by one of these keys. Other keys may be further in.
fn Walker.held_at(self, owner: Value, keys: [Text]) -> List<Held> {
  @world.memory.held([owner]).map(each => if each.key is some(key) and keys.has(key) {
    Held { ..each, key: none }
  } else {
    each
  })
}

// It's none unless the operation reads a part of something.
fn Walker.held_by_part(self, operation: Operation) -> List<Held>? {
  touch = try touch_of(operation)
  name = name_of(operation)
  if not touch.gives_part or name.starts_with("i") and touch.is_change { return none }

  held = @held_at(touch.owner, touch.keys)
  is_any_key = name is "getitem" | "get" | "pop" | "setdefault"
      and operation.operands is [_, :unknown(_), ..]
    or operation.action is :method("items" | "values")
  defaults: [Value] = if operation.action is :method(_) {
    operation.operands.last_items(max(operation.operands.size - 2, 0))
  } else {
    []
  }

  (if is_any_key { unkeyed(held) } else { held }) + @world.memory.held(defaults)
}

// For one of Python's own operations. A number that something outside has gone into isn't a reply.
fn Walker.held_by_result(self, operation: Operation, origin: Source?) -> List<Held> {
  if @held_by_part(operation) is some(held) {
    is_picked = origin is none and operation.action is not :attribute(_)
    return if is_picked { held + @world.memory.held(operation.operands[1..]) } else { held }
  }

  if is_join(operation) { return @held_by_join(operation) }

  (name, held) = (name_of(operation), @world.memory.held(operation.operands))
  if gives_number(operation) {
    return if origin is none and not held.is_empty() { [Held { is_number: true }] } else { [] }
  }

  if name is "concat" | "format" | "format_map" | "mod" | "popitem" | "repr" | "str" {
    unkeyed(held)
  } else {
    held
  }
}

// A reply that was lost on its way into the name is still watched in the path. The map tells that
// by the name's origin, and to a plan any name may have one.
fn Walker.held_by_join(self, operation: Operation) -> List<Held> {
  (folder, name) = (operation.operands[..1], operation.operands[1..])
  is_joined =
    @planning is not none or name is not [:unknown(Unknown { origin: none, kind: :text, .. })]
  held =
    @world.memory.held(folder) + @world.memory.held(name).map(each => Held { ..each, is_joined })
  if operation.action is :operator("itruediv") { held } else { held.filter(each => each.is_joined) }
}

// An empty text can't be split at, and None stands for any blank space.
fn is_separator(value: Value) -> Bool {
  match value {
    :text(text) | :bytes(text) => not text.is_empty()
    :named(name) => library.is_separator(name)
    :unknown(Unknown { kind: :text, wording: some(text), .. }) =>
      not text.replace("…", "").is_empty()
    :unknown(unknown) =>
      not unknown.options.is_empty() and unknown.options.all(each => is_separator(each))
    else => false
  }
}

// If it does, there's at least one part.
fn splits_at_separator(operation: Operation) -> Bool {
  positional = operation.operands[..operation.operands.size - operation.keywords.size]
  (text, separator): (Value, Value?) = match (operation.action, positional) {
    (:call, [:named("re.split"), :text(_) | :made(_), text, ..])
      | (:method("split"), [:made(_), text, ..]) => return text.kind() is not :other
    (:call, [:named("str.rsplit" | "str.split"), text, ..]) => (text, positional.get(2))
    (:method("rsplit" | "split"), [text, ..]) => (text, positional.get(1))
    else => return false
  }

  text.kind() is not :other and is_separator(separator else operation.keyword("sep") else :nothing)
}

// The part may be empty, so it's as likely to have too few items as the split was.
fn takes_part(operation: Operation) -> Bool {
  operation.action is :operator("getitem")
    and operation.operands is [:unknown(Unknown { maker: :cutting, .. }), key]
    and key is not :made(_)
}

// Whether one of Python's own operations gives parts of its operand, which may be too few.
fn cuts(operation: Operation) -> Bool {
  library.splits(name_of(operation)) or takes_part(operation)
}

// Fills in what the operation's result holds, what kind it is and what made it.
fn Walker.described(
  edit self,
  take result: Unknown,
  operation: Operation,
  held: [Held],
  is_cut: Bool,
) -> Unknown {
  result.held = Set.of(held).keys()
  if result.kind is :unseen { result.kind = @kind_of_result(operation) }

  is_of_reply = @planning is none and held.any(each => each.key is none)
  if is_of_reply { result.depends_on_reply = result.origin is not none }
  result.maker = if gives_number(operation) {
    :arithmetic
  } else if is_of_reply and is_cut {
    :cutting
  } else if @planning is not none and splits_at_separator(operation) {
    :separating(Split { origin: result.origin, id: @new_id() })
  } else {
    :other
  }

  result
}

fn Walker.note_stored(edit self, operation: Operation) {
  touch = touch_of(operation) else return
  if not touch.is_change { return }

  @note_stored_kind(touch, name_of(operation))
  if touch.keys is [key] {
    @store(touch.owner, under(key, @world.memory.held(touch.stored)))
  } else {
    @store(touch.owner, @world.memory.held(operation.operands.filter(each => each != touch.owner)))
  }
}

fn Walker.store(edit self, owner: Value, held: [Held]) {
  @world.memory.store(owner, held)
  if @owners.get(memory.home(owner)) is some(outer) { @world.memory.store(outer, held) }
}

fn Walker.held_by_arguments(self, name: Str, arguments: [Value], keywords: [Text]) -> List<Held> {
  if not library.keeps_keys(name) or keywords.has("**") {
    return unkeyed(@world.memory.held(arguments))
  }

  split = arguments.size - keywords.size
  var held = @world.memory.held(arguments[..split])
  for at, keyword in keywords {
    held.append(under(keyword, @world.memory.held([arguments[split + at]])))
  }

  held
}

// For a call that's just been made, of a library's function or of a method of something unknown.
fn Walker.with_library_held(
  edit self,
  take result: Unknown,
  callee: Value,
  name: Str,
  arguments: [Value],
  at: Application,
) -> Unknown {
  action: Action = if callee is :named(_) { :call } else { :method(name) }

  // The keywords may have been spread, or be for what a property returns.
  has_keywords = not at.keywords.has("**") and at.keywords.size <= arguments.size
  keywords: List<Text> = if has_keywords { at.keywords } else { [] }
  operation = Operation { action, operands: [callee] + arguments, keywords }
  reach = @reaches[at.source]
  if action is :method(_) and (reach is :script or name is "put" | "write") {
    @store(callee, unkeyed(@world.memory.held(arguments)))
  } else {
    @note_stored(operation)
  }

  var held = List<Held>()
  if reach is :script {
    held = unkeyed(result.held + @world.memory.held([callee]))
  } else if @held_by_part(operation) is some(part) {
    owner = memory.home(@world.memory.resolve(touch_of(operation)?.owner else callee))
    @owners[memory.home(:unknown(result))] = @owners.get(owner) else owner
    held = part
  } else if reach is not :outside
      or callee is :named(function) and library.changes_argument(function) {
    held = @world.memory.held([callee]) + @held_by_arguments(name, arguments, at.keywords)
  }

  // A path's other methods use the file.
  if callee.kind() is :path {
    held.retain(each => not each.is_joined)
    if library.gives_path(name) or name == "as_posix" {
      held.append(@world.memory.held([callee]).filter(each => each.is_joined))
    }
  }

  @note_kinds(result, operation)

  // A library's own search or split is none of a text's.
  is_cut = action is :method("rsplit" | "split" | "splitlines")
  @described(result, operation, held, is_cut)
}
