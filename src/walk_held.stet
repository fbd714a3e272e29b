// Follows the replies themselves through what isn't known, so that walk_checks.stet can tell when
// one gets to a check.
part of walk

fn unkeyed(held: [Held]) -> List<Held> {
  Set.of(held.map(each => Held { ..each, key: none })).keys()
}

fn under(key: Text?, held: [Held]) -> List<Held> {
  held.map(each => Held { ..each, key: each.key else key })
}

// The last name of the operator, the function or the method.
fn name_of(operation: Operation) -> Str {
  match (operation.action, operation.operands[..]) {
    (:operator(name) | :method(name), _) => name
    (:call, [:named(name), ..]) => library.last_name(name)
    else => ""
  }
}

fn is_number(value: Value) -> Bool {
  value is :integer(_) | :float(_) | :unknown(Unknown { maker: :arithmetic, .. })
}

fn gives_number(operation: Operation) -> Bool {
  match operation.action {
    :operator("add" | "iadd") => operation.operands.any(each => is_number(each))
    :operator("imul" | "mod" | "mul") => operation.operands.all(each => is_number(each))
    :operator(name) => operators.gives_number(name) and not is_join(operation)
    :call => library.gives_number(name_of(operation))
    :attribute(_) | :method(_) => false
  }
}

// What a part of `owner` holds, if it's read by one of these keys. Other keys may be further in.
fn Walker.held_at(self, owner: Value, keys: [Text]) -> List<Held> {
  @world.memory.held([owner]).map(each => if each.key is some(key) and keys.has(key) {
    Held { ..each, key: none }
  } else {
    each
  })
}

// It's none unless the operation reads a part of something.
fn Walker.held_by_part(self, operation: Operation) -> List<Held>? {
  touch = try touch_of(operation)

  // An operator such as += gives all of its owner, with more in it.
  is_in_place = operation.action is :operator(_) and touch.is_change
  if not touch.gives_part or is_in_place { return none }

  held = @held_at(touch.owner, touch.keys)
  is_any_key = name_of(operation) is "getitem" | "get" | "pop" | "setdefault"
      and operation.operands is [_, :unknown(_), ..]
    or operation.action is :method("items" | "values")
  defaults: [Value] = if operation.action is :method(_) {
    operation.operands.last_items(max(operation.operands.size - 2, 0))
  } else {
    []
  }

  (if is_any_key { unkeyed(held) } else { held }) + @world.memory.held(defaults)
}

// For one of Python's own operations. A number that something outside has gone into isn't a reply.
fn Walker.held_by_result(self, operation: Operation, origin: Source?) -> List<Held> {
  if @held_by_part(operation) is some(held) {
    is_picked = origin is none and operation.action is not :attribute(_)
    return if is_picked { held + @world.memory.held(operation.operands[1..]) } else { held }
  }

  if is_join(operation) { return @held_by_join(operation) }

  (name, held) = (name_of(operation), @world.memory.held(operation.operands))
  if gives_number(operation) {
    return if origin is none and not held.is_empty() { [Held { is_number: true }] } else { [] }
  }

  if name is "concat" | "format" | "format_map" | "mod" | "popitem" | "repr" | "str" {
    unkeyed(held)
  } else {
    held
  }
}

// A reply that was lost on its way into the name is still watched in the path. The map tells that
// by the name's origin, and to a plan any name may have one.
fn Walker.held_by_join(self, operation: Operation) -> List<Held> {
  (folder, name) = (operation.operands[..1], operation.operands[1..])
  is_joined =
    @planning is not none or name is not [:unknown(Unknown { origin: none, kind: :text, .. })]
  held =
    @world.memory.held(folder) + @world.memory.held(name).map(each => Held { ..each, is_joined })
  if operation.action is :operator("itruediv") { held } else { held.filter(each => each.is_joined) }
}

// An empty text can't be split at, and None stands for any blank space.
fn is_separator(value: Value) -> Bool {
  match value {
    :text(text) | :bytes(text) => not text.is_empty()
    :named(name) => library.is_separator(name)
    :unknown(Unknown { kind: :text, wording: some(text), .. }) =>
      not text.replace("…", "").is_empty()
    :unknown(unknown) =>
      not unknown.options.is_empty() and unknown.options.all(each => is_separator(each))
    else => false
  }
}

// If it does, there's at least one part.
fn splits_at_separator(operation: Operation) -> Bool {
  positional = operation.positional()
  (text, separator): (Value, Value?) = match (operation.action, positional) {
    (:call, [:named("re.split"), :text(_) | :made(_), text, ..])
      | (:method("split"), [:made(_), text, ..]) => return text.kind() is not :other
    (:call, [:named("str.rsplit" | "str.split"), text, ..]) => (text, positional.get(2))
    (:method("rsplit" | "split"), [text, ..]) => (text, positional.get(1))
    else => return false
  }

  text.kind() is not :other and is_separator(separator else operation.keyword("sep") else :nothing)
}

// The part may be empty, so it's as likely to have too few items as the split was.
fn takes_part(operation: Operation) -> Bool {
  operation.action is :operator("getitem")
    and operation.operands is [:unknown(Unknown { maker: :cutting, .. }), key]
    and key is not :made(_)
}

// Whether one of Python's own operations gives parts of its operand, which may be too few.
fn cuts(operation: Operation) -> Bool {
  library.splits(name_of(operation)) or takes_part(operation)
}

// Fills in what the operation's result holds, what kind it is and what made it.
fn Walker.described(
  edit self,
  take result: Unknown,
  operation: Operation,
  held: [Held],
  is_cut: Bool,
) -> Unknown {
  result.held = Set.of(held).keys()
  if result.kind is :unseen { result.kind = @kind_of_result(operation) }

  is_of_reply = @planning is none and held.any(each => each.key is none)
  if is_of_reply { result.depends_on_reply = result.origin is not none }
  result.maker = if gives_number(operation) {
    :arithmetic
  } else if is_of_reply and is_cut {
    :cutting
  } else if @planning is not none and splits_at_separator(operation) {
    :separating(Split { origin: result.origin, id: @new_id() })
  } else {
    :other
  }

  result
}

fn Walker.note_stored(edit self, operation: Operation) {
  touch = touch_of(operation) else return
  if not touch.is_change { return }

  @note_stored_kind(touch, name_of(operation))
  if touch.keys is [key] {
    @store(touch.owner, under(key, @world.memory.held(touch.stored)))
  } else {
    @store(touch.owner, @world.memory.held(operation.operands.filter(each => each != touch.owner)))
  }
}

fn Walker.store(edit self, owner: Value, held: [Held]) {
  @world.memory.store(owner, held)
  if @unknowns.owners.get(memory.home(owner)) is some(outer) { @world.memory.store(outer, held) }
}

// Notes what a library's call has put in the thing that it's called on, or has taken out of it.
fn Walker.note_library_call(edit self, call: Operation, reach: Reach, result: Unknown) {
  callee = call.operands[0]
  if call.action is :method(name) and (reach is :script or library.takes_in(name)) {
    @store(callee, unkeyed(@world.memory.held(call.operands[1..])))
  } else {
    @note_stored(call)
  }

  if reach is not :script and touch_of(call) is some(touch) and touch.gives_part {
    owner = memory.home(@world.memory.resolve(touch.owner))
    @unknowns.owners[memory.home(:unknown(result))] = @unknowns.owners.get(owner) else owner
  }
}

// What's in a library's result. What it gets from a file or a program isn't the reply.
fn Walker.held_by_library(
  self,
  call: Operation,
  reach: Reach,
  result: Unknown,
  is_spread: Bool,
) -> List<Held> {
  callee = call.operands[0]
  if reach is :script { return unkeyed(result.held + @world.memory.held([callee])) }
  if @held_by_part(call) is some(held) { return held }

  changes_argument = callee is :named(function) and library.changes_argument(function)
  if reach is :outside and not changes_argument { return [] }
  @world.memory.held([callee]) + @held_by_arguments(call, is_spread)
}

// If a dict of keywords `is_spread`, there's no telling which key an argument is under.
fn Walker.held_by_arguments(self, call: Operation, is_spread: Bool) -> List<Held> {
  if is_spread or not library.keeps_keys(name_of(call)) {
    return unkeyed(@world.memory.held(call.operands[1..]))
  }

  var held = @world.memory.held(call.positional()[1..])
  for at, keyword in call.keywords {
    held.append(under(keyword, @world.memory.held([call.keyword_values()[at]])))
  }

  held
}

// A reply that was joined to a path is only in what another path or a text is made of. The path's
// other methods use the file.
fn Walker.held_by_path_call(self, call: Operation, held: [Held]) -> List<Held> {
  others = held.filter(each => not each.is_joined)
  if not library.keeps_path(name_of(call)) { return others }
  others + @world.memory.held(call.operands[..1]).filter(each => each.is_joined)
}
