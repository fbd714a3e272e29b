// Tells paths and texts from other values that aren't known, as far as the source shows them. That
// decides whether a / joins a name to a folder or divides, so only a plan's stops depend on it.
part of walk

fn is_join(operation: Operation) -> Bool {
  operation.action is :operator("itruediv" | "truediv")
    and operation.operands is [left, right]
    and operators.joins(left.kind(), right.kind())
}

fn Walker.kind_of_result(self, operation: Operation) -> Kind {
  if @kind_by_key(operation) is some(kind) { return kind }

  match (operation.action, operation.operands[..]) {
    (:operator(name), operands) => operators.kind_of_result(name, operands)
    (:call, [:named(function), ..]) => library.kind_of_call(function, operation.operands[1..])
    (:method(name), [owner, ..]) =>
      library.kind_of_method(name, owner.kind(), operation.operands[1..])
    (:attribute(name), [owner]) => library.kind_of_attribute(name, owner.kind())
    else => :unseen
  }
}

// A text that's read back from something unknown isn't taken for one. It may be a reply as it was
// typed, which a number can't be divided by.
fn Walker.kind_by_key(self, operation: Operation) -> Kind? {
  touch = try touch_of(operation)
  kinds = try @unknowns.stored_kinds.get(memory.home(@world.memory.resolve(touch.owner)))
  kind = try kinds.get(try touch.keys.first())
  if touch.gives_part and kind is not :text { kind } else { none }
}

// For a change to something unknown. With no key, it may be to any of what's there.
fn Walker.note_stored_kind(edit self, touch: Touch, name: Str) {
  place = memory.home(@world.memory.resolve(touch.owner))
  if place is not :unknown(_) or name is "pop" | "setdefault" { return }

  ([key], [.., value]) = (touch.keys[..], touch.stored[..]) else {
    if touch.keys.is_empty() and name is not "add" | "append" | "extend" {
      _ = @unknowns.stored_kinds.swap_remove(place)
    }

    return
  }

  edit kind = @unknowns.stored_kinds.get_or_insert(place, Map()).get_or_insert(key, value.kind())
  kind = if @doubts.is_empty() { value.kind() } else { kind.either(value.kind()) }
}

// For a call that's just been made, of a library's function or of a method of something unknown.
fn Walker.note_kinds(edit self, result: Unknown, call: Operation) {
  (callee, name) = (call.operands[0], name_of(call))
  if callee is :named(_) and library.keeps_kinds(name) {
    @note_copied_kinds(result, call)
  } else if library.adds_option(name) {
    @note_option(call)
  } else if library.parses_options(name)
      and copy @unknowns.stored_kinds.get(:named(library.parser)) is some(kinds) {
    @unknowns.stored_kinds[memory.home(:unknown(result))] = kinds
  } else if callee.kind() is :unseen and not library.is_for_data(name) {
    // A method that isn't followed may fill in what was None.
    edit kinds = @unknowns.stored_kinds.get(memory.home(callee)) else return
    kinds.retain((_, kind) => kind is not :other)
  }
}

// As in add_argument("-o", "--out", type=Path). The kinds are the parser's until it's used.
fn Walker.note_option(edit self, call: Operation) {
  some(:named(class)) = call.keyword("type") else return
  flags = texts(call.positional())
  flag = flags.first_where(each => each.starts_with("--")) else flags.first() else return
  name: Text = if call.keyword("dest") is some(:text(dest)) {
    dest
  } else {
    flag.trim_chars("-").replace("-", "_")
  }

  if library.kind_of_call(class, []) is :path {
    @unknowns.stored_kinds.get_or_insert(:named(library.parser), Map())[name] = :path
  }
}

// For a library's result that has its arguments' keys, and its keywords as more of them.
fn Walker.note_copied_kinds(edit self, result: Unknown, call: Operation) {
  var keys = call.keywords.map(keyword => Value.text(keyword))
  var items = copy call.keyword_values()
  for id in @world.memory.reach(call.operands[1..]).objects {
    :dict(names, values) = @world.memory.object(id) else continue
    keys.extend(names)
    items.extend(values)
  }

  var kinds = Map<Text, Kind>()
  for at, key in keys {
    :text(name) = key else continue
    edit kind = kinds.get_or_insert(name, items[at].kind())
    kind = kind.either(items[at].kind())
  }

  @unknowns.stored_kinds[memory.home(:unknown(result))] = kinds
}
