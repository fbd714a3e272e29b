// The script's own enums. Python makes a real one from the members' names and values, as the
// operator "enum", whose first operand leads to the class that has its methods.
part of walk

// The enum that a value is, or is a member of.
fn enum_of(value: Value) -> Value? {
  :made(operation) = value else return none
  if operation.action is :operator("enum") { return value }
  [:made(inner), _] = operation.operands else return none
  if inner.action is :operator("enum") { operation.operands[0] } else { none }
}

fn is_enum(value: Value) -> Bool {
  value is :made(operation) and operation.action is :operator("enum")
}

fn are_enum_bases(bases: [Value]) -> Bool {
  bases.last() is some(:named(last))
    and last.starts_with("enum.")
    and bases.all(base => base is :named(_))
}

// It's none if the members aren't plain values, or the class has a say in how they're made.
fn Walker.make_enum(edit self, class: Int, bases: [Value], members: Map<Value, Value>) -> Value? {
  names = @classes[class].names.keys()
  found = @world.memory.reach(members.values())
  is_plain = found.objects.is_empty()
    and not found.has_unknown
    and found.summary.callables.all(each => each is :named(_))
  is_odd = @defines(class, "__init__")
    or names.any(
      name => name.starts_with("_")
        and not name.starts_with("__")
        and name.ends_with("_")
        and name != "_missing_"
    )
  if is_odd or not is_plain { return none }

  operands: List<Value> = [
    :instance(Instance { class, fields: none }),
    :text(@class_name(class)),
    :tuple(bases.filter_map(base => if base is :named(name) { Value.text(name) } else { none })),
    :tuple(@classes[class].methods.keys().map(name => Value.text(name))),
    :tuple(members.keys()),
    :tuple(members.values()),
  ]

  :known(made, _) = Python.compute(
    Operation { action: :operator("enum"), operands },
    Map(),
    @next_id,
  ) else return none
  made
}

// A lookup by value. If no member has it, the enum's own _missing_ has the last word.
fn Walker.call_enum(edit self, call: Operation, at: Application) -> Value {
  missing = class_of(call.operands[0]).map(class => @method(class, "_missing_")) else none
  found = @world.memory.reach(call.operands)
  if missing is not some(method)
      or call.operands is not [owner, key]
      or found.has_unknown
      or Python.compute(call, @world.memory.objects_in(found), @next_id) is :known(_, _) {
    return @compute(call, at.source)
  }

  member = @call(Operation { action: :call, operands: [method.function, owner, key] }, at)
  if member is :unknown(_) { return @lose_track(at.source) }
  if member is not :nothing { return member }

  shown = @wording(
    @compute(Operation { action: :call, operands: [:named("repr"), key] }, at.source),
    at.source,
  )
  name = @class_name(class_of(owner) else panic("it has a method"))
  @throw(error("ValueError", "{shown} is not a valid {name}"), at.source)
}
