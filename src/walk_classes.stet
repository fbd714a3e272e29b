// The script's own classes. A class's attributes, and an instance's, are kept in a dict.
part of walk

type Method { kind: MemberKind, function: Value }

type Class {
  // It stands for all of the class's code, for when that isn't walked through.
  definition: Closure,
  order: List<Int>,  // the classes in which to look for an attribute, starting with this one
  methods: Map<Text, Method> = Map(),
  setters: Map<Text, Value> = Map(),
  names: Set<Text> = Set(),  // of all that its own statements define
}

// Past this many, an unknown value's instances are only told apart by their classes.
const max_receivers = 8

fn Walker.new_record(edit self, take names: List<Value>, take values: List<Value>) -> Int {
  id = @new_id()
  @world.memory.objects[id] = Frozen.of(:dict(names, values))
  @world.memory.records.add(id)
  id
}

fn Walker.define_class(edit self, class: ClassDefinition) -> Value {
  :closure(definition) = @run(class.opaque) else panic("it's a definition")
  bases = @run_all(class.bases)
  may_read = @script.functions[definition.function].effects.library_names.any(
    name => library.role(name) is :unfollowable
  )
  is_tuple = @planning is not none and are_tuple_bases(bases)
  is_made_by_python = is_tuple or are_enum_bases(bases)
  if may_read
      or not is_made_by_python
        and not bases.all(base => base is :class(_) | :named("abc.ABC" | "object")) {
    return @define_unseen(definition, class)
  }

  // A class comes after all of those that are based on it.
  inherited = bases.flat_map(base => if base is :class(id) { copy @classes[id].order } else { [] })
  var made = Class { definition, order: Set.of(inherited.reversed()).keys().reversed() }
  var attributes = Map<Value, Value>()
  for member in class.members {
    value = @run(member.value)
    made.names.add(member.name)
    match member.kind {
      :attribute => attributes[:text(member.name)] = value
      :setter => made.setters[member.name] = value
      else => made.methods[member.name] = Method { kind: member.kind, function: value }
    }
  }

  id = if is_made_by_python {
    @new_record([], [])
  } else {
    @new_record(attributes.keys(), attributes.values())
  }

  made.order.insert(0, id)
  @classes[id] = made
  if not is_made_by_python { return :class(id) }

  real = if is_tuple {
    @make_tuple_class(id, bases[0], class.annotated, attributes)
  } else {
    @make_enum(id, bases, attributes)
  }

  real else @define_unseen(definition, class)
}

fn Walker.define_unseen(edit self, definition: Closure, class: ClassDefinition) -> Value {
  if class.runs_code {
    _ = @call_hidden(:nothing, [:closure(definition)], class.source)
  }

  :closure(definition)
}

fn class_of(value: Value) -> Int? {
  match value {
    :class(id) | :instance(Instance { class: id, .. }) => id
    :made(_) if real_class_of(value) is some(:made(operation)) => class_of(operation.operands[0])
    else => none
  }
}

// The class that Python has made, if the value is an enum, a named tuple, or one of their own.
fn real_class_of(value: Value) -> Value? { enum_of(value) else tuple_class_of(value) }

fn is_class(value: Value) -> Bool {
  value is :class(_) or is_enum(value) or is_tuple_class(value)
}

// Whether the attribute is for the walk to find. Python finds those of a class that it has
// made, apart from its methods.
fn Walker.owns(self, owner: Value, name: Str) -> Bool {
  class_of(owner) is some(class) and (owner is not :made(_) or @method(class, name) is not none)
}

fn Walker.defines(self, class: Int, name: Str) -> Bool {
  @classes[class].order.any(id => @classes[id].names.has(name))
}

fn Walker.method(self, class: Int, name: Str) -> Method? {
  id = try @classes[class].order.first_where(each => @classes[each].names.has(name))
  copy try @classes[id].methods.get(name)
}

fn Walker.instantiate(edit self, class: Int, call: Operation, at: Application) -> Value {
  fields = @new_record([], [])
  is_plain = not ["__bool__", "__eq__", "__hash__", "__len__"].any(name => @defines(class, name))
  instance = Value.instance(Instance { class, fields, is_plain })
  if @attribute_of(instance, "__init__", at) is some(init) {
    _ = @call(Operation { ..call, operands: [init] + call.operands[1..] }, at)
  } else if call.operands.size > 1 {
    @throw(error("TypeError", "{@class_name(class)}() takes no arguments"), at.source)
  }

  @by_item.first_contents[fields] = @world.memory.objects[fields]
  instance
}

fn Walker.class_name(self, class: Int) -> Text {
  @script.functions[@classes[class].definition.function].name
}

// An unknown value only remembers the classes of the instances that it may be. This makes one of
// those into an instance whose fields are as unknown.
fn Walker.stand_in(edit self, value: Value, unknown: Unknown) -> Value {
  :instance(Instance { class, fields: none, .. }) = value else return value
  fields = @new_id()
  @world.memory.objects[fields] =
    Frozen.of(:unknown(Unknown { ..unknown, wording: none, options: [] }))
  :instance(Instance { class, fields })
}

// It's none if the record lacks it. If the record is unknown, `may_have` says whether it could.
fn Walker.field(edit self, record: Int, name: Str, may_have: Bool, source: Source) -> Value? {
  if @world.memory.object(record) is :dict(keys, values) {
    return values[try keys.find(:text(name))]
  }

  if not (@world.memory.stock(record)?.items.has(:text(name)) else may_have) { return none }
  @operate("getitem", [:object(record), :text(name)], source)
}

fn bound(take function: Value, receiver: Value) -> Value {
  if edit function is :closure(closure) { closure.bound = [receiver] }
  function
}

// Looks in the classes of an instance or a class, skipping those up to `after`.
fn Walker.inherited(edit self, owner: Value, name: Str, after: Int?, at: Application) -> Value? {
  class = try class_of(owner)
  order = copy @classes[class].order
  is_instance = not is_class(owner)
  for id in order[(after.map(skipped => order.find(skipped) else order.size - 1) else -1) + 1..] {
    method = copy @classes[id].methods.get(name)
    may_have =
      method is none and (@classes[id].names.has(name) or @script.stored_attributes.has(name))
    if @field(id, name, may_have, at.source) is some(value) {
      return if is_instance { bound(value, owner) } else { value }
    }

    Method { kind, function } = method else continue
    if function is not :closure(_) and kind is not :static { @release([owner], at.source) }
    return match kind {
      :class_method => bound(function, real_class_of(owner) else :class(class))
      :getter if is_instance => @call(Operation { action: :call, operands: [function, owner] }, at)
      :method if is_instance => bound(function, owner)
      else => function
    }
  }

  none
}

// An attribute of an instance or a class. It's none if there's certainly no such attribute.
fn Walker.attribute_of(edit self, owner: Value, name: Str, at: Application) -> Value? {
  class = try class_of(owner)
  :instance(Instance { fields: some(fields), .. }) = owner else {
    return if name == "__name__" {
      :text(@class_name(class))
    } else {
      @inherited(owner, name, none, at)
    }
  }

  if name == "__class__" { return :class(class) }
  if name == "__dict__" { return :object(fields) }
  if @method(class, name)?.kind != :getter {
    may_have = @method(class, name) is none
      and (@script.stored_attributes.has(name)
        or not @defines(class, name) and not name.starts_with("__"))
    if @field(fields, name, may_have, at.source) is some(value) {
      // One that isn't known may be the class's own, if the instance has none.
      if value is :unknown(_)
          and @defines(class, name)
          and @world.memory.object(fields) is :unknown(_) {
        return :unknown(@world.memory.forget([value, :object(class)], at.source))
      }

      return value
    }
  }

  @inherited(owner, name, none, at)
}

fn Walker.get_attribute(edit self, owner: Value, name: Str, at: Application) -> Value {
  if @attribute_of(owner, name, at) is some(value) { return value }

  // Python gives every class some attributes of its own.
  if name.starts_with("__") and name.ends_with("__") {
    return :unknown(Unknown { origin: at.source })
  }

  class = @class_name(class_of(owner) else panic("the caller has checked"))
  @throw(error("AttributeError", "'{class}' object has no attribute '{name}'"), at.source)
}

fn Walker.set_attribute(
  edit self,
  owner: Value,
  name: Str,
  value: Value,
  at: Application,
) -> Value {
  class = class_of(owner) else panic("the caller has checked")
  :instance(Instance { fields: some(fields), .. }) =
    owner else return @set_field(class, name, value, at.source)
  for id in copy @classes[class].order {
    // A descriptor, or what property() returns, isn't followed.
    if @world.memory.stock(id)?.value_of(:text(name)) is some(descriptor) {
      for method in ["__call__", "__set__"] { @doubt_method(descriptor, method, at.source) }
    }
  }

  with_setter = @classes[class].order.first_where(id => @classes[id].setters.has(name))
    else return @set_field(fields, name, value, at.source)
  @call(
    Operation { action: :call, operands: [@classes[with_setter].setters[name], owner, value] },
    at,
  )
}

fn Walker.set_field(edit self, record: Int, name: Str, value: Value, source: Source) -> Value {
  _ = @operate("setitem", [:object(record), :text(name), value], source)
  :nothing
}

// Does something with an attribute, if its owner is or may be an instance or a class of the
// script's. For the case that it's something else, `act` is given the owner as it was.
fn Walker.with_owner(
  edit self,
  owner: Value,
  name: Str,
  at: Application,
  act: fn(edit Walker, Value) -> Value fails Diverted | Refusal,
) -> Value {
  :unknown(unknown) = owner else return act(edit self, owner)
  var owners = choices(owner)
  if owners.size > max_receivers
      or owners.is_empty()
      or owners.any(each => class_of(each) is none) {
    owners = unknown.callables.filter(
      each => class_of(each) is some(class) and @method(class, name) is not none
    )
    if not owners.is_empty() { @world.memory.drop_stocks([owner]) }
    classes = Set.of(owners.filter_map(each => class_of(each))).keys()
    owners = classes.map(class => @stand_in(:instance(Instance { class, fields: none }), unknown))
      + [owner]
  }

  @with_any(owners, Doubt { source: at.source, origin: unknown.origin }, act)
}

fn Walker.with_any(
  edit self,
  owners: [Value],
  doubt: Doubt,
  act: fn(edit Walker, Value) -> Value fails Diverted | Refusal,
) -> Value {
  if owners is [only] { return act(edit self, only) }

  class = @class_name(class_of(owners[0]) else panic("only the last can be something else"))
  source = Source { ..doubt.source, text: "{doubt.source.text} is on a {class}" }
  @fork(Doubt { source, origin: copy doubt.origin }, (walker, holds) => {
    if holds { act(edit walker, owners[0]) } else { walker.with_any(owners[1..], doubt, act) }
  })
}

// Python's own functions that deal with a class or its attributes. It's none for any other call.
fn Walker.call_on_class(edit self, name: Str, call: Operation, at: Application) -> Value? {
  arguments = call.operands[1..]
  if name == "setattr" and arguments is [target, :text(attribute), value] {
    return @with_owner(target, attribute, at, (walker, owner) => {
      if walker.owns(owner, attribute) { return walker.set_attribute(owner, attribute, value, at) }
      for method in [attribute, "__setattr__"] { walker.doubt_method(owner, method, at.source) }
      walker.compute(call, at.source)
    })
  }

  if name == "isinstance" and arguments is [value, :class(class)] {
    if value is :unknown(_) | :named(_) or @world.memory.resolve(value) is :unknown(_) {
      return none
    }

    return :bool(
      not is_class(value) and class_of(value) is some(own) and @classes[own].order.has(class)
    )
  }

  if name == "super" and arguments is [:class(class), owner, :text(attribute)] {
    return @with_owner(owner, attribute, at, (walker, each) => {
      walker.inherited(each, attribute, class, at) else :named("object.{attribute}")
    })
  }

  [owner, ..] = arguments else return none
  if real_class_of(owner) is not none {
    if name is not "getattr" | "hasattr" { return none }
    return @operate(name, arguments, at.source)
  }

  class = try class_of(owner)
  match (name, arguments[1..]) {
    ("getattr", [:text(attribute)]) => @get_attribute(owner, attribute, at)
    ("getattr", [:text(attribute), default]) => @attribute_of(owner, attribute, at) else default
    ("getattr", _) => {
      methods = @classes[class].order.flat_map(
        id => @classes[id].methods.values().map(each => each.function)
      )
      _ = @release([owner, :class(class)], at.source)
      :unknown(Unknown { origin: at.source, checks: @checks_in(methods) })
    }
    ("hasattr", [:text(attribute)]) => match @attribute_of(owner, attribute, at) {
      some(:unknown(unknown)) if not @defines(class, attribute) =>
        :unknown(Unknown { origin: unknown.origin })
      found => :bool(found is not none)
    }
    ("object.__setattr__", [:text(attribute), value]) => @set_attribute(owner, attribute, value, at)
    ("type", []) if owner is :instance(_) => :class(class)
    else => none
  }
}

// The method that Python calls for an operation on an instance, with its operands, if there is one.
fn Walker.special_method(self, operation: Operation) -> Operation? {
  if operation.operands.all(each => class_of(each) is none) { return none }

  (names, operands): (List<Text>, [Value]) = match (operation.action, operation.operands[..]) {
    (:call, [:named("str"), _]) => (["__str__", "__repr__"], operation.operands[1..])
    (:call, [:named(name), _]) if name is "float" | "int" | "len" | "repr" =>
      (["__{name}__"], operation.operands[1..])
    (:call, all) => (["__call__"], all)
    (:operator("format"), [owner, :text(""), spec])
        if class_of(owner) is some(class) and @defines(class, "__format__") => {
      return Operation {
        action: :call,
        operands: [(try @method(class, "__format__")).function, owner, spec],
      }
    }
    (:operator("format"), [_, :text("r"), :text("")]) => (["__repr__"], operation.operands[..1])
    (:operator("format"), [_, _, :text("")]) => (["__str__", "__repr__"], operation.operands[..1])
    (:operator("format"), _) => return none
    (:operator("truth"), all) => (["__bool__", "__len__"], all)
    (:operator("overwrite"), all) => (["__setitem__"], all)
    (:operator("in"), all) => (["__contains__"], all)
    (:operator(name), all) => (["__{name.strip_suffix("_") else name}__"], all)
    else => return none
  }

  ordered = if operation.action is :operator("in") { operands.reversed() } else { copy operands }
  [owner, ..] = ordered else return none
  if is_class(owner) { return none }
  class = try class_of(owner)
  method = try names.filter_map(name => @method(class, name)).first()
  Operation { action: :call, operands: [method.function] + ordered, keywords: operation.keywords }
}

// What a library may call, of an instance that it's given.
fn Walker.hooks(self, instance: Value, class: Int) -> List<Value> {
  methods = @classes[class].order.flat_map(
    id => @classes[id].methods.filter((name, _) => library.may_call_method(name)).values()
  )
  methods.map(method => bound(method.function, instance))
}
