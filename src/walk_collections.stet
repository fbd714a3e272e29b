// Named tuples and defaultdicts, which only a plan follows. Python makes a real class for a named
// tuple, as for an enum. A defaultdict's factory may be the script's, so the walk calls it.
part of walk

// Of the dicts that are defaultdicts, by their ids.
type Factories = Map<Int, Value>

fn Walker.ask_python(self, operation: Operation, found: memory.Reachable) -> Computed {
  if @planning is none
      and operation.action is :call
      and operation.operands[0] is :named(function)
      and library.is_left_to_plan(function) {
    return :outside
  }

  var objects = @world.memory.objects_in(found)
  for id, edit object in objects {
    if @factories.get(id) is some(factory) and copy object is :dict(keys, items) {
      object = :defaults(factory, keys, items)
    }
  }

  Python.compute(operation, objects, @next_id)
}

fn Walker.put_object(edit self, id: Int, object: Object) {
  if object is :defaults(factory, keys, items) {
    @factories[id] = factory
    @world.memory.objects[id] = Frozen.of(:dict(keys, items))
  } else {
    @world.memory.objects[id] = Frozen.of(object)
  }
}

// It's none unless the operation looks up a key that a defaultdict lacks.
fn Walker.fill_default(edit self, operation: Operation, source: Source) -> Value? {
  (:operator("getitem"), [:object(id), key]) =
    (operation.action, operation.operands[..]) else return none
  factory = copy try @factories.get(id)
  if @operate("in", [key, :object(id)], source) != :bool(false) { return none }

  value = @call(Operation { action: :call, operands: [factory] }, implied_call(source))
  _ = @operate("overwrite", [:object(id), key, value], source)
  value
}

fn is_tuple_class(value: Value) -> Bool {
  value is :made(operation) and operation.action is :operator("named_tuple" | "tuple_subclass")
}

// The named tuple's class that a value is, or is an instance of.
fn tuple_class_of(value: Value) -> Value? {
  if is_tuple_class(value) { return value }
  :made(Operation { action: :call, operands, .. }) = value else return none
  if is_tuple_class(operands[0]) { operands[0] } else { none }
}

// Whether the value is a named tuple with a field of this name, which may hold a function.
fn Walker.has_field(self, value: Value, name: Str) -> Bool {
  class = tuple_class_of(value) else return false
  plainly(Operation { action: :attribute("_fields"), operands: [class] }) is some([:tuple(fields)])
    and fields.has(:text(name))
}

fn are_tuple_bases(bases: [Value]) -> Bool {
  bases is [base]
    and (base == :named("typing.NamedTuple") or is_tuple_class(base) and class_of(base) is none)
}

// It's none if the class has attributes other than its fields' defaults, or a say in how it's made.
fn Walker.make_tuple_class(
  self,
  class: Int,
  base: Value,
  annotated: [Text],
  attributes: Map<Value, Value>,
) -> Value? {
  name = Value.text(@class_name(class))
  fields: List<Value> = if base is :named(_) {
    annotated.map(field => Value.text(field))
  } else {
    []
  }

  defaults = fields.filter_map(field => copy attributes.get(field))
  if @defines(class, "__init__")
      or attributes.any((key, _) => not fields.has(key) and key != :text("__slots__"))
      or not @world.memory.reach(defaults).objects.is_empty() {
    return none
  }

  plain: Value = if base is :named(_) {
    :made(Operation {
      action: :operator("named_tuple"),
      operands: [:nothing, name, :tuple(fields), :tuple(defaults)],
    })
  } else {
    base
  }

  methods = @classes[class].methods.keys().map(each => Value.text(each))
  made = Value.made(Operation {
    action: :operator("tuple_subclass"),
    operands: [:instance(Instance { class, fields: none }), name, plain, :tuple(methods)],
  })

  if plainly(Operation { action: :operator("truth"), operands: [made] }) is none {
    none
  } else {
    made
  }
}
