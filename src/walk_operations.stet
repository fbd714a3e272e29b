// Sends each operator, attribute and call to the part that deals with it, or else to Python.
part of walk

fn Walker.apply(edit self, at: Application) -> Value {
  operands = @run_all(at.operands)
  if @world.memory.has_facts { @apply_traced(operands, at) } else { @apply_to(operands, at) }
}

fn Walker.apply_to(edit self, operands: [Value], at: Application) -> Value {
  operation = @spread(operands, at) else {
    method = if at.action is :method(name) and class_of(operands[0]) is some(class) {
      @method(class, name)
    } else {
      none
    }

    return @call_hidden(method?.function else operands[0], operands, at.source)
  }

  match at.action {
    :operator(_) => @compute(operation, at.source)
    :call => @call(operation, at)
    :method(name) => @with_owner(operands[0], name, at, (walker, owner) => {
      if not walker.owns(owner, name) { return walker.call_method(name, operation, at) }
      function = walker.get_attribute(owner, name, at)
      walker.call(
        Operation { ..operation, action: :call, operands: [function] + operation.operands[1..] },
        at,
      )
    })
    :attribute(name) => @with_owner(operands[0], name, at, (walker, owner) => {
      if not walker.owns(owner, name) {
        walker.attribute(name, operation, at.source)
      } else {
        walker.get_attribute(owner, name, at)
      }
    })
  }
}

// Spreads out a call's *arguments and **options. It's none if they aren't known.
fn Walker.spread(self, take operands: List<Value>, at: Application) -> Operation? {
  if at.is_spread {
    :tuple(arguments) = operands[1] else return none
    operands = operands[..1] + copy arguments + operands[2..]
  }

  var keywords = List<Text>()
  for index, value in take operands.split_off(operands.size - at.keywords.size) {
    if at.keywords[index] != "**" {
      keywords.push(at.keywords[index])
      operands.push(value)
      continue
    }

    :object(id) = value else return none
    :dict(keys, values) = @world.memory.object(id) else return none
    for key in keys {
      :text(name) = key else return none
      keywords.push(name)
    }

    operands.extend(values)
  }

  Operation { action: at.action, operands, keywords }
}

fn Walker.named(edit self, name: Str, source: Source) -> Value {
  if library.role(name) is :unfollowable { @lose_track(source) } else { :named(name) }
}

fn Walker.truth(edit self, value: Value, source: Source) -> Value {
  match value {
    :bool(_) => value
    :nothing => :bool(false)
    :closure(_) | :class(_) => :bool(true)
    :instance(instance)
      if not ["__bool__", "__len__"].any(name => @defines(instance.class, name)) => :bool(true)
    else => {
      result = @operate("truth", [value], source)
      if result is :integer(digits) { :bool(digits != "0") } else { result }  // as from __len__
    }
  }
}

fn Walker.attribute(edit self, name: Str, operation: Operation, source: Source) -> Value {
  if operation.operands is [:named(owner)] {
    @may_fail(attribute_errors, source, source)
    return @named("{owner}.{name}", source)
  }

  @doubt_method(operation.operands[0], name, source)

  // As in sorted(sizes, key=sizes.get). Python looks the method up again when it's called.
  if @planning is not none
      and name == "get"
      and operation.operands is [:object(id)]
      and @world.memory.object(id) is :dict(_, _) {
    return :made(operation)
  }

  // This may be a method such as `append`, which could change its owner at any time.
  value = @compute(operation, source)
  if value is :unknown(_) { @release(operation.operands, source) }
  value
}

fn Walker.call_method(edit self, name: Str, operation: Operation, at: Application) -> Value {
  arguments = operation.operands[1..]
  @doubt_method(operation.operands[0], name, at.source)
  match @world.memory.resolve(operation.operands[0]) {
    :unknown(unknown)
      if unknown.callables.has(:named(library.parser))
        and library.is_parser_exit("{library.parser}.{name}") => @lose_track(at.source)
    :unknown(_) if @planning is none and @pool(operation.operands[0]) is not none =>
      @compute(operation, at.source)
    :named(owner) => {
      function = @named("{owner}.{name}", at.source)
      @call(Operation { ..operation, action: :call, operands: [function] + arguments }, at)
    }
    :unknown(Unknown { origin: some(_), .. }) | :closure(_) =>
      @call_unknown_method(name, operation, at)
    :made(_) if @has_field(operation.operands[0], name) => {
      field = @compute(
        Operation { action: :attribute(name), operands: copy operation.operands[..1] },
        at.source,
      )
      @call(Operation { ..operation, action: :call, operands: [field] + arguments }, at)
    }
    else => @compute(operation, at.source)
  }
}

fn Walker.call(edit self, operation: Operation, at: Application) -> Value {
  match @world.memory.resolve(operation.operands[0]) {
    :named(name) => @call_on_class(name, operation, at) else @call_named(name, operation, at)
    :closure(closure) => @call_closure(closure, operation, at)
    :class(class) => @instantiate(class, operation, at)
    :made(_) if is_enum(operation.operands[0]) => @call_enum(operation, at)
    :made(_) => @call_attribute_getter(operation, at) else @compute(operation, at.source)
    :unknown(unknown) => @call_any(unknown.callables, unknown.origin, operation, at)
    else => @compute(operation, at.source)
  }
}

// A call of a built-in or an import.
fn Walker.call_named(edit self, name: Str, call: Operation, at: Application) -> Value {
  if @takes_reply(name, call) { return @lose_track(at.source) }
  if library.is_parser_exit(name) { @exit_by_parser(name, call, at.source) }

  arguments = call.operands[1..]
  match library.role(name) {
    :asks => @call_input(call, at)
    :prints => @call_printer(name, call, at)
    :harmless => {
      if name == "os.system" and not @clears_screen(arguments) { @world.recent.note_work() }
      @made_from(arguments, at.source)
    }
    :unfollowable => @lose_track(at.source)
    :other if opens_stdin(name, arguments) => @lose_track(at.source)
    :other if library.runs_program(name) and @clears_screen(arguments) =>
      @clear_screen(arguments, at.source)
    :other => @compute(call, at.source, at)
  }
}

// Applies one of the operators in values.py.
fn Walker.operate(edit self, operator: Str, take operands: List<Value>, source: Source) -> Value {
  @compute(Operation { action: :operator(operator), operands }, source)
}

// A call that Python makes, and the script doesn't spell out.
fn implied_call(source: Source) -> Application {
  Application { site: 0, source, action: :call, operands: [], keywords: [], is_spread: false }
}

// Has Python work the operation out, as far as its operands are known. `written` is the script's
// own call, if this is one.
fn Walker.compute(
  edit self,
  operation: Operation,
  source: Source,
  written: Application? = none,
) -> Value {
  if @special_method(operation) is some(call) { return @call(call, implied_call(source)) }
  if @with_tuples_by_position(operation) is some(other) { return @compute(other, source) }

  @try_function(operation, source)
  @note_keeping(operation)
  if shortcuts.apply(operation, edit @world.memory) is some(value) { return value }
  if @fill_default(operation, source) is some(value) { return value }

  found = @world.memory.reach(operation.operands)
  match @ask_python(operation, found) {
    :known(value, objects) => {
      @put_objects(objects)
      @release_deferred(operation, value, found, source)
      with_sources(value, operation)
    }
    :raised(raised) => @throw(raised, source)
    :exits(code, message) => @exit_with(code, message, source)
    :unknown(wording) => @fixed_result(operation)
      else @sort(operation, source)
      else :unknown(Unknown { ..@unknown_result(operation, source), wording })
    :outside => @call_unknown_function(operation, found, written else implied_call(source))
  }
}

// Keeps the objects that Python has made or changed.
fn Walker.put_objects(edit self, objects: Map<Int, Object>) {
  for id, object in objects {
    @put_object(id, object)
    if not @by_item.first_contents.has(id) {
      @by_item.first_contents[id] = @world.memory.objects[id]
    }

    @next_id = max(@next_id, id + 1)
  }
}

// Forgets whatever the operation may have changed, and whatever its result may share with its
// operands.
fn Walker.unknown_result(edit self, operation: Operation, source: Source) -> Unknown {
  @doubt_operation(operation, source)
  @doubt_callbacks(operation, source)

  // These have to be read before anything is forgotten.
  found = @world.memory.reach(operation.operands)
  origin = if found.has_unknown { found.summary.origin } else { source }
  held = @held_by_result(operation, origin)
  shared = @shared_with_result(operation)

  @release_called(operation, source, reads_items: not shared.is_empty())
  var result = @world.memory.blur(shared, origin)
  @note_stored(operation)
  @follow_stocks(edit result, operation, shared)
  @may_fail_in(operation.action, source, origin)

  result.origin = origin
  result.depends_on_reply = found.unknown(origin).depends_on_reply
  if not found.summary.gist.is_empty() {
    result.add_gist(found.summary.gist + @gist_of(operation.operands))
  }

  @described(result, operation, held, cuts(operation))
}

// What the operation may change, or its result may be or hold.
fn Walker.shared_with_result(self, operation: Operation) -> List<Value> {
  operands = operation.operands
  parts = operands.flat_map(operand => @world.memory.parts(operand))
  match operation.action {
    :operator(name) if operators.only_inspects(name) => []
    :call if operands is [:named("isinstance" | "repr" | "str"), :instance(_), ..] => []
    :operator(name) if operators.changes_operand(name) or operators.holds_operands(name) => operands
    :method(name) if library.changes_receiver(name) => operands
    :method("get") => parts + operands[1..]
    :call if operands[0] is :named("min" | "max") => operands
    :call if operands[0] is :named("dict") => parts + operation.keyword_values()
    else => parts
  }
}
