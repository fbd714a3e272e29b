// Sends each operator, attribute and call to the part that deals with it, or else to Python.
part of walk

fn Walker.apply(edit self, at: Application) -> Value {
  operands = @run_all(at.operands)
  if @world.memory.has_facts { @apply_traced(operands, at) } else { @apply_to(operands, at) }
}

fn Walker.apply_to(edit self, operands: [Value], at: Application) -> Value {
  operation = @spread(operands, at) else {
    method = if at.action is :method(name) and class_of(operands[0]) is some(class) {
      @method(class, name)
    } else {
      none
    }

    return @call_hidden(method?.function else operands[0], operands, at.source)
  }

  match at.action {
    :operator(_) => @compute(operation, at.source)
    :call => @call(operation, at)
    :method(name) => @with_owner(operands[0], name, at, (walker, owner) => {
      if not walker.owns(owner, name) { return walker.call_method(name, operation, at) }
      function = walker.get_attribute(owner, name, at)
      walker.call(
        Operation { ..operation, action: :call, operands: [function] + operation.operands[1..] },
        at,
      )
    })
    :attribute(name) => @with_owner(operands[0], name, at, (walker, owner) => {
      if not walker.owns(owner, name) {
        walker.attribute(name, operation, at.source)
      } else {
        walker.get_attribute(owner, name, at)
      }
    })
  }
}

// Spreads out a call's *arguments and **options. It's none if they aren't known.
fn Walker.spread(self, take operands: List<Value>, at: Application) -> Operation? {
  if at.is_spread {
    :tuple(arguments) = operands[1] else return none
    operands = operands[..1] + copy arguments + operands[2..]
  }

  var keywords = List<Text>()
  for index, value in take operands.split_off(operands.size - at.keywords.size) {
    if at.keywords[index] != "**" {
      keywords.push(at.keywords[index])
      operands.push(value)
      continue
    }

    :object(id) = value else return none
    :dict(keys, values) = @world.memory.object(id) else return none
    for key in keys {
      :text(name) = key else return none
      keywords.push(name)
    }

    operands.extend(values)
  }

  Operation { action: at.action, operands, keywords }
}

fn Walker.named(edit self, name: Str, source: Source) -> Value {
  if library.role(name) is :unfollowable { @lose_track(source) } else { :named(name) }
}

fn Walker.truth(edit self, value: Value, source: Source) -> Value {
  match value {
    :bool(_) => value
    :nothing => :bool(false)
    :closure(_) | :class(_) => :bool(true)
    :instance(instance)
      if not ["__bool__", "__len__"].any(name => @defines(instance.class, name)) => :bool(true)
    else => {
      result = @operate("truth", [value], source)
      if result is :integer(digits) { :bool(digits != "0") } else { result }  // as from __len__
    }
  }
}

fn Walker.attribute(edit self, name: Str, operation: Operation, source: Source) -> Value {
  if operation.operands is [:named(owner)] {
    @may_fail(attribute_errors, source, source)
    return @named("{owner}.{name}", source)
  }

  @doubt_method(operation.operands[0], name, source)

  // As in sorted(sizes, key=sizes.get). Python looks the method up again when it's called.
  if @planning is not none
      and name == "get"
      and operation.operands is [:object(id)]
      and @world.memory.object(id) is :dict(_, _) {
    return :made(operation)
  }

  // This may be a method such as `append`, which could change its owner at any time.
  value = @compute(operation, source)
  if value is :unknown(_) { @release(operation.operands, source) }
  value
}

fn Walker.call_method(edit self, name: Str, operation: Operation, at: Application) -> Value {
  arguments = operation.operands[1..]
  @doubt_method(operation.operands[0], name, at.source)
  match @world.memory.resolve(operation.operands[0]) {
    :unknown(unknown)
      if unknown.callables.has(:named(library.parser))
        and library.is_parser_exit("{library.parser}.{name}") => @lose_track(at.source)
    :unknown(_) if @planning is none and @pool(operation.operands[0]) is not none =>
      @compute(operation, at.source)
    :named(owner) => {
      function = @named("{owner}.{name}", at.source)
      @call(Operation { ..operation, action: :call, operands: [function] + arguments }, at)
    }
    :unknown(Unknown { origin: some(_), .. }) | :closure(_) =>
      @call_unknown_method(name, operation, at)
    :made(_) if @has_field(operation.operands[0], name) => {
      field = @compute(
        Operation { action: :attribute(name), operands: copy operation.operands[..1] },
        at.source,
      )
      @call(Operation { ..operation, action: :call, operands: [field] + arguments }, at)
    }
    else => @compute(operation, at.source)
  }
}

fn Walker.call(edit self, operation: Operation, at: Application) -> Value {
  match @world.memory.resolve(operation.operands[0]) {
    :named(name) => @call_on_class(name, operation, at) else @call_named(name, operation, at)
    :closure(closure) => @call_closure(closure, operation, at)
    :class(class) => @instantiate(class, operation, at)
    :made(_) if is_enum(operation.operands[0]) => @call_enum(operation, at)
    :made(_) => @call_attribute_getter(operation, at) else @compute(operation, at.source)
    :unknown(unknown) => @call_any(unknown.callables, unknown.origin, operation, at)
    else => @compute(operation, at.source)
  }
}

// A call of a built-in or an import.
fn Walker.call_named(edit self, name: Str, call: Operation, at: Application) -> Value {
  if @takes_reply(name, call) { return @lose_track(at.source) }
  if library.is_parser_exit(name) { @exit_by_parser(name, call, at.source) }

  arguments = call.operands[1..]
  match library.role(name) {
    :asks => @call_input(call, at)
    :prints => @call_printer(name, call, at)
    :harmless => {
      if name == "os.system" and not @clears_screen(arguments) { @world.recent.note_work() }
      @made_from(arguments, at.source)
    }
    :unfollowable => @lose_track(at.source)
    :other if opens_stdin(name, arguments) => @lose_track(at.source)
    :other if library.runs_program(name) and @clears_screen(arguments) =>
      @clear_screen(arguments, at.source)
    :other => @compute(call, at.source, at)
  }
}

// Whether this puts something in, or takes it out of, a list, a set or a dict.
fn is_keeping(action: Action) -> Bool {
  match action {
    :operator(name) => library.changes_operand(name) and name != "overwrite"
    :method(name) => library.changes_receiver(name)
    :call | :attribute(_) => false
  }
}

// Applies one of the operators in values.py.
fn Walker.operate(edit self, operator: Str, take operands: List<Value>, source: Source) -> Value {
  @compute(Operation { action: :operator(operator), operands }, source)
}

// A call that Python makes, and the script doesn't spell out.
fn implied_call(source: Source) -> Application {
  Application { site: 0, source, action: :call, operands: [], keywords: [], is_spread: false }
}

// Has Python work the operation out, as far as its operands are known. `written` is the script's
// own call, if this is one.
fn Walker.compute(
  edit self,
  operation: Operation,
  source: Source,
  written: Application? = none,
) -> Value {
  if operation.operands.any(each => class_of(each) is not none)
      and @special_method(operation) is some(call) {
    return @call(call, implied_call(source))
  }

  if operation.action is :operator("getitem" | "items" | "mod" | "truth" | "unpack")
      and operation.operands.any(
        each => each is :unknown(unknown) and unknown.options is [:tuple(_), ..]
      ) {
    operands = operation.operands.map(each => @world.memory.by_position(each))
    if operands != operation.operands {
      return @compute(Operation { action: copy operation.action, operands }, source)
    }
  }

  @try_function(operation, source)
  if is_keeping(operation.action) {
    match operation.operands[0] {
      :object(id) => @world.recent.note_filled(id, @retrying.rounds)
      :unknown(_) if operation.action is :method(_) | :operator("setitem") =>
        @world.recent.note_work()
      else => {}
    }
  }

  if shortcuts.apply(operation, edit @world.memory) is some(value) { return value }
  if @fill_default(operation, source) is some(value) { return value }

  found = @world.memory.reach(operation.operands)
  match @ask_python(operation, found) {
    :known(value, objects) => {
      for id, object in objects {
        @put_object(id, object)
        if not @by_item.first_contents.has(id) {
          @by_item.first_contents[id] = @world.memory.objects[id]
        }

        @next_id = max(@next_id, id + 1)
      }

      // Once a defaultdict is lost track of, its factory is called unseen.
      if operation.operands is [:named("collections.defaultdict"), factory, ..] {
        @release([factory], source)
      }

      // map() and filter() call their function later, when nobody is looking.
      if value is :iterator(_) { @release(found.summary.callables, source) }
      with_sources(value, operation)
    }
    :raised(raised) => @throw(raised, source)
    :exits(code, message) => @exit_with(code, message, source)
    :unknown(wording) => @fixed_result(operation)
      else @sort(operation, source)
      else :unknown(Unknown { ..@unknown_result(operation, source), wording })
    :outside => {
      :named(name) = operation.operands[0] else panic("only a named function is outside")
      if library.converts(name) and @is_in_method() {
        @doubt_check(found.depends_on_reply and found.summary.origin is none, source)
      }

      last_name = name.cut_last('.').1 else name
      @call_outside(
        :named(name),
        last_name,
        operation.operands[1..],
        written else implied_call(source),
      )
    }
  }
}

// Forgets whatever the operation may have changed, and whatever its result may share with its
// operands.
fn Walker.unknown_result(edit self, operation: Operation, source: Source) -> Unknown {
  @doubt_operation(operation, source)
  @doubt_callbacks(operation, source)
  operands = operation.operands
  found = @world.memory.reach(operands)
  origin = if found.has_unknown { found.summary.origin } else { source }
  held = @held_by_result(operation, origin)
  parts = operands.flat_map(operand => @world.memory.parts(operand))
  shared: List<Value> = match operation.action {
    :operator(name) if library.only_inspects(name) => []
    :call if operands is [:named("isinstance" | "repr" | "str"), :instance(_), ..] => []
    :operator(name) if library.changes_operand(name) or library.holds_operands(name) => operands
    :method(name) if library.changes_receiver(name) => operands
    :method("get") => parts + operands[1..]
    :call if operands[0] is :named("min" | "max") => operands
    :call if operands[0] is :named("dict") => parts + operation.keyword_values()
    else => parts
  }

  // A function that's passed to sorted() or the like gets called.
  if operation.action is :call | :method("sort") and operands[0] != :named("isinstance") {
    @release(operands[1..].flat_map(operand => functions_in(operand)), source)
  }

  // So may an instance's __iter__.
  if operation.action is :call | :operator("good_items" | "items" | "unpack")
      and not shared.is_empty() {
    @release(operands.filter(operand => operand is :instance(_)), source)
  }

  var unknown = @world.memory.blur(shared, origin)
  @note_stored(operation)
  if @restock(operation) is some(results) {
    unknown.options = @world.memory.options_among(results)
    if name_of(operation) is "get" | "getitem" | "pop" { unknown.kind = values.kind_among(results) }
  } else if not shared.is_empty() {
    @world.memory.drop_stocks(
      shared + operands.flat_map(operand => @world.memory.possible_parts(operand))
    )
  }

  match operation.action {
    :operator(name) if library.only_inspects(name) => {}
    :operator("unpack" | "items" | "good_items") | :call | :method(_) =>
      @may_fail(any_error, source, origin)
    :operator(_) => @may_fail(operator_errors, source, origin)
    :attribute(_) => @may_fail(attribute_errors, source, origin)
  }

  if not found.summary.gist.is_empty() { unknown.add_gist(found.summary.gist + @gist_of(operands)) }
  unknown.origin = origin
  unknown.depends_on_reply = found.unknown(origin).depends_on_reply
  @described(unknown, operation, held, cuts(operation))
}

fn functions_in(value: Value) -> List<Value> {
  match value {
    :closure(_) | :class(_) | :named(_) => [value]
    :unknown(unknown) => unknown.callables
    else => []
  }
}
