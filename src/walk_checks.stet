// Checks of a reply. If one depends on something that isn't followed, the plan stops, even where no
// question comes after it. In a method, an enum or a parser, any failure is taken for a check.
part of walk

// A check in plain code that may raise one of these classes. It stops a plan that nothing else
// does.
type OpenCheck { classes: List<Text>, stop: Stop }

fn Walker.is_in_method(self) -> Bool {
  @frames.any(frame => @script.functions[frame.closure.function].is_method)
}

// A check fails here, so whatever outside the script decides that the walk gets here decides it.
fn Walker.note_check(edit self) {
  @checked.extend(@doubts.filter_map(doubt => doubt.origin))
  @checked.extend(@exits.filter_map(exit => exit.origin))
}

// A method may leave it to its caller to fail, by what it returns.
fn Walker.note_verdict(edit self, origin: Source?) {
  if origin is some(source) and @is_in_method() { @checked.add(source) }
}

// A method that fails because it couldn't save something is no more a check than the saving is.
fn Walker.fail_in_method(edit self, raised: Raised, source: Source) {
  if @handling.last() is some(caught)
      and caught.raised.is_empty()
      and not caught.is_about_value
      and not raised.classes.has("ValueError") {
    @may_fail(raised.classes, source, @origin())
    fail Diverted {}
  }

  @note_check()
}

fn Walker.note_unknown_test(edit self, source: Source, origin: Source?) {
  if origin is some(outside) and @questions.uses_reply(:decides(source)) {
    @with_reply.add(outside)
  }
}

// The conditions around a test of a reply decide whether it's made.
fn Walker.note_known_test(edit self, source: Source) {
  if @planning is none or @doubts.is_empty() or not @questions.uses_reply(:decides(source)) {
    return
  }

  for edit doubt in @doubts { doubt.has_reply = true }
}

fn Walker.is_with_reply(self, origin: Source?) -> Bool {
  origin is some(outside) and @with_reply.has(outside)
}

fn is_deliberate(raised: Raised, source: Source) -> Bool {
  raised.classes.has("SystemExit") or source.text.starts_with("raise")
}

// Here a library's call is assumed not to fail, so nor is a handler that only it leads to.
fn Walker.fail_in_plain_code(edit self, raised: Raised, source: Source) {
  if @planning is none or @handling.any(caught => caught.raised.is_empty()) { return }

  @note_known_test(source)
  if @doubts.any(doubt => doubt.has_reply or @is_with_reply(doubt.origin))
      or is_deliberate(raised, source) and @exits.any(exit => @is_with_reply(exit.origin)) {
    @note_check()
  }
}

fn Walker.open_check(edit self, classes: [Text], source: Source) {
  stop = Stop { obstacle: :unfollowable(source), replies: @certain_replies() }
  @open_checks.push(OpenCheck { classes: copy classes, stop })
}

// The operand that an operation would fail on, if it's the kind that scripts check a reply by.
fn checked_operand(operation: Operation) -> Value? {
  match (operation.action, operation.operands[..]) {
    (:call, [:named(name), operand, ..]) if library.converts(name) => operand
    (_, [owner, key, ..]) if is_enum(owner) => key
    (:operator("getitem"), [_, key]) | (:method("index"), [_, key]) if key is not :made(_) => key
    else => none
  }
}

// For an operation whose result isn't known. Only the map can tell whether a reply goes into it.
fn Walker.doubt_result(edit self, operation: Operation, source: Source) {
  operand = checked_operand(operation) else return
  origin = @world.memory.reach(operation.operands).summary.origin
  is_outside = operation.action is not :call and operation.operands[0] is :named(_)
    or origin is some(outside) and not library.has_every_key(outside.text)
  has_reply = @world.memory.reach([operand]).has_reply
  if @is_in_method() or is_enum(operation.operands[0]) {
    @doubt_check(is_outside and has_reply, source)
  } else if @planning is none {
    table = @world.memory.reach(operation.operands[..1]).summary.origin?.text else ""
    if has_reply and not library.has_every_key(table) {
      @entries.push(:uses_reply(:decides(source)))
    }
  } else if is_outside
      and operation.action is :operator("getitem")
      and operation.operands is [:named(_) | :unknown(_), :text(_) | :integer(_)]
      and @questions.uses_reply(:decides(source))
      and not @is_no_check(operation) {
    @open_check(lookup_errors, source)
  }
}

// In a stated expression, the stop waits to see whether the fact tells what came of the check.
fn Walker.stop_at_check(edit self, source: Source) {
  if @tracing.sight is none {
    _ = @lose_track(source)
    return
  }

  @held_stop = @held_stop else Stop { obstacle: :unfollowable(source), replies: @certain_replies() }
}

// A check can't be followed here. The map says if it's of a reply, and then a plan stops.
fn Walker.doubt_check(edit self, is_of_reply: Bool, source: Source) {
  if @planning is none and is_of_reply
      or @planning is not none and @questions.is_unfollowable(source) {
    @stop_at_check(source)
  }
}

// The methods by which the script's own code may refuse something, if it's among these values. A
// function's own variables count, since a decorator keeps what it wraps in one.
fn Walker.checks_in(self, values: [Value]) -> List<Text> {
  memory = @world.memory
  found = memory.reach(values).summary
  var checks = Set.of(found.checks), waiting = copy found.callables, at = 0
  while at < waiting.size {
    inner: List<Value> = match waiting[at] {
      :closure(closure) => {
        effects = @script.functions[closure.function].effects
        checks.extend(effects.checks)
        effects.reads.filter_map(variable => {
          id = memory.outer_scope(closure.scope, variable.hops)
          if id == module_scope { none } else { copy memory.scope(id).variables.get(variable.name) }
        })
      }
      :class(class) => [:closure(@classes[class].definition)]
      else => []
    }

    for each in inner.filter(each => each is :closure(_) | :class(_)) { waiting.push_unique(each) }
    at += 1
  }

  checks.keys()
}

// For a method of a class that isn't followed. Its instance may have been given a reply at any
// time.
fn Walker.doubt_method(edit self, owner: Value, name: Str, source: Source) {
  checks: List<Text> = match owner {
    :unknown(unknown) => unknown.checks
    :closure(_) => @checks_in([owner])
    else => []
  }

  if @world.has_asked and checks.has(name) { @stop_at_check(source) }
}

// The function and the items of a call such as map(f, items) or sorted(items, key=f).
fn function_and_items(operation: Operation) -> (Value, Value)? {
  positional = operation.operands[..operation.operands.size - operation.keywords.size]
  match (operation.action, positional) {
    (:call, [:named("filter" | "map"), function, items]) => (function, items)
    (:call, [:named("max" | "min" | "sorted"), items]) | (:method("sort"), [items]) =>
      (try operation.keyword("key"), items)
    else => none
  }
}

// Python would call the function on each item, which isn't followed. A plan tries those calls on
// the side, so that it only stops for answers that may fail.
fn Walker.try_function(edit self, operation: Operation, source: Source) {
  (function, items) = function_and_items(operation) else return
  has_checks = @checks_in([function]).has("__call__")
  if has_checks or function is :named(name) and library.converts(name) {
    @doubt_items(items, source)
  }

  if @planning is none or enum_of(function) is not none or not has_checks { return }

  (before, mark, mishaps) = (copy @world, @exits.size, replace(edit @mishaps, none))
  at = implied_call(source)
  leg = @leg(walker => {
    walker.release([function], source)  // This stops the plan if the function may ask.
    walker.world = before
    walker.exits.truncate(mark)
    listed =
      walker.compute(Operation { action: :operator("good_items"), operands: [items] }, source)
    if listed is :tuple(values) {
      for value in values {
        _ = walker.call(Operation { action: :call, operands: [copy function, value] }, at)
      }
    }

    :nothing
  })

  may_fail = leg.arrival is none or @exits.size > mark
  @exits.truncate(mark)
  @mishaps = mishaps
  @world = before
  if may_fail { _ = @lose_track(source) }
}

// For an unknown result of Python's, which may have come from a function or a special method.
fn Walker.doubt_callbacks(edit self, operation: Operation, source: Source) {
  operands = operation.operands
  if operation.action is :operator(name) and operands is [owner, ..] {
    @doubt_method(owner, if name == "overwrite" { "__setitem__" } else { "__{name}__" }, source)
  }

  found = @world.memory.reach(operands)
  implied: List<Text> = match operation.action {
    :operator(name) => library.implied_methods(name)
    :method("format") => library.implied_methods("format")
    :call if operands[0] is not :named("isinstance" | "repr" | "str") =>
      library.implied_methods("items")
    else => []
  }

  for each in found.summary.callables {
    :instance(instance) = each else continue
    checks = @checks_in([:class(instance.class)])
    if @world.has_asked and implied.any(name => checks.has(name)) { @stop_at_check(source) }
  }

  if operation.action is not :call | :method("sort" | "sub")
      or function_and_items(operation) is not none {
    return
  }

  is_ordering =
    operation.action is :method("sort") or operands[0] is :named("max" | "min" | "sorted")
  functions = if is_ordering {
    found.summary.callables.filter_map(
      each => class_of(each).map(class => @method(class, "__lt__")?.function) else none
    )
  } else {
    operands[1..].filter(each => each is :closure(_))
  }

  if @checks_in(functions).has("__call__") {
    @doubt_check(@release(functions, source).has_reply or found.has_reply, source)
  }
}
