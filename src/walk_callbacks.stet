// The script's own code that only Python or a library calls, and so isn't walked through. It may
// check a reply, or change whatever it can reach.
part of walk

// The methods by which the script's own code may refuse something, if it's among these values. A
// function's own variables count, since a decorator keeps what it wraps in one.
fn Walker.checks_in(self, values: [Value]) -> List<Text> {
  memory = @world.memory
  found = memory.reach(values).summary
  var checks = Set.of(found.checks), waiting = copy found.callables, at = 0
  while at < waiting.size {
    inner: List<Value> = match waiting[at] {
      :closure(closure) => {
        effects = @script.functions[closure.function].effects
        checks.extend(effects.checks)
        effects.reads.filter_map(variable => {
          id = memory.outer_scope(closure.scope, variable.hops)
          if id == module_scope { none } else { copy memory.scope(id).variables.get(variable.name) }
        })
      }
      :class(class) => [:closure(@classes[class].definition)]
      else => []
    }

    for each in inner.filter(each => each is :closure(_) | :class(_)) { waiting.push_unique(each) }
    at += 1
  }

  checks.keys()
}

// For a method of a class that isn't followed. Its instance may have been given a reply at any
// time.
fn Walker.doubt_method(edit self, owner: Value, name: Str, source: Source) {
  checks: List<Text> = match owner {
    :unknown(unknown) => unknown.checks
    :closure(_) => @checks_in([owner])
    else => []
  }

  if @world.has_asked and checks.has(name) { @stop_at_check(source) }
}

// The function and the items of a call such as map(f, items) or sorted(items, key=f).
fn function_and_items(operation: Operation) -> (Value, Value)? {
  match (operation.action, operation.positional()) {
    (:call, [:named("filter" | "map"), function, items]) => (function, items)
    (:call, [:named("max" | "min" | "sorted"), items]) | (:method("sort"), [items]) =>
      (try operation.keyword("key"), items)
    else => none
  }
}

// For a function that may refuse one of these items, and that Python calls on each.
fn Walker.doubt_items(edit self, items: Value, source: Source) {
  @note_held(items, 1, source)
  if not @map_had_reply(1, source) { return }

  lost = @unknown_parts(items)
  if not @world.memory.held(lost).is_empty() { @doubt_lost(lost, conversion_errors, source) }
}

// Python would call the function on each item, which isn't followed. A plan tries those calls on
// the side, so that it only stops for answers that may fail.
fn Walker.try_function(edit self, operation: Operation, source: Source) {
  (function, items) = function_and_items(operation) else return
  has_checks = @checks_in([function]).has("__call__")
  if has_checks or function is :named(name) and library.converts(name) {
    @doubt_items(items, source)
  }

  if @planning is none or enum_of(function) is not none or not has_checks { return }

  (before, mark, mishaps) = (copy @world, @exits.size, replace(edit @mishaps, none))
  at = implied_call(source)
  leg = @leg(walker => {
    walker.release([function], source)  // This stops the plan if the function may ask.
    walker.world = before
    walker.exits.truncate(mark)
    listed = walker.operate("good_items", [items], source)
    if listed is :tuple(values) {
      for value in values {
        _ = walker.call(Operation { action: :call, operands: [copy function, value] }, at)
      }
    }

    :nothing
  })

  may_fail = leg.arrival is none or @exits.size > mark
  @exits.truncate(mark)
  @mishaps = mishaps
  @world = before
  if may_fail { _ = @lose_track(source) }
}

// For an unknown result of Python's, which may have come from a function or a special method.
fn Walker.doubt_callbacks(edit self, operation: Operation, source: Source) {
  operands = operation.operands
  if operation.action is :operator(name) and operands is [owner, ..] {
    @doubt_method(owner, if name == "overwrite" { "__setitem__" } else { "__{name}__" }, source)
  }

  found = @world.memory.reach(operands)
  implied: List<Text> = match operation.action {
    :operator(name) => operators.implied_methods(name)
    :method("format") => operators.implied_methods("format")
    :call if operands[0] is not :named("isinstance" | "repr" | "str") =>
      operators.implied_methods("items")
    else => []
  }

  for each in found.summary.callables {
    :instance(instance) = each else continue
    checks = @checks_in([:class(instance.class)])
    if @world.has_asked and implied.any(name => checks.has(name)) { @stop_at_check(source) }
  }

  if operation.action is not :call | :method("sort" | "sub")
      or function_and_items(operation) is not none {
    return
  }

  is_ordering =
    operation.action is :method("sort") or operands[0] is :named("max" | "min" | "sorted")
  functions = if is_ordering {
    found.summary.callables.filter_map(
      each => class_of(each).map(class => @method(class, "__lt__")?.function) else none
    )
  } else {
    operands[1..].filter(each => each is :closure(_))
  }

  if @checks_in(functions).has("__call__") {
    @doubt_check(@release(functions, source).depends_on_reply or found.depends_on_reply, source)
  }
}

fn functions_in(value: Value) -> List<Value> {
  match value {
    :closure(_) | :class(_) | :named(_) => [value]
    :unknown(unknown) => unknown.callables
    else => []
  }
}

// For the functions that Python may have called on its way to a result that isn't known.
fn Walker.release_called(edit self, operation: Operation, source: Source, reads_items: Bool) {
  operands = operation.operands

  // A function that's passed to sorted() or the like gets called.
  if operation.action is :call | :method("sort") and operands[0] != :named("isinstance") {
    @release(operands[1..].flat_map(operand => functions_in(operand)), source)
  }

  // So may an instance's __iter__.
  if operation.action is :call | :operator("good_items" | "items" | "unpack") and reads_items {
    @release(operands.filter(operand => operand is :instance(_)), source)
  }
}

// For the functions that a known result keeps, to call them later, when nobody is looking.
fn Walker.release_deferred(
  edit self,
  operation: Operation,
  result: Value,
  found: memory.Reachable,
  source: Source,
) {
  // A defaultdict does that once it's lost track of.
  if operation.operands is [:named("collections.defaultdict"), factory, ..] {
    @release([factory], source)
  }

  // So do map() and filter().
  if result is :iterator(_) { @release(found.summary.callables, source) }
}
